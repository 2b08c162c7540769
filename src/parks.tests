// The parks that scenes start from.
import server/scenarios { TestClient }
import ../share/chao2 { Counts, decimal }
import ./account { joined, signed_in }
import ./catalog
import ./helpers { add_habitat, join, may_1, may_2, roster, send_list }
import ./progress
import ./rows { FieldNotes }
import ./sharing

// Returns the leader, a volunteer called Ann, and the id of the pond.
pub fn park_with_pond() -> (TestClient, TestClient, Text) {
  leader = signed_in("leader")
  pond = add_habitat(leader, "Pond")
  (leader, joined("ann"), pond)
}

// One outing has Moth 10 to Moth 50, and a later one just Moth 50. Returns the leader and the
// wood's id.
pub fn wood_of_moths() -> (TestClient, Text) {
  leader = signed_in("leader")
  wood = add_habitat(leader, "Wood")
  _ = send_list(leader, wood, List.filled_by(41, i => "Moth {10 + i}").join(","), may_1)
  _ = send_list(leader, wood, "Moth 50", may_2)
  (leader, wood)
}

// ## Two habitats with several outings each

pub data Park { leader: TestClient, ann: TestClient, bo: TestClient, wood: Text, pond: Text }

// The wood has more species and more outings, but the pond has more left to find.
// - Wood: 9 found, 2 once (Jay, Fox) and 3 twice. 3/4 × (2 × 1) / (2 × 4) = 0.19.
// - Pond: 7 found, 5 once and 1 twice (Heron). 2/3 × (5 × 4) / (2 × 2) = 3.33.
pub fn surveyed_park() -> Park {
  (leader, ann, bo) = (signed_in("leader"), joined("ann"), joined("bo"))
  (wood, pond) = (add_habitat(leader, "Wood"), add_habitat(leader, "Pond"))
  _ = send_list(bo, pond, "Coot, Teal, Wren", "2027-02-20")
  _ = send_list(ann, pond, "Coot, Heron", "2027-02-01")
  _ = send_list(ann, pond, "Coot, Heron, Grey heron, Newt, Frog", "2027-02-10")
  _ = send_list(ann, wood, "Oak, Ash, Ivy, Wren, Yew", "2027-01-01")
  _ = send_list(bo, wood, "Oak, Ash, Ivy, Wren, Yew, Elm", "2027-01-02")
  _ = send_list(bo, wood, "Oak, Ash, Ivy, Wren, Elm, Owl, Jay", "2027-01-03")
  _ = send_list(bo, wood, "Oak, Owl, Fox", "2027-02-15")
  Park { leader, ann, bo, wood, pond }
}

// ## A shared outing

// `anns` and `bos` are the ids of their lists.
pub data Walk {
  leader: TestClient,
  ann: TestClient,
  bo: TestClient,
  cy: TestClient,
  pond: Text,
  anns: Text,
  bos: Text,
}

// Ann and Bo share an outing on May 1, and Cy has one on May 2.
pub fn shared_walk(anns_notes: FieldNotes = "") -> Walk {
  ((leader, ann, pond), bo, cy) = (park_with_pond(), joined("bo"), joined("cy"))
  anns = send_list(ann, pond, "Coot, Teal, Wren", may_1, notes: anns_notes)
  bos = join(bo, pond, "Coot, Teal, Jay", anns)
  _ = send_list(cy, pond, "Coot, Newt", may_2)
  Walk { leader, ann, bo, cy, pond, anns, bos }
}

pub fn Walk.figures(self) -> Text {
  now = @leader.send(Server.progress.report(@pond)).progress
  Counts { outings, found, once, twice } = now.counts
  (unseen, curve) = (decimal(now.counts.unseen()), now.curve.map(it => "{it}").join(" "))
  "{outings} outings, {found} found, {once} once, {twice} twice, {unseen} unseen, curve {curve}"
}

pub const figures_at_start = "2 outings, 5 found, 4 once, 1 twice, 1.5 unseen, curve 4 5"

// Who was on each of the pond's outings, from the earliest.
pub fn Walk.parties(self) -> List<Text> {
  @leader.send(Server.progress.report(@pond)).entries.map(entry => entry.senders.join(" "))
}

pub fn Walk.first_finders(self, species: Str) -> Text {
  @leader.send(Server.catalog.profile(species)).first.finders.join(" ")
}

// Moves a list to the outing that has `other`, or with none, makes it separate.
pub fn Walk.move(self, sender: TestClient, id: Str, other: Str?) {
  match other {
    some(it) => sender.send(Server.sharing.move(id, roster(@leader, id), roster(@leader, it)))
    none => sender.send(Server.sharing.separate(id, roster(@leader, id)))
  }
}
