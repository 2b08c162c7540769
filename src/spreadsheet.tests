// How much work the rows take. That goes by the bytes that are allocated, which unlike a time are
// the same on every run. records.tests has what the rows say.
import sim
import time
import server/backend
import server/private_rows { Private }
import ./rows { FieldNotes, Habitat, SentList }

// With so few of each, lists often share an outing and its species.
pub type Sender = ann | bo | cy
type Bird = coot | heron | teal
type Day = Int where 2 <= it <= 4

data Sent { sender: Sender, day: Day, birds: List<Bird> } where not birds.is_empty()

// A misspelling of a bird. It's on no list if it has no sender, as when that list was deleted.
data Slip { meant: Bird, sender: Sender? }

// All of a day's lists are one outing, and they all have notes.
pub fn add_list(edit db: State, sender: Sender, day_of_month: Int, spellings: [Text]) {
  names = Set.of(spellings.map(spelling => naming.learn(edit db, spelling)))
  day = time.Date.of(2027, 1, day_of_month) else never
  (id, author_id) = (db.lists.size().zero_pad(3), Text(sender.name))
  db.lists.insert(id, SentList { author_id, habitat_id: "pond", day, names, party: "walk" })
  db.field_notes.insert(id, Private<FieldNotes>(author_id, "Windy"))
}

fn work_to_download(db: State) -> Int {
  ann = backend.fake_user("ann")
  sim.bytes_allocated(() => for_each_row(db, ann, _ => {}))
}

// The slips are made on the first day, and the other lists are for later ones.
fn work_added_by_merging(slips: [Slip], others: [Sent]) -> Int {
  var db = State {}
  db.habitats.insert("pond", Habitat { name: "Pond", directions: "", is_closed: false })
  for bird in Bird.all { _ = naming.learn(edit db, bird.name) }
  keys = List.filled_by(slips.size, n => naming.learn(edit db, "slip {n}"))
  for n, slip in slips {
    if slip.sender is some(sender) { add_list(edit db, sender, 1, [keys[n]]) }
  }

  for sent in others {
    add_list(edit db, sent.sender, sent.day, sent.birds.map(it => it.name))
  }

  before = work_to_download(db)
  for n, slip in slips { naming.merge(edit db, keys[n], slip.meant.name) }
  work_to_download(db) - before
}

test "merging a name adds no work for the outings that don't have it" (
  slips: List<Slip>,
  others: List<Sent>,
) {
  expect work_added_by_merging(slips, others) == work_added_by_merging(slips, [])
}
