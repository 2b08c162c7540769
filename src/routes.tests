// Compares the whole server with a plain model, over generated runs of everything that people do.
// The model is written from NOTES.md, and shares no code with the server.
import calls { Edit, Seen }
import server/scenarios { TestClient, kill, start }
import ../share/chao2 { Counts }
import ./account { joined, signed_in }
import ./helpers {
  add_habitat, delete_list, downloaded, join, list_of, retyped, roster, saved_list, submission,
}
import ./main { play }
import ./outings { Details }
import ./parks { park_with_pond }
import ./people { id_of }
import ./rows { FieldNotes }
import ./sharing { Roster }
import ./tidying { Label }

// With so few of each, the steps often meet.
type Word = a | b | c | d | e
type Place = pond | wood
type Day = Int where 1 <= it <= 3

type Words = List<Word> where 1 <= it.size <= 4
type Sender = ann | bo

table Remark | notes: Str                          | in_cell: Str? {
  empty      | ""                                  | none
  spaces     | " \n "                              | none
  plain      | "Water low"                         | "Water low"
  awkward    | " A \"nest\", or two;\r\n\n1,2,3\n" | " A \"nest\", or two;\r\n  \n  1,2,3\n  "
}

data Sheet { place: Place, day: Day, words: Words, remark: Remark }

type Step =
  | send(Sender, Sheet)
  | join(Sender, Words, Remark, outing: u8, looks_again: Bool)
  | move(Sender, which: u8, to: u8?, looks_again: Bool)
  | combine(kept: u8, other: u8, looks_again: Bool)
  | correct(which: u8, sheet: Sheet)
  | delete(which: u8)
  | clear_bo
  | merge(dropped: Word, kept: Word)
  | undo(Word)
  | rename(from: Word, to: Word)
  | restart

// Lists that have the same number for `outing` share one.
data Sent { id: Text, sender: Sender, sheet: Sheet, outing: Int }

// An outing on a screen that may be behind.
data Shown { lists: List<Sent>, roster: Seen<Roster> }

// `parents` has every name that's been used, with the one that it's merged into, if any.
data Model {
  lists: List<Sent> = [],
  parents: Map<Word, Word?> = Map(),
  outings_begun: Int = 0,
  shown: List<Shown> = [],
}

fn Model.new_outing(edit self) -> Int {
  @outings_begun += 1
  @outings_begun
}

// Each outing's lists, in the order that outings go.
fn Model.outings(self) -> List<List<Sent>> {
  numbers = Set.of(@lists.sorted_by(sent => sent.sheet.day).map(sent => sent.outing))
  numbers.map(number => @lists.filter(sent => sent.outing == number))
}

fn Model.is_unchanged(self, shown: Shown) -> Bool {
  now = @lists.filter(sent => sent.outing == shown.lists[0].outing)
  now.map(sent => sent.id) == shown.lists.map(sent => sent.id)
}

fn Model.can_meet(self, one: Shown, other: Shown) -> Bool {
  (a, b) = (one.lists[0], other.lists[0])
  @is_unchanged(one)
    and @is_unchanged(other)
    and a.outing != b.outing
    and is_same_walk(a.sheet, b.sheet)
}

fn is_same_walk(one: Sheet, other: Sheet) -> Bool {
  (one.place, one.day) == (other.place, other.day)
}

fn Model.species(self, word: Word) -> Word {
  if @parents.get(word) is some(some(parent)) { @species(parent) } else { word }
}

fn Model.is_in_use(self, word: Word) -> Bool { @parents.get(word) is some(none) }

fn Model.having(self, outing: [Sent], species: Word) -> List<Sent> {
  outing.filter(sent => sent.sheet.words.any(word => @species(word) == species))
}

fn Model.finders(self, outing: [Sent], species: Word) -> List<Text> {
  senders(@having(outing, species))
}

fn senders(lists: [Sent]) -> List<Text> { Set.of(lists.map(sent => Text(sent.sender.name))).keys() }

fn Model.times_seen(self, outings: [List<Sent>], species: Word) -> Int {
  outings.count(outing => not @finders(outing, species).is_empty())
}

fn Model.found(self, outings: [List<Sent>]) -> Int {
  Word.all.count(word => @times_seen(outings, word) > 0)
}

fn Model.learn(edit self, words: [Word]) {
  for word in words {
    if not @parents.has(word) { @parents[word] = none }
  }
}

data Park { leader: TestClient, ann: TestClient, habitat_ids: List<Text> }

fn Park.details(self, sheet: Sheet) -> Details {
  names = sheet.words.map(word => word.name).join(",")
  list = list_of(@habitat_ids[Int(sheet.place)], names, "2027-02-0{sheet.day}")
  Details { ..list, notes: FieldNotes(sheet.remark.notes) }
}

// Returns false if there are no outings to show.
fn look(park: Park, edit model: Model, looks_again: Bool) -> Bool {
  if looks_again or model.shown.is_empty() {
    model.shown =
      model.outings().map(lists => Shown { lists, roster: roster(park.ann, lists[0].id) })
  }

  not model.shown.is_empty()
}

fn pick<T: Copy>(all: [T], which: u8) -> T { all[Int(which) % all.size] }

// Takes a step on both. The server has to accept just the ones that the model does.
fn take_step(park: Park, edit model: Model, step: Step) {
  leader = park.leader
  match step {
    :send(sender, sheet) => {
      id = signed_in(sender.name).send(Server.outings.send(park.details(sheet)))
      outing = model.new_outing()
      model.lists.push(Sent { id, sender, sheet, outing })
      model.learn(sheet.words)
    }
    :join(sender, words, remark, which, looks_again) => if look(park, edit model, looks_again) {
      chosen = pick(model.shown, which)
      sheet = Sheet { ..chosen.lists[0].sheet, words, remark }
      left = model.lists.filter(sent => {
        chosen.lists.any(it => it.id == sent.id) and is_same_walk(sent.sheet, sheet)
      })

      // The order of the ids mustn't matter.
      sent = submission(park.details(sheet), :alongside(chosen.lists.map(it => it.id).reversed()))
      receipt = signed_in(sender.name).send(Server.sharing.send(sent))
      expect receipt.is_stranded == left.is_empty()
      outing = left.first()?.outing else model.new_outing()
      model.lists.push(Sent { id: receipt.id, sender, sheet, outing })
      model.learn(words)
    }
    :move(actor, which, target, looks_again) => if look(park, edit model, looks_again) {
      list = pick(model.shown.flat_map(shown => shown.lists), which)
      from = model.shown.first_where(shown => shown.lists.has(list)) else never
      to = target.map(it => pick(model.shown, it))
      is_fair = actor == list.sender
        and if to is some(other) { model.can_meet(from, other) } else { model.is_unchanged(from) }
      reply = signed_in(actor.name).post_call(match to {
        some(other) => Server.sharing.move(list.id, from.roster, other.roster)
        none => Server.sharing.separate(list.id, from.roster)
      })

      expect (actor != list.sender and reply.status() is 403 | 404) or is_accepted(reply) == is_fair
      outing = to.map(other => other.lists[0].outing) else model.new_outing()
      for edit sent in model.lists {
        if is_fair and sent.id == list.id { sent.outing = outing }
      }
    }
    :combine(first, second, looks_again) => if look(park, edit model, looks_again) {
      (kept, other) = (pick(model.shown, first), pick(model.shown, second))
      is_fair = model.can_meet(kept, other)
      expect is_accepted(leader.post_call(Server.sharing.combine(kept.roster, other.roster)))
        == is_fair
      for edit sent in model.lists {
        if is_fair and sent.outing == other.lists[0].outing { sent.outing = kept.lists[0].outing }
      }
    }
    :correct(which, sheet) => if not model.lists.is_empty() {
      apart = model.new_outing()
      edit sent = model.lists[Int(which) % model.lists.size]
      author = signed_in(sent.sender.name)
      change = retyped(saved_list(author, sent.id), park.details(sheet))
      _ = author.send(Server.outings.correct(sent.id, change))
      if not is_same_walk(sent.sheet, sheet) { sent.outing = apart }
      sent.sheet = sheet
      model.learn(sheet.words)
    }
    :delete(which) => if not model.lists.is_empty() {
      Sent { id, sender, .. } = model.lists.remove(Int(which) % model.lists.size)
      delete_list(signed_in(sender.name), id)
    }
    :clear_bo => {
      (id, count) = (id_of(leader, "bo"), model.lists.count(sent => sent.sender == :bo))
      leader.send(Server.people.set_disabled(id, true))
      for shown in [count - 1, count + 1, count] {
        reply = leader.post_call(Server.outings.delete_all_by(id, shown))
        expect is_accepted(reply) == (shown == count)
      }

      leader.send(Server.people.set_disabled(id, false))
      model.lists.retain(sent => sent.sender != :bo)
    }
    :merge(dropped, kept) => {
      is_fair = dropped != kept and model.is_in_use(dropped) and model.is_in_use(kept)
      reply = leader.post_call(Server.tidying.merge(dropped.name, kept.name))
      expect is_accepted(reply) == is_fair
      if is_fair { model.parents[dropped] = kept }
    }
    :undo(word) => {
      parent = copy model.parents.get(word) else none
      alias = catalog.Alias {
        key: word.name,
        name: word.name,
        merged_into: (parent else word).name,
      }

      reply = leader.post_call(Server.tidying.undo_merge(Seen.of(alias)))
      expect is_accepted(reply) == (parent is not none)
      if parent is not none { model.parents[word] = none }
    }
    :rename(from, to) => {
      is_spare = model.species(to) == to and model.times_seen(model.outings(), to) == 0
      is_fair = model.is_in_use(from) and (model.species(to) == from or is_spare)
      change = Edit.of(Label { name: from.name, group: none }, Label { name: to.name, group: none })
      expect is_accepted(leader.post_call(Server.tidying.relabel(from.name, change))) == is_fair
      if is_fair and from != to {
        model.parents[to] = none
        model.parents[from] = to
      }
    }
    :restart => {
      kill()
      start([])
    }
  }
}

fn is_accepted(reply: scenarios.Reply) -> Bool {
  expect reply.status() is 200 | 400 | 404
  reply.status() == 200
}

fn expect_same_screens(park: Park, model: Model, place: Place) {
  id = park.habitat_ids[Int(place)]
  here = model.outings().filter(lists => lists[0].sheet.place == place)
  seen =
    Word.all.map(word => (Text(word.name), model.times_seen(here, word))).filter(it => it.1 > 0)
  once = seen.filter(it => it.1 == 1).map(it => it.0)
  twice = seen.filter(it => it.1 == 2).map(it => it.0)

  report = park.ann.send(Server.progress.report(id))
  expect report.progress.counts
    == Counts { outings: here.size, found: seen.size, once: once.size, twice: twice.size }
  expect report.once.map(it => it.key) == once and report.twice.map(it => it.key) == twice
  expect report.entries.map(entry => entry.senders) == here.map(lists => senders(lists))
  for i, entry in report.entries {
    whole = park.ann.send(Server.logbook.outing(entry.party))
    expect whole.lists.map(list => list.id) == here[i].map(sent => sent.id)
    expect entry.shares_day == (here.count(it => is_same_walk(it[0].sheet, here[i][0].sheet)) > 1)
    expect report.progress.curve[i] == model.found(here[..i + 1])
    expect entry.species == model.found(here[i..i + 1])
    expect entry.new_here == model.found(here[..i + 1]) - model.found(here[..i])
  }

  cataloged = park.ann.send(Server.catalog.list()).filter_map(listed => {
    presence = try listed.presences.first_where(it => it.habitat_id == id)
    (listed.species.key, presence.seen_on)
  })

  expect cataloged == seen
}

// `readable` has those whose notes the viewer may read.
fn expect_same_records(viewer: TestClient, readable: [Sender], model: Model) {
  var wanted = List<(Text, Text)>()
  for i, lists in model.outings() {
    for word in Word.all {
      finders = model.finders(lists, word)
      if finders.is_empty() { continue }
      notes = model.having(lists, word)
        .filter(sent => readable.has(sent.sender))
        .filter_map(sent => "{sent.sender.name}: {try sent.sheet.remark.in_cell}")
      wanted.push(("{i + 1},{finders.join("; ")},{word.name}", notes.join("\n")))
    }
  }

  expect downloaded(viewer).map(row => ("{row[0]},{row[3]},{row[4]}", row[6])) == wanted
}

fn expect_same_credits(park: Park, model: Model, species: Word) {
  wanted =
    model.outings().map(lists => model.finders(lists, species)).filter(it => not it.is_empty())
  first = wanted.first() else return
  profile = park.ann.send(Server.catalog.profile(species.name))
  expect profile.first.finders == first
  expect profile.latest.map(sighting => sighting.finders) == wanted.last_items(8).reversed()
}

// Each run starts with outings to combine, names to merge, and one to spare for a rename.
const opening: List<Step> = [
  :send(:ann, Sheet { place: :pond, day: 2, words: [:a, :b, :c], remark: :plain }),
  :send(:bo, Sheet { place: :pond, day: 2, words: [:b, :d], remark: :empty }),
  :join(:bo, [:a], :awkward, 0, true),
]

type Steps = List<Step> where it.size <= 20

test "the server agrees with a plain model of the survey" (steps: Steps) with scenarios {
  set_time_limit(5m)
  play(() => {
    (leader, ann, pond) = park_with_pond()
    park = Park { leader, ann, habitat_ids: [pond, add_habitat(leader, "Wood")] }
    _ = joined("bo")
    var model = Model {}
    for step in opening + steps {
      take_step(park, edit model, step)
      for place in Place.all { expect_same_screens(park, model, place) }
      for word in Word.all { expect_same_credits(park, model, word) }
      expect_same_records(leader, Sender.all, model)
      expect_same_records(ann, [:ann], model)
    }
  })
}
