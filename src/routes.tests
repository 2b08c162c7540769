// Compares the whole server with a plain model, over generated runs of everything that people do.
// The model is written from NOTES.md, and shares no code with the server.
import calls { Edit, Seen }
import server/scenarios { TestClient, kill, start }
import ../share/chao2 { Counts }
import ./account { joined, signed_in }
import ./habitats { add_habitat }
import ./main { play }
import ./outings { Details, list_of, park_with_pond, retyped, saved_list }
import ./people { id_of }
import ./tidying { Label }

// With so few of each, the steps often meet.
type Word = a | b | c | d | e
type Place = pond | wood
type Day = Int where 1 <= it <= 3

type Words = List<Word> where 1 <= it.size <= 4
type Sender = ann | bo

data Sheet { place: Place, day: Day, words: Words }

type Step =
  | send(Sender, Sheet)
  | correct(which: u8, sheet: Sheet)
  | delete(which: u8)
  | clear_bo
  | merge(dropped: Word, kept: Word)
  | undo(Word)
  | rename(from: Word, to: Word)
  | restart

data Sent { id: Text, sender: Sender, sheet: Sheet }

// `parents` has every name that's been used, with the one that it's merged into, if any.
data Model { lists: List<Sent> = [], parents: Map<Word, Word?> = Map() }

fn Model.species(self, word: Word) -> Word {
  if @parents.get(word) is some(some(parent)) { @species(parent) } else { word }
}

fn Model.is_in_use(self, word: Word) -> Bool { @parents.get(word) is some(none) }

fn Model.times_seen(self, lists: [Sent], species: Word) -> Int {
  lists.count(sent => sent.sheet.words.any(word => @species(word) == species))
}

fn Model.found(self, lists: [Sent]) -> Int { Word.all.count(word => @times_seen(lists, word) > 0) }

fn Model.learn(edit self, words: [Word]) {
  for word in words {
    if not @parents.has(word) { @parents[word] = none }
  }
}

data Park { leader: TestClient, ann: TestClient, habitat_ids: List<Text> }

fn Park.details(self, sheet: Sheet) -> Details {
  names = sheet.words.map(word => word.name).join(",")
  list_of(@habitat_ids[Int(sheet.place)], names, "2027-02-0{sheet.day}")
}

// Takes a step on both. The server has to accept just the ones that the model does.
fn take_step(park: Park, edit model: Model, step: Step) {
  leader = park.leader
  match step {
    :send(sender, sheet) => {
      id = signed_in(sender.name).send(Server.outings.send(park.details(sheet)))
      model.lists.push(Sent { id, sender, sheet })
      model.learn(sheet.words)
    }
    :correct(which, sheet) => if not model.lists.is_empty() {
      edit sent = model.lists[Int(which) % model.lists.size]
      author = signed_in(sent.sender.name)
      change = retyped(saved_list(author, sent.id), park.details(sheet))
      _ = author.send(Server.outings.correct(sent.id, change))
      sent.sheet = sheet
      model.learn(sheet.words)
    }
    :delete(which) => if not model.lists.is_empty() {
      Sent { id, sender, .. } = model.lists.remove(Int(which) % model.lists.size)
      author = signed_in(sender.name)
      author.send(Server.outings.delete(id, Seen.of(author.send(Server.outings.details(id)))))
    }
    :clear_bo => {
      (id, count) = (id_of(leader, "bo"), model.lists.count(sent => sent.sender == :bo))
      leader.send(Server.people.set_disabled(id, true))
      for shown in [count - 1, count + 1, count] {
        reply = leader.post_call(Server.outings.delete_all_by(id, shown))
        expect is_accepted(reply) == (shown == count)
      }

      leader.send(Server.people.set_disabled(id, false))
      model.lists.retain(sent => sent.sender != :bo)
    }
    :merge(dropped, kept) => {
      is_fair = dropped != kept and model.is_in_use(dropped) and model.is_in_use(kept)
      reply = leader.post_call(Server.tidying.merge(dropped.name, kept.name))
      expect is_accepted(reply) == is_fair
      if is_fair { model.parents[dropped] = kept }
    }
    :undo(word) => {
      parent = copy model.parents.get(word) else none
      alias = catalog.Alias {
        key: word.name,
        name: word.name,
        merged_into: (parent else word).name,
      }

      reply = leader.post_call(Server.tidying.undo_merge(Seen.of(alias)))
      expect is_accepted(reply) == (parent is not none)
      if parent is not none { model.parents[word] = none }
    }
    :rename(from, to) => {
      holder = model.species(to)
      is_fair =
        model.is_in_use(from) and (holder == from or model.times_seen(model.lists, holder) == 0)
      change = Edit.of(Label { name: from.name, group: none }, Label { name: to.name, group: none })
      expect is_accepted(leader.post_call(Server.tidying.relabel(from.name, change))) == is_fair
      if is_fair and from != to {
        model.parents[to] = none
        model.parents[from] = to
      }
    }
    :restart => {
      kill()
      start([])
    }
  }
}

fn is_accepted(reply: scenarios.Reply) -> Bool {
  expect reply.status() is 200 | 400 | 404
  reply.status() == 200
}

fn expect_same_screens(park: Park, model: Model, place: Place) {
  id = park.habitat_ids[Int(place)]
  here = model.lists.filter(sent => sent.sheet.place == place).sorted_by(sent => sent.sheet.day)
  seen =
    Word.all.map(word => (Text(word.name), model.times_seen(here, word))).filter(it => it.1 > 0)
  once = seen.filter(it => it.1 == 1).map(it => it.0)
  twice = seen.filter(it => it.1 == 2).map(it => it.0)

  report = park.ann.send(Server.progress.report(id))
  expect report.progress.counts
    == Counts { outings: here.size, found: seen.size, once: once.size, twice: twice.size }
  expect report.once.map(it => it.key) == once and report.twice.map(it => it.key) == twice
  expect report.entries.map(entry => entry.party) == here.map(sent => sent.id)
  for i, entry in report.entries {
    expect report.progress.curve[i] == model.found(here[..i + 1])
    expect entry.species == model.found(here[i..i + 1])
    expect entry.new_here == model.found(here[..i + 1]) - model.found(here[..i])
  }

  cataloged = park.ann.send(Server.catalog.list()).filter_map(listed => {
    presence = try listed.presences.first_where(it => it.habitat_id == id)
    (listed.species.key, presence.seen_on)
  })

  expect cataloged == seen
}

// Each run starts with names to merge, and with one to spare for a rename.
const opening: List<Step> = [
  :send(:ann, Sheet { place: :pond, day: 2, words: [:a, :b, :c] }),
  :send(:bo, Sheet { place: :pond, day: 2, words: [:b, :d] }),
]

type Steps = List<Step> where it.size <= 20

test "the server agrees with a plain model of the survey" (steps: Steps) with scenarios {
  set_time_limit(5m)
  play(() => {
    (leader, ann, pond) = park_with_pond()
    park = Park { leader, ann, habitat_ids: [pond, add_habitat(leader, "Wood")] }
    _ = joined("bo")
    var model = Model {}
    for step in opening + steps {
      take_step(park, edit model, step)
      for place in Place.all { expect_same_screens(park, model, place) }
    }
  })
}
