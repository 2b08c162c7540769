import server/saved_state
import ./roles { Role }

const keys: List<Text> = ["a", "b", "c", "d", "e"]

fn five_names() -> State {
  var db = State {}
  for key in keys { _ = learn(edit db, key) }
  db
}

fn counted_as(db: State) -> Text { keys.map(key => species_of(db, key)).join("") }

test "a name keeps its first spelling, and stays merged when it's used again" {
  var db = five_names()
  merge(edit db, "a", "b")
  expect learn(edit db, "A") == "a" and name(db, "a").spelling == "a"
  expect counted_as(db) == "bbcde"
}

test "a name that an earlier release saved under another key is still found, and still merged" {
  var db = five_names()
  old_key = "rosa \u{2018}peace'"
  db.species_names.insert(old_key, Name { spelling: "Rosa \u{2018}Peace\u{2019}" })
  merge(edit db, old_key, "a")
  key = learn(edit db, each("Rosa \u{2018}Peace\u{2019}", "Rosa 'Peace'"))
  expect key == old_key and species_of(db, key) == "a" and db.species_names.size() == 6
}

test "a chain of merges is followed to its end, and each can be undone by itself" {
  var db = five_names()
  merge(edit db, "a", "b")
  merge(edit db, "d", "c")
  merge(edit db, "b", "c")
  expect counted_as(db) == "cccce" and aliases_of(db, "c") == ["a", "b", "d"]
  separate(edit db, "b")
  expect counted_as(db) == "bbcce"
  separate(edit db, "a")
  expect counted_as(db) == "abcce"
}

type Position = Int where 0 <= it < 5
type Step = merge(Position, Position) | separate(Position)

fn root(parents: Map<Text, Text>, key: Str) -> Text {
  if parents.get(key) is some(parent) { root(parents, parent) } else { key }
}

test "any run of merges and undos keeps the rules, and matches a plain tree" (steps: List<Step>) {
  var db = five_names(), parents = Map<Text, Text>()
  for step in steps {
    before = copy db
    match step {
      :merge(i, j) => {
        (dropped, kept) = (root(parents, keys[i]), root(parents, keys[j]))
        if dropped == kept { continue }
        merge(edit db, dropped, kept)
        parents[dropped] = kept
      }
      :separate(i) => {
        separate(edit db, keys[i])
        _ = parents.swap_remove(keys[i])
      }
    }

    expect counted_as(db) == keys.map(key => root(parents, key)).join("")
    var tx = saved_state.fake_tx("lea", Moment.epoch(), Role.leader.rank())
    saved_state.run_rules(before, db, edit tx)
    expect tx.broken_rule is none
  }
}
