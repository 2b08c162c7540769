import time
import ./survey
import ./naming
import ./rows { SentList }
import ./state { State }

// Each letter is a name.
fn add(
  edit db: State,
  day_of_month: Int,
  letters: Str,
  habitat_id: Str = "pond",
  party: Text? = none,
) {
  names = Set.of(letters.split(' ').list().map(letter => naming.learn(edit db, letter)))
  day = time.Date.of(2027, 1, day_of_month) else never
  id = db.lists.size().zero_pad(3)
  db.lists.insert(id, SentList { author_id: "ann", habitat_id, day, names, party })
}

fn at_pond(db: State) -> List<Outing> { survey.in_habitat(survey.in_park(db), "pond") }

test "a habitat's curve goes by day, and then by the order of sending" {
  var db = State {}
  add(edit db, 9, "a b c d")
  add(edit db, 2, "a")
  add(edit db, 5, "x y z b", habitat_id: "wood")
  add(edit db, 9, "a e b")
  expect of(at_pond(db)).curve == [1, 4, 5]
  expect discoveries(at_pond(db)).map(firsts => firsts.keys().join("")) == ["a", "bcd", "e"]
  expect of(at_pond(db)).counts() == Counts { outings: 3, found: 5, once: 3, twice: 1 }
}

test "two names on one list count once after they're merged, and twice when that's undone" {
  var db = State {}
  add(edit db, 1, "a b")
  add(edit db, 2, "c")
  naming.merge(edit db, "a", "b")
  expect of(at_pond(db)).counts() == Counts { outings: 2, found: 2, once: 2, twice: 0 }
  naming.merge(edit db, "b", "c")
  expect of(at_pond(db)).counts() == Counts { outings: 2, found: 1, once: 0, twice: 1 }
  naming.separate(edit db, "a")
  expect of(at_pond(db)).counts() == Counts { outings: 2, found: 2, once: 1, twice: 1 }
}

test "an outing counts a species once, and goes by the earliest of the lists that it still has" {
  var db = State {}
  add(edit db, 1, "a b")
  add(edit db, 1, "x")
  add(edit db, 1, "a c", party: "000")
  expect of(at_pond(db)).curve == [3, 4]
  naming.merge(edit db, "b", "c")
  expect of(at_pond(db)).counts() == Counts { outings: 2, found: 3, once: 3, twice: 0 }
  db.lists.remove("000")
  expect of(at_pond(db)).curve == [1, 3]
}

test "lists for different habitats or days are never one outing, whatever their party" {
  var db = State {}
  add(edit db, 1, "a")
  add(edit db, 2, "a", party: "000")
  add(edit db, 1, "a", habitat_id: "wood", party: "000")
  expect survey.in_park(db).map(it => it.list_ids.join(" ")) == ["000", "002", "001"]
}

expect of([]).curve.is_empty()
expect of([]).counts() == Counts { outings: 0, found: 0, once: 0, twice: 0 }
