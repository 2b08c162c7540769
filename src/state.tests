// These tests break each rule in `State.rules` on purpose. The mutations never do, so nothing else
// would notice if a rule were weakened or removed.

import time

const leader = Role.leader.rank()
const wood = Habitat { name: "Wood", directions: "", is_closed: false }

fn merged_into(key: Str) -> Name { Name { spelling: "Hern", merged_through: [key] } }

const anns_list = SentList {
  author_id: "ann",
  habitat_id: "pond",
  day: time.date(Moment.epoch()),
  names: Set.of([Text("coot")]),
}

// Returns whether the rules let `user_id` make this edit to a park that has two habitats, one
// list, and three names, of which Hern has been merged into Heron.
fn is_allowed(user_id: Str, role: Int = 0, make_edit: fn(edit State)) -> Bool {
  var before = State {}
  before.habitats.insert("pond", Habitat { ..wood, name: "Pond" })
  before.habitats.insert("lawn", Habitat { ..wood, name: "Lawn" })
  before.species_names.insert("coot", Name { spelling: "Coot" })
  before.species_names.insert("heron", Name { spelling: "Heron" })
  before.species_names.insert("hern", merged_into("heron"))
  before.lists.insert("1", anns_list)
  before.field_notes.insert("1", Private("ann", FieldNotes("A nest")))
  var after = copy before, tx = saved_state.fake_tx(user_id, Moment.epoch(), role)
  make_edit(edit after)
  saved_state.run_rules(before, after, edit tx)
  tx.broken_rule is none  // It's an Error, whose text() is the rule's message, or else its name.
}

test "only a leader can set someone else's name" {
  expect is_allowed("ann", current => current.names.put("ann", "Ann"))
  expect not is_allowed("bo", current => current.names.put("ann", "Ann"))
  expect is_allowed("bo", leader, current => current.names.put("ann", "Ann"))
}

test "no invitation outlasts its sender's time as a leader" {
  expect not is_allowed("lea", leader, current => current.inviters.put("sam", "rex"))
}

test "only a leader sets up the park" {
  expect is_allowed("lea", leader, current => current.habitats.put("wood", wood))
  expect not is_allowed("ann", current => current.habitats.put(each("pond", "wood"), wood))
  expect not is_allowed("ann", current => current.habitats.remove("lawn"))
  expect not is_allowed("ann", current => { current.park_name = "Ann's park" })
}

test "only a leader merges or tidies names" {
  expect is_allowed("ann", current => current.species_names.put("newt", Name { spelling: "Newt" }))

  tidied = each(merged_into("heron"), Name { spelling: "Coot", group: :bird })
  key = each("coot", "newt")
  expect is_allowed("lea", leader, current => current.species_names.put(key, tidied))
  expect not is_allowed("ann", current => current.species_names.put(key, tidied))

  freed = Name { spelling: "Hern" }
  expect not is_allowed("ann", current => current.species_names.put("hern", freed))
}

test "no name is ever forgotten" {
  expect not is_allowed(
    "lea",
    leader,
    current => current.species_names.remove(each("coot", "hern")),
  )
}

test "a merged name leads to one that's in use" {
  stray = merged_into(each("dodo", "hern", "coot"))
  expect not is_allowed("lea", leader, current => current.species_names.put("coot", stray))

  // This would leave Hern behind.
  expect not is_allowed("lea", leader, current => {
    current.species_names.put("heron", merged_into("coot"))
  })
}

test "a merged name follows the one that it was merged into" {
  for (first, is_sound) in [("hern", true), ("coot", false), ("dodo", false), ("heron", false)] {
    harn = Name { spelling: "Harn", merged_through: [first, "heron"] }
    expect is_allowed("lea", leader, current => current.species_names.put("harn", harn)) == is_sound
  }
}

test "nobody sends a list in someone else's name" {
  expect is_allowed("ann", current => current.lists.put("2", anns_list))
  expect not is_allowed("bo", each(0, leader), current => current.lists.put("2", anns_list))
}

test "only its author or a leader changes a list" {
  expect is_allowed("ann", current => current.lists.remove("1"))
  expect is_allowed("lea", leader, current => current.lists.remove("1"))
  expect not is_allowed("bo", current => current.lists.remove("1"))
  expect not is_allowed("bo", current => current.field_notes.remove("1"))

  moved = SentList { ..anns_list, habitat_id: "lawn", author_id: each("ann", "bo") }
  expect not is_allowed("bo", current => current.lists.put("1", moved))
}

test "no outing is dated in the future" {
  tomorrows = SentList { ..anns_list, day: time.date(Moment.epoch() + 24h) }
  expect not is_allowed("ann", current => current.lists.put(each("1", "2"), tomorrows))
}

test "every outing is in a habitat that exists" {
  lost = SentList { ..anns_list, habitat_id: "moon" }
  expect not is_allowed("ann", current => current.lists.put("2", lost))
  expect not is_allowed("lea", leader, current => current.habitats.remove("pond"))
  expect is_allowed("lea", leader, current => current.habitats.remove("lawn"))
}

test "every name on a list is known" {
  fanciful = SentList { ..anns_list, names: Set.of([Text("dodo")]) }
  expect not is_allowed("ann", current => current.lists.put("2", fanciful))
}

test "field notes belong to their list's author" {
  notes = FieldNotes("A den")
  expect is_allowed("lea", leader, current => current.field_notes.put("1", Private("ann", notes)))
  expect not is_allowed("ann", current => current.field_notes.put("1", Private("bo", notes)))
}
