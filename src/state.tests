// These tests break each rule in `State.rules` on purpose. The mutations never do, so nothing else
// would notice if a rule were weakened or removed.

const leader = Role.leader.rank()
const wood = Habitat { name: "Wood", directions: "", is_closed: false }

fn merged_into(key: Str) -> Name { Name { spelling: "Hern", merged_through: [key] } }

// Returns whether the rules let `user_id` make this edit to a park that has a pond and three names,
// of which Hern has been merged into Heron.
fn is_allowed(user_id: Str, role: Int = 0, make_edit: fn(edit State)) -> Bool {
  var before = State {}
  before.habitats.insert("pond", Habitat { ..wood, name: "Pond" })
  before.species_names.insert("coot", Name { spelling: "Coot" })
  before.species_names.insert("heron", Name { spelling: "Heron" })
  before.species_names.insert("hern", merged_into("heron"))
  var after = copy before, tx = saved_state.fake_tx(user_id, Moment.epoch(), role)
  make_edit(edit after)
  saved_state.run_rules(before, after, edit tx)
  tx.broken_rule is none  // It's an Error, whose text() is the rule's message, or else its name.
}

test "only a leader can set someone else's name" {
  expect is_allowed("ann", current => current.names.put("ann", "Ann"))
  expect not is_allowed("bo", current => current.names.put("ann", "Ann"))
  expect is_allowed("bo", leader, current => current.names.put("ann", "Ann"))
}

test "only a leader sets up the park" {
  expect is_allowed("lea", leader, current => current.habitats.put("wood", wood))
  expect not is_allowed("ann", current => current.habitats.put(each("pond", "wood"), wood))
  expect not is_allowed("ann", current => current.habitats.remove("pond"))
}

test "only a leader merges or tidies names" {
  expect is_allowed("ann", current => current.species_names.put("newt", Name { spelling: "Newt" }))

  tidied = each(merged_into("heron"), Name { spelling: "Coot", group: :bird })
  key = each("coot", "newt")
  expect is_allowed("lea", leader, current => current.species_names.put(key, tidied))
  expect not is_allowed("ann", current => current.species_names.put(key, tidied))

  freed = Name { spelling: "Hern" }
  expect not is_allowed("ann", current => current.species_names.put("hern", freed))
}

test "no name is ever forgotten" {
  expect not is_allowed(
    "lea",
    leader,
    current => current.species_names.remove(each("coot", "hern")),
  )
}

test "a merged name leads to one that's in use" {
  stray = merged_into(each("dodo", "hern", "coot"))
  expect not is_allowed("lea", leader, current => current.species_names.put("coot", stray))

  // This would leave Hern behind.
  expect not is_allowed("lea", leader, current => {
    current.species_names.put("heron", merged_into("coot"))
  })
}
