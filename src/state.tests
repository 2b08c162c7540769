// These tests break each rule in `State.rules` on purpose. The mutations never do, so nothing else
// would notice if a rule were weakened or removed.

const wood = Habitat { name: "Wood", directions: "", is_closed: false }

// Returns whether the rules let `user_id` make this edit to a park that has a pond.
fn is_allowed(user_id: Str, role: Int = 0, make_edit: fn(edit State)) -> Bool {
  var before = State {}
  before.habitats.insert("pond", Habitat { ..wood, name: "Pond" })
  var after = copy before, tx = saved_state.fake_tx(user_id, Moment.epoch(), role)
  make_edit(edit after)
  saved_state.run_rules(before, after, edit tx)
  tx.broken_rule is none  // It's an Error, whose text() is the rule's message, or else its name.
}

test "only a leader can set someone else's name" {
  expect is_allowed("ann", current => current.names.put("ann", "Ann"))
  expect not is_allowed("bo", current => current.names.put("ann", "Ann"))
  expect is_allowed("bo", Role.leader.rank(), current => current.names.put("ann", "Ann"))
}

test "only a leader sets up the park" {
  expect is_allowed("lea", Role.leader.rank(), current => current.habitats.put("wood", wood))
  expect not is_allowed("ann", current => current.habitats.put(each("pond", "wood"), wood))
  expect not is_allowed("ann", current => current.habitats.remove("pond"))
}
