// These tests break each rule in `State.rules` on purpose. The routes never do, so nothing else
// would notice if a rule were weakened or removed.

// Returns whether the rules let `user_id` make this edit, starting from a State with one mission.
fn is_allowed(user_id: Str, make_edit: fn(edit State)) -> Bool {
  var before = State {}
  add_mission(edit before, "aurora", "lead")
  var after = copy before, tx = saved_state.fake_tx(user_id, Moment.epoch())
  make_edit(edit after)
  saved_state.run_rules(before, after, edit tx)
  tx.broken_rule is none
}

fn add_mission(edit state: State, id: Str, founder_id: Str) {
  state.missions.put(id, Private(id, Mission { name: "A mission", founder_id }))
}

test "a mission is never replaced or removed" {
  expect is_allowed("bo", state => add_mission(edit state, "borealis", "bo"))
  expect not is_allowed("bo", state => add_mission(edit state, "aurora", "bo"))
  expect not is_allowed("lead", state => state.missions.remove("aurora"))
}
