// These tests break each rule in `State.rules` on purpose. The routes never do, so nothing else
// would notice if a rule were weakened or removed.

// Returns whether the rules let `user_id` make this edit, starting from a State with one mission.
// Each member of its crew is named after their role.
fn is_allowed(user_id: Str, make_edit: fn(edit State)) -> Bool {
  var before = State {}
  add_mission(edit before, "aurora", "lead")
  for role in Role.all { before.crew.put(("aurora", role.name), role) }
  add_segment(edit before, "first", "data")
  var after = copy before, tx = saved_state.fake_tx(user_id, Moment.epoch())
  make_edit(edit after)
  saved_state.run_rules(before, after, edit tx)
  tx.broken_rule is none
}

fn add_mission(edit state: State, id: Str, founder_id: Str) {
  state.missions.put(id, Private(id, Mission { name: "A mission", founder_id }))
  state.revisions.put(id, Revisions {})
  put_plan(edit state, id, Moment.epoch())
}

fn put_plan(edit state: State, mission: Str, computed_at: Moment) {
  state.plans.put(mission, Private(mission, SavedPlan { computed_at }))
}

test "a mission is never replaced or removed" {
  expect is_allowed("bo", state => add_mission(edit state, "borealis", "bo"))
  expect not is_allowed("bo", state => add_mission(edit state, "aurora", "bo"))
  expect not is_allowed("lead", state => state.missions.remove("aurora"))
}

test "only a lead changes a mission's crew" {
  for role in Role.all {
    expect is_allowed(role.name, state => state.crew.put(("aurora", "bo"), :lead))
      == (role is :lead)
  }

  expect not is_allowed("bo", state => state.crew.put(("aurora", "bo"), :lead))
}

test "a mission always has a lead" {
  expect not is_allowed("lead", state => state.crew.remove(("aurora", "lead")))
  expect not is_allowed("lead", state => state.crew.put(("aurora", "lead"), :planner))
}

fn add_operators(edit state: State, count: Int) {
  for i in 0..count { state.crew.put(("aurora", "{i}"), :operator) }
}

test "a crew has at most 1,000 members" {
  expect is_allowed("lead", state => add_operators(edit state, 996))
  expect not is_allowed("lead", state => add_operators(edit state, 997))
}

fn add_pass(edit state: State, owner: Str) {
  window = Window {
    starts_at: Moment.epoch(),
    ends_at: Moment.epoch() + 1m,
    setup: 0s,
    bits_per_second: 8,
  }

  state.passes.put(("aurora", "new"), Private(owner, window))
  state.mark_plan_stale("aurora")
}

test "only a planner or a lead changes a mission's passes" {
  for role in Role.all {
    expect is_allowed(role.name, state => add_pass(edit state, "aurora"))
      == (role is :lead | :planner)
  }

  expect not is_allowed("planner", state => add_pass(edit state, "borealis"))
}

fn add_segment(edit state: State, id: Str, contents: Str) {
  file = attachments.fake_file(contents)
  segment = Segment { name: "a.tlm", priority: 1, recorded_at: Moment.epoch(), file }
  state.segments.put(("aurora", id), Private("aurora", segment))
  state.mark_plan_stale("aurora")
}

test "only an engineer or a lead uploads a mission's segments" {
  for role in Role.all {
    expect is_allowed(role.name, state => add_segment(edit state, "new", "data"))
      == (role is :lead | :engineer)
  }
}

test "a segment is never changed or removed" {
  expect not is_allowed("lead", state => add_segment(edit state, "first", "other data"))
  expect not is_allowed("lead", state => {
    state.segments.remove(("aurora", "first"))
    state.mark_plan_stale("aurora")
  })
}

test "a change to segments or passes makes the plan stale" {
  expect not is_allowed("lead", state => {
    revisions = state.revisions_of("aurora")
    if each(true, false) {
      add_pass(edit state, "aurora")
    } else {
      add_segment(edit state, "new", "data")
    }

    state.revisions.put("aurora", revisions)
  })
}

test "a plan is only replaced by a newer one" {
  planned = each(0, 1)
  is_saved = is_allowed("", state => {
    put_plan(edit state, "aurora", Moment.epoch() + 1s)
    state.revisions.put("aurora", Revisions { latest: 1, planned })
  })

  expect is_saved == (planned == 1)
}
