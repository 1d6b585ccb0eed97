// These tests break each rule in `State.rules` on purpose. The routes never do, so nothing else
// would notice if a rule were weakened or removed.

// Returns whether the rules let `user_id` make this edit, starting from a State with one mission.
// Each member of its crew is named after their role.
fn is_allowed(user_id: Str, make_edit: fn(edit State)) -> Bool {
  broken_rule(one_mission(), user_id, make_edit) is none
}

fn one_mission() -> State {
  var state = State {}
  add_mission(edit state, "aurora", "lead")
  for role in Role.all { state.crew.put(("aurora", role.name), role) }
  add_segment(edit state, "first", "data")
  state
}

// Returns the name of the first rule that this edit breaks, or its message if it has one.
fn broken_rule(
  before: State,
  user_id: Str,
  now: Moment = Moment.epoch(),
  make_edit: fn(edit State),
) -> Text? {
  var after = copy before, tx = saved_state.fake_tx(user_id, now)
  make_edit(edit after)
  saved_state.run_rules(before, after, edit tx)
  tx.broken_rule.map(rule => "{rule.text()}")
}

fn add_mission(edit state: State, id: Str, founder_id: Str) {
  state.missions.put(id, Private(id, Mission { name: "A mission", founder_id }))
  state.crew.put((id, founder_id), :lead)
  state.revisions.put(id, Revisions {})
  put_plan(edit state, id, Moment.epoch())
}

fn put_plan(edit state: State, mission: Str, computed_at: Moment, revision: Int = 0) {
  state.plans.put(mission, Private(mission, SavedPlan { computed_at, revision }))
}

test "a mission is never replaced or removed" {
  expect is_allowed("bo", state => add_mission(edit state, "borealis", "bo"))
  expect broken_rule(one_mission(), "bo", state => add_mission(edit state, "aurora", "bo"))
    == "a mission is never replaced or removed"
  expect not is_allowed("lead", state => state.missions.remove("aurora"))
}

test "a new mission has a lead, a plan and revisions" {
  broken = broken_rule(State {}, "bo", state => {
    add_mission(edit state, "borealis", "bo")
    match each(0, 1, 2) {
      0 => state.crew.remove(("borealis", "bo"))
      1 => state.plans.remove("borealis")
      else => state.revisions.remove("borealis")
    }
  })

  expect broken == "a new mission has a lead, a plan and revisions"
}

test "only a lead changes a mission's crew" {
  for role in Role.all {
    expect is_allowed(role.name, state => state.crew.put(("aurora", "bo"), :lead))
      == (role is :lead)
  }

  expect not is_allowed("bo", state => state.crew.put(("aurora", "bo"), :lead))
}

test "a mission always has a lead" {
  expect not is_allowed("lead", state => state.crew.remove(("aurora", "lead")))
  expect not is_allowed("lead", state => state.crew.put(("aurora", "lead"), :planner))
}

fn add_operators(edit state: State, count: Int) {
  for i in 0..count { state.crew.put(("aurora", "{i}"), :operator) }
}

test "a crew has at most 1,000 members" {
  expect is_allowed("lead", state => add_operators(edit state, 996))
  expect not is_allowed("lead", state => add_operators(edit state, 997))
}

// It starts an hour after the epoch, and carries as many bytes as it has seconds.
fn window_of(length: Duration) -> Window {
  starts_at = Moment.epoch() + 1h
  Window {
    starts_at,
    ends_at: starts_at + length,
    final_at: starts_at - 30m,
    setup: 0s,
    bits_per_second: 8,
  }
}

fn add_pass(edit state: State, owner: Str, id: Str = "new", length: Duration = 1m) {
  state.passes.put(("aurora", id), Private(owner, window_of(length)))
  state.mark_plan_stale("aurora")
}

test "only a planner or a lead changes a mission's passes" {
  for role in Role.all {
    expect is_allowed(role.name, state => add_pass(edit state, "aurora"))
      == (role is :lead | :planner)
  }

  expect not is_allowed("planner", state => add_pass(edit state, "borealis"))
}

test "a pass is never edited" {
  var before = one_mission()
  add_pass(edit before, "aurora", length: 1m)
  expect broken_rule(before, "lead", state => add_pass(edit state, "aurora", length: 2m))
    == "a pass is never edited"
}

fn add_segment(edit state: State, id: Str, contents: Str) {
  file = attachments.fake_file(contents)
  segment = Segment { name: "a.tlm", priority: 1, recorded_at: Moment.epoch(), file }
  state.segments.put(("aurora", id), Private("aurora", segment))
  state.mark_plan_stale("aurora")
}

test "only an engineer or a lead uploads a mission's segments" {
  for role in Role.all {
    expect is_allowed(role.name, state => add_segment(edit state, "new", "data"))
      == (role is :lead | :engineer)
  }
}

// Gives the segment "first" a new priority, along with whatever `make_edit` does to it.
fn change_segment(edit state: State, make_edit: fn(edit Segment)) {
  stored = state.segments.get(("aurora", "first")) else panic("it was added")
  var segment = copy (stored.read(private_rows.read_as("aurora")) else panic("it's the mission's"))
  segment.priority += 1
  make_edit(edit segment)
  state.segments.put(("aurora", "first"), Private("aurora", segment))
  state.mark_plan_stale("aurora")
}

test "only an engineer or a lead of its own mission changes a segment's priority" {
  var before = one_mission()
  add_mission(edit before, "borealis", "bo")
  user_id = each("lead", "engineer", "planner", "operator", "bo", "")
  broken = broken_rule(before, user_id, state => change_segment(edit state, _ => {}))
  if user_id is "lead" | "engineer" {
    expect broken is none
  } else {
    expect broken == "only an engineer or a lead changes a mission's segments"
  }
}

test "a segment is never removed, and only its priority changes" {
  broken = broken_rule(one_mission(), "lead", state => {
    change_segment(edit state, segment => match each(0, 1, 2) {
      0 => segment.name = "b.tlm"
      1 => segment.recorded_at += 1us
      else => segment.file = attachments.fake_file("atad")
    })
  })

  expect broken == "a segment is never removed, and only its priority changes"
  expect not is_allowed("lead", state => add_segment(edit state, "first", "other data"))
  expect not is_allowed("lead", state => {
    state.segments.remove(("aurora", "first"))
    state.mark_plan_stale("aurora")
  })
}

test "a mission has at most 10,000 passes" {
  var before = one_mission()
  for i in 0..9_999 { add_pass(edit before, "aurora", "{i}") }
  expect broken_rule(before, "lead", state => add_pass(edit state, "aurora", "last")) is none
  add_pass(edit before, "aurora", "last")
  expect broken_rule(before, "lead", state => add_pass(edit state, "aurora", "extra"))
    == "a mission's passes are within their quota"
}

test "a mission has at most 100,000 segments" {
  set_time_limit(120s)
  var before = one_mission()
  row = before.segments.get(("aurora", "first")) else panic("it was added")
  for i in 0..99_998 { before.segments.put(("aurora", "{i}"), row) }
  expect broken_rule(before, "lead", state => add_segment(edit state, "last", "x")) is none
  add_segment(edit before, "last", "x")
  expect broken_rule(before, "lead", state => add_segment(edit state, "extra", "x"))
    == "a mission's segments are within their quota"
  expect broken_rule(before, "lead", state => change_segment(edit state, _ => {})) is none
}

test "a change to segments or passes makes the plan stale" {
  expect not is_allowed("lead", state => {
    revisions = state.revisions_of("aurora")
    match each(0, 1, 2) {
      0 => add_pass(edit state, "aurora")
      1 => add_segment(edit state, "new", "data")
      else => change_segment(edit state, _ => {})
    }

    state.revisions.put("aurora", revisions)
  })
}

test "a plan is only replaced by a newer one" {
  planned = each(0, 1)
  is_saved = is_allowed("", state => {
    plan = SavedPlan {
      computed_at: Moment.epoch() + 1s,
      revision: planned,
      leftover_ids: ["first"],
    }

    state.plans.put("aurora", Private("aurora", plan))
    state.revisions.put("aurora", Revisions { latest: 1, planned })
  })

  expect is_saved == (planned == 1)
}

// It has had three changes, and its plan covers the first.
fn partly_planned() -> State {
  var state = one_mission()
  put_plan(edit state, "aurora", Moment.epoch(), revision: 1)
  state.revisions.put("aurora", Revisions { latest: 3, planned: 1 })
  state
}

test "a mission's revisions never go back" {
  broken = broken_rule(partly_planned(), "", state => match each(0, 1, 2) {
    0 => state.revisions.put("aurora", Revisions { latest: 2, planned: 1 })
    1 => state.revisions.put("aurora", Revisions { latest: 3, planned: 0 })
    else => state.revisions.remove("aurora")
  })

  expect broken == "a mission's revisions never go back"
}

test "no more changes are planned than were made" {
  broken = broken_rule(partly_planned(), "", state => {
    put_plan(edit state, "aurora", Moment.epoch(), revision: 4)
    state.revisions.put("aurora", Revisions { latest: 3, planned: 4 })
  })

  expect broken == "no more changes are planned than were made"
}

test "a revision only counts as planned once its plan is saved" {
  broken = broken_rule(partly_planned(), "", state => {
    if each(true, false) { put_plan(edit state, "aurora", Moment.epoch(), revision: 2) }
    state.revisions.put("aurora", Revisions { latest: 3, planned: 3 })
  })

  expect broken == "a revision only counts as planned once its plan is saved"
}

test "a plan isn't saved for a revision that's planned already, or that doesn't exist yet" {
  var state = partly_planned()
  plan = SavedPlan { computed_at: Moment.epoch(), revision: each(0, 1, 4) }
  expect state.save_plan("aurora", plan) fails error.Error { status: 409, .. }

  state.save_plan("aurora", SavedPlan { ..plan, revision: 2 })
  expect state.revisions_of("aurora") == Revisions { latest: 3, planned: 2 }
}

// Saves a plan that's up to date, for a mission that has the segment "first" and the pass "new".
fn plan_one_pass(
  edit state: State,
  segment_ids: List<Text>,
  leftover_ids: List<Text>,
  reported_at: Moment? = none,
) {
  unused_bits = 480 - 32 * segment_ids.size
  downlink = SavedDownlink {
    pass_id: "new",
    window: window_of(1m),
    unused_bits,
    segment_ids,
    reported_at,
  }

  revision = state.revisions_of("aurora").latest
  state.save_plan("aurora", SavedPlan {
    computed_at: Moment.epoch(),
    revision,
    downlinks: [downlink],
    leftover_ids,
  })
}

test "a final list is kept" {
  var before = one_mission()
  add_pass(edit before, "aurora")
  plan_one_pass(edit before, ["first"], [])
  add_segment(edit before, "late", "data")

  final_at = window_of(1m).final_at
  expect broken_rule(
    before,
    "",
    final_at - 1ms,
    state => plan_one_pass(edit state, ["late", "first"], []),
  ) is none
  expect broken_rule(before, "", final_at, state => plan_one_pass(edit state, ["first"], ["late"]))
    is none
  expect broken_rule(
    before,
    "",
    each(final_at, window_of(1m).starts_at),
    state => plan_one_pass(edit state, ["late", "first"], []),
  ) == "The plan would change a list that's final."
}

// Returns whether a good plan may be saved once it's been edited. The mission has two segments of
// 32 bits and one of 480, which is what its one pass carries.
fn is_plan_allowed(make_edit: fn(edit SavedPlan)) -> Bool {
  var before = one_mission()
  add_segment(edit before, "second", "data")
  add_segment(edit before, "big", "x".repeat(60))
  add_pass(edit before, "aurora")
  var plan = SavedPlan {
    computed_at: Moment.epoch(),
    revision: 4,
    downlinks: [
      SavedDownlink { pass_id: "new", window: window_of(1m), unused_bits: 0, segment_ids: ["big"] },
    ],
    leftover_ids: ["first", "second"],
  }

  make_edit(edit plan)
  broken = broken_rule(before, "", state => state.save_plan("aurora", plan)) else return true
  expect broken == "a plan has the stored segments and passes"
  false
}

fn empty_downlink(pass_id: Str) -> SavedDownlink {
  SavedDownlink { pass_id, window: window_of(1m), unused_bits: 480, segment_ids: [] }
}

test "only a stale plan may miss a segment or a pass, or have a canceled pass" {
  expect is_plan_allowed(_ => {})

  revision = each(3, 4)
  is_saved = is_plan_allowed(plan => {
    plan.revision = revision
    match each(0..4) {
      0 => plan.leftover_ids = ["first"]
      1 => plan = SavedPlan { ..plan, downlinks: [], leftover_ids: ["big", "first", "second"] }
      2 => plan.downlinks.push(empty_downlink("canceled"))
      else => plan.downlinks[0].pass_id = "canceled"
    }
  })

  expect is_saved == (revision == 3)
}

test "no plan has an extra segment, or repeats or misstates a pass" {
  expect not is_plan_allowed(plan => {
    plan.revision = each(3, 4)
    match each(0..4) {
      0 => plan.leftover_ids.push("big")
      1 => plan.downlinks[0].segment_ids.push("unknown")
      2 => plan.downlinks.push(empty_downlink("new"))
      else => plan.downlinks[0].window = window_of(2m)
    }
  })
}

const pass_end = window_of(1m).ends_at

// Its pass "new" has the segments "first" and "second", and its plan is up to date.
fn flown_mission() -> State {
  var state = one_mission()
  add_segment(edit state, "second", "data")
  add_pass(edit state, "aurora")
  plan_one_pass(edit state, ["first", "second"], [])
  state
}

fn report_with(received: List<Text>) -> Report {
  Report { reported_at: pass_end, flown_ids: ["first", "second"], received_ids: Set.of(received) }
}

fn put_report(edit state: State, take report: Report, id: Str = "new", owner: Str = "aurora") {
  state.reports.put(("aurora", id), Private(owner, Frozen.of(report)))
  state.mark_plan_stale("aurora")
}

// It has been reported with just "first", and not yet planned again.
fn reported_mission() -> State {
  var state = flown_mission()
  put_report(edit state, report_with(["first"]))
  state
}

// Returns the first rule that a lead would break by this report, as the pass ends.
fn broken_by_report(before: State, report: Report, id: Str = "new") -> Text? {
  broken_rule(before, "lead", pass_end, state => put_report(edit state, report, id))
}

test "only a planner or a lead reports a pass" {
  (role, owner) = (each(Role.all), each("aurora", "borealis"))
  broken = broken_rule(flown_mission(), role.name, pass_end, state => {
    put_report(edit state, report_with([]), owner: owner)
  })

  if role is :lead | :planner and owner == "aurora" {
    expect broken is none
  } else {
    expect broken == "only a planner or a lead reports a pass"
  }
}

test "a pass is only reported once it's over" {
  rule = "a pass is only reported once it's over"
  expect broken_by_report(flown_mission(), report_with([]), "unknown") == rule
  expect broken_rule(each(flown_mission(), reported_mission()), "lead", pass_end - 1us, state => {
    put_report(edit state, report_with([]))
  }) == rule
}

test "a reported pass is never canceled" {
  broken = broken_rule(reported_mission(), "lead", pass_end, state => {
    state.passes.remove(("aurora", "new"))
    state.mark_plan_stale("aurora")
  })

  expect broken == "a reported pass is never canceled"
}

// Reports that have only "first" as received, but misstate when they were made or what was flown.
fn misstated_reports() -> List<Report> {
  good = report_with(["first"])
  [
    Report { ..good, reported_at: pass_end - 1us },
    Report { ..good, flown_ids: ["first"] },
    Report { ..good, flown_ids: ["second", "first"] },
  ]
}

test "a first report is of the pass's final list" {
  expect broken_by_report(flown_mission(), report_with(["second", "first"])) is none
  for bad in misstated_reports() + [report_with(["unknown"])] {
    expect broken_by_report(flown_mission(), bad) == "a first report is of the pass's final list"
  }
}

test "a report only changes by missing more" {
  rule = "a report only changes by missing more"
  expect broken_by_report(reported_mission(), report_with([])) is none
  for bad in misstated_reports() + [report_with(["second"]), report_with(["first", "second"])] {
    expect broken_by_report(reported_mission(), bad) == rule
  }

  expect broken_rule(reported_mission(), "lead", pass_end, state => {
    state.reports.remove(("aurora", "new"))
    state.mark_plan_stale("aurora")
  }) == rule
}

test "a mission has at most 1,000,000 misses" {
  var before = flown_mission()
  earlier = Frozen.of(Report { ..report_with([]), flown_ids: List.filled_by(999, i => "{i}") })
  for i in 0..1_001 {
    before.reports.put(("aurora", "{i}"), Private("aurora", earlier))
  }

  expect broken_by_report(before, report_with(["first"])) is none
  expect broken_by_report(before, report_with([])) == "a mission's misses are within their quota"
}

test "a report makes the plan stale" {
  broken = broken_rule(flown_mission(), "lead", pass_end, state => {
    revisions = state.revisions_of("aurora")
    put_report(edit state, report_with(["first", "second"]))
    state.revisions.put("aurora", revisions)
  })

  expect broken == "a change to passes, segments or reports makes the plan stale"
}

test "a reported list only loses its misses, whatever the clock says" {
  now = each(Moment.epoch(), pass_end)
  expect broken_rule(reported_mission(), "", now, state => {
    plan_one_pass(edit state, ["first"], ["second"], pass_end)
  }) is none

  broken = broken_rule(reported_mission(), "", now, state => match each(0, 1, 2) {
    0 => plan_one_pass(edit state, [], ["first", "second"], pass_end)
    1 => plan_one_pass(edit state, ["second"], ["first"], pass_end)
    else => {
      // Only a stale plan may lack a pass at all.
      state.mark_plan_stale("aurora")
      state.save_plan("aurora", SavedPlan { computed_at: now, revision: 4 })
    }
  })

  expect broken == "The plan would change a list that's final."
}

test "a plan that's up to date covers every report" {
  broken = match each(0, 1, 2) {
    0 => broken_rule(
      reported_mission(),
      "",
      state => plan_one_pass(edit state, ["first"], ["second"]),
    )
    1 => broken_rule(
      reported_mission(),
      "",
      state => plan_one_pass(edit state, ["first", "second"], [], pass_end),
    )
    else => broken_rule(flown_mission(), "", state => {
      state.mark_plan_stale("aurora")
      plan_one_pass(edit state, ["first", "second"], [], pass_end)
    })
  }

  expect broken == "a plan that's up to date covers every report"
}
