// What `State.rules` checks of each plan as it's saved, whatever computed it. These don't call the
// planner, so that one slip can't be in both.
import server/private_rows { Reader }
import ./state { Report, SavedDownlink, SavedPlan, State }

// Whether the plan lists as many segments as are stored. One that predates a change may lack the
// latest uploads. Counting is enough, since a plan is proved to list segments that were stored,
// each once, and none is ever removed. Looking each one up would keep other writers waiting for a
// tenth of a second.
pub fn has_stored_segments(state: State, mission: Str, plan: SavedPlan) -> Bool {
  listed = plan.downlinks.sum(downlink => downlink.segment_ids.size) + plan.leftover_ids.size
  stored = state.segments.count_under(mission)
  listed == stored or (listed < stored and predates_a_change(state, mission, plan))
}

// Whether the plan has each stored pass once, with its own window, and no others. One that
// predates a change may lack a new pass, or have one that has since been canceled.
pub fn has_stored_passes(state: State, reader: Reader, plan: SavedPlan) -> Bool {
  mission = reader.owner
  var listed = Set<Text>(), stored_count = 0
  for downlink in plan.downlinks {
    if listed.has(downlink.pass_id) { return false }
    listed.add(downlink.pass_id)
    stored = state.passes.get((mission, downlink.pass_id)) else continue
    if stored.read(reader) != downlink.window { return false }
    stored_count += 1
  }

  predates_a_change(state, mission, plan)
    or (stored_count == listed.size and stored_count == state.passes.count_under(mission))
}

// Whether each pass has its `reported_at`, and as many segments as it received. Counting is enough,
// since `may_replace` lets none of those go. A plan that predates a change may lack a report.
pub fn has_stored_reports(state: State, reader: Reader, plan: SavedPlan) -> Bool {
  mission = reader.owner
  predates_a_change(state, mission, plan) or plan.downlinks.all(downlink => {
    report =
      state.report_of(reader, mission, downlink.pass_id) else return downlink.reported_at is none
    downlink.reported_at == report.reported_at
      and downlink.segment_ids.size == report.received_ids.size
  })
}

// Whether the mission has changed since the plan was computed.
fn predates_a_change(state: State, mission: Str, plan: SavedPlan) -> Bool {
  state.revisions.get(mission) is some(revisions) and plan.revision < revisions.latest
}

// Whether `plan` leaves the final lists alone, apart from their misses. The planner sees to that,
// but a list may become final, or be reported, while a plan is being computed.
pub fn may_replace(
  state: State,
  reader: Reader,
  previous: SavedPlan,
  plan: SavedPlan,
  now: Moment,
) -> Bool {
  mission = reader.owner
  keeps_unreported_final_lists(
    previous,
    plan,
    now,
    id => state.passes.has((mission, id)) and not state.reports.has((mission, id)),
  ) and keeps_reported_lists(state, reader, previous, plan)
}

// This doesn't go by the clock, which may have been set back.
fn keeps_reported_lists(
  state: State,
  reader: Reader,
  previous: SavedPlan,
  plan: SavedPlan,
) -> Bool {
  mission = reader.owner
  (was, lists) = (reported_lists(state, mission, previous), reported_lists(state, mission, plan))
  state.reports.all().under(mission).keys().all(((_, id)) => {
    report = state.report_of(reader, mission, id) else panic("its key was just read")

    // A pass may be reported before it's in any plan.
    only_loses_misses(was.get(id) else [], lists.get(id) else [], report.value)
  })
}

fn reported_lists(state: State, mission: Str, plan: SavedPlan) -> Map<Text, List<Text>> {
  var lists = Map<Text, List<Text>>()
  for SavedDownlink { pass_id, segment_ids, .. } in plan.downlinks {
    if state.reports.has((mission, pass_id)) { lists[pass_id] = segment_ids }
  }

  lists
}

// Whether `list` is `was`, in the same order, with at most the report's misses taken out.
fn only_loses_misses(was: [Text], list: [Text], report: Report) -> Bool {
  var kept = 0
  for id in was {
    if list.get(kept) == id { kept += 1 } else if report.received_ids.has(id) { return false }
  }

  kept == list.size
}

// Whether each list that's final by the clock is the same in `plan` as in `previous`. A canceled
// pass's list may go, and a reported one may lose its misses, so this leaves those out.
fn keeps_unreported_final_lists(
  previous: SavedPlan,
  plan: SavedPlan,
  now: Moment,
  is_stored_and_unreported: fn(Str) -> Bool,
) -> Bool {
  final_lists(previous, now, is_stored_and_unreported)
    == final_lists(plan, now, is_stored_and_unreported)
}

// An empty list is left out, since one may become final before its pass is in any plan.
fn final_lists(
  plan: SavedPlan,
  now: Moment,
  is_stored_and_unreported: fn(Str) -> Bool,
) -> Map<Text, List<Text>> {
  var lists = Map<Text, List<Text>>()
  for downlink in plan.downlinks {
    if downlink.window.final_at > now or downlink.segment_ids.is_empty() { continue }
    if is_stored_and_unreported(downlink.pass_id) { lists[downlink.pass_id] = downlink.segment_ids }
  }

  lists
}
