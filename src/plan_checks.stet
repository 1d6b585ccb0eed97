// What `State.rules` checks of each plan as it's saved, whatever computed it. These don't call the
// planner, so that one slip can't be in both.
import server/private_rows { Reader }
import ./state { SavedPlan, State }

// Whether the plan lists as many segments as are stored. One that's already stale may lack the
// latest uploads. Counting is enough, since a plan is proved to list segments that were stored,
// each once, and none is ever removed. Looking each one up would keep other writers waiting for 0.1
// s.
pub fn has_stored_segments(state: State, mission: Str, plan: SavedPlan) -> Bool {
  listed = plan.downlinks.sum(downlink => downlink.segment_ids.size) + plan.leftover_ids.size
  stored = state.segments.count_under(mission)
  listed == stored or (listed < stored and is_stale(state, mission, plan))
}

// Whether the plan has each stored pass once, with its own window, and no others. One that's
// already stale may lack a new pass, or have one that has since been canceled.
pub fn has_stored_passes(state: State, reader: Reader, plan: SavedPlan) -> Bool {
  mission = reader.owner
  var listed = Set<Text>(), stored_count = 0
  for downlink in plan.downlinks {
    if listed.has(downlink.pass_id) { return false }
    listed.add(downlink.pass_id)
    stored = state.passes.get((mission, downlink.pass_id)) else continue
    if stored.read(reader) != downlink.window { return false }
    stored_count += 1
  }

  is_stale(state, mission, plan)
    or (stored_count == listed.size and stored_count == state.passes.count_under(mission))
}

fn is_stale(state: State, mission: Str, plan: SavedPlan) -> Bool {
  state.revisions.get(mission) is some(revisions) and plan.revision < revisions.latest
}

// Whether each list that's final is the same in `plan` as in `previous`. The planner sees to that,
// but a list may become final while a plan is being computed.
pub fn keeps_final_lists(
  previous: SavedPlan,
  plan: SavedPlan,
  now: Moment,
  is_stored: fn(Str) -> Bool,
) -> Bool {
  final_lists(previous, now, is_stored) == final_lists(plan, now, is_stored)
}

// The final lists of the passes that aren't canceled. An empty one is left out, since a list may
// become final before its pass is in any plan.
fn final_lists(plan: SavedPlan, now: Moment, is_stored: fn(Str) -> Bool) -> Map<Text, List<Text>> {
  var lists = Map<Text, List<Text>>()
  for downlink in plan.downlinks {
    if downlink.window.final_at > now or downlink.segment_ids.is_empty() { continue }
    if is_stored(downlink.pass_id) { lists[downlink.pass_id] = downlink.segment_ids }
  }

  lists
}
