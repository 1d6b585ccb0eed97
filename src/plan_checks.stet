// What `State.rules` checks of each plan as it's saved, whatever computed it. These share no code
// with the planner, so that one slip can't be in both.
import ./state { SavedPlan, State }

// Whether each pass that has begun has the list in `plan` that it had in `previous`. The planner
// sees to that, but a pass may begin while a plan is being computed.
pub fn keeps_begun_passes(
  state: State,
  mission: Str,
  previous: SavedPlan,
  plan: SavedPlan,
  now: Moment,
) -> Bool {
  final_lists(state, mission, previous, now) == final_lists(state, mission, plan, now)
}

// The lists of the passes that have begun and aren't canceled. An empty one is left out, since a
// pass may begin before it's in any plan.
fn final_lists(state: State, mission: Str, plan: SavedPlan, now: Moment) -> Map<Text, List<Text>> {
  var lists = Map<Text, List<Text>>()
  for downlink in plan.downlinks {
    is_final = downlink.window.starts_at <= now and state.passes.has((mission, downlink.pass_id))
    if is_final and not downlink.segment_ids.is_empty() {
      lists[downlink.pass_id] = downlink.segment_ids
    }
  }

  lists
}
