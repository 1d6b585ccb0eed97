// Finds the lists that are final, for a crew whose plan isn't ready.
import ./access { Viewer }
import ./state { SavedDownlink, State }
import ./stored_plan
import ./unsettled { UnsettledLists }

// Even a stale plan has the final lists, since no later one may change them.
pub fn find(
  state: State,
  viewer: Viewer,
  mission: Str,
  now: Moment,
  unsettled_lists: UnsettledLists,
) -> List<SavedDownlink> {
  // It has just the stored passes that are final, unreported and settled, once each.
  claim every id: Text {
    result.any(downlink => downlink.pass_id == id)
      == (state.pass(mission, id) is some(window)
        and window.final_at <= now
        and state.report(mission, id) is none
        and unsettled_lists.is_settled(id, state.revisions_of(mission).planned))
  }

  claim result.all_distinct(downlink => downlink.pass_id)

  // Each is as the saved plan has it. One that isn't in that plan is empty.
  claim state.plan(mission) is some(saved) and every downlink in result {
    if saved.downlinks.any(it => it.pass_id == downlink.pass_id) {
      saved.downlinks.has(downlink)
    } else {
      state.pass(mission, downlink.pass_id) == downlink.window
        and downlink.segment_ids.is_empty()
        and downlink.unused_bits == downlink.window.capacity_bits()
    }
  }

  stored = state.plan_of(mission)
  planned = viewer.read(stored).by_pass()
  revision = state.revisions_of(mission).planned
  stored_plan.stored_passes(state, viewer, mission)
    .filter(pass => {
      is_unsettled = unsettled_lists.has(pass.id, revision)
      pass.window.is_final_by_clock(now) and pass.reported_at is none and not is_unsettled
    })
    .sorted_by(pass => (pass.window.starts_at, pass.id[..]))
    .map(pass => copy planned.get(pass.id) else SavedDownlink {
      pass_id: pass.id,
      window: pass.window,
      unused_bits: pass.window.capacity_bits(),
      segment_ids: [],
    })
}
