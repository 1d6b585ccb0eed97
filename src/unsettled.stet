// Keeps track of the lists that a plan on its way to disk would change. Such a plan may have been
// accepted before a list's `final_at`, and only show in the saved State after it, so until it has
// landed or been refused, nobody can say which list is the final one.
//
// This is only in memory, since a restart settles every plan one way or the other.
must only panic explicitly

import ./state { SavedPlan }

pub locked port Unsettled = UnsettledLists { add, restore, clear, of }
default Unsettled = UnsettledLists {}

// For each of a mission's passes, the revision of the last plan that would change its list.
pub type Pending = Map<Text, Int>

pub type UnsettledLists { by_mission: Map<Text, Pending> = Map() }

// The id and `final_at` of each pass whose list isn't the same in `plan` as in `previous`.
pub fn changed_lists(previous: SavedPlan, plan: SavedPlan) -> List<(Text, Moment)> {
  claim every downlink in plan.downlinks {
    result.has((downlink.pass_id, downlink.window.final_at))
      or previous.downlinks.any(
        it => it.pass_id == downlink.pass_id and it.segment_ids == downlink.segment_ids
      )
      or (downlink.segment_ids.is_empty()
        and previous.downlinks.all(it => it.pass_id != downlink.pass_id))
  }

  was = previous.by_pass()
  plan.downlinks
    .filter(downlink => downlink.segment_ids != (was.get(downlink.pass_id)?.segment_ids else []))
    .map(downlink => (downlink.pass_id, downlink.window.final_at))
}

// Returns the time. A list that's final by then may have been shown, so the plan mustn't change it.
// The clock is read under the lock, so that no list is shown between that and this.
pub fn UnsettledLists.add(
  edit self,
  mission: Str,
  revision: Int,
  changed: [(Text, Moment)],
) -> Moment {
  now = Clock.now()
  edit pending = @by_mission.get_or_insert(mission, Map())
  for (pass_id, final_at) in changed {
    if now < final_at { pending[pass_id] = revision }
  }

  now
}

pub fn UnsettledLists.restore(edit self, mission: Str, take pending: Pending) {
  @by_mission[mission] = pending
}

pub fn UnsettledLists.clear(edit self, mission: Str) { _ = @by_mission.swap_remove(mission) }

pub fn UnsettledLists.of(self, mission: Str) -> Pending { copy @by_mission.get(mission) else Map() }
