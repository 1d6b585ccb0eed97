// A list is *unsettled* while a plan that would change it is on its way to disk. That plan may have
// been accepted before the list's `final_at`, and only show in the saved State after it, so until
// it has landed or been refused, nobody can say which list is the final one.
//
// This is only in memory, since a restart settles every list one way or the other.
must only panic explicitly

import error
import ./state { SavedPlan }

pub locked port Unsettled = AllMissions { begin_save, undo_save, finish_save, lists_of }
default Unsettled = AllMissions {}

// One mission's unsettled lists. For each pass, `changed_by` has the revision of the last plan that
// would change its list.
pub type UnsettledLists { changed_by: Map<Text, Int> = Map() }

// A list is settled as soon as the plan that changes it shows in the State, which is a moment
// before `finish_save`. So this takes the revision of the plan that the caller sees.
pub fn UnsettledLists.has(self, pass_id: Str, saved_revision: Int) -> Bool {
  @changed_by.get(pass_id) is some(revision) and revision > saved_revision
}

pub spec fn UnsettledLists.is_settled(self, pass_id: Text, saved_revision: Int) -> Bool {
  @changed_by.get(pass_id) is not some(revision) or revision <= saved_revision
}

// Calls `save`, which puts `plan` in place of `previous`, and keeps the lists that it changes
// unsettled meanwhile. That only covers the lists that are still open at the time that `save` is
// given. The others may already have been shown, so `save` has to refuse to change them.
pub fn while_saving(
  mission: Str,
  previous: SavedPlan,
  plan: SavedPlan,
  save: fn(Moment) fails error.Error,
) {
  begun = Unsettled.begin_save(mission, plan.revision, changed_lists(previous, plan))
  save(begun.at) catch e {
    // Otherwise, as after a failed sync, a restart may yet find this plan on the disk.
    if e.had_no_effect() { Unsettled.undo_save(mission, begun) }
    fail e
  }

  Unsettled.finish_save(mission)
}

// The id and `final_at` of each pass whose list isn't the same in `plan` as in `previous`.
pub fn changed_lists(previous: SavedPlan, plan: SavedPlan) -> List<(Text, Moment)> {
  claim every downlink in plan.downlinks {
    result.has((downlink.pass_id, downlink.window.final_at))
      or previous.downlinks.any(
        it => it.pass_id == downlink.pass_id and it.segment_ids == downlink.segment_ids
      )
      or (downlink.segment_ids.is_empty()
        and previous.downlinks.all(it => it.pass_id != downlink.pass_id))
  }

  was = previous.by_pass()
  plan.downlinks
    .filter(downlink => downlink.segment_ids != (was.get(downlink.pass_id)?.segment_ids else []))
    .map(downlink => (downlink.pass_id, downlink.window.final_at))
}

pub type AllMissions { by_mission: Map<Text, UnsettledLists> = Map() }

// When a save began, and what was unsettled until then.
pub type BegunSave { at: Moment, earlier: UnsettledLists }

// The clock is read under the lock, so that a list can't become final and be shown between that
// reading and its becoming unsettled.
pub fn AllMissions.begin_save(
  edit self,
  mission: Str,
  revision: Int,
  changed: [(Text, Moment)],
) -> BegunSave {
  begun = BegunSave { at: Clock.now(), earlier: @lists_of(mission) }
  edit lists = @by_mission.get_or_insert(mission, UnsettledLists {})
  for (pass_id, final_at) in changed {
    if begun.at < final_at { lists.changed_by[pass_id] = revision }
  }

  begun
}

pub fn AllMissions.undo_save(edit self, mission: Str, take begun: BegunSave) {
  @by_mission[mission] = begun.earlier
}

pub fn AllMissions.finish_save(edit self, mission: Str) { _ = @by_mission.swap_remove(mission) }

pub fn AllMissions.lists_of(self, mission: Str) -> UnsettledLists {
  copy @by_mission.get(mission) else UnsettledLists {}
}
