// The counts that say whether a mission's saved plan is stale.
part of state

// `latest` counts the changes to a mission's segments, passes and reports, and the times that the
// clock has reopened a list. `planned` is how many of them its saved plan covers.
pub data Revisions { latest: Int = 0, planned: Int = 0 }

pub fn Revisions.is_stale(self) -> Bool { @planned < @latest }

pub data RevisionIndexes { stale: store.Index<Text> }

pub RevisionIndexes is store.Indexes<Text, Revisions> {
  fn add_keys(edit self, mission: Text, revisions: Revisions) {
    if revisions.is_stale() { @stale.add(mission) }
  }
}

pub fn State.revisions_of(self, mission: Str) -> Revisions {
  @revisions.get(mission) else panic("a mission has revisions from its founding")
}

pub fn State.mark_plan_stale(edit self, mission: Str) {
  revisions = @revisions_of(mission)
  @revisions.put(mission, Revisions { ..revisions, latest: revisions.latest + 1 })
}
