// The counts that say whether a mission's saved plan is stale.
part of state

// `latest` counts the changes to a mission's segments, passes and reports, and the times that the
// clock has reopened a list. `planned` is how many of them its saved plan covers.
pub data Revisions { latest: Int = 0, planned: Int = 0 }

pub fn Revisions.is_stale(self) -> Bool { @planned < @latest }

pub data RevisionIndexes { stale: store.Index<Text> }

pub RevisionIndexes is store.Indexes<Text, Revisions> {
  fn add_keys(edit self, mission: Text, revisions: Revisions) {
    if revisions.is_stale() { @stale.add(mission) }
  }
}

pub fn State.revisions_of(self, mission: Str) -> Revisions {
  @revisions.get(mission) else panic("a mission has revisions from its founding")
}

pub fn State.mark_plan_stale(edit self, mission: Str) {
  revisions = @revisions_of(mission)
  @revisions.put(mission, Revisions { ..revisions, latest: revisions.latest + 1 })
}

// ## Rules

fn revision_rules(before: State, after: State, edit tx: Tx) {
  State { revisions, .. } = after

  only_rise = revisions.all_changes(before.revisions, (_, was, row) => match (was, row) {
    (_, none) => false
    (none, some(_)) => true
    (some(earlier), some(later)) =>
      earlier.latest <= later.latest and earlier.planned <= later.planned
  })

  kept_only_rise = tx.keeps_rule("a mission's revisions never go back", only_rise)
  proved require kept_only_rise

  // With the rule above, it's enough to look whenever `planned` is set.
  not_ahead = revisions.all_changes(before.revisions, (_, was, row) => {
    row is some(later) and (was?.planned == later.planned or later.planned <= later.latest)
  })

  kept_not_ahead = tx.keeps_rule("no more changes are planned than were made", not_ahead)
  proved require kept_not_ahead

  names_plan = revisions.all_changes(before.revisions, (mission, was, row) => {
    if was?.planned == row?.planned { return true }
    unwrap(after.plans.get(mission), mission) is some(plan) and plan.revision == row?.planned
  })

  kept_names_plan =
    tx.keeps_rule("a revision only counts as planned once its plan is saved", names_plan)
  proved require kept_names_plan
}
