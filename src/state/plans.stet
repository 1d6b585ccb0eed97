// Each mission's saved plan.
part of state

// A plan names its segments by id. It keeps each pass's window, since that may since have been
// canceled.
pub data SavedDownlink {
  pass_id: Text,
  window: Window,
  unused_bits: i128,
  segment_ids: List<Text>,
  reported_at: Moment? = none,  // none unless the plan covers a report of the pass
}

pub data SavedPlan {
  computed_at: Moment,
  revision: Int = 0,  // the mission's `latest`, in the rows that it was computed from
  downlinks: List<SavedDownlink> = [],
  leftover_ids: List<Text> = [],
}

// The last `final_at` that had come when the plan was computed, of the passes with no report. If
// the clock is set back to before it, the plan takes a list to be final that's open again.
pub fn SavedPlan.last_final_at(self) -> Moment? {
  final_times = @downlinks.filter_map(downlink => {
    was_final = downlink.reported_at is none and downlink.window.is_final_by_clock(@computed_at)
    if was_final { downlink.window.final_at } else { none }
  })

  final_times.max()
}

// A pass that's in no plan yet has an empty list.
pub fn SavedPlan.list_of(self, pass_id: Str) -> List<Text> {
  claim if @downlinks.any(it => it.pass_id == pass_id) {
    @downlinks.any(it => it.pass_id == pass_id and it.segment_ids == result)
  } else {
    result.is_empty()
  }

  downlink = @downlinks.first_where(it => it.pass_id == pass_id) else return []
  downlink.segment_ids
}

pub fn SavedPlan.by_pass(self) -> Map<Text, SavedDownlink> {
  claim every pass_id, downlink in result {
    downlink.pass_id == pass_id and @downlinks.has(downlink)
  }

  claim every downlink in @downlinks { result.has(downlink.pass_id) }

  Map.of(@downlinks, downlink => (downlink.pass_id, downlink))
}

pub data PlanIndexes { last_final_at: store.Index<Moment> }

pub PlanIndexes is store.Indexes<Text, Private<SavedPlan>> {
  fn add_keys(edit self, _mission: Text, stored: Private<SavedPlan>) {
    if stored.read_for_index(@last_final_at).last_final_at() is some(at) { @last_final_at.add(at) }
  }
}

pub fn State.plan_of(self, mission: Str) -> Private<SavedPlan> {
  @plans.get(mission) else panic("a mission has a plan from its founding")
}

// A new mission has nothing to plan, so its empty plan is up to date.
pub fn State.start_planning(edit self, mission: Str, now: Moment) {
  @plans.insert(mission, Private(mission, SavedPlan { computed_at: now }))
  @revisions.insert(mission, Revisions {})
}

// The plan may already be stale, if the mission changed while it was being computed.
pub fn State.save_plan(edit self, mission: Str, take plan: SavedPlan) {
  revisions = @revisions_of(mission)
  if not (revisions.planned < plan.revision <= revisions.latest) {
    fail error.conflict("the plan isn't for a revision that's waiting for one")
  }

  @revisions.put(mission, Revisions { ..revisions, planned: plan.revision })
  @plans.put(mission, Private(mission, plan))
}

// ## Rules

fn plan_rules(before: State, after: State, edit tx: Tx) {
  State { plans, .. } = after

  moves_forward = plans.all_changes(before.plans, (mission, was, row) => {
    is_newer =
      was is none or after.revisions_of(mission).planned > before.revisions_of(mission).planned
    is_newer and row?.owner == mission
  })

  kept_moves_forward = tx.keeps_rule("a plan is only replaced by a newer one", moves_forward)
  proved require kept_moves_forward

  // stored_plan.stet proves this of the rows that a plan was computed from. Those were read before
  // the change, so only a check can tell that it's still true of the rows that are stored now.
  fits_rows = plans.all_changes(before.plans, (mission, _, row) => {
    plan = unwrap(row, mission) else return false
    plan_checks.has_stored_segments(after, mission, plan)
      and plan_checks.has_stored_passes(after, private_rows.read_as(mission), plan)
  })

  tx.guard_rule("a plan has the stored segments and passes", fits_rows)

  final_lists_stay = plans.all_changes(before.plans, (mission, was, row) => {
    previous = unwrap(was, mission) else return true
    plan = unwrap(row, mission) else return false
    plan_checks.may_replace(after, private_rows.read_as(mission), previous, plan, tx.now)
  })

  tx.guard_rule(
    "a final list is kept",
    final_lists_stay,
    message: "The plan would change a list that's final.",
  )

  fits_reports = plans.all_changes(before.plans, (mission, _, row) => {
    plan = unwrap(row, mission) else return false
    plan_checks.has_stored_reports(after, private_rows.read_as(mission), plan)
  })

  tx.guard_rule("a plan that's up to date covers every report", fits_reports)
}

// ## The terms that claims use

pub spec fn State.plan(self, mission: Str) -> SavedPlan? {
  stored = try @plans.row(mission)
  stored.read(private_rows.read_as(stored.owner))
}

// How many times the plan lists this segment, in its passes and its leftovers together.
pub spec fn SavedPlan.count(self, id: Str) -> Int {
  @downlinks.sum(downlink => downlink.segment_ids.count(listed => listed == id))
    + @leftover_ids.count(listed => listed == id)
}
