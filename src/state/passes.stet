// Each mission's ground passes. A pass is stored as its `Window`.
part of state

pub const max_passes = 10_000

// ## Rules

fn pass_rules(before: State, after: State, edit tx: Tx) {
  State { passes, .. } = after

  by_planner = passes.all_changes(before.passes, ((mission, _), _, row) => {
    before.allows(mission, tx.user_id, :schedule_passes) and is_owned_by(row, mission)
  })

  kept_by_planner = tx.keeps_rule("only a planner or a lead changes a mission's passes", by_planner)
  proved require kept_by_planner

  // A plan keeps each pass's window, and takes it to be the same for as long as the pass lasts.
  never_edited = passes.all_changes(before.passes, (_, was, row) => was is none or row is none)
  kept_never_edited = tx.keeps_rule("a pass is never edited", never_edited)
  proved require kept_never_edited

  reported_stay = passes.all_changes(before.passes, (key, _, row) => {
    row is not none or not after.reports.has(key)
  })

  kept_reported_stay = tx.keeps_rule("a reported pass is never canceled", reported_stay)
  proved require kept_reported_stay

  passes_fit = passes.all_changes(before.passes, ((mission, _), _, row) => {
    row is none or passes.count_under(mission) <= max_passes
  })

  kept_passes_fit = tx.keeps_rule("a mission's passes are within their quota", passes_fit)
  proved require kept_passes_fit
}

// ## The terms that claims use

pub spec fn State.pass(self, mission: Str, id: Str) -> Window? {
  stored = try @passes.row((mission, id))
  stored.read(private_rows.read_as(stored.owner))
}
