// The stored data, and the rules that every change to it has to follow. Each table has a file in
// state/.
part state/missions, state/crew, state/passes, state/segments
part state/reports, state/revisions, state/plans

import error
import json { Json }
import server/attachments
import server/private_rows { Private, Reader }
import server/saved_state { Tx }
import server/store
import ./plan_checks
import ./window { Window }

// JSON takes six bytes for a control character, which could make a full plan too large to send.
pub type Name = Text
  where not it.is_blank() and it.size <= 200 and it.bytes.all(byte => byte >= ' '),
    "must be 1 to 200 bytes, not blank, and have no control characters"

// Each key is, or begins with, a mission's id. That's also the owner of each `Private` row.
// Only this module edits plans, so each is a new mission's or went through `save_plan`.
pub type State {
  pub missions: store.Table<Text, Private<Mission>, store.InMemory, MissionIndexes> = store.Table(),
  pub crew: store.Table<(Text, Text), Role, store.InMemory, CrewIndexes> = store.Table(),
  pub passes: store.Table<(Text, Text), Private<Window>> = store.Table(),
  pub segments: store.Table<(Text, Text), Private<Segment>> = store.Table(),
  pub reports: store.Table<(Text, Text), StoredReport, store.InMemory, ReportIndexes> =
    store.Table(),
  pub readonly plans: store.Table<Text, Private<SavedPlan>, store.InMemory, PlanIndexes> =
    store.Table(),
  pub readonly revisions: store.Table<Text, Revisions, store.InMemory, RevisionIndexes> =
    store.Table(),
}

pub State is store.Tables

pub const database = saved_state.Database<State>.new()

pub const store_options = saved_state.Options {
  files: attachments.Options {
    max_bytes_per_owner: max_stored_bytes,
    max_files_per_owner: max_segments,
  },
}

// A row that's been removed has no owner to be wrong about.
fn is_owned_by<T>(row: Private<T>?, mission: Str) -> Bool {
  if row is some(stored) { stored.owner == mission } else { true }
}

fn is_revised(before: State, after: State, mission: Str) -> Bool {
  after.revisions_of(mission).latest > before.revisions_of(mission).latest
}

pub State is saved_state.Stored {
  keeps_members = true
  keeps_files = true

  fn rules(before: State, after: State, edit tx: Tx) {
    // A new table won't compile until it's listed here.
    State { missions, crew, passes, segments, reports, plans, revisions } = after

    only_added =
      missions.all_changes(before.missions, (id, was, row) => was is none and row?.owner == id)

    kept_only_added = tx.keeps_rule("a mission is never replaced or removed", only_added)
    proved require kept_only_added

    is_complete = missions.all_changes(before.missions, (id, _, _) => {
      crew.get((id, tx.user_id)) == :lead and plans.has(id) and revisions.has(id)
    })

    kept_is_complete = tx.keeps_rule("a new mission has a lead, a plan and revisions", is_complete)
    proved require kept_is_complete

    by_lead = crew.all_changes(before.crew, ((mission, member), _, _) => {
      is_founding = not before.missions.has(mission) and member == tx.user_id
      is_founding or before.allows(mission, tx.user_id, :manage_crew)
    })

    kept_by_lead = tx.keeps_rule("only a lead changes a mission's crew", by_lead)
    proved require kept_by_lead

    has_lead = crew.all_changes(before.crew, ((mission, _), _, _) => {
      crew.count_by(it => it.led_mission, mission) > 0
    })

    tx.guard_rule("a mission always has a lead", has_lead, message: "A mission needs a lead.")

    crew_fits =
      crew.all_changes(before.crew, ((mission, _), _, _) => crew.count_under(mission) <= max_crew)

    tx.guard_rule("a crew is within its quota", crew_fits, message: "The crew is full.")

    by_planner = passes.all_changes(before.passes, ((mission, _), _, row) => {
      before.allows(mission, tx.user_id, :schedule_passes) and is_owned_by(row, mission)
    })

    kept_by_planner =
      tx.keeps_rule("only a planner or a lead changes a mission's passes", by_planner)
    proved require kept_by_planner

    // A plan keeps each pass's window, and takes it to be the same for as long as the pass lasts.
    passes_stay = passes.all_changes(before.passes, (_, was, row) => was is none or row is none)
    kept_passes_stay = tx.keeps_rule("a pass is never edited", passes_stay)
    proved require kept_passes_stay

    by_engineer = segments.all_changes(before.segments, ((mission, _), _, row) => {
      before.allows(mission, tx.user_id, :manage_segments) and is_owned_by(row, mission)
    })

    kept_by_engineer =
      tx.keeps_rule("only an engineer or a lead changes a mission's segments", by_engineer)
    proved require kept_by_engineer

    segments_stay = segments.all_changes(before.segments, ((mission, _), was, row) => {
      reader = private_rows.read_as(mission)
      earlier = was?.read(reader) else return was is none
      later = row?.read(reader) else return false
      later == Segment { ..earlier, priority: later.priority }
    })

    kept_segments_stay =
      tx.keeps_rule("a segment is never removed, and only its priority changes", segments_stay)
    proved require kept_segments_stay

    reported_by_planner = reports.all_changes(before.reports, ((mission, _), _, row) => {
      before.allows(mission, tx.user_id, :schedule_passes) and is_owned_by(row, mission)
    })

    kept_reported_by_planner =
      tx.keeps_rule("only a planner or a lead reports a pass", reported_by_planner)
    proved require kept_reported_by_planner

    is_over = reports.all_changes(before.reports, ((mission, id), _, _) => {
      stored = passes.get((mission, id)) else return false
      stored.read(private_rows.read_as(mission)) is some(window) and window.ends_at <= tx.now
    })

    kept_is_over = tx.keeps_rule("a pass is only reported once it's over", is_over)
    proved require kept_is_over

    reported_stay =
      passes.all_changes(before.passes, (key, _, row) => row is not none or not reports.has(key))
    kept_reported_stay = tx.keeps_rule("a reported pass is never canceled", reported_stay)
    proved require kept_reported_stay

    is_as_flown = reports.all_changes(before.reports, ((mission, id), was, row) => {
      if was is not none { return true }
      reader = private_rows.read_as(mission)
      report = row?.read(reader) else return false
      stored = plans.get(mission) else return false
      stored.read(reader) is some(plan)
        and report.flown_ids == plan.list_of(id)
        and Set.of(report.flown_ids).has_all(report.received_ids)
        and report.reported_at == tx.now
    })

    kept_is_as_flown = tx.keeps_rule("a first report is of the pass's final list", is_as_flown)
    proved require kept_is_as_flown

    misses_stay = reports.all_changes(before.reports, ((mission, _), was, row) => {
      reader = private_rows.read_as(mission)
      earlier = was?.read(reader) else return was is none
      later = row?.read(reader) else return false
      later.reported_at == earlier.reported_at
        and later.flown_ids == earlier.flown_ids
        and earlier.received_ids.has_all(later.received_ids)
    })

    kept_misses_stay = tx.keeps_rule("a report only changes by missing more", misses_stay)
    proved require kept_misses_stay

    misses_fit = reports.all_changes(
      before.reports,
      ((mission, _), _, _) => after.miss_count(mission) <= max_misses,
    )

    tx.guard_rule("a mission's misses are within their quota", misses_fit)

    within_quotas = passes.all_changes(before.passes, ((mission, _), _, row) => {
      row is none or passes.count_under(mission) <= max_passes
    })
      and segments.all_changes(before.segments, ((mission, _), was, _) => {
        was is not none or segments.count_under(mission) <= max_segments
      })

    kept_within_quotas =
      tx.keeps_rule("a mission's passes and segments are within their quotas", within_quotas)
    proved require kept_within_quotas

    is_noted = passes.all_changes(
      before.passes,
      ((mission, _), _, _) => is_revised(before, after, mission),
    )
      and segments.all_changes(
        before.segments,
        ((mission, _), _, _) => is_revised(before, after, mission),
      )

    kept_is_noted = tx.keeps_rule("a change to segments or passes makes the plan stale", is_noted)
    proved require kept_is_noted

    report_is_noted = reports.all_changes(
      before.reports,
      ((mission, _), _, _) => is_revised(before, after, mission),
    )

    kept_report_is_noted = tx.keeps_rule("a report makes the plan stale", report_is_noted)
    proved require kept_report_is_noted

    moves_forward = plans.all_changes(before.plans, (mission, was, row) => {
      is_newer =
        was is none or after.revisions_of(mission).planned > before.revisions_of(mission).planned
      is_newer and row?.owner == mission
    })

    kept_moves_forward = tx.keeps_rule("a plan is only replaced by a newer one", moves_forward)
    proved require kept_moves_forward

    only_rise = revisions.all_changes(before.revisions, (_, was, row) => match (was, row) {
      (_, none) => false
      (none, some(_)) => true
      (some(earlier), some(later)) =>
        earlier.latest <= later.latest and earlier.planned <= later.planned
    })

    kept_only_rise = tx.keeps_rule("a mission's revisions never go back", only_rise)
    proved require kept_only_rise

    // With the rule above, it's enough to look whenever `planned` is set.
    not_ahead = revisions.all_changes(before.revisions, (_, was, row) => {
      row is some(later) and (was?.planned == later.planned or later.planned <= later.latest)
    })

    kept_not_ahead = tx.keeps_rule("no more changes are planned than were made", not_ahead)
    proved require kept_not_ahead

    names_plan = revisions.all_changes(before.revisions, (mission, was, row) => {
      if was?.planned == row?.planned { return true }
      stored = plans.get(mission) else return false
      stored.read(private_rows.read_as(mission))?.revision == row?.planned
    })

    kept_names_plan =
      tx.keeps_rule("a revision only counts as planned once its plan is saved", names_plan)
    proved require kept_names_plan

    // stored_plan.stet proves this of the rows that a plan was computed from. Those were read
    // before the change, so only a check can tell that it's still true of the rows that are stored
    // now.
    fits_rows = plans.all_changes(before.plans, (mission, _, row) => {
      reader = private_rows.read_as(mission)
      plan = row?.read(reader) else return false
      plan_checks.has_stored_segments(after, mission, plan)
        and plan_checks.has_stored_passes(after, reader, plan)
    })

    tx.guard_rule("a plan has the stored segments and passes", fits_rows)

    lists_are_final = plans.all_changes(before.plans, (mission, was, row) => {
      reader = private_rows.read_as(mission)
      previous = was?.read(reader) else return true
      plan = row?.read(reader) else return false
      plan_checks.may_replace(after, reader, previous, plan, tx.now)
    })

    tx.guard_rule(
      "a final list is kept",
      lists_are_final,
      message: "The plan would change a list that's final.",
    )

    fits_reports = plans.all_changes(before.plans, (mission, _, row) => {
      reader = private_rows.read_as(mission)
      plan = row?.read(reader) else return false
      plan_checks.has_stored_reports(after, reader, plan)
    })

    tx.guard_rule("a plan that's up to date covers every report", fits_reports)
  }
}
