// The stored data, and the rules that every change to it has to follow. Each table has a file in
// state/, with its rows and its rules.
part state/missions, state/crew, state/passes, state/segments
part state/reports, state/revisions, state/plans

import error
import json { Json }
import server/attachments
import server/private_rows { Private, Reader }
import server/saved_state { Tx }
import server/store
import ./plan_checks
import ./window { Window }

// JSON takes six bytes for a control character, which could make a full plan too large to send.
pub type Name = Text
  where not it.is_blank() and it.size <= 200 and it.bytes.all(byte => byte >= ' '),
    "must be 1 to 200 bytes, not blank, and have no control characters"

// Each key is, or begins with, a mission's id. That's also the owner of each `Private` row.
// Only this module edits plans, so each is a new mission's or went through `save_plan`.
pub type State {
  pub missions: store.Table<Text, Private<Mission>, store.InMemory, MissionIndexes> = store.Table(),
  pub crew: store.Table<(Text, Text), Role, store.InMemory, CrewIndexes> = store.Table(),
  pub passes: store.Table<(Text, Text), Private<Window>> = store.Table(),
  pub segments: store.Table<(Text, Text), Private<Segment>> = store.Table(),
  pub reports: store.Table<(Text, Text), StoredReport, store.InMemory, ReportIndexes> =
    store.Table(),
  pub readonly plans: store.Table<Text, Private<SavedPlan>, store.InMemory, PlanIndexes> =
    store.Table(),
  pub readonly revisions: store.Table<Text, Revisions, store.InMemory, RevisionIndexes> =
    store.Table(),
}

pub State is store.Tables

pub const database = saved_state.Database<State>.new()

pub const store_options = saved_state.Options {
  files: attachments.Options {
    max_bytes_per_owner: max_stored_bytes,
    max_files_per_owner: max_segments,
  },
}

pub State is saved_state.Stored {
  keeps_members = true
  keeps_files = true

  fn rules(before: State, after: State, edit tx: Tx) {
    // A new table won't compile until it's listed here.
    State { missions: _, crew: _, passes, segments, reports, revisions: _, plans: _ } = after

    mission_rules(before, after, edit tx)
    crew_rules(before, after, edit tx)
    pass_rules(before, after, edit tx)
    segment_rules(before, after, edit tx)
    report_rules(before, after, edit tx)

    // This rule is about every table that a plan is computed from.
    is_noted = passes.all_changes(before.passes, (key, _, _) => is_revised(before, after, key.0))
      and segments.all_changes(before.segments, (key, _, _) => is_revised(before, after, key.0))
      and reports.all_changes(before.reports, (key, _, _) => is_revised(before, after, key.0))

    // Keep a `proved require` in this function. Without one, the rules that it calls would have to
    // be proved of any two States, and not just of the changes that the routes make.
    kept_is_noted =
      tx.keeps_rule("a change to passes, segments or reports makes the plan stale", is_noted)
    proved require kept_is_noted

    revision_rules(before, after, edit tx)
    plan_rules(before, after, edit tx)
  }
}

fn is_revised(before: State, after: State, mission: Str) -> Bool {
  after.revisions_of(mission).latest > before.revisions_of(mission).latest
}

// Returns none if there's no row, or it isn't this mission's. It reads any mission's rows, so it's
// only for the rules, and the claim in main.stet is false if anything else calls it.
fn unwrap<T>(row: Private<T>?, mission: Str) -> read T? {
  from row

  row?.read(private_rows.read_as(mission))
}

// A row that's been removed has no owner to be wrong about.
fn is_owned_by<T>(row: Private<T>?, mission: Str) -> Bool {
  if row is some(stored) { stored.owner == mission } else { true }
}
