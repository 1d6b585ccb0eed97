// The stored data, and the rules that every change to it has to follow.
import error
import json { Json }
import time
import server/attachments
import server/private_rows { Private, Reader }
import server/saved_state { Tx }
import server/store
import ./plan_checks
import ./window { Window }

pub const max_missions_per_founder = 1_000
pub const max_segment_bytes = 4 << 30

// Each mission's quotas.
pub const max_crew = 1_000
pub const max_misses = 1_000_000
pub const max_passes = 10_000
pub const max_segments = 100_000
const max_stored_bytes = 4 << 40

// JSON takes six bytes for a control character, which could make a full plan too large to send.
pub type Name = Text
  where not it.is_blank() and it.size <= 200 and it.bytes.all(byte => byte >= ' '),
    "must be 1 to 200 bytes, not blank, and have no control characters"

// What a request may send. A stored `Name` may have DEL or a C1 control, and still has to be read.
pub type NewName = Name where not it.has_controls(), "must have no control characters"

// A time that a request may send. Replies are in RFC 3339 and UTC, which can't write any other.
pub type NewTime = Moment
  where time.min_millis <= it.ms() <= time.max_millis, "must be in the years 0 to 9999, in UTC"

pub data Mission { name: Name, founder_id: Text }
pub data MissionIndexes { founder: store.Index<Text> }

pub MissionIndexes is store.Indexes<Text, Private<Mission>> {
  fn add_keys(edit self, _id: Text, stored: Private<Mission>) {
    @founder.add(stored.read_for_index(@founder).founder_id)
  }
}

pub type Role = lead | engineer | planner | operator
pub Role is Json

pub type Action = manage_crew | manage_segments | schedule_passes

table may(role: Role, action: Action) -> Bool {
  :lead     | _                => true
  :engineer | :manage_segments => true
  :planner  | :schedule_passes => true
  _         | _                => false
}

// Whatever actions are added, an operator changes nothing, and only a lead can give out roles.
claim every action: Action { not may(:operator, action) }
claim every role: Role { may(role, :manage_crew) == (role is :lead) }

pub data CrewIndexes { member: store.Index<Text>, led_mission: store.Index<Text> }

pub CrewIndexes is store.Indexes<(Text, Text), Role> {
  fn add_keys(edit self, key: (Text, Text), role: Role) {
    (mission, member) = key
    @member.add(member)
    if role is :lead { @led_mission.add(mission) }
  }
}

pub data Segment { name: Name, priority: Int, recorded_at: Moment, file: attachments.File }

// What came down in a pass. The rest of `flown_ids` was missed.
pub data Report {
  reported_at: Moment,      // the time of the pass's first report
  flown_ids: List<Text>,    // the pass's final list
  received_ids: Set<Text>,  // by its latest report
}

pub fn Report.miss_count(self) -> Size { Size(@flown_ids.size - @received_ids.size) }

// A report can be large, and this way looking one up doesn't copy it.
pub type StoredReport = Private<Frozen<Report>>

pub data ReportIndexes { misses: store.Index<Text>, received: store.Index<(Text, Text)> }

pub ReportIndexes is store.Indexes<(Text, Text), StoredReport> {
  fn add_keys(edit self, key: (Text, Text), stored: StoredReport) {
    spec ids = stored.read_for_index(old @received).received_ids
    claim every wanted: (Text, Text) {
      @received.has(wanted)
        == ((old @received).has(wanted) or (wanted.0 == key.0 and ids.has(wanted.1)))
    }

    (mission, _) = key
    @misses.add_amount(mission, stored.read_for_index(@misses).miss_count())

    received_ids = stored.read_for_index(@received).received_ids.keys()
    for at, id in received_ids {
      invariant every wanted: (Text, Text) {
        is_done = wanted.0 == mission and received_ids[..at].has(wanted.1)
        @received.has(wanted) == ((old @received).has(wanted) or is_done)
      }

      @received.add_unique((mission, id))
    }
  }
}

// A plan names its segments by id. It keeps each pass's window, since that may since have been
// canceled.
pub data SavedDownlink {
  pass_id: Text,
  window: Window,
  unused_bits: i128,
  segment_ids: List<Text>,
  reported_at: Moment? = none,  // none unless the plan covers a report of the pass
}

pub data SavedPlan {
  computed_at: Moment,
  revision: Int = 0,  // the mission's `latest`, in the rows that it was computed from
  downlinks: List<SavedDownlink> = [],
  leftover_ids: List<Text> = [],
}

// The last `final_at` that had come when the plan was computed, of the passes with no report. If
// the clock is set back to before it, the plan takes a list to be final that's open again.
pub fn SavedPlan.last_final_at(self) -> Moment? {
  final_times = @downlinks.filter_map(downlink => {
    was_final = downlink.reported_at is none and downlink.window.is_list_final(@computed_at)
    if was_final { downlink.window.final_at } else { none }
  })

  final_times.max()
}

pub data PlanIndexes { last_final_at: store.Index<Moment> }

pub PlanIndexes is store.Indexes<Text, Private<SavedPlan>> {
  fn add_keys(edit self, _mission: Text, stored: Private<SavedPlan>) {
    if stored.read_for_index(@last_final_at).last_final_at() is some(at) { @last_final_at.add(at) }
  }
}

// `latest` counts the changes to a mission's segments, passes and reports, and the times that the
// clock has reopened a list. `planned` is how many of them its saved plan covers.
pub data Revisions { latest: Int = 0, planned: Int = 0 }

pub fn Revisions.is_stale(self) -> Bool { @planned < @latest }

pub data RevisionIndexes { stale: store.Index<Text> }

pub RevisionIndexes is store.Indexes<Text, Revisions> {
  fn add_keys(edit self, mission: Text, revisions: Revisions) {
    if revisions.is_stale() { @stale.add(mission) }
  }
}

// Each key is, or begins with, a mission's id. That's also the owner of each `Private` row.
// Only this module edits plans, so each is a new mission's or went through `save_plan`.
pub type State {
  pub missions: store.Table<Text, Private<Mission>, store.InMemory, MissionIndexes> = store.Table(),
  pub crew: store.Table<(Text, Text), Role, store.InMemory, CrewIndexes> = store.Table(),
  pub passes: store.Table<(Text, Text), Private<Window>> = store.Table(),
  pub segments: store.Table<(Text, Text), Private<Segment>> = store.Table(),
  pub reports: store.Table<(Text, Text), StoredReport, store.InMemory, ReportIndexes> =
    store.Table(),
  pub readonly plans: store.Table<Text, Private<SavedPlan>, store.InMemory, PlanIndexes> =
    store.Table(),
  pub readonly revisions: store.Table<Text, Revisions, store.InMemory, RevisionIndexes> =
    store.Table(),
}

pub State is store.Tables

pub const database = saved_state.Database<State>.new()

pub const store_options = saved_state.Options {
  files: attachments.Options {
    max_bytes_per_owner: max_stored_bytes,
    max_files_per_owner: max_segments,
  },
}

pub fn State.allows(self, mission: Str, user_id: Str, action: Action) -> Bool {
  // Every rule on roles goes by this function, so it says who has each right, and that they do.
  claim result
    == (@crew.row((mission, user_id)) is some(role) and match action {
      :manage_crew => role is :lead
      :manage_segments => role is :lead | :engineer
      :schedule_passes => role is :lead | :planner
    })

  @crew.get((mission, user_id)) is some(role) and may(role, action)
}

pub fn State.revisions_of(self, mission: Str) -> Revisions {
  @revisions.get(mission) else panic("a mission has revisions from its founding")
}

pub fn State.plan_of(self, mission: Str) -> Private<SavedPlan> {
  @plans.get(mission) else panic("a mission has a plan from its founding")
}

pub fn State.report_of(self, reader: Reader, mission: Str, pass_id: Str) -> Frozen<Report>? {
  claim identical(result?.value, @report(mission, pass_id))

  stored = try @reports.get((mission, pass_id))
  copy (stored.read(reader) else panic("a row belongs to the mission in its key"))
}

pub fn State.miss_count(self, mission: Str) -> Size { @reports.sum_by(it => it.misses, mission) }

// The id of the pass whose latest report has this segment as received.
pub fn State.received_in(self, mission: Str, id: Str) -> Text? {
  claim every pass_id: Text { (result == pass_id) == @has_received(mission, pass_id, id) }

  ((_, pass_id), _) = try @reports.find(it => it.received, (mission, id))
  pass_id
}

// A pass that's in no plan yet has an empty list.
pub fn SavedPlan.list_of(self, pass_id: Str) -> List<Text> {
  claim if @downlinks.any(it => it.pass_id == pass_id) {
    @downlinks.any(it => it.pass_id == pass_id and it.segment_ids == result)
  } else {
    result.is_empty()
  }

  downlink = @downlinks.first_where(it => it.pass_id == pass_id) else return []
  downlink.segment_ids
}

pub fn SavedPlan.by_pass(self) -> Map<Text, SavedDownlink> {
  claim every pass_id, downlink in result {
    downlink.pass_id == pass_id and @downlinks.has(downlink)
  }

  claim every downlink in @downlinks { result.has(downlink.pass_id) }

  Map.of(@downlinks, downlink => (downlink.pass_id, downlink))
}

// A new mission has nothing to plan, so its empty plan is up to date.
pub fn State.start_planning(edit self, mission: Str, now: Moment) {
  @plans.insert(mission, Private(mission, SavedPlan { computed_at: now }))
  @revisions.insert(mission, Revisions {})
}

pub fn State.mark_plan_stale(edit self, mission: Str) {
  revisions = @revisions_of(mission)
  @revisions.put(mission, Revisions { ..revisions, latest: revisions.latest + 1 })
}

// The plan may already be stale, if the mission changed while it was being computed.
pub fn State.save_plan(edit self, mission: Str, take plan: SavedPlan) {
  revisions = @revisions_of(mission)
  if not (revisions.planned < plan.revision <= revisions.latest) {
    fail error.conflict("the plan isn't for a revision that's waiting for one")
  }

  @revisions.put(mission, Revisions { ..revisions, planned: plan.revision })
  @plans.put(mission, Private(mission, plan))
}

// A row that's been removed has no owner to be wrong about.
fn is_owned_by<T>(row: Private<T>?, mission: Str) -> Bool {
  if row is some(stored) { stored.owner == mission } else { true }
}

fn is_revised(before: State, after: State, mission: Str) -> Bool {
  after.revisions_of(mission).latest > before.revisions_of(mission).latest
}

pub State is saved_state.Stored {
  keeps_members = true
  keeps_files = true

  fn rules(before: State, after: State, edit tx: Tx) {
    // A new table won't compile until it's listed here.
    State { missions, crew, passes, segments, reports, plans, revisions } = after

    only_added =
      missions.all_changes(before.missions, (id, was, row) => was is none and row?.owner == id)

    kept_only_added = tx.keeps_rule("a mission is never replaced or removed", only_added)
    proved require kept_only_added

    is_complete = missions.all_changes(before.missions, (id, _, _) => {
      crew.get((id, tx.user_id)) == :lead and plans.has(id) and revisions.has(id)
    })

    kept_is_complete = tx.keeps_rule("a new mission has a lead, a plan and revisions", is_complete)
    proved require kept_is_complete

    by_lead = crew.all_changes(before.crew, ((mission, member), _, _) => {
      is_founding = not before.missions.has(mission) and member == tx.user_id
      is_founding or before.allows(mission, tx.user_id, :manage_crew)
    })

    kept_by_lead = tx.keeps_rule("only a lead changes a mission's crew", by_lead)
    proved require kept_by_lead

    has_lead = crew.all_changes(before.crew, ((mission, _), _, _) => {
      crew.count_by(it => it.led_mission, mission) > 0
    })

    tx.guard_rule("a mission always has a lead", has_lead, message: "A mission needs a lead.")

    crew_fits =
      crew.all_changes(before.crew, ((mission, _), _, _) => crew.count_under(mission) <= max_crew)

    tx.guard_rule("a crew is within its quota", crew_fits, message: "The crew is full.")

    by_planner = passes.all_changes(before.passes, ((mission, _), _, row) => {
      before.allows(mission, tx.user_id, :schedule_passes) and is_owned_by(row, mission)
    })

    kept_by_planner =
      tx.keeps_rule("only a planner or a lead changes a mission's passes", by_planner)
    proved require kept_by_planner

    // A plan keeps each pass's window, and takes it to be the same for as long as the pass lasts.
    passes_stay = passes.all_changes(before.passes, (_, was, row) => was is none or row is none)
    kept_passes_stay = tx.keeps_rule("a pass is never edited", passes_stay)
    proved require kept_passes_stay

    by_engineer = segments.all_changes(before.segments, ((mission, _), _, row) => {
      before.allows(mission, tx.user_id, :manage_segments) and is_owned_by(row, mission)
    })

    kept_by_engineer =
      tx.keeps_rule("only an engineer or a lead changes a mission's segments", by_engineer)
    proved require kept_by_engineer

    segments_stay = segments.all_changes(before.segments, ((mission, _), was, row) => {
      reader = private_rows.read_as(mission)
      earlier = was?.read(reader) else return was is none
      later = row?.read(reader) else return false
      later == Segment { ..earlier, priority: later.priority }
    })

    kept_segments_stay =
      tx.keeps_rule("a segment is never removed, and only its priority changes", segments_stay)
    proved require kept_segments_stay

    reported_by_planner = reports.all_changes(before.reports, ((mission, _), _, row) => {
      before.allows(mission, tx.user_id, :schedule_passes) and is_owned_by(row, mission)
    })

    kept_reported_by_planner =
      tx.keeps_rule("only a planner or a lead reports a pass", reported_by_planner)
    proved require kept_reported_by_planner

    is_over = reports.all_changes(before.reports, ((mission, id), _, _) => {
      stored = passes.get((mission, id)) else return false
      stored.read(private_rows.read_as(mission)) is some(window) and window.ends_at <= tx.now
    })

    kept_is_over = tx.keeps_rule("a pass is only reported once it's over", is_over)
    proved require kept_is_over

    reported_stay =
      passes.all_changes(before.passes, (key, _, row) => row is not none or not reports.has(key))
    kept_reported_stay = tx.keeps_rule("a reported pass is never canceled", reported_stay)
    proved require kept_reported_stay

    is_as_flown = reports.all_changes(before.reports, ((mission, id), was, row) => {
      if was is not none { return true }
      reader = private_rows.read_as(mission)
      report = row?.read(reader) else return false
      stored = plans.get(mission) else return false
      stored.read(reader) is some(plan)
        and report.flown_ids == plan.list_of(id)
        and Set.of(report.flown_ids).has_all(report.received_ids)
        and report.reported_at == tx.now
    })

    kept_is_as_flown = tx.keeps_rule("a first report is of the pass's final list", is_as_flown)
    proved require kept_is_as_flown

    misses_stay = reports.all_changes(before.reports, ((mission, _), was, row) => {
      reader = private_rows.read_as(mission)
      earlier = was?.read(reader) else return was is none
      later = row?.read(reader) else return false
      later.reported_at == earlier.reported_at
        and later.flown_ids == earlier.flown_ids
        and earlier.received_ids.has_all(later.received_ids)
    })

    kept_misses_stay = tx.keeps_rule("a report only changes by missing more", misses_stay)
    proved require kept_misses_stay

    misses_fit = reports.all_changes(
      before.reports,
      ((mission, _), _, _) => after.miss_count(mission) <= max_misses,
    )

    tx.guard_rule("a mission's misses are within their quota", misses_fit)

    within_quotas = passes.all_changes(before.passes, ((mission, _), _, row) => {
      row is none or passes.count_under(mission) <= max_passes
    })
      and segments.all_changes(before.segments, ((mission, _), was, _) => {
        was is not none or segments.count_under(mission) <= max_segments
      })

    kept_within_quotas =
      tx.keeps_rule("a mission's passes and segments are within their quotas", within_quotas)
    proved require kept_within_quotas

    is_noted = passes.all_changes(
      before.passes,
      ((mission, _), _, _) => is_revised(before, after, mission),
    )
      and segments.all_changes(
        before.segments,
        ((mission, _), _, _) => is_revised(before, after, mission),
      )

    kept_is_noted = tx.keeps_rule("a change to segments or passes makes the plan stale", is_noted)
    proved require kept_is_noted

    report_is_noted = reports.all_changes(
      before.reports,
      ((mission, _), _, _) => is_revised(before, after, mission),
    )

    kept_report_is_noted = tx.keeps_rule("a report makes the plan stale", report_is_noted)
    proved require kept_report_is_noted

    moves_forward = plans.all_changes(before.plans, (mission, was, row) => {
      is_newer =
        was is none or after.revisions_of(mission).planned > before.revisions_of(mission).planned
      is_newer and row?.owner == mission
    })

    kept_moves_forward = tx.keeps_rule("a plan is only replaced by a newer one", moves_forward)
    proved require kept_moves_forward

    only_rise = revisions.all_changes(before.revisions, (_, was, row) => match (was, row) {
      (_, none) => false
      (none, some(_)) => true
      (some(earlier), some(later)) =>
        earlier.latest <= later.latest and earlier.planned <= later.planned
    })

    kept_only_rise = tx.keeps_rule("a mission's revisions never go back", only_rise)
    proved require kept_only_rise

    // With the rule above, it's enough to look whenever `planned` is set.
    not_ahead = revisions.all_changes(before.revisions, (_, was, row) => {
      row is some(later) and (was?.planned == later.planned or later.planned <= later.latest)
    })

    kept_not_ahead = tx.keeps_rule("no more changes are planned than were made", not_ahead)
    proved require kept_not_ahead

    names_plan = revisions.all_changes(before.revisions, (mission, was, row) => {
      if was?.planned == row?.planned { return true }
      stored = plans.get(mission) else return false
      stored.read(private_rows.read_as(mission))?.revision == row?.planned
    })

    kept_names_plan =
      tx.keeps_rule("a revision only counts as planned once its plan is saved", names_plan)
    proved require kept_names_plan

    // stored_plan.stet proves this of the rows that a plan was computed from. Those were read
    // before the change, so only a check can tell that it's still true of the rows that are stored
    // now.
    fits_rows = plans.all_changes(before.plans, (mission, _, row) => {
      reader = private_rows.read_as(mission)
      plan = row?.read(reader) else return false
      plan_checks.has_stored_segments(after, mission, plan)
        and plan_checks.has_stored_passes(after, reader, plan)
    })

    tx.guard_rule("a plan has the stored segments and passes", fits_rows)

    lists_are_final = plans.all_changes(before.plans, (mission, was, row) => {
      reader = private_rows.read_as(mission)
      previous = was?.read(reader) else return true
      plan = row?.read(reader) else return false
      plan_checks.may_replace(after, reader, previous, plan, tx.now)
    })

    tx.guard_rule(
      "a final list is kept",
      lists_are_final,
      message: "The plan would change a list that's final.",
    )

    fits_reports = plans.all_changes(before.plans, (mission, _, row) => {
      reader = private_rows.read_as(mission)
      plan = row?.read(reader) else return false
      plan_checks.has_stored_reports(after, reader, plan)
    })

    tx.guard_rule("a plan that's up to date covers every report", fits_reports)
  }
}

// ## The terms that claims use

pub spec fn State.segment(self, mission: Str, id: Str) -> Segment? {
  stored = try @segments.row((mission, id))
  stored.read(private_rows.read_as(stored.owner))
}

pub spec fn State.pass(self, mission: Str, id: Str) -> Window? {
  stored = try @passes.row((mission, id))
  stored.read(private_rows.read_as(stored.owner))
}

pub spec fn State.report(self, mission: Str, pass_id: Str) -> Report? {
  stored = try @reports.row((mission, pass_id))
  stored.read(private_rows.read_as(stored.owner))?.value
}

pub spec fn State.has_received(self, mission: Str, pass_id: Str, id: Str) -> Bool {
  @report(mission, pass_id) is some(report) and report.received_ids.has(id)
}

pub spec fn State.plan(self, mission: Str) -> SavedPlan? {
  stored = try @plans.row(mission)
  stored.read(private_rows.read_as(stored.owner))
}

// The size of a stored segment's file.
pub spec fn State.bits_of(self, mission: Str, id: Str) -> Int {
  8 * (@segment(mission, id)?.file.blob.size else 0)
}

// How many times the plan lists this segment, in its passes and its leftovers together.
pub spec fn SavedPlan.count(self, id: Str) -> Int {
  @downlinks.sum(downlink => downlink.segment_ids.count(listed => listed == id))
    + @leftover_ids.count(listed => listed == id)
}
