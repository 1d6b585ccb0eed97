// The reports of what came down in each pass.
part of state

pub const max_misses = 1_000_000

// What came down in a pass. The rest of `flown_ids` was missed.
pub data Report {
  reported_at: Moment,      // the time of the pass's first report
  flown_ids: List<Text>,    // the pass's final list
  received_ids: Set<Text>,  // by its latest report
}

pub fn Report.miss_count(self) -> Size { Size(@flown_ids.size - @received_ids.size) }

// A report can be large, and this way looking one up doesn't copy it.
pub type StoredReport = Private<Frozen<Report>>

pub data ReportIndexes { misses: store.Index<Text>, received: store.Index<(Text, Text)> }

pub ReportIndexes is store.Indexes<(Text, Text), StoredReport> {
  fn add_keys(edit self, key: (Text, Text), stored: StoredReport) {
    spec ids = stored.read_for_index(old @received).received_ids
    claim every wanted: (Text, Text) {
      @received.has(wanted)
        == ((old @received).has(wanted) or (wanted.0 == key.0 and ids.has(wanted.1)))
    }

    (mission, _) = key
    @misses.add_amount(mission, stored.read_for_index(@misses).miss_count())

    received_ids = stored.read_for_index(@received).received_ids.keys()
    for at, id in received_ids {
      invariant every wanted: (Text, Text) {
        is_done = wanted.0 == mission and received_ids[..at].has(wanted.1)
        @received.has(wanted) == ((old @received).has(wanted) or is_done)
      }

      @received.add_unique((mission, id))
    }
  }
}

pub fn State.report_of(self, reader: Reader, mission: Str, pass_id: Str) -> Frozen<Report>? {
  claim identical(result?.value, @report(mission, pass_id))

  stored = try @reports.get((mission, pass_id))
  copy (stored.read(reader) else panic("a row belongs to the mission in its key"))
}

pub fn State.miss_count(self, mission: Str) -> Size { @reports.sum_by(it => it.misses, mission) }

// The id of the pass whose latest report has this segment as received.
pub fn State.received_in(self, mission: Str, id: Str) -> Text? {
  claim every pass_id: Text { (result == pass_id) == @has_received(mission, pass_id, id) }

  ((_, pass_id), _) = try @reports.find(it => it.received, (mission, id))
  pass_id
}

// ## Rules

fn report_rules(before: State, after: State, edit tx: Tx) {
  State { reports, .. } = after

  by_planner = reports.all_changes(before.reports, ((mission, _), _, row) => {
    before.allows(mission, tx.user_id, :schedule_passes) and is_owned_by(row, mission)
  })

  kept_by_planner = tx.keeps_rule("only a planner or a lead reports a pass", by_planner)
  proved require kept_by_planner

  is_over = reports.all_changes(before.reports, ((mission, id), _, _) => {
    unwrap(after.passes.get((mission, id)), mission) is some(window) and window.ends_at <= tx.now
  })

  kept_is_over = tx.keeps_rule("a pass is only reported once it's over", is_over)
  proved require kept_is_over

  is_as_flown = reports.all_changes(before.reports, ((mission, id), was, row) => {
    if was is not none { return true }
    report = unwrap(row, mission) else return false
    unwrap(after.plans.get(mission), mission) is some(plan)
      and report.flown_ids == plan.list_of(id)
      and Set.of(report.flown_ids).has_all(report.received_ids)
      and report.reported_at == tx.now
  })

  kept_is_as_flown = tx.keeps_rule("a first report is of the pass's final list", is_as_flown)
  proved require kept_is_as_flown

  misses_stay = reports.all_changes(before.reports, ((mission, _), was, row) => {
    earlier = unwrap(was, mission) else return was is none
    later = unwrap(row, mission) else return false
    later.reported_at == earlier.reported_at
      and later.flown_ids == earlier.flown_ids
      and earlier.received_ids.has_all(later.received_ids)
  })

  kept_misses_stay = tx.keeps_rule("a report only changes by missing more", misses_stay)
  proved require kept_misses_stay

  misses_fit = reports.all_changes(before.reports, ((mission, _), _, _) => {
    after.miss_count(mission) <= max_misses
  })

  tx.guard_rule("a mission's misses are within their quota", misses_fit)
}

// ## The terms that claims use

pub spec fn State.report(self, mission: Str, pass_id: Str) -> Report? {
  stored = try @reports.row((mission, pass_id))
  stored.read(private_rows.read_as(stored.owner))?.value
}

pub spec fn State.has_received(self, mission: Str, pass_id: Str, id: Str) -> Bool {
  @report(mission, pass_id) is some(report) and report.received_ids.has(id)
}
