// The routes for reports of what came down in a pass.
import error
import format { Flat }
import json { Json }
import server/http { Request, Response, SignedIn }
import server/private_rows { Private }
import server/verbs { Verbs }
import ./access { Viewer }
import ./segments { SegmentView }
import ./state { database, max_misses, Report, State }

// The longest list takes 3.5 MB, and this leaves room for any usual way of indenting it.
const max_report_bytes = 8 << 20

pub fn add_routes(edit router: http.Router<Text>) {
  router.with(http.Options { max_body: max_report_bytes, time_limit: 60s, cpu: 10s }, group => {
    group.write("PUT /missions/:mission/passes/:id/report", put)
    group.read("GET /missions/:mission/passes/:id/report", show)
  })
}

data NewReport is Json { received: List<Text> }

fn put(
  caller: SignedIn<Text>,
  request: Request,
  mission: Str,
  id: Str,
  new: NewReport,
) -> Response {
  database.write(request, caller, (state, tx) => {
    access.permit(state, tx, mission, :schedule_passes)
    record(edit state, access.viewer_for(state, caller, mission), mission, id, new.received, tx.now)
    http.empty(204)
  })
}

fn record(edit state: State, viewer: Viewer, mission: Str, id: Str, received: [Text], now: Moment) {
  // What's stored as received is just what was sent.
  claim if succeeds {
    state.report(mission, id) is not none and every segment_id: Text {
      state.has_received(mission, id, segment_id) == received.has(segment_id)
    }
  }

  pass = error.found(state.passes.get((mission, id)))
  stored = state.report_of(viewer.reader, mission, id)
  earlier = stored else Frozen.of(unreported(state, viewer, mission, id, now))
  misses = state.miss_count(mission)
  report = next_report(earlier.value, received, viewer.read(pass).ends_at, now, misses)
  if stored is not none and report.received_ids == earlier.received_ids { return }

  state.reports.put((mission, id), Private(mission, Frozen.of(report)))
  state.mark_plan_stale(mission)
}

// Until a pass is reported, all of its list counts as sent. The pass is over, so even a stale plan
// has its final list.
fn unreported(state: State, viewer: Viewer, mission: Str, id: Str, now: Moment) -> Report {
  plan = state.plan_of(mission)
  flown_ids = viewer.read(plan).list_of(id)
  Report { reported_at: now, received_ids: Set.of(flown_ids), flown_ids }
}

// `misses` is how many the mission's reports have so far.
fn next_report(
  earlier: Report,
  received: [Text],
  ends_at: Moment,
  now: Moment,
  misses: Size,
) -> Report {
  claim succeeds
    == (ends_at <= now
      and received.all_distinct(id => id)
      and (every id in received { earlier.flown_ids.has(id) and earlier.received_ids.has(id) })
      and misses + earlier.received_ids.size - received.size <= 1_000_000)

  if now < ends_at { fail error.conflict(code: "pass_not_over") }

  ids = Set.of(received)
  if ids.size < received.size {
    fail error.with_field(error.bad_request("has an id twice"), "received")
  }

  if not Set.of(earlier.flown_ids).has_all(ids) {
    fail error.with_field(
      error.bad_request("has an id that was never in this pass's final list"),
      "received",
    )
  }

  if not earlier.received_ids.has_all(ids) { fail error.conflict(code: "already_missed") }

  if misses + earlier.received_ids.size - ids.size > max_misses {
    fail error.conflict(code: "too_many_misses")
  }

  Report { ..earlier, received_ids: ids }
}

data FlownSegmentView is Json { segment: Flat<SegmentView>, received: Bool }
data ReportView is Json { reported_at: Moment, segments: List<FlownSegmentView> }

fn show(caller: SignedIn<Text>, request: Request, mission: Str, id: Str) -> Response {
  database.read(request, state => read_report(state, caller, mission, id))
}

pub fn read_report(state: State, caller: SignedIn<Text>, mission: Str, id: Str) -> Response {
  http.json_of(200, view_report(state, access.viewer_for(state, caller, mission), mission, id))
}

fn view_report(state: State, viewer: Viewer, mission: Str, id: Str) -> ReportView {
  // It has the whole list as it was flown, and says of each segment whether this pass received it.
  claim succeeds == (state.report(mission, id) is not none)
  claim if succeeds and state.report(mission, id) is some(stored) {
    result.reported_at == stored.reported_at
      and result.segments.size == stored.flown_ids.size
      and every at, segment_id in stored.flown_ids {
        result.segments[at].segment.value.shows(state, mission, segment_id)
          and result.segments[at].received == state.has_received(mission, id, segment_id)
      }
  }

  report = error.found(state.report_of(viewer.reader, mission, id))
  flown = report.flown_ids.map(segment_id => FlownSegmentView {
    segment: Flat(segments.view(state, viewer, mission, segment_id)),
    received: report.received_ids.has(segment_id),
  })

  ReportView { reported_at: report.reported_at, segments: flown }
}
