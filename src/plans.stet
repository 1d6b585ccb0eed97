// The route that shows a mission's plan.
import json { Json }
import tasks
import server/http { Request, Response, SignedIn }
import server/verbs { Verbs }
import ./access { Viewer }
import ./passes { PassView }
import ./segments { SegmentView }
import ./state { database, State }

const max_wait = 20s

pub fn add_routes(edit router: http.Router<Text>) {
  // The largest plan is tens of megabytes of JSON.
  router.with(http.Options { time_limit: 60s, cpu: 10s }, group => {
    group.read("GET /missions/:mission/plan", show)
  })
}

data DownlinkView is Json { pass: PassView, unused_bits: i128, segments: List<SegmentView> }

data PlanView is Json {
  computed_at: Moment,
  downlinks: List<DownlinkView>,
  leftovers: List<SegmentView>,
}

// A stale plan may miss a segment or use a canceled pass, so this waits for one that covers every
// change made before the request.
fn show(caller: SignedIn<Text>, request: Request, mission: Str) -> Response {
  wanted = database.read(request, state => {
    _ = access.viewer_for(state, caller, mission)
    state.revisions_of(mission).latest
  })

  if not tasks.limit_waits(max_wait, () => wait_for_plan(mission, wanted)) {
    return http.json(202, `{"status":"planning"}`).header("retry-after", "1")
  }

  database.read(request, state => {
    http.json_of(200, view_plan(state, access.viewer_for(state, caller, mission), mission))
  })
}

// Returns false if the wait was cut short.
fn wait_for_plan(mission: Str, revision: Int) -> Bool {
  while database.state().revisions_of(mission).planned < revision {
    news = database.watch(state => state.revisions_of(mission).planned >= revision)
    if not news.key.wait_until(() => news.is_due()) { return false }
  }

  true
}

fn view_plan(state: State, viewer: Viewer, mission: Str) -> PlanView {
  stored = state.plan_of(mission)
  plan = viewer.read(stored)
  downlinks = plan.downlinks.map(downlink => DownlinkView {
    pass: PassView(downlink.pass_id, downlink.window),
    unused_bits: downlink.unused_bits,
    segments: view_segments(state, viewer, mission, downlink.segment_ids),
  })

  leftovers = view_segments(state, viewer, mission, plan.leftover_ids)
  PlanView { computed_at: plan.computed_at, downlinks, leftovers }
}

fn view_segments(state: State, viewer: Viewer, mission: Str, ids: [Text]) -> List<SegmentView> {
  ids.map(id => {
    stored = state.segments.get((mission, id)) else panic("a segment is never removed")
    SegmentView(id, viewer.read(stored))
  })
}
