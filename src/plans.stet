// The route that shows a mission's plan.
import json { Json }
import tasks
import server/http { Request, Response, SignedIn }
import server/saved_state
import server/verbs { Verbs }
import ./access { Viewer }
import ./final_downlinks
import ./passes { PassView }
import ./reopened_lists
import ./segments { SegmentView }
import ./state { database, SavedDownlink, State }
import ./unsettled { Unsettled, UnsettledLists }

const max_wait = 20s

pub fn add_routes(edit router: http.Router<Text>) {
  // The largest plan is tens of megabytes of JSON.
  router.with(http.Options { time_limit: 60s, cpu: 10s }, group => {
    group.read("GET /missions/:mission/plan", show)
  })
}

data DownlinkView is Json { pass: PassView, unused_bits: i128, segments: List<SegmentView> }

data PlanView is Json {
  computed_at: Moment,
  downlinks: List<DownlinkView>,
  leftovers: List<SegmentView>,
}

data WaitingView is Json { status: Text = "planning", final_downlinks: List<DownlinkView> }

fn show(caller: SignedIn<Text>, request: Request, mission: Str) -> Response {
  // The plan covers every change that was made before the request.
  claim before view_plan(_, _, shown) {
    shown == mission and any latest_revision(_, _, asked) returned revision {
      asked == mission and wait_for_plan(mission, revision) returned true
    }
  }

  // Each of its lists that's open by the clock was planned as an open one.
  claim before view_plan(state, _, _) {
    any Clock.now() returned now { plans_open_lists(state, mission, now) }
  }

  // A 202 has the lists that are final by the clock, less those that are unsettled.
  claim before final_downlinks.find(_, _, asked, at, left_out) {
    asked == mission and Clock.now() returned at and Unsettled.lists_of(mission) returned left_out
  }

  if tasks.limit_waits(max_wait, () => state_once_planned(caller, mission)) is some(planned) {
    return saved_state.read(request, planned, state => read_plan(state, caller, mission))
  }

  // The order matters. A plan that's accepted before `now` either still has its lists unsettled, or
  // has been saved by the time that the State is read.
  now = Clock.now()
  unsettled_lists = Unsettled.lists_of(mission)
  database.read(request, state => read_final_lists(state, caller, mission, now, unsettled_lists))
}

// A stale plan may miss a segment or use a canceled pass, and one whose list has reopened may leave
// over a segment that fits, so this waits for one that's neither. Returns none if that's cut short.
fn state_once_planned(caller: SignedIn<Text>, mission: Str) -> Frozen<State>? {
  loop {
    wanted = latest_revision(database.state(), caller, mission)
    if not wait_for_plan(mission, wanted) { return none }
    state = database.state()
    if not has_reopened_list(state, caller, mission, Clock.now()) { return state }

    // The plan is about to be marked as stale.
    if tasks.sleep(reopened_lists.clock_check_interval) is not :woke { return none }
  }
}

pub fn has_reopened_list(state: State, caller: SignedIn<Text>, mission: Str, now: Moment) -> Bool {
  claim if succeeds { result == not plans_open_lists(state, mission, now) }

  viewer = access.viewer_for(state, caller, mission)
  stored = state.plan_of(mission)
  viewer.read(stored).last_final_at() is some(at) and now < at
}

pub fn read_plan(state: State, caller: SignedIn<Text>, mission: Str) -> Response {
  http.json_of(200, view_plan(state, access.viewer_for(state, caller, mission), mission))
}

pub fn read_final_lists(
  state: State,
  caller: SignedIn<Text>,
  mission: Str,
  now: Moment,
  unsettled_lists: UnsettledLists,
) -> Response {
  claim before view_downlinks(_, _, _, shown) { final_downlinks.find(_, _, _, _, _) returned shown }

  viewer = access.viewer_for(state, caller, mission)
  final = final_downlinks.find(state, viewer, mission, now, unsettled_lists)
  view = WaitingView { final_downlinks: view_downlinks(state, viewer, mission, final) }
  http.json_of(202, view).header("retry-after", "1")
}

pub fn latest_revision(state: State, caller: SignedIn<Text>, mission: Str) -> Int {
  claim if succeeds { state.revisions.row(mission)?.latest == result }

  _ = access.viewer_for(state, caller, mission)
  state.revisions_of(mission).latest
}

// Returns false if the wait was cut short.
fn wait_for_plan(mission: Str, revision: Int) -> Bool {
  claim if succeeds and result { is_planned(_, mission, revision) returned true }

  while not is_planned(database.state(), mission, revision) {
    news = database.watch(state => is_planned(state, mission, revision))
    if not news.key.wait_until(() => news.is_due()) { return false }
  }

  true
}

fn is_planned(state: State, mission: Str, revision: Int) -> Bool {
  claim state.revisions.row(mission) is some(revisions)
    and result == (revisions.planned >= revision)

  state.revisions_of(mission).planned >= revision
}

fn view_plan(state: State, viewer: Viewer, mission: Str) -> PlanView {
  // It has the saved plan's passes and lists, in their order, with nothing added or left out.
  claim state.plan(mission) is some(saved)
    and shows_segments(result.leftovers, state, mission, saved.leftover_ids)
    and shows_downlinks(result.downlinks, state, mission, saved.downlinks)

  stored = state.plan_of(mission)
  plan = viewer.read(stored)
  downlinks = view_downlinks(state, viewer, mission, plan.downlinks)
  leftovers = view_segments(state, viewer, mission, plan.leftover_ids)
  PlanView { computed_at: plan.computed_at, downlinks, leftovers }
}

fn view_downlinks(
  state: State,
  viewer: Viewer,
  mission: Str,
  downlinks: [SavedDownlink],
) -> List<DownlinkView> {
  claim shows_downlinks(result, state, mission, downlinks)

  downlinks.map(downlink => DownlinkView {
    pass: PassView(downlink.pass_id, downlink.window, downlink.reported_at),
    unused_bits: downlink.unused_bits,
    segments: view_segments(state, viewer, mission, downlink.segment_ids),
  })
}

fn view_segments(state: State, viewer: Viewer, mission: Str, ids: [Text]) -> List<SegmentView> {
  claim shows_segments(result, state, mission, ids)

  ids.map(id => segments.view(state, viewer, mission, id))
}

// Whether each list that's open at `now` was also open when the plan was computed.
spec fn plans_open_lists(state: State, mission: Str, now: Moment) -> Bool {
  plan = state.plan(mission) else return false
  every downlink in plan.downlinks {
    if downlink.reported_at is none and now < downlink.window.final_at {
      plan.computed_at < downlink.window.final_at
    }
  }
}

spec fn shows_downlinks(
  shown: [DownlinkView],
  state: State,
  mission: Str,
  downlinks: [SavedDownlink],
) -> Bool {
  shown.size == downlinks.size and every at, downlink in downlinks {
    shown[at].pass.shows(downlink.pass_id, downlink.window, downlink.reported_at)
      and shown[at].unused_bits == downlink.unused_bits
      and shows_segments(shown[at].segments, state, mission, downlink.segment_ids)
  }
}

spec fn shows_segments(shown: [SegmentView], state: State, mission: Str, ids: [Text]) -> Bool {
  shown.size == ids.size and every at, id in ids { shown[at].shows(state, mission, id) }
}
