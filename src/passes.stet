// The routes for ground passes.
import error
import json { Json }
import time
import server/http { Created, Reply, Request, Response, SignedIn }
import server/private_rows { Private }
import server/verbs { Verbs }
import ./access
import ./inputs { NewTime }
import ./paging { Page, PageQuery }
import ./state { database, max_passes, State }
import ./window { LinkRate, Window }

pub fn add_routes(edit router: http.Router<Text>) {
  router.write("POST /missions/:mission/passes", create)
  router.read("GET /missions/:mission/passes", list)
  router.write("DELETE /missions/:mission/passes/:id", cancel)
}

// `capacity_bits` is sent in quotes, since it can be too large for a client's numbers.
pub data PassView {
  id: Text,
  starts_at: Moment,
  ends_at: Moment,
  final_at: Moment,
  setup_seconds: time.Seconds,
  bits_per_second: Int,
  capacity_bits: i128,
  reported_at: Moment?,
}

pub PassView is Json { writes_null = true }

pub fn PassView.new(id: Str, window: Window, reported_at: Moment?) -> PassView {
  PassView {
    id,
    starts_at: window.starts_at,
    ends_at: window.ends_at,
    final_at: window.final_at,
    setup_seconds: window.setup,
    bits_per_second: window.bits_per_second,
    capacity_bits: window.capacity_bits(),
    reported_at,
  }
}

pub spec fn PassView.shows(self, id: Text, window: Window, reported_at: Moment?) -> Bool {
  @id == id
    and @starts_at == window.starts_at
    and @ends_at == window.ends_at
    and @final_at == window.final_at
    and @setup_seconds == window.setup
    and @bits_per_second == window.bits_per_second
    and @capacity_bits == window.capacity_bits()
    and @reported_at == reported_at
}

type SetupSeconds = time.Seconds where it >= 0s, "can't be negative"

data NewPass is Json {
  starts_at: NewTime,
  ends_at: NewTime,
  final_at: NewTime? = none,
  setup_seconds: SetupSeconds,
  bits_per_second: LinkRate,
}

fn NewPass.checked_window(self, now: Moment) -> Window {
  claim succeeds == (now < (@final_at else @starts_at) <= @starts_at < @ends_at)
  claim if succeeds {
    result.final_at == (@final_at else @starts_at) and result.starts_at == @starts_at
  }

  NewPass { starts_at, ends_at, final_at, setup_seconds, bits_per_second } = self
  if ends_at <= starts_at { fail error.bad_request("ends_at must be after starts_at") }
  if final_at is some(given) and (given <= now or given > starts_at) {
    fail error.bad_request("final_at must be in the future, and no later than starts_at")
  }

  if starts_at <= now { fail error.bad_request("starts_at must be in the future") }
  Window {
    starts_at,
    ends_at,
    final_at: final_at else starts_at,
    setup: setup_seconds,
    bits_per_second,
  }
}

fn create(caller: SignedIn<Text>, request: Request, mission: Str, new: NewPass) -> Response {
  database.write(request, caller, (state, tx) => {
    access.permit(state, tx, mission, :schedule_passes)
    window = new.checked_window(tx.now)
    if state.passes.count_under(mission) >= max_passes {
      fail error.conflict(code: "too_many_passes")
    }

    id = tx.new_id()
    state.passes.insert((mission, id), Private(mission, window))
    state.mark_plan_stale(mission)
    Created(PassView(id, window, reported_at: none)).respond()
  })
}

fn list(
  caller: SignedIn<Text>,
  request: Request,
  mission: Str,
  query: PageQuery,
) -> Page<PassView> {
  database.read(request, state => read_page(state, caller, mission, query))
}

pub fn read_page(
  state: State,
  caller: SignedIn<Text>,
  mission: Str,
  query: PageQuery,
) -> Page<PassView> {
  viewer = access.viewer_for(state, caller, mission)
  rows = state.passes.all().under(mission)
  Page.of(rows.page(query.from, query.limit, ((_, id), stored) => {
    PassView(id, viewer.read(stored), state.report_of(viewer.reader, mission, id)?.reported_at)
  }))
}

fn cancel(caller: SignedIn<Text>, request: Request, mission: Str, id: Str) -> Response {
  database.write(request, caller, (state, tx) => {
    access.permit(state, tx, mission, :schedule_passes)
    if not state.passes.has((mission, id)) { fail error.not_found() }
    if state.reports.has((mission, id)) { fail error.conflict(code: "pass_reported") }
    state.passes.remove((mission, id))
    state.mark_plan_stale(mission)
    http.empty(204)
  })
}
