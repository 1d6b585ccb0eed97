// Recomputes plans in the background. The work queue is only in memory, so what has to be done is
// read from the store, where each change to a mission leaves its plan marked as stale.
import cores
import error
import logging
import runtime
import tasks
import server/http
import server/rules
import server/saved_state { Operator }
import server/work_queue
import ./access
import ./state { database, SavedPlan, State }
import ./stored_plan

const worker_count = 4
pub const max_missions_in_line = 1_000

// These pauses follow each job. The first lets a burst of uploads share one plan.
const pause_after_success = 100ms
const pause_after_failure = 2s

// A save wakes the search for stale plans at once. This is for a mission whose task was stopped.
const recheck_interval = 10s

// A job is a mission's id.
shared port PlanJobs = work_queue.Queue<Text, ()>

// The missions that have a task looking after them. A mission never has two, because each of its
// plans builds on the one before.
shared port InHand = Missions { all, add, remove }

type Missions { ids: Set<Text> = Set() }

fn Missions.all(self) -> Set<Text> { @ids }
fn Missions.add(edit self, id: Str) { @ids.add(id) }
fn Missions.remove(edit self, id: Str) { _ = @ids.swap_remove(id) }

// A task's hold on a mission, which ends even if the task is stopped, as for lack of memory.
unique type Hold { mission: Text } cleanup InHand.remove(mission)

pub fn start(
  edit router: http.Router<Text>,
  job: concurrent fn(Operator, Str) fails error.Error,
  line_size: Size,
) {
  from job

  database.background(edit router, operator => {
    with PlanJobs = work_queue.new(line_size, reserve: 0), InHand = Missions {} {
      _ = tasks.all(
        () => tasks.workers(max_tasks: line_size, next_stale_mission, look_after),
        () => tasks.each_index(worker_count, _ => {
          work_queue.worker(PlanJobs, mission => job(operator, mission))
        }),
      )
    }
  })
}

// Waits until a mission has a stale plan and isn't in hand, and then takes it in hand.
fn next_stale_mission() -> tasks.Next<Hold> {
  loop {
    in_hand = InHand.all()
    if first_stale(database.state(), in_hand) is some(mission) {
      InHand.add(mission)
      return :ok(Hold { mission })
    }

    news = database.watch(state => first_stale(state, in_hand) is not none)
    _ = news.key.wait_until(recheck_interval, () => news.is_due())
    if tasks.is_canceled() { return :done }
  }
}

fn first_stale(state: State, in_hand: Set<Text>) -> Text? {
  for row in state.revisions.all_by(it => it.stale) {
    if not in_hand.has(row.key()) { return row.key() }
  }

  none
}

// Queues one job after another, each at the back of the line, until the plan is up to date.
fn look_after(take hold: Hold) {
  mission = hold.mission
  runtime.set_tenant(tenant_number(mission))
  while database.state().revisions_of(mission).is_stale() {
    var pause = pause_after_success
    work_queue.call(PlanJobs, copy mission) catch e {
      if tasks.is_canceled() { return }
      logging.warn("planning will be tried again", [("mission", "{mission}"), ("reason", "{e}")])
      pause = pause_after_failure
    }

    if tasks.sleep(pause) is not :woke { return }
  }
}

// The queue knows a tenant by a number, which this takes from the random end of the mission's id.
fn tenant_number(mission: Str) -> Int {
  Int(mission.last_bytes(15).parse_digits(16) else panic("an id is made of hex digits"))
}

// The job. It saves its plan even if the mission has changed meanwhile, so that a steady stream of
// uploads can't keep every plan from being saved.
pub fn replan(operator: Operator, mission: Str) {
  // What it saves is just what was computed, for the same mission.
  claim before State.save_plan(_, saved_for, plan) {
    saved_for == mission and stored_plan.compute_plan(_, _, mission, _) returned plan
  }

  save(mission, compute(operator, mission))
}

fn compute(operator: Operator, mission: Str) -> SavedPlan {
  snapshot = database.state()
  now = Clock.now()
  viewer = access.viewer_for_planning(operator, mission)
  cores.compute(() => stored_plan.compute_plan(snapshot, viewer, mission, now))
    else fail error.unavailable("planning was interrupted")
}

// If a pass has begun meanwhile and its list would change, `State.rules` refuses this, and the job
// is tried again.
fn save(mission: Str, plan: SavedPlan) {
  database.change(rules.no_caller(), (state, _) => state.save_plan(mission, plan))
}
