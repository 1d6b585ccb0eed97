// Recomputes plans in the background. The work queue is only in memory, so what has to be done is
// read from the store, where each change to a mission leaves its plan marked as stale.
import cores
import error
import logging
import runtime
import tasks
import server/http
import server/rules
import server/saved_state { Operator }
import server/work_queue
import ./access
import ./plan_checks
import ./state { database, SavedPlan, State }
import ./stored_plan
import ./unsettled { Unsettled }

const worker_count = 4
pub const max_missions_in_line = 1_000

// These pauses follow each job. The first lets a burst of uploads share one plan.
const pause_after_success = 100ms
const pause_after_failure = 2s

// Nothing says when the clock is set back, so it's read this often.
pub const clock_check_interval = 250ms

// A job is a mission's id.
shared port PlanJobs = work_queue.Queue<Text, ()>

// More missions may be stale than fit in the line, so they take turns, of one job each. Every
// mission in a round gets its turn before any gets another.
shared port Turns = Rota { start_round, next, release, in_hand, released }

// A mission never has two turns at once, because each of its plans builds on the one before.
type Rota {
  waiting: Deque<Text> = Deque(),  // the rest of this round
  missions_in_hand: Set<Text> = Set(),
  on_release: tasks.Notify,
}

// A mission's turn, which ends even if its task is stopped, as for lack of memory.
unique type Turn { mission: Text } cleanup Turns.release(mission)

fn Rota.start_round(edit self, take missions: List<Text>) { @waiting = Deque.of(missions) }

fn Rota.next(edit self) -> Turn? {
  mission = try @waiting.pop_front()
  @missions_in_hand.add(mission)
  Turn { mission }
}

fn Rota.release(edit self, mission: Str) {
  _ = @missions_in_hand.swap_remove(mission)
  @on_release.wake_all()
}

fn Rota.in_hand(self) -> Set<Text> { @missions_in_hand }
fn Rota.released(self) -> tasks.Notify { @on_release }

pub fn start(
  edit router: http.Router<Text>,
  job: concurrent fn(Operator, Str) fails error.Error,
  line_size: Size,
) {
  from job

  router.background(watch_clock)
  database.background(edit router, operator => {
    with PlanJobs = work_queue.new(line_size, reserve: 0),
        Turns = Rota { on_release: tasks.Notify.new() } {
      _ = tasks.all(
        () => tasks.workers(max_tasks: line_size, next_turn, take_turn),
        () => tasks.each_index(worker_count, _ => {
          work_queue.worker(PlanJobs, mission => job(operator, mission))
        }),
      )
    }
  })
}

// Marks a plan as stale once the clock has reopened one of its lists. This goes by the saved plans,
// so it also finds those of a clock that was set back while the server was stopped.
fn watch_clock() {
  while tasks.sleep(clock_check_interval) is :woke {
    missions = reopened_missions(database.state(), Clock.now()).first_items(max_missions_in_line)
    if missions.is_empty() { continue }
    database.change(rules.no_caller(), (state, _) => {
      for mission in missions { state.mark_plan_stale(mission) }
    }) catch e {
      if tasks.is_canceled() { return }
      logging.warn("reopened lists will be looked for again", [("reason", "{e}")])
      _ = tasks.sleep(pause_after_failure)
    }
  }
}

fn reopened_missions(state: State, now: Moment) -> List<Text> {
  reopened = state.plans.all_by(it => it.last_final_at).after(now).keys()
  reopened.filter(mission => not state.revisions_of(mission).is_stale())
}

// Each round is of the missions that are stale, and not in hand, as it starts.
fn next_turn() -> tasks.Next<Turn> {
  while not tasks.is_canceled() {
    if Turns.next() is some(turn) { return :ok(turn) }
    in_hand = Turns.in_hand()
    round = stale_missions(database.state(), in_hand)
    if round.is_empty() { wait_for_work(in_hand) } else { Turns.start_round(round) }
  }

  :done
}

fn stale_missions(state: State, in_hand: Set<Text>) -> List<Text> {
  state.revisions.all_by(it => it.stale).keys().filter(mission => not in_hand.has(mission))
}

// Waits until another mission is stale, or until a turn ends, since its mission may still be.
fn wait_for_work(in_hand: Set<Text>) {
  news = database.watch(state => not stale_missions(state, in_hand).is_empty())
  _ = tasks.race(
    () => news.key.wait_until(() => news.is_due()),
    () => Turns.released().wait_until(() => Turns.in_hand().size < in_hand.size),
  )
}

fn take_turn(take turn: Turn) {
  mission = turn.mission
  runtime.set_tenant(tenant_number(mission))
  var pause = pause_after_success
  work_queue.call(PlanJobs, copy mission) catch e {
    if tasks.is_canceled() { return }
    logging.warn("planning will be tried again", [("mission", "{mission}"), ("reason", "{e}")])
    pause = pause_after_failure
  }

  _ = tasks.sleep(pause)
}

// The queue knows a tenant by a number, which this takes from the random end of the mission's id.
fn tenant_number(mission: Str) -> Int {
  Int(mission.last_bytes(15).parse_digits(16) else panic("an id is made of hex digits"))
}

// The job. It saves its plan even if the mission has changed meanwhile, so that a steady stream of
// uploads can't keep every plan from being saved.
pub fn replan(operator: Operator, mission: Str) {
  // What it saves is just what was computed, for the same mission and at the clock's time.
  claim before State.save_plan(_, saved_for, plan) {
    saved_for == mission
      and any Clock.now() returned now {
        stored_plan.compute_plan(_, _, mission, now) returned plan
      }
  }

  // The lists that it changes are first marked as unsettled.
  claim before State.save_plan(_, _, plan) {
    any unsettled.changed_lists(_, compared) returned changed {
      identical(compared, plan) and Unsettled.add(mission, plan.revision, changed) called
    }
  }

  save(operator, mission, compute(operator, mission))
}

fn compute(operator: Operator, mission: Str) -> SavedPlan {
  snapshot = database.state()
  now = Clock.now()
  viewer = access.viewer_for_planning(operator, mission)
  cores.compute(() => stored_plan.compute_plan(snapshot, viewer, mission, now))
    else fail error.unavailable("planning was interrupted")
}

// If a list that would change has become final meanwhile, this fails, and the job is tried again.
fn save(operator: Operator, mission: Str, plan: SavedPlan) {
  viewer = access.viewer_for_planning(operator, mission)
  saved = database.state().plan_of(mission)
  changed = unsettled.changed_lists(viewer.read(saved), plan)
  earlier = Unsettled.of(mission)
  began_at = Unsettled.add(mission, plan.revision, changed)
  database.change(rules.no_caller(), (state, tx) => {
    previous = state.plan_of(mission)
    now = max(tx.now, began_at)
    if not plan_checks.may_replace(state, viewer.reader, viewer.read(previous), plan, now) {
      fail error.conflict("a list became final while it was being planned")
    }

    state.save_plan(mission, plan)
  }) catch e {
    // Otherwise, as after a failed sync, a restart may yet find this plan on the disk.
    if e.had_no_effect() { Unsettled.restore(mission, earlier) }
    fail e
  }

  Unsettled.clear(mission)
}
