// Gives each mission whose plan is stale its turn to be planned. The work queue is only in memory,
// so what has to be done is read from the store.
import error
import logging
import runtime
import tasks
import server/http
import server/saved_state { Operator }
import server/work_queue
import ./state { database, State }

const worker_count = 4
pub const max_missions_in_line = 1_000

// These pauses follow each job. The first lets a burst of uploads share one plan.
const pause_after_success = 100ms
const pause_after_failure = 2s

// A job is a mission's id.
shared port PlanJobs = work_queue.Queue<Text, ()>

// More missions may be stale than fit in the line, so they take turns, of one job each. Every
// mission in a round gets its turn before any gets another.
shared port Turns = Rota { start_round, next, release, in_hand, released }

// A mission never has two turns at once, because each of its plans builds on the one before.
type Rota {
  waiting: Deque<Text> = Deque(),  // the rest of this round
  missions_in_hand: Set<Text> = Set(),
  on_release: tasks.Notify,
}

// A mission's turn, which ends even if its task is stopped, as for lack of memory.
unique type Turn { mission: Text } cleanup Turns.release(mission)

fn Rota.start_round(edit self, take missions: List<Text>) { @waiting = Deque.of(missions) }

fn Rota.next(edit self) -> Turn? {
  mission = try @waiting.pop_front()
  @missions_in_hand.add(mission)
  Turn { mission }
}

fn Rota.release(edit self, mission: Str) {
  _ = @missions_in_hand.swap_remove(mission)
  @on_release.wake_all()
}

fn Rota.in_hand(self) -> Set<Text> { @missions_in_hand }
fn Rota.released(self) -> tasks.Notify { @on_release }

pub fn start(
  edit router: http.Router<Text>,
  job: concurrent fn(Operator, Str) fails error.Error,
  line_size: Size,
) {
  from job

  database.background(edit router, operator => {
    with PlanJobs = work_queue.new(line_size, reserve: 0),
        Turns = Rota { on_release: tasks.Notify.new() } {
      _ = tasks.all(
        () => tasks.workers(max_tasks: line_size, next_turn, take_turn),
        () => tasks.each_index(worker_count, _ => {
          work_queue.worker(PlanJobs, mission => job(operator, mission))
        }),
      )
    }
  })
}

// Each round is of the missions that are stale, and not in hand, as it starts.
fn next_turn() -> tasks.Next<Turn> {
  while not tasks.is_canceled() {
    if Turns.next() is some(turn) { return :ok(turn) }
    in_hand = Turns.in_hand()
    round = stale_missions(database.state(), in_hand)
    if round.is_empty() { wait_for_work(in_hand) } else { Turns.start_round(round) }
  }

  :done
}

fn stale_missions(state: State, in_hand: Set<Text>) -> List<Text> {
  state.revisions.all_by(it => it.stale).keys().filter(mission => not in_hand.has(mission))
}

// Waits until another mission is stale, or until a turn ends, since its mission may still be.
fn wait_for_work(in_hand: Set<Text>) {
  news = database.watch(state => not stale_missions(state, in_hand).is_empty())
  _ = tasks.race(
    () => news.key.wait_until(() => news.is_due()),
    () => Turns.released().wait_until(() => Turns.in_hand().size < in_hand.size),
  )
}

fn take_turn(take turn: Turn) {
  mission = turn.mission
  runtime.set_tenant(tenant_number(mission))
  var pause = pause_after_success
  work_queue.call(PlanJobs, copy mission) catch e {
    if tasks.is_canceled() { return }
    logging.warn("planning will be tried again", [("mission", "{mission}"), ("reason", "{e}")])
    pause = pause_after_failure
  }

  _ = tasks.sleep(pause)
}

// The queue knows a tenant by a number, which this takes from the random end of the mission's id.
fn tenant_number(mission: Str) -> Int {
  Int(mission.last_bytes(15).parse_digits(16) else panic("an id is made of hex digits"))
}
