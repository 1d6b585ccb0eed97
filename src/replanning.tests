// Planning in the background, with jobs that are slow or that fail, and missions that take turns.
import json
import runtime
import sim
import system
import tasks
import server/saved_state
import server/scenarios { checkpoint, move_clock, set_disk_fault, wait }
import ./main
import ./scenes { moment_at, set_clock, sign_up, with_other_server }
import ./state { store_options }
import ./story { final_lists_in, pass_at, PassRequest, Story }
import ./turns { max_missions_in_line }

with scenarios

// What a test's server runs in place of `replan`.
type Job = usual | slow | logs_tenant | first_panics | first_stops_its_task | by_habit

fn with_job(job: Job, line_size: Size = max_missions_in_line, scene: fn()) {
  with_other_server(() => {
    with Log = StopAtRetry { is_on: job is :first_stops_its_task },
        saved_state.Store = database.open(store_options),
        Attempts = Counter {} {
      main.serve(
        "127.0.0.1",
        scenarios.port,
        (operator, mission) => job.run(operator, mission),
        line_size,
      )
    }
  }, scene)
}

// A busy mission changes during each of its jobs, and a broken one's jobs all fail.
type Habit = quiet | busy | broken

fn Job.run(self, operator: Operator, mission: Str) {
  plan = compute(operator, mission)
  match self {
    :usual => {}

    // A scene's jobs take no time, so this one waits where a large mission's would be computing.
    :slow => _ = tasks.sleep(4s)
    :logs_tenant => Log.line("job for {mission} has tenant {runtime.tenant()}")
    :first_panics => if Attempts.next() == 1 { panic("the job is stopped") }
    :first_stops_its_task => if Attempts.next() == 1 { fail error.unavailable("the job failed") }
    :by_habit => match habit_of(operator, mission) {
      :quiet => {}
      :busy => database.change(rules.no_caller(), (state, _) => state.mark_plan_stale(mission))
      :broken => fail error.unavailable("the job failed")
    }
  }

  save(operator, mission, plan)
}

fn habit_of(operator: Operator, mission: Str) -> Habit {
  stored = database.state().missions.get(mission) else panic("a mission is never removed")
  Habit.from_name(access.viewer_for_planning(operator, mission).read(stored).name)
    else panic("the mission is named after its habit")
}

// Counts the jobs that have been started.
shared port Attempts = Counter { next }

type Counter { count: Int = 0 }

fn Counter.next(edit self) -> Int {
  @count += 1
  @count
}

// Stops the task that looks after a mission, as it reports a failed job.
type StopAtRetry { is_on: Bool }

StopAtRetry is Log {
  fn record(self, record: system.LogRecord) {
    is_retry = record.message.contains("planning will be tried again")
    if not (@is_on and is_retry) { return Log.record(record) }
    Log.line("the task is stopped")
    panic("the task is stopped")
  }

  forward line, is_enabled
}

test "a list that becomes final while a plan is being computed is kept" {
  with_job(:slow, () => {
    var story = Story(sign_up("ann"))
    story.enter("A", pass_at(each("10:00", "11:00"), final: "10:00", bytes: 100))
    story.enter("B", pass_at("12:00", bytes: 100))
    story.upload("a", bytes: 60)
    expect story.lists() == "[a] [] left:"

    // The job puts this in the first pass, in place of the other.
    since = checkpoint()
    story.upload("b", priority: 9, bytes: 70)
    wait(1s)
    is_final = each(true, false)
    if is_final { move_clock(1h) }

    expect story.lists() == if is_final { "[a] [b] left:" } else { "[b] [a] left:" }
    expect since.was_logged("planning will be tried again") == is_final
  })
}

test "the final lists are given while more keep becoming final and holding up the plan" {
  with_job(:slow, () => {
    var story = Story(sign_up("ann"))
    story.enter("A", pass_at("10:00", bytes: 10))
    story.upload("a", bytes: 10)
    for i in 0..20 {
      final_at = json.encode_raw(moment_at("10:00") + 1s + 3s * i)
      story.enter("B{i}", PassRequest { ..pass_at("12:00"), final_at })
    }

    expect story.lists().starts_with("[a] [] ")
    set_clock("10:00")

    // Each job puts this in the next list that's open, which is final before the job ends.
    story.upload("b", bytes: 10)
    expect final_lists_in(story.plan()) == "[a]" + " []".repeat(7)
  })
}

test "a plan isn't shown if the clock was set back while it was being computed" {
  with_job(:slow, () => {
    var story = Story(sign_up("ann"))
    story.enter("A", pass_at("10:00", bytes: 100))
    expect story.lists() == "[] left:"

    set_clock("11:00")
    story.upload("a", bytes: 60)
    (lists, _) = tasks.all(
      () => story.lists(),
      () => {
        wait(1s)
        set_clock("09:01")
      },
    )

    expect lists == "[a] left:"
  })
}

test "a change that's made while a plan is being computed isn't taken to be covered by it" {
  with_job(:slow, () => {
    var story = Story(sign_up("ann"))
    story.enter("A", pass_at("10:00", bytes: 100))
    wait(1s)
    story.upload("a", bytes: 60)
    expect story.lists() == "[a] left:"

    story.upload("b", priority: 2, bytes: 10)
    wait(1s)
    expect story.cancel("A").status() == 204
    expect story.lists() == "left:b,a"
  })
}

test "a priority that's changed while a plan is being computed is in the next, unless it's too late" {
  with_job(:slow, () => {
    var story = Story(sign_up("ann"))
    story.enter("A", pass_at("10:00", bytes: 100))
    for name in ["a", "b", "c"] { story.upload(name, bytes: 10) }
    expect story.lists() == "[a,b,c] left:"

    // The job is putting b first.
    expect story.set_priority("b", 2).status() == 204
    wait(1s)
    expect story.set_priority("c", 3).status() == 204
    is_final = each(true, false)
    if is_final { set_clock("10:00") }
    expect story.lists() == if is_final { "[a,b,c] left:" } else { "[c,b,a] left:" }
  })
}

test "a plan that was computed before a report shows neither its time nor its misses" {
  with_job(:slow, () => {
    var story = Story(sign_up("ann"))
    story.enter("A", pass_at("10:00", bytes: 100))
    story.upload("a", bytes: 60)
    expect story.lists() == "[a] left:"

    set_clock("11:00")
    story.upload("b", bytes: 10)
    (earlier, _) = tasks.all(
      () => story.plan(),
      () => {
        wait(1s)
        expect story.report("A", "").status() == 204
        expect story.lists() == "[] left:a,b"
      },
    )

    expect earlier.json_at("downlinks.0.pass.reported_at") == "null"
    expect earlier.text_at("downlinks.0.segments.0.name") == "a"
  })
}

test "a plan that would change a pass isn't saved once that's reported, even with the clock set back" {
  with_job(:slow, () => {
    var story = Story(sign_up("ann"))
    story.upload("a", bytes: 60)
    expect story.lists() == "left:a"
    wait(1s)

    // The job is either giving the pass its first list, or putting b in place of a.
    story.enter("A", pass_at("10:00", bytes: 100))
    is_planned = each(true, false)
    if is_planned {
      expect story.lists() == "[a] left:"
      story.upload("b", priority: 9, bytes: 70)
    }

    since = checkpoint()
    wait(1s)
    set_clock("11:00")
    expect story.report("A", "a").status() == if is_planned { 204 } else { 400 }
    if not is_planned { expect story.report("A", "").status() == 204 }

    set_clock("09:30")
    expect story.lists() == if is_planned { "[a] left:b" } else { "[] left:a" }
    expect since.was_logged("planning will be tried again")
  })
}

test "each mission's jobs run under a tenant of its own" {
  with_job(:logs_tenant, () => {
    lead = sign_up("ann")
    stories = List.filled_by(3, _ => Story(lead))
    since = checkpoint()
    for name in ["a", "b"] {
      _ = tasks.map(stories, story => story.send_segment(name, bytes: 1))
      wait(1s)
    }

    tenants = stories.map(story => {
      jobs = since.log_lines().filter(
        line => line.contains("job for") and line.contains(story.mission.trim_prefix("/missions/"))
      )
      expect jobs.size == 2 and jobs[0] == jobs[1]
      jobs[0].cut_last(' ').1?.to_int() else panic("the line ends with a number")
    })

    // The queue takes 0 for no tenant.
    expect Set.of(tenants).size == 3 and not tenants.has(0)
  })
}

test "a job that's stopped is tried again" {
  sim.allow_panics(1)
  with_job(:first_panics, () => {
    var story = Story(sign_up("ann"))
    since = checkpoint()
    story.upload("a", bytes: 1)
    expect story.by(story.caller.with_timeout(3s)).lists() == "left:a"
    expect since.was_logged("planning will be tried again")
  })
}

test "a mission is planned again after its task is stopped, though nothing more is saved" {
  sim.allow_panics(1)
  with_job(:first_stops_its_task, () => {
    var story = Story(sign_up("ann"))
    since = checkpoint()
    story.upload("a", bytes: 1)
    expect story.lists() == "left:a"
    expect since.was_logged("the task is stopped")
  })
}

test "a mission gets its plan while the line is full of missions whose uploads never pause" {
  with_job(:usual, line_size: 2, () => {
    lead = sign_up("ann")
    busy = List.filled_by(2, _ => Story(lead))
    quiet = Story(lead)
    set_disk_fault(:slow(200ms))  // so that each job overlaps several uploads
    _ = tasks.all(
      () => tasks.each_index(200, i => {
        wait(50ms * i)
        expect busy[i % 2].send_segment("x", bytes: 1).status() == 201
      }),
      () => {
        wait(2s)
        expect quiet.send_segment("a", bytes: 1).status() == 201
        expect quiet.by(lead.with_timeout(3s)).lists() == "left:a"
      },
    )
  })
}

type Habits = List<Habit> where it.size <= 7

test "a mission that can be planned is, whatever older or newer missions do" (habits: Habits) {
  set_time_limit(120s)
  with_job(:by_habit, line_size: 2, () => {
    lead = sign_up("ann")
    stories = habits.map(habit => Story(lead, habit.name))

    // By the second upload, every busy or broken mission is wanting one job after another.
    for (name, listed) in [("a", "left:a"), ("b", "left:a,b")] {
      for at, story in stories {
        expect story.send_segment(name, bytes: 1).status() == 201
        if habits[at] is not :broken { expect story.lists() == listed }
      }
    }
  })
}

test "a job that keeps failing is tried every 2 s" {
  with_job(:by_habit, line_size: 2, () => {
    var story = Story(sign_up("ann"), name: "broken")
    since = checkpoint()
    story.upload("a", bytes: 1)
    wait(5s)
    expect since.log_lines().count(line => line.contains("planning will be tried again")) == 3
  })
}
