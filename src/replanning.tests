import json
import sim
import system
import server/saved_state
import server/scenarios { checkpoint, move_clock, set_disk_fault, wait }
import ./main
import ./scenes {
  add_pass, add_sized, enter, final_summary, found_mission, moment_at, short_pass, send_priority,
  send_report, set_clock, sign_up, summary, with_other_server,
}
import ./state { store_options }

with scenarios

// A scene's jobs take no time, so this one waits where a large mission's would be computing.
fn replan_slowly(operator: Operator, mission: Str) {
  plan = compute(operator, mission)
  _ = tasks.sleep(4s)
  save(operator, mission, plan)
}

fn slow_server() {
  with saved_state.Store = database.open(store_options) {
    main.serve("127.0.0.1", scenarios.port, replan_slowly)
  }
}

test "a list that becomes final while a plan is being computed is kept" {
  with_other_server(slow_server, () => {
    lead = sign_up("ann")
    mission = found_mission(lead)
    _ = add_pass(lead, mission, hour: each(10, 11), bytes: 100, final_hour: 10)
    _ = add_pass(lead, mission, hour: 12, bytes: 100)
    _ = add_sized(lead, mission, "a", priority: 1, bytes: 60)
    expect summary(lead, mission) == "[a] [] left:"

    // The job puts this in the first pass, in place of the other.
    since = checkpoint()
    _ = add_sized(lead, mission, "b", priority: 9, bytes: 70)
    wait(1s)
    is_final = each(true, false)
    if is_final { move_clock(1h) }

    expect summary(lead, mission) == if is_final { "[a] [b] left:" } else { "[b] [a] left:" }
    expect since.was_logged("planning will be tried again") == is_final
  })
}

test "the final lists are given while more keep becoming final and holding up the plan" {
  with_other_server(slow_server, () => {
    lead = sign_up("ann")
    mission = found_mission(lead)
    _ = add_pass(lead, mission, hour: 10, bytes: 10)
    _ = add_sized(lead, mission, "a", priority: 1, bytes: 10)
    for i in 0..20 {
      final_at = moment_at("10:00") + 1s + 3s * i
      _ = enter(lead, mission, short_pass("12:00").replace("}", ",\"final_at\":\"{final_at}\"}"))
    }

    expect summary(lead, mission).starts_with("[a] [] ")
    set_clock("10:00")

    // Each job puts this in the next list that's open, which is final before the job ends.
    _ = add_sized(lead, mission, "b", priority: 1, bytes: 10)
    expect final_summary(lead.get("{mission}/plan")) == "[a]" + " []".repeat(7)
  })
}

test "a plan isn't shown if the clock was set back while it was being computed" {
  with_other_server(slow_server, () => {
    lead = sign_up("ann")
    mission = found_mission(lead)
    _ = add_pass(lead, mission, hour: 10, bytes: 100)
    expect summary(lead, mission) == "[] left:"

    set_clock("11:00")
    _ = add_sized(lead, mission, "a", priority: 1, bytes: 60)
    (lists, _) = tasks.all(
      () => summary(lead, mission),
      () => {
        wait(1s)
        set_clock("09:01")
      },
    )

    expect lists == "[a] left:"
  })
}

test "a change that's made while a plan is being computed isn't taken to be covered by it" {
  with_other_server(slow_server, () => {
    lead = sign_up("ann")
    mission = found_mission(lead)
    pass = add_pass(lead, mission, 10, 100)
    wait(1s)
    _ = add_sized(lead, mission, "a", priority: 1, bytes: 60)
    expect summary(lead, mission) == "[a] left:"

    _ = add_sized(lead, mission, "b", priority: 2, bytes: 10)
    wait(1s)
    expect lead.delete("{mission}/passes/{pass}").status() == 204
    expect summary(lead, mission) == "left:b,a"
  })
}

test "a priority that's changed while a plan is being computed is in the next, unless it's too late" {
  with_other_server(slow_server, () => {
    lead = sign_up("ann")
    mission = found_mission(lead)
    _ = add_pass(lead, mission, hour: 10, bytes: 100)
    ids = ["a", "b", "c"].map(name => add_sized(lead, mission, name, 1, bytes: 10).text_at("id"))
    expect summary(lead, mission) == "[a,b,c] left:"

    // The job is putting b first.
    expect send_priority(lead, mission, ids[1], 2).status() == 204
    wait(1s)
    expect send_priority(lead, mission, ids[2], 3).status() == 204
    is_final = each(true, false)
    if is_final { set_clock("10:00") }
    expect summary(lead, mission) == if is_final { "[a,b,c] left:" } else { "[c,b,a] left:" }
  })
}

test "a plan that was computed before a report shows neither its time nor its misses" {
  with_other_server(slow_server, () => {
    lead = sign_up("ann")
    mission = found_mission(lead)
    pass = add_pass(lead, mission, hour: 10, bytes: 100)
    _ = add_sized(lead, mission, "a", priority: 1, bytes: 60)
    expect summary(lead, mission) == "[a] left:"

    set_clock("11:00")
    _ = add_sized(lead, mission, "b", priority: 1, bytes: 10)
    (earlier, _) = tasks.all(
      () => lead.get("{mission}/plan"),
      () => {
        wait(1s)
        expect send_report(lead, mission, pass, []).status() == 204
        expect summary(lead, mission) == "[] left:a,b"
      },
    )

    expect earlier.json_at("downlinks.0.pass.reported_at") == "null"
    expect earlier.text_at("downlinks.0.segments.0.name") == "a"
  })
}

test "a plan that would change a pass isn't saved once that's reported, even with the clock set back" {
  with_other_server(slow_server, () => {
    lead = sign_up("ann")
    mission = found_mission(lead)
    a = add_sized(lead, mission, "a", priority: 1, bytes: 60).text_at("id")
    expect summary(lead, mission) == "left:a"
    wait(1s)

    // The job is either giving the pass its first list, or putting b in place of a.
    pass = add_pass(lead, mission, hour: 10, bytes: 100)
    is_planned = each(true, false)
    if is_planned {
      expect summary(lead, mission) == "[a] left:"
      _ = add_sized(lead, mission, "b", priority: 9, bytes: 70)
    }

    since = checkpoint()
    wait(1s)
    set_clock("11:00")
    expect send_report(lead, mission, pass, [a]).status() == if is_planned { 204 } else { 400 }
    if not is_planned { expect send_report(lead, mission, pass, []).status() == 204 }

    set_clock("09:30")
    expect summary(lead, mission) == if is_planned { "[a] left:b" } else { "[] left:a" }
    expect since.was_logged("planning will be tried again")
  })
}

fn server_that_logs_tenants() {
  with saved_state.Store = database.open(store_options) {
    main.serve("127.0.0.1", scenarios.port, (operator, mission) => {
      Log.line("job for {mission} has tenant {runtime.tenant()}")
      replan(operator, mission)
    })
  }
}

test "each mission's jobs run under a tenant of its own" {
  with_other_server(server_that_logs_tenants, () => {
    lead = sign_up("ann")
    missions = List.filled_by(3, _ => found_mission(lead))
    since = checkpoint()
    for name in ["a", "b"] {
      _ = tasks.map(missions, mission => add_sized(lead, mission, name, priority: 1, bytes: 1))
      wait(1s)
    }

    tenants = missions.map(mission => {
      jobs = since.log_lines().filter(
        line => line.contains("job for") and line.contains(mission.trim_prefix("/missions/"))
      )
      expect jobs.size == 2 and jobs[0] == jobs[1]
      jobs[0].cut_last(' ').1?.to_int() else panic("the line ends with a number")
    })

    // The queue takes 0 for no tenant.
    expect Set.of(tenants).size == 3 and not tenants.has(0)
  })
}

// Counts the jobs that have been started.
shared port Attempts = Counter { next }

type Counter { count: Int = 0 }

fn Counter.next(edit self) -> Int {
  @count += 1
  @count
}

fn server_whose_first_job_panics() {
  with saved_state.Store = database.open(store_options), Attempts = Counter {} {
    main.serve("127.0.0.1", scenarios.port, (operator, mission) => {
      if Attempts.next() == 1 { panic("the job is stopped") }
      replan(operator, mission)
    })
  }
}

test "a job that's stopped is tried again" {
  sim.allow_panics(1)
  with_other_server(server_whose_first_job_panics, () => {
    lead = sign_up("ann")
    mission = found_mission(lead)
    since = checkpoint()
    _ = add_sized(lead, mission, "a", priority: 1, bytes: 1)
    expect summary(lead.with_timeout(3s), mission) == "left:a"
    expect since.was_logged("planning will be tried again")
  })
}

// Stops the task that looks after a mission, as it reports a failed job.
type StopAtRetry {}

StopAtRetry is Log {
  fn record(self, record: system.LogRecord) {
    if not record.message.contains("planning will be tried again") { return Log.record(record) }
    Log.line("the task is stopped")
    panic("the task is stopped")
  }

  forward line, is_enabled
}

fn server_whose_first_task_is_stopped() {
  with Log = StopAtRetry {},
      saved_state.Store = database.open(store_options),
      Attempts = Counter {} {
    main.serve("127.0.0.1", scenarios.port, (operator, mission) => {
      if Attempts.next() == 1 { fail error.unavailable("the job failed") }
      replan(operator, mission)
    })
  }
}

test "a mission is planned again after its task is stopped, though nothing more is saved" {
  sim.allow_panics(1)
  with_other_server(server_whose_first_task_is_stopped, () => {
    lead = sign_up("ann")
    mission = found_mission(lead)
    since = checkpoint()
    _ = add_sized(lead, mission, "a", priority: 1, bytes: 1)
    expect summary(lead, mission) == "left:a"
    expect since.was_logged("the task is stopped")
  })
}

fn server_with_a_line_of_two() {
  with saved_state.Store = database.open(store_options) {
    main.serve("127.0.0.1", scenarios.port, replan, line_size: 2)
  }
}

test "a mission gets its plan while the line is full of missions whose uploads never pause" {
  with_other_server(server_with_a_line_of_two, () => {
    lead = sign_up("ann")
    busy = List.filled_by(2, _ => found_mission(lead))
    quiet = found_mission(lead)
    set_disk_fault(:slow(200ms))  // so that each job overlaps several uploads
    _ = tasks.all(
      () => tasks.each_index(200, i => {
        wait(50ms * i)
        expect add_sized(lead, busy[i % 2], "x", priority: 1, bytes: 1).status() == 201
      }),
      () => {
        wait(2s)
        _ = add_sized(lead, quiet, "a", priority: 1, bytes: 1)
        expect summary(lead.with_timeout(3s), quiet) == "left:a"
      },
    )
  })
}

// A busy mission changes during each of its jobs, and a broken one's jobs all fail.
type Habit = quiet | busy | broken
type Habits = List<Habit> where it.size <= 7

// Each mission is named after its habit.
fn replan_by_habit(operator: Operator, mission: Str) {
  stored = database.state().missions.get(mission) else panic("a mission is never removed")
  habit = Habit.from_name(access.viewer_for_planning(operator, mission).read(stored).name)
  if habit == :broken { fail error.unavailable("the job failed") }
  plan = compute(operator, mission)
  if habit == :busy {
    database.change(rules.no_caller(), (state, _) => state.mark_plan_stale(mission))
  }

  save(operator, mission, plan)
}

fn server_with_habits() {
  with saved_state.Store = database.open(store_options) {
    main.serve("127.0.0.1", scenarios.port, replan_by_habit, line_size: 2)
  }
}

test "a mission that can be planned is, whatever older or newer missions do" (habits: Habits) {
  set_time_limit(120s)
  with_other_server(server_with_habits, () => {
    lead = sign_up("ann")
    missions = habits.map(habit => {
      founded = lead.post("/missions", json.object().put("name", habit.name).finish())
      "/missions/{founded.text_at("id")}"
    })

    // By the second upload, every busy or broken mission is wanting one job after another.
    for (name, listed) in [("a", "left:a"), ("b", "left:a,b")] {
      for at, mission in missions {
        _ = add_sized(lead, mission, name, priority: 1, bytes: 1)
        if habits[at] is not :broken { expect summary(lead, mission) == listed }
      }
    }
  })
}

test "a job that keeps failing is tried every 2 s" {
  with_other_server(server_with_habits, () => {
    lead = sign_up("ann")
    mission = "/missions/{lead.post("/missions", `{"name":"broken"}`).text_at("id")}"
    since = checkpoint()
    _ = add_sized(lead, mission, "a", priority: 1, bytes: 1)
    wait(5s)
    expect since.log_lines().count(line => line.contains("planning will be tried again")) == 3
  })
}
