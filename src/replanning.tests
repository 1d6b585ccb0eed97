import server/saved_state
import server/scenarios { checkpoint, move_clock, wait }
import ./main
import ./scenes { add_pass, add_sized, found_mission, sign_up, summary, with_other_server }
import ./state { store_options }

with scenarios

// A scene's jobs take no time, so this one waits where a large mission's would be computing.
fn replan_slowly(operator: Operator, mission: Str) {
  plan = compute(operator, mission)
  _ = tasks.sleep(4s)
  save(mission, plan)
}

fn slow_server() {
  with saved_state.Store = database.open(store_options) {
    main.serve("127.0.0.1", scenarios.port, replan_slowly)
  }
}

test "a pass that begins while a plan is being computed keeps its list" {
  with_other_server(slow_server, () => {
    lead = sign_up("ann")
    mission = found_mission(lead)
    _ = (add_pass(lead, mission, 10, 100), add_pass(lead, mission, 12, 100))
    _ = add_sized(lead, mission, "a", priority: 1, bytes: 60)
    expect summary(lead, mission) == "[a] [] left:"

    // The job puts this in the first pass, in place of the other.
    since = checkpoint()
    _ = add_sized(lead, mission, "b", priority: 9, bytes: 70)
    wait(1s)
    has_begun = each(true, false)
    if has_begun { move_clock(1h) }

    expect summary(lead, mission) == if has_begun { "[a] [b] left:" } else { "[b] [a] left:" }
    expect since.was_logged("planning will be tried again") == has_begun
  })
}

test "a change that's made while a plan is being computed isn't taken to be covered by it" {
  with_other_server(slow_server, () => {
    lead = sign_up("ann")
    mission = found_mission(lead)
    pass = add_pass(lead, mission, 10, 100)
    wait(1s)
    _ = add_sized(lead, mission, "a", priority: 1, bytes: 60)
    expect summary(lead, mission) == "[a] left:"

    _ = add_sized(lead, mission, "b", priority: 2, bytes: 10)
    wait(1s)
    expect lead.delete("{mission}/passes/{pass}").status() == 204
    expect summary(lead, mission) == "left:b,a"
  })
}
