// Setting the clock back to before a list's `final_at` reopens it.
import server/scenarios { kill, move_clock, set_disk_fault, start, wait }
import ./scenes { moment_at, set_clock, sign_up, with_server }
import ./story { final_lists_in, pass_at, Story }

with scenarios

// Its one pass, at 10:00, was planned empty with the clock at 11:00.
fn planned_by_a_fast_clock() -> Story {
  var story = Story(sign_up("ann"))
  story.enter("A", pass_at("10:00"))
  expect story.lists() == "[] left:"
  set_clock("11:00")
  story.upload("a")
  expect story.lists() == "[] left:a"
  story
}

test "a reopened list is planned afresh before a plan is shown" {
  with_server(() => {
    story = planned_by_a_fast_clock()
    set_clock("09:01")
    expect story.lists() == "[a] left:"
  })
}

test "a reopened list is planned within a minute though nobody asks, even after a stop" {
  with_server(() => {
    story = planned_by_a_fast_clock()
    is_stopped = each(false, true)
    if is_stopped { kill() }
    set_clock("09:01")
    if is_stopped { start([]) }

    wait(1m)
    set_clock("10:00")
    expect story.lists() == "[a] left:"
  })
}

test "a reported list stays as it is while another is planned afresh" {
  with_server(() => {
    var story = Story(sign_up("ann"))
    story.enter("A", pass_at("10:00"))
    story.enter("B", pass_at("12:00"))
    story.upload("a")
    expect story.lists() == "[a] [] left:"
    set_clock("13:00")
    expect story.report("A", "a").status() == 204
    story.upload("b", priority: 9)
    expect story.lists() == "[a] [] left:b"

    set_clock("09:30")
    expect story.lists() == "[a] [b] left:"
  })
}

test "a later pass's list stays final while an earlier pass's is reopened" {
  with_server(() => {
    var story = Story(sign_up("ann"))
    story.enter("A", pass_at("14:00", final: "09:30"))
    story.upload("a")
    expect story.lists() == "[a] left:"
    set_clock("09:40")
    story.enter("B", pass_at("12:00"))
    set_clock("13:00")
    story.upload("b", priority: 9)
    expect story.lists() == "[] [a] left:b"

    set_clock("10:00")
    expect story.lists() == "[b] [a] left:"
  })
}

test "a plan whose list has reopened isn't shown while the disk is too full to plan it" {
  with_server(() => {
    story = planned_by_a_fast_clock()
    set_disk_fault(:full)
    set_clock("09:01")
    expect final_lists_in(story.plan()) == ""

    set_disk_fault(:ok)
    expect story.lists() == "[a] left:"
  })
}

test "those who ask at once around final_at get the same list, though its plan is slow to save" {
  with_server(() => {
    story = planned_by_a_fast_clock()
    wait(1s)
    set_clock("10:00")
    move_clock(-8s)
    set_disk_fault(:slow(6s))
    lists = tasks.map_index(4, i => {
      wait(3s * i)
      story.lists()
    })

    expect lists.all(list => list == "[a] left:")
  })
}

type Seconds = Int where 1 <= it <= 130

test "however far the clock is set back, no plan leaves over a segment that could still join" (
  fast_by: Seconds,
  time_left: Seconds,
  is_stopped: Bool,
  is_asked: Bool,
) {
  set_time_limit(120s)
  with_server(() => {
    var story = Story(sign_up("ann"))
    story.enter("A", pass_at("10:00", bytes: 300))
    expect story.lists() == "[] left:"
    set_clock("10:00")
    move_clock(1s * (fast_by - 1))
    story.upload("a")
    expect story.lists() == "[] left:a"

    if is_stopped { kill() }
    set_clock("10:00")
    move_clock(-1s * time_left)
    if is_stopped { start([]) }

    if is_asked {
      var plan = story.plan()
      for _ in 0..3 {
        if plan.status() == 202 { plan = story.plan() }
      }

      expect plan.int_at("leftovers.size") == 0 or Clock.now() >= moment_at("10:00")
    } else {
      wait(1s * min(time_left, 60))
    }

    // Only a list that was at most a minute from its final_at may have stayed final.
    if Clock.now() < moment_at("10:00") { set_clock("10:00") }
    lists = story.lists()
    expect lists == "[a] left:" or (time_left <= 60 and lists == "[] left:a")
  })
}
