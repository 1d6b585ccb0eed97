// Setting the clock back to before a list's `final_at` reopens it.
import server/scenarios { kill, start, wait }
import ./scenes { set_clock, sign_up, with_server }
import ./story { Story }

with scenarios

// Its one pass, at 10:00, was planned empty with the clock at 11:00.
fn planned_by_a_fast_clock() -> Story {
  var story = Story(sign_up("ann"))
  story.enter("A", "10:00", room: 2)
  set_clock("11:00")
  story.upload("a")
  expect story.lists() == "[] left:a"
  story
}

test "a reopened list is planned afresh before a plan is shown" {
  with_server(() => {
    story = planned_by_a_fast_clock()
    set_clock("09:01")
    expect story.lists() == "[a] left:"
  })
}

test "a reopened list is planned within a minute though nobody asks, even after a stop" {
  with_server(() => {
    story = planned_by_a_fast_clock()
    is_stopped = each(false, true)
    if is_stopped { kill() }
    set_clock("09:01")
    if is_stopped { start([]) }

    wait(1m)
    set_clock("10:00")
    expect story.lists() == "[a] left:"
  })
}

test "a reported list stays as it is while another is planned afresh" {
  with_server(() => {
    var story = Story(sign_up("ann"))
    story.enter("A", "10:00", room: 2)
    story.enter("B", "12:00", room: 2)
    story.upload("a")
    set_clock("13:00")
    expect story.report("A", "a").status() == 204
    story.upload("b", lowest: 9)
    expect story.lists() == "[a] [] left:b"

    set_clock("09:30")
    expect story.lists() == "[a] [b] left:"
  })
}
