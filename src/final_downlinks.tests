// The final lists that come with a 202, while the plan isn't ready. A mission isn't planned again
// for a moment after each plan, so a change that follows one at once is still waiting for its own.
import tasks
import server/scenarios { kill, move_clock, power_loss, set_disk_fault, start, wait }
import ./scenes { set_clock, sign_up, with_server }
import ./story { final_lists_in, pass_at, Story }

with scenarios

test "the crew gets a final list while the disk is too full to plan" {
  with_server(() => {
    var story = Story(sign_up("ann"))
    (operator, outsider) = (story.hire("bo", "operator"), story.by(sign_up("eve")))
    story.enter("A", pass_at("12:00", final: "10:00"))
    story.enter("B", pass_at("14:00"))
    story.upload_ranked("a b", lowest: 2)
    expect story.lists() == "[a,b] [] left:"
    set_clock("10:30")
    story.upload("c")
    expect story.lists() == "[a,b] [c] left:"
    planned = story.plan()

    expect story.set_priority("c", 9).status() == 204
    set_disk_fault(:full)
    asked_at = Clock.now()
    waiting = operator.plan()
    expect Clock.now() - asked_at >= 20s and waiting.header("retry-after") == "1"
    expect final_lists_in(waiting) == "[a,b]"
    expect waiting.json_at("final_downlinks.0") == planned.json_at("downlinks.0")
    expect waiting.text_at("final_downlinks.0.unused_bits") == "0"
    expect outsider.plan().status() == 404

    set_disk_fault(:ok)
    expect story.lists() == "[a,b] [c] left:"
    expect not story.plan().contains("final_downlinks")
  })
}

test "the final lists come in the plan's order, with the priorities that are stored now" {
  with_server(() => {
    var story = Story(sign_up("ann"))
    story.enter("A", pass_at("14:00", final: "09:30"))
    story.enter("B", pass_at("12:00", final: "10:00"))
    story.enter("C", pass_at("12:00", final: "09:45"))
    for name in "a b c d e f".words() { story.upload(name) }
    expect story.lists() == "[a,b] [c,d] [e,f] left:"
    set_clock("10:30")
    story.upload("g")
    expect story.lists() == "[a,b] [c,d] [e,f] left:g"

    expect story.set_priority("b", 9).status() == 204
    set_disk_fault(:full)
    waiting = story.plan()
    expect final_lists_in(waiting) == "[a,b] [c,d] [e,f]"
    for i, pass in ["B", "C", "A"] {
      expect waiting.text_at("final_downlinks.{i}.pass.id") == story.id(pass)
    }

    expect waiting.int_at("final_downlinks.0.segments.1.priority") == 9
    set_disk_fault(:ok)
    expect story.plan().json_at("downlinks") == waiting.json_at("final_downlinks")
  })
}

test "a pass that's reported, canceled or still open isn't among the final lists" {
  with_server(() => {
    var story = Story(sign_up("ann"))
    for (name, starts) in [("A", "10:00"), ("B", "11:00"), ("C", "12:00"), ("D", "14:00")] {
      story.enter(name, pass_at(starts, bytes: 100))
    }

    story.upload_ranked("a b c d")
    expect story.lists() == "[a] [b] [c] [d] left:"
    set_clock("12:30")
    expect story.report("A", "a").status() == 204
    expect story.lists() == "[a] [b] [c] [d] left:"

    expect story.cancel("B").status() == 204
    set_disk_fault(:full)
    waiting = story.plan()
    expect final_lists_in(waiting) == "[c]"
    expect waiting.text_at("final_downlinks.0.pass.id") == story.id("C")

    set_disk_fault(:ok)
    expect story.lists() == "[a] [c] [b] left:d"
  })
}

test "a pass that's in no plan by its final_at has an empty final list" {
  with_server(() => {
    var story = Story(sign_up("ann"))
    story.upload("a")
    expect story.lists() == "left:a"
    story.enter("A", pass_at("10:00"))
    set_disk_fault(:full)
    expect story.plan().body == `{"status":"planning","final_downlinks":[]}`

    set_clock("10:00")
    waiting = story.plan()
    expect final_lists_in(waiting) == "[]"
    expect waiting.text_at("final_downlinks.0.unused_bits") == "1600"

    set_disk_fault(:ok)
    expect story.lists() == "[] left:a"
    expect story.plan().json_at("downlinks") == waiting.json_at("final_downlinks")
  })
}

// A's list is final, and B's and C's will be at 11:00. It returns just before then, with a plan
// about to be saved that swaps B's two segments.
fn about_to_swap_a_list(time_left: Duration) -> Story {
  var story = Story(sign_up("ann"))
  story.enter("A", pass_at("12:00", final: "10:00"))
  story.enter("B", pass_at("13:00", final: "11:00"))
  story.enter("C", pass_at("14:00", final: "11:00"))
  story.upload_ranked("a b c d", lowest: 3)
  expect story.lists() == "[a,b] [c,d] [] left:"
  set_clock("11:00")
  move_clock(-time_left)
  story.upload("e")
  expect story.lists() == "[a,b] [c,d] [e] left:"
  expect story.set_priority("d", 9).status() == 204
  story
}

fn final_lists_on_a_full_disk(edit story: Story) -> Text {
  story.upload("f")
  expect story.lists().ends_with("left:f")
  expect story.set_priority("f", 2).status() == 204
  set_disk_fault(:full)
  final_lists_in(story.plan())
}

test "a final list is left out just while a plan that changes it is on its way to disk" {
  with_server(() => {
    var story = about_to_swap_a_list(time_left: 5s)
    set_disk_fault(:slow(50s))
    expect final_lists_in(story.plan()) == "[a,b] [e]"
    set_disk_fault(:ok)
    wait(30s)
    expect story.lists() == "[a,b] [d,c] [e] left:"
    expect final_lists_on_a_full_disk(edit story) == "[a,b] [d,c] [e]"
  })
}

test "a plan that the disk refused keeps no list back" {
  with_server(() => {
    story = about_to_swap_a_list(time_left: each(1s, 19.5s))
    set_disk_fault(:full)
    expect final_lists_in(story.plan()) == "[a,b] [c,d] [e]"
    set_disk_fault(:ok)
    expect story.lists() == "[a,b] [c,d] [e] left:"
  })
}

test "a plan whose sync failed keeps its list back, since a restart may find it on the disk" {
  with_server(() => {
    var story = about_to_swap_a_list(time_left: 5s)
    set_disk_fault(:error)
    expect final_lists_in(story.plan()) == "[a,b] [e]"

    set_disk_fault(:ok)
    expect story.lists() == "[a,b] [c,d] [e] left:"
    expect final_lists_on_a_full_disk(edit story) == "[a,b] [c,d] [e]"
  })
}

type Fault = full | failing | slow
type Ending = recovery | crash | power_failure
type HalfSeconds = Int where 1 <= it <= 60

test "whatever the disk does around final_at, each list in a 202 is the one in every later plan" (
  fault: Fault,
  time_left: HalfSeconds,
  ending: Ending,
) {
  set_time_limit(120s)
  with_server(() => {
    var story = about_to_swap_a_list(500ms * time_left)
    set_disk_fault(match fault {
      :full => :full
      :failing => :error
      :slow => :slow(50s)
    })

    given = tasks.map_index(3, i => {
      wait(7s * i)
      story.plan()
    })

    match ending {
      :recovery => {}
      :crash => kill()
      :power_failure => power_loss()
    }

    set_disk_fault(:ok)
    if ending is :recovery { wait(30s) } else { start([]) }
    story.upload("f", priority: 99)
    later = story.plan()
    for waiting in given {
      expect final_lists_in(waiting).starts_with("[a,b]")
      for i in 0..waiting.int_at("final_downlinks.size") {
        expect later.body.contains(waiting.json_at("final_downlinks.{i}"))
      }
    }
  })
}
