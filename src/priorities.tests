// Changing a segment's priority.
import tasks
import server/scenarios { Reply, TestClient, kill, power_loss, set_disk_fault, start, wait }
import ./scenes { set_clock, sign_up, today_at, with_server }
import ./story { map_items, pass_at, Story }

with scenarios

// Returns the plan that follows.
fn Story.lists_after_setting(self, name: Str, priority: Int) -> Text {
  expect @set_priority(name, priority).status() == 204
  @lists()
}

// The list of segments, such as "a:2 b:1". The plan has to say the same.
fn Story.priorities(self) -> Text {
  (listed, plan) = (@get("segments"), @plan())
  map_items(listed, "items", at => {
    expect plan.body.contains(listed.json_at(at))
    "{listed.text_at("{at}.name")}:{listed.int_at("{at}.priority")}"
  }).join(" ")
}

// Its passes are A and B, and `names` get priorities down to 1.
fn two_passes(lead: TestClient, names: Str) -> Story {
  var story = Story(lead)
  story.enter("A", pass_at("10:00", bytes: 300))
  story.enter("B", pass_at("11:00", bytes: 300))
  story.upload_ranked(names)
  expect story.plan().status() == 200
  story
}

test "a leftover that's raised goes first, with its other details and its file as they were" {
  with_server(() => {
    story = two_passes(sign_up("ann"), "a b c d e f g")
    expect story.lists() == "[a,b,c] [d,e,f] left:g"
    g = story.plan().json_at("leftovers.0")
    expect story.set_priority("g", 9).status() == 204
    for is_restarted in [false, true] {
      if is_restarted {
        kill()
        start([])
      }

      expect story.lists() == "[g,a,b] [c,d,e] left:f"
      expect story.plan().json_at("downlinks.0.segments.0")
        == g.replace(`"priority":1,`, `"priority":9,`)
      expect story.priorities() == "a:7 b:6 c:5 d:4 e:3 f:2 g:9"
      expect story.download("g").body == "g".repeat(100)
    }
  })
}

test "a segment that's lowered gives up its place, and the same priority again isn't planned" {
  with_server(() => {
    story = two_passes(sign_up("ann"), "a b c d e f g")
    expect story.lists_after_setting("a", -1) == "[b,c,d] [e,f,g] left:a"

    // Even `computed_at` stays the same.
    before = story.plan().body
    set_clock("09:01")
    expect story.set_priority("a", -1).status() == 204
    expect story.plan().body == before
  })
}

test "a tie that a new priority makes goes to the older recording, and then the earlier upload" {
  with_server(() => {
    var story = two_passes(sign_up("ann"), "a b c d e f g")
    expect story.lists_after_setting("g", 9) == "[g,a,b] [c,d,e] left:f"
    kill()
    start([])
    expect story.lists_after_setting("a", -1) == "[g,b,c] [d,e,f] left:a"

    // c has had a priority of 5 all along.
    expect story.lists_after_setting("a", 5) == "[g,b,a] [c,d,e] left:f"
    expect story.lists_after_setting("g", 5) == "[b,a,c] [g,d,e] left:f"
    story.upload("h", priority: 0, recorded_at: "2027-02-27T12:00:00Z")
    expect story.lists() == "[b,a,c] [g,d,e] left:f,h"
    expect story.lists_after_setting("h", 5) == "[b,h,a] [c,g,d] left:e,f"
  })
}

test "a priority is any 64-bit integer, and none puts a segment in a pass before it's recorded" {
  with_server(() => {
    var story = two_passes(sign_up("ann"), "x y")
    story.upload("z", priority: 0, recorded_at: today_at("10:30"))
    expect story.lists() == "[x,y] [z] left:"
    expect story.lists_after_setting("z", Int.max_value()) == "[x,y] [z] left:"
    expect story.lists_after_setting("x", Int.min_value()) == "[y,x] [z] left:"

    path = "segments/{story.id("y")}/priority"
    for bad in ["9223372036854775808", "-9223372036854775809", "1.5", `"high"`, `"2"`, "null"] {
      expect story.put(path, "\{\"priority\":{bad}}").status() == 400
    }

    for body in ["", `{}`, `{"priority":2,"name":"w"}`] {
      expect story.put(path, body).status() == 400
    }

    expect story.priorities() == "x:-9223372036854775808 y:1 z:9223372036854775807"
  })
}

test "only an engineer or a lead changes a priority, and only of their own mission's segments" {
  with_server(() => {
    lead = sign_up("ann")
    var story = two_passes(lead, "a")
    other = two_passes(lead, "b")
    crew = ["engineer", "planner", "operator"].map(role => story.hire(role, role))
    expect crew[0].set_priority("a", 2).status() == 204

    // The refusal is the same if the segment already has that priority.
    for priority in [2, 3] {
      for member in crew[1..] { expect member.set_priority("a", priority).status() == 403 }

      expect other.by(crew[0].caller).set_priority("b", priority - 1).status() == 404
    }

    expect story.by(sign_up("bo")).set_priority("a", 3).status() == 404
    for id in ["unknown", other.id("b"), story.id("A")] {
      story.ids["foreign"] = id
      expect story.set_priority("foreign", 3).status() == 404
    }

    expect story.priorities() == "a:2" and other.priorities() == "b:1"
  })
}

test "a final list shows new priorities, but they only count once its pass is canceled" {
  with_server(() => {
    var story = Story(sign_up("ann"))
    story.enter("A", pass_at("10:00", final: "09:30", bytes: 300))
    story.enter("B", pass_at("11:00", bytes: 300))
    story.upload_ranked("a b c d e f g")
    expect story.lists() == "[a,b,c] [d,e,f] left:g"
    set_clock("09:30")
    expect story.lists_after_setting("c", 8) == "[a,b,c] [d,e,f] left:g"
    expect story.lists_after_setting("a", -1) == "[a,b,c] [d,e,f] left:g"
    expect story.lists_after_setting("g", 9) == "[a,b,c] [g,d,e] left:f"
    expect story.priorities() == "a:-1 b:6 c:8 d:4 e:3 f:2 g:9"

    // An earlier pass with room doesn't take c either.
    story.enter("C", pass_at("09:45", bytes: 300))
    expect story.lists_after_setting("c", 10) == "[g,d,e] [a,b,c] [f] left:"
    expect story.cancel("A").status() == 204
    expect story.lists() == "[c,g,b] [d,e,f] left:a"
  })
}

test "a flown list keeps its order, and a miss is planned by its new priority" {
  with_server(() => {
    story = two_passes(sign_up("ann"), "a b c d e f")
    set_clock("10:30")
    expect story.lists_after_setting("c", 9) == "[a,b,c] [d,e,f] left:"
    expect story.lists_after_setting("b", 0) == "[a,b,c] [d,e,f] left:"
    expect story.report("A", "a c").status() == 204
    expect story.lists() == "[a,c] [d,e,f] left:b"

    // A reported list stays final even with the clock set back.
    set_clock(each("10:30", "09:30"))
    expect story.lists_after_setting("a", -1) == "[a,c] [d,e,f] left:b"
    expect story.lists_after_setting("b", 8) == "[a,c] [b,d,e] left:f"
    expect story.flown("A") == "a:true b:false c:true"
    report = story.get_report("A")
    expect List.filled_by(3, i => report.int_at("segments.{i}.priority")) == [-1, 8, 9]
    expect report.text_at("segments.0.received_in") == story.id("A")
  })
}

test "changes at the same time all reach the next plan that their sender sees" {
  with_server(() => {
    story = two_passes(sign_up("ann"), "a b c d e f g")
    _ = simulate(only: [], () => tasks.each_index(4, i => match i {
      0 => expect story.lists_after_setting("g", 9).starts_with("[g,")
      1 => expect story.lists_after_setting("a", -1).ends_with("left:a")
      else => expect story.set_priority("d", 6 * i - 10).status() == 204  // to 2, or to 8
    }))

    expect (story.priorities(), story.lists()) is (
      "a:-1 b:6 c:5 d:2 e:3 f:2 g:9",
      "[g,b,c] [e,d,f] left:a",
    ) | ("a:-1 b:6 c:5 d:8 e:3 f:2 g:9", "[g,d,b] [c,e,f] left:a")
  })
}

// The second finds nothing to change, while the first is still on its way to disk.
test "the same priority again isn't acknowledged until it's safe from a power failure" {
  with_server(() => {
    story = two_passes(sign_up("ann"), "a b")
    set_disk_fault(:slow(5s))
    _ = tasks.all(
      () => story.set_priority("b", 9),
      () => {
        wait(1s)
        expect story.set_priority("b", 9).status() == 204
        power_loss()
      },
    )

    set_disk_fault(:ok)
    start([])
    expect story.lists() == "[b,a] [] left:"
  })
}

// This runs with a crash, a power failure, a full disk or a failed sync at each write in turn.
test "whatever fails, an acknowledged priority is kept and planned, and so is the file" {
  with_server(() => {
    story = two_passes(sign_up("ann"), "a b")
    reply = simulate(() => {
      sent = story.set_priority("b", 9)
      wait(1s)  // The plan is saved in this time.
      sent
    })

    if story.priorities() == "a:2 b:1" {
      expect reply.end is not :status(204) and story.lists() == "[a,b] [] left:"
    } else {
      expect story.priorities() == "a:2 b:9" and story.lists() == "[b,a] [] left:"
    }

    expect story.lists_after_setting("b", 9) == "[b,a] [] left:"
    expect story.download("b").body == "b".repeat(100)
  })
}

test "a late retry doesn't undo a later change" {
  with_server(() => {
    story = two_passes(sign_up("ann"), "a b")
    keyed = story.keyed("key-1")
    expect keyed.set_priority("b", 9).status() == 204
    expect story.lists_after_setting("b", 0) == "[a,b] [] left:"
    expect keyed.set_priority("b", 9).status() == 204
    expect story.priorities() == "a:2 b:0"
  })
}
