// A pass's list is final from its `final_at` on.
import json { RawJson }
import tasks
import server/scenarios { kill, move_clock, power_loss, set_disk_fault, start, wait }
import ./scenes { set_clock, sign_up, today_at, with_server }
import ./story { pass_at, PassRequest, Story }

with scenarios

test "a list is kept from its final_at until its pass is canceled" {
  with_server(() => {
    var story = Story(sign_up("ann"))
    entered = [pass_at("12:00", final: "11:00"), pass_at("14:00")].map(it => story.send_pass(it))
    (listed, plan) = (story.get("passes"), story.plan())
    for i, final_at in ["2027-03-01T11:00:00.000Z", "2027-03-01T14:00:00.000Z"] {
      expect entered[i].status() == 201 and entered[i].text_at("final_at") == final_at
      expect listed.text_at("items.{i}.final_at") == final_at
      expect plan.text_at("downlinks.{i}.pass.final_at") == final_at
      story.ids[["A", "B"][i]] = entered[i].text_at("id")
    }

    story.upload("a")
    expect story.lists() == "[a] [] left:"
    story.upload("b", priority: 2)
    expect story.lists() == "[b,a] [] left:"
    set_clock("10:30")
    story.upload("c", priority: 3)
    expect story.lists() == "[c,b] [a] left:"

    set_clock("11:00")
    story.upload("d", priority: 9)
    expect story.lists() == "[c,b] [d,a] left:"

    set_clock("11:10")
    story.enter("C", pass_at("11:30", bytes: 400))
    expect story.lists() == "[d,a] [c,b] [] left:"
    with_c = story.plan()
    expect with_c.text_at("downlinks.0.unused_bits") == "1600"
    for i, pass in ["C", "A", "B"] {
      expect with_c.text_at("downlinks.{i}.pass.id") == story.id(pass)
    }

    kill()
    start([])
    expect story.plan().body == with_c.body

    set_clock("11:20")
    expect story.cancel("A").status() == 204
    expect story.lists() == "[d,c,b,a] [] left:"
  })
}

test "a recording time is compared with the start, and nothing joins a final list that has room" {
  with_server(() => {
    var story = Story(sign_up("ann"))
    story.enter("A", pass_at("12:00", final: "11:00"))
    story.upload("e", recorded_at: today_at("11:30"))
    expect story.lists() == "[e] left:"

    set_clock("11:05")
    story.upload("f", priority: 9, bytes: 1)
    expect story.lists() == "[e] left:f"
    expect story.plan().text_at("downlinks.0.unused_bits") == "800"
  })
}

test "a canceled pass's segments don't join a later pass whose list is final" {
  with_server(() => {
    var story = Story(sign_up("ann"))
    story.enter("A", pass_at("12:00"))
    story.enter("B", pass_at("14:00", final: "10:00"))
    story.upload("a", priority: 3)
    expect story.lists() == "[a] [] left:"
    story.upload("b", priority: 2)
    expect story.lists() == "[a,b] [] left:"
    story.upload("c")
    expect story.lists() == "[a,b] [c] left:"

    set_clock("10:30")
    expect story.cancel("A").status() == 204
    expect story.lists() == "[c] left:a,b"
  })
}

test "final_at has to be a time in the future, and no later than the start" {
  with_server(() => {
    story = Story(sign_up("ann"))
    set_clock("09:00")
    noon = pass_at("12:00")
    bad_passes = [
      `"2027-03-01T12:00:00.000001Z"`,
      `"2027-03-01T09:00:00Z"`,
      `"2027-03-01T08:00:00Z"`,
      `"soon"`,
      `""`,
      "1",
      `"9999-12-31T23:59:59-05:00"`,
    ].map(bad => PassRequest { ..noon, final_at: RawJson.read_json(bad) })
    for bad in bad_passes + [pass_at("08:00", final: "08:00")] {
      reply = story.send_pass(bad)
      expect reply.status() == 400 and reply.text_at("message").contains("final_at")
    }

    expect story.get("passes").int_at("items.size") == 0
    for good in [
      `"2027-03-01T12:00:00Z"`,
      "null",
      `"2027-03-01T13:00:00+01:00"`,
      `"2027-03-01T12:00:00.000000999Z"`,
    ] {
      final_at = RawJson.read_json(good) else panic("it's JSON")
      reply = story.send_pass(PassRequest { ..noon, final_at })
      expect reply.status() == 201 and reply.text_at("final_at") == "2027-03-01T12:00:00.000Z"
    }
  })
}

test "setting the clock back to before a final_at reopens that list" {
  with_server(() => {
    var story = Story(sign_up("ann"))
    story.enter("A", pass_at("12:00", final: "11:00"))
    set_clock("11:00")
    story.upload("a")
    expect story.lists() == "[] left:a"

    set_clock("10:59")
    story.upload("b", priority: 2)
    expect story.lists() == "[b,a] left:"
  })
}

// Returns a mission whose one pass has a and b, in a list that's final at 11:00.
fn just_before_final_at(time_left: Duration) -> Story {
  var story = Story(sign_up("ann"))
  story.enter("A", pass_at("12:00", final: "11:00"))
  story.upload("a", priority: 2)
  story.upload("b")
  expect story.lists() == "[a,b] left:"
  wait(1s)
  set_clock("11:00")
  move_clock(-time_left)
  story
}

// The upload takes 3 s to save, and then its plan takes 1 s.
test "a list that's fetched at final_at is the last, even if a plan is still on its way to disk" {
  time_left = each(2.5s, 3.5s, 4.5s)
  with_server(() => {
    var story = just_before_final_at(time_left)
    set_disk_fault(:slow(1s))
    (_, fetched) = tasks.all(
      () => story.send_segment("c", priority: 9),
      () => {
        wait(time_left)
        story.lists()
      },
    )

    set_disk_fault(:ok)
    is_in_time = time_left > 3s
    expect fetched == if is_in_time { "[c,a] left:b" } else { "[a,b] left:" }
    power_loss()
    start([])
    story.upload("d", priority: 10)
    expect story.lists() == if is_in_time { "[c,a] left:d,b" } else { "[a,b] left:d,c" }
  })
}

// This runs with a crash, a power failure, a full disk or a failed sync at each write in turn.
test "whatever fails around final_at, each list that's fetched from then on is the same" {
  with_server(() => {
    var story = just_before_final_at(time_left: 1m)
    fetched = simulate(() => {
      _ = story.send_segment("c", priority: 9)
      move_clock(1m)
      (first, _) = tasks.all(() => story.plan(), () => story.send_segment("d", priority: 10))

      [first, story.plan()]
    })

    story.enter("B", pass_at("11:59"))
    last = story.plan().json_at("downlinks.1.segments")
    for plan in fetched {
      if plan.end is :status(200) { expect plan.json_at("downlinks.0.segments") == last }
    }
  })
}
