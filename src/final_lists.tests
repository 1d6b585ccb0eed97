// A pass's list is final from its `final_at` on.
import tasks
import server/scenarios {
  Reply, TestClient, kill, move_clock, power_loss, set_disk_fault, start, wait,
}
import ./scenes {
  add_segment, add_sized, enter, found_mission, set_clock, short_pass, sign_up, summary, upload,
  with_server,
}

with scenarios

fn cancel(planner: TestClient, mission: Str, entered: Reply) {
  expect planner.delete("{mission}/passes/{entered.text_at("id")}").status() == 204
}

test "a list is kept from its final_at until its pass is canceled" {
  with_server(() => {
    lead = sign_up("ann")
    mission = found_mission(lead)
    a = enter(lead, mission, short_pass("12:00", final: "11:00"))
    b = enter(lead, mission, short_pass("14:00"))
    (listed, plan) = (lead.get("{mission}/passes"), lead.get("{mission}/plan"))
    for i, final_at in ["2027-03-01T11:00:00.000Z", "2027-03-01T14:00:00.000Z"] {
      expect [a, b][i].text_at("final_at") == final_at
      expect listed.text_at("items.{i}.final_at") == final_at
      expect plan.text_at("downlinks.{i}.pass.final_at") == final_at
    }

    expect upload(lead, mission, "a", priority: 1) == "[a] [] left:"
    expect upload(lead, mission, "b", priority: 2) == "[b,a] [] left:"
    set_clock("10:30")
    expect upload(lead, mission, "c", priority: 3) == "[c,b] [a] left:"

    set_clock("11:00")
    expect upload(lead, mission, "d", priority: 9) == "[c,b] [d,a] left:"

    set_clock("11:10")
    c = enter(lead, mission, short_pass("11:30", bits_per_second: 320))
    expect summary(lead, mission) == "[d,a] [c,b] [] left:"
    with_c = lead.get("{mission}/plan")
    expect with_c.text_at("downlinks.0.unused_bits") == "1600"
    for i, pass in [c, a, b] {
      expect with_c.text_at("downlinks.{i}.pass.id") == pass.text_at("id")
    }

    kill()
    start([])
    expect lead.get("{mission}/plan").body == with_c.body

    set_clock("11:20")
    cancel(lead, mission, a)
    expect summary(lead, mission) == "[d,c,b,a] [] left:"
  })
}

test "a recording time is compared with the start, and nothing joins a final list that has room" {
  with_server(() => {
    lead = sign_up("ann")
    mission = found_mission(lead)
    _ = enter(lead, mission, short_pass("12:00", final: "11:00"))
    _ = add_segment(lead, mission, "e", priority: 1, "e".repeat(100), recorded: "11:30")
    expect summary(lead, mission) == "[e] left:"

    set_clock("11:05")
    expect upload(lead, mission, "f", priority: 9, bytes: 1) == "[e] left:f"
    expect lead.get("{mission}/plan").text_at("downlinks.0.unused_bits") == "800"
  })
}

test "a canceled pass's segments don't join a later pass whose list is final" {
  with_server(() => {
    lead = sign_up("ann")
    mission = found_mission(lead)
    p = enter(lead, mission, short_pass("12:00"))
    _ = enter(lead, mission, short_pass("14:00", final: "10:00"))
    expect upload(lead, mission, "a", priority: 3) == "[a] [] left:"
    expect upload(lead, mission, "b", priority: 2) == "[a,b] [] left:"
    expect upload(lead, mission, "c", priority: 1) == "[a,b] [c] left:"

    set_clock("10:30")
    cancel(lead, mission, p)
    expect summary(lead, mission) == "[c] left:a,b"
  })
}

// A pass at 12:00, with this JSON as its `final_at`.
fn noon_pass(final_at: Str) -> Text {
  "{short_pass("12:00").trim_suffix("}")},\"final_at\":{final_at}}"
}

test "final_at has to be a time in the future, and no later than the start" {
  with_server(() => {
    lead = sign_up("ann")
    mission = found_mission(lead)
    set_clock("09:00")
    for bad in [
      noon_pass(`"2027-03-01T12:00:00.000001Z"`),
      noon_pass(`"2027-03-01T09:00:00Z"`),
      noon_pass(`"2027-03-01T08:00:00Z"`),
      noon_pass(`"soon"`),
      noon_pass(`""`),
      noon_pass("1"),
      noon_pass(`"9999-12-31T23:59:59-05:00"`),
      short_pass("08:00", final: "08:00"),
    ] {
      reply = lead.post("{mission}/passes", bad)
      expect reply.status() == 400 and reply.text_at("message").contains("final_at")
    }

    expect lead.get("{mission}/passes").int_at("items.size") == 0
    for good in [
      `"2027-03-01T12:00:00Z"`,
      "null",
      `"2027-03-01T13:00:00+01:00"`,
      `"2027-03-01T12:00:00.000000999Z"`,
    ] {
      expect enter(lead, mission, noon_pass(good)).text_at("final_at") == "2027-03-01T12:00:00.000Z"
    }
  })
}

test "setting the clock back to before a final_at reopens that list" {
  with_server(() => {
    lead = sign_up("ann")
    mission = found_mission(lead)
    _ = enter(lead, mission, short_pass("12:00", final: "11:00"))
    set_clock("11:00")
    expect upload(lead, mission, "a", priority: 1) == "[] left:a"

    set_clock("10:59")
    expect upload(lead, mission, "b", priority: 2) == "[b,a] left:"
  })
}

// Returns a mission whose one pass has a and b, in a list that's final at 11:00.
fn nearly_final(lead: TestClient, time_left: Duration) -> Text {
  mission = found_mission(lead)
  _ = enter(lead, mission, short_pass("12:00", final: "11:00"))
  _ = upload(lead, mission, "a", priority: 2)
  expect upload(lead, mission, "b", priority: 1) == "[a,b] left:"
  wait(1s)
  set_clock("11:00")
  move_clock(-time_left)
  mission
}

// The upload takes 3 s to save, and then its plan takes 1 s.
test "a list that's fetched at final_at is the last, even if a plan is still on its way to disk" {
  time_left = each(2.5s, 3.5s, 4.5s)
  with_server(() => {
    lead = sign_up("ann")
    mission = nearly_final(lead, time_left)
    set_disk_fault(:slow(1s))
    (_, fetched) = tasks.all(
      () => add_sized(lead, mission, "c", priority: 9, bytes: 100),
      () => {
        wait(time_left)
        summary(lead, mission)
      },
    )

    set_disk_fault(:ok)
    is_in_time = time_left > 3s
    expect fetched == if is_in_time { "[c,a] left:b" } else { "[a,b] left:" }
    power_loss()
    start([])
    expect upload(lead, mission, "d", priority: 10)
      == if is_in_time { "[c,a] left:d,b" } else { "[a,b] left:d,c" }
  })
}

// This runs with a crash, a power failure, a full disk or a failed sync at each write in turn.
test "whatever fails around final_at, each list that's fetched from then on is the same" {
  with_server(() => {
    lead = sign_up("ann")
    mission = nearly_final(lead, time_left: 1m)
    fetched = simulate(() => {
      _ = add_sized(lead, mission, "c", priority: 9, bytes: 100)
      move_clock(1m)
      (first, _) = tasks.all(
        () => lead.get("{mission}/plan"),
        () => add_sized(lead, mission, "d", priority: 10, bytes: 100),
      )

      [first, lead.get("{mission}/plan")]
    })

    _ = enter(lead, mission, short_pass("11:59"))
    last = lead.get("{mission}/plan").json_at("downlinks.1.segments")
    for plan in fetched {
      if plan.end is :status(200) { expect plan.json_at("downlinks.0.segments") == last }
    }
  })
}
