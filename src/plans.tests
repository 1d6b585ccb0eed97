import json
import tasks
import time
import server/scenarios {
  Reply, TestClient, checkpoint, kill, move_clock, set_disk_fault, start, wait,
}
import ./scenes {
  add_pass, add_segment, add_sized, summary, found_mission, hire, sign_up, with_server,
}

with scenarios

test "the plan follows each upload, new pass and cancellation" {
  with_server(() => {
    lead = sign_up("ann")
    mission = found_mission(lead)
    expect summary(lead, mission) == "left:"

    _ = add_sized(lead, mission, "a", priority: 1, bytes: 60)
    expect summary(lead, mission) == "left:a"

    _ = add_pass(lead, mission, hour: 12, bytes: 100)
    expect summary(lead, mission) == "[a] left:"

    _ = add_sized(lead, mission, "b", priority: 2, bytes: 70)
    _ = add_sized(lead, mission, "c", priority: 0, bytes: 30)
    expect summary(lead, mission) == "[b,c] left:a"

    earlier = add_pass(lead, mission, hour: 10, bytes: 80)
    _ = add_segment(lead, mission, "d", priority: 9, "d", recorded: "11:00")
    expect summary(lead, mission) == "[b] [d,a,c] left:"

    expect lead.delete("{mission}/passes/{earlier}").status() == 204
    expect summary(lead, mission) == "[d,b] left:a,c"
    expect lead.get("{mission}/plan").text_at("downlinks.0.unused_bits") == "232"
  })
}

test "ties go to what came first, even after a restart with the clock set back" {
  with_server(() => {
    lead = sign_up("ann")
    mission = found_mission(lead)
    _ = add_pass(lead, mission, hour: 10, bytes: 20)
    _ = add_sized(lead, mission, "z", priority: 1, bytes: 10)

    kill()
    move_clock(-10m)
    start([])
    _ = add_pass(lead, mission, hour: 10, bytes: 10)
    for name in ["y", "x", "w", "v"] { _ = add_sized(lead, mission, name, priority: 1, bytes: 10) }
    expect summary(lead, mission) == "[z,y] [x] left:w,v"
  })
}

test "an operator downloads the files that a plan names" {
  with_server(() => {
    lead = sign_up("ann")
    mission = found_mission(lead)
    operator = hire(lead, mission, "bo", "operator")
    pass = add_pass(lead, mission, hour: 10, bytes: 100)
    for priority, name in ["a", "b"] { _ = add_sized(lead, mission, name, priority, bytes: 3) }

    plan = operator.get("{mission}/plan")
    expect plan.text_at("downlinks.0.pass.id") == pass
    for i, contents in ["bbb", "aaa"] {
      id = plan.text_at("downlinks.0.segments.{i}.id")
      expect operator.get("{mission}/segments/{id}/file").body == contents
    }
  })
}

test "uploads and a cancellation at the same time all reach the next plan that their sender sees" {
  with_server(() => {
    lead = sign_up("ann")
    mission = found_mission(lead)
    (first, _) = (add_pass(lead, mission, 10, 100), add_pass(lead, mission, 11, 100))
    _ = simulate(
      only: [],
      () => tasks.all(
        () => tasks.each_index(3, i => {
          id = add_sized(lead, mission, ["a", "b", "c"][i], priority: i, bytes: 50).text_at("id")
          expect lead.get("{mission}/plan").body.count(id) == 1
        }),
        () => {
          expect lead.delete("{mission}/passes/{first}").status() == 204
          expect not lead.get("{mission}/plan").contains(first)
        },
      ),
    )

    expect summary(lead, mission) == "[c,b] left:a"
  })
}

fn upload_once(client: TestClient, mission: Str, i: Int) -> Reply {
  add_sized(client.with_header("idempotency-key", "key-{i}"), mission, ["a", "b"][i], i, bytes: 60)
}

// This runs with a crash, a power failure, a full disk or a failed sync at each write in turn.
test "whatever fails, an acknowledged segment is kept and planned, and a retry doesn't repeat it" {
  with_server(() => {
    lead = sign_up("ann")
    mission = found_mission(lead)
    _ = add_pass(lead, mission, hour: 23, bytes: 100)
    replies = simulate(() => {
      sent = tasks.map_index(2, i => upload_once(lead, mission, i))
      wait(1s)  // The plan is saved in this time.
      sent
    })

    plan = lead.get("{mission}/plan")
    expect plan.status() == 200
    for i, reply in replies {
      if reply.end is not :status(201) { continue }
      id = reply.text_at("id")
      expect plan.body.count(id) == 1
      expect lead.get("{mission}/segments/{id}/file").body == ["a", "b"][i].repeat(60)
    }

    for i in 0..2 { expect upload_once(lead, mission, i).status() == 201 }
    expect summary(lead, mission) == "[b] left:a"
  })
}

test "while its job can't finish, a stale plan isn't shown" {
  with_server(() => {
    lead = sign_up("ann")
    mission = found_mission(lead)
    pass = add_pass(lead, mission, hour: 10, bytes: 100)
    _ = add_sized(lead, mission, "a", priority: 1, bytes: 60)
    expect summary(lead, mission) == "[a] left:"
    wait(1s)

    // The cancellation waits for one sync, and then the new plan waits for another.
    set_disk_fault(:slow(25s))
    expect lead.delete("{mission}/passes/{pass}").status() == 204
    waiting = lead.get("{mission}/plan")
    expect waiting.status() == 202 and waiting.text_at("status") == "planning"

    set_disk_fault(:ok)
    expect summary(lead, mission) == "left:a"
  })
}

test "a mission whose uploads never pause still gets plans, and so do the others" {
  with_server(() => {
    lead = sign_up("ann")
    missions = List.filled_by(7, _ => found_mission(lead))
    set_disk_fault(:slow(200ms))  // so that each job overlaps several uploads
    _ = tasks.all(
      () => tasks.each_index(100, i => {
        wait(100ms * i)
        expect add_sized(lead, missions[0], "x", priority: 1, bytes: 1).status() == 201
      }),
      () => tasks.map(missions, mission => {
        wait(1s)
        id = add_sized(lead, mission, "a", priority: 1, bytes: 1).text_at("id")
        expect lead.with_timeout(3s).get("{mission}/plan").contains(id)
      }),
    )
  })
}

test "a pass that has begun keeps its list, until it's canceled" {
  with_server(() => {
    lead = sign_up("ann")
    mission = found_mission(lead)
    (flown, _) = (add_pass(lead, mission, 10, 100), add_pass(lead, mission, 12, 100))
    _ = add_sized(lead, mission, "a", priority: 1, bytes: 60)
    expect summary(lead, mission) == "[a] [] left:"

    move_clock(1h)
    _ = add_sized(lead, mission, "b", priority: 9, bytes: 70)
    _ = add_sized(lead, mission, "c", priority: 0, bytes: 10)
    expect summary(lead, mission) == "[a] [b,c] left:"

    expect lead.delete("{mission}/passes/{flown}").status() == 204
    expect summary(lead, mission) == "[b,c] left:a"
  })
}

fn upload_recorded_at(client: TestClient, mission: Str, recorded_at: Str) -> Reply {
  query = "name=a&priority=1&recorded_at={recorded_at.percent_encode()}"
  client.call_with_bytes("POST", "{mission}/segments?{query}", "x")
}

fn enter_pass(client: TestClient, mission: Str, starts_at: Str, ends_at: Str) -> Reply {
  window = json.object()
    .put("starts_at", starts_at)
    .put("ends_at", ends_at)
    .put("setup_seconds", 0)
    .put("bits_per_second", 8)
  client.post("{mission}/passes", window.finish())
}

test "a time is refused unless its year in UTC is 0 to 9999" {
  with_server(() => {
    lead = sign_up("ann")
    mission = found_mission(lead)
    for (sent, status) in [
      ("9999-12-31T23:59:59.999999Z", 201),
      ("9999-12-31T23:59:59-05:00", 400),
      ("9999-12-31T23:59:60Z", 400),
      ("+012000-01-01T00:00:00Z", 400),
    ] {
      expect upload_recorded_at(lead, mission, sent).status() == status
      expect enter_pass(lead, mission, "2030-01-01T00:00:00Z", sent).status() == status
    }

    expect upload_recorded_at(lead, mission, "0000-01-01T00:00:00Z").status() == 201
    expect upload_recorded_at(lead, mission, "0000-01-01T00:00:00+01:00").status() == 400
  })
}

// Whether `path` has an RFC 3339 time, and it's this one.
fn has_time(plan: Reply, path: Str, expected: Moment) -> Bool {
  time.parse(plan.text_at(path)) == expected
}

// Up to about 8,000 years.
type Hours = Int where 1 <= it <= 70_000_000

test "any time that's accepted comes back in the plan as the same time, in RFC 3339" (
  recorded_at: Moment,
  hours_ahead: Hours,
  hours_long: Hours,
) {
  with_server(() => {
    lead = sign_up("ann")
    (with_segment, with_pass) = (found_mission(lead), found_mission(lead))
    if upload_recorded_at(lead, with_segment, "{recorded_at}").status() == 400 {
      expect time.parse("{recorded_at}") is none
    } else {
      expect has_time(lead.get("{with_segment}/plan"), "leftovers.0.recorded_at", recorded_at)
    }

    starts_at = Clock.now() + 1h * hours_ahead
    ends_at = starts_at + 1h * hours_long
    if enter_pass(lead, with_pass, "{starts_at}", "{ends_at}").status() == 400 {
      expect time.parse("{ends_at}") is none
    } else {
      plan = lead.get("{with_pass}/plan")
      expect has_time(plan, "downlinks.0.pass.starts_at", starts_at)
      expect has_time(plan, "downlinks.0.pass.ends_at", ends_at)
    }
  })
}
