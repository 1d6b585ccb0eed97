import tasks
import time
import server/scenarios { Reply, kill, move_clock, set_disk_fault, start, wait }
import ./scenes { sign_up, today_at, with_server }
import ./story { map_items, pass_at, PassRequest, Story }

with scenarios

test "the plan follows each upload, new pass and cancellation" {
  with_server(() => {
    var story = Story(sign_up("ann"))
    expect story.lists() == "left:"

    story.upload("a", bytes: 60)
    expect story.lists() == "left:a"

    story.enter("late", pass_at("12:00", bytes: 100, setup_seconds: 50))
    expect story.lists() == "[a] left:"

    story.upload("b", priority: 2, bytes: 70)
    story.upload("c", priority: 0, bytes: 30)
    expect story.lists() == "[b,c] left:a"

    story.enter("early", pass_at("10:00", bytes: 80, setup_seconds: 50))
    story.upload("d", priority: 9, bytes: 1, recorded_at: today_at("11:00"))
    expect story.lists() == "[b] [d,a,c] left:"

    expect story.cancel("early").status() == 204
    expect story.lists() == "[d,b] left:a,c"
    expect story.plan().text_at("downlinks.0.unused_bits") == "232"
  })
}

test "a pass that's all set-up stays empty, and passes that overlap are each filled" {
  with_server(() => {
    var story = Story(sign_up("ann"))
    all_setup = story.send_pass(PassRequest { ..pass_at("10:00"), setup_seconds: 10 })
    expect all_setup.status() == 201 and all_setup.json_at("capacity_bits") == `"0"`
    story.enter("A", pass_at("11:00"))
    story.enter("B", pass_at("11:00:05"))
    story.upload_ranked("a b c d e")
    expect story.lists() == "[] [a,b] [c,d] left:e"

    plan = story.plan()
    expect map_items(plan, "downlinks", at => plan.text_at("{at}.unused_bits")) == ["0", "0", "0"]
  })
}

test "ties go to what came first, even after a restart with the clock set back" {
  with_server(() => {
    var story = Story(sign_up("ann"))
    story.enter("A", pass_at("10:00", bytes: 20))
    story.upload("z", bytes: 10)

    kill()
    move_clock(-10m)
    start([])
    story.enter("B", pass_at("10:00", bytes: 10))
    for name in ["y", "x", "w", "v"] { story.upload(name, bytes: 10) }
    expect story.lists() == "[z,y] [x] left:w,v"
  })
}

test "an operator downloads the files that a plan names" {
  with_server(() => {
    var story = Story(sign_up("ann"))
    operator = story.hire("bo", "operator")
    story.enter("A", pass_at("10:00", bytes: 100))
    for priority, name in ["a", "b"] { story.upload(name, priority, bytes: 3) }

    plan = operator.plan()
    expect plan.text_at("downlinks.0.pass.id") == story.id("A")
    for i, contents in ["bbb", "aaa"] {
      id = plan.text_at("downlinks.0.segments.{i}.id")
      expect operator.get("segments/{id}/file").body == contents
    }
  })
}

test "uploads and a cancellation at the same time all reach the next plan that their sender sees" {
  with_server(() => {
    var story = Story(sign_up("ann"))
    story.enter("A", pass_at("10:00", bytes: 100))
    story.enter("B", pass_at("11:00", bytes: 100))
    _ = simulate(
      only: [],
      () => tasks.all(
        () => tasks.each_index(3, i => {
          id = story.send_segment(["a", "b", "c"][i], priority: i, bytes: 50).text_at("id")
          expect story.plan().body.count(id) == 1
        }),
        () => {
          expect story.cancel("A").status() == 204
          expect not story.plan().contains(story.id("A"))
        },
      ),
    )

    expect story.lists() == "[c,b] left:a"
  })
}

// This runs with a crash, a power failure, a full disk or a failed sync at each write in turn.
test "whatever fails, an acknowledged segment is kept and planned, and a retry doesn't repeat it" {
  with_server(() => {
    var story = Story(sign_up("ann"))
    story.enter("A", pass_at("23:00", bytes: 100))
    names = ["a", "b"]
    replies = simulate(() => {
      sent = tasks.map_index(2, i => story.keyed(names[i]).send_segment(names[i], i, bytes: 60))
      wait(1s)  // The plan is saved in this time.
      sent
    })

    plan = story.plan()
    expect plan.status() == 200
    for i, reply in replies {
      if reply.end is not :status(201) { continue }
      id = reply.text_at("id")
      expect plan.body.count(id) == 1
      expect story.get("segments/{id}/file").body == names[i].repeat(60)
    }

    for i, name in names {
      expect story.keyed(name).send_segment(name, i, bytes: 60).status() == 201
    }

    expect story.lists() == "[b] left:a"
  })
}

test "while its job can't finish, a stale plan isn't shown" {
  with_server(() => {
    var story = Story(sign_up("ann"))
    story.enter("A", pass_at("10:00", bytes: 100))
    story.upload("a", bytes: 60)
    expect story.lists() == "[a] left:"
    wait(1s)

    // The cancellation waits for one sync, and then the new plan waits for another.
    set_disk_fault(:slow(25s))
    expect story.cancel("A").status() == 204
    waiting = story.plan()
    expect waiting.status() == 202 and waiting.text_at("status") == "planning"

    set_disk_fault(:ok)
    expect story.lists() == "left:a"
  })
}

test "a mission whose uploads never pause still gets plans, and so do the others" {
  with_server(() => {
    lead = sign_up("ann")
    stories = List.filled_by(7, _ => Story(lead))
    set_disk_fault(:slow(200ms))  // so that each job overlaps several uploads
    _ = tasks.all(
      () => tasks.each_index(100, i => {
        wait(100ms * i)
        expect stories[0].send_segment("x", bytes: 1).status() == 201
      }),
      () => tasks.map(stories, story => {
        wait(1s)
        id = story.send_segment("a", bytes: 1).text_at("id")
        expect story.by(lead.with_timeout(3s)).plan().contains(id)
      }),
    )
  })
}

test "a pass that has begun keeps its list, until it's canceled" {
  with_server(() => {
    var story = Story(sign_up("ann"))
    story.enter("A", pass_at("10:00", bytes: 100))
    story.enter("B", pass_at("12:00", bytes: 100))
    story.upload("a", bytes: 60)
    expect story.lists() == "[a] [] left:"

    move_clock(1h)
    story.upload("b", priority: 9, bytes: 70)
    story.upload("c", priority: 0, bytes: 10)
    expect story.lists() == "[a] [b,c] left:"

    expect story.cancel("A").status() == 204
    expect story.lists() == "[b,c] left:a"
  })
}

test "a time is refused unless its year in UTC is 0 to 9999" {
  with_server(() => {
    story = Story(sign_up("ann"))
    for (sent, status) in [
      ("9999-12-31T23:59:59.999999Z", 201),
      ("9999-12-31T23:59:59-05:00", 400),
      ("9999-12-31T23:59:60Z", 400),
      ("+012000-01-01T00:00:00Z", 400),
    ] {
      expect story.send_segment("a", recorded_at: sent).status() == status
      expect story.send_pass(PassRequest { ..pass_at("10:00"), ends_at: sent }).status() == status
    }

    expect story.send_segment("a", recorded_at: "0000-01-01T00:00:00Z").status() == 201
    expect story.send_segment("a", recorded_at: "0000-01-01T00:00:00+01:00").status() == 400
  })
}

// Whether `path` has an RFC 3339 time, and it's this one.
fn has_time(plan: Reply, path: Str, expected: Moment) -> Bool {
  time.parse(plan.text_at(path)) == expected
}

// Up to about 8,000 years.
type Hours = Int where 1 <= it <= 70_000_000

test "any time that's accepted comes back in the plan as the same time, in RFC 3339" (
  recorded_at: Moment,
  hours_ahead: Hours,
  hours_long: Hours,
) {
  with_server(() => {
    lead = sign_up("ann")
    (with_segment, with_pass) = (Story(lead), Story(lead))
    if with_segment.send_segment("a", recorded_at: "{recorded_at}").status() == 400 {
      expect time.parse("{recorded_at}") is none
    } else {
      expect has_time(with_segment.plan(), "leftovers.0.recorded_at", recorded_at)
    }

    starts_at = Clock.now() + 1h * hours_ahead
    ends_at = starts_at + 1h * hours_long
    pass = PassRequest { ..pass_at("10:00"), starts_at: "{starts_at}", ends_at: "{ends_at}" }
    if with_pass.send_pass(pass).status() == 400 {
      expect time.parse("{ends_at}") is none
    } else {
      plan = with_pass.plan()
      expect has_time(plan, "downlinks.0.pass.starts_at", starts_at)
      expect has_time(plan, "downlinks.0.pass.ends_at", ends_at)
    }
  })
}
