// Reporting what came down in a pass.
import tasks
import server/scenarios { Reply, TestClient, kill, move_clock, start, wait }
import ./scenes { moment_at, set_clock, sign_up, with_server }
import ./story { pass_at, Story }

with scenarios

// The received segments, such as "a:A c:A". The plan has to say the same.
fn Story.receipts(self) -> Text {
  listed = @get("segments")
  var receipts = List<Text>()
  for i in 0..listed.int_at("items.size") {
    expect @plan().body.contains(listed.json_at("items.{i}"))
    if listed.json_at("items.{i}.received_in") == "null" { continue }
    pass_id = listed.text_at("items.{i}.received_in")
    pass = @ids.keys().first_where(name => @id(name) == pass_id) else panic("it was entered")
    receipts.push("{listed.text_at("items.{i}.name")}:{pass}")
  }

  receipts.join(" ")
}

// Each pass's `reported_at`, as JSON. The plan has to say the same.
fn Story.report_times(self) -> List<Text> {
  listed = @get("passes")
  List.filled_by(Size(listed.int_at("items.size")), i => {
    expect @plan().json_at("downlinks.{i}.pass") == listed.json_at("items.{i}")
    listed.json_at("items.{i}.reported_at")
  })
}

fn is_conflict(reply: Reply, code: Str) -> Bool {
  reply.status() == 409 and reply.text_at("error") == code
}

fn is_bad_received(reply: Reply) -> Bool {
  reply.status() == 400
    and reply.text_at("field") == "received"
    and reply.text_at("message").contains("received")
}

// A scene's clock can only be set to the millisecond, and a request may take one more to arrive.
// The test of `next_report` below has the exact microsecond.
fn set_clock_to(moment: Moment) { move_clock(1ms * (moment.ms() - Clock.now().ms())) }

fn is_end_of_a(time: Str) -> Bool {
  time is "2027-03-01T10:00:10.000Z" | "2027-03-01T10:00:10.001Z"
}

fn three_passes() -> Story {
  var story = Story(sign_up("ann"))
  for (name, starts) in [("A", "10:00"), ("B", "11:00"), ("C", "12:00")] {
    story.enter(name, pass_at(starts, bytes: 300))
  }

  story.upload_ranked("a b c d e f g")
  expect story.lists() == "[a,b,c] [d,e,f] [g] left:"
  story
}

test "a pass has no report at first, and can have one from the moment that it's over" {
  with_server(() => {
    story = three_passes()
    expect story.report_times() == ["null", "null", "null"] and story.receipts() == ""
    expect story.get_report("A").status() == 404

    set_clock_to(moment_at("10:00") + 10s - 2ms)
    expect is_conflict(story.report("A", "a c"), "pass_not_over")
    set_clock_to(moment_at("10:00") + 10s)
    expect story.report("A", "c a").status() == 204
    expect_only_b_missed(story)
  })
}

fn expect_only_b_missed(story: Story) {
  expect story.lists() == "[a,c] [b,d,e] [f,g] left:"
  expect story.plan().text_at("downlinks.0.unused_bits") == "800"
  expect story.flown("A") == "a:true b:false c:true"
  expect story.receipts() == "a:A c:A"
  report = story.get_report("A")
  expect is_end_of_a(report.text_at("reported_at"))
  expect story.report_times() == [report.json_at("reported_at"), "null", "null"]
}

// A was reported as it ended. A test that starts here runs both with and without a crash since.
fn with_b_missed() -> Story {
  story = three_passes()
  set_clock_to(moment_at("10:00") + 10s)
  expect story.report("A", "c a").status() == 204
  expect story.plan().status() == 200
  if each(false, true) {
    kill()
    start([])
  }

  story
}

test "a missed segment is planned again, and the received ones stay in their pass" {
  with_server(() => expect_only_b_missed(with_b_missed()))
}

test "nothing is changed by the same report again, a bad one or a try at canceling the pass" {
  with_server(() => {
    story = with_b_missed()
    set_clock("10:05")
    before = story.plan().body
    expect story.report("A", "a c").status() == 204
    expect is_conflict(story.report("A", "a b c"), "already_missed")
    for names in ["a d", "a a", "b d", "b b"] { expect is_bad_received(story.report("A", names)) }
    for body in [`{}`, `{"received":null}`] {
      expect is_bad_received(story.put("passes/{story.id("A")}/report", body))
    }

    expect is_conflict(story.cancel("A"), "pass_reported")
    expect_only_b_missed(story)
    expect story.plan().body == before
  })
}

test "an empty report misses a whole list, and a second one misses more but keeps the first's time" {
  with_server(() => {
    story = with_b_missed()
    set_clock("11:30")
    expect story.report("B", "").status() == 204
    expect story.lists() == "[a,c] [] [b,d,e] left:f,g"
    expect story.plan().text_at("downlinks.1.unused_bits") == "2400"
    expect story.flown("B") == "b:false d:false e:false"

    expect story.report("A", "a").status() == 204
    expect story.lists() == "[a] [] [b,c,d] left:e,f,g"
    expect story.flown("A") == "a:true b:false c:false"
    expect is_end_of_a(story.get_report("A").text_at("reported_at"))
    expect is_end_of_a(story.report_times()[0].trim_chars("\""))
    expect story.receipts() == "a:A"
  })
}

// A missed b and c, B missed all of its list, and C received b, c and d. D is still to come.
fn with_misses_received() -> Story {
  var story = with_b_missed()
  set_clock("11:30")
  expect story.report("B", "").status() == 204 and story.report("A", "a").status() == 204
  expect story.lists() == "[a] [] [b,c,d] left:e,f,g"
  set_clock("12:30")
  expect story.report("C", "b c d").status() == 204
  story.enter("D", pass_at("14:00", bytes: 300))
  expect story.lists() == "[a] [] [b,c,d] [e,f,g] left:"
  story
}

test "a miss that a later pass receives is still a miss in the earlier report" {
  with_server(() => {
    story = with_misses_received()
    expect story.flown("A") == "a:true b:false c:false"
    expect story.receipts() == "a:A b:C c:C d:C"

    // A report has each segment's usual details, and `received` beside them.
    b = story.get("segments").json_at("items.1")
    expect story.get_report("A").json_at("segments.1") == b.trim_suffix("}") + `,"received":false}`
  })
}

test "nothing joins a reported pass, even with the clock set back" {
  with_server(() => {
    var story = with_misses_received()
    set_clock("09:30")
    story.upload("h", priority: 9)
    expect story.lists() == "[a] [] [b,c,d] [h,e,f] left:g"
  })
}

test "a miss joins no final list, and a pass with no report is as it was" {
  with_server(() => {
    var story = Story(sign_up("ann"))
    story.enter("P", pass_at("10:00", bytes: 300))
    story.enter("Q", pass_at("11:00", final: "09:30", bytes: 300))
    story.enter("R", pass_at("12:00", bytes: 300))
    story.upload_ranked("a b c d")
    expect story.lists() == "[a,b,c] [d] [] left:"

    set_clock("10:30")
    expect story.report("P", "a").status() == 204
    expect story.lists() == "[a] [d] [b,c] left:"
    expect story.cancel("R").status() == 204
    expect story.lists() == "[a] [d] left:b,c"

    set_clock("11:30")
    expect story.lists() == "[a] [d] left:b,c" and story.receipts() == "a:P"
    expect story.cancel("Q").status() == 204
    expect story.lists() == "[a] left:b,c,d"
    expect story.report("Q", "d").status() == 404
  })
}

test "a new pass or segment is shown with a null for what's yet to be reported" {
  with_server(() => {
    story = Story(sign_up("ann"))
    expect story.send_pass(pass_at("10:00")).json_at("reported_at") == "null"
    expect story.send_segment("a").json_at("received_in") == "null"
  })
}

// Its one pass, A, is over, and has a and b.
fn flown_story(lead: TestClient) -> Story {
  set_clock("09:00")
  var story = Story(lead)
  story.enter("A", pass_at("10:00", bytes: 300))
  story.upload_ranked("a b")
  expect story.lists() == "[a,b] left:"
  set_clock("10:30")
  story
}

test "a planner or a lead reports a pass, and only its own mission's crew reads that" {
  with_server(() => {
    lead = sign_up("ann")
    story = flown_story(lead)
    var other = flown_story(lead)
    crew = ["engineer", "operator", "planner"].map(role => story.hire(role, role))
    for at, status in [403, 403, 204] { expect crew[at].report("A", "a").status() == status }

    for member in crew { expect member.flown("A") == "a:true b:false" }

    for stranger in [story.by(sign_up("bo")), Story { ..story, mission: other.mission }] {
      expect stranger.report("A", "a").status() == 404
      expect stranger.get_report("A").status() == 404
    }

    other.ids["foreign"] = story.id("a")
    expect is_bad_received(other.report("A", "foreign"))
  })
}

test "a pass that isn't over is refused before its ids are looked at, even if it has a report" {
  with_server(() => {
    story = flown_story(sign_up("ann"))
    if each(true, false) { expect story.report("A", "a").status() == 204 }
    set_clock("10:00")
    for names in ["a", "a a", "a b"] {
      expect is_conflict(story.report("A", names), "pass_not_over")
    }
  })
}

test "of two reports that disagree and a cancellation, all at once, just one takes effect" {
  with_server(() => {
    var story = flown_story(sign_up("ann"))
    story.enter("B", pass_at("12:00", bytes: 300))
    expect story.lists() == "[a,b] [] left:"
    outcomes = simulate(only: [], () => tasks.map(["a", "b", "cancel"], act => {
      reply = if act == "cancel" { story.cancel("A") } else { story.report("A", act) }

      (reply.status(), story.lists())
    }))

    (expected, lists) = match outcomes.find_where(((status, _)) => status == 204) {
      some(0) => ([204, 409, 409], "[a] [b] left:")
      some(1) => ([409, 204, 409], "[b] [a] left:")
      else => ([404, 404, 204], "[a,b] left:")
    }

    for at, outcome in outcomes { expect outcome.0 == expected[at] and outcome.1 == lists }
  })
}

// This runs with a crash, a power failure, a full disk or a failed sync at each write in turn.
test "whatever fails, an acknowledged report is kept and planned, and can be sent again" {
  with_server(() => {
    var story = flown_story(sign_up("ann"))
    story.enter("B", pass_at("12:00", bytes: 300))
    expect story.lists() == "[a,b] [] left:"
    (first, second) = simulate(() => {
      replies = (story.report("A", "a"), story.report("A", ""))
      wait(1s)  // The plan is saved in this time.
      replies
    })

    // Whichever reports were saved, the plan goes with the latest.
    if story.get_report("A").status() == 404 {
      expect first.end is not :status(204) and second.end is not :status(204)
      expect story.lists() == "[a,b] [] left:" and story.receipts() == ""
    } else if story.flown("A") == "a:true b:false" {
      expect second.end is not :status(204)
      expect story.lists() == "[a] [b] left:" and story.receipts() == "a:A"
    } else {
      expect story.lists() == "[] [a,b] left:" and story.receipts() == ""
    }

    expect story.report("A", "").status() == 204
    expect story.lists() == "[] [a,b] left:" and story.flown("A") == "a:false b:false"
  })
}

const the_end = Moment.epoch() + 1h

// Returns the code or the field that refuses this report, of a pass that has already missed c.
fn refusal(received: List<Text>, now: Moment = the_end, misses: Size = 1) -> Text? {
  earlier = Report {
    reported_at: the_end,
    flown_ids: ["a", "b", "c"],
    received_ids: Set.of(["a", "b"]),
  }

  _ = next_report(earlier, received, the_end, now, misses) catch e {
    return "{e.status} {e.code}{error.field_of(e)}"
  }

  none
}

test "a mission may have 1,000,000 misses, and that's the last thing to be checked" {
  expect refusal(["a"], misses: 999_999) is none
  expect refusal([], misses: 999_999) == "409 too_many_misses"
  expect refusal(["b", "a"], misses: 1_000_000) is none
  expect refusal(["a"], misses: 1_000_000) == "409 too_many_misses"
  expect refusal(["c"], misses: 1_000_000) == "409 already_missed"
  expect refusal(["d"], misses: 1_000_000) == "400 received"
}

test "a pass is over from the microsecond of its ends_at" {
  expect refusal(["a"], the_end - 1us) == "409 pass_not_over"
  expect refusal(["a"], the_end) is none
}
