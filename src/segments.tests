import codec
import sha256
import tasks
import server/saved_state
import server/scenarios { power_loss, start, wait }
import ./main as real
import ./replanning
import ./scenes { send_mission, sign_up, today_at, with_server }
import ./story { Story }
import ./state { store_options }

with scenarios

test "an operator downloads exactly what an engineer uploaded, even after a power failure" {
  with_server(() => {
    story = Story(sign_up("ann"))
    (engineer, operator) = (story.hire("bo", "engineer"), story.hire("cy", "operator"))
    contents = List.filled_by(100_000, i => u8(i % 256))
    id = engineer.send_segment("a.tlm", priority: 3, contents: contents).text_at("id")
    expect engineer.send_segment("a.tlm", priority: 3, contents: "the same name").status() == 201

    power_loss()
    start([])
    expect operator.get("segments/{id}/file").bytes() == contents
    expect operator.get("segments/unknown/file").status() == 404

    first = operator.get("segments?limit=1")
    expect first.int_at("items.0.size_bytes") == 100_000
    expect first.text_at("items.0.sha256") == codec.hex(sha256.sha256(contents))
    second = operator.get("segments?from={first.text_at("next")}")
    expect second.int_at("items.size") == 1 and second.int_at("items.0.size_bytes") == 13
  })
}

test "an upload needs the right role, its details and some bytes" {
  with_server(() => {
    story = Story(sign_up("ann"))
    expect story.hire("bo", "planner").send_segment("a").status() == 403
    expect story.by(sign_up("cy")).send_segment("a").status() == 404
    expect story.send_segment("a\nb").status() == 400
    expect story.send_segment("", contents: "x").status() == 400
    expect story.send_segment("a", recorded_at: today_at("25:00")).status() == 400
    expect story.send_segment("a", bytes: 0).status() == 400
    expect story.caller.call_with_bytes("POST", "{story.mission}/segments?name=a", "x").status()
      == 400
    expect story.get("segments").int_at("items.size") == 0
  })
}

test "a segment's name is only a label, even if it looks like a path" {
  with_server(() => {
    story = Story(sign_up("ann"))
    made = story.send_segment(`../../"é`, contents: "x")
    expect made.text_at("name") == `../../"é`
    file = story.get("segments/{made.text_at("id")}/file")
    expect file.body == "x" and not file.header("content-disposition").contains("/")
  })
}

test "neither a segment's name nor a mission's can have a control character" {
  with_server(() => {
    story = Story(sign_up("ann"))
    for code in 0..=0xa0 {
      name = "a{Char(u8(code))}b"
      expected = if code < 0x20 or 0x7f <= code <= 0x9f { 400 } else { 201 }
      expect story.send_segment(name, bytes: 1).status() == expected
      expect send_mission(story.caller, name).status() == expected
    }
  })
}

// 4 TiB is too much to upload in a test, so this is the real server with a quota of 100 bytes.
// It has to be called `main`, or a restart would keep some of the library's state.
fn main() {
  var options = copy store_options
  options.files.max_bytes_per_owner = 100
  with saved_state.Store = database.open(options) {
    real.serve("127.0.0.1", scenarios.port, replanning.replan)
  }
}

expect store_options.files.max_bytes_per_owner == 4 * 1024 * 1024 * 1024 * 1024

test "a mission's crew share one quota of bytes, which lasts through a restart" {
  scenarios.run(main, () => {
    story = Story(sign_up("ann"))
    other = Story(story.caller)
    engineer = story.hire("bo", "engineer")
    expect story.send_segment("a", bytes: 60).status() == 201

    power_loss()
    start([])
    refused = engineer.send_segment("b", bytes: 41)
    expect refused.status() == 403 and refused.text_at("error") == "over_quota"
    expect engineer.send_segment("c", bytes: 40).status() == 201
    expect story.send_segment("d", bytes: 1).status() == 403
    expect story.lists() == "left:a,c"

    expect other.send_segment("e", bytes: 100).status() == 201
  })
}

test "a change of priority neither uses nor frees any of the quota of bytes" {
  scenarios.run(main, () => {
    var story = Story(sign_up("ann"))
    story.upload("a", bytes: 60)
    expect story.set_priority("a", 2).status() == 204
    expect story.send_segment("b", bytes: 41).status() == 403
    expect story.send_segment("c", bytes: 40).status() == 201
    expect story.set_priority("a", 0).status() == 204

    wait(1h)  // so that the file would be gone, if replacing its row had freed it
    power_loss()
    start([])
    expect story.lists() == "left:c,a"
    expect story.download("a").body == "a".repeat(60)
  })
}

test "of two uploads at once that only fit the quota alone, one is refused" {
  scenarios.run(main, () => {
    var story = Story(sign_up("ann"))
    story.upload("a", priority: 2, bytes: 60)
    statuses = simulate(only: [], () => {
      tasks.map_index(2, _ => story.send_segment("b", bytes: 30).status())
    })

    expect statuses.sorted() == [201, 403]
    expect story.lists() == "left:a,b"
  })
}
