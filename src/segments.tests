import codec
import json
import sha256
import tasks
import server/saved_state
import server/scenarios { power_loss, start, wait }
import ./main as real
import ./replanning
import ./scenes {
  add_segment, add_sized, found_mission, hire, send_priority, sign_up, summary, with_server,
}
import ./state { store_options }

with scenarios

test "an operator downloads exactly what an engineer uploaded, even after a power failure" {
  with_server(() => {
    lead = sign_up("ann")
    mission = found_mission(lead)
    (engineer, operator) =
      (hire(lead, mission, "bo", "engineer"), hire(lead, mission, "cy", "operator"))
    contents = List.filled_by(100_000, i => u8(i % 256))
    id = add_segment(engineer, mission, "a.tlm", priority: 3, contents).text_at("id")
    expect add_segment(engineer, mission, "a.tlm", priority: 3, "the same name").status() == 201

    power_loss()
    start([])
    expect operator.get("{mission}/segments/{id}/file").bytes() == contents
    expect operator.get("{mission}/segments/unknown/file").status() == 404

    first = operator.get("{mission}/segments?limit=1")
    expect first.int_at("items.0.size_bytes") == 100_000
    expect first.text_at("items.0.sha256") == codec.hex(sha256.sha256(contents))
    second = operator.get("{mission}/segments?from={first.text_at("next")}")
    expect second.int_at("items.size") == 1 and second.int_at("items.0.size_bytes") == 13
  })
}

test "an upload needs the right role, its details and some bytes" {
  with_server(() => {
    lead = sign_up("ann")
    mission = found_mission(lead)
    expect add_segment(hire(lead, mission, "bo", "planner"), mission, "a", 1, "x").status() == 403
    expect add_segment(sign_up("cy"), mission, "a", 1, "x").status() == 404
    expect add_segment(lead, mission, "a%0Ab", 1, "x").status() == 400
    expect add_segment(lead, mission, "", 1, "x").status() == 400
    expect add_segment(lead, mission, "a", 1, "x", recorded: "25:00").status() == 400
    expect add_segment(lead, mission, "a", 1, "").status() == 400
    expect lead.call_with_bytes("POST", "{mission}/segments?name=a", "x").status() == 400
    expect lead.get("{mission}/segments").int_at("items.size") == 0
  })
}

test "a segment's name is only a label, even if it looks like a path" {
  with_server(() => {
    lead = sign_up("ann")
    mission = found_mission(lead)
    made = add_segment(lead, mission, "..%2F..%2F%22%C3%A9", 1, "x")
    expect made.text_at("name") == `../../"é`
    file = lead.get("{mission}/segments/{made.text_at("id")}/file")
    expect file.body == "x" and not file.header("content-disposition").contains("/")
  })
}

test "neither a segment's name nor a mission's can have a control character" {
  with_server(() => {
    lead = sign_up("ann")
    mission = found_mission(lead)
    for code in 0..=0xa0 {
      name = "a{Char(u8(code))}b"
      expected = if code < 0x20 or 0x7f <= code <= 0x9f { 400 } else { 201 }
      expect add_segment(lead, mission, name.percent_encode(), 1, "x").status() == expected
      expect lead.post("/missions", json.object().put("name", name).finish()).status() == expected
    }
  })
}

// 4 TiB is too much to upload in a test, so this is the real server with a quota of 100 bytes.
// It has to be called `main`, or a restart would keep some of the library's state.
fn main() {
  var options = copy store_options
  options.files.max_bytes_per_owner = 100
  with saved_state.Store = database.open(options) {
    real.serve("127.0.0.1", scenarios.port, replanning.replan)
  }
}

expect store_options.files.max_bytes_per_owner == 4 * 1024 * 1024 * 1024 * 1024

test "a mission's crew share one quota of bytes, which lasts through a restart" {
  scenarios.run(main, () => {
    lead = sign_up("ann")
    (mission, other_mission) = (found_mission(lead), found_mission(lead))
    engineer = hire(lead, mission, "bo", "engineer")
    expect add_sized(lead, mission, "a", priority: 1, bytes: 60).status() == 201

    power_loss()
    start([])
    refused = add_sized(engineer, mission, "b", priority: 1, bytes: 41)
    expect refused.status() == 403 and refused.text_at("error") == "over_quota"
    expect add_sized(engineer, mission, "c", priority: 1, bytes: 40).status() == 201
    expect add_sized(lead, mission, "d", priority: 1, bytes: 1).status() == 403
    expect summary(lead, mission) == "left:a,c"

    expect add_sized(lead, other_mission, "e", priority: 1, bytes: 100).status() == 201
  })
}

test "a change of priority neither uses nor frees any of the quota of bytes" {
  scenarios.run(main, () => {
    lead = sign_up("ann")
    mission = found_mission(lead)
    a = add_sized(lead, mission, "a", priority: 1, bytes: 60).text_at("id")
    expect send_priority(lead, mission, a, 2).status() == 204
    expect add_sized(lead, mission, "b", priority: 1, bytes: 41).status() == 403
    expect add_sized(lead, mission, "c", priority: 1, bytes: 40).status() == 201
    expect send_priority(lead, mission, a, 0).status() == 204

    wait(1h)  // so that the file would be gone, if replacing its row had freed it
    power_loss()
    start([])
    expect summary(lead, mission) == "left:c,a"
    expect lead.get("{mission}/segments/{a}/file").body == "a".repeat(60)
  })
}

test "of two uploads at once that only fit the quota alone, one is refused" {
  scenarios.run(main, () => {
    lead = sign_up("ann")
    mission = found_mission(lead)
    _ = add_sized(lead, mission, "a", priority: 2, bytes: 60)
    statuses = simulate(only: [], () => {
      tasks.map_index(2, _ => add_sized(lead, mission, "b", priority: 1, bytes: 30).status())
    })

    expect statuses.sorted() == [201, 403]
    expect summary(lead, mission) == "left:a,b"
  })
}
