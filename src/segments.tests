import codec
import sha256
import server/scenarios { power_loss, start }
import ./scenes { add_segment, found_mission, hire, sign_up, with_server }

with scenarios

test "an operator downloads exactly what an engineer uploaded, even after a power failure" {
  with_server(() => {
    lead = sign_up("ann")
    mission = found_mission(lead)
    (engineer, operator) =
      (hire(lead, mission, "bo", "engineer"), hire(lead, mission, "cy", "operator"))
    contents = List.filled_by(100_000, i => u8(i % 256))
    id = add_segment(engineer, mission, "a.tlm", priority: 3, contents).text_at("id")
    expect add_segment(engineer, mission, "a.tlm", priority: 3, "the same name").status() == 201

    power_loss()
    start([])
    expect operator.get("{mission}/segments/{id}/file").bytes() == contents
    expect operator.get("{mission}/segments/unknown/file").status() == 404

    first = operator.get("{mission}/segments?limit=1")
    expect first.int_at("items.0.size_bytes") == 100_000
    expect first.text_at("items.0.sha256") == codec.hex(sha256.sha256(contents))
    second = operator.get("{mission}/segments?from={first.text_at("next")}")
    expect second.int_at("items.size") == 1 and second.int_at("items.0.size_bytes") == 13
  })
}

test "an upload needs the right role, its details and some bytes" {
  with_server(() => {
    lead = sign_up("ann")
    mission = found_mission(lead)
    expect add_segment(hire(lead, mission, "bo", "planner"), mission, "a", 1, "x").status() == 403
    expect add_segment(sign_up("cy"), mission, "a", 1, "x").status() == 404
    expect add_segment(lead, mission, "a%0Ab", 1, "x").status() == 400
    expect add_segment(lead, mission, "", 1, "x").status() == 400
    expect add_segment(lead, mission, "a", 1, "x", recorded: "25:00").status() == 400
    expect add_segment(lead, mission, "a", 1, "").status() == 400
    expect lead.call_with_bytes("POST", "{mission}/segments?name=a", "x").status() == 400
    expect lead.get("{mission}/segments").int_at("items.size") == 0
  })
}

test "a segment's name is only a label, even if it looks like a path" {
  with_server(() => {
    lead = sign_up("ann")
    mission = found_mission(lead)
    made = add_segment(lead, mission, "..%2F..%2F%22%C3%A9", 1, "x")
    expect made.text_at("name") == `../../"é`
    file = lead.get("{mission}/segments/{made.text_at("id")}/file")
    expect file.body == "x" and not file.header("content-disposition").contains("/")
  })
}
