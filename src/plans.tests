import server/scenarios { Reply, TestClient }
import ./scenes { add_pass, add_segment, found_mission, hire, sign_up, with_server }

with scenarios

fn names_at(plan: Reply, list: Str) -> List<Text> {
  List.filled_by(Size(plan.int_at("{list}.size")), i => plan.text_at("{list}.{i}.name"))
}

// Each pass's segments by name, and then the leftovers, as in "[a,b] [] left:c".
fn summary(client: TestClient, mission: Str) -> Text {
  plan = client.get("{mission}/plan")
  var text = ""
  for i in 0..plan.int_at("downlinks.size") {
    text.add("[{names_at(plan, "downlinks.{i}.segments").join(",")}] ")
  }

  "{text}left:{names_at(plan, "leftovers").join(",")}"
}

// Uploads a file that's its own name, over and over.
fn add_sized(client: TestClient, mission: Str, name: Str, priority: Int, bytes: Size) -> Reply {
  add_segment(client, mission, name, priority, name.repeat(bytes))
}

test "the plan follows each upload, new pass and cancellation" {
  with_server(() => {
    lead = sign_up("ann")
    mission = found_mission(lead)
    expect summary(lead, mission) == "left:"

    _ = add_sized(lead, mission, "a", priority: 1, bytes: 60)
    expect summary(lead, mission) == "left:a"

    _ = add_pass(lead, mission, hour: 12, bytes: 100)
    expect summary(lead, mission) == "[a] left:"

    _ = add_sized(lead, mission, "b", priority: 2, bytes: 70)
    _ = add_sized(lead, mission, "c", priority: 0, bytes: 30)
    expect summary(lead, mission) == "[b,c] left:a"

    earlier = add_pass(lead, mission, hour: 10, bytes: 80)
    _ = add_segment(lead, mission, "d", priority: 9, "d", recorded: "11:00")
    expect summary(lead, mission) == "[b] [d,a,c] left:"

    expect lead.delete("{mission}/passes/{earlier}").status() == 204
    expect summary(lead, mission) == "[d,b] left:a,c"
    expect lead.get("{mission}/plan").text_at("downlinks.0.unused_bits") == "232"
  })
}

test "an operator downloads the files that a plan names" {
  with_server(() => {
    lead = sign_up("ann")
    mission = found_mission(lead)
    operator = hire(lead, mission, "bo", "operator")
    pass = add_pass(lead, mission, hour: 10, bytes: 100)
    for priority, name in ["a", "b"] { _ = add_sized(lead, mission, name, priority, bytes: 3) }

    plan = operator.get("{mission}/plan")
    expect plan.text_at("downlinks.0.pass.id") == pass
    for i, contents in ["bbb", "aaa"] {
      id = plan.text_at("downlinks.0.segments.{i}.id")
      expect operator.get("{mission}/segments/{id}/file").body == contents
    }
  })
}
