// Opens a data folder that the built server wrote before passes had a `final_at`. Its one mission
// has two passes of 200 bytes: one that had begun, with 150 in its list, and one in 2999, with 100.
import time
import server/scenarios { TestClient, as_user, kill, move_clock, start }
import ./main
import ./scenes { send_report, summary }

with scenarios

const old_files = embed "../test/data_before_final_at/"
const mission = "/missions/06647bb24ac318985aefd95f7b6a7f7d"

// A scene can't check a real password's hash, so this is a session that's in that folder.
const authorization = "Bearer [REDACTED]"

// The scene is given the mission's lead.
fn with_old_data(scene: fn(TestClient)) {
  paths = old_files.map(((name, _)) => "data/{name}")
  files = List.filled_by(paths.size, i => (paths[i][..], old_files[i].1))
  scenarios.run(main.main, autostart: false, files: files, () => {
    move_clock((time.parse("2027-01-07T15:00:00Z") else panic("it's a time")) - Clock.now())
    start([])
    scene(as_user("ann").with_header("authorization", authorization))
  })
}

test "older data opens with the same lists, and each pass's final_at is its start" {
  with_old_data(lead => {
    expect summary(lead, mission) == "[a,b] [c] left:"

    (listed, plan) = (lead.get("{mission}/passes"), lead.get("{mission}/plan"))
    for i, starts_at in ["2027-01-07T14:31:39.000Z", "2999-01-01T00:00:00.000Z"] {
      for field in ["starts_at", "final_at"] {
        expect listed.text_at("items.{i}.{field}") == starts_at
        expect plan.text_at("downlinks.{i}.pass.{field}") == starts_at
      }
    }

    query = "name=d&priority=9&recorded_at=2020-01-01T00:00:00Z"
    expect lead.call_with_bytes("POST", "{mission}/segments?{query}", "d").status() == 201
    expect summary(lead, mission) == "[a,b] [d,c] left:"

    kill()
    start([])
    expect summary(lead, mission) == "[a,b] [d,c] left:"
  })
}

test "older data has no reports, and its flown pass can be reported" {
  with_old_data(lead => {
    plan = lead.get("{mission}/plan")
    pass = plan.text_at("downlinks.0.pass.id")
    expect plan.json_at("downlinks.0.pass.reported_at") == "null"
    expect plan.json_at("downlinks.0.segments.1.received_in") == "null"
    expect lead.get("{mission}/passes/{pass}/report").status() == 404

    b = plan.text_at("downlinks.0.segments.1.id")
    expect send_report(lead, mission, pass, [b]).status() == 204
    kill()
    start([])
    expect summary(lead, mission) == "[b] [a,c] left:"
    expect lead.get("{mission}/plan").text_at("downlinks.0.segments.0.received_in") == pass
  })
}
