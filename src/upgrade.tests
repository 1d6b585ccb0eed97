// Opens data folders that earlier builds of the server wrote.
import time
import server/scenarios { TestClient, as_user, kill, move_clock, start }
import ./main
import ./scenes { send_priority, send_report, summary }

with scenarios

// A scene can't check a real password's hash, so `session` is one that's in the folder. The scene
// is given its user, who is the mission's lead.
fn with_folder(folder: [(Str, [u8])], now: Str, session: Str, scene: fn(TestClient)) {
  paths = folder.map(((name, _)) => "data/{name}")
  files = List.filled_by(paths.size, i => (paths[i][..], folder[i].1))
  scenarios.run(main.main, autostart: false, files: files, () => {
    move_clock((time.parse(now) else panic("it's a time")) - Clock.now())
    start([])
    scene(as_user("ann").with_header("authorization", "Bearer {session}"))
  })
}

// This is from before passes had a `final_at`. Its one mission has two passes of 200 bytes: one
// that had begun, with 150 in its list, and one in 2999, with 100.
const old_files = embed "../test/data_before_final_at/"
const mission = "/missions/06647bb24ac318985aefd95f7b6a7f7d"

fn with_old_data(scene: fn(TestClient)) {
  with_folder(old_files, "2027-01-07T15:00:00Z", "[REDACTED]", scene)
}

test "older data opens with the same lists, and each pass's final_at is its start" {
  with_old_data(lead => {
    expect summary(lead, mission) == "[a,b] [c] left:"

    (listed, plan) = (lead.get("{mission}/passes"), lead.get("{mission}/plan"))
    for i, starts_at in ["2027-01-07T14:31:39.000Z", "2999-01-01T00:00:00.000Z"] {
      for field in ["starts_at", "final_at"] {
        expect listed.text_at("items.{i}.{field}") == starts_at
        expect plan.text_at("downlinks.{i}.pass.{field}") == starts_at
      }
    }

    query = "name=d&priority=9&recorded_at=2020-01-01T00:00:00Z"
    expect lead.call_with_bytes("POST", "{mission}/segments?{query}", "d").status() == 201
    expect summary(lead, mission) == "[a,b] [d,c] left:"

    kill()
    start([])
    expect summary(lead, mission) == "[a,b] [d,c] left:"
  })
}

test "older data has no reports, and its flown pass can be reported" {
  with_old_data(lead => {
    plan = lead.get("{mission}/plan")
    pass = plan.text_at("downlinks.0.pass.id")
    expect plan.json_at("downlinks.0.pass.reported_at") == "null"
    expect plan.json_at("downlinks.0.segments.1.received_in") == "null"
    expect lead.get("{mission}/passes/{pass}/report").status() == 404

    b = plan.text_at("downlinks.0.segments.1.id")
    expect send_report(lead, mission, pass, [b]).status() == 204
    kill()
    start([])
    expect summary(lead, mission) == "[b] [a,c] left:"
    expect lead.get("{mission}/plan").text_at("downlinks.0.segments.0.received_in") == pass
  })
}

// This is from before a priority could change. Its one mission has a to g, with priorities 7 down
// to 1, and passes at 10:00 and 11:00 that carry three each.
const fixed_files = embed "../test/data_before_priority_changes/"
const fixed_mission = "/missions/06647d1605987857bfc1b0c6e1ce2b1d"

test "an older segment's priority can be changed, and an older final list keeps its order" {
  with_folder(fixed_files, "2027-01-08T09:00:00Z", "s_3168e49f6f8b6673a83d4686ca55ae43", lead => {
    expect summary(lead, fixed_mission) == "[a,b,c] [d,e,f] left:g"
    listed = lead.get("{fixed_mission}/segments")
    (c, g) = (listed.text_at("items.2.id"), listed.text_at("items.6.id"))

    is_final = each(false, true)
    if is_final {
      move_clock(90m)
      expect send_priority(lead, fixed_mission, c, 8).status() == 204
    }

    expect send_priority(lead, fixed_mission, g, 9).status() == 204
    kill()
    start([])
    expect summary(lead, fixed_mission)
      == if is_final { "[a,b,c] [g,d,e] left:f" } else { "[g,a,b] [c,d,e] left:f" }
    expect lead.get("{fixed_mission}/segments/{g}/file").body == "g".repeat(100)
  })
}
