// Opens data folders that earlier builds of the server wrote.
import time
import server/scenarios { as_user, kill, move_clock, start }
import ./main
import ./story { Story }

with scenarios

// A scene can't check a real password's hash, so `session` is one that's in the folder. It belongs
// to the lead of `mission`.
fn with_folder(folder: [(Str, [u8])], now: Str, mission: Str, session: Str, scene: fn(edit Story)) {
  paths = folder.map(((name, _)) => "data/{name}")
  files = List.filled_by(paths.size, i => (paths[i][..], folder[i].1))
  scenarios.run(main.main, autostart: false, files: files, () => {
    move_clock((time.parse(now) else panic("it's a time")) - Clock.now())
    start([])
    caller = as_user("ann").with_header("authorization", "Bearer {session}")
    var story = Story { caller, mission: "/missions/{mission}" }
    scene(edit story)
  })
}

// This is from before passes had a `final_at`. Its one mission has two passes of 200 bytes: one
// that had begun, with 150 in its list, and one in 2999, with 100.
const data_before_final_at = embed "../test/data_before_final_at/"

fn with_data_before_final_at(scene: fn(edit Story)) {
  with_folder(
    data_before_final_at,
    now: "2027-01-07T15:00:00Z",
    mission: "06647bb24ac318985aefd95f7b6a7f7d",
    session: "[REDACTED]",
    scene,
  )
}

test "older data opens with the same lists, and each pass's final_at is its start" {
  with_data_before_final_at(story => {
    expect story.lists() == "[a,b] [c] left:"

    (listed, plan) = (story.get("passes"), story.plan())
    for i, starts_at in ["2027-01-07T14:31:39.000Z", "2999-01-01T00:00:00.000Z"] {
      for field in ["starts_at", "final_at"] {
        expect listed.text_at("items.{i}.{field}") == starts_at
        expect plan.text_at("downlinks.{i}.pass.{field}") == starts_at
      }
    }

    story.upload("d", priority: 9, bytes: 1, recorded_at: "2020-01-01T00:00:00Z")
    expect story.lists() == "[a,b] [d,c] left:"

    kill()
    start([])
    expect story.lists() == "[a,b] [d,c] left:"
  })
}

test "older data has no reports, and its flown pass can be reported" {
  with_data_before_final_at(story => {
    plan = story.plan()
    story.ids["A"] = plan.text_at("downlinks.0.pass.id")
    expect plan.json_at("downlinks.0.pass.reported_at") == "null"
    expect plan.json_at("downlinks.0.segments.1.received_in") == "null"
    expect story.get_report("A").status() == 404

    story.ids["b"] = plan.text_at("downlinks.0.segments.1.id")
    expect story.report("A", "b").status() == 204
    kill()
    start([])
    expect story.lists() == "[b] [a,c] left:"
    expect story.plan().text_at("downlinks.0.segments.0.received_in") == story.id("A")
  })
}

// This is from before a priority could change. Its one mission has a to g, with priorities 7 down
// to 1, and passes at 10:00 and 11:00 that carry three each.
const data_before_priority_changes = embed "../test/data_before_priority_changes/"

fn with_data_before_priority_changes(scene: fn(edit Story)) {
  with_folder(
    data_before_priority_changes,
    now: "2027-01-08T09:00:00Z",
    mission: "06647d1605987857bfc1b0c6e1ce2b1d",
    session: "s_3168e49f6f8b6673a83d4686ca55ae43",
    scene,
  )
}

test "an older segment's priority can be changed, and an older final list keeps its order" {
  with_data_before_priority_changes(story => {
    expect story.lists() == "[a,b,c] [d,e,f] left:g"
    listed = story.get("segments")
    story.ids["c"] = listed.text_at("items.2.id")
    story.ids["g"] = listed.text_at("items.6.id")

    is_final = each(false, true)
    if is_final {
      move_clock(90m)
      expect story.set_priority("c", 8).status() == 204
    }

    expect story.set_priority("g", 9).status() == 204
    kill()
    start([])
    expect story.lists()
      == if is_final { "[a,b,c] [g,d,e] left:f" } else { "[g,a,b] [c,d,e] left:f" }
    expect story.download("g").body == "g".repeat(100)
  })
}
