import tasks
import server/scenarios
import ./scenes { add_pass, found_mission, hire, pass_json, sign_up, with_server }

with scenarios

test "a planner enters a pass, and cancels it" {
  with_server(() => {
    lead = sign_up("ann")
    mission = found_mission(lead)
    planner = hire(lead, mission, "bo", "planner")
    id = add_pass(planner, mission, hour: 10, bytes: 100)
    listed = lead.get("{mission}/passes")
    expect listed.text_at("items.0.id") == id and listed.text_at("items.0.capacity_bits") == "800"

    statuses = simulate(only: [], () => {
      tasks.map([planner, lead], client => client.delete("{mission}/passes/{id}").status())
    })

    expect statuses.sorted() == [204, 404]
    expect lead.get("{mission}/passes").int_at("items.size") == 0
  })
}

test "a capacity past 64 bits is sent exactly" {
  with_server(() => {
    lead = sign_up("ann")
    reply = lead.post(
      "{found_mission(lead)}/passes",
      """
        \{"starts_at": "2028-01-01T00:00:00Z", "ends_at": "2028-01-02T00:00:00Z",
         "setup_seconds": 0.5, "bits_per_second": 9000000000000000000\}
        """,
    )

    expect reply.text_at("capacity_bits") == "777595500000000000000000"
  })
}

test "a pass that makes no sense, or has begun, is refused" {
  with_server(() => {
    lead = sign_up("ann")
    mission = found_mission(lead)
    good = pass_json(hour: 10, bytes: 100)
    for bad in [
      good.replace("10:01", "10:00"),
      good.replace("10:01", "09:59"),
      good.replace("10:00:00", "09:00:00"),
      good.replace(":50", ":-1"),
      good.replace(":50", ":1e300"),
      good.replace(":80", ":0"),
      good.replace(":80", ":9223372036854775808"),
    ] {
      expect lead.post("{mission}/passes", bad).status() == 400
    }

    expect lead.get("{mission}/passes").int_at("items.size") == 0
  })
}
