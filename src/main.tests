// Tests of the whole server, which find each route by themselves.
import json
import server/access_test { Customer }
import server/request_search
import server/scenarios { TestClient, anonymous, wait }
import server/two_worlds
import ./scenes {
  add_pass, add_segment, enter, found_mission, hire, pass_json, send_priority, send_report, sign_up,
  summary, with_server,
}

with scenarios

// Flies a pass that has just these segments, and reports them as received.
fn report_a_pass(planner: TestClient, mission: Str, segment_ids: List<Text>) {
  starts_at = Clock.now() + 1s
  window = json.object()
    .put("starts_at", "{starts_at}")
    .put("ends_at", "{starts_at + 1s}")
    .put("setup_seconds", 0)
    .put("bits_per_second", 8_000)
  pass = enter(planner, mission, window.finish())
  wait(2s)
  expect send_report(planner, mission, pass.text_at("id"), segment_ids).status() == 204
}

// A customer is one mission, with someone in each role.
fn set_up_customer(name: Str) -> Customer {
  lead = sign_up(name)
  mission = found_mission(lead)
  engineer = hire(lead, mission, "{name}-engineer", "engineer")
  planner = hire(lead, mission, "{name}-planner", "planner")
  operator = hire(lead, mission, "{name}-operator", "operator")
  spare = hire(lead, mission, "{name}-spare", "lead")
  _ = add_pass(planner, mission, hour: 23, bytes: 100, final_hour: 22)
  segment_ids = List.filled_by(2, _ => {
    add_segment(engineer, mission, "{name}.tlm", priority: 1, "telemetry of {name}").text_at("id")
  })

  report_a_pass(planner, mission, segment_ids)
  Customer {
    people: [lead, engineer, planner, operator],
    refused: [
      (engineer, "POST PUT DELETE /missions/:mission/* except /missions/:mission/segments/*"),
      (planner, "POST PUT DELETE /missions/:mission/* except /missions/:mission/passes/*"),
      (operator, "POST PUT DELETE /missions/:mission/*"),
    ],
    leavers: [(spare, lead.new_request("DELETE", "{mission}/crew/{name}-spare", ""))],
  }
}

test "each route keeps missions apart" {
  set_time_limit(5m)

  // A lead may add anyone who has an account, including someone from another mission.
  access_test.run(with_server, set_up_customer, [
    :shared_input("PUT /missions/:mission/crew/:name", "name"),
  ])
}

test "no sequence of requests breaks a rule" (seed: request_search.Seed) {
  request_search.run(with_server, seed, set_up_customer)
}

test "nobody outside a mission can tell what's been uploaded to it" {
  two_worlds.run(with_server, worlds => {
    (ann, bo) = (sign_up("ann"), sign_up("bo"))
    mission = found_mission(ann)
    pass = add_pass(ann, mission, hour: 23, bytes: 100)
    uploaded = worlds.secretly(
      owner: ann,
      outsiders: [bo, anonymous()],
      () => add_segment(ann, mission, "a.tlm", priority: 1, "telemetry"),
    )

    expect bo.post("{mission}/passes", pass_json(hour: 23, bytes: 100)).status() == 404
    expect bo.delete("{mission}/crew/ann").status() == 404
    expect send_report(bo, mission, pass, []).status() == 404
    expect send_priority(bo, mission, uploaded.text_at("id"), 2).status() == 404
  })
}

test "nobody else can tell that Ann has a mission" {
  two_worlds.run(with_server, worlds => {
    (ann, bo) = (sign_up("ann"), sign_up("bo"))
    founded = worlds.secretly(
      owner: ann,
      outsiders: [bo, anonymous()],
      () => ann.post("/missions", `{"name":"Aurora"}`),
    )

    // These two take inputs that the test can't make up.
    mission = "/missions/{founded.text_at("id")}"
    for outsider in [bo, anonymous()] {
      _ = outsider.post("{mission}/passes", pass_json(hour: 23, bytes: 100))
      _ = outsider.delete("{mission}/crew/ann")
    }
  })
}

test "a mission's lists and plan don't depend on what another mission stores" {
  two_worlds.run(with_server, worlds => {
    (ann, bo) = (sign_up("ann"), sign_up("bo"))
    (anns, bos) = (found_mission(ann), found_mission(bo))
    bos_pass = add_pass(bo, bos, hour: 23, bytes: 10)
    _ = add_segment(bo, bos, "b.tlm", priority: 1, "more than fits")
    _ = worlds.secretly(owner: ann, outsiders: [bo], () => {
      _ = add_pass(ann, anns, hour: 22, bytes: 100)
      add_segment(ann, anns, "a.tlm", priority: 2, "telemetry")
    })

    _ = add_segment(bo, bos, "c.tlm", priority: 1, "fits")
    expect summary(bo, bos) == "[c.tlm] left:b.tlm"
    expect bo.delete("{anns}/crew/ann").status() == 404
    expect send_report(bo, bos, bos_pass, []).status() == 409
  })
}
