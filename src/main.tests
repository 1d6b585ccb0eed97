// Tests of the whole server, which find each route by themselves.
import server/access_test { Customer }
import server/request_search
import server/scenarios { anonymous, wait }
import server/two_worlds
import ./scenes { send_mission, sign_up, with_server }
import ./story { pass_at, PassRequest, Story }

with scenarios

// A customer is one mission, with someone in each role, an open pass and a reported one.
fn set_up_customer(name: Str) -> Customer {
  var story = Story(sign_up(name))
  lead = story.caller
  engineer = story.hire("{name}-engineer", "engineer").caller
  planner = story.hire("{name}-planner", "planner").caller
  operator = story.hire("{name}-operator", "operator").caller
  spare = story.hire("{name}-spare", "lead").caller

  story = story.by(engineer)
  for segment in ["a", "b"] {
    uploaded = story.send_segment("{name}.tlm", contents: "telemetry of {name}")
    story.ids[segment] = uploaded.text_at("id")
  }

  story = story.by(planner)
  open = pass_at("23:00", final: "22:00")
  story.enter("open", open)
  soon = Clock.now() + 1s
  story.enter("flown", PassRequest {
    ..open,
    starts_at: "{soon}",
    ends_at: "{soon + 10s}",
    final_at: none,
  })

  wait(11s)
  expect story.report("flown", "a b").status() == 204

  Customer {
    people: [lead, engineer, planner, operator],
    refused: [
      (engineer, "POST PUT DELETE /missions/:mission/* except /missions/:mission/segments/*"),
      (planner, "POST PUT DELETE /missions/:mission/* except /missions/:mission/passes/*"),
      (operator, "POST PUT DELETE /missions/:mission/*"),
    ],
    leavers: [(spare, lead.new_request("DELETE", "{story.mission}/crew/{name}-spare", ""))],
  }
}

test "each route keeps missions apart" {
  set_time_limit(5m)

  // A lead may add anyone who has an account, including someone from another mission.
  access_test.run(with_server, set_up_customer, [
    :shared_input("PUT /missions/:mission/crew/:name", "name"),
  ])
}

test "no sequence of requests breaks a rule" (seed: request_search.Seed) {
  request_search.run(with_server, seed, set_up_customer)
}

test "nobody outside a mission can tell what's been uploaded to it" {
  two_worlds.run(with_server, worlds => {
    (ann, bo) = (sign_up("ann"), sign_up("bo"))
    var story = Story(ann)
    story.enter("A", pass_at("23:00"))
    uploaded = worlds.secretly(
      owner: ann,
      outsiders: [bo, anonymous()],
      () => story.send_segment("a.tlm", contents: "telemetry"),
    )

    story.ids["a.tlm"] = uploaded.text_at("id")
    outsider = story.by(bo)
    expect outsider.send_pass(pass_at("23:00")).status() == 404
    expect outsider.dismiss("ann").status() == 404
    expect outsider.report("A", "").status() == 404
    expect outsider.set_priority("a.tlm", 2).status() == 404
  })
}

test "nobody else can tell that Ann has a mission" {
  two_worlds.run(with_server, worlds => {
    (ann, bo) = (sign_up("ann"), sign_up("bo"))
    founded =
      worlds.secretly(owner: ann, outsiders: [bo, anonymous()], () => send_mission(ann, "Aurora"))

    // These two take inputs that the test can't make up.
    for caller in [bo, anonymous()] {
      outsider = Story { caller, mission: "/missions/{founded.text_at("id")}" }
      _ = outsider.send_pass(pass_at("23:00"))
      _ = outsider.dismiss("ann")
    }
  })
}

test "a mission's lists and plan don't depend on what another mission stores" {
  two_worlds.run(with_server, worlds => {
    (ann, bo) = (sign_up("ann"), sign_up("bo"))
    anns = Story(ann)
    var bos = Story(bo)
    bos.enter("A", pass_at("23:00", bytes: 10))
    bos.upload("b.tlm", bytes: 14)
    _ = worlds.secretly(owner: ann, outsiders: [bo], () => {
      expect anns.send_pass(pass_at("22:00")).status() == 201
      anns.send_segment("a.tlm", priority: 2, contents: "telemetry")
    })

    bos.upload("c.tlm", bytes: 4)
    expect bos.lists() == "[c.tlm] left:b.tlm"
    expect anns.by(bo).dismiss("ann").status() == 404
    expect bos.report("A", "").status() == 409
  })
}
