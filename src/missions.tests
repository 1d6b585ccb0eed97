import tasks
import server/scenarios { anonymous, kill, start }
import ./scenes { found_mission, hire, sign_up, with_server }

with scenarios

test "a mission needs a signed-in founder and a name, and survives a crash" {
  with_server(() => {
    ann = sign_up("ann")
    expect anonymous().post("/missions", `{"name":"Aurora"}`).status() == 401
    expect ann.post("/missions", `{"name":" "}`).status() == 400
    expect ann.post("/missions", `{"name":"Aurora"}`).text_at("name") == "Aurora"

    kill()
    start([])
    expect ann.get("/missions").text_at("items.0.role") == "lead"
  })
}

test "a lead gives out roles and takes them away" {
  with_server(() => {
    ann = sign_up("ann")
    mission = found_mission(ann)
    bo = hire(ann, mission, "bo", "planner")
    expect bo.get("{mission}/crew").text_at("crew.1.name") == "bo"
    expect bo.get("/missions").text_at("items.0.role") == "planner"
    expect bo.put("{mission}/crew/bo", `{"role":"lead"}`).status() == 403
    expect ann.put("{mission}/crew/nobody", `{"role":"lead"}`).status() == 404

    expect ann.delete("{mission}/crew/bo").status() == 204
    expect bo.get("{mission}/crew").status() == 404
    expect bo.get("/missions").int_at("items.size") == 0
  })
}

test "when two leads step down at once, one has to stay" {
  with_server(() => {
    ann = sign_up("ann")
    mission = found_mission(ann)
    leads = [ann, hire(ann, mission, "bo", "lead")]
    statuses = simulate(only: [], () => {
      tasks.map(leads, lead => lead.delete("{mission}/crew/{lead.name}").status())
    })

    expect statuses.sorted() == [204, 409]
  })
}

test "an account can found 1,000 missions" {
  set_time_limit(120s)
  with_server(() => {
    ann = sign_up("ann")
    for _ in 0..1_000 { _ = found_mission(ann) }
    expect ann.post("/missions", `{"name":"Aurora"}`).text_at("error") == "too_many_missions"
    expect sign_up("bo").post("/missions", `{"name":"Aurora"}`).status() == 201
  })
}
