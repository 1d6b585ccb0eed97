// Retrying a write under its `Idempotency-Key`, as crews change.
import server/scenarios { Reply, TestClient }
import ./scenes {
  add_sized, enter, found_mission, hire, send_priority, short_pass, sign_up, summary, with_server,
}

with scenarios

fn keyed(client: TestClient, key: Str) -> TestClient { client.with_header("idempotency-key", key) }

fn upload_under(key: Str, engineer: TestClient, mission: Str) -> Reply {
  add_sized(keyed(engineer, key), mission, "a", priority: 1, bytes: 100)
}

test "a stranger who adds me to a crew and dismisses me doesn't spoil my retries" {
  with_server(() => {
    (ann, eve) = (sign_up("ann"), sign_up("eve"))
    (anns, eves) = (found_mission(ann), found_mission(eve))
    segment = upload_under("key-1", ann, anns)
    pass = enter(keyed(ann, "key-2"), anns, short_pass("10:00"))

    expect eve.put("{eves}/crew/ann", `{"role":"operator"}`).status() == 204
    expect eve.delete("{eves}/crew/ann").status() == 204

    retried = upload_under("key-1", ann, anns)
    expect retried.status() == 201 and retried.text_at("id") == segment.text_at("id")
    expect enter(keyed(ann, "key-2"), anns, short_pass("10:00")).body == pass.body
    expect summary(ann, anns) == "[a] left:"
  })
}

test "a retry to the mission that dismissed me gets its first reply, and nothing else works" {
  with_server(() => {
    eve = sign_up("eve")
    mission = found_mission(eve)
    ann = hire(eve, mission, "ann", "engineer")
    first = upload_under("key-1", ann, mission)
    id = first.text_at("id")
    expect send_priority(eve, mission, id, 9).status() == 204
    expect eve.delete("{mission}/crew/ann").status() == 204

    retried = upload_under("key-1", ann, mission)
    expect retried.status() == 201 and retried.body == first.body
    expect summary(eve, mission) == "left:a"

    expect upload_under("key-2", ann, mission).status() == 404
    expect ann.get("{mission}/plan").status() == 404
    expect ann.get("{mission}/segments/{id}/file").status() == 404
  })
}
