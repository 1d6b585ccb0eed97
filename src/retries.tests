// Retrying a write under its `Idempotency-Key`, as crews change.
import json
import server/scenarios { Reply, TestClient, kill, start }
import ./scenes {
  add_sized, enter, found_mission, hire, send_priority, send_report, set_clock, short_pass, sign_up,
  summary, with_server,
}
import ./state { Role }
import ./story { Story }

with scenarios

fn keyed(client: TestClient, key: Str) -> TestClient { client.with_header("idempotency-key", key) }

fn upload_under(key: Str, engineer: TestClient, mission: Str) -> Reply {
  add_sized(keyed(engineer, key), mission, "a", priority: 1, bytes: 100)
}

test "a stranger who adds me to a crew and dismisses me doesn't spoil my retries" {
  with_server(() => {
    (ann, eve) = (sign_up("ann"), sign_up("eve"))
    (anns, eves) = (found_mission(ann), found_mission(eve))
    segment = upload_under("key-1", ann, anns)
    pass = enter(keyed(ann, "key-2"), anns, short_pass("10:00"))

    expect eve.put("{eves}/crew/ann", `{"role":"operator"}`).status() == 204
    expect eve.delete("{eves}/crew/ann").status() == 204

    retried = upload_under("key-1", ann, anns)
    expect retried.status() == 201 and retried.text_at("id") == segment.text_at("id")
    expect enter(keyed(ann, "key-2"), anns, short_pass("10:00")).body == pass.body
    expect summary(ann, anns) == "[a] left:"
  })
}

test "a retry to the mission that dismissed me gets its first reply, and nothing else works" {
  with_server(() => {
    eve = sign_up("eve")
    mission = found_mission(eve)
    ann = hire(eve, mission, "ann", "engineer")
    first = upload_under("key-1", ann, mission)
    id = first.text_at("id")
    expect send_priority(eve, mission, id, 9).status() == 204
    expect eve.delete("{mission}/crew/ann").status() == 204

    retried = upload_under("key-1", ann, mission)
    expect retried.status() == 201 and retried.body == first.body
    expect summary(eve, mission) == "left:a"

    expect upload_under("key-2", ann, mission).status() == 404
    expect ann.get("{mission}/plan").status() == 404
    expect ann.get("{mission}/segments/{id}/file").status() == 404
  })
}

// Sends one of each write, always under the same keys, and returns the replies.
fn make_every_write(story: Story) -> List<(Int, Text)> {
  by = List.filled_by(8, i => keyed(story.lead, "key-{i}"))
  mission = story.mission
  replies = [
    by[0].post("/missions", `{"name":"Aurora"}`),
    by[1].put("{mission}/crew/bo", `{"role":"planner"}`),
    by[2].delete("{mission}/crew/bo"),
    by[3].post("{mission}/passes", short_pass("12:00")),
    by[4].delete(story.path("B")),
    add_sized(by[5], mission, "b", priority: 1, bytes: 100),
    send_priority(by[6], mission, story.id("a"), 9),
    send_report(by[7], mission, story.id("A"), []),
  ]

  replies.map(reply => (reply.status(), copy reply.body))
}

type CrewChange = give(Role) | dismiss | leave | crash
type CrewChanges = List<CrewChange> where it.size <= 5

const joining: List<CrewChange> = [:give(:lead)]

test "whatever happens in another crew, each retry gets its first reply and isn't done again" (
  changes: CrewChanges,
) {
  set_time_limit(120s)
  with_server(() => {
    (ann, eve, _) = (sign_up("ann"), sign_up("eve"), sign_up("bo"))
    seat = "{found_mission(eve)}/crew/ann"
    var story = Story(ann)
    story.enter("A", "10:00")
    story.enter("B", "11:00")
    story.upload("a")
    set_clock("10:30")
    first = make_every_write(story)
    expect first.map(((status, _)) => status) == [201, 204, 204, 201, 204, 201, 204, 204]

    // A retry that was done again would undo these.
    expect ann.put("{story.mission}/crew/bo", `{"role":"operator"}`).status() == 204
    expect send_priority(ann, story.mission, story.id("a"), 0).status() == 204

    for change in joining + changes + joining + [:dismiss] {
      match change {
        :give(role) => _ = eve.put(seat, json.object().put("role", role.name).finish())
        :dismiss => _ = eve.delete(seat)
        :leave => _ = ann.delete(seat)
        :crash => {
          kill()
          start([])
        }
      }

      expect make_every_write(story) == first
    }

    expect story.lists() == "[] [b,a] left:"
    expect ann.get("{story.mission}/crew").text_at("crew.1.role") == "operator"
  })
}
