// Retrying a write under its `Idempotency-Key`.
import server/scenarios { kill, move_clock, start }
import ./scenes { send_mission, set_clock, sign_up, with_server }
import ./story { pass_at, Story }
import ./state { Role }

with scenarios

test "a stranger who adds me to a crew and dismisses me doesn't spoil my retries" {
  with_server(() => {
    (ann, eve) = (Story(sign_up("ann")), Story(sign_up("eve")))
    segment = ann.keyed("key-1").send_segment("a")
    pass = ann.keyed("key-2").send_pass(pass_at("10:00"))
    expect pass.status() == 201

    expect eve.set_role("ann", "operator").status() == 204
    expect eve.dismiss("ann").status() == 204

    retried = ann.keyed("key-1").send_segment("a")
    expect retried.status() == 201 and retried.text_at("id") == segment.text_at("id")
    retried_pass = ann.keyed("key-2").send_pass(pass_at("10:00"))
    expect retried_pass.status() == 201 and retried_pass.body == pass.body
    expect ann.lists() == "[a] left:"
  })
}

test "a retry to the mission that dismissed me gets its first reply, and nothing else works" {
  with_server(() => {
    var eve = Story(sign_up("eve"))
    ann = eve.hire("ann", "engineer")
    first = ann.keyed("key-1").send_segment("a")
    eve.ids["a"] = first.text_at("id")
    expect eve.set_priority("a", 9).status() == 204
    expect eve.dismiss("ann").status() == 204

    retried = ann.keyed("key-1").send_segment("a")
    expect retried.status() == 201 and retried.body == first.body
    expect eve.lists() == "left:a"

    expect ann.keyed("key-2").send_segment("a").status() == 404
    expect ann.plan().status() == 404
    expect eve.by(ann.caller).download("a").status() == 404
  })
}

test "a retry gets its first reply after I'm demoted, also after a crash" {
  with_server(() => {
    ann = Story(sign_up("ann"))
    bo = ann.hire("bo", "engineer")
    first = bo.keyed("key-1").send_segment("a")
    expect ann.set_role("bo", "operator").status() == 204
    for is_restarted in [false, true] {
      if is_restarted {
        kill()
        start([])
      }

      retried = bo.keyed("key-1").send_segment("a")
      expect retried.status() == 201 and retried.body == first.body
    }

    expect bo.keyed("key-2").send_segment("a").status() == 403
    expect ann.get("segments").int_at("items.size") == 1
  })
}

test "a key is remembered for a day" {
  with_server(() => {
    story = Story(sign_up("ann"))
    id = story.keyed("key-1").send_segment("a").text_at("id")
    move_clock(23h)
    expect story.keyed("key-1").send_segment("a").text_at("id") == id
    expect story.get("segments").int_at("items.size") == 1

    move_clock(2h)
    expect story.keyed("key-1").send_segment("a").text_at("id") != id
    expect story.get("segments").int_at("items.size") == 2
  })
}

// Sends one of each write, always under the same keys, and returns the replies.
fn make_every_write(story: Story) -> List<(Int, Text)> {
  keyed = List.filled_by(8, i => story.keyed("key-{i}"))
  replies = [
    send_mission(keyed[0].caller, "Aurora"),
    keyed[1].set_role("bo", "planner"),
    keyed[2].dismiss("bo"),
    keyed[3].send_pass(pass_at("12:00")),
    keyed[4].cancel("B"),
    keyed[5].send_segment("b"),
    keyed[6].set_priority("a", 9),
    keyed[7].report("A", ""),
  ]

  replies.map(reply => (reply.status(), copy reply.body))
}

type CrewChange = give(Role) | dismiss | leave | crash
type CrewChanges = List<CrewChange> where it.size <= 5

const joining: List<CrewChange> = [:give(:lead)]

test "whatever happens in another crew, each retry gets its first reply and isn't done again" (
  changes: CrewChanges,
) {
  set_time_limit(120s)
  with_server(() => {
    (ann, eve, _) = (sign_up("ann"), sign_up("eve"), sign_up("bo"))
    eves = Story(eve)
    var story = Story(ann)
    story.enter("A", pass_at("10:00", bytes: 300))
    story.enter("B", pass_at("11:00", bytes: 300))
    story.upload("a")
    expect story.lists() == "[a] [] left:"
    set_clock("10:30")
    first = make_every_write(story)
    expect first.map(((status, _)) => status) == [201, 204, 204, 201, 204, 201, 204, 204]

    // A retry that was done again would undo these.
    expect story.set_role("bo", "operator").status() == 204
    expect story.set_priority("a", 0).status() == 204

    for change in joining + changes + joining + [:dismiss] {
      match change {
        :give(role) => _ = eves.set_role("ann", role.name)
        :dismiss => _ = eves.dismiss("ann")
        :leave => _ = eves.by(ann).dismiss("ann")
        :crash => {
          kill()
          start([])
        }
      }

      expect make_every_write(story) == first
    }

    expect story.lists() == "[] [b,a] left:"
    expect story.get("crew").text_at("crew.1.role") == "operator"
  })
}
