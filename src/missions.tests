import json
import tasks
import server/members
import server/rules
import server/saved_state
import server/scenarios { anonymous, as_user, kill, start }
import ./main
import ./replanning
import ./scenes { send_mission, sign_up, with_other_server, with_server }
import ./story { pass_at, Story }
import ./state { store_options }

with scenarios

test "a mission needs a signed-in founder and a name, and survives a crash" {
  with_server(() => {
    ann = sign_up("ann")
    expect send_mission(anonymous(), "Aurora").status() == 401
    expect send_mission(ann, " ").status() == 400
    expect send_mission(ann, "Aurora").text_at("name") == "Aurora"

    kill()
    start([])
    expect ann.get("/missions").text_at("items.0.role") == "lead"
  })
}

test "a lead gives out roles and takes them away" {
  with_server(() => {
    ann = Story(sign_up("ann"))
    bo = ann.hire("bo", "planner")
    expect bo.get("crew").text_at("crew.1.name") == "bo"
    expect bo.caller.get("/missions").text_at("items.0.role") == "planner"
    expect bo.set_role("bo", "lead").status() == 403
    expect ann.set_role("nobody", "lead").status() == 404

    expect ann.dismiss("bo").status() == 204
    expect bo.get("crew").status() == 404
    expect bo.caller.get("/missions").int_at("items.size") == 0
  })
}

test "a malformed request gets 400 before its sender's role or mission is looked at" {
  with_server(() => {
    var story = Story(sign_up("ann"))
    story.enter("A", pass_at("10:00"))
    story.upload("a")
    (operator, outsider) = (story.hire("bo", "operator"), story.by(sign_up("eve")))
    for (refused, status) in [(operator, 403), (outsider, 404)] {
      expect refused.put("segments/{story.id("a")}/priority", `{"priority": "2"}`).status() == 400
      expect refused.put("passes/{story.id("A")}/report", `{}`).status() == 400
      expect refused.set_priority("a", 2).status() == status
      expect refused.report("A", "").status() == status
    }
  })
}

test "when two leads step down at once, one has to stay" {
  with_server(() => {
    ann = Story(sign_up("ann"))
    leads = [ann, ann.hire("bo", "lead")]
    statuses = simulate(only: [], () => {
      tasks.map(leads, lead => lead.dismiss(lead.caller.name).status())
    })

    expect statuses.sorted() == [204, 409]
  })
}

test "an account can found 1,000 missions" {
  set_time_limit(120s)
  with_server(() => {
    ann = sign_up("ann")
    for _ in 0..1_000 { _ = Story(ann) }
    expect send_mission(ann, "Aurora").text_at("error") == "too_many_missions"
    expect send_mission(sign_up("bo"), "Aurora").status() == 201
  })
}

fn send_login(path: Str, name: Str, password: Str = "a long password") -> scenarios.Reply {
  anonymous().post(path, json.object().put("name", name).put("password", password).finish())
}

test "logging out ends just that token, also after a crash" {
  with_server(() => {
    first = as_user("ann").with_login(send_login("/join", "ann"))
    second = as_user("ann").with_login(send_login("/login", "ann"))
    expect first.post("/logout", "").status() == 204
    for is_restarted in [false, true] {
      if is_restarted {
        kill()
        start([])
      }

      expect first.get("/missions").status() == 401 and second.get("/missions").status() == 200
    }

    expect send_login("/login", "ann", password: "a wrong password").status() == 401
  })
}

test "nobody joins under an email address, since no lead could add them to a crew" {
  with_server(() => {
    refused = send_login("/join", "bo@example.com")
    expect refused.status() == 400 and refused.text_at("error") == "bad_name"
    expect send_login("/login", "bo@example.com").status() == 401
  })
}

// It has an account that's named by an email address, as an older release's data may.
fn server_with_an_address() {
  with saved_state.Store = database.open(store_options) {
    password = members.hash_password("a long password", database)
    database.change(rules.no_caller(), (_, tx) => {
      _ = members.add_account(edit tx, "bo@example.com", password, database)
    })

    main.serve("127.0.0.1", scenarios.port, replanning.replan)
  }
}

test "a founder who's named by an email address can be demoted and dismissed" {
  with_other_server(server_with_an_address, () => {
    bo = Story(as_user("bo").with_login(send_login("/login", "bo@example.com")))
    ann = bo.hire("ann", "lead")
    name = "bo@example.com"
    expect ann.set_role(name, "operator").status() == 204
    expect bo.caller.get("/missions").text_at("items.0.role") == "operator"
    expect ann.dismiss(name).status() == 204
    expect bo.plan().status() == 404

    // Nothing shows that the address is theirs, so it lets nobody in.
    expect ann.set_role(name, "operator").status() == 404
  })
}

// Each of these means something in a path, an address or a comparison of names.
const odd_pieces: List<Text> = [
  "@", ".", "/", "%2F", "?", "#", "+", " ", "*", "É", "ß", "example.com",
]

type PieceIndex = Int where 0 <= it < odd_pieces.size
type Pieces = List<PieceIndex> where it.size <= 4

test "whatever name an account is given, a lead can add it, list it and dismiss it" (
  pieces: Pieces,
) {
  with_server(() => {
    ann = Story(sign_up("ann"))
    name = "Bo{pieces.map(at => odd_pieces[at]).join("")}b"
    joined = send_login("/join", name)
    if joined.status() == 400 and not pieces.is_empty() { return }

    bo = ann.by(as_user("bo").with_login(joined))
    expect ann.set_role(name, "lead").status() == 204
    expect bo.get("crew").text_at("crew.1.name") == name
    expect ann.dismiss(name).status() == 204
    expect bo.get("crew").status() == 404
  })
}
