import json
import tasks
import server/members
import server/rules
import server/saved_state
import server/scenarios { anonymous, as_user, kill, start }
import ./main
import ./replanning
import ./scenes { found_mission, hire, sign_up, with_other_server, with_server }
import ./state { store_options }

with scenarios

test "a mission needs a signed-in founder and a name, and survives a crash" {
  with_server(() => {
    ann = sign_up("ann")
    expect anonymous().post("/missions", `{"name":"Aurora"}`).status() == 401
    expect ann.post("/missions", `{"name":" "}`).status() == 400
    expect ann.post("/missions", `{"name":"Aurora"}`).text_at("name") == "Aurora"

    kill()
    start([])
    expect ann.get("/missions").text_at("items.0.role") == "lead"
  })
}

test "a lead gives out roles and takes them away" {
  with_server(() => {
    ann = sign_up("ann")
    mission = found_mission(ann)
    bo = hire(ann, mission, "bo", "planner")
    expect bo.get("{mission}/crew").text_at("crew.1.name") == "bo"
    expect bo.get("/missions").text_at("items.0.role") == "planner"
    expect bo.put("{mission}/crew/bo", `{"role":"lead"}`).status() == 403
    expect ann.put("{mission}/crew/nobody", `{"role":"lead"}`).status() == 404

    expect ann.delete("{mission}/crew/bo").status() == 204
    expect bo.get("{mission}/crew").status() == 404
    expect bo.get("/missions").int_at("items.size") == 0
  })
}

test "when two leads step down at once, one has to stay" {
  with_server(() => {
    ann = sign_up("ann")
    mission = found_mission(ann)
    leads = [ann, hire(ann, mission, "bo", "lead")]
    statuses = simulate(only: [], () => {
      tasks.map(leads, lead => lead.delete("{mission}/crew/{lead.name}").status())
    })

    expect statuses.sorted() == [204, 409]
  })
}

test "an account can found 1,000 missions" {
  set_time_limit(120s)
  with_server(() => {
    ann = sign_up("ann")
    for _ in 0..1_000 { _ = found_mission(ann) }
    expect ann.post("/missions", `{"name":"Aurora"}`).text_at("error") == "too_many_missions"
    expect sign_up("bo").post("/missions", `{"name":"Aurora"}`).status() == 201
  })
}

fn send_login(path: Str, name: Str) -> scenarios.Reply {
  anonymous()
    .post(path, json.object().put("name", name).put("password", "a long password").finish())
}

test "nobody joins under an email address, since no lead could add them to a crew" {
  with_server(() => {
    refused = send_login("/join", "bo@example.com")
    expect refused.status() == 400 and refused.text_at("error") == "bad_name"
    expect send_login("/login", "bo@example.com").status() == 401
  })
}

// It has an account that's named by an email address, as an older release's data may.
fn server_with_an_address() {
  with saved_state.Store = database.open(store_options) {
    password = members.hash_password("a long password", database)
    database.change(rules.no_caller(), (_, tx) => {
      _ = members.add_account(edit tx, "bo@example.com", password, database)
    })

    main.serve("127.0.0.1", scenarios.port, replanning.replan)
  }
}

test "a founder who's named by an email address can be demoted and dismissed" {
  with_other_server(server_with_an_address, () => {
    bo = as_user("bo").with_login(send_login("/login", "bo@example.com"))
    mission = found_mission(bo)
    ann = hire(bo, mission, "ann", "lead")
    seat = "{mission}/crew/bo@example.com"
    expect ann.put(seat, `{"role":"operator"}`).status() == 204
    expect bo.get("/missions").text_at("items.0.role") == "operator"
    expect ann.delete(seat).status() == 204
    expect bo.get("{mission}/plan").status() == 404

    // Nothing shows that the address is theirs, so it lets nobody in.
    expect ann.put(seat, `{"role":"operator"}`).status() == 404
  })
}

// Each of these means something in a path, an address or a comparison of names.
const odd_pieces: List<Text> = [
  "@", ".", "/", "%2F", "?", "#", "+", " ", "*", "É", "ß", "example.com",
]

type PieceIndex = Int where 0 <= it < odd_pieces.size
type Pieces = List<PieceIndex> where it.size <= 4

test "whatever name an account is given, a lead can add it, list it and dismiss it" (
  pieces: Pieces,
) {
  with_server(() => {
    ann = sign_up("ann")
    mission = found_mission(ann)
    name = "Bo{pieces.map(at => odd_pieces[at]).join("")}b"
    joined = send_login("/join", name)
    if joined.status() == 400 and not pieces.is_empty() { return }

    bo = as_user("bo").with_login(joined)
    seat = "{mission}/crew/{name.percent_encode()}"
    expect ann.put(seat, `{"role":"lead"}`).status() == 204
    expect bo.get("{mission}/crew").text_at("crew.1.name") == name
    expect ann.delete(seat).status() == 204
    expect bo.get("{mission}/crew").status() == 404
  })
}
