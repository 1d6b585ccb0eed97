// Steps that the scenario tests share.
import json
import time
import server/scenarios { Reply, TestClient, anonymous, as_user, move_clock }
import ./main

pub fn with_server(scene: fn()) { scenarios.run(main.main, scene) }

// Runs a scene on a server that a test has put together itself, around `main.serve`.
pub fn with_other_server<E>(server: concurrent fn() fails E, scene: fn()) {
  scenarios.run(() => {
    server() catch _ { return 1 }
    0
  }, scene)
}

pub fn sign_up(name: Str) -> TestClient {
  as_user(name).with_login(anonymous().post("/join", "name={name}&password={name}+password", :form))
}

pub fn send_mission(founder: TestClient, name: Str) -> Reply {
  founder.post("/missions", json.object().put("name", name).finish())
}

// Returns the new mission's path.
pub fn found_mission(lead: TestClient) -> Text {
  "/missions/{send_mission(lead, "{lead.name}'s mission").text_at("id")}"
}

// Signs someone up, and gives them a role in the mission.
pub fn hire(lead: TestClient, mission: Str, name: Str, role: Str) -> TestClient {
  member = sign_up(name)
  reply = lead.put("{mission}/crew/{name}", json.object().put("role", role).finish())
  expect reply.status() == 204
  member
}

// A scene begins at 09:00 on this day.
pub fn today_at(clock: Str) -> Text { "2027-03-01T{clock}:00Z" }

pub fn moment_at(clock: Str) -> Moment { time.parse(today_at(clock)) else panic("it's a time") }
pub fn set_clock(clock: Str) { move_clock(moment_at(clock) - Clock.now()) }

// A pass that begins on the hour, and has 10 s left after set-up, in which it carries `bytes`.
pub fn pass_json(hour: Int, bytes: Int, final_hour: Int? = none) -> Text {
  expect bytes % 5 == 0
  var pass = json.object()
    .put("starts_at", today_at("{hour.zero_pad(2)}:00"))
    .put("ends_at", today_at("{hour.zero_pad(2)}:01"))
    .put("setup_seconds", 50)
    .put("bits_per_second", bytes * 8 / 10)
  if final_hour is some(final) {
    pass = pass.put("final_at", today_at("{final.zero_pad(2)}:00"))
  }

  pass.finish()
}

// Returns the new pass's id.
pub fn add_pass(
  planner: TestClient,
  mission: Str,
  hour: Int,
  bytes: Int,
  final_hour: Int? = none,
) -> Text {
  planner.post("{mission}/passes", pass_json(hour, bytes, final_hour)).text_at("id")
}

pub fn add_segment(
  engineer: TestClient,
  mission: Str,
  name: Str,
  priority: Int,
  contents: [u8],
  recorded: Str = "08:00",
) -> Reply {
  query = "name={name}&priority={priority}&recorded_at={today_at(recorded)}"
  engineer.call_with_bytes("POST", "{mission}/segments?{query}", contents)
}

fn names_at(plan: Reply, list: Str) -> List<Text> {
  List.filled_by(Size(plan.int_at("{list}.size")), i => plan.text_at("{list}.{i}.name"))
}

fn lists_at(plan: Reply, downlinks: Str) -> List<Text> {
  List.filled_by(Size(plan.int_at("{downlinks}.size")), i => {
    "[{names_at(plan, "{downlinks}.{i}.segments").join(",")}]"
  })
}

// Each pass's segments by name, and then the leftovers, as in "[a,b] [] left:c".
pub fn summary(client: TestClient, mission: Str) -> Text {
  plan = client.get("{mission}/plan")
  (lists_at(plan, "downlinks") + ["left:{names_at(plan, "leftovers").join(",")}"]).join(" ")
}

// The final lists in the reply that says a plan isn't ready, as in "[a,b] []".
pub fn final_summary(waiting: Reply) -> Text {
  expect waiting.status() == 202 and waiting.text_at("status") == "planning"
  lists_at(waiting, "final_downlinks").join(" ")
}

// Uploads a file that's its own name, over and over.
pub fn add_sized(client: TestClient, mission: Str, name: Str, priority: Int, bytes: Size) -> Reply {
  add_segment(client, mission, name, priority, name.repeat(bytes))
}

// A pass of 10 s, with no set-up, which carries 200 bytes at the usual rate.
pub fn short_pass(starts: Str, final: Str? = none, bits_per_second: Int = 160) -> Text {
  starts_at = moment_at(starts)
  var pass = json.object()
    .put("starts_at", "{starts_at}")
    .put("ends_at", "{starts_at + 10s}")
    .put("setup_seconds", 0)
    .put("bits_per_second", bits_per_second)
  if final is some(clock) { pass = pass.put("final_at", "{moment_at(clock)}") }
  pass.finish()
}

pub fn enter(planner: TestClient, mission: Str, pass: Str) -> Reply {
  reply = planner.post("{mission}/passes", pass)
  expect reply.status() == 201
  reply
}

// Uploads a segment that was recorded the day before, and returns the plan that follows.
pub fn upload(
  engineer: TestClient,
  mission: Str,
  name: Str,
  priority: Int,
  bytes: Size = 100,
) -> Text {
  query = "name={name}&priority={priority}&recorded_at=2027-02-28T09:00:00Z"
  reply = engineer.call_with_bytes("POST", "{mission}/segments?{query}", name.repeat(bytes))
  expect reply.status() == 201
  summary(engineer, mission)
}

pub fn send_report(planner: TestClient, mission: Str, pass_id: Str, received: List<Text>) -> Reply {
  planner.put("{mission}/passes/{pass_id}/report", json.object().put("received", received).finish())
}

pub fn send_priority(engineer: TestClient, mission: Str, segment_id: Str, priority: Int) -> Reply {
  body = json.object().put("priority", priority).finish()
  engineer.put("{mission}/segments/{segment_id}/priority", body)
}
