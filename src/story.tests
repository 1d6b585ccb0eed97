// The steps that scenario tests take in a mission, whose passes and segments go by their names.
// Only fetching the plan waits for planning, so do that first if a list has to be planned before
// the clock moves or the disk fails.
import json { Json, RawJson }
import server/scenarios { Reply, TestClient }
import ./scenes { moment_at, send_mission, sign_up }

// `mission` is the mission's path, and `caller` sends each request.
pub data Story { caller: TestClient, mission: Text, ids: Map<Text, Text> = Map() }

// Founds a mission.
pub fn Story.new(lead: TestClient, name: Str? = none) -> Story {
  founded = send_mission(lead, name else "{lead.name}'s mission")
  Story { caller: lead, mission: "/missions/{founded.text_at("id")}" }
}

// The same mission, with the names that it has so far, for another caller.
pub fn Story.by(self, caller: TestClient) -> Story { Story { ..self, caller } }

pub fn Story.keyed(self, key: Str) -> Story { @by(@caller.with_header("idempotency-key", key)) }

pub fn Story.id(self, name: Str) -> Text { @ids.get(name) else panic("it was entered or uploaded") }

pub fn Story.get(self, path: Str) -> Reply { @caller.get("{@mission}/{path}") }
pub fn Story.put(self, path: Str, body: Str) -> Reply { @caller.put("{@mission}/{path}", body) }

// ## The crew

pub fn Story.set_role(self, name: Str, role: Str) -> Reply {
  @put("crew/{name.percent_encode()}", json.object().put("role", role).finish())
}

pub fn Story.dismiss(self, name: Str) -> Reply {
  @caller.delete("{@mission}/crew/{name.percent_encode()}")
}

// Signs someone up, gives them a role, and returns the mission with them as its caller.
pub fn Story.hire(self, name: Str, role: Str) -> Story {
  member = sign_up(name)
  expect @set_role(name, role).status() == 204
  @by(member)
}

// ## Passes

// Its times aren't Moments, so that a test can send bad ones.
pub data PassRequest {
  starts_at: Text,
  ends_at: Text,
  final_at: RawJson?,
  setup_seconds: Int,
  bits_per_second: Int,
}

pub PassRequest is Json

// A pass that has 10 s left after set-up, in which it carries `bytes`.
pub fn pass_at(
  starts: Str,
  final: Str? = none,
  bytes: Int = 200,
  setup_seconds: Int = 0,
) -> PassRequest {
  expect bytes % 5 == 0
  PassRequest {
    starts_at: "{moment_at(starts)}",
    ends_at: "{moment_at(starts) + 1s * setup_seconds + 10s}",
    final_at: final.map(clock => json.encode_raw(moment_at(clock))),
    setup_seconds,
    bits_per_second: bytes * 8 / 10,
  }
}

pub fn Story.send_pass(self, pass: PassRequest) -> Reply {
  @caller.post("{@mission}/passes", json.encode(pass))
}

pub fn Story.enter(edit self, name: Str, pass: PassRequest) { @name_new(name, @send_pass(pass)) }

pub fn Story.cancel(self, pass: Str) -> Reply { @caller.delete("{@mission}/passes/{@id(pass)}") }

// `received` is a list of names, as in "a c".
pub fn Story.report(self, pass: Str, received: Str) -> Reply {
  ids = received.words().map(name => @id(name))
  @put("passes/{@id(pass)}/report", json.object().put("received", ids).finish())
}

pub fn Story.get_report(self, pass: Str) -> Reply { @get("passes/{@id(pass)}/report") }

// ## Segments

const the_day_before = "2027-02-28T09:00:00Z"

// Unless it has other `contents`, the file is `bytes` of its own name, over and over.
pub fn Story.send_segment(
  self,
  name: Str,
  priority: Int = 1,
  bytes: Size = 100,
  recorded_at: Str = the_day_before,
  contents: [u8]? = none,
) -> Reply {
  query = "name={name.percent_encode()}&priority={priority}"
    + "&recorded_at={recorded_at.percent_encode()}"
  repeated = name.repeat(bytes)
  file = contents else repeated.bytes.first_items(bytes)
  @caller.call_with_bytes("POST", "{@mission}/segments?{query}", file)
}

pub fn Story.upload(
  edit self,
  name: Str,
  priority: Int = 1,
  bytes: Size = 100,
  recorded_at: Str = the_day_before,
) {
  @name_new(name, @send_segment(name, priority, bytes, recorded_at))
}

// The last of them gets `lowest` as its priority, and each one before it gets one more.
pub fn Story.upload_ranked(edit self, names: Str, lowest: Int = 1) {
  words = names.words().list()
  for at, name in words { @upload(name, priority: lowest + words.size - 1 - at) }
}

pub fn Story.set_priority(self, segment: Str, priority: Int) -> Reply {
  @put("segments/{@id(segment)}/priority", json.object().put("priority", priority).finish())
}

pub fn Story.download(self, segment: Str) -> Reply { @get("segments/{@id(segment)}/file") }

fn Story.name_new(edit self, name: Str, reply: Reply) {
  expect reply.status() == 201
  @ids[name] = reply.text_at("id")
}

// ## Plans and reports

pub fn Story.plan(self) -> Reply { @get("plan") }

// Each pass's segments in the plan, and then the leftovers, as in "[a,b] [] left:c".
pub fn Story.lists(self) -> Text {
  plan = @plan()
  (lists_at(plan, "downlinks") + ["left:{names_at(plan, "leftovers")}"]).join(" ")
}

// The final lists in the reply that says a plan isn't ready, as in "[a,b] []".
pub fn final_lists_in(waiting: Reply) -> Text {
  expect waiting.status() == 202 and waiting.text_at("status") == "planning"
  lists_at(waiting, "final_downlinks").join(" ")
}

// Each segment in a pass's report, and whether it was received, as in "a:true b:false".
pub fn Story.flown(self, pass: Str) -> Text {
  report = @get_report(pass)
  map_items(report, "segments", at => {
    "{report.text_at("{at}.name")}:{report.json_at("{at}.received")}"
  }).join(" ")
}

// Calls `show` with the path of each item in one of the reply's lists.
pub fn map_items(reply: Reply, list: Str, show: fn(Str) -> Text) -> List<Text> {
  List.filled_by(Size(reply.int_at("{list}.size")), i => show("{list}.{i}"))
}

fn names_at(plan: Reply, list: Str) -> Text {
  map_items(plan, list, at => plan.text_at("{at}.name")).join(",")
}

fn lists_at(plan: Reply, downlinks: Str) -> List<Text> {
  map_items(plan, downlinks, at => "[{names_at(plan, "{at}.segments")}]")
}
