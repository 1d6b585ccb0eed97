// A mission for the tickets' cases, whose passes and segments go by their names.
import server/scenarios { Reply, TestClient }
import ./scenes { enter, found_mission, send_report, short_pass, summary, upload }

pub data Story { lead: TestClient, mission: Text, ids: Map<Text, Text> = Map() }

pub fn Story.new(lead: TestClient) -> Story { Story { lead, mission: found_mission(lead) } }

pub fn Story.id(self, name: Str) -> Text { @ids.get(name) else panic("it was entered or uploaded") }
pub fn Story.path(self, pass: Str) -> Text { "{@mission}/passes/{@id(pass)}" }
pub fn Story.lists(self) -> Text { summary(@lead, @mission) }
pub fn Story.plan(self) -> Reply { @lead.get("{@mission}/plan") }

// `room` is how many segments the pass carries.
pub fn Story.enter(edit self, name: Str, starts: Str, final: Str? = none, room: Int = 3) {
  pass = short_pass(starts, final, bits_per_second: 80 * room)
  @ids[name] = enter(@lead, @mission, pass).text_at("id")
  _ = @lists()
}

// The last of them gets `lowest` as its priority, and each one before it gets one more.
pub fn Story.upload(edit self, names: Str, lowest: Int = 1) {
  words = names.words().list()
  for at, name in words {
    _ = upload(@lead, @mission, name, priority: lowest + words.size - 1 - at)
    listed = @lead.get("{@mission}/segments")
    @ids[name] = listed.text_at("items.{listed.int_at("items.size") - 1}.id")
  }
}

pub fn Story.report(self, pass: Str, names: Str) -> Reply {
  send_report(@lead, @mission, @id(pass), names.words().map(name => @id(name)))
}

// Such as "a:true b:false".
pub fn Story.flown(self, pass: Str) -> Text {
  report = @lead.get("{@path(pass)}/report")
  List
    .filled_by(Size(report.int_at("segments.size")), i => {
      "{report.text_at("segments.{i}.name")}:{report.json_at("segments.{i}.received")}"
    })
    .join(" ")
}
