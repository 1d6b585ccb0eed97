// Runs the whole server beside a plain model of one mission, written from SPEC.md and NOTES.md.
import json
import server/scenarios { kill, move_clock, set_disk_fault, start }
import ./scenes { sign_up, today_at, with_server }
import ./story { final_lists_in, pass_at, Story }

with scenarios

type Small = Int where 0 <= it <= 2
type Pick = Int where 0 <= it <= 5

type Step =
  | upload(size: Small, priority: Small, hours_ahead: Small)
  | set_priority(segment: Pick, priority: Small)  // by its place among the uploads, going round
  | schedule(size: Small, hours_ahead: Small, final_hours_ahead: Small?)
  | cancel(Small)
  | report(pass: Small, received: [Bool; 3])  // by each segment's place in the list, modulo 3
  | let_an_hour_pass
  | set_the_clock_back(hours: Small, is_stopped: Bool)  // by one more than that, but not before 9
  | set_the_clock_back_and_upload
  | crash

// These keep every pass within the day.
type Steps = List<Step> where it.size <= 12
type LaterSteps = List<Step> where it.size <= 10

data ModelSegment { name: Text, bytes: Size, priority: Int, hour: Int }

data ModelPass {
  name: Text,
  bytes: Size,
  hour: Int,
  final_hour: Int,
  names: List<Text> = [],
  flown: List<Text>? = none,  // the names that it had at its first report
}

fn ModelPass.is_open(self, hour: Int) -> Bool { @final_hour > hour and @flown is none }

data Model { hour: Int = 9, segments: List<ModelSegment> = [], passes: List<ModelPass> = [] }

// Leaves the final lists alone, and fills the other passes one at a time from the other segments.
// Returns the plan as `Story.lists` writes it.
fn Model.replan(edit self) -> Text {
  var waiting = @segments.sorted_by(segment => (-segment.priority, segment.hour)), text = ""
  @passes.sort_by(pass => pass.hour)
  hour_now = @hour
  for pass in @passes {
    if not pass.is_open(hour_now) { waiting.retain(segment => not pass.names.has(segment.name)) }
  }

  for edit pass in @passes {
    if pass.is_open(hour_now) {
      var room: Int = pass.bytes
      pass.names.clear()
      for segment in waiting {
        if segment.hour > pass.hour or segment.bytes > room { continue }
        room -= segment.bytes
        pass.names.push(segment.name)
      }
    }

    waiting.retain(segment => not pass.names.has(segment.name))
    text.add("[{pass.names.join(",")}] ")
  }

  "{text}left:{waiting.map(segment => segment.name).join(",")}"
}

// The lists that are final, of the passes that aren't reported, as `final_lists_in` writes them.
fn Model.final_lists(self) -> Text {
  @passes
    .sorted_by(pass => pass.hour)
    .filter(pass => pass.final_hour <= @hour and pass.flown is none)
    .map(pass => "[{pass.names.join(",")}]")
    .join(" ")
}

// Each run begins with these, so that even a short one has a full pass, a leftover, and a list
// that's final two hours before its pass.
const opening: List<Step> = [
  :schedule(1, 0, none),
  :upload(1, 1, 0),
  :upload(0, 0, 0),
  :schedule(0, 2, 0),
  :upload(0, 0, 0),
]

fn on_the_hour(hour: Int) -> Text { "{hour.zero_pad(2)}:00" }

fn Model.upload(edit self, edit story: Story, bytes: Size, priority: Int, hour: Int) {
  name = "s{@segments.size}"
  story.upload(name, priority, bytes, recorded_at: today_at(on_the_hour(hour)))
  @segments.push(ModelSegment { name, bytes, priority, hour })
}

fn Model.report(edit self, story: Story, at: Size, picks: [Bool; 3]) {
  pass = @passes[at]
  flown = pass.flown else pass.names
  var received = List<Text>()
  for i, name in flown {
    if picks[i % 3] { received.push(name) }
  }

  reply = story.report(pass.name, received.reversed().join(" "))
  if pass.hour >= @hour {
    expect reply.text_at("error") == "pass_not_over"
  } else if received.any(name => not pass.names.has(name)) {
    expect reply.text_at("error") == "already_missed"
  } else {
    expect reply.status() == 204
    @passes[at] = ModelPass { ..pass, names: received, flown }
  }
}

fn Model.expect_reports(self, story: Story) {
  for pass in @passes {
    flown = pass.flown else continue
    report = story.get_report(pass.name)
    expect report.int_at("segments.size") == flown.size
    for i, name in flown {
      receiver = @passes.first_where(it => it.flown is not none and it.names.has(name))
      expect report.text_at("segments.{i}.name") == name
      expect report.json_at("segments.{i}.received") == "{pass.names.has(name)}"
      expect report.json_at("segments.{i}.received_in")
        == if receiver is some(found) { json.quote(story.id(found.name)) } else { "null" }
    }
  }
}

fn Model.take_step(edit self, edit story: Story, step: Step) {
  match step {
    :upload(size, priority, hours_ahead) =>
      @upload(edit story, Size(10 + 10 * size), priority, @hour + hours_ahead)
    :set_priority(pick, priority) => {
      edit segment = @segments[pick % @segments.size]
      expect story.set_priority(segment.name, priority).status() == 204
      segment.priority = priority
    }
    :schedule(size, hours_ahead, final_hours_ahead) => {
      (bytes, hour) = (Size(10 + 15 * size), @hour + 1 + hours_ahead)
      final_hour = final_hours_ahead.map(ahead => min(@hour + 1 + ahead, hour))
      name = "p{story.ids.size}"
      final = final_hour.map(on_the_hour)
      story.enter(name, pass_at(on_the_hour(hour), final, bytes, setup_seconds: 50))
      @passes.push(ModelPass { name, bytes, hour, final_hour: final_hour else hour })
    }
    :cancel(at) => {
      if at >= @passes.size { return }
      reply = story.cancel(@passes[at].name)
      if @passes[at].flown is none {
        expect reply.status() == 204
        _ = @passes.remove(at)
      } else {
        expect reply.text_at("error") == "pass_reported"
      }
    }
    :report(at, received) => {
      if at >= @passes.size { return }
      @report(story, at, received)
    }
    :let_an_hour_pass => {
      move_clock(1h)
      @hour += 1
    }
    :set_the_clock_back(hours, is_stopped) => {
      hour = max(@hour - 1 - hours, 9)
      if is_stopped { kill() }
      move_clock(1h * (hour - @hour))
      @hour = hour
      if is_stopped { start([]) }
    }
    :set_the_clock_back_and_upload => {
      move_clock(1h * (9 - @hour))
      @hour = 9
      @upload(edit story, bytes: 10, priority: 2, hour: 9)
    }
    :crash => {
      kill()
      start([])
    }
  }
}

fn Model.follow(edit self, edit story: Story, steps: [Step]) {
  for step in steps {
    @take_step(edit story, step)
    expect story.lists() == @replan()
    @expect_reports(story)
  }
}

fn run_beside_model(steps: [Step]) {
  with_server(() => {
    var story = Story(sign_up("ann")), model = Model {}
    model.follow(edit story, steps)
  })
}

test "the server's plan is a plain model's, as lists become final and passes are canceled" (
  steps: Steps,
) {
  set_time_limit(120s)
  run_beside_model(opening + steps)
}

// After the opening, these have a pass fly with two segments, and miss one.
const first_report: List<Step> = [
  :schedule(2, 0, none),
  :let_an_hour_pass,
  :let_an_hour_pass,
  :report(1, [false, true, true]),
]

test "it's still the model's as passes are reported" (steps: LaterSteps) {
  set_time_limit(120s)
  run_beside_model(opening + first_report + steps)
}

// After the opening, these make a list of two final, and then put its last segment above its first.
const out_of_order: List<Step> = [:schedule(2, 0, none), :let_an_hour_pass, :set_priority(2, 2)]

test "it's still the model's once a final list is out of order of priority" (steps: LaterSteps) {
  set_time_limit(120s)
  run_beside_model(opening + out_of_order + steps)
}

// After the opening, these leave two segments over that a final list has room for.
const fast_clock: List<Step> = [
  :schedule(2, 2, 0),
  :let_an_hour_pass,
  :upload(0, 2, 0),
  :upload(0, 1, 0),
]

type FewSteps = List<Step> where it.size <= 5

test "it's still the model's once the clock is set back" (
  before: FewSteps,
  hours: Small,
  is_stopped: Bool,
  after: FewSteps,
) {
  set_time_limit(120s)
  run_beside_model(opening + fast_clock + before + [:set_the_clock_back(hours, is_stopped)] + after)
}

test "whatever changes are waiting to be planned, a 202 has the model's final lists" (
  planned: FewSteps,
  waiting: FewSteps,
) {
  set_time_limit(120s)
  with_server(() => {
    var story = Story(sign_up("ann")), model = Model {}
    model.follow(edit story, opening + out_of_order + planned + [:upload(0, 0, 0)])

    // These all come in the pause after that upload's plan. A restart would end the pause.
    for step in waiting + [:upload(0, 2, 0)] {
      if step is not (:crash | :set_the_clock_back(_, true)) { model.take_step(edit story, step) }
    }

    set_disk_fault(:full)
    for _ in 0..3 {
      expect final_lists_in(story.plan()) == model.final_lists()
      model.take_step(edit story, :let_an_hour_pass)
    }

    set_disk_fault(:ok)
    expect story.lists() == model.replan()
  })
}
