// Runs the whole server beside a plain model of one mission, written from SPEC.md and NOTES.md.
import server/scenarios { kill, move_clock, start }
import ./scenes { add_pass, add_segment, found_mission, sign_up, summary, with_server }

with scenarios

type Small = Int where 0 <= it <= 2

type Step =
  | upload(size: Small, priority: Small, hours_ahead: Small)
  | schedule(size: Small, hours_ahead: Small, final_hours_ahead: Small?)
  | cancel(Small)
  | let_an_hour_pass
  | crash

type Steps = List<Step> where it.size <= 12

data ModelSegment { name: Text, bytes: Size, priority: Int, hour: Int }
data ModelPass { id: Text, bytes: Size, hour: Int, final_hour: Int, names: List<Text> = [] }
data Model { hour: Int = 9, segments: List<ModelSegment> = [], passes: List<ModelPass> = [] }

// Leaves the final lists alone, and fills the other passes one at a time from the other segments.
// Returns the plan as `summary` writes it.
fn Model.replan(edit self) -> Text {
  var waiting = @segments.sorted_by(segment => (-segment.priority, segment.hour)), text = ""
  @passes.sort_by(pass => pass.hour)
  hour_now = @hour
  for pass in @passes {
    if pass.final_hour <= hour_now { waiting.retain(segment => not pass.names.has(segment.name)) }
  }

  for edit pass in @passes {
    if pass.final_hour > hour_now {
      var room: Int = pass.bytes
      pass.names.clear()
      for segment in waiting {
        if segment.hour > pass.hour or segment.bytes > room { continue }
        room -= segment.bytes
        pass.names.push(segment.name)
      }
    }

    waiting.retain(segment => not pass.names.has(segment.name))
    text.add("[{pass.names.join(",")}] ")
  }

  "{text}left:{waiting.map(segment => segment.name).join(",")}"
}

// Each run begins with these, so that even a short one has a full pass, a leftover, and a list
// that's final two hours before its pass.
const opening: List<Step> = [
  :schedule(1, 0, none),
  :upload(1, 1, 0),
  :upload(0, 0, 0),
  :schedule(0, 2, 0),
  :upload(0, 0, 0),
]

test "the server's plan is a plain model's, as lists become final and passes are canceled" (
  steps: Steps,
) {
  set_time_limit(120s)
  with_server(() => {
    lead = sign_up("ann")
    mission = found_mission(lead)
    var model = Model {}
    for number, step in opening + steps {
      match step {
        :upload(size, priority, hours_ahead) => {
          (name, bytes, hour) = ("s{number}", Size(10 + 10 * size), model.hour + hours_ahead)
          recorded = "{hour.zero_pad(2)}:00"
          expect add_segment(lead, mission, name, priority, "x".repeat(bytes), recorded).status()
            == 201
          model.segments.push(ModelSegment { name, bytes, priority, hour })
        }
        :schedule(size, hours_ahead, final_hours_ahead) => {
          (bytes, hour) = (Size(10 + 15 * size), model.hour + 1 + hours_ahead)
          final_hour = final_hours_ahead.map(ahead => min(model.hour + 1 + ahead, hour))
          id = add_pass(lead, mission, hour, bytes, final_hour)
          model.passes.push(ModelPass { id, bytes, hour, final_hour: final_hour else hour })
        }
        :cancel(at) => {
          if at >= model.passes.size { continue }
          expect lead.delete("{mission}/passes/{model.passes.remove(at).id}").status() == 204
        }
        :let_an_hour_pass => {
          move_clock(1h)
          model.hour += 1
        }
        :crash => {
          kill()
          start([])
        }
      }

      expect summary(lead, mission) == model.replan()
    }
  })
}
