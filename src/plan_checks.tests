import ./state { SavedDownlink }
import ./window { Window }

const start_time = Moment.epoch() + 1h

// It carries 60 bytes.
const the_window = Window {
  starts_at: start_time,
  ends_at: start_time + 1m,
  final_at: start_time,
  setup: 0s,
  bits_per_second: 8,
}

fn may_follow(previous: SavedPlan, plan: SavedPlan, now: Moment) -> Bool {
  keeps_begun_passes(previous, plan, now, id => id == "p")
}

fn plan_with(segment_ids: List<Text>) -> SavedPlan {
  downlink = SavedDownlink { pass_id: "p", window: the_window, unused_bits: 0, segment_ids }
  SavedPlan { computed_at: Moment.epoch(), downlinks: [downlink] }
}

test "a plan that would change a pass is refused once that pass has begun" {
  previous = plan_with(["a", "b"])
  changed = each(plan_with(["a"]), plan_with(["b", "a"]), plan_with(["a", "b", "c"]))
  expect may_follow(previous, changed, start_time - 1us)
  expect not may_follow(previous, changed, start_time)
  expect may_follow(previous, previous, start_time)
}

test "a pass that began before it was ever planned stays empty, and any pass may be canceled" {
  no_passes = SavedPlan { computed_at: Moment.epoch() }
  expect may_follow(no_passes, plan_with([]), start_time)
  expect not may_follow(no_passes, plan_with(["a"]), start_time)
  expect keeps_begun_passes(plan_with(["a"]), no_passes, start_time, _ => false)
}

test "a pass that has begun isn't dropped from the plan unless it's canceled" {
  expect not may_follow(plan_with(["a"]), SavedPlan { computed_at: Moment.epoch() }, start_time)
}
