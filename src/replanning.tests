import ./window { Window }

const start_time = Moment.epoch() + 1h

fn plan_with(segment_ids: List<Text>) -> SavedPlan {
  window = Window { starts_at: start_time, ends_at: start_time + 1m, setup: 0s, bits_per_second: 8 }
  downlink = SavedDownlink { pass_id: "p", window, unused_bits: 0, segment_ids }
  SavedPlan { computed_at: Moment.epoch(), downlinks: [downlink] }
}

test "a plan that would change a pass is refused once that pass has begun" {
  previous = plan_with(["a", "b"])
  changed = each(plan_with(["a"]), plan_with(["b", "a"]), plan_with(["a", "b", "c"]))
  expect keeps_begun_passes(previous, changed, start_time - 1us)
  expect not keeps_begun_passes(previous, changed, start_time)
  expect keeps_begun_passes(previous, previous, start_time)
}

test "a pass that began before it was ever planned stays empty, and any pass may be canceled" {
  no_passes = SavedPlan { computed_at: Moment.epoch() }
  expect keeps_begun_passes(no_passes, plan_with([]), start_time)
  expect not keeps_begun_passes(no_passes, plan_with(["a"]), start_time)
  expect keeps_begun_passes(plan_with(["a"]), no_passes, start_time)
}
