import ./window { Window }

const final_time = Moment.epoch() + 1h

// It carries 60 bytes.
const the_window = Window {
  starts_at: final_time + 1h,
  ends_at: final_time + 61m,
  final_at: final_time,
  setup: 0s,
  bits_per_second: 8,
}

fn may_follow(previous: SavedPlan, plan: SavedPlan, now: Moment) -> Bool {
  keeps_unreported_final_lists(previous, plan, now, id => id == "p")
}

fn plan_with(segment_ids: List<Text>) -> SavedPlan {
  downlink = SavedDownlink { pass_id: "p", window: the_window, unused_bits: 0, segment_ids }
  SavedPlan { computed_at: Moment.epoch(), downlinks: [downlink] }
}

test "a plan that would change a pass is refused once its list is final" {
  previous = plan_with(["a", "b"])
  changed = each(plan_with(["a"]), plan_with(["b", "a"]), plan_with(["a", "b", "c"]))
  expect may_follow(previous, changed, final_time - 1us)
  expect not may_follow(previous, changed, final_time)
  expect may_follow(previous, previous, final_time)
}

test "a list that was final before it was ever planned stays empty, and any pass may be canceled" {
  no_passes = SavedPlan { computed_at: Moment.epoch() }
  expect may_follow(no_passes, plan_with([]), final_time)
  expect not may_follow(no_passes, plan_with(["a"]), final_time)
  expect keeps_unreported_final_lists(plan_with(["a"]), no_passes, final_time, _ => false)
}

test "a final list isn't dropped from the plan unless its pass is canceled" {
  expect not may_follow(plan_with(["a"]), SavedPlan { computed_at: Moment.epoch() }, final_time)
}

test "a reported list may lose any of its misses, and can't change in any other way" {
  was: List<Text> = ["a", "b", "c", "d"]
  report = Report { reported_at: final_time, flown_ids: was, received_ids: Set.of(["a", "c"]) }
  for list in ["a b c d", "a c d", "a b c", "a c"] {
    expect only_loses_misses(was, list.words().map(id => copy id), report)
  }

  for list in ["", "a", "b c d", "c a", "a c b", "a c e", "a a c"] {
    expect not only_loses_misses(was, list.words().map(id => copy id), report)
  }

  expect not only_loses_misses(["a", "c"], ["a", "b", "c"], report)
}
