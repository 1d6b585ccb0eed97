// Plans a mission from its stored rows. The claims here carry the planner's over to the plan that's
// saved, which names its segments and passes by id.
part proofs/stored_plan

import ./access { Viewer }
import ./planner { Place }
import ./state { SavedDownlink, SavedPlan, Segment, State }

pub fn compute_plan(state: State, viewer: Viewer, mission: Str, now: Moment) -> SavedPlan {
  claim result.revision == state.revisions_of(mission).latest and result.computed_at == now

  // It's the planner's plan for the stored rows, so all of the planner's claims are true of it.
  claim is_same_plan(
    result,
    planner.make_plan(
      stored_segments(state, viewer, mission),
      stored_passes(state, viewer, mission),
      now,
    ),
  )

  // Each stored segment is listed once, and nothing else is.
  claim every id: Text {
    result.count(id) == if state.segment(mission, id) is none { 0 } else { 1 }
  }

  // So is each stored pass, with its own window and the time of its first report.
  claim every id: Text {
    result.downlinks.count(downlink => downlink.pass_id == id)
      == if state.pass(mission, id) is none { 0 } else { 1 }
  }

  claim every downlink in result.downlinks {
    state.pass(mission, downlink.pass_id) == downlink.window
      and state.report(mission, downlink.pass_id)?.reported_at == downlink.reported_at
  }

  // A pass's stored files fit in it, and `unused_bits` is what they leave.
  claim every downlink in result.downlinks {
    downlink.unused_bits >= 0
      and downlink.unused_bits
        == downlink.window.capacity_bits()
          - downlink.segment_ids.sum(id => state.bits_of(mission, id))
  }

  // No leftover would fit in a pass that isn't reported, whose list isn't final, and that starts
  // once it's been recorded.
  claim every id in result.leftover_ids {
    every downlink in result.downlinks {
      if state.segment(mission, id) is some(left)
          and now < downlink.window.final_at
          and downlink.reported_at is none
          and left.recorded_at <= downlink.window.starts_at {
        state.bits_of(mission, id) > downlink.unused_bits
      }
    }
  }

  // Each pass's list was recorded in time, and unless it's final, goes by the stored priorities.
  claim every downlink in result.downlinks { is_valid_list(state, mission, downlink) }
  claim every downlink in result.downlinks {
    if now < downlink.window.final_at and downlink.reported_at is none {
      is_by_rank(state, mission, downlink.segment_ids)
    }
  }

  // A reported pass lists only what it received, whatever the clock and the previous plan say.
  claim every downlink in result.downlinks {
    if state.report(mission, downlink.pass_id) is some(report) {
      every id in downlink.segment_ids { report.received_ids.has(id) }
    }
  }

  // A list that's final or reported loses its misses and is otherwise kept, whatever its
  // priorities are now, if the previous plan had no repeats and the list was valid.
  claim if state.plan(mission) is some(previous) and has_no_repeats(previous) {
    every was in previous.downlinks {
      every downlink in result.downlinks {
        if downlink.pass_id == was.pass_id
            and downlink.window == was.window
            and (was.window.final_at <= now or state.report(mission, was.pass_id) is not none)
            and is_valid_list(state, mission, was) {
          downlink.segment_ids == less_misses(state, mission, was)
        }
      }
    }
  }

  segments = stored_segments(state, viewer, mission)
  passes = stored_passes(state, viewer, mission)
  plan = planner.make_plan(segments, passes, now)
  saved = by_id(plan, now, state.revisions_of(mission).latest)

  proof lists_only_what_was_given(plan, segments)
  prove every id: Text {
    saved.count(id) == if segments.any(segment => segment.id == id) { 1 } else { 0 }
  } by {
    counts_by_id(saved, plan, segments, id)
  }

  prove every id: Text {
    saved.downlinks.count(downlink => downlink.pass_id == id)
      == if passes.any(pass => pass.id == id) { 1 } else { 0 }
  } by {
    pass_counts_by_id(saved, plan, passes, id)
  }

  prove every at, downlink in plan.downlinks {
    saved.downlinks[at].segment_ids.sum(id => state.bits_of(mission, id))
      == planner.total_bits(downlink.segments)
  } by {
    bits_by_id(state, mission, downlink.segments)
  }

  prove every at, downlink in plan.downlinks {
    is_valid_list(state, mission, saved.downlinks[at])
  } by {
    list_has_no_repeats(saved, at)
    list_is_valid(state, mission, downlink.segments, saved.downlinks[at])
  }

  prove every at, downlink in plan.downlinks {
    if planner.is_by_rank(downlink.segments) {
      is_by_rank(state, mission, saved.downlinks[at].segment_ids)
    }
  } by {
    ranks_by_id(state, mission, downlink.segments, saved.downlinks[at].segment_ids)
  }

  spec previous = state.plan(mission) else saved
  prove every was in previous.downlinks {
    every at, downlink in plan.downlinks {
      if has_no_repeats(previous)
          and downlink.pass.id == was.pass_id
          and downlink.pass.window == was.window
          and (was.window.final_at <= now or downlink.pass.reported_at is not none)
          and is_valid_list(state, mission, was) {
        saved.downlinks[at].segment_ids == less_misses(state, mission, was)
      }
    }
  } by {
    planned_ids_match(state, mission, segments, previous, was, downlink.pass)
    list_is_kept(state, mission, segments, was, downlink, saved.downlinks[at], now)
  }

  saved
}

fn stored_segments(state: State, viewer: Viewer, mission: Str) -> List<planner.Segment> {
  claim are_stored_segments(result, state, mission)
  claim state.plan(mission) is some(plan) and have_places_from(result, state, mission, plan)

  previous = state.plan_of(mission)
  places = place_of_each_segment(state, viewer, mission, viewer.read(previous))

  // A proof knows that `to_list` gives each row once, but doesn't know that of a walk's own `map`.
  state.segments.all().under(mission).to_list().map((((_, id), stored)) => {
    Segment { priority, recorded_at, file, .. } = viewer.read(stored)
    planned = places.get(id)
    planner.Segment { id, size_bytes: file.blob.size, priority, recorded_at, planned }
  })
}

// A segment that its pass missed is left out, so it's planned as a leftover would be.
fn place_of_each_segment(
  state: State,
  viewer: Viewer,
  mission: Str,
  plan: SavedPlan,
) -> Map<Text, Place> {
  claim every id, place in result {
    counts_as_sent(state, mission, place.pass_id, id) and is_listed_at(plan, place, id)
  }

  claim every downlink in plan.downlinks {
    every id in downlink.segment_ids {
      if counts_as_sent(state, mission, downlink.pass_id, id) { result.has(id) }
    }
  }

  var places = Map<Text, Place>()
  for downlink in plan.downlinks {
    report = state.report_of(viewer.reader, mission, downlink.pass_id)
    for position, id in downlink.segment_ids {
      if report is some(latest) and not latest.received_ids.has(id) { continue }
      places[id] = Place { pass_id: downlink.pass_id, position }
    }
  }

  places
}

pub fn stored_passes(state: State, viewer: Viewer, mission: Str) -> List<planner.Pass> {
  claim result.all_distinct(pass => pass.id)
  claim every id: Text {
    if state.pass(mission, id) is not none { result.any(pass => pass.id == id) }
  }

  claim every pass in result {
    state.pass(mission, pass.id) == pass.window
      and state.report(mission, pass.id)?.reported_at == pass.reported_at
  }

  state.passes.all().under(mission).to_list().map((((_, id), stored)) => planner.Pass {
    id,
    window: viewer.read(stored),
    reported_at: state.report_of(viewer.reader, mission, id)?.reported_at,
  })
}

fn by_id(plan: planner.Plan, now: Moment, revision: Int) -> SavedPlan {
  claim result.revision == revision and result.computed_at == now
  claim is_same_plan(result, plan)

  downlinks = plan.downlinks.map(downlink => SavedDownlink {
    pass_id: downlink.pass.id,
    window: downlink.pass.window,
    unused_bits: downlink.unused_bits,
    segment_ids: downlink.segments.map(segment => segment.id),
    reported_at: downlink.pass.reported_at,
  })

  leftover_ids = plan.leftovers.map(segment => segment.id)
  SavedPlan { computed_at: now, revision, downlinks, leftover_ids }
}

// ## The terms that the claims use

spec fn is_same_plan(saved: SavedPlan, plan: planner.Plan) -> Bool {
  saved.leftover_ids == plan.leftovers.map(segment => segment.id)
    and saved.downlinks.size == plan.downlinks.size
    and every at, downlink in plan.downlinks {
      saved.downlinks[at].pass_id == downlink.pass.id
        and saved.downlinks[at].window == downlink.pass.window
        and saved.downlinks[at].reported_at == downlink.pass.reported_at
        and saved.downlinks[at].unused_bits == downlink.unused_bits
        and saved.downlinks[at].segment_ids == downlink.segments.map(segment => segment.id)
    }
}

spec fn is_stored(segment: planner.Segment, state: State, mission: Str) -> Bool {
  state.segment(mission, segment.id) is some(stored)
    and segment.size_bytes == stored.file.blob.size
    and segment.priority == stored.priority
    and segment.recorded_at == stored.recorded_at
}

spec fn are_stored_segments(segments: [planner.Segment], state: State, mission: Str) -> Bool {
  segments.all_distinct(segment => segment.id)
    and (every segment in segments { is_stored(segment, state, mission) })
    and every id: Text {
      if state.segment(mission, id) is not none { segments.any(segment => segment.id == id) }
    }
}

// A segment in a pass's list counts as sent, unless the pass has a report that missed it.
spec fn counts_as_sent(state: State, mission: Str, pass_id: Str, id: Text) -> Bool {
  report = state.report(mission, pass_id) else return true
  report.received_ids.has(id)
}

spec fn less_misses(state: State, mission: Str, downlink: SavedDownlink) -> [Text] {
  downlink.segment_ids.filter(id => counts_as_sent(state, mission, downlink.pass_id, id))
}

spec fn is_listed_at(plan: SavedPlan, place: Place, id: Text) -> Bool {
  plan.downlinks.any(
    downlink => downlink.pass_id == place.pass_id and downlink.segment_ids.get(place.position) == id
  )
}

// Whether each segment names the place that it has in `plan`, if any, unless its pass missed it.
spec fn have_places_from(
  segments: [planner.Segment],
  state: State,
  mission: Str,
  plan: SavedPlan,
) -> Bool {
  every segment in segments {
    if segment.planned is some(place) {
      counts_as_sent(state, mission, place.pass_id, segment.id)
        and is_listed_at(plan, place, segment.id)
    } else {
      every downlink in plan.downlinks {
        not (downlink.segment_ids.has(segment.id)
          and counts_as_sent(state, mission, downlink.pass_id, segment.id))
      }
    }
  }
}

// The higher priority goes first, then the older recording, and then the earlier upload.
spec fn ranks_above(state: State, mission: Str, a_id: Text, b_id: Text) -> Bool {
  a = state.segment(mission, a_id) else return false
  b = state.segment(mission, b_id) else return false
  if a.priority != b.priority { return a.priority > b.priority }
  if a.recorded_at != b.recorded_at { return a.recorded_at < b.recorded_at }
  a_id < b_id
}

spec fn is_by_rank(state: State, mission: Str, ids: [Text]) -> Bool {
  ids.strictly_sorted((a, b) => ranks_above(state, mission, a, b))
}

// Whether a pass's segments are stored, were recorded by its start, fit in it and are listed once.
spec fn is_valid_list(state: State, mission: Str, downlink: SavedDownlink) -> Bool {
  ids = downlink.segment_ids
  ids.sum(id => state.bits_of(mission, id)) <= downlink.window.capacity_bits()
    and ids.all_distinct(id => id)
    and every id in ids {
      state.segment(mission, id) is some(sent) and sent.recorded_at <= downlink.window.starts_at
    }
}

spec fn has_no_repeats(plan: SavedPlan) -> Bool {
  plan.downlinks.all_distinct(downlink => downlink.pass_id)
    and every id: Text { plan.count(id) <= 1 }
}
