// The lemmas that go from a plan of whole segments and passes to one of ids.
part of stored_plan

spec fn lists_each_as_given(plan: planner.Plan, segments: [planner.Segment]) -> Bool {
  every segment: planner.Segment {
    plan.count(segment) == segments.count(given => given == segment)
  }
}

proof fn lists_only_what_was_given(plan: planner.Plan, segments: [planner.Segment]) {
  require lists_each_as_given(plan, segments)
  claim every left in plan.leftovers { segments.has(left) }
  claim every downlink in plan.downlinks {
    every sent in downlink.segments { segments.has(sent) }
  }
}

proof fn counts_by_id(saved: SavedPlan, plan: planner.Plan, segments: [planner.Segment], id: Text) {
  require is_same_plan(saved, plan), lists_each_as_given(plan, segments)
  require segments.all_distinct(segment => segment.id)
  claim saved.count(id) == if segments.any(segment => segment.id == id) { 1 } else { 0 }

  lists_only_what_was_given(plan, segments)
  if segments.first_where(segment => segment.id == id) is some(found) {
    prove every segment in segments { (segment.id == id) == (segment == found) }
    prove segments.count(given => given == found) == 1

    sums_agree(
      saved.downlinks,
      plan.downlinks,
      downlink => downlink.segment_ids.count(listed => listed == id),
      downlink => downlink.segments.count(listed => listed == found),
    )
  }
}

proof fn sums_agree<A: Exact, B: Exact>(a: [A], b: [B], f: fn(A) -> Int, g: fn(B) -> Int) {
  require a.size == b.size, every i in 0..a.size { f(a[i]) == g(b[i]) }
  claim a.sum(f) == b.sum(g)
}

proof fn pass_counts_by_id(saved: SavedPlan, plan: planner.Plan, passes: [planner.Pass], id: Text) {
  require is_same_plan(saved, plan), passes.all_distinct(pass => pass.id)
  require is_permutation(plan.downlinks.map(downlink => downlink.pass), passes)
  claim saved.downlinks.count(downlink => downlink.pass_id == id)
    == if passes.any(pass => pass.id == id) { 1 } else { 0 }
}

proof fn bits_by_id(state: State, mission: Str, list: [planner.Segment]) {
  require every segment in list { state.bits_of(mission, segment.id) == 8 * segment.size_bytes }
  claim list.map(segment => segment.id).sum(id => state.bits_of(mission, id))
    == planner.total_bits(list)
}

proof fn list_has_no_repeats(plan: SavedPlan, at: Int) {
  require 0 <= at < plan.downlinks.size, every id: Text { plan.count(id) <= 1 }
  claim plan.downlinks[at].segment_ids.all_distinct(id => id)

  ids = plan.downlinks[at].segment_ids
  prove every id in ids { ids.count(listed => listed == id) <= 1 } by { prove plan.count(id) <= 1 }
}

proof fn list_is_valid(state: State, mission: Str, list: [planner.Segment], saved: SavedDownlink) {
  require saved.segment_ids == list.map(segment => segment.id),
    saved.segment_ids.all_distinct(id => id)
  require planner.total_bits(list) <= saved.window.capacity_bits()
  require every segment in list {
    is_stored(segment, state, mission) and segment.recorded_at <= saved.window.starts_at
  }

  claim is_valid_list(state, mission, saved)
}

proof fn ranks_by_id(state: State, mission: Str, list: [planner.Segment], ids: [Text]) {
  require ids == list.map(segment => segment.id), ids.all_distinct(id => id)
  require every segment in list { is_stored(segment, state, mission) }
  claim if planner.is_by_rank(list) { is_by_rank(state, mission, ids) }
}

// Whether each segment that's planned for this pass has the position that it had in its list.
spec fn have_positions_in(segments: [planner.Segment], was: SavedDownlink) -> Bool {
  every segment in segments {
    if segment.planned is some(place) and place.pass_id == was.pass_id {
      was.segment_ids.get(place.position) == segment.id
    }
  }
}

spec fn position_in(ids: [Text], id: Text) -> Int { ids.find(id) else ids.size }

proof fn planned_ids_match(
  state: State,
  mission: Str,
  segments: [planner.Segment],
  previous: SavedPlan,
  was: SavedDownlink,
  pass: planner.Pass,
) {
  require are_stored_segments(segments, state, mission),
    have_places_from(segments, state, mission, previous)
  require has_no_repeats(previous), previous.downlinks.has(was), was.pass_id == pass.id
  claim have_positions_in(segments, was)
  claim every segment in segments {
    (segment.planned?.pass_id == pass.id) == less_misses(state, mission, was).has(segment.id)
  }

  prove every segment in segments {
    every other in previous.downlinks {
      if other.segment_ids.has(segment.id) and was.segment_ids.has(segment.id) {
        other.pass_id == was.pass_id
      }
    }
  } by {
    prove previous.count(segment.id) <= 1
  }
}

proof fn list_is_kept(
  state: State,
  mission: Str,
  segments: [planner.Segment],
  was: SavedDownlink,
  downlink: planner.Downlink,
  saved: SavedDownlink,
  now: Moment,
) {
  require are_stored_segments(segments, state, mission)
  require is_valid_list(state, mission, was), is_valid_list(state, mission, saved)
  require was.pass_id == downlink.pass.id, was.window == downlink.pass.window
  require have_positions_in(segments, was), planner.is_by_position(downlink.segments)
  require was.window.final_at <= now or downlink.pass.reported_at is not none
  require saved.segment_ids == downlink.segments.map(segment => segment.id)
  require every segment in segments {
    (segment.planned?.pass_id == downlink.pass.id)
      == less_misses(state, mission, was).has(segment.id)
  }

  require if planner.has_valid_final_list(downlink.pass, segments, now) {
    is_permutation(downlink.segments, planner.planned_for(downlink.pass, segments))
  }

  claim saved.segment_ids == less_misses(state, mission, was)

  kept = less_misses(state, mission, was)
  listed = was.segment_ids
  prove listed.strictly_sorted((a, b) => position_in(listed, a) < position_in(listed, b))
  prove kept.strictly_sorted((a, b) => position_in(listed, a) < position_in(listed, b))
  prove kept.sum(id => state.bits_of(mission, id)) <= was.window.capacity_bits()
  planned = planner.planned_for(downlink.pass, segments)
  ids = planned.map(segment => segment.id)
  prove planned.all_distinct(segment => segment.id)
  same_members(ids, kept)
  bits_by_id(state, mission, planned)
  prove planner.has_valid_final_list(downlink.pass, segments, now)
  permutation_map(downlink.segments, planned, segment => segment.id)
  prove every segment in downlink.segments {
    segment.planned is some(place) and position_in(listed, segment.id) == place.position
  }

  same_members_sorted(
    saved.segment_ids,
    kept,
    (a, b) => position_in(listed, a) < position_in(listed, b),
  )
}

proof fn same_members(a: [Text], b: [Text]) {
  require a.all_distinct(id => id), b.all_distinct(id => id)
  require (every id in a { b.has(id) }), every id in b { a.has(id) }
  claim is_permutation(a, b)
}
