// The invariants and lemmas that the planner's claims rest on.
part of planner

// Whether `later` ranks above none of the segments that have been placed.
spec fn Plan.outranks(self, later: Segment) -> Bool {
  (every left in @leftovers { ranks_with_or_above(left, later) }) and every downlink in @downlinks {
    every sent in downlink.segments { ranks_with_or_above(sent, later) }
  }
}

// What holds after each segment is placed.
spec fn Plan.is_sound(self, now: Moment) -> Bool {
  is_by_rank(@leftovers) and every downlink in @downlinks {
    is_by_rank(downlink.segments)
      and (every segment in downlink.segments { could_join(segment, downlink.pass, now) })
      and every left in @leftovers {
        if could_join(left, downlink.pass, now) { downlink.is_too_full_for(left) }
      }
  }
}

// Whether the passes are in the order in which they're tried.
spec fn is_in_turn(passes: [Pass], now: Moment) -> Bool {
  every j in 0..passes.size {
    every i in 0..j { not is_tried_before(passes[j], passes[i], now) }
  }
}

// `skips_only_full_passes`, going by each pass's place in the list.
spec fn Plan.is_first_fit(self, now: Moment) -> Bool {
  every i, skipped in @downlinks {
    (every left in @leftovers { skipped.had_no_place_for(left, now) })
      and every j in i + 1..@downlinks.size {
        every segment in @downlinks[j].segments { skipped.had_no_place_for(segment, now) }
      }
  }
}

// Whether each final list has got back its share of the first `done` segments.
spec fn Plan.has_refilled_final_lists(self, segments: [Segment], done: Int, now: Moment) -> Bool {
  0 <= done <= segments.size and every downlink in @downlinks {
    if has_valid_final_list(downlink.pass, segments, now) {
      downlink.segments == planned_for(downlink.pass, segments[..done])
    }
  }
}

spec fn Downlink.has_place_for(self, segment: Segment, now: Moment) -> Bool {
  could_join(segment, @pass, now) and 8 * segment.size_bytes <= @unused_bits
}

spec fn Plan.adds_to_first_with_room(self, was: Plan, segment: Segment, now: Moment) -> Bool {
  @downlinks.size == was.downlinks.size and every at, downlink in was.downlinks {
    is_first = downlink.has_place_for(segment, now)
      and every i in 0..at { not was.downlinks[i].has_place_for(segment, now) }
    @downlinks[at].pass == downlink.pass
      and @downlinks[at].segments
        == if is_first { downlink.segments + [segment] } else { downlink.segments }
  }
}

spec fn Downlink.is_restored_from(self, was: Downlink, now: Moment) -> Bool {
  @pass == was.pass
    and is_permutation(@segments, was.segments)
    and (if is_open(@pass, now) { @segments == was.segments })
    and if not is_open(@pass, now) and was.segments.all(segment => segment.planned is not none) {
      is_by_position(@segments)
    }
}

spec fn Plan.only_reorders_final_lists(self, was: Plan, now: Moment) -> Bool {
  @leftovers == was.leftovers
    and @downlinks.size == was.downlinks.size
    and every at, downlink in @downlinks { downlink.is_restored_from(was.downlinks[at], now) }
}

proof fn reordering_keeps_lists(pass: Pass, a: [Segment], b: [Segment], now: Moment) {
  require is_permutation(a, b)
  claim is_permutation(planned_for(pass, a), planned_for(pass, b))
  claim has_valid_final_list(pass, a, now) == has_valid_final_list(pass, b, now)
}

proof fn placing_refills_final_lists(
  was: Plan,
  plan: Plan,
  segments: [Segment],
  at: Int,
  now: Moment,
) {
  require 0 <= at < segments.size
  require is_in_turn(was.downlinks.map(downlink => downlink.pass), now)
  require was.downlinks.map(downlink => downlink.pass).all_distinct(pass => pass.id)
  require was.has_refilled_final_lists(segments, at, now)
  require plan.adds_to_first_with_room(was, segments[at], now)
  claim plan.has_refilled_final_lists(segments, at + 1, now)

  segment = segments[at]
  prove every k in 0..plan.downlinks.size {
    if has_valid_final_list(was.downlinks[k].pass, segments, now) {
      plan.downlinks[k].segments == planned_for(was.downlinks[k].pass, segments[..at + 1])
    }
  } by {
    downlink = was.downlinks[k]

    // The lists that are tried earlier are final too, so none of them takes this one's segment.
    prove if segment.planned?.pass_id == downlink.pass.id {
      every i in 0..k { not was.downlinks[i].has_place_for(segment, now) }
    }
  }
}

proof fn first_fit_skips_only_full_passes(plan: Plan, now: Moment) {
  require plan.is_first_fit(now), is_in_turn(plan.downlinks.map(downlink => downlink.pass), now)
  claim plan.skips_only_full_passes(now)
}

proof fn order_changes_no_room(was: Downlink, downlink: Downlink, segment: Segment, now: Moment) {
  require downlink.pass == was.pass, is_permutation(downlink.segments, was.segments)
  claim downlink.had_no_place_for(segment, now) == was.had_no_place_for(segment, now)
  claim downlink.is_too_full_for(segment) == was.is_too_full_for(segment)
}

proof fn restoring_keeps_counts(was: Plan, plan: Plan, segment: Segment, now: Moment) {
  require plan.only_reorders_final_lists(was, now)
  claim plan.count(segment) == was.count(segment)

  prove every at, downlink in plan.downlinks {
    downlink.segments.count(listed => listed == segment)
      == was.downlinks[at].segments.count(listed => listed == segment)
  } by {
    prove is_permutation(downlink.segments, was.downlinks[at].segments)
  }
}

proof fn restoring_keeps_plan(was: Plan, plan: Plan, now: Moment) {
  require plan.only_reorders_final_lists(was, now)
  require was.is_sound(now), was.skips_only_full_passes(now)
  claim plan.skips_only_full_passes(now)
  claim every segment: Segment { plan.count(segment) == was.count(segment) }
  claim plan.downlinks.map(downlink => downlink.pass)
    == was.downlinks.map(downlink => downlink.pass)
  claim every downlink in plan.downlinks {
    (if is_open(downlink.pass, now) {
      is_by_rank(downlink.segments)
    } else {
      is_by_position(downlink.segments)
    })
      and (every segment in downlink.segments { could_join(segment, downlink.pass, now) })
      and every left in plan.leftovers {
        if could_join(left, downlink.pass, now) { downlink.is_too_full_for(left) }
      }
  }

  prove every segment: Segment { plan.count(segment) == was.count(segment) } by {
    restoring_keeps_counts(was, plan, segment, now)
  }

  prove every at, downlink in plan.downlinks {
    every segment: Segment {
      downlink.had_no_place_for(segment, now) == was.downlinks[at].had_no_place_for(segment, now)
        and downlink.is_too_full_for(segment) == was.downlinks[at].is_too_full_for(segment)
    }
  } by {
    order_changes_no_room(was.downlinks[at], downlink, segment, now)
  }
}

proof fn reordering_keeps_plan(was: Plan, plan: Plan, now: Moment) {
  require is_permutation(plan.downlinks, was.downlinks), plan.leftovers == was.leftovers
  require was.skips_only_full_passes(now)
  claim plan.skips_only_full_passes(now)
  claim every segment: Segment { plan.count(segment) == was.count(segment) }
  claim every downlink in plan.downlinks { was.downlinks.has(downlink) }
  claim is_permutation(
    plan.downlinks.map(downlink => downlink.pass),
    was.downlinks.map(downlink => downlink.pass),
  )
}
