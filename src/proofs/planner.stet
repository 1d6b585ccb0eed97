// The invariants and lemmas that the planner's claims rest on.
part of planner

// Whether `later` ranks above none of the segments that have been placed.
spec fn Plan.outranks(self, later: Segment) -> Bool {
  (every left in @leftovers { ranks_with_or_above(left, later) }) and every downlink in @downlinks {
    every sent in downlink.segments { ranks_with_or_above(sent, later) }
  }
}

// What holds after each segment is placed.
spec fn Plan.is_sound(self, now: Moment) -> Bool {
  is_by_rank(@leftovers) and every downlink in @downlinks {
    is_by_rank(downlink.segments)
      and (every segment in downlink.segments { could_join(segment, downlink.pass, now) })
      and every left in @leftovers {
        if could_join(left, downlink.pass, now) { downlink.is_too_full_for(left) }
      }
  }
}

// Whether the passes are in the order in which they're tried.
spec fn is_in_turn(passes: [Pass], now: Moment) -> Bool {
  every j in 0..passes.size {
    every i in 0..j { not is_tried_before(passes[j], passes[i], now) }
  }
}

// `skips_only_full_passes`, going by each pass's place in the list.
spec fn Plan.is_first_fit(self, now: Moment) -> Bool {
  every i, skipped in @downlinks {
    (every left in @leftovers { skipped.had_no_place_for(left, now) })
      and every j in i + 1..@downlinks.size {
        every segment in @downlinks[j].segments { skipped.had_no_place_for(segment, now) }
      }
  }
}

// Whether each final list has got back its share of the first `done` segments.
spec fn Plan.keeps_final_lists(self, segments: [Segment], done: Int, now: Moment) -> Bool {
  0 <= done <= segments.size and every downlink in @downlinks {
    if is_final(downlink.pass, segments, now) {
      downlink.segments == planned_for(downlink.pass, segments[..done])
    }
  }
}

spec fn Downlink.has_place_for(self, segment: Segment, now: Moment) -> Bool {
  could_join(segment, @pass, now) and 8 * segment.size_bytes <= @unused_bits
}

spec fn Plan.adds_to_first_with_room(self, was: Plan, segment: Segment, now: Moment) -> Bool {
  @downlinks.size == was.downlinks.size and every at, downlink in was.downlinks {
    is_first = downlink.has_place_for(segment, now)
      and every i in 0..at { not was.downlinks[i].has_place_for(segment, now) }
    @downlinks[at].pass == downlink.pass
      and @downlinks[at].segments
        == if is_first { downlink.segments + [segment] } else { downlink.segments }
  }
}

proof fn reordering_keeps_lists(pass: Pass, a: [Segment], b: [Segment], now: Moment) {
  require is_permutation(a, b)
  claim is_permutation(planned_for(pass, a), planned_for(pass, b))
  claim is_final(pass, a, now) == is_final(pass, b, now)
}

proof fn placing_keeps_final_lists(
  was: Plan,
  plan: Plan,
  segments: [Segment],
  at: Int,
  now: Moment,
) {
  require 0 <= at < segments.size
  require is_in_turn(was.downlinks.map(downlink => downlink.pass), now)
  require was.downlinks.map(downlink => downlink.pass).all_distinct(pass => pass.id)
  require was.keeps_final_lists(segments, at, now)
  require plan.adds_to_first_with_room(was, segments[at], now)
  claim plan.keeps_final_lists(segments, at + 1, now)

  segment = segments[at]
  prove every k in 0..plan.downlinks.size {
    if is_final(was.downlinks[k].pass, segments, now) {
      plan.downlinks[k].segments == planned_for(was.downlinks[k].pass, segments[..at + 1])
    }
  } by {
    downlink = was.downlinks[k]

    // The lists that are tried earlier are final too, so none of them takes this one's segment.
    prove if segment.planned?.pass_id == downlink.pass.id {
      every i in 0..k { not was.downlinks[i].has_place_for(segment, now) }
    }
  }
}

proof fn first_fit_skips_only_full_passes(plan: Plan, now: Moment) {
  require plan.is_first_fit(now), is_in_turn(plan.downlinks.map(downlink => downlink.pass), now)
  claim plan.skips_only_full_passes(now)
}

proof fn reordering_keeps_plan(was: Plan, plan: Plan, now: Moment) {
  require is_permutation(plan.downlinks, was.downlinks), plan.leftovers == was.leftovers
  require was.skips_only_full_passes(now)
  claim plan.skips_only_full_passes(now)
  claim every segment: Segment { plan.count(segment) == was.count(segment) }
  claim every downlink in plan.downlinks { was.downlinks.has(downlink) }
  claim is_permutation(
    plan.downlinks.map(downlink => downlink.pass),
    was.downlinks.map(downlink => downlink.pass),
  )
}
