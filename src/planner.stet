// Decides which segments come down in which pass. It takes the most urgent segment first, and gives
// each one the earliest pass that it can join and that still has room for all of it.
//
// A pass whose list is final can be joined only by the segments that it had and didn't miss. They
// fitted before, and such passes are tried first, whenever they start, so they all go back into it.
// They're then put in the order that they had, since their priorities may have changed.
must only panic explicitly

part proofs/planner

import ./window { Window }

// Ids sort in the order that segments were uploaded, or passes entered, and so they settle ties.
pub data Segment {
  id: Text,
  size_bytes: Size,
  priority: Int,
  recorded_at: Moment,
  planned: Place? = none,  // where it is in the previous plan, unless that pass missed it
}

// A pass, and a position in its list.
pub data Place { pass_id: Text, position: Size }

pub data Pass { id: Text, window: Window, reported_at: Moment? = none }

// A report makes a list final for good, even if the clock is then set back.
fn Pass.is_list_final(self, now: Moment) -> Bool {
  @reported_at is not none or @window.is_final_by_clock(now)
}

// A pass, and the segments to send in it, in order.
pub type Downlink {
  pub readonly pass: Pass,
  pub readonly unused_bits: i128,
  pub readonly segments: List<Segment> = [],
}
  claim @unused_bits == @pass.window.capacity_bits() - total_bits(@segments)
  claim @unused_bits >= 0

pub data Plan { downlinks: List<Downlink>, leftovers: List<Segment> = [] }

pub fn make_plan(segments: [Segment], passes: [Pass], now: Moment) -> Plan {
  // The plan has every pass, and no others.
  claim is_permutation(result.downlinks.map(downlink => downlink.pass), passes)

  // Each segment is in the plan as many times as it was given, and it's whole.
  claim every segment: Segment {
    result.count(segment) == segments.count(given => given == segment)
  }

  // No pass is given more than it can carry, or a segment that can't join it.
  claim every downlink in result.downlinks {
    total_bits(downlink.segments) <= downlink.pass.window.capacity_bits()
      and every segment in downlink.segments { could_join(segment, downlink.pass, now) }
  }

  // No leftover fits in the unused capacity of a pass that it could have joined.
  claim every left in result.leftovers {
    every downlink in result.downlinks {
      if could_join(left, downlink.pass, now) {
        total_bits(downlink.segments) + 8 * left.size_bytes > downlink.pass.window.capacity_bits()
      }
    }
  }

  // Nor would it fit there if every segment of a lower priority were taken out.
  claim every left in result.leftovers {
    every downlink in result.downlinks {
      if could_join(left, downlink.pass, now) { downlink.is_too_full_for(left) }
    }
  }

  // Until its list is final, each pass sends its highest priorities first, in case the link drops
  // early. Ties are settled as `ranks_with_or_above` says, there and in the leftovers.
  claim every downlink in result.downlinks {
    if is_open(downlink.pass, now) { is_by_rank(downlink.segments) }
  }

  claim is_by_rank(result.leftovers)

  // A final list is in the order that it had, whatever its priorities are now.
  claim every downlink in result.downlinks {
    if not is_open(downlink.pass, now) { is_by_position(downlink.segments) }
  }

  claim is_by_start(result.downlinks.map(downlink => downlink.pass))

  // Unless it's in a final list, each segment gets the earliest pass with room: any that it skipped
  // was filled by those that rank above it.
  claim result.skips_only_full_passes(now)

  // A pass whose list is final gets back all of the segments that it had, and no others.
  claim if passes.all_distinct(pass => pass.id) {
    every downlink in result.downlinks {
      if has_valid_final_list(downlink.pass, segments, now) {
        is_permutation(downlink.segments, planned_for(downlink.pass, segments))
      }
    }
  }

  in_order =
    passes.sorted_by(pass => (not pass.is_list_final(now), pass.window.starts_at, pass.id[..]))
  var plan = Plan { downlinks: in_order.map(pass => Downlink.empty(pass)) }

  by_urgency =
    segments.sorted_by(segment => (-i128(segment.priority), segment.recorded_at, segment.id[..]))
  spec has_distinct_passes = passes.all_distinct(pass => pass.id)
  prove in_order.all_distinct(pass => pass.id) == has_distinct_passes
  prove is_in_turn(in_order, now)
  prove every pass in in_order {
    is_permutation(planned_for(pass, by_urgency), planned_for(pass, segments))
      and has_valid_final_list(pass, by_urgency, now) == has_valid_final_list(pass, segments, now)
  } by {
    reordering_keeps_lists(pass, by_urgency, segments, now)
  }

  for at, segment in by_urgency {
    invariant plan.downlinks.map(downlink => downlink.pass) == in_order
    invariant every other: Segment {
      plan.count(other) == by_urgency[..at].count(given => given == other)
    }

    invariant plan.is_sound(now)
    invariant plan.is_first_fit(now)
    invariant every later in by_urgency[at..] { plan.outranks(later) }

    invariant if has_distinct_passes { plan.has_refilled_final_lists(by_urgency, at, now) }

    spec before = plan
    plan.place(segment, now)
    prove if has_distinct_passes { plan.has_refilled_final_lists(by_urgency, at + 1, now) } by {
      placing_refills_final_lists(before, plan, by_urgency, at, now)
    }
  }

  proof first_fit_skips_only_full_passes(plan, now)
  spec as_filled = plan
  plan.restore_final_orders(now)
  proof restoring_keeps_plan(as_filled, plan, now)

  spec as_tried = plan
  plan.downlinks.sort_by(downlink => (downlink.pass.window.starts_at, downlink.pass.id[..]))
  proof reordering_keeps_plan(as_tried, plan, now)
  plan
}

fn Plan.place(edit self, take segment: Segment, now: Moment) {
  claim @adds_to_first_with_room(old self, old segment, now)
  claim @downlinks.map(downlink => downlink.pass) == (old @downlinks).map(downlink => downlink.pass)
  claim every other: Segment {
    @count(other) == (old self).count(other) + if other == old segment { 1 } else { 0 }
  }

  claim if (old self).is_sound(now) and (old self).outranks(old segment) { @is_sound(now) }
  claim if (old self).is_first_fit(now) and (old self).outranks(old segment) { @is_first_fit(now) }

  claim every later: Segment {
    if (old self).outranks(later) and ranks_with_or_above(old segment, later) { @outranks(later) }
  }

  if @downlinks.find_where(downlink => downlink.accepts(segment, now)) is some(at) {
    @downlinks[at].add(segment)
  } else {
    @leftovers.push(segment)
  }
}

fn Plan.restore_final_orders(edit self, now: Moment) {
  claim @only_reorders_final_lists(old self, now)

  for edit downlink in @downlinks {
    if downlink.pass.is_list_final(now) { downlink.restore_order() }
  }
}

fn Downlink.empty(take pass: Pass) -> Downlink {
  Downlink { unused_bits: pass.window.capacity_bits(), pass }
}

fn Downlink.accepts(self, segment: Segment, now: Moment) -> Bool {
  segment.bits() <= @unused_bits
    and segment.recorded_at <= @pass.window.starts_at
    and (not @pass.is_list_final(now) or segment.planned?.pass_id == @pass.id)
}

fn Downlink.add(edit self, take segment: Segment) {
  proved require segment.bits() <= @unused_bits

  @unused_bits -= segment.bits()
  @segments.push(segment)
}

fn Downlink.restore_order(edit self) {
  claim @pass == old @pass and is_permutation(@segments, old @segments)
  claim if (old @segments).all(segment => segment.planned is not none) { is_by_position(@segments) }

  @segments.sort_by(segment => segment.planned?.position else panic("nothing joins a final list"))
}

fn Segment.bits(self) -> Int { @size_bytes * 8 }

// ## The terms that the claims use

pub spec fn total_bits(segments: [Segment]) -> Int {
  segments.sum(segment => 8 * segment.size_bytes)
}

spec fn is_open(pass: Pass, now: Moment) -> Bool {
  now < pass.window.final_at and pass.reported_at is none
}

spec fn could_join(segment: Segment, pass: Pass, now: Moment) -> Bool {
  segment.recorded_at <= pass.window.starts_at
    and (is_open(pass, now) or segment.planned?.pass_id == pass.id)
}

// How many times the plan lists this segment, in its passes and its leftovers together.
pub spec fn Plan.count(self, segment: Segment) -> Int {
  @downlinks.sum(downlink => downlink.segments.count(listed => listed == segment))
    + @leftovers.count(listed => listed == segment)
}

// Whether `left` doesn't fit beside just the segments whose priority is as high as its own.
spec fn Downlink.is_too_full_for(self, left: Segment) -> Bool {
  ahead =
    @segments.sum(sent => if sent.priority >= left.priority { 8 * sent.size_bytes } else { 0 })
  ahead + 8 * left.size_bytes > @pass.window.capacity_bits()
}

// The higher priority goes first, then the older recording, and then the earlier upload.
spec fn ranks_with_or_above(a: Segment, b: Segment) -> Bool {
  if a.priority != b.priority { return a.priority > b.priority }
  if a.recorded_at != b.recorded_at { return a.recorded_at < b.recorded_at }
  a.id <= b.id
}

pub spec fn is_by_rank(segments: [Segment]) -> Bool {
  every j in 0..segments.size {
    every i in 0..j { ranks_with_or_above(segments[i], segments[j]) }
  }
}

pub spec fn is_by_position(segments: [Segment]) -> Bool {
  every j in 0..segments.size {
    every i in 0..j {
      segments[i].planned is some(earlier)
        and segments[j].planned is some(later)
        and earlier.position <= later.position
    }
  }
}

// Of two passes that start together, the one that was entered first goes first.
spec fn is_by_start(passes: [Pass]) -> Bool {
  every j in 0..passes.size {
    every i in 0..j {
      passes[i].window.starts_at < passes[j].window.starts_at
        or (passes[i].window.starts_at == passes[j].window.starts_at
          and passes[i].id <= passes[j].id)
    }
  }
}

// Whether `segment` can't join this pass, or doesn't fit beside just those that rank above it.
spec fn Downlink.had_no_place_for(self, segment: Segment, now: Moment) -> Bool {
  ahead =
    @segments.sum(sent => if ranks_with_or_above(sent, segment) { 8 * sent.size_bytes } else { 0 })
  not could_join(segment, @pass, now)
    or ahead + 8 * segment.size_bytes > @pass.window.capacity_bits()
}

// Final lists come first, then the earlier start, and then the pass that was entered first.
spec fn is_tried_before(a: Pass, b: Pass, now: Moment) -> Bool {
  if is_open(a, now) != is_open(b, now) { return is_open(b, now) }
  if a.window.starts_at != b.window.starts_at { return a.window.starts_at < b.window.starts_at }
  a.id < b.id
}

spec fn Plan.skips_only_full_passes(self, now: Moment) -> Bool {
  every skipped in @downlinks {
    (every left in @leftovers { skipped.had_no_place_for(left, now) })
      and every chosen in @downlinks {
        if is_tried_before(skipped.pass, chosen.pass, now) {
          every segment in chosen.segments { skipped.had_no_place_for(segment, now) }
        }
      }
  }
}

// The segments that the previous plan had in this pass, and that it didn't miss.
pub spec fn planned_for(pass: Pass, segments: [Segment]) -> [Segment] {
  segments.filter(segment => segment.planned?.pass_id == pass.id)
}

// Whether the pass's list is final, and was a valid one.
pub spec fn has_valid_final_list(pass: Pass, segments: [Segment], now: Moment) -> Bool {
  not is_open(pass, now)
    and total_bits(planned_for(pass, segments)) <= pass.window.capacity_bits()
    and every segment in planned_for(pass, segments) {
      segment.recorded_at <= pass.window.starts_at
    }
}
