import ./window { LinkRate }

fn at_hour(hour: Int) -> Moment { Moment.epoch() + 1h * hour }

// A pass that carries exactly `bits`.
fn pass_of(id: Str, hour: Int, bits: LinkRate, final_hours_early: Small = 0) -> Pass {
  starts_at = at_hour(hour)
  Pass {
    id,
    window: Window {
      starts_at,
      ends_at: starts_at + 3s,
      final_at: starts_at - 1h * final_hours_early,
      setup: 2s,
      bits_per_second: bits,
    },
  }
}

fn segment_of(id: Str, size_bytes: Size, priority: Int = 0, hour: Int = 0) -> Segment {
  Segment { id, size_bytes, priority, recorded_at: at_hour(hour) }
}

// As if the previous plan had it in this pass.
fn Segment.at(self, pass_id: Str, position: Size) -> Segment {
  Segment { ..self, planned: Place { pass_id, position } }
}

fn ids(segments: [Segment]) -> Text { segments.map(segment => segment.id).join(",") }

// Such as "p:a,b q: left:c".
fn Plan.summary(self) -> Text {
  lists = @downlinks.map(downlink => "{downlink.pass.id}:{ids(downlink.segments)} ")
  "{lists.join("")}left:{ids(@leftovers)}"
}

// Plans before any list is final.
fn plan_ahead(segments: [Segment], passes: [Pass]) -> Plan {
  make_plan(segments, passes, at_hour(-5))
}

test "a segment that fits exactly is sent, and one that's a bit too long isn't" {
  expect plan_ahead([segment_of("a", 10)], [pass_of("p", 1, 80)]).summary() == "p:a left:"
  expect plan_ahead([segment_of("a", 10)], [pass_of("p", 1, 79)]).summary() == "p: left:a"
}

test "a segment isn't split over two passes, and doesn't hold up smaller ones" {
  segments = [segment_of("big", 15, priority: 9), segment_of("small", 5)]
  passes = [pass_of("p", 1, 80), pass_of("q", 2, 80)]
  expect plan_ahead(segments, passes).summary() == "p:small q: left:big"
}

test "the most urgent segment gets the earliest pass, whatever order they came in" {
  segments = [
    segment_of("low", 10, Int.min_value()),
    segment_of("mid", 10),
    segment_of("top", 10, Int.max_value()),
  ]
  passes = [pass_of("q", 2, 80), pass_of("p", 1, 80)]
  expect plan_ahead(segments, passes).summary() == "p:top q:mid left:low"
}

test "a tie goes to the older recording, and then to the earlier upload" {
  segments = [segment_of("1", 1, hour: 1), segment_of("3", 1), segment_of("2", 1)]
  expect plan_ahead(segments, [pass_of("p", 1, 80)]).summary() == "p:2,3,1 left:"
  expect plan_ahead(segments, [pass_of("p", 1, 8)]).summary() == "p:2 left:3,1"
}

test "of two passes that start together, the one that was entered first is filled first" {
  passes = [pass_of("q", 1, 800), pass_of("p", 1, 80)]
  expect plan_ahead([segment_of("a", 1)], passes).summary() == "p:a q: left:"
}

test "a segment waits for a pass that starts once it's been recorded" {
  segments = [segment_of("a", 1, hour: 2), segment_of("far", 1, hour: 70_000_000)]
  passes = [pass_of("p", 1, 80), pass_of("q", 2, 80)]
  expect plan_ahead(segments, passes).summary() == "p: q:a left:far"
}

test "there may be no passes, or no segments" {
  expect plan_ahead([segment_of("a", 1)], []).summary() == "left:a"
  expect plan_ahead([], [pass_of("p", 1, 80)]).summary() == "p: left:"
}

type Small = Int where 0 <= it <= 4
type FewBits = Int where 1 <= it <= 100

// The model fills one pass at a time, each from the segments that are still waiting.
test "it plans as a plain model does" (
  drawn: [(Small, Small, Small)],
  windows: [(Small, FewBits)],
) {
  var segments = List<Segment>(), passes = List<Pass>()
  for i, (size, priority, hour) in drawn {
    segments.push(segment_of("s{i.zero_pad(9)}", size + 1, priority, hour))
  }

  for i, (hour, bits) in windows { passes.push(pass_of("p{i.zero_pad(9)}", hour, bits)) }

  var waiting = segments.sorted_by(segment => segment.recorded_at), expected = ""
  waiting.sort_by(segment => -segment.priority)
  for pass in passes.sorted_by(pass => pass.window.starts_at) {
    var room: Int = pass.window.bits_per_second, sent = List<Segment>()
    for segment in waiting {
      if segment.recorded_at > pass.window.starts_at or segment.size_bytes * 8 > room { continue }
      room -= segment.size_bytes * 8
      sent.push(segment)
    }

    waiting.retain(segment => not sent.has(segment))
    expected.add("{pass.id}:{ids(sent)} ")
  }

  expect plan_ahead(segments, passes).summary() == "{expected}left:{ids(waiting)}"
}

test "a pass takes no new segment from the moment that its list is final" {
  final_hours_early = each(0, 2)
  (segments, passes) = ([segment_of("a", 1)], [pass_of("p", 3, 80, final_hours_early)])
  final_at = at_hour(3 - final_hours_early)
  expect make_plan(segments, passes, final_at - 1us).summary() == "p:a left:"
  expect make_plan(segments, passes, final_at).summary() == "p: left:a"
}

test "a segment stays in its final list though an earlier pass has room, until that's canceled" {
  segments = [segment_of("a", 1).at("q", 0)]
  (p, q) = (pass_of("p", 2, 80), pass_of("q", 3, 80, final_hours_early: 2))
  expect make_plan(segments, [p, q], at_hour(1) - 1us).summary() == "p:a q: left:"
  expect make_plan(segments, [p, q], at_hour(1)).summary() == "p: q:a left:"
  expect make_plan(segments, [p], at_hour(1)).summary() == "p:a left:"
}

test "a reported pass keeps what it has and takes nothing more, even with the clock set back" {
  segments = [segment_of("a", 1).at("q", 0), segment_of("missed", 1)]
  q = Pass { ..pass_of("q", 3, 80), reported_at: at_hour(4) }
  expect plan_ahead(segments, [q]).summary() == "q:a left:missed"
  expect plan_ahead(segments, [pass_of("p", 2, 80), q]).summary() == "p:missed q:a left:"
}

test "a list keeps its order once it's final or reported, whatever its priorities are now" {
  segments = [
    segment_of("a", 1, priority: 9).at("p", 3),
    segment_of("b", 1, priority: 5).at("p", 0),
    segment_of("c", 1, priority: 1).at("p", 2),
  ]
  p = pass_of("p", 3, 80)
  expect make_plan(segments, [p], at_hour(3) - 1us).summary() == "p:a,b,c left:"
  expect make_plan(segments, [p], at_hour(3)).summary() == "p:b,c,a left:"
  expect plan_ahead(segments, [Pass { ..p, reported_at: at_hour(4) }]).summary() == "p:b,c,a left:"
}

type PassFate = kept | canceled | entered_late

test "a final list is kept, whatever is uploaded, entered, canceled or given a new priority" (
  drawn: [(Small, Small, Bool, Small?)],
  windows: [(Small, FewBits, Small, PassFate)],
  hour_now: Small,
) {
  var segments = List<Segment>(), late_segments = List<Segment>()
  var new_priorities = Map<Text, Int>()
  for i, (size, priority, is_late, new_priority) in drawn {
    edit group = if is_late { late_segments } else { segments }
    group.push(segment_of("s{i}", size + 1, priority))
    new_priorities["s{i}"] = new_priority else priority
  }

  var passes = List<Pass>(), later_passes = List<Pass>()
  for i, (hour, bits, final_hours_early, fate) in windows {
    pass = pass_of("p{i}", hour, bits, final_hours_early)
    if fate is not :entered_late { passes.push(pass) }
    if fate is not :canceled { later_passes.push(pass) }
  }

  first = plan_ahead(segments, passes)
  for edit segment in segments {
    for downlink in first.downlinks {
      if downlink.segments.find(segment) is some(position) {
        segment = segment.at(downlink.pass.id, position)
      }
    }

    segment.priority = new_priorities.get(segment.id) else panic("it was drawn")
  }

  second = make_plan(segments + late_segments, later_passes, at_hour(hour_now))
  for downlink in second.downlinks {
    if downlink.pass.window.final_at > at_hour(hour_now) { continue }
    if first.downlinks.first_where(it => it.pass == downlink.pass) is some(earlier) {
      expect ids(downlink.segments) == ids(earlier.segments)
    } else {
      expect not passes.has(downlink.pass) and downlink.segments.is_empty()
    }
  }
}
