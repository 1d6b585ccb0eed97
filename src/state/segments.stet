// Each mission's recorded segments.
part of state

pub const max_segment_bytes = 4 << 30

// Each mission's quotas.
pub const max_segments = 100_000
const max_stored_bytes = 4 << 40

pub data Segment { name: Name, priority: Int, recorded_at: Moment, file: attachments.File }

// ## Rules

fn segment_rules(before: State, after: State, edit tx: Tx) {
  State { segments, .. } = after

  by_engineer = segments.all_changes(before.segments, ((mission, _), _, row) => {
    before.allows(mission, tx.user_id, :manage_segments) and is_owned_by(row, mission)
  })

  kept_by_engineer =
    tx.keeps_rule("only an engineer or a lead changes a mission's segments", by_engineer)
  proved require kept_by_engineer

  segments_stay = segments.all_changes(before.segments, ((mission, _), was, row) => {
    earlier = unwrap(was, mission) else return was is none
    later = unwrap(row, mission) else return false
    later == Segment { ..earlier, priority: later.priority }
  })

  kept_segments_stay =
    tx.keeps_rule("a segment is never removed, and only its priority changes", segments_stay)
  proved require kept_segments_stay

  segments_fit = segments.all_changes(before.segments, ((mission, _), was, _) => {
    was is not none or segments.count_under(mission) <= max_segments
  })

  kept_segments_fit = tx.keeps_rule("a mission's segments are within their quota", segments_fit)
  proved require kept_segments_fit
}

// ## The terms that claims use

pub spec fn State.segment(self, mission: Str, id: Str) -> Segment? {
  stored = try @segments.row((mission, id))
  stored.read(private_rows.read_as(stored.owner))
}

// The size of a stored segment's file.
pub spec fn State.bits_of(self, mission: Str, id: Str) -> Int {
  8 * (@segment(mission, id)?.file.blob.size else 0)
}
