// Each mission's recorded segments.
part of state

pub const max_segment_bytes = 4 << 30

// Each mission's quotas.
pub const max_segments = 100_000
const max_stored_bytes = 4 << 40

pub data Segment { name: Name, priority: Int, recorded_at: Moment, file: attachments.File }

// ## The terms that claims use

pub spec fn State.segment(self, mission: Str, id: Str) -> Segment? {
  stored = try @segments.row((mission, id))
  stored.read(private_rows.read_as(stored.owner))
}

// The size of a stored segment's file.
pub spec fn State.bits_of(self, mission: Str, id: Str) -> Int {
  8 * (@segment(mission, id)?.file.blob.size else 0)
}
