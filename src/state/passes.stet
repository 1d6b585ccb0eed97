// Each mission's ground passes. A pass is stored as its `Window`.
part of state

pub const max_passes = 10_000

// ## The terms that claims use

pub spec fn State.pass(self, mission: Str, id: Str) -> Window? {
  stored = try @passes.row((mission, id))
  stored.read(private_rows.read_as(stored.owner))
}
