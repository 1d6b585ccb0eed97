// Each mission's crew, and what their roles allow.
part of state

pub const max_crew = 1_000

pub type Role = lead | engineer | planner | operator
pub Role is Json

pub type Action = manage_crew | manage_segments | schedule_passes

table may(role: Role, action: Action) -> Bool {
  :lead     | _                => true
  :engineer | :manage_segments => true
  :planner  | :schedule_passes => true
  _         | _                => false
}

// Whatever actions are added, an operator changes nothing, and only a lead can give out roles.
claim every action: Action { not may(:operator, action) }
claim every role: Role { may(role, :manage_crew) == (role is :lead) }

pub data CrewIndexes { member: store.Index<Text>, led_mission: store.Index<Text> }

pub CrewIndexes is store.Indexes<(Text, Text), Role> {
  fn add_keys(edit self, key: (Text, Text), role: Role) {
    (mission, member) = key
    @member.add(member)
    if role is :lead { @led_mission.add(mission) }
  }
}

pub fn State.allows(self, mission: Str, user_id: Str, action: Action) -> Bool {
  // Every rule on roles goes by this function, so it says who has each right, and that they do.
  claim result
    == (@crew.row((mission, user_id)) is some(role) and match action {
      :manage_crew => role is :lead
      :manage_segments => role is :lead | :engineer
      :schedule_passes => role is :lead | :planner
    })

  @crew.get((mission, user_id)) is some(role) and may(role, action)
}

// ## Rules

fn crew_rules(before: State, after: State, edit tx: Tx) {
  State { crew, .. } = after

  by_lead = crew.all_changes(before.crew, ((mission, member), _, _) => {
    is_founding = not before.missions.has(mission) and member == tx.user_id
    is_founding or before.allows(mission, tx.user_id, :manage_crew)
  })

  kept_by_lead = tx.keeps_rule("only a lead changes a mission's crew", by_lead)
  proved require kept_by_lead

  has_lead = crew.all_changes(before.crew, ((mission, _), _, _) => {
    crew.count_by(it => it.led_mission, mission) > 0
  })

  tx.guard_rule("a mission always has a lead", has_lead, message: "A mission needs a lead.")

  crew_fits =
    crew.all_changes(before.crew, ((mission, _), _, _) => crew.count_under(mission) <= max_crew)

  tx.guard_rule("a crew is within its quota", crew_fits, message: "The crew is full.")
}
