// Each mission's crew, and what their roles allow.
part of state

pub const max_crew = 1_000

pub type Role = lead | engineer | planner | operator
pub Role is Json

pub type Action = manage_crew | manage_segments | schedule_passes

table may(role: Role, action: Action) -> Bool {
  :lead     | _                => true
  :engineer | :manage_segments => true
  :planner  | :schedule_passes => true
  _         | _                => false
}

// Whatever actions are added, an operator changes nothing, and only a lead can give out roles.
claim every action: Action { not may(:operator, action) }
claim every role: Role { may(role, :manage_crew) == (role is :lead) }

pub data CrewIndexes { member: store.Index<Text>, led_mission: store.Index<Text> }

pub CrewIndexes is store.Indexes<(Text, Text), Role> {
  fn add_keys(edit self, key: (Text, Text), role: Role) {
    (mission, member) = key
    @member.add(member)
    if role is :lead { @led_mission.add(mission) }
  }
}

pub fn State.allows(self, mission: Str, user_id: Str, action: Action) -> Bool {
  // Every rule on roles goes by this function, so it says who has each right, and that they do.
  claim result
    == (@crew.row((mission, user_id)) is some(role) and match action {
      :manage_crew => role is :lead
      :manage_segments => role is :lead | :engineer
      :schedule_passes => role is :lead | :planner
    })

  @crew.get((mission, user_id)) is some(role) and may(role, action)
}
