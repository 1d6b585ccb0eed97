// Missions, which own all of the other rows.
part of state

pub const max_missions_per_founder = 1_000

pub data Mission { name: Name, founder_id: Text }
pub data MissionIndexes { founder: store.Index<Text> }

pub MissionIndexes is store.Indexes<Text, Private<Mission>> {
  fn add_keys(edit self, _id: Text, stored: Private<Mission>) {
    @founder.add(stored.read_for_index(@founder).founder_id)
  }
}

// ## Rules

fn mission_rules(before: State, after: State, edit tx: Tx) {
  only_added =
    after.missions.all_changes(before.missions, (id, was, row) => was is none and row?.owner == id)

  kept_only_added = tx.keeps_rule("a mission is never replaced or removed", only_added)
  proved require kept_only_added

  is_complete = after.missions.all_changes(before.missions, (id, _, _) => {
    after.crew.get((id, tx.user_id)) == :lead and after.plans.has(id) and after.revisions.has(id)
  })

  kept_is_complete = tx.keeps_rule("a new mission has a lead, a plan and revisions", is_complete)
  proved require kept_is_complete
}
