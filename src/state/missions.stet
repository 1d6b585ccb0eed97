// Missions, which own all of the other rows.
part of state

pub const max_missions_per_founder = 1_000

pub data Mission { name: Name, founder_id: Text }
pub data MissionIndexes { founder: store.Index<Text> }

pub MissionIndexes is store.Indexes<Text, Private<Mission>> {
  fn add_keys(edit self, _id: Text, stored: Private<Mission>) {
    @founder.add(stored.read_for_index(@founder).founder_id)
  }
}
