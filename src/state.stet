// The stored data, and the rules that every change to it has to follow.
import server/private_rows { Private }
import server/saved_state { Tx }
import server/store

pub const max_missions_per_founder = 1_000

pub type Name = Text
  where not it.is_blank() and it.size <= 200, "must be 1 to 200 bytes, and not blank"

pub data Mission { name: Name, founder_id: Text }
pub data MissionIndexes { founder: store.Index<Text> }

pub MissionIndexes is store.Indexes<Text, Private<Mission>> {
  fn add_keys(edit self, _id: Text, stored: Private<Mission>) {
    @founder.add(stored.read_for_index(@founder).founder_id)
  }
}

// The owner of each `Private` row is its mission.
pub type State {
  pub missions: store.Table<Text, Private<Mission>, store.InMemory, MissionIndexes> = store.Table(),
}

pub State is store.Tables

pub const database = saved_state.Database<State>.new()

pub State is saved_state.Stored {
  keeps_members = true

  fn rules(before: State, after: State, edit tx: Tx) {
    // A new table won't compile until it's listed here.
    State { missions } = after

    only_added =
      missions.all_changes(before.missions, (id, was, row) => { was is none and row?.owner == id })

    tx.guard_rule("a mission is never replaced or removed", only_added)
  }
}
