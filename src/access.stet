// Who may do what. Handlers look inside rows only through these functions, and don't test the
// caller themselves.
import error
import server/http { SignedIn }
import server/private_rows { Private, Reader }
import server/saved_state { Operator, Tx }
import ./state { Action, State }

// The right to read one mission's rows.
pub check Viewer { pub readonly reader: Reader }

// Every member of a mission's crew may read all of it. Anyone else gets 404, as if it didn't exist.
pub fn viewer_for(state: State, caller: SignedIn<Text>, mission: Str) -> Viewer {
  claim succeeds == state.crew.has((mission, caller.id))
  claim if succeeds { result.reader.owner == mission }

  if not state.crew.has((mission, caller.id)) { fail error.not_found() }
  Viewer { reader: private_rows.read_as(mission) }
}

// For the job that plans a mission. No route has an Operator.
pub fn viewer_for_planning(_operator: Operator, mission: Str) -> Viewer {
  claim result.reader.owner == mission

  Viewer { reader: private_rows.read_as(mission) }
}

// Fails unless the user whom a change is for may take this action in this mission.
pub fn permit(state: State, tx: Tx, mission: Str, action: Action) {
  claim succeeds == state.allows(mission, tx.user_id, action)

  if not state.crew.has((mission, tx.user_id)) { fail error.not_found() }
  if not state.allows(mission, tx.user_id, action) { fail error.forbidden(code: "not_allowed") }
}

// Look the row up under the viewer's mission, since another mission's row is a bug.
pub fn Viewer.read<T>(self, stored: Private<T>) -> read T {
  from stored

  stored.read(@reader) else panic("a row belongs to the mission in its key")
}
