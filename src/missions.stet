// The routes for missions. Each mission has one satellite, with its own segments, passes and plan.
import error
import json { Json }
import server/http { Created, Reply, Request, Response, SignedIn }
import server/private_rows { Private }
import server/verbs { Verbs }
import ./state { database, max_missions_per_founder, Mission, Name }

pub fn add_routes(edit router: http.Router<Text>) { router.write("POST /missions", create) }

data NewMission is Json { name: Name }
data MissionView is Json { id: Text, name: Text }

fn create(caller: SignedIn<Text>, request: Request, new: NewMission) -> Response {
  database.write(request, caller, (state, tx) => {
    if state.missions.count_by(it => it.founder, tx.user_id) >= max_missions_per_founder {
      fail error.conflict(code: "too_many_missions")
    }

    id = tx.new_id()
    state.missions.insert(id, Private(id, Mission { name: new.name, founder_id: tx.user_id }))
    Created(MissionView { id, name: new.name }).respond()
  })
}
