// The routes for missions and their crews. Each mission has one satellite, with its own segments,
// passes and plan.
import error
import json { Json }
import server/http { Created, Reply, Request, Response, SignedIn }
import server/members { Member }
import server/private_rows { Private }
import server/saved_state { Tx }
import server/verbs { Verbs }
import ./access
import ./inputs { NewName }
import ./paging { Page, PageQuery }
import ./state { database, max_missions_per_founder, Mission, Role, State }

pub fn add_routes(edit router: http.Router<Text>) {
  router.write("POST /missions", create)
  router.read("GET /missions", list)
  router.read("GET /missions/:mission/crew", list_crew)
  router.write("PUT /missions/:mission/crew/:name", set_role)
  router.write("DELETE /missions/:mission/crew/:name", dismiss)
}

data NewMission is Json { name: NewName }
data MissionView is Json { id: Text, name: Text, role: Role }

fn create(caller: SignedIn<Text>, request: Request, new: NewMission) -> Response {
  database.write(request, caller, (state, tx) => {
    if state.missions.count_by(it => it.founder, tx.user_id) >= max_missions_per_founder {
      fail error.conflict(code: "too_many_missions")
    }

    id = tx.new_id()
    state.missions.insert(id, Private(id, Mission { name: new.name, founder_id: tx.user_id }))
    state.crew.insert((id, tx.user_id), :lead)
    state.start_planning(id, tx.now)
    Created(MissionView { id, name: new.name, role: :lead }).respond()
  })
}

fn list(caller: SignedIn<Text>, request: Request, query: PageQuery) -> Page<MissionView> {
  database.read(request, state => {
    seats = state.crew.all_with_key(it => it.member, caller.id)
    Page.of(seats.page(query.from, query.limit, ((id, _), role) => {
      stored = state.missions.get(id) else panic("a mission is never removed")
      MissionView { id, name: access.viewer_for(state, caller, id).read(stored).name, role }
    }))
  })
}

data CrewMemberView is Json { name: Text, role: Role }
data CrewView is Json { crew: List<CrewMemberView> }

fn list_crew(caller: SignedIn<Text>, request: Request, mission: Str) -> CrewView {
  seats = database.read(request, state => read_crew(state, caller, mission))
  accounts = database.members()
  crew = seats.map((((_, id), role)) => {
    account = accounts.get(id) else panic("an account is never removed")
    CrewMemberView { name: account.name, role }
  })

  CrewView { crew }
}

pub fn read_crew(state: State, caller: SignedIn<Text>, mission: Str) -> List<((Text, Text), Role)> {
  _ = access.viewer_for(state, caller, mission)
  state.crew.all().under(mission).to_list()
}

data NewRole is Json { role: Role }

fn set_role(
  caller: SignedIn<Text>,
  request: Request,
  mission: Str,
  name: Str,
  new: NewRole,
) -> Response {
  database.write(request, caller, (state, tx) => {
    access.permit(state, tx, mission, :manage_crew)
    account = error.found(crew_member(state, tx, mission, name) else tx.members.by_name(name))
    state.crew.put((mission, account.id), new.role)
    http.empty(204)
  })
}

// The member's retries still get their first replies, so a write's reply mustn't show more than
// that write.
fn dismiss(caller: SignedIn<Text>, request: Request, mission: Str, name: Str) -> Response {
  database.write(request, caller, (state, tx) => {
    access.permit(state, tx, mission, :manage_crew)
    account = error.found(crew_member(state, tx, mission, name))
    state.crew.remove((mission, account.id))
    http.empty(204)
  })
}

// An older account may be named by an email address that nobody has confirmed. That's no reason to
// let it into a crew, but a lead has to be able to name it once it's there.
fn crew_member(state: State, tx: Tx, mission: Str, name: Str) -> Member? {
  account = try tx.members.any_by_name(name)
  if state.crew.has((mission, account.id)) { account } else { none }
}
