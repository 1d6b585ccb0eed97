// Proves that no GET under a mission tells an outsider anything, even whether the mission exists.
// Nothing calls this code.
import error
import server/http { SignedIn }
import ./missions
import ./paging { PageQuery }
import ./passes
import ./plans
import ./reports
import ./segments
import ./state { State }
import ./unsettled { UnsettledLists }

// Each read of the store that a GET under /missions/ID makes. Add a case for each new one.
pub type Read =
  | crew
  | pass_page(PageQuery)
  | report(pass_id: Text)
  | segment_page(PageQuery)
  | segment_file(id: Text)
  | plan_revision
  | plan_reopened(now: Moment)
  | plan
  | final_lists(now: Moment, unsettled_lists: UnsettledLists)

// Whatever is stored, the read fails, and with the 404 that an unknown mission gets.
pub fn outsider_gets_only_not_found(
  state: State,
  caller: SignedIn<Text>,
  mission: Str,
  asked: Read,
) -> ProofOnly<Bool> fails nothing {
  claim result

  if state.crew.has((mission, caller.id)) { return proof_only(true) }
  make_read(state, caller, mission, asked) catch refusal {
    return proof_only(identical(refusal, error.not_found()))
  }

  proof_only(false)
}

fn make_read(state: State, caller: SignedIn<Text>, mission: Str, asked: Read) {
  match asked {
    :crew => _ = missions.read_crew(state, caller, mission)
    :pass_page(query) => _ = passes.read_page(state, caller, mission, query)
    :report(pass_id) => _ = reports.read_report(state, caller, mission, pass_id)
    :segment_page(query) => _ = segments.read_page(state, caller, mission, query)
    :segment_file(id) => _ = segments.read_one(state, caller, mission, id)
    :plan_revision => _ = plans.latest_revision(state, caller, mission)
    :plan_reopened(now) => _ = plans.has_reopened_list(state, caller, mission, now)
    :plan => _ = plans.read_plan(state, caller, mission)
    :final_lists(now, unsettled_lists) =>
      _ = plans.read_final_lists(state, caller, mission, now, unsettled_lists)
  }
}
