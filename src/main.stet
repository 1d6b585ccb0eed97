// A service that plans which recorded telemetry segments to downlink in each ground pass.
//
// What must never happen, and what stops it:
// - A plan overfills a pass, loses or repeats a segment, or leaves over one that fits. The claims
//   in window.stet and planner.stet, which stored_plan.stet carries over to the stored rows.
// - The plan that's saved or shown isn't the one that was computed. The claims below, in
//   replanning.stet and in plans.stet.
// - A stale plan is shown. `State.rules` counts each change and ties the count to the saved plan,
//   reopened_lists.stet counts the clock being set back, and plans.stet waits for a fresh plan.
// - A mission waits without end for its plan. Stale missions take turns, in turns.stet.
// - A final list changes, other than by losing its misses, or its crew can't get it. The claims in
//   planner.stet, and `State.rules` for one that becomes final while a plan is being computed.
//   final_downlinks.stet finds those of a 202, less any that unsettled.stet keeps back.
// - A received segment leaves its pass, or a missed one counts as sent there again. The claims in
//   stored_plan.stet, and `State.rules` on reports, cancellations and each plan that's saved.
// - A segment is lost, or changes other than in its priority. `State.rules`, whichever route tries.
// - Someone outside a mission's crew reads its rows. The claim below, and those in access.stet
//   and privacy.stet.
// - Someone makes a change that their role doesn't allow. `State.rules`, whichever route tries.
// - A change to one crew spoils a retry in another mission, or has it done twice. The limits in
//   package.stet.

import cores
import error
import net
import settings
import system
import server/auth
import server/config
import server/http
import server/members
import server/private_rows
import server/saved_state { Operator }
import ./access
import ./accounts
import ./missions
import ./passes
import ./plans
import ./privacy
import ./reopened_lists
import ./replanning
import ./reports
import ./segments
import ./state { database, store_options }
import ./turns

// A mission's rows can only be read for a member of its crew, by the job that plans it, or by the
// rules on saving. Keys and counts aren't covered.
claim never uses private_rows.read_as except [
  access.viewer_for,
  access.viewer_for_planning,
  state.State.rules,
]

// Only the planning job saves a computed plan.
claim never uses state.State.save_plan except [replanning.replan]

const http_config = http.Config { max_body: 65_536, logged_params: ["mission", "id"] }

fn add_routes(edit router: http.Router<Text>) {
  accounts.add_routes(edit router)
  missions.add_routes(edit router)
  passes.add_routes(edit router)
  reports.add_routes(edit router)
  segments.add_routes(edit router)
  plans.add_routes(edit router)
  router.health("/healthz", () => true)
}

fn sign_in(request: http.SignInRequest) -> auth.SignIn<Text> {
  members.identify_caller(request, database.members())
}

// HOSTS lists the names that the server answers to, and DATA is the folder for its data.
fn main() {
  system.private_file_modes()  // so that this machine's other users can't read what it saves
  host = settings.host("HOST") else "127.0.0.1"
  port = settings.port("PORT") else 8080

  // Check the settings first, since opening the data may upgrade it, and that can't be undone.
  http_config.validate(host)
  with saved_state.Store = database.open(store_options) { serve(host, port, replanning.replan) }
}

// `replan` is the job that plans a mission. Tests pass one that's slow or that fails, or a
// line that's short enough to fill.
pub fn serve(
  host: net.Host,
  port: net.Port,
  replan: concurrent fn(Operator, Str) fails error.Error,
  line_size: Size = turns.max_missions_in_line,
) {
  cores.each(config.core_count(port), _ => {
    http.serve(host, port, http_config, sign_in, http.coded_errors, router => {
      add_routes(edit router)
      router.background(reopened_lists.watch_clock)
      turns.start(edit router, replan, line_size)
    }, store: database.upkeep())
  })
}
