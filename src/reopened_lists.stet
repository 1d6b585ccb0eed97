// Watches for the clock being set back to before a list's `final_at`, which reopens that list.
import logging
import tasks
import server/rules
import ./state { database, State }

// Nothing says when the clock is set back, so it's read this often.
pub const clock_check_interval = 250ms

// Other writes wait for a change, so any more missions are left for the next check.
const max_missions_per_change = 1_000

const pause_after_failure = 2s

// Marks a plan as stale once the clock has reopened one of its lists. This goes by the saved plans,
// so it also finds those of a clock that was set back while the server was stopped.
pub fn watch_clock() {
  while tasks.sleep(clock_check_interval) is :woke {
    missions = reopened_missions(database.state(), Clock.now()).first_items(max_missions_per_change)
    if missions.is_empty() { continue }
    database.change(rules.no_caller(), (state, _) => {
      for mission in missions { state.mark_plan_stale(mission) }
    }) catch e {
      if tasks.is_canceled() { return }
      logging.warn("reopened lists will be looked for again", [("reason", "{e}")])
      _ = tasks.sleep(pause_after_failure)
    }
  }
}

fn reopened_missions(state: State, now: Moment) -> List<Text> {
  reopened = state.plans.all_by(it => it.last_final_at).after(now).keys()
  reopened.filter(mission => not state.revisions_of(mission).is_stale())
}
