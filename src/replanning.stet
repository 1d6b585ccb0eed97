// The background job that recomputes a mission's plan and saves it. turns.stet says when it runs.
import cores
import error
import server/rules
import server/saved_state { Operator }
import ./access
import ./plan_checks
import ./state { database, SavedPlan, State }
import ./stored_plan
import ./unsettled { Unsettled }

// The plan is saved even if the mission has changed meanwhile, so that a steady stream of uploads
// can't keep every plan from being saved.
pub fn replan(operator: Operator, mission: Str) {
  // What it saves is just what was computed, for the same mission and at the clock's time.
  claim before State.save_plan(_, saved_for, plan) {
    saved_for == mission
      and any Clock.now() returned now {
        stored_plan.compute_plan(_, _, mission, now) returned plan
      }
  }

  // The lists that it changes are first made unsettled.
  claim before State.save_plan(_, _, plan) {
    any unsettled.changed_lists(_, compared) returned changed {
      identical(compared, plan) and Unsettled.begin_save(mission, plan.revision, changed) called
    }
  }

  save(operator, mission, compute(operator, mission))
}

fn compute(operator: Operator, mission: Str) -> SavedPlan {
  snapshot = database.state()
  now = Clock.now()
  viewer = access.viewer_for_planning(operator, mission)
  cores.compute(() => stored_plan.compute_plan(snapshot, viewer, mission, now))
    else fail error.unavailable("planning was interrupted")
}

// If a list that would change has become final meanwhile, this fails, and the job is tried again.
fn save(operator: Operator, mission: Str, plan: SavedPlan) {
  viewer = access.viewer_for_planning(operator, mission)
  saved = database.state().plan_of(mission)
  unsettled.while_saving(mission, viewer.read(saved), plan, began_at => {
    database.change(rules.no_caller(), (state, tx) => {
      // `State.rules` makes this check too, but only at `tx.now`. That's rounded down to the
      // millisecond, and follows a clock that's set back, so it can be before `began_at`. A list
      // that became final between the two isn't unsettled, and a 202 may have shown it.
      now = max(tx.now, began_at)
      previous = state.plan_of(mission)
      if not plan_checks.may_replace(state, viewer.reader, viewer.read(previous), plan, now) {
        fail error.conflict("a list became final while it was being planned")
      }

      state.save_plan(mission, plan)
    })
  })
}
