// The background job that recomputes a mission's plan and saves it. turns.stet says when it runs.
import cores
import error
import server/rules
import server/saved_state { Operator }
import ./access
import ./plan_checks
import ./state { database, SavedPlan, State }
import ./stored_plan
import ./unsettled { Unsettled }

// The plan is saved even if the mission has changed meanwhile, so that a steady stream of uploads
// can't keep every plan from being saved.
pub fn replan(operator: Operator, mission: Str) {
  // What it saves is just what was computed, for the same mission and at the clock's time.
  claim before State.save_plan(_, saved_for, plan) {
    saved_for == mission
      and any Clock.now() returned now {
        stored_plan.compute_plan(_, _, mission, now) returned plan
      }
  }

  // The lists that it changes are first marked as unsettled.
  claim before State.save_plan(_, _, plan) {
    any unsettled.changed_lists(_, compared) returned changed {
      identical(compared, plan) and Unsettled.add(mission, plan.revision, changed) called
    }
  }

  save(operator, mission, compute(operator, mission))
}

fn compute(operator: Operator, mission: Str) -> SavedPlan {
  snapshot = database.state()
  now = Clock.now()
  viewer = access.viewer_for_planning(operator, mission)
  cores.compute(() => stored_plan.compute_plan(snapshot, viewer, mission, now))
    else fail error.unavailable("planning was interrupted")
}

// If a list that would change has become final meanwhile, this fails, and the job is tried again.
fn save(operator: Operator, mission: Str, plan: SavedPlan) {
  viewer = access.viewer_for_planning(operator, mission)
  saved = database.state().plan_of(mission)
  changed = unsettled.changed_lists(viewer.read(saved), plan)
  earlier = Unsettled.of(mission)
  began_at = Unsettled.add(mission, plan.revision, changed)
  database.change(rules.no_caller(), (state, tx) => {
    previous = state.plan_of(mission)
    now = max(tx.now, began_at)
    if not plan_checks.may_replace(state, viewer.reader, viewer.read(previous), plan, now) {
      fail error.conflict("a list became final while it was being planned")
    }

    state.save_plan(mission, plan)
  }) catch e {
    // Otherwise, as after a failed sync, a restart may yet find this plan on the disk.
    if e.had_no_effect() { Unsettled.restore(mission, earlier) }
    fail e
  }

  Unsettled.clear(mission)
}
