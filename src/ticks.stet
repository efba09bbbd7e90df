// Ticking off a fixed plan's steps, so that everyone in the kitchen can see what's been done.
import calls
import server/backend { Tx, User }
import ./access
import ./meal { Meal }
import ./state { State }

// A step is known by its position, which only means something in one revision of the meal.
pub data StepId { meal_id: Text, revision: Int, position: Int }

// If two people tick a step, it keeps the name of the first.
export mutation set(user: User, edit db: State, step: StepId, is_done: Bool) {
  // It only lands on the timetable that was seen, and changes no other step's tick.
  claim if succeeds {
    (old db).meals.row(step.meal_id) is some(before)
      and db.meals.row(step.meal_id) is some(after)
      and before.revision == step.revision
      and after.ticks.has(step.position) == is_done
      and every other: Int {
        other == step.position or after.ticks.get(other) == before.ticks.get(other)
      }
  }

  saved = access.meal_to_tick(db, user, step.meal_id)
  step_count = saved.steps().size
  if step.revision != saved.revision or step.position < 0 or step.position >= step_count {
    fail calls.invalid("The timetable has changed. Look it over, and tick the step again.")
  }

  var ticks = copy saved.ticks
  if not is_done {
    _ = ticks.swap_remove(step.position)
  } else if not ticks.has(step.position) {
    ticks[step.position] = user.id
  }

  db.meals.put(step.meal_id, Meal { ..saved, ticks })
}
