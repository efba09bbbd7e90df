// Which of a timetable's steps are still there after a delay. A tick is saved by its step's
// position, which the delay may change.
import ../share/timetable { Step }
import ./changes
import ./meal { Meal }

// `due_at` is none for a step that isn't due yet. `dishes` are those that a turn of a dial is for.
data Job { step: Step, due_at: Moment?, dishes: List<Int> }

pub fn carried_ticks(before: Meal, after: Meal, now: Moment) -> Map<Int, Text> {
  claim if before.steps() returns old_steps and after.steps() returns steps {
    changes.are_old_ticks(before.ticks, old_steps, result, steps)
  }

  (old_jobs, new_jobs) = (jobs(before, now), jobs(after, now))
  var ticks = Map<Int, Text>()
  for position, user_id in before.ticks {
    found = find_same(new_jobs, old_jobs[position]) else continue

    // If two heats become one, its steps only have the ticks of the two that are still needed.
    if find_same(old_jobs, new_jobs[found]) == position { ticks[found] = user_id }
  }

  ticks
}

fn jobs(saved: Meal, now: Moment) -> List<Job> {
  steps = saved.steps()
  steps.map(step => {
    time = saved.setup.moment_of(step.minute)
    Job {
      step,
      due_at: if step.minute < saved.setup.minute_at(now) { time } else { none },
      dishes: baked_for(saved, steps, step),
    }
  })
}

// The dishes in the heat that this step begins, or that it ends by switching off.
fn baked_for(saved: Meal, steps: [Step], step: Step) -> List<Int> {
  if not step.is_at_a_dial() { return [] }
  turns = steps.filter(it => it.oven_id == step.oven_id and it.is_at_a_dial()).map(it => it.minute)
  at = turns.partition_point(it => it < step.minute)
  first = if step.chore is :switch_off { at - 1 } else { at }
  saved.plan.keys().filter(id => {
    bake = saved.plan[id]
    bake.oven_id == step.oven_id and turns[first] < bake.goes_in < turns[first + 1]
  })
}

// If a heat is split in two, the first part has its setting, and the last its switching off.
fn find_same(among: [Job], job: Job) -> Int? {
  if job.step.chore is :switch_off { return among.find_last_where(it => is_same(it, job)) }
  among.find_where(it => is_same(it, job))
}

fn is_same(one: Job, other: Job) -> Bool {
  if one.step.oven_id != other.step.oven_id or one.step.chore != other.step.chore { return false }
  if not one.step.is_at_a_dial() { return true }
  one.due_at == other.due_at
    and (one.due_at is not none
      or one.dishes == other.dishes
      or one.dishes.any(id => other.dishes.has(id)))
}
