// The saved rules about what has already happened in the kitchen.
part of changes

pub fn plans_ahead(old_row: read Meal?, new_row: read Meal?, now: Moment) -> Bool {
  after = new_row else return true
  after.plan.all(
    (id, it) => (old_row is some(before)
        and (has_same_bake(before, after, id) or is_late_dish(before, after, id, now)))
      or not has_passed(after, it.goes_in, now)
  )
}

// Only starting again, losing its oven or running late undoes a bake that has gone in.
pub fn keeps_started_dishes(old_row: read Meal?, new_row: read Meal?, now: Moment) -> Bool {
  (some(before), some(after)) = (old_row, new_row) else return true
  if not has_begun(after, now) { return true }
  before.plan.all((id, it) => {
    not has_passed(before, it.goes_in, now)
      or has_same_bake(before, after, id)
      or is_late_dish(before, after, id, now)
      or not is_wanted(after, id)
      or not after.setup.kitchen.ovens.has(it.oven_id)
  })
}

// Whether this is the one dish of a fixed plan that had gone in and is moved. It isn't yet due out.
fn is_late_dish(before: Meal, after: Meal, id: Int, now: Moment) -> Bool {
  before.is_fixed
    and after.is_fixed
    and before.plan.get(id) is some(bake)
    and has_passed(before, bake.goes_in, now)
    and not has_passed(before, bake.comes_out, now)
    and before.plan.all((other, it) => {
      other == id or not has_passed(before, it.goes_in, now) or has_same_bake(before, after, other)
    })
}

// Whether the dish is neither withdrawn nor set aside.
fn is_wanted(saved: Meal, id: Int) -> Bool { saved.dishes.get(id)?.is_set_aside == false }

// A dish that has gone in stays in the plan or is stranded, until someone asks for it to be baked
// again. No other dish is stranded.
pub fn bakes_once(old_row: read Meal?, new_row: read Meal?, now: Moment) -> Bool {
  (some(before), some(after)) = (old_row, new_row) else return true
  after.dishes.all((id, dish) => {
    starts_again = dish.is_set_aside or not has_begun(after, now)
    if before.stranded.get(id) is some(it) {
      starts_again or after.stranded.get(id) == it or has_new_settings(before, after, id)
    } else if before.plan.get(id) is some(bake) and has_passed(before, bake.goes_in, now) {
      starts_again or after.plan.has(id) or after.stranded.has(id)
    } else {
      not after.stranded.has(id)
    }
  })
}

fn has_new_settings(before: Meal, after: Meal, id: Int) -> Bool {
  before.dishes.get(id) is some(old_dish)
    and after.dishes.get(id) is some(new_dish)
    and (lists_more(old_dish.recipe, new_dish.recipe)
      or lists_more(new_dish.recipe, old_dish.recipe))
}

// Whether `one` has a temperature and time that `other` lacks.
fn lists_more(one: Recipe, other: Recipe) -> Bool {
  one.settings.any(extra => {
    other.settings.all(it => it.temperature != extra.temperature or it.minutes != extra.minutes)
  })
}

// A change saves the dial steps that are due, at their clock times, for the rest to follow on from.
pub fn keeps_due_turns(old_row: read Meal?, new_row: read Meal?, now: Moment) -> Bool {
  (some(before), some(after)) = (old_row, new_row) else return true
  is_same_plan(before, after)
    or is_restarted(before, after, now)
    or has_due_turns(before, now, after.setup, after.past)
}

fn has_due_turns(before: Meal, now: Moment, setup: Setup, past: Past) -> Bool {
  0 <= setup.serves_at.ms() + 60_000 * past.minute - now.ms() < 60_000
    and setup.kitchen.ovens.all((id, _) => {
      if not before.setup.kitchen.ovens.has(id) { return not past.turns.has(id) }
      due = due_turns(before, now, id)
      past.turns.get(id) is some(kept) and are_same_steps(before.setup, due, setup, kept)
    })
}

fn due_turns(saved: Meal, now: Moment, oven_id: Int) -> List<Step> {
  timetable.dial_steps(saved.setup.kitchen, saved.plan, saved.past, oven_id)
    .filter(it => has_passed(saved, it.minute, now))
}

fn are_same_steps(before: Setup, due: [Step], after: Setup, kept: [Step]) -> Bool {
  ms_later = after.serves_at.ms() - before.serves_at.ms()
  kept.size == due.size and every i in 0..due.size {
    kept[i].chore == due[i].chore and 60_000 * (due[i].minute - kept[i].minute) == ms_later
  }
}
