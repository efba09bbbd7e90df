// The saved rules about delays, which are all that changes a fixed plan until it's reopened.
part of changes

pub fn keeps_fixed_plan(old_row: read Meal?, new_row: read Meal?, now: Moment) -> Bool {
  (some(before), some(after)) = (old_row, new_row) else return true
  (not before.is_fixed and not after.is_fixed)
    or is_same_plan(before, after)
    or is_delay(before, after, now)
    or is_reopened_for_a_dish(before, after)
}

fn is_reopened_for_a_dish(before: Meal, after: Meal) -> Bool {
  not after.is_fixed
    and before.setup == after.setup
    and before.dishes == after.dishes
    and before.stranded == after.stranded
    and after.plan.any((id, _) => not before.plan.has(id))
}

// Only the times change, and none gets earlier. Each dish has the place and the minutes that it
// had.
pub fn is_delay(before: Meal, after: Meal, now: Moment) -> Bool {
  (old_setup, new_setup) = (before.setup, after.setup)
  before.is_fixed
    and after.is_fixed
    and now < old_setup.serves_at
    and clock(before, 0) <= clock(after, 0)
    and opening(before) == opening(after)
    and (old_setup.title, old_setup.note) == (new_setup.title, new_setup.note)
    and old_setup.kitchen.ovens == new_setup.kitchen.ovens
    and before.dishes == after.dishes
    and before.stranded == after.stranded
    and before.plan.keys() == after.plan.keys()
    and before.plan.all((id, it) => {
      after.plan.get(id) is some(later)
        and (later.oven_id, later.spot, later.temperature) == (it.oven_id, it.spot, it.temperature)
        and later.comes_out - later.goes_in == it.comes_out - it.goes_in
        and clock(after, later.goes_in) >= clock(before, it.goes_in)
    })
}

// Only a delay puts a planned dish further over its wait. A sound plan's bakes have the true
// figure.
pub fn keeps_waits(old_row: read Meal?, new_row: read Meal?) -> Bool {
  after = new_row else return true
  (old_row?.is_fixed == true and after.is_fixed)
    or after.plan.all((id, it) => it.minutes_over <= (old_row?.plan.get(id)?.minutes_over else 0))
}
