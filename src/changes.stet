// The rules that each saved change to a meal has to keep, by subject in src/changes/. `State.rules`
// names them all. What only claims ask about a change is in src/proofs/changes.stet.
//
// A rule gets the meal's `old_row`, which is none for a new meal, and its `new_row`, which is none
// for one that's deleted. `user_id` made the change, and `now` is when. The rules use none of the
// mutations' helpers, since a slip in one would then be in its rule too. Only `get_along` and the
// timetable are shared, as the definitions of a clash and of the steps.
import ../share/dish { Recipe }
import ../share/past { Past }
import ../share/plan { Bake }
import ../share/timetable { Step }
import ./meal { Meal, Setup }
import ./planner/soundness { get_along }

part changes/who_may, changes/whole_meal, changes/fixed_plan, changes/ticking
part changes/places, changes/on_the_day
part proofs/changes

// The rest of this file has the terms that several subjects share.

// Whether the dish has the same oven, spot, temperature and clock times in both.
fn has_same_bake(before: Meal, after: Meal, id: Int) -> Bool {
  (some(old_bake), some(new_bake)) = (before.plan.get(id), after.plan.get(id)) else return false
  (new_bake.oven_id, new_bake.spot, new_bake.temperature)
      == (old_bake.oven_id, old_bake.spot, old_bake.temperature)
    and clock(after, new_bake.goes_in) == clock(before, old_bake.goes_in)
    and clock(after, new_bake.comes_out) == clock(before, old_bake.comes_out)
}

// The plan's order counts too, since it settles which of two steps in one minute a tick is on.
fn is_same_plan(before: Meal, after: Meal) -> Bool {
  before.setup == after.setup
    and before.dishes == after.dishes
    and before.stranded == after.stranded
    and before.past == after.past
    and before.plan == after.plan
    and before.plan.keys() == after.plan.keys()
}

pub fn is_restarted(before: Meal, after: Meal, now: Moment) -> Bool {
  opening(after) != opening(before) and not has_begun(after, now)
}

// Nobody has begun in a kitchen that opens in the current minute, or later.
fn has_begun(saved: Meal, now: Moment) -> Bool {
  clock(saved, 1 - saved.setup.kitchen.minutes_open) <= now.ms()
}

fn opening(saved: Meal) -> Int { clock(saved, -saved.setup.kitchen.minutes_open) }

fn has_passed(saved: Meal, minute: Int, now: Moment) -> Bool { clock(saved, minute) < now.ms() }

// When one of the plan's minutes begins, in milliseconds.
fn clock(saved: Meal, minute: Int) -> Int { saved.setup.serves_at.ms() + 60_000 * minute }
