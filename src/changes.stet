// What `State.rules` asks about a change to one meal. `was` is none for a new meal, and `now` is
// none for one that's deleted. `user_id` is whoever made the change. These use none of the
// mutations' helpers, since a slip in one would then be in its rule too. Only `get_along` and
// the timetable are shared, as the definitions of a clash and of the steps.
import ../share/dish { Recipe }
import ../share/past { Past }
import ../share/plan { Bake }
import ../share/timetable { Step }
import ./meal { Meal, Setup }
import ./planner/soundness { get_along }

part proofs/changes

pub fn keeps_setup(was: read Meal?, now: read Meal?) -> Bool {
  was?.setup == now?.setup and was?.is_fixed == now?.is_fixed
}

// Deleting a whole meal takes its dishes with it.
pub fn keeps_others_dishes(was: read Meal?, now: read Meal?, user_id: Str) -> Bool {
  after = now else return true
  before = was else return after.dishes.size == 0
  has_others_dishes(after, before, user_id) and has_others_dishes(before, after, user_id)
}

// Whether `one` has each of `other`'s dishes as its cook wrote it, apart from this user's.
fn has_others_dishes(one: Meal, other: Meal, user_id: Str) -> Bool {
  other.dishes.all((id, it) => {
    it.cook_id == user_id
      or (one.dishes.get(id) is some(same)
        and same.cook_id == it.cook_id
        and same.recipe == it.recipe)
  })
}

pub fn keeps_set_aside(was: read Meal?, now: read Meal?) -> Bool {
  (some(before), some(after)) = (was, now) else return true
  after.dishes.all((id, it) => it.is_set_aside == (before.dishes.get(id)?.is_set_aside else false))
}

// A bake's minutes count from the serving time, so in `after` it has moved with the meal.
pub fn keeps_places(was: read Meal?, now: read Meal?, time: Moment) -> Bool {
  (some(before), some(after)) = (was, now) else return true
  is_hurried =
    after.setup.serves_at < before.setup.serves_at and not is_restarted(before, after, time)
  before.plan.all((id, bake) => {
    after.plan.has(id)
      or is_upset(before, after, id, bake.oven_id)
      or is_before_opening(after, bake)
      or (is_hurried and (is_too_soon(after, bake, time) or is_in_the_way(after, bake, time)))
  })
}

// Whether the change is to this dish or to its oven.
fn is_upset(before: Meal, after: Meal, dish_id: Int, oven_id: Int) -> Bool {
  before.dishes.get(dish_id) != after.dishes.get(dish_id)
    or before.setup.kitchen.ovens.get(oven_id) != after.setup.kitchen.ovens.get(oven_id)
}

fn is_before_opening(saved: Meal, bake: Bake) -> Bool {
  saved.setup.kitchen.ovens.get(bake.oven_id) is some(oven)
    and bake.goes_in - oven.preheat_minutes < -saved.setup.kitchen.minutes_open
}

// An oven that's on has to reach its heat, and then perhaps change it. One that's off may have to
// stay off for half an hour, and then preheat.
fn is_too_soon(saved: Meal, bake: Bake, time: Moment) -> Bool {
  oven = saved.setup.kitchen.ovens.get(bake.oven_id) else return false
  last = saved.past.turns.get(bake.oven_id)?.last()
    else return has_passed(saved, bake.goes_in - oven.preheat_minutes, time)
  (wait, heat) = match last.chore {
    :preheat(heat) => (Int(oven.preheat_minutes), some(heat))
    :turn_to(heat) => (Int(oven.change_minutes), some(heat))
    else => (30, none)
  }

  heating = if heat is none {
    oven.preheat_minutes
  } else if heat == bake.temperature {
    0
  } else {
    oven.change_minutes
  }

  has_passed(saved, bake.goes_in - heating, time) or bake.goes_in - heating < last.minute + wait
}

// Whether the bake clashes with one that has gone in.
fn is_in_the_way(saved: Meal, bake: Bake, time: Moment) -> Bool {
  saved.plan.any((_, it) => {
    has_gone_into(saved, it, bake.oven_id, time) and not get_along(saved.setup.kitchen, bake, it)
  })
}

fn has_gone_into(saved: Meal, bake: Bake, oven_id: Int, time: Moment) -> Bool {
  bake.oven_id == oven_id and has_passed(saved, bake.goes_in, time)
}

pub fn plans_ahead(was: read Meal?, now: read Meal?, time: Moment) -> Bool {
  after = now else return true
  after.plan.all(
    (id, it) => (was is some(before)
        and (has_same_bake(before, after, id) or is_late_dish(before, after, id, time)))
      or not has_passed(after, it.goes_in, time)
  )
}

// Whether this is the one dish of a fixed plan that had gone in and is moved. It isn't yet due out.
fn is_late_dish(before: Meal, after: Meal, id: Int, time: Moment) -> Bool {
  before.is_fixed
    and after.is_fixed
    and before.plan.get(id) is some(bake)
    and has_passed(before, bake.goes_in, time)
    and not has_passed(before, bake.comes_out, time)
    and before.plan.all((other, it) => {
      other == id or not has_passed(before, it.goes_in, time) or has_same_bake(before, after, other)
    })
}

// Only starting again, losing its oven or running late undoes a bake that has gone in.
pub fn keeps_started_dishes(was: read Meal?, now: read Meal?, time: Moment) -> Bool {
  (some(before), some(after)) = (was, now) else return true
  if not has_begun(after, time) { return true }
  before.plan.all((id, it) => {
    not has_passed(before, it.goes_in, time)
      or has_same_bake(before, after, id)
      or is_late_dish(before, after, id, time)
      or not is_wanted(after, id)
      or not after.setup.kitchen.ovens.has(it.oven_id)
  })
}

// A change saves the dial steps that are due, at their clock times, for the rest to follow on from.
pub fn keeps_due_turns(was: read Meal?, now: read Meal?, time: Moment) -> Bool {
  (some(before), some(after)) = (was, now) else return true
  is_same_plan(before, after)
    or is_restarted(before, after, time)
    or has_due_turns(before, time, after.setup, after.past)
}

fn has_due_turns(before: Meal, time: Moment, setup: Setup, past: Past) -> Bool {
  0 <= setup.serves_at.ms() + 60_000 * past.minute - time.ms() < 60_000
    and setup.kitchen.ovens.all((id, _) => {
      if not before.setup.kitchen.ovens.has(id) { return not past.turns.has(id) }
      due = due_turns(before, time, id)
      past.turns.get(id) is some(kept) and are_same_steps(before.setup, due, setup, kept)
    })
}

fn due_turns(saved: Meal, time: Moment, oven_id: Int) -> List<Step> {
  timetable.dial_steps(saved.setup.kitchen, saved.plan, saved.past, oven_id)
    .filter(it => has_passed(saved, it.minute, time))
}

fn are_same_steps(was: Setup, due: [Step], now: Setup, kept: [Step]) -> Bool {
  delay = now.serves_at.ms() - was.serves_at.ms()
  kept.size == due.size and every i in 0..due.size {
    kept[i].chore == due[i].chore and 60_000 * (due[i].minute - kept[i].minute) == delay
  }
}

// A dish that has gone in stays in the plan or is stranded, until someone asks for it to be baked
// again. No other dish is stranded.
pub fn bakes_once(was: read Meal?, now: read Meal?, time: Moment) -> Bool {
  (some(before), some(after)) = (was, now) else return true
  after.dishes.all((id, dish) => {
    starts_again = dish.is_set_aside or not has_begun(after, time)
    if before.stranded.get(id) is some(it) {
      starts_again or after.stranded.get(id) == it or has_new_settings(before, after, id)
    } else if before.plan.get(id) is some(bake) and has_passed(before, bake.goes_in, time) {
      starts_again or after.plan.has(id) or after.stranded.has(id)
    } else {
      not after.stranded.has(id)
    }
  })
}

pub spec fn loses_its_place(before: Meal, after: Meal, id: Int) -> Bool {
  before.plan.has(id) and not after.plan.has(id)
}

pub spec fn is_raw_again(before: Meal, after: Meal, id: Int, time: Moment) -> Bool {
  has_been_in(before, id, time) and not has_been_in(after, id, time)
}

pub spec fn forgets_no_due_step(before: Meal, after: Meal, time: Moment) -> Bool {
  if not is_restarted(before, after, time) { return true }
  if before.steps() returns steps { steps.all(it => not has_passed(before, it.minute, time)) }
}

spec fn has_been_in(saved: Meal, id: Int, time: Moment) -> Bool {
  saved.stranded.has(id) or (saved.plan.get(id) is some(it) and has_passed(saved, it.goes_in, time))
}

// Only a delay puts a planned dish further over its wait. A sound plan's bakes have the true
// figure.
pub fn keeps_waits(was: read Meal?, now: read Meal?) -> Bool {
  after = now else return true
  (was?.is_fixed == true and after.is_fixed)
    or after.plan.all((id, it) => it.minutes_over <= (was?.plan.get(id)?.minutes_over else 0))
}

fn has_new_settings(before: Meal, after: Meal, id: Int) -> Bool {
  before.dishes.get(id) is some(was)
    and after.dishes.get(id) is some(now)
    and (lists_more(was.recipe, now.recipe) or lists_more(now.recipe, was.recipe))
}

// Whether `one` has a temperature and time that `other` lacks.
fn lists_more(one: Recipe, other: Recipe) -> Bool {
  one.settings.any(extra => {
    other.settings.all(it => it.temperature != extra.temperature or it.minutes != extra.minutes)
  })
}

// Whether the dish has the same oven, spot, temperature and clock times in both.
fn has_same_bake(before: Meal, after: Meal, id: Int) -> Bool {
  (some(was), some(now)) = (before.plan.get(id), after.plan.get(id)) else return false
  (now.oven_id, now.spot, now.temperature) == (was.oven_id, was.spot, was.temperature)
    and clock(after, now.goes_in) == clock(before, was.goes_in)
    and clock(after, now.comes_out) == clock(before, was.comes_out)
}

// Nobody has begun in a kitchen that opens in the current minute, or later.
fn has_begun(saved: Meal, time: Moment) -> Bool {
  clock(saved, 1 - saved.setup.kitchen.minutes_open) <= time.ms()
}

pub fn is_restarted(before: Meal, after: Meal, time: Moment) -> Bool {
  opening(after) != opening(before) and not has_begun(after, time)
}

fn opening(saved: Meal) -> Int { clock(saved, -saved.setup.kitchen.minutes_open) }

// Whether the dish is neither withdrawn nor set aside.
fn is_wanted(saved: Meal, id: Int) -> Bool { saved.dishes.get(id)?.is_set_aside == false }

fn has_passed(saved: Meal, minute: Int, time: Moment) -> Bool { clock(saved, minute) < time.ms() }

// When one of the plan's minutes begins, in milliseconds.
fn clock(saved: Meal, minute: Int) -> Int { saved.setup.serves_at.ms() + 60_000 * minute }

pub fn keeps_fixed_plan(was: read Meal?, now: read Meal?, time: Moment) -> Bool {
  (some(before), some(after)) = (was, now) else return true
  (not before.is_fixed and not after.is_fixed)
    or is_same_plan(before, after)
    or is_delay(before, after, time)
    or is_reopened_for_a_dish(before, after)
}

fn is_reopened_for_a_dish(before: Meal, after: Meal) -> Bool {
  not after.is_fixed
    and before.setup == after.setup
    and before.dishes == after.dishes
    and before.stranded == after.stranded
    and after.plan.any((id, _) => not before.plan.has(id))
}

pub fn delays_nothing(was: read Meal?, now: read Meal?) -> Bool {
  (some(before), some(after)) = (was, now) else return true
  not before.is_fixed or is_same_plan(before, after)
}

// Only the times change, and none gets earlier. Each dish has the place and the minutes that it
// had.
pub fn is_delay(before: Meal, after: Meal, time: Moment) -> Bool {
  (was, now) = (before.setup, after.setup)
  before.is_fixed
    and after.is_fixed
    and time < was.serves_at
    and clock(before, 0) <= clock(after, 0)
    and opening(before) == opening(after)
    and (was.title, was.note) == (now.title, now.note)
    and was.kitchen.ovens == now.kitchen.ovens
    and before.dishes == after.dishes
    and before.stranded == after.stranded
    and before.plan.keys() == after.plan.keys()
    and before.plan.all((id, it) => {
      after.plan.get(id) is some(later)
        and (later.oven_id, later.spot, later.temperature) == (it.oven_id, it.spot, it.temperature)
        and later.comes_out - later.goes_in == it.comes_out - it.goes_in
        and clock(after, later.goes_in) >= clock(before, it.goes_in)
    })
}

// A dish that's ticked as put in is in its oven, whatever the clock says.
pub spec fn keeps_ticked_dishes(before: Meal, after: Meal, late_id: Int?) -> Bool {
  if before.steps() returns steps {
    every position, _ in before.ticks {
      if steps.get(position) is some(step) and step.chore is :put_in(id) and late_id != id {
        has_same_bake(before, after, id)
      }
    }
  }
}

// Fixing or reopening a plan, deleting a meal and ticking a step go by the revision that was seen.
pub fn counts_revisions(was: read Meal?, now: read Meal?) -> Bool {
  (some(before), some(after)) = (was, now) else return true
  after.revision > before.revision
    or (after.revision == before.revision and is_same_plan(before, after))
}

// The plan's order counts too, since it settles which of two steps in one minute a tick is on.
fn is_same_plan(before: Meal, after: Meal) -> Bool {
  before.setup == after.setup
    and before.dishes == after.dishes
    and before.stranded == after.stranded
    and before.past == after.past
    and before.plan == after.plan
    and before.plan.keys() == after.plan.keys()
}

pub fn keeps_served_meal(was: read Meal?, now: read Meal?, time: Moment) -> Bool {
  (some(before), some(after)) = (was, now) else return true
  time < before.setup.serves_at
    or (before.dishes == after.dishes and before.is_fixed == after.is_fixed)
}

pub fn fixes_some_dish(was: read Meal?, now: read Meal?) -> Bool {
  after = now else return true
  was?.is_fixed == true or not after.is_fixed or after.plan.size > 0
}

// The numbers that were typed would mean something else in other measures or another zone.
pub fn keeps_measures(was: read Meal?, now: read Meal?) -> Bool {
  (some(before), some(after)) = (was, now) else return true
  before.setup.measures == after.setup.measures and before.setup.zone == after.setup.zone
}

pub fn keeps_fixed_meal(was: read Meal?, now: read Meal?, time: Moment) -> Bool {
  (some(deleted), none) = (was, now) else return true
  not deleted.is_fixed or time >= deleted.setup.serves_at
}

pub fn is_ticked_by_cook(was: read Meal?, now: read Meal?, user_id: Str) -> Bool {
  (some(before), some(after)) = (was, now) else return true
  before.ticks == after.ticks or before.dishes.any((_, it) => it.cook_id == user_id)
}

pub fn keeps_names_on_ticks(was: read Meal?, now: read Meal?, user_id: Str) -> Bool {
  after = now else return true
  if was is some(before) and after.ticks.size > 0 and not is_same_plan(before, after) {
    return has_only_old_ticks(before, after)
  }

  after.ticks.all((position, name) => match was?.ticks.get(position) {
    some(first) => name == first
    none => name == user_id
  })
}

// A delay moves steps to other positions. Each tick is then on the chore that it was on.
fn has_only_old_ticks(before: Meal, after: Meal) -> Bool {
  are_old_ticks(before.ticks, before.steps(), after.ticks, after.steps())
}

pub fn are_old_ticks(
  old_ticks: Map<Int, Text>,
  old_steps: [Step],
  ticks: Map<Int, Text>,
  steps: [Step],
) -> Bool {
  ticks.all((position, name) => {
    steps.get(position) is some(step) and old_ticks.any((old_position, first) => {
      name == first
        and old_steps.get(old_position) is some(it)
        and it.oven_id == step.oven_id
        and it.chore == step.chore
    })
  })
}
