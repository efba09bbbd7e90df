// Putting back a plan that's fixed. Nothing is planned again: each dish keeps its oven, spot and
// temperature, and only goes in later.
import calls
import ../share/kitchen { Kitchen, MinutesOpen }
import ../share/plan { Bake, Plan }
import ./changes
import ./hall_time
import ./meal { Meal, Setup }
import ./planner/soundness
import ./refusals
import ./same_steps

part proofs/running_late

// Where the steward types the new time.
pub const time_field = "time"

const meal_not_later = `The meal is already at {time}. Give a later time on the same day.`
const dish_not_later = `{dish} already goes in at {time}. Give a later time on the same day.`
const was_due_out = `{dish} was due out at {time}, so it can't be given a later time.`
const not_hot = `The oven won't be hot for {dish} until {time}.`

const is_ticked = `{dish} is ticked as put in, but isn't due in until {time}, so this would move it. Try again once that time has passed, or untick it if it isn't in.`

pub fn with_late_meal(saved: Meal, serves_at: Moment, now: Moment) -> Meal {
  claim if succeeds { is_put_back(saved, result, now) }
  claim if succeeds and now < saved.setup.serves_at {
    changes.keeps_ticked_dishes(saved, result, none)
  }

  claim if succeeds and saved.is_fixed and now < saved.setup.serves_at {
    changes.plans_ahead(saved, result, now)
  }

  claim if succeeds {
    minutes_put_back(saved, result) > 0 and is_minute_of(result, 0, serves_at)
  }

  claim if succeeds {
    every id, bake in saved.plan {
      minutes_later(saved, result, id)
        == if saved.has_gone_in(bake, now) { 0 } else { minutes_put_back(saved, result) }
    }
  }

  minutes = saved.setup.minute_at(serves_at)
  if minutes <= 0 {
    fail refusals.with_time(saved.setup, meal_not_later, saved.setup.serves_at, field: time_field)
  }

  changed = put_back_by(saved, minutes, Map(), now)
  check_ticked_dishes(saved, changed, none)
  changed
}

pub fn with_late_dish(saved: Meal, id: Int, time: Moment, now: Moment) -> Meal {
  claim if succeeds { is_put_back(saved, result, now) }
  claim if succeeds and now < saved.setup.serves_at {
    changes.keeps_ticked_dishes(saved, result, id)
  }

  claim if succeeds and saved.is_fixed and now < saved.setup.serves_at {
    changes.plans_ahead(saved, result, now)
  }

  claim if succeeds {
    minutes_later(saved, result, id) > 0
      and result.plan.get(id) is some(it)
      and is_minute_of(result, it.goes_in, time)
  }

  claim if succeeds {
    saved.plan.get(id) is some(late)
      and not saved.was_due_out(late, now)
      and every other, it in saved.plan {
        other == id
          or if saved.has_gone_in(it, now) {
            minutes_later(saved, result, other) == 0
          } else {
            minutes_later(saved, result, other) >= minutes_put_back(saved, result)
          }
      }
  }

  bake = saved.plan.get(id) else fail calls.invalid("That dish isn't in the plan.")
  (present, goes_in) = (saved.setup.minute_at(now), saved.setup.minute_at(time))
  if saved.was_due_out(bake, now) {
    due_out = saved.setup.moment_of(bake.comes_out)
    fail refusals.about_dish(saved, was_due_out, id, due_out, field: time_field)
  }

  if goes_in <= bake.goes_in {
    due_in = saved.setup.moment_of(bake.goes_in)
    fail refusals.about_dish(saved, dish_not_later, id, due_in, field: time_field)
  }

  // This only happens if the oven was found to be slower after the dish was to have gone in.
  oven = saved.setup.kitchen.ovens[bake.oven_id]
  hot_at = saved.past_at(now).readiness(bake.oven_id, oven).at(bake.temperature)
  if present <= goes_in < hot_at {
    fail refusals.about_dish(saved, not_hot, id, saved.setup.moment_of(hot_at), field: time_field)
  }

  pushed = pushed_by(saved, id, goes_in - bake.goes_in, now)
  var minutes = 0
  for other_id, later_by in pushed {
    invariant 0 <= minutes <= goes_in - bake.goes_in

    rested_at =
      saved.plan[other_id].comes_out + later_by + saved.dishes[other_id].recipe.rest_minutes
    minutes = max(minutes, rested_at)
  }

  changed = put_back_by(saved, minutes, pushed, now)
  check_ticked_dishes(saved, changed, id)
  changed
}

// Names the one that's due in last, since once its time has passed, so have the others'.
fn check_ticked_dishes(saved: Meal, changed: Meal, late_id: Int?) {
  steps = saved.steps()
  moved = saved.ticks.keys().filter_map(position => {
    :put_in(id) = steps[position].chore else return none
    is_moved = changed.setup.moment_of(changed.plan[id].goes_in)
      != saved.setup.moment_of(saved.plan[id].goes_in)
    if is_moved and late_id != id { some(id) } else { none }
  })

  last = moved.max_by(id => saved.plan[id].goes_in) else return
  due_in = saved.setup.moment_of(saved.plan[last].goes_in)
  fail refusals.about_dish(saved, is_ticked, last, due_in)
}

// How many minutes later the late dish goes in, and each that has to make way, by dish id. Moving
// with the meal needs no more than this, since the meal is never later by more than that dish is.
fn pushed_by(saved: Meal, late_id: Int, minutes: Int, now: Moment) -> Map<Int, Int> {
  claim result.get(late_id) == minutes
  claim if minutes > 0 {
    every _, later_by in result { later_by <= minutes }
  }

  claim every id, _ in result {
    id == late_id or (saved.plan.get(id) is some(it) and not saved.has_gone_in(it, now))
  }

  var pushed = Map<Int, Int>()
  pushed[late_id] = minutes
  for id in saved.plan.keys().sorted_by(it => saved.plan[it].goes_in) {
    invariant pushed.get(late_id) == minutes
    invariant every other, it in pushed {
      (minutes <= 0 or it <= minutes)
        and (other == late_id
          or (saved.plan.get(other) is some(bake) and not saved.has_gone_in(bake, now)))
    }

    bake = saved.plan[id]
    if id == late_id or saved.has_gone_in(bake, now) { continue }
    var later_by = 0
    for first_id, first_later_by in pushed {
      invariant minutes <= 0 or later_by <= minutes

      slack = slack_between(saved.setup.kitchen, saved.plan[first_id], bake) else continue
      later_by = max(later_by, first_later_by - slack)
    }

    if later_by > 0 { pushed[id] = later_by }
  }

  pushed
}

// How much later `first` can be before `next` has to move, or none if it never has to.
fn slack_between(kitchen: Kitchen, first: Bake, next: Bake) -> Int? {
  claim if result is some(slack)
      and soundness.get_along(kitchen, first, next)
      and next.goes_in < next.comes_out {
    slack >= 0
  }

  if first.oven_id != next.oven_id or next.goes_in <= first.goes_in { return none }
  gap = next.goes_in - first.comes_out
  if first.temperature != next.temperature {
    return gap - kitchen.ovens[next.oven_id].change_minutes
  }

  if first.is_alone or next.is_alone or not soundness.are_clear(first.spot, next.spot) {
    return gap
  }

  none
}

// Puts the meal back by this many minutes, and each dish in `pushed` by at least its own.
fn put_back_by(saved: Meal, minutes: Int, pushed: Map<Int, Int>, now: Moment) -> Meal {
  proved require minutes >= 0
  claim if succeeds {
    is_put_back(saved, result, now) and minutes_put_back(saved, result) == minutes
  }

  claim if succeeds {
    every id, bake in saved.plan {
      minutes_later(saved, result, id)
        == max(if saved.has_gone_in(bake, now) { 0 } else { minutes }, pushed.get(id) else 0)
    }
  }

  setup = served_later(saved.setup, minutes)
  var plan = Plan()
  for id, bake in saved.plan {
    invariant plan.keys() + _rest.keys() == saved.plan.keys()
    invariant every other, _ in plan { not _rest.has(other) }
    invariant every other, was in saved.plan {
      _rest.has(other)
        or (plan.get(other) is some(it)
          and (it.oven_id, it.spot, it.temperature) == (was.oven_id, was.spot, was.temperature)
          and it.comes_out - it.goes_in == was.comes_out - was.goes_in
          and it.goes_in + minutes - was.goes_in
            == max(if saved.has_gone_in(was, now) { 0 } else { minutes }, pushed.get(other) else 0))
    }

    with_meal = if saved.has_gone_in(bake, now) { 0 } else { minutes }
    later_by = max(with_meal, pushed.get(id) else 0)
    moved = bake.moved_by(later_by - minutes) else panic("it's still within the kitchen's hours")
    minutes_over = saved.dishes[id].recipe.minutes_over(-moved.comes_out)
    plan[id] = Bake { ..moved, minutes_over }
  }

  due = saved.past_at(now)
  past = due.for_later_meal(minutes)
  proof changes.due_turns_keep_their_clock_times(saved, now, due, minutes, setup, past)
  changed = Meal {
    ..saved,
    setup,
    plan,
    past,
    revision: saved.revision + 1,
    fixed_for: saved.fixed_for else saved.setup.serves_at,
  }

  Meal { ..changed, ticks: same_steps.carried_ticks(saved, changed, now) }
}

// The kitchen opens when it did.
fn served_later(setup: Setup, minutes: Int) -> Setup {
  serves_at = setup.moment_of(minutes)
  if not hall_time.is_on_the_day(setup, serves_at) {
    fail calls.invalid("That would put the meal on the next day.", field: time_field)
  }

  minutes_open = MinutesOpen.of(setup.kitchen.minutes_open + minutes)
    else panic("the kitchen opens on the day of the meal")
  Setup { ..setup, serves_at, kitchen: Kitchen { ..setup.kitchen, minutes_open } }
}
