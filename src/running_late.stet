// Putting back a plan that's fixed. Nothing is planned again: each dish keeps its oven, spot and
// temperature, and only goes in later.
import calls
import ../share/kitchen { Kitchen, MinutesOpen }
import ../share/plan { Bake, Plan }
import ./details
import ./meal { Meal, Setup }
import ./same_steps

const meal_not_later = `The meal is already at {time}. Give a later time on the same day.`

pub fn with_late_meal(saved: Meal, serves_at: Moment, now: Moment) -> Meal {
  if serves_at <= saved.setup.serves_at {
    fail calls.invalid(meal_not_later, field: "time")
      .with_value("time", details.hall_time(saved.setup, saved.setup.serves_at))
  }

  delayed(saved, saved.setup.minute_at(serves_at), now)
}

// Puts the meal back by this many minutes.
fn delayed(saved: Meal, minutes: Int, now: Moment) -> Meal {
  setup = served_later(saved.setup, minutes)
  var plan = Plan()
  for id, bake in saved.plan {
    later_by = if saved.has_gone_in(bake, now) { 0 } else { minutes }
    moved = bake.moved_by(later_by - minutes) else panic("it's still within the kitchen's hours")
    minutes_over = saved.dishes[id].recipe.minutes_over(-moved.comes_out)
    plan[id] = Bake { ..moved, minutes_over }
  }

  changed = Meal {
    ..saved,
    setup,
    plan,
    past: saved.past_at(now).for_delay(minutes),
    revision: saved.revision + 1,
    fixed_for: saved.fixed_for else saved.setup.serves_at,
  }

  Meal { ..changed, ticks: same_steps.carried_ticks(saved, changed, now) }
}

// The kitchen opens when it did.
fn served_later(setup: Setup, minutes: Int) -> Setup {
  serves_at = setup.moment_of(minutes)
  if not details.is_on_the_day(setup, serves_at) {
    fail calls.invalid("That would put the meal on the next day.", field: "time")
  }

  minutes_open = MinutesOpen.of(setup.kitchen.minutes_open + minutes)
    else panic("the kitchen opens on the day of the meal")
  Setup { ..setup, serves_at, kitchen: Kitchen { ..setup.kitchen, minutes_open } }
}
