// Delays on drawn days, against a slow model of NOTES.md that tries one minute after another. The
// cooks of helpers/drawn_day.tests carry out whatever comes of them.
import random { Rng }
import ../share/timetable { Chore }
import ./changes
import ./helpers/drawn_day { Day, new_day }
import ./helpers/entries { oven }
import ./helpers/requests { clock_of }

// When each dish goes in, in the minutes of the plan before the delay.
type Starts = Map<Int, Int>

// A dish's id, and when it now goes in.
type LateDish = (Int, Int)

fn can_be_together(one: Bake, other: Bake) -> Bool {
  soundness.get_along(
    Kitchen { minutes_open: 1, ovens: Map.of([one.oven_id], id => (id, oven())) },
    Bake { ..one, goes_in: 0, comes_out: 1 },
    Bake { ..other, goes_in: 0, comes_out: 1 },
  )
}

fn is_in_the_way(saved: Meal, starts: Starts, first_id: Int, id: Int) -> Bool {
  (first, bake) = (saved.plan[first_id], saved.plan[id])
  if first.goes_in >= bake.goes_in or can_be_together(first, bake) { return false }
  oven = saved.setup.kitchen.ovens[bake.oven_id]
  pause = if first.temperature == bake.temperature { 0 } else { oven.change_minutes }
  starts[id] < starts[first_id] + first.minutes() + pause
}

fn model_starts(day: Day, minutes: Int, late: LateDish?) -> Starts {
  var starts = Starts()
  for id, bake in day.meal.plan {
    starts[id] = bake.goes_in + if day.gone_in.has(id) { 0 } else { minutes }
  }

  if late is some((id, goes_in)) { starts[id] = goes_in }
  ids = starts.keys()
  loop {
    id = ids.first_where(it => ids.any(first => is_in_the_way(day.meal, starts, first, it)))
      else return starts
    expect not day.gone_in.has(id) and late?.0 != id
    starts[id] += 1
  }
}

// The fewest minutes that let every dish be out and rested.
fn model_minutes(day: Day, late: LateDish) -> Int {
  var minutes = 0
  while model_starts(day, minutes, late).any((id, goes_in) => {
    goes_in + day.meal.plan[id].minutes() + day.meal.dishes[id].recipe.rest_minutes > minutes
  }) {
    minutes += 1
  }

  minutes
}

// Each tick, with the dish that its step moves, or else its clock time.
fn lasting_ticks(saved: Meal, now: Moment) -> List<(Text, Chore, Moment?)> {
  steps = saved.steps()
  saved.ticks
    .map((position, name) => (name, steps[position], saved.setup.moment_of(steps[position].minute)))
    .filter(((_, step, time)) => time < now or not step.is_at_a_dial())
    .map(
      ((name, step, time)) => (
        name,
        step.chore,
        if step.is_at_a_dial() { some(time) } else { none },
      )
    )
    .sorted_by(it => it.0)
}

fn expect_as_modeled(day: Day, changed: Meal, minutes: Int, late: LateDish?) {
  (was, starts) = (day.meal, model_starts(day, minutes, late))
  expect changed.setup.serves_at == was.setup.serves_at + 1m * minutes
  expect changes.is_delay(was, changed, day.now) and changes.keeps_due_turns(was, changed, day.now)
  expect changed.plan.all((id, bake) => bake.goes_in + minutes == starts[id])
  expect lasting_ticks(changed, day.now) == lasting_ticks(was, day.now)
}

// Expects the delay to be refused while it would move a dish that's ticked as put in, and to name
// the last of those. Its cook then unticks it.
fn untick_early_dishes(edit day: Day, minutes: Int, late: LateDish?) {
  starts = model_starts(day, minutes, late)
  for position, step in reverse day.meal.steps() {
    :put_in(id) = step.chore else continue
    if not day.meal.ticks.has(position) or late?.0 == id or starts[id] == step.minute { continue }
    due_in = clock_of(day.meal.setup.moment_of(step.minute))
    expect put_back(day, minutes, late) fails e
      and e.message.contains("isn't due in until {due_in}")
    _ = day.meal.ticks.swap_remove(position)
  }
}

fn put_back(day: Day, minutes: Int, late: LateDish?) -> Meal {
  setup = day.meal.setup
  match late {
    some((id, goes_in)) => with_late_dish(day.meal, id, setup.moment_of(goes_in), day.now)
    none => with_late_meal(day.meal, setup.moment_of(minutes), day.now)
  }
}

fn delay_a_dish(edit day: Day, edit dice: Rng) {
  id = copy (dice.choice(day.meal.plan.keys()) else return)
  bake = copy day.meal.plan[id]
  goes_in = bake.goes_in + 1 + dice.below(40)
  time = day.meal.setup.moment_of(goes_in)
  _ = with_late_dish(Meal { ..day.meal, ticks: Map() }, id, time, day.now) catch e {
    oven = day.meal.setup.kitchen.ovens[bake.oven_id]
    expect day.gone_in[id].is_out
      or (time >= day.now and day.dials[bake.oven_id].hot_at(oven) > time)
    return
  }

  expect day.gone_in.get(id)?.is_out != true
  minutes = model_minutes(day, (id, goes_in))
  untick_early_dishes(edit day, minutes, (id, goes_in))
  changed = put_back(day, minutes, (id, goes_in))
  expect_as_modeled(day, changed, minutes, (id, goes_in))
  day.meal = changed
  if time < day.now {
    day.gone_in[id].due_out = time + 1m * bake.minutes()
  } else {
    _ = day.gone_in.swap_remove(id)
  }
}

fn delay_the_meal(edit day: Day, minutes: Int) {
  untick_early_dishes(edit day, minutes, none)
  changed = put_back(day, minutes, none)
  expect_as_modeled(day, changed, minutes, none)
  day.meal = changed
}

test "a delay does just what the model does, and cooks can follow what comes of it" {
  set_time_limit(2m)
  var dice = random.new(each(0..200)), day = new_day()
  for _ in 0..2 + dice.below(9) { day.add_dish(edit dice) }
  day.cook_until(day.now + 1m * dice.below(120))
  for _ in 0..30 {
    day.cook_until(day.now + 1m * dice.below(15))
    serves_at = day.meal.setup.serves_at
    if day.now >= serves_at or serves_at > Moment.epoch() + 22h { break }
    if dice.below(5) == 0 {
      day.meal = Meal { ..day.meal, is_fixed: false, ticks: Map(), fixed_for: none }
      day.change_something(edit dice)
      continue
    }

    done = List.filled_by(day.meal.steps().size, i => i).filter(_ => dice.below(2) == 0)
    ticks = Map.of(done, position => (position, "cook {position}"))
    day.meal = Meal { ..day.meal, is_fixed: true, ticks }
    if dice.below(4) == 0 {
      delay_the_meal(edit day, 1 + dice.below(70))
    } else {
      delay_a_dish(edit day, edit dice)
    }
  }

  day.finish()
}
