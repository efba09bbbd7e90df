// What's left of a plan after a change on the day, for the planner to start from. A dish that has
// gone in keeps its bake, and a change that doesn't suit that is refused.
import calls { CallError }
import ../share/dish { Dish, Recipe }
import ../share/past { Past }
import ../share/plan { Bake, Plan }
import ./changes
import ./meal { Meal, Setup, Stranded }
import ./planner/search { still_stands }
import ./planner/soundness { clashes_with_none }
import ./refusals

part proofs/under_way

const not_suited = `{dish} went in at {time}, and its bake doesn't suit that change.`

const not_rested =
  `{dish} has gone in, and wouldn't be out and rested. The meal can be no earlier than {time}.`

const would_wait =
  `{dish} has gone in, and would wait too long. The meal can be no later than {time}.`

const has_waited = `{dish} has gone in, and could only wait until {time}. If nobody has begun, move the opening to the present.`

const was_switched_on = `{oven} was switched on at {time}, so the kitchen can't open later than that. If nobody has begun, move the opening to the present.`

// `dishes` differs from the meal's own only in the dish that has this id.
pub fn plan_for_dish(saved: Meal, dishes: Map<Int, Dish>, id: Int, now: Moment) -> Plan {
  claim if succeeds {
    every other, bake in saved.plan {
      if dishes.get(other) == saved.dishes.get(other)
          or (other == id
            and saved.has_gone_in(bake, now)
            and dishes.get(id)?.is_set_aside == false) {
        still_stands(saved.setup.kitchen, dishes, result, other)
      }
    }
  }

  var plan = copy saved.plan
  dish = dishes[id]
  if saved.plan.get(id) is some(bake) and not dish.is_set_aside {
    plan[id] = no_further_over(bake, dish.recipe)
    if saved.has_gone_in(bake, now) {
      plan[id].is_alone = dish.recipe.bakes_alone
      if not still_stands(saved.setup.kitchen, dishes, plan, id) { fail unsuited(saved, id) }
    }
  }

  plan
}

// A wait that was agreed shrinks with the dish's. If that would grow, the bake no longer suits it.
fn no_further_over(bake: Bake, recipe: Recipe) -> Bake {
  Bake { ..bake, minutes_over: min(bake.minutes_over, recipe.minutes_over(-bake.comes_out)) }
}

// The dial steps that were due, at their clock times, apart from those of an oven that's removed.
pub fn past_for_setup(saved: Meal, setup: Setup, now: Moment) -> Past {
  claim result.minute == setup.minute_at(now) and changes.saves_due_turns(saved, now, setup, result)

  (due, minutes_later) =
    (saved.past_at(now), minutes_between(saved.setup.serves_at, setup.serves_at))
  var past = due.for_later_meal(minutes_later)
  past.turns.retain((id, _) => setup.kitchen.ovens.has(id))
  proof changes.due_turns_keep_their_clock_times(saved, now, due, minutes_later, setup, past)
  past
}

pub fn check_opening(setup: Setup, past: Past) {
  first = past.turns.values().filter_map(it => it.first()).min_by(it => it.minute) else return
  if first.minute < -setup.kitchen.minutes_open {
    fail refusals.with_time(setup, was_switched_on, setup.moment_of(first.minute))
      .with_value("oven", setup.kitchen.ovens[first.oven_id].name)
  }
}

pub fn plan_for_setup(saved: Meal, setup: Setup, past: Past, now: Moment) -> Plan {
  proved require past.minute == setup.minute_at(now)
  claim if succeeds { holds_all(saved, setup, now, result) }
  claim if succeeds {
    every id, it in result {
      saved.plan.get(id) is some(was) and it.minutes_over <= was.minutes_over
    }
  }

  claim if succeeds {
    every id, it in result {
      it.goes_in >= setup.minute_at(now)
        or (is_held(saved, setup, now, id, it)
          and still_stands(setup.kitchen, saved.dishes, result, id))
    }
  }

  claim if succeeds {
    every id, bake in saved.plan {
      if keeps_oven(saved, setup, bake)
          and not saved.has_gone_in(bake, now)
          and soundness.suits(setup.kitchen, saved.dishes[id], bake) {
        still_stands(setup.kitchen, saved.dishes, result, id)
          or is_hurried_out(saved, setup, past, result, bake)
      }
    }
  }

  held = held_bakes(saved, setup, now)
  var plan = Plan()
  for id, bake in saved.plan {
    invariant every other, it in held { _rest.has(other) or plan.get(other) == it }
    invariant every other, it in plan {
      held.get(other) == it
        or (saved.plan.get(other) == it
          and not held.has(other)
          and it.goes_in >= setup.minute_at(now)
          and clashes_with_none(setup.kitchen, held, other, it))
    }

    invariant every other, it in saved.plan {
      _rest.has(other)
        or plan.has(other)
        or not keeps_oven(saved, setup, it)
        or is_hurried_out(saved, setup, past, held, it)
    }

    if held.get(id) is some(same) {
      plan[id] = same
    } else if setup.kitchen.ovens.has(bake.oven_id)
        and clashes_with_none(setup.kitchen, held, id, bake)
        and not is_too_soon(saved, setup, past, bake) {
      plan[id] = bake
    }
  }

  plan
}

fn keeps_oven(saved: Meal, setup: Setup, bake: Bake) -> Bool {
  setup.kitchen.ovens.get(bake.oven_id) is some(oven)
    and saved.setup.kitchen.ovens.get(bake.oven_id) == oven
}

// The bakes that have gone in, at their clock times, apart from those whose oven is being removed.
fn held_bakes(saved: Meal, setup: Setup, now: Moment) -> Plan {
  claim if succeeds {
    holds_all(saved, setup, now, result)
      and every id, it in result { is_held(saved, setup, now, id, it) }
  }

  minutes_later = minutes_between(saved.setup.serves_at, setup.serves_at)
  var held = Plan()
  for id, bake in saved.plan {
    invariant every other, it in held { is_held(saved, setup, now, other, it) }
    invariant every other, it in saved.plan {
      _rest.has(other)
        or held.has(other)
        or not saved.has_gone_in(it, now)
        or not setup.kitchen.ovens.has(it.oven_id)
    }

    if saved.has_gone_in(bake, now) and setup.kitchen.ovens.has(bake.oven_id) {
      moved = bake.moved_by(-minutes_later) else fail unsuited(saved, id)
      held[id] = no_further_over(moved, saved.dishes[id].recipe)
    }
  }

  for id, _ in held {
    if not still_stands(setup.kitchen, saved.dishes, held, id) { fail unsuited(saved, id) }
  }

  held
}

// An earlier serving time or a slower oven can leave it too late to start a dish as planned.
fn is_too_soon(saved: Meal, setup: Setup, past: Past, bake: Bake) -> Bool {
  if keeps_oven(saved, setup, bake) and setup.serves_at >= saved.setup.serves_at { return false }
  oven = setup.kitchen.ovens[bake.oven_id]
  bake.goes_in < past.readiness(bake.oven_id, oven).at(bake.temperature)
}

fn minutes_between(one: Moment, other: Moment) -> Int {
  require (other.ms() - one.ms()) % 60_000 == 0  // A meal is served on the minute.

  (other.ms() - one.ms()) / 60_000
}

// Adds the dishes that had gone into an oven that's being removed.
pub fn stranded_for_setup(saved: Meal, setup: Setup, now: Moment) -> Map<Int, Stranded> {
  claim every id, it in saved.stranded { result.get(id) == it }
  claim every id: Int {
    result.has(id) == (saved.stranded.has(id) or loses_its_oven(saved, setup, now, id))
  }

  var stranded = copy saved.stranded
  for id, bake in saved.plan {
    invariant every other, it in saved.stranded { stranded.get(other) == it }
    invariant every other: Int {
      stranded.has(other)
        == (saved.stranded.has(other)
          or (not _rest.has(other) and loses_its_oven(saved, setup, now, other)))
    }

    if saved.has_gone_in(bake, now) and not setup.kitchen.ovens.has(bake.oven_id) {
      (went_in, minutes) = (saved.setup.moment_of(bake.goes_in), bake.minutes())
      minutes_had = min((now - went_in).ms() / 60_000, minutes)
      stranded[id] = Stranded { went_in, minutes, minutes_had }
    }
  }

  stranded
}

// A stranded dish is only baked again if it's set aside first, or is given new settings.
pub fn stays_stranded(saved: Meal, id: Int, changed: Dish) -> Bool {
  stranded = saved.stranded.get(id) else return false
  was = saved.dishes[id].recipe
  if changed.is_set_aside
      or not has_settings_of(changed.recipe, was)
      or not has_settings_of(was, changed.recipe) {
    return false
  }

  window = Window(saved, id, changed.recipe, stranded.came_out())
  if stranded.is_baked() and not (window.earliest <= saved.setup.serves_at <= window.latest) {
    fail refusals.about_dish(saved, not_suited, id, stranded.went_in)
  }

  true
}

fn has_settings_of(one: Recipe, other: Recipe) -> Bool {
  other.settings.all(wanted => {
    one.settings.any(it => it.temperature == wanted.temperature and it.minutes == wanted.minutes)
  })
}

// The first and the last serving time that suit a dish, and put it no further over its wait.
data Window { id: Int, earliest: Moment, latest: Moment }

fn Window.new(saved: Meal, id: Int, recipe: Recipe, out_at: Moment) -> Window {
  earliest = out_at + 1m * recipe.rest_minutes
  Window { id, earliest, latest: earliest + 1m * (recipe.keeps.minutes + saved.minutes_over(id)) }
}

// Names the dish that gives least, so that the time on offer suits all the others too.
pub fn check_serving_time(saved: Meal, serves_at: Moment, now: Moment) {
  var windows = List<Window>()
  for id, bake in saved.plan {
    if saved.has_gone_in(bake, now) {
      windows.push(
        Window(saved, id, saved.dishes[id].recipe, saved.setup.moment_of(bake.comes_out))
      )
    }
  }

  for id, it in saved.stranded {
    if it.is_baked() {
      windows.push(Window(saved, id, saved.dishes[id].recipe, it.came_out()))
    }
  }

  if windows.max_by(it => it.earliest) is some(last) and serves_at < last.earliest {
    fail refusals.about_dish(saved, not_rested, last.id, last.earliest)
  }

  if windows.min_by(it => it.latest) is some(first) and serves_at > first.latest {
    sentence = if first.latest > now { would_wait } else { has_waited }
    fail refusals.about_dish(saved, sentence, first.id, first.latest)
  }
}

fn unsuited(saved: Meal, id: Int) -> CallError {
  went_in = saved.setup.moment_of(saved.plan[id].goes_in)
  refusals.about_dish(saved, not_suited, id, went_in)
}
