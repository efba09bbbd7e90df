// What's left of a plan after a change on the day, for the planner to start from. A dish that has
// gone in keeps its bake, and a change that doesn't suit that is refused.
import calls { CallError }
import ../share/dish { Dish }
import ../share/plan { Bake, Plan }
import ./details
import ./meal { Meal, Setup }
import ./planner/search { still_stands }
import ./planner/soundness { clashes_with_none }

// `dishes` differs from the meal's own only in the dish that has this id.
pub fn plan_for_dish(saved: Meal, dishes: Map<Int, Dish>, id: Int, now: Moment) -> Plan {
  var plan = copy saved.plan
  dish = dishes[id]
  if saved.plan.get(id) is some(bake) and saved.has_gone_in(bake, now) and not dish.is_set_aside {
    plan[id] = Bake { ..bake, is_alone: dish.recipe.bakes_alone }
    if not still_stands(saved.setup.kitchen, dishes, plan, id) { fail unsuited(saved, id) }
  }

  plan
}

pub fn plan_for_setup(saved: Meal, setup: Setup, now: Moment) -> Plan {
  held = held_bakes(saved, setup, now)
  var plan = Plan()
  for id, bake in saved.plan {
    if held.get(id) is some(same) {
      plan[id] = same
    } else if not saved.has_gone_in(bake, now)
        and clashes_with_none(setup.kitchen, held, id, bake)
        and (is_behind(saved.setup, bake, now) or not is_behind(setup, bake, now)) {
      plan[id] = bake
    }
  }

  plan
}

// The bakes that have gone in, apart from those whose oven is being removed.
fn held_bakes(saved: Meal, setup: Setup, now: Moment) -> Plan {
  var held = copy saved.plan
  held.retain((_, bake) => saved.has_gone_in(bake, now) and setup.kitchen.ovens.has(bake.oven_id))
  for id, _ in held {
    if not still_stands(setup.kitchen, saved.dishes, held, id) { fail unsuited(saved, id) }
  }

  held
}

// Whether a cold oven would have had to be switched on already, for this bake.
fn is_behind(setup: Setup, bake: Bake, now: Moment) -> Bool {
  setup.kitchen.ovens.get(bake.oven_id) is some(oven)
    and bake.goes_in - oven.preheat_minutes < setup.minute_at(now)
}

fn unsuited(saved: Meal, id: Int) -> CallError {
  went_in = saved.setup.moment_of(saved.plan[id].goes_in)
  refusal(saved, `{dish} went in at {time}, and its bake doesn't suit that change.`, id, went_in)
}

// The time is sent apart from the sentence, so that the page can write it as it does the others.
fn refusal(saved: Meal, sentence: Str, id: Int, time: Moment) -> CallError {
  calls.invalid(sentence)
    .with_value("time", details.hall_time(saved.setup, time))
    .with_value("dish", saved.dishes[id].recipe.name)
}
