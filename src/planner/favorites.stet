// Giving dishes the temperatures that their cooks like better. The search's shuffles can miss
// those, since it tries the shortest bakes first to leave room for other dishes.
import /share/dish { Dish, Recipe }
import /share/kitchen { Kitchen }
import /share/plan { Plan }
import ./costs { Cost }
import ./moves { builds_on }
import ./placing { Opening }
import ./progress { Progress }
import ./soundness { is_sound }

// These dishes are to be baked at this temperature.
data Switch { ids: List<Int>, temperature: Int }

data CostedPlan { plan: Plan, cost: Cost }

// Makes each switch that's worth making, one after another. Returns none if none is.
pub fn improved(kitchen: Kitchen, so_far: Progress, dishes: Map<Int, Dish>, plan: Plan) -> Plan? {
  proved require is_sound(kitchen, dishes, plan)
  claim if result is some(after) { builds_on(kitchen, so_far, dishes, plan, after) }

  to_come = plan.keys().filter(id => plan[id].goes_in >= so_far.minute)
  var best = CostedPlan { plan: copy plan, cost: costs.of_plan(kitchen, dishes, plan) }
  var is_improved = false
  for switch in switches(dishes, plan, to_come) {
    invariant builds_on(kitchen, so_far, dishes, plan, best.plan)

    best =
      switched(kitchen, so_far, dishes, best, switch, is_only_dish: to_come.size == 1) else continue
    is_improved = true
  }

  if is_improved { best.plan } else { none }
}

// Makes the switch in the oven where it costs least, or returns none if it isn't worth making. It
// has to give better-liked temperatures and a cheaper plan. But the only dish that's still to go in
// gets a better-liked temperature whatever that costs.
fn switched(
  kitchen: Kitchen,
  so_far: Progress,
  dishes: Map<Int, Dish>,
  before: CostedPlan,
  switch: Switch,
  is_only_dish: Bool,
) -> CostedPlan? {
  proved require is_sound(kitchen, dishes, before.plan)
  claim if result is some(after) { builds_on(kitchen, so_far, dishes, before.plan, after.plan) }

  var best: CostedPlan? = none
  for oven_id, _ in kitchen.ovens {
    invariant if best is some(it) { builds_on(kitchen, so_far, dishes, before.plan, it.plan) }

    plan = moves.rearranged(
      kitchen,
      so_far,
      dishes,
      before.plan,
      switch.ids,
      is_thorough: true,
      (recipe, rest) => latest_first(kitchen, recipe, rest, oven_id, switch.temperature),
    ) else continue

    cost = costs.of_plan(kitchen, dishes, plan)
    is_better_liked = cost.steps_down < before.cost.steps_down
    is_best_yet = match best {
      some(in_another_oven) => cost.is_below(in_another_oven.cost)
      none => is_only_dish or cost.is_below(before.cost)
    }

    if is_better_liked and is_best_yet { best = CostedPlan { plan, cost } }
  }

  best
}

// Each dish is tried by itself, and with those that share its oven and its heat.
fn switches(dishes: Map<Int, Dish>, plan: Plan, to_come: [Int]) -> Set<Switch> {
  var found = Set<Switch>()
  for id in to_come {
    bake = plan[id]
    sharing = to_come.filter(
      it => (plan[it].oven_id, plan[it].temperature) == (bake.oven_id, bake.temperature)
    )
    for setting in dishes[id].recipe.settings {
      temperature = setting.temperature
      if temperature == bake.temperature { break }
      willing =
        sharing.filter(it => dishes[it].recipe.settings.any(s => s.temperature == temperature))
      _ = found.add(Switch { ids: willing, temperature })
      _ = found.add(Switch { ids: [id], temperature })
    }
  }

  found
}

// The times to try in that oven at that temperature. The later, the cheaper.
fn latest_first(
  kitchen: Kitchen,
  recipe: Recipe,
  plan: Plan,
  oven_id: Int,
  temperature: Int,
) -> List<Opening> {
  choice = recipe.settings.find_where(it => it.temperature == temperature)
    else panic("a switch only has dishes that list its temperature")
  in_oven = placing.bakes_in(plan, oven_id)
  placing.likely_times(
    kitchen.ovens[oven_id],
    recipe.settings[choice],
    in_oven,
    -recipe.rest_minutes,
  ).map(comes_out => Opening { oven_id, choice, comes_out, cost: -comes_out })
}
