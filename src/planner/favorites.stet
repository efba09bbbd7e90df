// Giving dishes the temperatures that their cooks like better. The search's shuffles can miss
// those, since it tries the shortest bakes first to leave room for other dishes.
import /share/dish { Dish, Recipe }
import /share/kitchen { Kitchen }
import /share/plan { Plan }
import ./costs
import ./moves { builds_on }
import ./placing { Opening }
import ./progress { Progress }
import ./soundness { is_sound }

// These dishes are to be baked at this temperature.
data Switch { ids: List<Int>, temperature: Int }

// Returns none if no switch is worth making. The only dish that's still to go in has any that fits.
pub fn improved(kitchen: Kitchen, so_far: Progress, dishes: Map<Int, Dish>, plan: Plan) -> Plan? {
  proved require is_sound(kitchen, dishes, plan)
  claim if result is some(after) { builds_on(kitchen, so_far, dishes, plan, after) }

  to_come = plan.keys().filter(id => plan[id].goes_in >= so_far.minute)
  first_cost = costs.of_plan(kitchen, dishes, plan)
  var best = copy plan, lowest = first_cost
  for switch in switches(dishes, plan, to_come) {
    invariant builds_on(kitchen, so_far, dishes, plan, best)

    limit = lowest.steps_down
    for oven_id, _ in kitchen.ovens {
      invariant builds_on(kitchen, so_far, dishes, plan, best)

      tried = moves.rearranged(
        kitchen,
        so_far,
        dishes,
        best,
        switch.ids,
        is_thorough: true,
        (recipe, rest) => latest_first(kitchen, recipe, rest, oven_id, switch.temperature),
      ) else continue
      cost = costs.of_plan(kitchen, dishes, tried)
      is_owed = to_come.size == 1 and cost.steps_down < lowest.steps_down
      if is_owed or (cost.steps_down < limit and cost.is_below(lowest)) {
        (best, lowest) = (tried, cost)
      }
    }
  }

  if lowest.steps_down < first_cost.steps_down { best } else { none }
}

// Each dish is tried by itself, and with those that share its oven and its heat.
fn switches(dishes: Map<Int, Dish>, plan: Plan, to_come: [Int]) -> Set<Switch> {
  var found = Set<Switch>()
  for id in to_come {
    bake = plan[id]
    sharing = to_come.filter(
      it => (plan[it].oven_id, plan[it].temperature) == (bake.oven_id, bake.temperature)
    )
    for setting in dishes[id].recipe.settings {
      temperature = setting.temperature
      if temperature == bake.temperature { break }
      willing =
        sharing.filter(it => dishes[it].recipe.settings.any(s => s.temperature == temperature))
      _ = found.add(Switch { ids: willing, temperature })
      _ = found.add(Switch { ids: [id], temperature })
    }
  }

  found
}

fn latest_first(
  kitchen: Kitchen,
  recipe: Recipe,
  plan: Plan,
  oven_id: Int,
  temperature: Int,
) -> List<Opening> {
  choice = recipe.settings.find_where(it => it.temperature == temperature)
    else panic("a switch only has dishes that list its temperature")
  in_oven = placing.bakes_in(plan, oven_id)
  placing.likely_times(
    kitchen.ovens[oven_id],
    recipe.settings[choice],
    in_oven,
    -recipe.rest_minutes,
  ).map(comes_out => Opening { oven_id, choice, comes_out, cost: -comes_out })
}
