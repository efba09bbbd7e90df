// Saying why a dish isn't in the plan.
import /share/dish { Dish, Pan }
import /share/kitchen { Kitchen }
import /share/outcome { Outcome, Reason }
import /share/plan { Plan }
import ./advice
import ./racks

pub fn outcome_for(kitchen: Kitchen, plan: Plan, id: Int, dish: Dish) -> Outcome {
  if plan.get(id) is some(bake) { :baked(bake) } else { :left_out(reason(kitchen, plan, dish)) }
}

// Narrows the ovens down by each thing that the dish needs, and names the first that none has.
fn reason(kitchen: Kitchen, plan: Plan, dish: Dish) -> Reason {
  recipe = dish.recipe
  if dish.is_set_aside { return :set_aside }
  if kitchen.ovens.size == 0 { return :no_ovens }

  flat = Pan { ..recipe.pan, is_tall: false }
  wide_enough =
    kitchen.ovens.values().filter(it => racks.free_spot(it, flat, [], false) is not none)
  if wide_enough.is_empty() { return :too_big }

  tall_enough = wide_enough.filter(it => not recipe.pan.is_tall or it.racks > 1)
  if tall_enough.is_empty() { return :too_tall }

  minutes_needed = tall_enough.flat_map(oven => {
    recipe.settings
      .filter(it => it.temperature <= oven.hottest)
      .map(it => oven.preheat_minutes + it.minutes + recipe.rest_minutes)
  })

  least = minutes_needed.min() else return :too_hot
  if least > kitchen.minutes_open { return :too_long(least - kitchen.minutes_open) }
  :no_room(advice.for_dish(kitchen, plan, dish))
}
