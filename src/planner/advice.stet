// What a cook could change, to get a dish into a plan that has no room for it.
import /share/dish { Dish, Keeps, Recipe, Setting }
import /share/kitchen { Kitchen, Temperature }
import /share/outcome { Advice }
import /share/plan { Plan }
import ./placing
import ./progress { Progress }

pub fn for_dish(kitchen: Kitchen, so_far: Progress, plan: Plan, dish: Dish) -> Advice {
  Advice {
    keeps: wait_needed(kitchen, so_far, plan, dish),
    temperatures: heats_with_room(kitchen, so_far, plan, dish),
    is_too_late: placing.best_fit(kitchen, so_far, dish, Plan()) is none,
  }
}

fn wait_needed(kitchen: Kitchen, so_far: Progress, plan: Plan, dish: Dish) -> Keeps? {
  var patient = copy dish
  for keeps in Keeps.all {
    if keeps.minutes <= dish.recipe.keeps.minutes { continue }
    patient.recipe.keeps = keeps
    if placing.best_fit(kitchen, so_far, patient, plan) is not none { return keeps }
  }

  none
}

fn heats_with_room(kitchen: Kitchen, so_far: Progress, plan: Plan, dish: Dish) -> List<Int> {
  var found = List<Int>()
  for temperature in Set.of(plan.values().map(bake => bake.temperature)) {
    recipe = moved_to(dish.recipe, temperature) else continue
    if placing.best_fit(kitchen, so_far, Dish { ..dish, recipe }, plan) is not none {
      found.push(temperature)
    }
  }

  found.sorted()
}

// Guesses that the dish would take as long as at its nearest setting. Returns none for a
// temperature that's listed already, or that's over a sixth away from any that is.
fn moved_to(recipe: Recipe, temperature: Temperature) -> Recipe? {
  nearest = try recipe.settings.min_by(it => (it.temperature - temperature).abs())
  distance = (nearest.temperature - temperature).abs()
  if distance == 0 or distance > nearest.temperature / 6 { return none }
  Recipe { ..recipe, settings: [Setting { ..nearest, temperature }] }
}
