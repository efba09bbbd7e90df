// What a cook could change, to get a dish into a plan that has no room for it.
import /share/dish { Dish, Keeps, Recipe, Setting }
import /share/kitchen { Kitchen, Temperature }
import /share/outcome { Advice }
import /share/plan { Plan }
import ./placing

pub fn for_dish(kitchen: Kitchen, plan: Plan, dish: Dish) -> Advice {
  recipe = dish.recipe
  keeps = Keeps.all.first_where(longer => {
    longer.minutes > recipe.keeps.minutes
      and fits(kitchen, plan, dish, Recipe { ..recipe, keeps: longer })
  })

  var temperatures = List<Int>()
  for temperature in Set.of(plan.values().map(bake => bake.temperature)) {
    moved = moved_to(recipe, temperature) else continue
    if fits(kitchen, plan, dish, moved) { temperatures.push(temperature) }
  }

  Advice { keeps, temperatures: temperatures.sorted() }
}

fn fits(kitchen: Kitchen, plan: Plan, dish: Dish, recipe: Recipe) -> Bool {
  placing.best_fit(kitchen, Dish { ..dish, recipe }, plan) is not none
}

// Guesses that the dish would take as long as at its nearest setting. Returns none for a
// temperature that's listed already, or that's over a sixth away from any that is.
fn moved_to(recipe: Recipe, temperature: Temperature) -> Recipe? {
  nearest = try recipe.settings.min_by(it => (it.temperature - temperature).abs())
  distance = (nearest.temperature - temperature).abs()
  if distance == 0 or distance > nearest.temperature / 6 { return none }
  Recipe { ..recipe, settings: [Setting { ..nearest, temperature }] }
}
