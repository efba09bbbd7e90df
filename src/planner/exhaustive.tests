// The search doesn't try everything, so this compares it with one that does, on small meals.
import random { Rng }
import /share/dish { Keeps, Recipe }
import /src/helpers/entries { oven, recipe }
import ./samples { kitchen_of, planned }

// Every time is a multiple of ten minutes. The oven is ready 120 minutes before the meal, takes ten
// to change its heat, and holds two pans.
fn drawn_recipe(edit dice: Rng) -> Recipe {
  temperatures = dice.sample([160, 180, 200], 1 + dice.below(2))
  settings = temperatures.map(temperature => (temperature, 20 + 10 * dice.below(4)))
  keeps = Keeps.all[dice.below(4)]
  recipe("Dish", settings, keeps: keeps, rest_minutes: 10 * dice.below(3))
}

data Trial { temperature: Int, start: Int, end: Int }

fn can_all_bake(recipes: [Recipe], edit chosen: List<Trial>) -> Bool {
  next = recipes.get(chosen.size) else return true
  for setting in next.settings {
    for waits in 0..=next.keeps.minutes by 10 {
      end = -next.rest_minutes - waits
      chosen.push(Trial { temperature: setting.temperature, start: end - setting.minutes, end })
      if is_possible(chosen) and can_all_bake(recipes, edit chosen) { return true }
      _ = chosen.pop()
    }
  }

  false
}

fn is_possible(trials: [Trial]) -> Bool {
  for minute in -120..=0 by 10 {
    if trials.count(it => it.start <= minute < it.end) > 2 { return false }
    heats = trials.filter(it => it.start <= minute < it.end + 10).map(it => it.temperature)
    if heats.min() != heats.max() { return false }
  }

  trials.all(it => it.start >= -120)
}

test "in 200 meals of five dishes, a dish is only left out if no arrangement has room for it" {
  set_time_limit(120s)
  kitchen = kitchen_of([oven(racks: 1)], minutes_open: 135)
  var dice = random.new(7), left_out = 0, missed = 0
  for _ in 0..200 {
    recipes = List.filled_by(5, _ => drawn_recipe(edit dice))
    plan = planned(kitchen, recipes)
    placed = plan.keys().map(id => recipes[id - 1])
    for i, waiting in recipes {
      if plan.has(i + 1) { continue }
      left_out += 1
      var chosen = List<Trial>()
      if can_all_bake(placed + [waiting], edit chosen) { missed += 1 }
    }
  }

  expect left_out > 100
  expect missed == 0
}
