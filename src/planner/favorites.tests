// What a cook's favorite temperature may lose to, on drawn meals whose settings are far apart.
import random { Rng }
import /share/dish { Dish, Keeps, Pan, Recipe }
import /share/kitchen { Oven }
import /share/plan { Plan }
import /src/helpers/drawn_day { Day, new_day }
import /src/helpers/entries { oven, recipe }
import ./placing
import ./progress { Progress }
import ./samples { dishes_of, kitchen_of, planned }
import ./search { replan }

// Every time is a multiple of ten minutes, and the pans are too small to fill a rack.
fn drawn_recipe(edit dice: Rng) -> Recipe {
  temperatures = dice.sample([150, 170, 190, 240], 1 + dice.below(3))
  recipe(
    "Dish",
    temperatures.map(temperature => (temperature, 20 + 10 * dice.below(17))),
    pan: Pan { width: 10, depth: 10 },
    keeps: Keeps.all[dice.below(4)],
    rest_minutes: 10 * dice.below(4),
  )
}

// `best_fit` is proved to miss no gap.
fn expect_last_dish_favored(day: Day) {
  meal = day.meal
  [id] = meal.plan.keys().filter(it => not day.gone_in.has(it)) else return
  (kitchen, dish) = (meal.setup.kitchen, meal.dishes[id])
  so_far = Progress(kitchen, meal.plan, meal.past_at(day.now))
  var others = copy meal.plan
  _ = others.swap_remove(id)
  first = dish.recipe.settings.first_where(setting => {
    only = Dish { ..dish, recipe: Recipe { ..dish.recipe, settings: [setting] } }
    placing.best_fit(kitchen, so_far, only, others) is not none
  })

  expect first?.temperature == meal.plan[id].temperature
}

test "whatever changes, the only dish still to go in has the first temperature there's time for" {
  set_time_limit(2m)
  var dice = random.new(each(0..100)), day = new_day()
  for _ in 0..15 {
    revision = day.meal.revision
    if day.meal.plan.all((id, _) => day.gone_in.has(id)) {
      dish = Dish { cook_id: "ann", recipe: drawn_recipe(edit dice) }
      day.meal = day.meal.with_dish(day.meal.next_id(), dish, day.now)
    } else {
      day.change_something(edit dice)
    }

    if day.meal.revision != revision { expect_last_dish_favored(day) }
    day.cook_until(day.now + 1m * dice.below(25))
    if day.now >= day.meal.setup.serves_at { break }
  }

  day.finish()
}

const ovens: List<Oven> = [
  Oven { ..oven(), preheat_minutes: 10, hottest: 200 },
  Oven { ..oven(name: "Slow"), preheat_minutes: 60, change_minutes: 20 },
]

// `choice` is the position of a setting. This uses none of the planner's code.
data Trial { oven: Int, choice: Int, temperature: Int, start: Int, end: Int }

fn clash(one: Trial, other: Trial) -> Bool {
  pause = ovens[one.oven].change_minutes
  one.oven == other.oven
    and one.temperature != other.temperature
    and one.start < other.end + pause
    and other.start < one.end + pause
}

// How many times a dial is set. An oven is only switched off if it can stay so for half an hour.
fn heats(trials: [Trial]) -> Int {
  var count = 0, last: Trial? = none
  for it in trials.sorted_by(it => (it.oven, it.start)) {
    if last is some(on)
        and (on.oven, on.temperature) == (it.oven, it.temperature)
        and it.start - on.end < 30 + ovens[it.oven].preheat_minutes {
      last = Trial { ..it, end: max(it.end, on.end) }
    } else {
      (count, last) = (count + 1, it)
    }
  }

  count
}

// Tries every plan in which no dish waits longer or has a setting that its cook likes less. Returns
// whether one of them has a better setting, and no more heats.
fn can_do_better(recipes: [Recipe], given: [Trial], edit chosen: List<Trial>) -> Bool {
  was = given.get(chosen.size)
    else return chosen.sum(it => it.choice) < given.sum(it => it.choice)
      and heats(chosen) <= heats(given)

  dish = recipes[chosen.size]
  for at, it in ovens {
    for choice, setting in dish.settings[..was.choice + 1] {
      for end in was.end..=-dish.rest_minutes by 10 {
        (temperature, start) = (setting.temperature, end - setting.minutes)
        trial = Trial { oven: at, choice, temperature, start, end }
        if temperature > it.hottest or it.preheat_minutes - start > 240 { continue }
        if chosen.any(other => clash(trial, other)) { continue }
        chosen.push(trial)
        if can_do_better(recipes, given, edit chosen) { return true }
        _ = chosen.pop()
      }
    }
  }

  false
}

fn gives_up_a_favorite(recipes: [Recipe], plan: Plan) -> Bool {
  given = plan.map((id, bake) => Trial {
    oven: bake.oven_id - 1,
    choice: recipes[id - 1].settings.find_where(it => it.temperature == bake.temperature)
      else never,
    temperature: bake.temperature,
    start: bake.goes_in,
    end: bake.comes_out,
  })

  var chosen = List<Trial>()
  can_do_better(plan.keys().map(id => recipes[id - 1]), given, edit chosen)
}

test "in 300 small meals, a favorite only loses to a shared heat, room or a shorter wait" {
  set_time_limit(2m)
  kitchen = kitchen_of(ovens)
  var dice = random.new(3), missed = 0
  for _ in 0..300 {
    recipes = List.filled_by(2 + dice.below(3), _ => drawn_recipe(edit dice))
    plan = planned(kitchen, recipes)
    one_withdrawn = replan(kitchen, dishes_of(recipes[..recipes.size - 1]), plan)
    missed += [plan, one_withdrawn].count(it => gives_up_a_favorite(recipes, it))
  }

  expect missed == 0
}

test "sixteen dishes go back to the favorite that they share, once nothing needs the other" {
  pork = recipe("Pork", [(150, 180), (190, 100)], pan: Pan { width: 10, depth: 10 })
  (kitchen, recipes) = (kitchen_of([oven()]), List.filled(16, pork))
  with_bread = [recipe("Bread", [(190, 40)])] + recipes
  plan = planned(kitchen, with_bread)
  expect plan.size == 17
  var dishes = dishes_of(with_bread)
  _ = dishes.swap_remove(1)
  expect replan(kitchen, dishes, plan).all((_, it) => it.temperature == 150)
}
