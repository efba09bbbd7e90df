// Changes to a meal on drawn days, which cooks follow in a model kitchen.
import random
import ./helpers/drawn_day { Day, new_day, opening }
import ./helpers/entries { roast }
import ./planner/samples { drawn_recipe }

test "whatever changes, each dish is baked once, in a hot oven, for its cook's time" {
  set_time_limit(2m)
  var dice = random.new(each(0..300))
  var day = new_day()
  for _ in 0..2 + dice.below(7) { day.add_dish(edit dice) }
  for _ in 0..30 {
    day.cook_until(day.now + 1m * dice.below(20))
    if day.now >= day.meal.setup.serves_at { break }
    day.change_something(edit dice)
  }

  day.finish()
}

// A plan this full is seldom found again from scratch, even if its dishes are tried first.
test "a crowded meal loses no dish by being brought forward, while there's time for them all" {
  set_time_limit(2m)
  var dice = random.new(each(0..10)), day = new_day()
  for _ in 0..20 {
    dish = Dish { cook_id: "ann", recipe: drawn_recipe(edit dice) }
    day.meal = day.meal.with_dish(day.meal.next_id(), dish, day.now)
  }

  day.move_meal(30)
  day.cook_until(opening + 10m)
  placed = day.meal.plan.keys()
  day.move_meal(-5)
  expect placed.all(id => day.meal.plan.has(id))
}

const roast_id = 3

// Roast went in at 16:30, and waits 15 minutes too long for a meal at 19:15.
fn day_with_roast_over() -> Day {
  var day = new_day()
  day.meal = day.served_at(opening + 5h + 15m)
  day.meal = Meal {
    ..day.meal,
    revision: roast_id,
    dishes: Map.of([roast_id], id => (id, Dish { cook_id: "ann", recipe: roast() })),
    plan: Map.of(
      [roast_id],
      id => (id, Bake { ..samples.bake(180, -165, -105), minutes_over: 15 }),
    ),
  }

  day.cook_until(opening + 4h)
  day
}

test "a wait that was agreed can shrink but not grow, even once the dish's oven is removed" {
  var day = day_with_roast_over(), dice = random.new(0)
  if each(false, true) {
    while day.meal.plan.has(roast_id) { day.replace_oven(edit dice) }
  }

  expect day.meal.minutes_over(roast_id) == 15
  expect day.served_at(opening + 5h + 16m) fails e and e.message.contains("19:15")
  day.meal = day.served_at(opening + 5h + 10m)
  expect day.meal.minutes_over(roast_id) == 10
  expect day.served_at(opening + 5h + 11m) fails e and e.message.contains("19:10")

  var dish = copy day.meal.dishes[roast_id]
  dish.recipe.rest_minutes = 29
  expect day.meal.with_dish(roast_id, dish, day.now) fails e
    and e.message.contains("went in at 16:30")
  dish.recipe.rest_minutes = 31
  expect day.meal.with_dish(roast_id, dish, day.now).minutes_over(roast_id) == 9
}

test "starting again gives a dish that was over its wait a better time" {
  day = day_with_roast_over()
  tomorrow = Setup { ..day.meal.setup, serves_at: day.meal.setup.serves_at + 24h }
  bake = day.meal.with_setup(tomorrow, day.now).plan[roast_id]
  expect (bake.comes_out, bake.minutes_over) == (-30, 0)
}
