import /src/helpers/entries { oven, pie, recipe }
import ./samples { bake, before_opening, kitchen_of }

// Returns the temperature and the times that a dish gets in one oven, beside those bakes.
fn placed(
  added: Recipe,
  others: [Bake],
  racks: Int = 1,
  minutes_open: Int = 240,
) -> (Int, Int, Int)? {
  var plan = Plan()
  for i, other in others { plan[i] = other }
  kitchen = kitchen_of([oven(racks: racks)], minutes_open: minutes_open)
  found = try best_fit(kitchen, before_opening(), Dish { cook_id: "ann", recipe: added }, plan)
  (found.temperature, found.goes_in, found.comes_out)
}

test "a dish by itself gets its first setting, and has just finished resting at the meal" {
  expect placed(pie(), []) == (180, -40, 0)
  expect placed(Recipe { ..pie(), rest_minutes: 15 }, []) == (180, -55, -15)
}

test "a dish joins a heat that it accepts, and takes the time that goes with it" {
  expect placed(pie(), [bake(200, -45, 0)]) == (200, -30, 0)
}

test "a dish that shares no temperature goes first, with time for the heat to change" {
  expect placed(pie(), [bake(220, -20, 0)]) == (180, -70, -30)
  expect placed(pie(), [bake(220, -21, 0)]) is none
}

test "a dish goes before a full rack, at the same heat" {
  expect placed(pie(), [bake(180, -25, 0), bake(180, -25, 0, left: 30)]) == (180, -65, -25)
}

test "a dish that bakes alone doesn't take a free rack" {
  alone = Recipe { ..pie(), bakes_alone: true }
  expect placed(alone, [bake(180, -25, 0)], racks: 2) == (180, -65, -25)
}

test "a hotter setting is used if there's no time for the first" {
  expect placed(pie(), [], minutes_open: 45) == (200, -30, 0)
  expect placed(pie(), [], minutes_open: 44) is none
  expect placed(recipe("Pizza", [(260, 10)]), []) is none
}
