import /share/dish { Pan }
import /src/helpers/entries { oven, recipe }
import ./samples { bake, before_opening, kitchen_of }

// The oven is at 200 for the last 50 minutes, and at 160 from 100 to 60 minutes before the meal.
fn advice_for(left: Recipe, racks: Int = 2, minutes_open: Int = 240) -> Advice {
  var plan = Plan()
  plan[1] = bake(160, -100, -60)
  plan[2] = bake(200, -50, 0)
  kitchen = kitchen_of([oven(racks: racks)], minutes_open: minutes_open)
  for_dish(kitchen, before_opening(), plan, Dish { cook_id: "ann", recipe: left })
}

test "it suggests the shortest wait that would do, and a nearby heat that has room" {
  expect advice_for(recipe("Tart", [(180, 30)]))
    == Advice { keeps: :two_hours, temperatures: [200] }
  expect advice_for(recipe("Tart", [(180, 30)], keeps: :an_hour)).temperatures == [160, 200]
}

test "it suggests nothing that wouldn't help" {
  expect advice_for(recipe("Meringue", [(110, 60)]), minutes_open: 120) == Advice {}
  wide = recipe("Tart", [(180, 30)], pan: Pan { width: 60, depth: 40 })
  expect advice_for(wide, racks: 1).temperatures.is_empty()
}
