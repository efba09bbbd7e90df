import /share/dish { Recipe }
import /share/kitchen { Oven }
import /src/helpers/entries { oven, pie, recipe }
import ./samples { before_opening, kitchen_of }

fn why(left: Recipe, ovens: [Oven], minutes_open: Int = 240) -> Reason {
  reason(kitchen_of(ovens, minutes_open: minutes_open), before_opening(), Plan(), Dish {
    cook_id: "ann",
    recipe: left,
  })
}

test "the reason is the first thing that no oven has" {
  tall = Recipe { ..pie(), pan: Pan { width: 30, depth: 40, is_tall: true } }
  expect why(pie(), []) is :no_ovens
  expect why(Recipe { ..pie(), pan: Pan { width: 41, depth: 41 } }, [oven()]) is :too_big
  expect why(tall, [oven(racks: 1)]) is :too_tall
  expect why(recipe("Pizza", [(260, 10)]), [oven()]) is :too_hot
  expect why(Recipe { ..pie(), rest_minutes: 10 }, [oven()], minutes_open: 50) == :too_long(5)
  expect why(pie(), [oven()], minutes_open: 45) is :no_room(_)
}

test "an oven that's hot enough is no help if the pan doesn't go in it" {
  small = Oven { ..oven(), width: 20, hottest: 300 }
  expect why(recipe("Pizza", [(260, 10)]), [small, oven()]) is :too_hot
}

test "a tall dish isn't called too hot, if an oven that holds its pan gets hot enough" {
  tall = recipe("Loaf", [(260, 30)], pan: Pan { width: 30, depth: 40, is_tall: true })
  expect why(tall, [Oven { ..oven(racks: 1), hottest: 300 }, oven()]) is :too_tall
}
