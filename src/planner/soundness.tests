import /share/dish { Keeps }
import /share/kitchen { RackCount, longest_day }
import /share/plan { Offset }
import /src/helpers/entries { oven, pie }
import ./samples { bake, dishes_of, kitchen_of }

fn suits_pie(tried: Bake, kitchen: Kitchen = kitchen_of([oven()]), recipe: Recipe = pie()) -> Bool {
  is_sound(kitchen, dishes_of([recipe]), Map.of([tried], it => (1, it)))
}

test "a dish bakes at a temperature that its cook listed, for the time that goes with it" {
  expect suits_pie(bake(180, -40, 0)) and suits_pie(bake(200, -30, 0))
  expect not suits_pie(each(bake(190, -40, 0), bake(180, -30, 0), bake(200, -31, 0)))
}

test "a dish is out in time to rest, and doesn't wait too long" {
  rested = Recipe { ..pie(), rest_minutes: 10 }
  out = each(-41, -40, -10, -9)
  expect suits_pie(bake(180, out - 40, out), recipe: rested) == (out is -40 | -10)
}

test "the oven is there, gets hot enough and has time to preheat" {
  expect suits_pie(bake(180, -40, 0), kitchen: kitchen_of([oven()], minutes_open: 55))
  expect not suits_pie(bake(180, -40, 0), kitchen: kitchen_of([oven()], minutes_open: 54))
  expect not suits_pie(bake(200, -30, 0), kitchen: kitchen_of([Oven { ..oven(), hottest: 199 }]))
  expect not suits_pie(bake(180, -40, 0), kitchen: kitchen_of([]))
}

test "a pan lies within a rack, and a tall one isn't on the top" {
  expect suits_pie(bake(180, -40, 0, left: 30, rack: 2))
  expect not suits_pie(bake(180, -40, 0, left: 31)) and Offset.of(-1) is none
  expect not suits_pie(bake(180, -40, 0, rack: 3)) and RackCount.of(0) is none

  var tall = pie(), standing = bake(180, -40, 0, rack: each(1, 2))
  tall.pan.is_tall = true
  standing.spot.is_tall = true
  expect suits_pie(standing, recipe: tall) == (standing.spot.rack == 2)
}

test "two dishes share an oven only at one heat, and in different places" {
  (kitchen, first) = (kitchen_of([oven()]), bake(180, -40, 0))
  expect get_along(kitchen, first, each(bake(180, -40, 0, left: 30), bake(180, -40, 0, rack: 2)))
  expect get_along(kitchen, first, each(bake(180, -80, -40), bake(200, -80, -50)))
  expect not get_along(kitchen, first, each(bake(180, -40, 0, left: 29), bake(180, -79, -39)))
  expect not get_along(kitchen, first, each(bake(200, -30, 0, rack: 2), bake(200, -79, -49)))
  expect not get_along(kitchen, first, Bake { ..bake(180, -40, 0, rack: 2), is_alone: true })
}

// The rules and their promises both take the minutes from this table.
test "a dish keeps for as long as its label tells the cook" {
  expect Keeps.all.map(it => "{it.label}: {it.minutes}") == [
    "Up to 10 min: 10",
    "Up to 30 min: 30",
    "Up to an hour: 60",
    "Up to 2 hours: 120",
    "All day: {longest_day}",
  ]
}
