// How often the search misses room that's known to be there, in meals that are too large to try
// every arrangement of. Each limit is what it misses today, so lower one if the search gets better.
import random { Rng }
import /share/dish { Pan }
import /share/kitchen { Oven }
import /src/helpers/entries { recipe }
import ./samples { drawn_recipe, hall_ovens, kitchen_of, planned }

// Plans a meal, and then adds the dishes that got a place to a new one, in another order. Returns
// how many those are, and how many of them are left out the second time.
fn planned_twice(count: Int, edit dice: Rng) -> (Int, Int) {
  kitchen = kitchen_of(hall_ovens(), minutes_open: 180)
  recipes = List.filled_by(count, _ => drawn_recipe(edit dice))
  var fitting = planned(kitchen, recipes).keys().sorted().map(id => recipes[id - 1])
  dice.shuffle(edit fitting)
  (fitting.size, fitting.size - planned(kitchen, fitting).size)
}

test "of 30 meals of twelve, at most 2 lose a dish when they're added in another order" {
  set_time_limit(120s)
  var dice = random.new(12)
  meals = List.filled_by(30, _ => planned_twice(12, edit dice))
  expect meals.sum(it => it.0) >= 310
  expect meals.sum(it => it.1) <= 2
}

test "of 30 meals of twenty, at most 6 lose a dish when they're added in another order" {
  set_time_limit(300s)
  var dice = random.new(20)
  meals = List.filled_by(30, _ => planned_twice(20, edit dice))
  expect meals.sum(it => it.0) >= 448
  expect meals.sum(it => it.1) <= 10 and meals.count(it => it.1 > 0) <= 6
}

// Cuts a rack into pans that fill it, by cutting the largest in two each time.
fn cut_up(oven: Oven, count: Int, edit dice: Rng) -> List<Pan> {
  var pans: List<Pan> = [Pan { width: oven.width, depth: oven.depth }]
  while pans.size < count {
    pans.sort_by(it => it.width * it.depth)
    whole = pans.pop() else never
    (long, short) = (max(whole.width, whole.depth), min(whole.width, whole.depth))
    cut = long / 3 + dice.below(long / 3)
    pans.extend([Pan { width: cut, depth: short }, Pan { width: short, depth: long - cut }])
  }

  pans
}

test "of 320 pans that exactly fill the racks of two ovens, at most 8 are left out" {
  set_time_limit(120s)
  ovens = hall_ovens().map(it => Oven { ..it, racks: 1 })
  var dice = random.new(5), missed = 0
  for _ in 0..40 {
    var pans = cut_up(ovens[0], 5, edit dice) + cut_up(ovens[1], 3, edit dice)
    dice.shuffle(edit pans)
    recipes = pans.map(pan => recipe("Dish", [(180, 60)], pan: pan, keeps: :barely))
    missed += recipes.size - planned(kitchen_of(ovens), recipes).size
  }

  expect missed <= 8
}
