import /share/dish { Pan, Recipe }
import /share/kitchen { Oven }
import /src/helpers/entries { oven, pie, recipe, whole_rack }
import ./samples { dishes_of, feast, hall_ovens, kitchen_of, planned }

fn times(plan: Plan, id: Int) -> (Int, Int, Int) {
  (plan[id].temperature, plan[id].goes_in, plan[id].comes_out)
}

test "an empty meal, or one with no ovens, has an empty plan" {
  expect replan(kitchen_of([oven()]), Map(), Plan()).size == 0
  expect planned(kitchen_of([]), [pie()]).size == 0
}

test "three dishes end up at the one temperature that they all accept" {
  plan = planned(kitchen_of([oven()]), [
    recipe("Gratin", [(170, 60), (190, 45)], keeps: :barely),
    recipe("Pie", [(180, 40), (190, 35)], keeps: :barely),
    recipe("Rolls", [(220, 12), (190, 20)], keeps: :barely),
  ])

  expect [1, 2, 3].map(id => times(plan, id)) == [(190, -45, 0), (190, -35, 0), (190, -20, 0)]
}

test "a dish that keeps is moved earlier, for one that doesn't" {
  plan = planned(kitchen_of([oven()]), [
    recipe("Cake", [(160, 50)], keeps: :all_day),
    recipe("Soufflé", [(200, 25)], keeps: :barely),
  ])

  expect times(plan, 1) == (160, -85, -35) and times(plan, 2) == (200, -25, 0)
}

test "a dish keeps its place, even though two later ones could have it" {
  half = recipe("Beans", [(180, 60)], keeps: :barely)
  (kitchen, recipes) = (kitchen_of([oven(racks: 1)]), [whole_rack("Ham"), half, half, half])
  plan = planned(kitchen, recipes)
  expect plan.keys() == [1]

  var without_ham = dishes_of(recipes)
  _ = without_ham.swap_remove(1)
  expect replan(kitchen, without_ham, plan).keys().sorted() == [2, 3]
}

test "a dish that's edited gets its place back before one that was waiting" {
  kitchen = kitchen_of([oven(racks: 1)])
  waiting = recipe("Fish", [(220, 20)], keeps: :barely)
  var earlier = Plan()
  earlier[2] = samples.bake(180, -40, 0)
  edited = recipe("Pie", [(180, 45)], keeps: :barely)
  expect replan(kitchen, dishes_of([waiting, edited]), earlier).keys() == [2]
}

test "a plan is mended when an oven gets slower, or goes" {
  recipes = [
    recipe("Cake", [(160, 50)], keeps: :all_day),
    recipe("Fish", [(200, 25)], keeps: :barely),
  ]
  plan = planned(kitchen_of([oven()]), recipes)
  slower = kitchen_of([Oven { ..oven(), change_minutes: 30 }])
  expect times(replan(slower, dishes_of(recipes), plan), 1) == (160, -105, -55)
  expect replan(kitchen_of([]), dishes_of(recipes), plan).size == 0
}

test "a whole feast fits in two ovens, whichever dish is added first" {
  var recipes = feast(), dice = random.new(each(0..6))
  dice.shuffle(edit recipes)
  expect planned(kitchen_of(hall_ovens(), minutes_open: 300), recipes).size == recipes.size
}

test "a dish that no shuffle finds a corner for takes an odd gap" {
  sizes: List<(Int, Int)> = [(15, 15), (30, 30), (20, 25), (20, 25), (35, 10), (35, 10)]
  recipes = sizes.map(
    ((width, depth)) => recipe("Bake", [(180, 60)], pan: Pan { width, depth }, keeps: :barely)
  )
  expect planned(kitchen_of([oven(racks: 1)]), recipes).has(6)
}
