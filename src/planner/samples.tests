// What the planner's tests share.
import random { Rng }
import /share/dish { Dish, Keeps, Pan, Recipe }
import /share/kitchen { Kitchen, Oven }
import /share/past { Past }
import /share/plan { Bake, Plan, Spot }
import /src/helpers/entries { recipe }
import ./progress { Progress }
import ./search { replan }

// Ovens and dishes are numbered from 1.
pub fn kitchen_of(ovens: [Oven], minutes_open: Int = 240) -> Kitchen {
  var made = Kitchen { minutes_open }
  for i, oven in ovens { made.ovens[i + 1] = oven }
  made
}

pub fn dishes_of(recipes: [Recipe]) -> Map<Int, Dish> {
  var dishes = Map<Int, Dish>()
  for i, recipe in recipes { dishes[i + 1] = Dish { cook_id: "ann", recipe } }
  dishes
}

// A pan of the usual size, on the left of the first oven's top rack.
pub fn bake(temperature: Int, goes_in: Int, comes_out: Int, left: Int = 0, rack: Int = 1) -> Bake {
  spot = Spot { rack, left, back: 0, width: 30, depth: 40, is_tall: false }
  Bake { oven_id: 1, temperature, goes_in, comes_out, is_alone: false, spot }
}

pub fn before_opening() -> Progress { Progress(kitchen_of([]), Plan(), Past {}) }

pub fn hall_ovens() -> List<Oven> {
  [
    Oven { name: "Big range", racks: 3, width: 66, depth: 46, hottest: 260, preheat_minutes: 20 },
    Oven { name: "Wall oven", racks: 2, width: 45, depth: 38, hottest: 230 },
  ]
}

// A realistic meal, all of which fits in `hall_ovens` in five hours.
pub fn feast() -> List<Recipe> {
  (tin, dish, round) =
    (Pan { width: 40, depth: 30 }, Pan { width: 33, depth: 23 }, Pan { width: 24, depth: 24 })
  roaster = Pan { width: 44, depth: 33, is_tall: true }
  [
    recipe("Roast turkey", [(165, 195), (180, 165)], pan: roaster, rest_minutes: 30),
    recipe("Roast potatoes", [(200, 50), (220, 40), (180, 70)], pan: tin, keeps: :barely),
    recipe("Sage and onion stuffing", [(180, 40), (165, 50), (200, 30)], pan: dish),
    recipe("Cauliflower cheese", [(190, 30), (180, 35), (200, 25)], pan: dish),
    recipe("Honey parsnips", [(200, 35), (220, 28)], pan: tin),
    recipe("Apple pie", [(190, 45), (180, 55)], pan: round, keeps: :all_day, rest_minutes: 20),
    recipe("Yorkshire puddings", [(220, 20), (230, 18)], pan: dish, keeps: :barely),
    recipe("Dinner rolls", [(200, 18), (190, 22), (220, 14)], pan: tin, keeps: :two_hours),
    recipe(
      "Lentil loaf",
      [(180, 55), (165, 70)],
      pan: Pan { width: 24, depth: 13 },
      keeps: :an_hour,
    ),
    recipe("Plum crumble", [(180, 40), (190, 35)], pan: round, keeps: :two_hours),
    Recipe { ..recipe("Pecan tart", [(175, 45)], pan: round, keeps: :all_day), bakes_alone: true },
  ]
}

const pan_sizes: List<(Int, Int)> = [(40, 30), (33, 23), (24, 24), (24, 13), (44, 33), (20, 20)]

pub fn drawn_recipe(edit dice: Rng) -> Recipe {
  (usual, minutes) = (160 + 20 * dice.below(4), 20 + 5 * dice.below(12))
  others = dice.sample([(usual - 20, minutes + 10), (usual + 20, minutes - 5)], dice.below(3))
  (width, depth) = pan_sizes[dice.below(pan_sizes.size)]
  made = recipe(
    "Dish",
    [(usual, minutes)] + others,
    pan: Pan { width, depth, is_tall: dice.below(8) == 0 },
    keeps: Keeps.all[dice.below(4)],
    rest_minutes: 10 * dice.below(3),
  )
  Recipe { ..made, bakes_alone: dice.below(12) == 0 }
}

// Adds the dishes one at a time, as cooks would.
pub fn planned(kitchen: Kitchen, recipes: [Recipe]) -> Plan {
  var plan = Plan()
  for count in 1..=recipes.size { plan = replan(kitchen, dishes_of(recipes[..count]), plan) }
  plan
}
