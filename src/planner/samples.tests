// What the planner's tests share.
import /share/dish { Dish, Recipe }
import /share/kitchen { Kitchen, Oven }
import /share/plan { Bake, Spot }

// Ovens and dishes are numbered from 1.
pub fn kitchen_of(ovens: [Oven], minutes_open: Int = 240) -> Kitchen {
  var made = Kitchen { minutes_open }
  for i, oven in ovens { made.ovens[i + 1] = oven }
  made
}

pub fn dishes_of(recipes: [Recipe]) -> Map<Int, Dish> {
  var dishes = Map<Int, Dish>()
  for i, recipe in recipes { dishes[i + 1] = Dish { cook_id: "ann", recipe } }
  dishes
}

// A pan of the usual size, on the left of the first oven's top rack.
pub fn bake(temperature: Int, goes_in: Int, comes_out: Int, left: Int = 0, rack: Int = 1) -> Bake {
  spot = Spot { rack, left, back: 0, width: 30, depth: 40, is_tall: false }
  Bake { oven_id: 1, temperature, goes_in, comes_out, is_alone: false, spot }
}
