// What makes a plan sound. The planner is proved against these rules, and no meal can be saved with
// a plan that breaks them.
import /share/dish { Dish, Pan, Recipe }
import /share/kitchen { Kitchen, Oven }
import /share/plan { Bake, Plan, Spot }

pub fn is_sound(kitchen: Kitchen, dishes: Map<Int, Dish>, plan: Plan) -> Bool {
  plan.all((id, bake) => dishes.get(id) is some(dish) and suits(kitchen, dish, bake))
    and plan.all((id, bake) => clashes_with_none(kitchen, plan, id, bake))
}

pub spec fn can_join(kitchen: Kitchen, dish: Dish, plan: Plan, bake: Bake) -> Bool {
  suits(kitchen, dish, bake)
    and bake.minutes_over == 0
    and plan.all((_, other) => get_along(kitchen, bake, other))
}

// Whether this would be a good way to bake the dish, if it had the kitchen to itself.
pub fn suits(kitchen: Kitchen, dish: Dish, bake: Bake) -> Bool {
  oven = kitchen.ovens.get(bake.oven_id) else return false
  not dish.is_set_aside
    and follows(dish.recipe, bake)
    and bake.temperature <= oven.hottest
    and bake.goes_in - oven.preheat_minutes >= -kitchen.minutes_open
    and is_on_rack(oven, bake.spot)
}

fn follows(recipe: Recipe, bake: Bake) -> Bool {
  recipe.settings.any(it => it.temperature == bake.temperature and it.minutes == bake.minutes())
    and bake.comes_out + recipe.rest_minutes <= 0
    and bake.minutes_over == max(0, -bake.comes_out - recipe.rest_minutes - recipe.keeps.minutes)
    and bake.is_alone == recipe.bakes_alone
    and is_shape_of(recipe.pan, bake.spot)
}

pub fn is_shape_of(pan: Pan, spot: Spot) -> Bool {
  spot.is_tall == pan.is_tall
    and ((spot.width == pan.width and spot.depth == pan.depth)
      or (spot.width == pan.depth and spot.depth == pan.width))
}

pub fn is_on_rack(oven: Oven, spot: Spot) -> Bool {
  highest_rack = if spot.is_tall { 2 } else { 1 }
  highest_rack <= spot.rack <= oven.racks
    and 0 <= spot.left <= oven.width - spot.width
    and 0 <= spot.back <= oven.depth - spot.depth
}

pub fn clashes_with_none(kitchen: Kitchen, plan: Plan, id: Int, bake: Bake) -> Bool {
  plan.all((other_id, other) => other_id == id or get_along(kitchen, bake, other))
}

pub fn get_along(kitchen: Kitchen, one: Bake, other: Bake) -> Bool {
  if one.oven_id != other.oven_id { return true }
  oven = kitchen.ovens.get(one.oven_id) else return false

  // This is below zero if they're in the oven together.
  gap = max(one.goes_in, other.goes_in) - min(one.comes_out, other.comes_out)
  if one.temperature != other.temperature { return gap >= oven.change_minutes }
  gap >= 0 or (not one.is_alone and not other.is_alone and are_clear(one.spot, other.spot))
}

pub fn are_clear(one: Spot, other: Spot) -> Bool {
  if one.is_tall and other.rack == one.rack - 1 { return false }
  if other.is_tall and one.rack == other.rack - 1 { return false }
  one.rack != other.rack
    or one.left + one.width <= other.left
    or other.left + other.width <= one.left
    or one.back + one.depth <= other.back
    or other.back + other.depth <= one.back
}
