// What a sound plan means for the cooks, minute by minute. These are worded without the helpers in
// soundness.stet, so that a slip there would show here.
import /share/dish { Dish }
import /share/kitchen { Kitchen }
import /share/plan { Bake, Plan, Spot }
import ./soundness { is_sound }

pub proof fn a_dish_bakes_as_its_cook_said(
  kitchen: Kitchen,
  dishes: Map<Int, Dish>,
  plan: Plan,
  id: Int,
) {
  require is_sound(kitchen, dishes, plan)
  claim if plan.get(id) is some(bake) {
    dishes.get(id) is some(dish)
      and not dish.is_set_aside
      and dish.recipe.settings.any(it => {
        it.temperature == bake.temperature and bake.goes_in + it.minutes == bake.comes_out
      })
      and bake.comes_out <= -dish.recipe.rest_minutes
      and -bake.comes_out <= dish.recipe.rest_minutes + dish.recipe.keeps.minutes
      and bake.spot.width * bake.spot.depth == dish.recipe.pan.width * dish.recipe.pan.depth
  }
}

// Whether a pan lies over this square of its rack, whose sides are one centimeter or one inch.
spec fn covers(spot: Spot, x: Int, y: Int) -> Bool {
  spot.left <= x < spot.left + spot.width and spot.back <= y < spot.back + spot.depth
}

pub proof fn no_pan_hangs_off_its_rack(
  kitchen: Kitchen,
  dishes: Map<Int, Dish>,
  plan: Plan,
  id: Int,
  x: Int,
  y: Int,
) {
  require is_sound(kitchen, dishes, plan)
  claim if plan.get(id) is some(bake) and covers(bake.spot, x, y) {
    kitchen.ovens.get(bake.oven_id) is some(oven)
      and 1 <= bake.spot.rack <= oven.racks
      and 0 <= x < oven.width
      and 0 <= y < oven.depth
  }
}

spec fn are_in_together(one: Bake, other: Bake, minute: Int) -> Bool {
  one.oven_id == other.oven_id
    and one.goes_in <= minute < one.comes_out
    and other.goes_in <= minute < other.comes_out
}

pub proof fn dishes_in_one_oven_share_its_heat_and_not_their_space(
  kitchen: Kitchen,
  dishes: Map<Int, Dish>,
  plan: Plan,
  ids: (Int, Int),
  minute: Int,
  x: Int,
  y: Int,
) {
  require is_sound(kitchen, dishes, plan) and ids.0 != ids.1
  claim if plan.get(ids.0) is some(one)
      and plan.get(ids.1) is some(other)
      and are_in_together(one, other, minute) {
    one.temperature == other.temperature
      and not (one.spot.rack == other.spot.rack
        and covers(one.spot, x, y)
        and covers(other.spot, x, y))
      and dishes.get(ids.0) is some(dish)
      and not dish.recipe.bakes_alone
      and not (dish.recipe.pan.is_tall and other.spot.rack + 1 == one.spot.rack)
  }
}
