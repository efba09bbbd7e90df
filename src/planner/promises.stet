// What a sound plan means for the cooks, minute by minute. These are worded without the helpers in
// soundness.stet, so that a slip there would show here.
import /share/dish { Dish }
import /share/kitchen { Kitchen }
import /share/plan { Bake, Plan, Spot }
import ./soundness { is_sound }

pub proof fn a_dish_bakes_as_its_cook_said(
  kitchen: Kitchen,
  dishes: Map<Int, Dish>,
  plan: Plan,
  id: Int,
) {
  require is_sound(kitchen, dishes, plan)
  claim if plan.get(id) is some(bake) {
    dishes.get(id) is some(dish)
      and not dish.is_set_aside
      and dish.recipe.settings.any(it => {
        it.temperature == bake.temperature and bake.goes_in + it.minutes == bake.comes_out
      })
      and bake.comes_out <= -dish.recipe.rest_minutes
      and -bake.comes_out
        <= dish.recipe.rest_minutes + dish.recipe.keeps.minutes + bake.minutes_over
      and bake.spot.width * bake.spot.depth == dish.recipe.pan.width * dish.recipe.pan.depth
  }
}

pub proof fn an_oven_can_be_hot_enough_in_time(
  kitchen: Kitchen,
  dishes: Map<Int, Dish>,
  plan: Plan,
  id: Int,
) {
  require is_sound(kitchen, dishes, plan)
  claim if plan.get(id) is some(bake) {
    kitchen.ovens.get(bake.oven_id) is some(oven)
      and oven.hottest >= bake.temperature
      and kitchen.minutes_open >= oven.preheat_minutes - bake.goes_in
  }
}

spec fn is_baking(bake: Bake, minute: Int) -> Bool { bake.goes_in <= minute < bake.comes_out }

// Take any minute of one dish's baking, and any later one of a dish at another heat in that oven.
// There's time for the heat to change in the minutes between them.
pub proof fn an_oven_has_time_to_change_its_heat(
  kitchen: Kitchen,
  dishes: Map<Int, Dish>,
  plan: Plan,
  ids: (Int, Int),
  earlier: Int,
  later: Int,
) {
  require is_sound(kitchen, dishes, plan) and earlier <= later
  claim if plan.get(ids.0) is some(one)
      and plan.get(ids.1) is some(other)
      and one.oven_id == other.oven_id
      and one.temperature != other.temperature
      and is_baking(one, earlier)
      and is_baking(other, later) {
    kitchen.ovens.get(one.oven_id) is some(oven) and later - earlier > oven.change_minutes
  }
}

// The room that's kept for a pan has its shorter side and its longer one, whichever way it lies.
pub proof fn a_pan_is_given_its_own_shape(
  kitchen: Kitchen,
  dishes: Map<Int, Dish>,
  plan: Plan,
  id: Int,
) {
  require is_sound(kitchen, dishes, plan)
  claim if plan.get(id) is some(Bake { spot, .. }) {
    dishes.get(id)?.recipe.pan is some(pan)
      and min(spot.width, spot.depth) == min(pan.width, pan.depth)
      and max(spot.width, spot.depth) == max(pan.width, pan.depth)
  }
}

// The screens read these two marks from the plan, to tell a cook to move a rack or bake alone.
pub proof fn tall_and_lone_dishes_are_marked(
  kitchen: Kitchen,
  dishes: Map<Int, Dish>,
  plan: Plan,
  id: Int,
) {
  require is_sound(kitchen, dishes, plan)
  claim if plan.get(id) is some(bake) {
    dishes.get(id)?.recipe is some(recipe)
      and bake.is_alone == recipe.bakes_alone
      and bake.spot.is_tall == recipe.pan.is_tall
      and not (recipe.pan.is_tall and bake.spot.rack == 1)
  }
}

// Whether a pan lies over this square of its rack, whose sides are one centimeter or one inch.
spec fn covers(spot: Spot, x: Int, y: Int) -> Bool {
  spot.left <= x < spot.left + spot.width and spot.back <= y < spot.back + spot.depth
}

pub proof fn no_pan_hangs_off_its_rack(
  kitchen: Kitchen,
  dishes: Map<Int, Dish>,
  plan: Plan,
  id: Int,
  x: Int,
  y: Int,
) {
  require is_sound(kitchen, dishes, plan)
  claim if plan.get(id) is some(bake) and covers(bake.spot, x, y) {
    kitchen.ovens.get(bake.oven_id) is some(oven)
      and 1 <= bake.spot.rack <= oven.racks
      and 0 <= x < oven.width
      and 0 <= y < oven.depth
  }
}

spec fn are_in_together(one: Bake, other: Bake, minute: Int) -> Bool {
  one.oven_id == other.oven_id and is_baking(one, minute) and is_baking(other, minute)
}

pub proof fn dishes_in_one_oven_share_its_heat_and_not_their_space(
  kitchen: Kitchen,
  dishes: Map<Int, Dish>,
  plan: Plan,
  ids: (Int, Int),
  minute: Int,
  x: Int,
  y: Int,
) {
  require is_sound(kitchen, dishes, plan) and ids.0 != ids.1
  claim if plan.get(ids.0) is some(one)
      and plan.get(ids.1) is some(other)
      and are_in_together(one, other, minute) {
    one.temperature == other.temperature
      and not (one.spot.rack == other.spot.rack
        and covers(one.spot, x, y)
        and covers(other.spot, x, y))
      and dishes.get(ids.0) is some(dish)
      and not dish.recipe.bakes_alone
      and not (dish.recipe.pan.is_tall and other.spot.rack + 1 == one.spot.rack)
  }
}
