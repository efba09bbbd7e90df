// Saying why a dish isn't in the plan.
import /share/dish { Dish, Pan, Recipe, Setting }
import /share/kitchen { Kitchen, Oven }
import /share/outcome { Outcome, Reason }
import /share/plan { Bake, Plan }
import ./advice
import ./progress { Progress }
import ./racks
import ./soundness

pub fn outcome_for(kitchen: Kitchen, so_far: Progress, plan: Plan, id: Int, dish: Dish) -> Outcome {
  claim result.bake() == plan.get(id) and result is not :already_baked(_)
  claim if result is :left_out(why) { is_true_of(kitchen, dish, why) }

  if plan.get(id) is some(bake) {
    :baked(bake)
  } else {
    :left_out(reason(kitchen, so_far, plan, dish))
  }
}

// Each reason names a need that no oven meets, though one meets all those before it. Keep these in
// step with the sentences in share/wording.stet.
pub spec fn is_true_of(kitchen: Kitchen, dish: Dish, why: Reason) -> Bool {
  (recipe, ovens) = (dish.recipe, kitchen.ovens)
  dish.is_set_aside == (why is :set_aside) and match why {
    :set_aside => true
    :no_ovens => ovens.size == 0
    :too_big => ovens.size > 0 and not ovens.any((_, it) => racks.holds(it, recipe.pan))
    :too_hot => ovens.any((_, it) => racks.holds(it, recipe.pan))
      and not ovens.any((_, it) => is_big_and_hot(it, recipe))
    :too_tall => recipe.pan.is_tall
      and ovens.any((_, it) => is_big_and_hot(it, recipe))
      and not ovens.any((_, it) => is_big_and_hot(it, recipe) and it.racks >= 2)
    :too_long(minutes) => minutes > 0
      and can_bake_within(kitchen, recipe, kitchen.minutes_open + minutes)
      and not can_bake_within(kitchen, recipe, kitchen.minutes_open + minutes - 1)
    :no_room(_) => can_bake_within(kitchen, recipe, kitchen.minutes_open)
    :cut_short(_, _) => false  // The planner isn't asked about such a dish.
  }
}

spec fn is_big_and_hot(oven: Oven, recipe: Recipe) -> Bool {
  racks.holds(oven, recipe.pan) and recipe.settings.any(it => it.temperature <= oven.hottest)
}

spec fn takes(oven: Oven, pan: Pan) -> Bool {
  racks.holds(oven, pan) and (oven.racks >= 2 or not pan.is_tall)
}

// Whether an empty oven could go from cold to a rested dish in that many minutes.
spec fn can_bake_within(kitchen: Kitchen, recipe: Recipe, minutes: Int) -> Bool {
  any _, oven in kitchen.ovens {
    takes(oven, recipe.pan) and any it in recipe.settings {
      it.temperature <= oven.hottest and minutes_for(oven, recipe, it) <= minutes
    }
  }
}

// No cook is told that their dish is impossible, if some plan could bake it.
pub proof fn only_lack_of_room_keeps_out_a_bakeable_dish(
  kitchen: Kitchen,
  dish: Dish,
  why: Reason,
  bake: Bake,
) {
  require is_true_of(kitchen, dish, why) and soundness.suits(kitchen, dish, bake)
  claim why is :no_room(_)
}

// Narrows the ovens down by each thing that the dish needs, and names the first that none has.
pub fn reason(kitchen: Kitchen, so_far: Progress, plan: Plan, dish: Dish) -> Reason {
  claim is_true_of(kitchen, dish, result)

  recipe = dish.recipe
  if dish.is_set_aside { return :set_aside }
  if kitchen.ovens.size == 0 { return :no_ovens }

  flat = Pan { ..recipe.pan, is_tall: false }
  wide_enough =
    kitchen.ovens.values().filter(it => racks.free_spot(it, flat, [], false) is not none)
  if wide_enough.is_empty() { return :too_big }

  hot_enough = wide_enough.filter(oven => recipe.settings.any(it => it.temperature <= oven.hottest))
  if hot_enough.is_empty() { return :too_hot }

  tall_enough = hot_enough.filter(it => not recipe.pan.is_tall or it.racks > 1)
  if tall_enough.is_empty() { return :too_tall }

  prove every it in tall_enough {
    takes(it, recipe.pan) and any _, oven in kitchen.ovens { oven == it }
  }

  prove every _, oven in kitchen.ovens {
    not (takes(oven, recipe.pan) and is_big_and_hot(oven, recipe)) or tall_enough.has(oven)
  }

  least = least_minutes(tall_enough, recipe) else panic("each of these ovens gets hot enough")
  if least > kitchen.minutes_open { return :too_long(least - kitchen.minutes_open) }
  :no_room(advice.for_dish(kitchen, so_far, plan, dish))
}

fn least_minutes(ovens: [Oven], recipe: Recipe) -> Int? {
  claim every oven in ovens {
    every it in recipe.settings {
      it.temperature > oven.hottest
        or (result is some(least) and least <= minutes_for(oven, recipe, it))
    }
  }

  claim if result is some(least) {
    any oven in ovens {
      any it in recipe.settings {
        it.temperature <= oven.hottest and least == minutes_for(oven, recipe, it)
      }
    }
  }

  ovens
    .flat_map(oven => {
      recipe.settings
        .filter(it => it.temperature <= oven.hottest)
        .map(it => oven.preheat_minutes + it.minutes + recipe.rest_minutes)
    })
    .min()
}

spec fn minutes_for(oven: Oven, recipe: Recipe, setting: Setting) -> Int {
  oven.preheat_minutes + setting.minutes + recipe.rest_minutes
}
