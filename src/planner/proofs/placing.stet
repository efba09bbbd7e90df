// Why `best_fit` misses no gap: a dish that fits can be put off until one of its openings.
part of placing

// The latest that a dish can come out before that one goes in.
spec fn just_before(oven: Oven, temperature: Int, other: Bake) -> Int {
  other.goes_in - if other.temperature == temperature { 0 } else { oven.change_minutes }
}

// Whether `found` has this oven's openings, for the first `count` settings.
spec fn are_listed(
  kitchen: Kitchen,
  recipe: Recipe,
  plan: Plan,
  found: [Opening],
  oven_id: Int,
  count: Int,
) -> Bool {
  if kitchen.ovens.get(oven_id) is some(oven) {
    every choice, setting in recipe.settings {
      if choice < count {
        is_listed(kitchen, recipe, found, oven_id, choice, -recipe.rest_minutes)
          and every _, other in plan {
            other.oven_id != oven_id
              or is_listed(
                kitchen,
                recipe,
                found,
                oven_id,
                choice,
                just_before(oven, setting.temperature, other),
              )
          }
      }
    }
  }
}

// A time is listed, unless it's too early or too late for the dish.
spec fn is_listed(
  kitchen: Kitchen,
  recipe: Recipe,
  found: [Opening],
  oven_id: Int,
  choice: Int,
  time: Int,
) -> Bool {
  if kitchen.ovens.get(oven_id) is some(oven)
      and recipe.settings.get(choice) is some(setting)
      and -recipe.keeps.minutes <= time + recipe.rest_minutes <= 0
      and time - setting.minutes - oven.preheat_minutes >= -kitchen.minutes_open {
    found.any(it => it.oven_id == oven_id and it.choice == choice and it.comes_out == time)
  }
}

// Whether the bake can be put off to that opening, without reaching a dish that follows it.
spec fn can_wait_for(
  kitchen: Kitchen,
  recipe: Recipe,
  plan: Plan,
  bake: Bake,
  opening: Opening,
) -> Bool {
  bake.oven_id == opening.oven_id
    and kitchen.ovens.get(bake.oven_id) is some(oven)
    and recipe.settings.get(opening.choice) is some(setting)
    and setting.temperature == bake.temperature
    and setting.minutes == bake.minutes()
    and bake.comes_out <= opening.comes_out <= -recipe.rest_minutes
    and every _, other in plan {
      if other.oven_id == bake.oven_id
          and bake.comes_out <= just_before(oven, bake.temperature, other) {
        opening.comes_out <= just_before(oven, bake.temperature, other)
      }
    }
}

spec fn leads_nowhere(
  kitchen: Kitchen,
  so_far: Progress,
  dish: Dish,
  plan: Plan,
  opening: Opening,
) -> Bool {
  not takes_time(plan) or every bake: Bake {
    not (is_gap(kitchen, so_far, dish, plan, bake)
      and can_wait_for(kitchen, dish.recipe, plan, bake, opening))
  }
}

proof fn a_gap_has_an_opening(
  kitchen: Kitchen,
  dish: Dish,
  plan: Plan,
  found: [Opening],
  bake: Bake,
) {
  require soundness.suits(kitchen, dish, bake) and bake.minutes_over == 0
  require are_listed(kitchen, dish.recipe, plan, found, bake.oven_id, dish.recipe.settings.size)
  claim found.any(it => can_wait_for(kitchen, dish.recipe, plan, bake, it))

  (oven, recipe) = (kitchen.ovens[bake.oven_id], dish.recipe)
  latest = -recipe.rest_minutes
  next = plan.values()
    .filter(
      it => it.oven_id == bake.oven_id and bake.comes_out <= just_before(oven, bake.temperature, it)
    )
    .map(it => just_before(oven, bake.temperature, it))
    .min()
  time = min(next else latest, latest)
  prove every _, it in plan {
    if it.oven_id == bake.oven_id and bake.comes_out <= just_before(oven, bake.temperature, it) {
      time <= just_before(oven, bake.temperature, it)
    }
  }
}
