// Fitting one more dish into a plan, without moving the others.
import /share/dish { Dish, Recipe, Setting }
import /share/kitchen { Kitchen, Oven }
import /share/plan { Bake, Plan }
import ./costs
import ./progress { Progress }
import ./racks
import ./soundness

part proofs/placing

// A way to bake a dish that's worth a try. `choice` is the position of one of its settings.
pub data Opening { oven_id: Int, choice: Int, comes_out: Int, cost: Int, wide_first: Bool = false }

// Whether the dish could still be baked in this way, without moving any other.
pub spec fn is_gap(kitchen: Kitchen, so_far: Progress, dish: Dish, plan: Plan, bake: Bake) -> Bool {
  soundness.can_join(kitchen, dish, plan, bake)
    and bake.goes_in >= so_far.soonest(bake.oven_id, bake.temperature)
}

pub spec fn has_no_gap(kitchen: Kitchen, so_far: Progress, dish: Dish, plan: Plan) -> Bool {
  if takes_time(plan) {
    every bake: Bake { not is_gap(kitchen, so_far, dish, plan, bake) }
  }
}

// This is so of every sound plan.
spec fn takes_time(plan: Plan) -> Bool {
  every _, it in plan { it.goes_in < it.comes_out }
}

// Returns the cheapest of the openings that the dish fits in. Unless `is_thorough`, its pan is only
// tried in corners, which packs a rack better.
pub fn first_fit(
  kitchen: Kitchen,
  so_far: Progress,
  dish: Dish,
  plan: Plan,
  tried: [Opening],
  is_thorough: Bool = false,
) -> Bake? {
  claim if result is some(bake) { is_gap(kitchen, so_far, dish, plan, bake) }
  claim if is_thorough and result is none {
    every opening in tried { leads_nowhere(kitchen, so_far, dish, plan, opening) }
  }

  for opening in tried.sorted_by(it => it.cost) {
    if fit(kitchen, so_far, dish, plan, opening, is_thorough) is some(bake) { return bake }
  }

  none
}

// Returns none only if the plan has no gap for the dish at all.
pub fn best_fit(kitchen: Kitchen, so_far: Progress, dish: Dish, plan: Plan) -> Bake? {
  claim match result {
    some(bake) => is_gap(kitchen, so_far, dish, plan, bake)
    none => has_no_gap(kitchen, so_far, dish, plan)
  }

  tried = openings(kitchen, dish.recipe, plan)
  prove every bake: Bake {
    if is_gap(kitchen, so_far, dish, plan, bake) {
      tried.any(it => can_wait_for(kitchen, dish.recipe, plan, bake, it))
    }
  } by {
    a_gap_has_an_opening(kitchen, dish, plan, tried, bake)
  }

  first_fit(kitchen, so_far, dish, plan, tried, is_thorough: true)
}

fn fit(
  kitchen: Kitchen,
  so_far: Progress,
  dish: Dish,
  plan: Plan,
  opening: Opening,
  is_thorough: Bool,
) -> Bake? {
  claim if result is some(bake) { is_gap(kitchen, so_far, dish, plan, bake) }
  claim if is_thorough and result is none { leads_nowhere(kitchen, so_far, dish, plan, opening) }

  if dish.is_set_aside { return none }
  recipe = dish.recipe
  Opening { oven_id, choice, comes_out, wide_first, .. } = opening
  oven = try kitchen.ovens.get(oven_id)
  Setting { temperature, minutes, .. } = try recipe.settings.get(choice)
  goes_in = comes_out - minutes
  (earliest, latest) = times_to_come_out(kitchen, oven, recipe, minutes)
  if temperature > oven.hottest or comes_out < earliest or comes_out > latest { return none }
  if goes_in < so_far.soonest(oven_id, temperature) { return none }

  in_oven = bakes_in(plan, oven_id)
  is_wrong_heat = in_oven.any(other => {
    other.temperature != temperature and is_near(other, goes_in, comes_out, oven.change_minutes)
  })

  if is_wrong_heat { return none }
  company = in_oven.filter(other => is_near(other, goes_in, comes_out, 0))
  if company.any(other => recipe.bakes_alone or other.is_alone) { return none }
  others = company.map(other => other.spot)
  prove every bake: Bake {
    if takes_time(plan)
        and is_gap(kitchen, so_far, dish, plan, bake)
        and can_wait_for(kitchen, recipe, plan, bake, opening) {
      racks.is_free(oven, recipe.pan, others, bake.spot)
    }
  } by {
    prove every it in company { soundness.are_clear(bake.spot, it.spot) }
  }

  found = if is_thorough {
    racks.free_spot(oven, recipe.pan, others, wide_first)
  } else {
    racks.corner_spot(oven, recipe.pan, others, wide_first)
  }

  spot = try found
  Bake { oven_id, temperature, goes_in, comes_out, is_alone: recipe.bakes_alone, spot }
}

pub fn bakes_in(plan: Plan, oven_id: Int) -> List<Bake> {
  plan.values().filter(bake => bake.oven_id == oven_id)
}

fn is_near(other: Bake, goes_in: Int, comes_out: Int, margin: Int) -> Bool {
  goes_in < other.comes_out + margin and other.goes_in < comes_out + margin
}

// Works backward from the meal, to the earliest and the latest that a dish may come out.
fn times_to_come_out(kitchen: Kitchen, oven: Oven, recipe: Recipe, minutes: Int) -> (Int, Int) {
  latest = -recipe.rest_minutes
  soonest_done = -kitchen.minutes_open + oven.preheat_minutes + minutes
  (max(soonest_done, latest - recipe.keeps.minutes), latest)
}

// Lists each oven, setting and time that's worth a try.
pub fn openings(kitchen: Kitchen, recipe: Recipe, plan: Plan) -> List<Opening> {
  claim every id, _ in kitchen.ovens {
    are_listed(kitchen, recipe, plan, result, id, recipe.settings.size)
  }

  var found = List<Opening>()
  for oven_id, oven in kitchen.ovens {
    invariant every id, _ in kitchen.ovens {
      _rest.has(id) or are_listed(kitchen, recipe, plan, found, id, recipe.settings.size)
    }

    in_oven = bakes_in(plan, oven_id)
    for choice, setting in recipe.settings {
      invariant are_listed(kitchen, recipe, plan, found, oven_id, choice)

      (earliest, latest) = times_to_come_out(kitchen, oven, recipe, setting.minutes)
      times = likely_times(oven, setting, in_oven, latest)
      spec before = found
      for comes_out in times {
        invariant every it in before { found.has(it) }
        invariant every time in times {
          _rest.has(time) or is_listed(kitchen, recipe, found, oven_id, choice, time)
        }

        if comes_out < earliest or comes_out > latest { continue }
        cost =
          costs.to_cook(recipe, choice, comes_out) + costs.of_joining(in_oven, setting, comes_out)
        found.push(Opening { oven_id, choice, comes_out, cost })
      }
    }
  }

  found
}

// A dish that fits at some time can be moved later, until it's up against the meal or another
// dish. So those are the times to try, along with coming out beside a dish at the same heat.
pub fn likely_times(oven: Oven, setting: Setting, in_oven: [Bake], latest: Int) -> Set<Int> {
  claim result.has(latest)
    and in_oven.all(it => result.has(just_before(oven, setting.temperature, it)))

  var times = Set.of([latest])
  for other in in_oven {
    if other.temperature == setting.temperature {
      _ = times.add(other.comes_out)
      _ = times.add(other.goes_in)
    } else {
      _ = times.add(other.goes_in - oven.change_minutes)
    }
  }

  times
}
