// Fitting one more dish into a plan, without moving the others.
import /share/dish { Dish, Recipe, Setting }
import /share/kitchen { Kitchen, Oven }
import /share/plan { Bake, Plan }
import ./costs
import ./progress { Progress }
import ./racks
import ./soundness

// A way to bake a dish that's worth a try. `choice` is the position of one of its settings.
pub data Opening { oven_id: Int, choice: Int, comes_out: Int, cost: Int, wide_first: Bool = false }

// Whether the dish could still be baked in this way, without moving any other.
pub spec fn is_gap(kitchen: Kitchen, so_far: Progress, dish: Dish, plan: Plan, bake: Bake) -> Bool {
  soundness.can_join(kitchen, dish, plan, bake) and bake.goes_in >= so_far.soonest(bake.oven_id)
}

// Returns the cheapest of the openings that the dish fits in.
pub fn first_fit(
  kitchen: Kitchen,
  so_far: Progress,
  dish: Dish,
  plan: Plan,
  tried: [Opening],
) -> Bake? {
  claim if result is some(bake) { is_gap(kitchen, so_far, dish, plan, bake) }

  for opening in tried.sorted_by(it => it.cost) {
    if fit(kitchen, so_far, dish, plan, opening) is some(bake) { return bake }
  }

  none
}

pub fn best_fit(kitchen: Kitchen, so_far: Progress, dish: Dish, plan: Plan) -> Bake? {
  first_fit(kitchen, so_far, dish, plan, openings(kitchen, dish.recipe, plan))
}

fn fit(kitchen: Kitchen, so_far: Progress, dish: Dish, plan: Plan, opening: Opening) -> Bake? {
  claim if result is some(bake) { is_gap(kitchen, so_far, dish, plan, bake) }

  if dish.is_set_aside { return none }
  recipe = dish.recipe
  Opening { oven_id, choice, comes_out, wide_first, .. } = opening
  oven = try kitchen.ovens.get(oven_id)
  Setting { temperature, minutes, .. } = try recipe.settings.get(choice)
  goes_in = comes_out - minutes
  (earliest, latest) = times_to_come_out(kitchen, oven, recipe, minutes)
  if temperature > oven.hottest or comes_out < earliest or comes_out > latest { return none }
  if goes_in < so_far.soonest(oven_id) { return none }

  in_oven = bakes_in(plan, oven_id)
  is_wrong_heat = in_oven.any(other => {
    other.temperature != temperature and is_near(other, goes_in, comes_out, oven.change_minutes)
  })

  if is_wrong_heat { return none }
  company = in_oven.filter(other => is_near(other, goes_in, comes_out, 0))
  if company.any(other => recipe.bakes_alone or other.is_alone) { return none }
  spot = try racks.free_spot(oven, recipe.pan, company.map(other => other.spot), wide_first)
  Bake { oven_id, temperature, goes_in, comes_out, is_alone: recipe.bakes_alone, spot }
}

pub fn bakes_in(plan: Plan, oven_id: Int) -> List<Bake> {
  plan.values().filter(bake => bake.oven_id == oven_id)
}

fn is_near(other: Bake, goes_in: Int, comes_out: Int, margin: Int) -> Bool {
  goes_in < other.comes_out + margin and other.goes_in < comes_out + margin
}

// Works backward from the meal, to the earliest and the latest that a dish may come out.
fn times_to_come_out(kitchen: Kitchen, oven: Oven, recipe: Recipe, minutes: Int) -> (Int, Int) {
  latest = -recipe.rest_minutes
  soonest_done = -kitchen.minutes_open + oven.preheat_minutes + minutes
  (max(soonest_done, latest - recipe.keeps.minutes), latest)
}

// Lists each oven, setting and time that's worth a try.
pub fn openings(kitchen: Kitchen, recipe: Recipe, plan: Plan) -> List<Opening> {
  var found = List<Opening>()
  for oven_id, oven in kitchen.ovens {
    in_oven = bakes_in(plan, oven_id)
    for choice, setting in recipe.settings {
      (earliest, latest) = times_to_come_out(kitchen, oven, recipe, setting.minutes)
      for comes_out in likely_times(oven, setting, in_oven, latest) {
        if comes_out < earliest or comes_out > latest { continue }
        cost =
          costs.to_cook(recipe, choice, comes_out) + costs.of_joining(in_oven, setting, comes_out)
        found.push(Opening { oven_id, choice, comes_out, cost })
      }
    }
  }

  found
}

// A dish that fits at some time can be moved later, until it's up against the meal or another
// dish. So those are the times to try, along with coming out beside a dish at the same heat.
fn likely_times(oven: Oven, setting: Setting, in_oven: [Bake], latest: Int) -> Set<Int> {
  var times = Set.of([latest])
  for other in in_oven {
    if other.temperature == setting.temperature {
      _ = times.add(other.comes_out)
      _ = times.add(other.goes_in)
    } else {
      _ = times.add(other.goes_in - oven.change_minutes)
    }
  }

  times
}
