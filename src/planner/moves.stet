// The one move that the search makes: lifting some dishes out of a plan, and putting them back.
import /share/dish { Dish, Recipe }
import /share/kitchen { Kitchen }
import /share/plan { Plan }
import ./placing { Opening }
import ./progress { Progress }
import ./soundness { is_sound }

// Each move of the search keeps the plan sound, keeps a place for every dish that had one, and
// leaves the past as it was. It has no dish wait too long that didn't already.
pub spec fn builds_on(
  kitchen: Kitchen,
  so_far: Progress,
  dishes: Map<Int, Dish>,
  before: Plan,
  after: Plan,
) -> Bool {
  is_sound(kitchen, dishes, after)
    and (every id, _ in before { after.has(id) })
    and has_same_past(so_far.minute, before, after)
}

pub spec fn has_same_past(minute: Int, before: Plan, after: Plan) -> Bool {
  (every id, bake in before { bake.goes_in >= minute or after.get(id) == bake })
    and every id, bake in after {
      (bake.goes_in >= minute and bake.minutes_over == 0) or before.get(id) == bake
    }
}

// Lifts out these dishes, and puts each in turn in the first that fits of the `openings` that are
// listed for it. Any that has gone in stays where it is. Returns none if a dish that had a place
// is left without.
pub fn rearranged(
  kitchen: Kitchen,
  so_far: Progress,
  dishes: Map<Int, Dish>,
  plan: Plan,
  ids: [Int],
  is_thorough: Bool = false,
  openings: fn(Recipe, Plan) -> List<Opening>,
) -> Plan? {
  proved require is_sound(kitchen, dishes, plan)
  claim if result is some(after) { builds_on(kitchen, so_far, dishes, plan, after) }

  var tried = copy plan
  tried.retain((id, bake) => bake.goes_in < so_far.minute or not ids.has(id))
  for at, id in ids {
    invariant is_sound(kitchen, dishes, tried) and has_same_past(so_far.minute, plan, tried)
    invariant every other, _ in plan { tried.has(other) or ids[at..].has(other) }

    if tried.has(id) { continue }
    dish = dishes[id]
    listed = openings(dish.recipe, tried)
    match placing.first_fit(kitchen, so_far, dish, tried, listed, is_thorough: is_thorough) {
      some(bake) => tried[id] = bake
      none => if plan.has(id) { return none }
    }
  }

  tried
}
