// The saved rule that a dish keeps its place, and each thing that excuses it.
part of changes

// A bake's minutes count from the serving time, so in `after` it has moved with the meal.
pub fn keeps_places(old_row: read Meal?, new_row: read Meal?, now: Moment) -> Bool {
  (some(before), some(after)) = (old_row, new_row) else return true
  is_hurried =
    after.setup.serves_at < before.setup.serves_at and not is_restarted(before, after, now)
  before.plan.all((id, bake) => {
    after.plan.has(id)
      or is_upset(before, after, id, bake.oven_id)
      or is_before_opening(after, bake)
      or (is_hurried and (is_too_soon(after, bake, now) or is_in_the_way(after, bake, now)))
  })
}

// Whether the change is to this dish or to its oven.
fn is_upset(before: Meal, after: Meal, dish_id: Int, oven_id: Int) -> Bool {
  before.dishes.get(dish_id) != after.dishes.get(dish_id)
    or before.setup.kitchen.ovens.get(oven_id) != after.setup.kitchen.ovens.get(oven_id)
}

fn is_before_opening(saved: Meal, bake: Bake) -> Bool {
  saved.setup.kitchen.ovens.get(bake.oven_id) is some(oven)
    and bake.goes_in - oven.preheat_minutes < -saved.setup.kitchen.minutes_open
}

// An oven that's on has to reach its heat, and then perhaps change it. One that's off may have to
// stay off for half an hour, and then preheat.
fn is_too_soon(saved: Meal, bake: Bake, now: Moment) -> Bool {
  oven = saved.setup.kitchen.ovens.get(bake.oven_id) else return false
  last = saved.past.turns.get(bake.oven_id)?.last()
    else return has_passed(saved, bake.goes_in - oven.preheat_minutes, now)
  (wait, heat) = match last.chore {
    :preheat(heat) => (Int(oven.preheat_minutes), some(heat))
    :turn_to(heat) => (Int(oven.change_minutes), some(heat))
    else => (30, none)
  }

  heating = if heat is none {
    oven.preheat_minutes
  } else if heat == bake.temperature {
    0
  } else {
    oven.change_minutes
  }

  has_passed(saved, bake.goes_in - heating, now) or bake.goes_in - heating < last.minute + wait
}

// Whether the bake clashes with one that has gone in.
fn is_in_the_way(saved: Meal, bake: Bake, now: Moment) -> Bool {
  saved.plan.any((_, it) => {
    has_gone_into(saved, it, bake.oven_id, now) and not get_along(saved.setup.kitchen, bake, it)
  })
}

fn has_gone_into(saved: Meal, bake: Bake, oven_id: Int, now: Moment) -> Bool {
  bake.oven_id == oven_id and has_passed(saved, bake.goes_in, now)
}
