// The terms in which under_way.stet says what the saved rules need of it.
part of under_way

// Whether `it` is that dish's bake, which has gone in, at the same clock times.
spec fn is_held(saved: Meal, setup: Setup, now: Moment, id: Int, it: Bake) -> Bool {
  ms_later = setup.serves_at.ms() - saved.setup.serves_at.ms()
  saved.plan.get(id) is some(was)
    and saved.has_gone_in(was, now)
    and setup.kitchen.ovens.has(was.oven_id)
    and it.goes_in < setup.minute_at(now)
    and it
      == Bake { ..was, goes_in: it.goes_in, comes_out: it.comes_out, minutes_over: it.minutes_over }
    and it.minutes_over <= was.minutes_over
    and 60_000 * (was.goes_in - it.goes_in) == ms_later
    and 60_000 * (was.comes_out - it.comes_out) == ms_later
}

spec fn holds_all(saved: Meal, setup: Setup, now: Moment, plan: Plan) -> Bool {
  every id, was in saved.plan {
    if saved.has_gone_in(was, now) and setup.kitchen.ovens.has(was.oven_id) {
      plan.get(id) is some(it)
        and is_held(saved, setup, now, id, it)
        and still_stands(setup.kitchen, saved.dishes, plan, id)
    }
  }
}

// Whether the meal is brought so far forward that this bake can't follow what has been done.
spec fn is_hurried_out(saved: Meal, setup: Setup, past: Past, plan: Plan, bake: Bake) -> Bool {
  oven = setup.kitchen.ovens.get(bake.oven_id) else return false
  clashes = plan.any(
    (_, it) => it.goes_in < past.minute and not soundness.get_along(setup.kitchen, bake, it)
  )
  setup.serves_at < saved.setup.serves_at
    and (clashes or bake.goes_in < past.readiness(bake.oven_id, oven).at(bake.temperature))
}

spec fn loses_its_oven(saved: Meal, setup: Setup, now: Moment, id: Int) -> Bool {
  saved.plan.get(id) is some(it)
    and saved.has_gone_in(it, now)
    and not setup.kitchen.ovens.has(it.oven_id)
}
