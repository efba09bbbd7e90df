// The terms in which running_late.stet says what a delay does.
part of running_late

// What the saved rules need of any delay.
spec fn is_put_back(saved: Meal, changed: Meal, now: Moment) -> Bool {
  (not saved.is_fixed or now >= saved.setup.serves_at or changes.is_delay(saved, changed, now))
    and changed.setup.serves_at.ms()
      == saved.setup.serves_at.ms() + 60_000 * minutes_put_back(saved, changed)
    and (changed.setup.measures, changed.setup.zone) == (saved.setup.measures, saved.setup.zone)
    and identical((changed.dishes, changed.stranded), (saved.dishes, saved.stranded))
    and changed.revision > saved.revision
    and changes.saves_due_turns(saved, now, changed.setup, changed.past)
    and if saved.steps() returns old_steps and changed.steps() returns steps {
      changes.are_old_ticks(saved.ticks, old_steps, changed.ticks, steps)
    }
}

spec fn minutes_put_back(saved: Meal, changed: Meal) -> Int {
  changed.setup.kitchen.minutes_open - saved.setup.kitchen.minutes_open
}

// How much later that dish goes in, by the clock.
spec fn minutes_later(saved: Meal, changed: Meal, id: Int) -> Int {
  (some(old_bake), some(new_bake)) = (saved.plan.get(id), changed.plan.get(id)) else return -1
  new_bake.goes_in + minutes_put_back(saved, changed) - old_bake.goes_in
}

// Whether that's the first of the plan's minutes to begin at this time or later.
spec fn is_minute_of(saved: Meal, minute: Int, time: Moment) -> Bool {
  0 <= saved.setup.serves_at.ms() + 60_000 * minute - time.ms() < 60_000
}
