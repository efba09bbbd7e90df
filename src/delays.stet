// What a steward does when the kitchen runs late. They're shown a delay's effect, and then agree.
import calls { Seen }
import time
import server/backend { Now, Staff, Tx }
import ../share/plan { Bake }
import ./access
import ./changes
import ./hall_time
import ./meal { Meal }
import ./running_late
import ./state { State }

// When a dish goes in, or with no dish, when the meal is served. It's by the hall's clock.
pub data Delay { dish_id: Int?, time: time.TimeOfDay }

pub data Moved { key id: Int, name: Text, goes_in: Moment, comes_out: Moment }
pub data Over { key id: Int, name: Text, minutes_over: Int }

// `over` has every dish that would then wait too long, even one that does already.
pub data Effect { serves_at: Moment, moved: List<Moved>, over: List<Over> }

export query effect(steward: Staff, db: State, now: Now, meal_id: Text, delay: Delay) -> Effect {
  saved = access.meal_to_delay(db, steward, meal_id, now)
  effect_of(saved, with_delay(saved, delay, now))
}

// The clock alone can change a delay's effect, so this goes by that, and not by the revision.
export mutation agree(
  steward: Staff,
  edit db: State,
  edit tx: Tx,
  meal_id: Text,
  delay: Delay,
  seen: Seen<Effect>,
) {
  claim if succeeds {
    (old db).meals.row(meal_id) is some(before)
      and db.meals.row(meal_id) is some(after)
      and tells_of(seen.value, before, after)
      and changes.keeps_ticked_dishes(before, after, delay.dish_id)
  }

  saved = access.meal_to_delay(db, steward, meal_id, tx.now)
  changed = with_delay(saved, delay, tx.now)
  seen.check_unchanged(
    effect_of(saved, changed),
    message: "That would now turn out differently, so nothing was saved. Look it over again.",
  )
  db.meals.put(meal_id, changed)
}

fn with_delay(saved: Meal, delay: Delay, now: Moment) -> Meal {
  moment = hall_time.on_the_day(saved.setup, delay.time, running_late.time_field)
  match delay.dish_id {
    some(id) => running_late.with_late_dish(saved, id, moment, now)
    none => running_late.with_late_meal(saved, moment, now)
  }
}

fn effect_of(saved: Meal, changed: Meal) -> Effect {
  claim tells_of(result, saved, changed)

  var moved = List<Moved>(), over = List<Over>()
  for id, bake in changed.plan {
    invariant every other, it in changed.plan {
      _rest.has(other) or tells_of_move(moved, saved, changed, other, it)
    }

    goes_in = changed.setup.moment_of(bake.goes_in)
    if goes_in != saved.setup.moment_of(saved.plan[id].goes_in) {
      comes_out = changed.setup.moment_of(bake.comes_out)
      moved.push(Moved { id, name: changed.dishes[id].recipe.name, goes_in, comes_out })
    }
  }

  for id, dish in changed.dishes {
    invariant every other, _ in changed.dishes {
      _rest.has(other) or tells_of_wait(over, changed, other)
    }

    minutes_over = changed.minutes_over(id)
    if minutes_over > 0 { over.push(Over { id, name: dish.recipe.name, minutes_over }) }
  }

  Effect { serves_at: changed.setup.serves_at, moved: moved.sorted_by(it => it.goes_in), over }
}

// Whether it has the new serving time, each dish that moves, and each that waits too long.
spec fn tells_of(effect: Effect, before: Meal, after: Meal) -> Bool {
  effect.serves_at == after.setup.serves_at
    and (every id, bake in after.plan { tells_of_move(effect.moved, before, after, id, bake) })
    and every id, _ in after.dishes { tells_of_wait(effect.over, after, id) }
}

spec fn tells_of_move(moved: [Moved], before: Meal, after: Meal, id: Int, bake: Bake) -> Bool {
  goes_in = after.setup.serves_at.ms() + 60_000 * bake.goes_in
  before.plan.get(id) is some(earlier)
    and (goes_in == before.setup.serves_at.ms() + 60_000 * earlier.goes_in
      or moved.any(it => it.id == id and it.goes_in.ms() == goes_in))
}

spec fn tells_of_wait(over: [Over], after: Meal, id: Int) -> Bool {
  minutes = after.true_minutes_over(id)
  minutes == 0 or over.any(it => it.id == id and it.minutes_over == minutes)
}
