// The steward's list of a meal's ovens.
import calls { Edit, Seen }
import unicode
import server/backend { Staff, Tx }
import ../share/kitchen { Oven, max_ovens }
import ./access
import ./meal { Meal }
import ./state { State }

export mutation add(steward: Staff, edit db: State, edit tx: Tx, meal_id: Text, oven: Oven) {
  saved = access.meal_to_set_up(db, steward, meal_id)
  if saved.setup.kitchen.ovens.size >= max_ovens {
    fail calls.invalid("A meal can have up to {max_ovens} ovens.")
  }

  db.meals.put(meal_id, with_oven(saved, saved.next_id(), oven, tx.now))
}

export mutation update(
  steward: Staff,
  edit db: State,
  edit tx: Tx,
  meal_id: Text,
  id: Int,
  change: Edit<Oven>,
) -> Oven {
  saved = access.meal_to_set_up(db, steward, meal_id)
  oven = change.over(saved_oven(saved, id))
  db.meals.put(meal_id, with_oven(saved, id, oven, tx.now))
  oven
}

export mutation remove(
  steward: Staff,
  edit db: State,
  edit tx: Tx,
  meal_id: Text,
  id: Int,
  seen: Seen<Oven>,
) {
  saved = access.meal_to_set_up(db, steward, meal_id)
  seen.check_unchanged(saved_oven(saved, id))
  var setup = copy saved.setup
  setup.kitchen.ovens.retain((other_id, _) => other_id != id)
  db.meals.put(meal_id, saved.with_setup(setup, tx.now))
}

fn saved_oven(saved: Meal, id: Int) -> Oven {
  saved.setup.kitchen.ovens.get(id) else fail calls.not_found("That oven has been removed.")
}

fn with_oven(saved: Meal, id: Int, oven: Oven, now: Moment) -> Meal {
  saved.setup.measures.check_temperature(oven.hottest)

  // The timetable calls an oven by its name alone.
  name = unicode.name_key(oven.name)
  is_taken = saved.setup.kitchen.ovens.any((other_id, other) => {
    other_id != id and unicode.name_key(other.name) == name
  })

  if is_taken {
    fail calls.invalid("Another oven has that name.", field: "name")
  }

  var setup = copy saved.setup
  setup.kitchen.ovens[id] = oven
  saved.with_setup(setup, now)
}
