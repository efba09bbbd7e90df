// What a cook does with their own dishes, and what a steward does with anyone's.
import calls { Edit, Seen }
import server/backend { Staff, Tx }
import ../share/dish { Dish, Recipe }
import ../share/measures { Measures }
import ../share/refusal_terms { needs_agreement }
import ../share/wording
import ./access
import ./meal { Meal }
import ./planner/progress { Progress }
import ./planner/reasons
import ./state { State }

// These keep planning quick, and stop one person from filling a meal.
const max_dishes = 60
const max_dishes_per_cook = 12

export mutation add(edit db: State, edit tx: Tx, meal_id: Text, recipe: Recipe) -> Int {
  claim if succeeds { db.meals.row(meal_id)?.dishes.get(result)?.recipe == recipe }
  claim db.meals.differs_only_at((old db).meals, meal_id)

  saved = access.meal_to_cook_for(db, tx, meal_id)
  check_room(saved)
  check_share(saved, tx.user_id)
  check_settings(recipe, saved.setup.measures)
  id = saved.next_id()
  db.meals.put(meal_id, saved.with_dish(id, Dish { cook_id: tx.user_id, recipe }, tx.now))
  id
}

// `may_lose_place` says that the cook has agreed to the dish being left out.
export mutation update(
  edit db: State,
  edit tx: Tx,
  meal_id: Text,
  id: Int,
  change: Edit<Recipe>,
  may_lose_place: Bool = false,
) -> Recipe {
  claim if succeeds {
    db.meals.row(meal_id)?.dishes.get(id)?.recipe == result
      and (old db).meals.row(meal_id)?.dishes.get(id) is some(was)
      and change.over(was.recipe) returns typed
      and typed == result
  }

  claim if succeeds and (old db).meals.row(meal_id)?.plan.has(id) == true {
    may_lose_place or db.meals.row(meal_id)?.plan.has(id) == true
  }

  claim db.meals.differs_only_at((old db).meals, meal_id)

  saved = access.meal_to_cook_for(db, tx, meal_id)
  own = access.own_dish(saved, tx.user_id, id)
  recipe = change.over(own.recipe)
  check_settings(recipe, saved.setup.measures)
  changed = saved.with_dish(id, Dish { ..own, recipe }, tx.now)
  if saved.plan.has(id) and not changed.plan.has(id) and not may_lose_place {
    fail calls.invalid(why_left_out(changed, id, tx.now)).with_code(needs_agreement)
  }

  db.meals.put(meal_id, changed)
  recipe
}

fn why_left_out(changed: Meal, id: Int, now: Moment) -> Text {
  Meal { setup, dishes, plan, .. } = changed
  so_far = Progress(setup.kitchen, plan, changed.past_at(now))
  wording.warning(reasons.reason(setup.kitchen, so_far, plan, dishes[id]))
}

export mutation withdraw(edit db: State, edit tx: Tx, meal_id: Text, id: Int, seen: Seen<Recipe>) {
  claim db.meals.differs_only_at((old db).meals, meal_id)

  saved = access.meal_to_cook_for(db, tx, meal_id)
  seen.check_unchanged(access.own_dish(saved, tx.user_id, id).recipe)
  db.meals.put(meal_id, saved.without_dish(id, tx.now))
}

export mutation set_aside(
  steward: Staff,
  edit db: State,
  edit tx: Tx,
  meal_id: Text,
  id: Int,
  seen: Seen<Recipe>,
) {
  claim db.meals.differs_only_at((old db).meals, meal_id)

  saved = access.meal_to_arrange(db, steward, meal_id, tx.now)
  found = access.any_dish(saved, id)
  seen.check_unchanged(found.recipe)
  db.meals.put(meal_id, saved.with_dish(id, Dish { ..found, is_set_aside: true }, tx.now))
}

export mutation bring_back(
  steward: Staff,
  edit db: State,
  edit tx: Tx,
  meal_id: Text,
  id: Int,
  seen: Seen<Recipe>,
) {
  claim db.meals.differs_only_at((old db).meals, meal_id)

  saved = access.meal_to_arrange(db, steward, meal_id, tx.now)
  found = access.any_dish(saved, id)
  seen.check_unchanged(found.recipe)
  if not found.is_set_aside { return }
  check_room(saved)
  db.meals.put(meal_id, saved.with_dish(id, Dish { ..found, is_set_aside: false }, tx.now))
}

// Dishes that are set aside don't count, so a steward can clear a meal that has been filled with
// junk.
fn check_room(saved: Meal) {
  if saved.dishes.count((_, it) => not it.is_set_aside) >= max_dishes {
    fail calls.invalid("This meal already has {max_dishes} dishes, which is the most.")
  }
}

fn check_share(saved: Meal, cook_id: Str) {
  if saved.dishes.count((_, it) => it.cook_id == cook_id) >= max_dishes_per_cook {
    fail calls.invalid("A cook can bring up to {max_dishes_per_cook} dishes to one meal.")
  }
}

fn check_settings(recipe: Recipe, units: Measures) {
  for setting in recipe.settings {
    units.check_temperature(setting.temperature)
    if recipe.settings.count(other => other.temperature == setting.temperature) > 1 {
      fail calls.invalid("{units.heat(setting.temperature)} is listed twice. Give it one time.")
    }
  }
}
