// Who may do what. Queries and mutations get their meals from these functions, and don't test the
// user themselves. An export that takes `Staff` is only for stewards and admins.
import calls
import server/backend { Staff, Tx, User }
import ../share/dish { Dish, Recipe }
import ../share/measures { Measures }
import ./meal { Meal }
import ./roles { Role }
import ./state { State }

const reopen_first = "The plan is fixed. Reopen it first."
const already_served = "This meal has already been served."

pub fn is_steward(user: User) -> Bool { user.role >= Role.steward.rank() }

// Everyone who is signed in may read every meal.
pub fn meals(db: State, _user: User) -> List<(Text, Meal)> { db.meals.all().to_list() }

pub fn meal(db: State, _user: User, id: Str) -> Meal { saved_meal(db, id) }

// Any steward may manage any meal.
pub fn meal_to_manage(db: State, _steward: Staff, id: Str) -> Meal { saved_meal(db, id) }

// A meal that was never fixed can still be moved to a new date after its own has passed.
pub fn meal_to_set_up(db: State, steward: Staff, id: Str) -> Meal {
  saved = meal_to_manage(db, steward, id)
  if saved.is_fixed { fail calls.forbidden(reopen_first) }
  saved
}

pub fn meal_to_arrange(db: State, steward: Staff, id: Str, now: Moment) -> Meal {
  saved = meal_to_set_up(db, steward, id)
  check_not_served(saved, now)
  saved
}

pub fn may_delay(saved: Meal, user: User, now: Moment) -> Bool {
  is_steward(user) and saved.stage(now) is :fixed
}

pub fn meal_to_delay(db: State, steward: Staff, id: Str, now: Moment) -> Meal {
  saved = meal_to_manage(db, steward, id)
  check_not_served(saved, now)
  if not saved.is_fixed {
    fail calls.forbidden("The plan isn't fixed. Fix it first, or change the meal's details.")
  }

  saved
}

pub fn meal_to_delete(db: State, steward: Staff, id: Str, now: Moment) -> Meal {
  saved = meal_to_manage(db, steward, id)
  if saved.stage(now) is :fixed { fail calls.forbidden(reopen_first) }
  saved
}

pub fn check_not_served(saved: Meal, now: Moment) {
  if saved.stage(now) is :served { fail calls.forbidden(already_served) }
}

// Returns why cooks can't add, change or withdraw this meal's dishes, or none if they can.
pub fn why_closed(saved: Meal, now: Moment) -> Str? {
  match saved.stage(now) {
    :open => none
    :fixed => "The steward has fixed the plan, so dishes can't be changed."
    :served => already_served
  }
}

pub fn meal_to_cook_for(db: State, tx: Tx, id: Str) -> Meal {
  saved = saved_meal(db, id)
  if why_closed(saved, tx.now) is some(reason) { fail calls.forbidden(reason) }
  saved
}

// Returns why this user can't tick off the meal's steps, or none if they can.
pub fn why_not_tick(saved: Meal, user: User) -> Str? {
  if not saved.is_fixed { return "Steps can be ticked off once the plan is fixed." }
  if is_steward(user) or saved.has_cook(user.id) { return none }
  "Only a steward, or a cook with a dish in this meal, can tick off its steps."
}

pub fn meal_to_tick(db: State, user: User, id: Str) -> Meal {
  saved = saved_meal(db, id)
  if why_not_tick(saved, user) is some(reason) { fail calls.forbidden(reason) }
  saved
}

pub fn is_own(saved: Dish, user_id: Str) -> Bool { saved.cook_id == user_id }

pub fn any_dish(saved: Meal, id: Int) -> Dish {
  saved.dishes.get(id) else fail calls.not_found("That dish has been withdrawn.")
}

pub fn own_dish(saved: Meal, user_id: Str, id: Int) -> Dish {
  found = any_dish(saved, id)
  if not is_own(found, user_id) { fail calls.forbidden("Only its cook can change a dish.") }
  found
}

// The recipe comes with the measures that it's in. Its meal may be at any stage.
pub fn recipe_to_bring_again(db: State, tx: Tx, meal_id: Str, id: Int) -> (Recipe, Measures) {
  saved = db.meals.get(meal_id) else fail calls.not_found(
    "That dish has gone, since the meal that it was for has been deleted."
  )
  found = any_dish(saved, id)
  if not is_own(found, tx.user_id) {
    fail calls.forbidden("Only its cook can bring a dish again.")
  }

  (found.recipe, saved.setup.measures)
}

fn saved_meal(db: State, id: Str) -> Meal {
  db.meals.get(id) else fail calls.not_found("There's no such meal. It may have been deleted.")
}
