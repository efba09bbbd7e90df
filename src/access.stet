// Who may do what. Queries and mutations get their meals from these functions, and don't test the
// user themselves. An export that takes `Staff` is only for stewards and admins.
import calls
import server/backend { Staff, User }
import ./meal { Meal }
import ./roles { Role }
import ./state { State }

pub fn is_steward(user: User) -> Bool { user.role >= Role.steward.rank() }

// Everyone who is signed in may read every meal.
pub fn meals(db: State, _user: User) -> List<(Text, Meal)> { db.meals.all().to_list() }

pub fn meal(db: State, _user: User, id: Str) -> Meal { saved_meal(db, id) }

pub fn meal_to_set_up(db: State, _steward: Staff, id: Str) -> Meal { saved_meal(db, id) }

fn saved_meal(db: State, id: Str) -> Meal {
  db.meals.get(id) else fail calls.not_found("There's no such meal. It may have been deleted.")
}
