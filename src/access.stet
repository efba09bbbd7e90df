// Who may do what. Queries and mutations get their meals from these functions, and don't test the
// user themselves. An export that takes `Staff` is only for stewards and admins.
import server/backend { User }
import ./meal { Meal }
import ./roles { Role }
import ./state { State }

pub fn is_steward(user: User) -> Bool { user.role >= Role.steward.rank() }

// Everyone who is signed in may read every meal.
pub fn meals(db: State, _user: User) -> List<(Text, Meal)> { db.meals.all().to_list() }
