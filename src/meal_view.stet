// All that a meal's screens show.
import server/backend { Now, User }
import ../share/dish { Recipe }
import ../share/kitchen { Oven }
import ../share/measures { Measures }
import ./access
import ./account
import ./details { Details }
import ./state { State }

pub data ListedOven { key id: Int, oven: Oven }

pub data ListedDish { key id: Int, recipe: Recipe, cook: Text, is_mine: Bool }

// `why_closed` is none while cooks can change their dishes.
pub data MealView {
  id: Text,
  details: Details,
  measures: Measures,
  zone: Text,
  serves_at: Moment,
  ovens: List<ListedOven>,
  dishes: List<ListedDish>,
  why_closed: Text?,
  may_set_up: Bool,
}

export query of(user: User, db: State, now: Now, id: Text) -> MealView {
  saved = access.meal(db, user, id)
  setup = saved.setup
  MealView {
    id,
    details: Details(setup),
    measures: setup.measures,
    zone: setup.zone,
    serves_at: setup.serves_at,
    ovens: setup.kitchen.ovens.map((oven_id, oven) => ListedOven { id: oven_id, oven }),
    dishes: saved.dishes.map((dish_id, it) => ListedDish {
      id: dish_id,
      recipe: it.recipe,
      cook: account.name_of(db, it.cook_id),
      is_mine: access.is_own(it, user.id),
    }),
    why_closed: access.why_closed(saved, now).map(reason => Text(reason)),
    may_set_up: access.is_steward(user),
  }
}
