// All that a meal's screens show.
import server/backend { User }
import ../share/kitchen { Oven }
import ../share/measures { Measures }
import ./access
import ./details { Details }
import ./state { State }

pub data ListedOven { key id: Int, oven: Oven }

pub data MealView {
  id: Text,
  details: Details,
  measures: Measures,
  zone: Text,
  serves_at: Moment,
  ovens: List<ListedOven>,
  may_set_up: Bool,
}

export query of(user: User, db: State, id: Text) -> MealView {
  saved = access.meal(db, user, id)
  setup = saved.setup
  MealView {
    id,
    details: Details(setup),
    measures: setup.measures,
    zone: setup.zone,
    serves_at: setup.serves_at,
    ovens: setup.kitchen.ovens.map((oven_id, oven) => ListedOven { id: oven_id, oven }),
    may_set_up: access.is_steward(user),
  }
}
