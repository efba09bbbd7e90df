// Listing meals, and what a steward does to a meal as a whole.
import server/backend { Now, Staff, Tx, User }
import ../share/kitchen { Kitchen }
import ../share/measures { Measures }
import ./access
import ./details { Details }
import ./meal { Meal, Setup }
import ./state { State }

pub data ListedMeal { key id: Text, title: Text, serves_at: Moment, zone: Text }

// In each list, the meal that's nearest to today comes first.
pub data MealList { coming: List<ListedMeal> = [], served: List<ListedMeal> = [], may_add: Bool }

export query list(user: User, db: State, now: Now) -> MealList {
  var found = MealList { may_add: access.is_steward(user) }
  for (id, saved) in access.meals(db, user).sorted_by(((_, it)) => it.setup.serves_at) {
    if saved.is_served(now) {
      found.served.push(listed(id, saved))
    } else {
      found.coming.push(listed(id, saved))
    }
  }

  found.served.reverse()
  found
}

fn listed(id: Str, saved: Meal) -> ListedMeal {
  Setup { title, serves_at, zone, .. } = saved.setup
  ListedMeal { id, title, serves_at, zone }
}

// `zone` is the time zone of the steward's device, which is taken to be the hall's.
export mutation add(
  _: Staff,
  edit db: State,
  edit tx: Tx,
  zone: Text,
  measures: Measures,
  details: Details,
) -> Text {
  (serves_at, minutes_open) = details.times(zone, tx.now)
  kitchen = Kitchen { minutes_open }
  setup = Setup { title: details.title, note: details.note, measures, zone, serves_at, kitchen }
  id = tx.new_id()
  db.meals.insert(id, Meal { setup })
  id
}
