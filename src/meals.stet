// Listing meals, and what a steward does to a meal as a whole.
import calls { Edit, Seen }
import time
import server/backend { Now, Staff, Tx, User }
import ../share/kitchen { Kitchen, Oven }
import ../share/measures { Measures }
import ../share/refusal_terms { needs_agreement }
import ./access
import ./details { Details }
import ./meal { Meal, Setup, Stage }
import ./setbacks { Setback }
import ./state { State }

pub data ListedMeal {
  key id: Text,
  title: Text,
  date: time.Date,
  serves: time.TimeOfDay,
  stage: Stage,
  dish_count: Int,
  my_dish_count: Int,
  mine_left_out: Int,
}

// In each list, the meal that's nearest to today comes first.
pub data MealList { coming: List<ListedMeal> = [], served: List<ListedMeal> = [], may_add: Bool }

export query list(user: User, db: State, now: Now) -> MealList {
  var found = MealList { may_add: access.is_steward(user) }
  for (id, saved) in access.meals(db, user).sorted_by(((_, it)) => it.setup.serves_at) {
    if saved.stage(now) is :served {
      found.served.push(listed(id, saved, user, now))
    } else {
      found.coming.push(listed(id, saved, user, now))
    }
  }

  found.served.reverse()
  found
}

fn listed(id: Str, saved: Meal, user: User, now: Moment) -> ListedMeal {
  Details { title, date, serves, .. } = Details(saved.setup)
  mine = saved.dishes.keys().filter(dish_id => access.is_own(saved.dishes[dish_id], user.id))
  ListedMeal {
    id,
    title,
    date,
    serves,
    stage: saved.stage(now),
    dish_count: saved.dishes.size,
    my_dish_count: mine.size,
    mine_left_out: mine.count(
      dish_id => not saved.plan.has(dish_id) and saved.stranded.get(dish_id)?.is_baked() != true
    ),
  }
}

// `zone` is the time zone of the steward's device, which is taken to be the hall's.
export mutation add(
  _: Staff,
  edit db: State,
  edit tx: Tx,
  zone: Text,
  measures: Measures,
  reuses_ovens: Bool,
  details: Details,
) -> Text {
  (serves_at, minutes_open) = details.times(zone, tx.now)
  ovens = if reuses_ovens { latest_ovens(db, measures) } else { Map<Int, Oven>() }
  kitchen = Kitchen { minutes_open, ovens }
  setup = Setup { title: details.title, note: details.note, measures, zone, serves_at, kitchen }
  id = tx.new_id()
  db.meals.insert(id, Meal { setup, revision: ovens.keys().max() else 0 })
  id
}

// A hall's ovens seldom change, so a new meal can start with those of the newest one that has any.
fn latest_ovens(db: State, measures: Measures) -> Map<Int, Oven> {
  for row in db.meals.all().reversed() {
    setup = row.value().setup
    if setup.measures == measures and setup.kitchen.ovens.size > 0 { return setup.kitchen.ovens }
  }

  Map()
}

// `agreed` is what the steward was told would come of the change, if they've been asked.
export mutation update(
  steward: Staff,
  edit db: State,
  edit tx: Tx,
  id: Text,
  change: Edit<Details>,
  agreed: Setback = Setback {},
) -> Details {
  claim if succeeds {
    (old db).meals.row(id) is some(before)
      and db.meals.row(id) is some(after)
      and setbacks.tells_of(agreed, before, after, tx.now)
  }

  saved = access.meal_to_set_up(db, steward, id)
  changed = saved.with_setup(edited(saved.setup, change, tx.now), tx.now)
  if not Setback(saved, changed, tx.now).is_within(agreed) {
    fail calls.invalid("That would undo some of the plan, so it has to be agreed to first.")
      .with_code(needs_agreement)
  }

  db.meals.put(id, changed)
  Details(changed.setup)
}

export query setback(
  steward: Staff,
  db: State,
  now: Now,
  id: Text,
  change: Edit<Details>,
) -> Setback {
  saved = access.meal_to_set_up(db, steward, id)
  Setback(saved, saved.with_setup(edited(saved.setup, change, now), now), now)
}

fn edited(setup: Setup, change: Edit<Details>, now: Moment) -> Setup {
  typed = change.over(Details(setup))
  (serves_at, minutes_open) = typed.times(setup.zone, now)
  kitchen = Kitchen { ..setup.kitchen, minutes_open }
  Setup { ..setup, title: typed.title, note: typed.note, serves_at, kitchen }
}

// `revision` is the one that the steward saw, so a dish that has just been added isn't lost unseen.
export mutation delete(steward: Staff, edit db: State, edit tx: Tx, id: Text, revision: Seen<Int>) {
  claim if succeeds { (old db).meals.row(id)?.revision == revision.value }
  claim db.meals.differs_only_at((old db).meals, id)

  saved = access.meal_to_delete(db, steward, id, tx.now)
  revision.check_unchanged(saved.revision)
  db.meals.remove(id)
}
