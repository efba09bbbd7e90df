// All that a meal's screens show.
import server/backend { Now, User }
import ../share/dish { Recipe }
import ../share/kitchen { Oven }
import ../share/measures { Measures }
import ../share/outcome { Outcome }
import ../share/timetable { Heat, Step }
import ./access
import ./account
import ./details { Details }
import ./meal { Meal, Stage }
import ./planner/reasons
import ./state { State }

pub data ListedOven { key id: Int, oven: Oven, heats: List<Heat> }

pub data ListedDish { key id: Int, recipe: Recipe, cook: Text, is_mine: Bool, outcome: Outcome }

// `done_by` is the name of whoever ticked it off.
pub data ListedStep { key position: Int, step: Step, done_by: Text? }

// `why_closed` is none while cooks can change their dishes.
pub data MealView {
  id: Text,
  revision: Int,
  stage: Stage,
  details: Details,
  measures: Measures,
  zone: Text,
  serves_at: Moment,
  ovens: List<ListedOven>,
  dishes: List<ListedDish>,
  steps: List<ListedStep>,
  why_closed: Text?,
  may_manage: Bool,
  may_set_up: Bool,
  may_tick: Bool,
}

export query of(user: User, db: State, now: Now, id: Text) -> MealView {
  saved = access.meal(db, user, id)
  setup = saved.setup
  MealView {
    id,
    revision: saved.revision,
    stage: saved.stage(now),
    details: Details(setup),
    measures: setup.measures,
    zone: setup.zone,
    serves_at: setup.serves_at,
    ovens: setup.kitchen.ovens.map((oven_id, oven) => ListedOven {
      id: oven_id,
      oven,
      heats: timetable.heats(saved.plan, oven_id, oven),
    }),
    dishes: listed_dishes(db, user, saved),
    steps: listed_steps(db, saved),
    why_closed: access.why_closed(saved, now).map(reason => Text(reason)),
    may_manage: access.is_steward(user),
    may_set_up: access.is_steward(user) and not saved.is_fixed,
    may_tick: access.why_not_tick(saved, user) is none,
  }
}

fn listed_dishes(db: State, user: User, saved: Meal) -> List<ListedDish> {
  // Each dish is shown, either as the plan bakes it or as left out.
  claim saved.dishes.all((id, dish) => {
    result.any(
      it => it.id == id and it.recipe == dish.recipe and it.outcome.bake() == saved.plan.get(id)
    )
  })

  var found = List<ListedDish>()
  for id, dish in saved.dishes {
    found.push(ListedDish {
      id,
      recipe: dish.recipe,
      cook: account.name_of(db, dish.cook_id),
      is_mine: access.is_own(dish, user.id),
      outcome: reasons.outcome_for(saved.setup.kitchen, saved.plan, id, dish),
    })
  }

  found
}

fn listed_steps(db: State, saved: Meal) -> List<ListedStep> {
  var found = List<ListedStep>()
  for position, step in timetable.steps(saved.setup.kitchen, saved.plan) {
    done_by = saved.ticks.get(position).map(user_id => account.name_of(db, user_id))
    found.push(ListedStep { position, step, done_by })
  }

  found
}
