// All that a meal's screens show.
import server/backend { Now, User }
import ../share/dish { Dish, Recipe }
import ../share/hall_clock { HallClock }
import ../share/kitchen { Oven }
import ../share/measures { Measures }
import ../share/outcome { Outcome }
import ../share/timetable { Heat, Step }
import ../share/timetable_rules
import ./access
import ./account
import ./details { Details }
import ./hall_time
import ./meal { Meal, Stage }
import ./planner/following
import ./planner/progress { Progress }
import ./planner/reasons
import ./state { State }

pub data ListedOven { key id: Int, oven: Oven, heats: List<Heat> }

// `minutes_over` is how much longer it waits than its cook allows.
pub data ListedDish {
  key id: Int,
  recipe: Recipe,
  cook: Text,
  is_mine: Bool,
  outcome: Outcome,
  minutes_over: Int,
  may_delay: Bool,
}

// `done_by` is the name of whoever ticked it off.
pub data ListedStep { key position: Int, step: Step, done_by: Text? }

// `why_closed` is none while cooks can change their dishes. A served meal may be fixed or not.
// `put_back_from` is the serving time that the plan was fixed with, if the meal is now later.
pub data MealView {
  id: Text,
  revision: Int,
  stage: Stage,
  is_fixed: Bool,
  details: Details,
  measures: Measures,
  zone: Text,
  clock: HallClock,
  serves_at: Moment,
  put_back_from: Moment?,
  ovens: List<ListedOven>,
  dishes: List<ListedDish>,
  steps: List<ListedStep>,
  why_closed: Text?,
  may_manage: Bool,
  may_set_up: Bool,
  may_tick: Bool,
  may_delay: Bool,
}

export query of(user: User, db: State, now: Now, id: Text) -> MealView {
  claim if succeeds {
    db.meals.row(id) is some(it)
      and result.id == id
      and shows_setup(it, result)
      and shows_dishes(it, result.dishes)
      and shows_steps(db, it, result.steps)
  }

  saved = access.meal(db, user, id)
  setup = saved.setup
  MealView {
    id,
    revision: saved.revision,
    stage: saved.stage(now),
    is_fixed: saved.is_fixed,
    details: Details(setup),
    measures: setup.measures,
    zone: setup.zone,
    clock: hall_time.clock_for(setup),
    serves_at: setup.serves_at,
    put_back_from: if saved.fixed_for != setup.serves_at { saved.fixed_for } else { none },
    ovens: setup.kitchen.ovens.map((oven_id, oven) => ListedOven {
      id: oven_id,
      oven,
      heats: timetable.heats(setup.kitchen, saved.plan, saved.past, oven_id),
    }),
    dishes: listed_dishes(db, user, saved, now),
    steps: listed_steps(db, saved),
    why_closed: access.why_closed(saved, now).map(reason => Text(reason)),
    may_manage: access.is_steward(user),
    may_set_up: access.is_steward(user) and not saved.is_fixed,
    may_tick: access.why_not_tick(saved, user) is none,
    may_delay: access.may_delay(saved, user, now),
  }
}

// The page needs these to turn a step into words and a time, and to say which plan was seen.
spec fn shows_setup(saved: Meal, shown: MealView) -> Bool {
  shown.revision == saved.revision
    and shown.serves_at == saved.setup.serves_at
    and shown.zone == saved.setup.zone
    and shown.measures == saved.setup.measures
    and shown.ovens.size == saved.setup.kitchen.ovens.size
    and every id, oven in saved.setup.kitchen.ovens {
      shown.ovens.any(it => it.id == id and it.oven == oven)
    }
}

// Each dish is shown once, as the plan bakes it, as already baked, or as left out for a true
// reason.
spec fn shows_dishes(saved: Meal, shown: [ListedDish]) -> Bool {
  shown.size == saved.dishes.size and every id, dish in saved.dishes {
    shown.any(
      it => it.id == id
        and it.recipe == dish.recipe
        and it.outcome.bake() == saved.plan.get(id)
        and is_true_outcome(saved, id, dish, it.outcome)
        and it.minutes_over == saved.true_minutes_over(id)
    )
  }
}

spec fn is_true_outcome(saved: Meal, id: Int, dish: Dish, outcome: Outcome) -> Bool {
  match outcome {
    :baked(_) => not saved.stranded.has(id)
    :already_baked(_) => saved.stranded.get(id) is some(it) and it.minutes_had == it.minutes
    :left_out(:cut_short(had, minutes)) => saved.stranded.get(id) is some(it)
      and had == it.minutes_had
      and minutes == it.minutes
      and had != minutes
    :left_out(why) =>
      not saved.stranded.has(id) and reasons.is_true_of(saved.setup.kitchen, dish, why)
  }
}

// The steps carry out the saved plan, and each has its own tick.
spec fn shows_steps(db: State, saved: Meal, shown: [ListedStep]) -> Bool {
  timetable_rules.carries_out(saved.setup.kitchen, saved.plan, saved.past, shown.map(it => it.step))
    and every position, it in shown {
      it.position == position and match saved.ticks.get(position) {
        some(user_id) => it.done_by == some(db.names.row(user_id) else "")
        none => it.done_by is none
      }
    }
}

fn listed_dishes(db: State, user: User, saved: Meal, now: Moment) -> List<ListedDish> {
  claim shows_dishes(saved, result)

  so_far = Progress(saved.setup.kitchen, saved.plan, saved.past_at(now))
  var found = List<ListedDish>()
  for id, dish in saved.dishes {
    found.push(ListedDish {
      id,
      recipe: dish.recipe,
      cook: account.name_of(db, dish.cook_id),
      is_mine: access.is_own(dish, user.id),
      outcome: outcome_for(saved, so_far, id, dish),
      minutes_over: saved.minutes_over(id),
      may_delay: access.may_delay(saved, user, now)
        and saved.plan.get(id) is some(bake)
        and not saved.was_due_out(bake, now),
    })
  }

  found
}

fn outcome_for(saved: Meal, so_far: Progress, id: Int, dish: Dish) -> Outcome {
  claim result.bake() == saved.plan.get(id) and is_true_outcome(saved, id, dish, result)

  match saved.stranded.get(id) {
    some(it) if it.is_baked() => :already_baked(it.came_out())
    some(it) => :left_out(:cut_short(it.minutes_had, it.minutes))
    none => reasons.outcome_for(saved.setup.kitchen, so_far, saved.plan, id, dish)
  }
}

fn listed_steps(db: State, saved: Meal) -> List<ListedStep> {
  claim shows_steps(db, saved, result)

  proof following.a_sound_plan_can_be_carried_out(
    saved.setup.kitchen, saved.dishes, saved.plan, saved.past,
  )
  var found = List<ListedStep>()
  for position, step in saved.steps() {
    done_by = saved.ticks.get(position).map(user_id => account.name_of(db, user_id))
    found.push(ListedStep { position, step, done_by })
  }

  found
}
