// A meal as it's saved.
import ../share/dish { Dish }
import ../share/kitchen { Kitchen }
import ../share/measures { Measures }
import ../share/past { Past }
import ../share/plan { Bake, Plan }
import ../share/timetable { Step }
import ./changes
import ./planner/search
import ./planner/soundness
import ./under_way

// A form shows the message that follows each `where`.
pub type Title = Text
  where not it.is_blank() and it.char_count() <= 80, "Name the meal, in up to 80 characters."

pub type Note = Text where it.char_count() <= 500, "Keep the note to 500 characters."

// The part of a meal that's the steward's to decide. `zone` is the hall's time zone.
pub data Setup {
  title: Title,
  note: Note,
  measures: Measures,
  zone: Text,
  serves_at: Moment,
  kitchen: Kitchen,
}

// The first of the plan's minutes that hasn't passed.
pub fn Setup.minute_at(self, now: Moment) -> Int {
  claim 0 <= @serves_at.ms() + 60_000 * result - now.ms() < 60_000

  (now.ms() - @serves_at.ms()).ceil_div(60_000)
}

pub fn Setup.moment_of(self, minute: Int) -> Moment {
  claim result.ms() == @serves_at.ms() + 60_000 * minute

  Moment.checked_from_ms(@serves_at.ms() + 60_000 * minute)
    else panic("a meal is within five years")
}

fn Setup.opening_ms(self) -> Int { @serves_at.ms() - 60_000 * @kitchen.minutes_open }

// What's kept of a bake that had gone in when its oven was removed.
pub data Stranded { went_in: Moment, minutes: Int, minutes_had: Int }

pub fn Stranded.is_baked(self) -> Bool { @minutes_had == @minutes }

pub fn Stranded.came_out(self) -> Moment { @went_in + 1m * @minutes_had }

// A meal can't be made, saved or read back with a plan that doesn't suit its kitchen and dishes.
// `revision` goes up with each change to those. `ticks` has who did each step that's done, by its
// position in the timetable. `stranded` is by dish id. `past` runs up to the last such change.
// `fixed_for` is the serving time that the plan was fixed with, once it has been delayed.
pub data Meal {
  setup: Setup,
  dishes: Map<Int, Dish> = Map(),
  plan: Plan = Map(),
  revision: Int = 0,
  is_fixed: Bool = false,
  ticks: Map<Int, Text> = Map(),
  stranded: Map<Int, Stranded> = Map(),
  past: Past = Past {},
  fixed_for: Moment? = none,
}
  where soundness.is_sound(setup.kitchen, dishes, plan)
    and dishes.all((id, _) => id <= revision)
    and (is_fixed or (ticks.size == 0 and fixed_for is none))
    and stranded.all((id, _) => dishes.has(id) and not plan.has(id))
    and past.leads_to(setup.kitchen, plan)

pub fn Meal.has_cook(self, user_id: Str) -> Bool { @dishes.any((_, it) => it.cook_id == user_id) }

// A dish or an oven takes its id from the revision that adds it, so no id is used twice.
pub fn Meal.next_id(self) -> Int { @revision + 1 }

// This is still so once the dish has come out.
pub fn Meal.has_gone_in(self, bake: Bake, now: Moment) -> Bool {
  bake.goes_in < @setup.minute_at(now)
}

pub fn Meal.was_due_out(self, bake: Bake, now: Moment) -> Bool {
  bake.comes_out < @setup.minute_at(now)
}

// How much longer a dish waits than its cook allows, whether it's in the plan or already baked.
pub fn Meal.minutes_over(self, id: Int) -> Int {
  claim result == @true_minutes_over(id)

  if @plan.get(id) is some(bake) { return bake.minutes_over }
  stranded = @stranded.get(id) else return 0
  if not stranded.is_baked() { return 0 }
  @dishes[id].recipe.minutes_over(-@setup.minute_at(stranded.went_in) - stranded.minutes)
}

// The same, from the dish's times and what its cook wrote.
pub spec fn Meal.true_minutes_over(self, id: Int) -> Int {
  recipe = @dishes.get(id)?.recipe else return 0
  allowed = recipe.rest_minutes + recipe.keeps.minutes
  if @plan.get(id) is some(bake) { return max(0, -bake.comes_out - allowed) }
  it = @stranded.get(id) else return 0
  if it.minutes_had != it.minutes { return 0 }
  max(0, (@setup.serves_at.ms() - it.went_in.ms()).floor_div(60_000) - it.minutes - allowed)
}

pub fn Meal.steps(self) -> List<Step> { timetable.steps(@setup.kitchen, @plan, past: @past) }

// The dial steps that have fallen due by now.
pub fn Meal.past_at(self, now: Moment) -> Past {
  claim changes.saves_due_turns(self, now, @setup, result)
  claim every id, _ in result.turns { @setup.kitchen.ovens.has(id) }

  minute = @setup.minute_at(now)
  var turns = Map<Int, List<Step>>()
  for id, _ in @setup.kitchen.ovens {
    turns[id] =
      timetable.dial_steps(@setup.kitchen, @plan, @past, id).filter(it => it.minute < minute)
  }

  Past { minute, turns }
}

// Moving the opening to the current minute, or later, says that nobody has begun.
pub fn Meal.is_restarted_by(self, setup: Setup, now: Moment) -> Bool {
  setup.opening_ms() != @setup.opening_ms() and now.ms() < setup.opening_ms() + 60_000
}

pub fn Meal.with_setup(self, setup: Setup, now: Moment) -> Meal {
  claim if succeeds {
    identical((result.setup, result.dishes, result.ticks), (setup, @dishes, @ticks))
      and (result.revision, result.is_fixed) == (@revision + 1, @is_fixed)
  }

  claim if succeeds { changes.keeps_places(self, result, now) }
  claim if succeeds { changes.plans_ahead(self, result, now) }
  claim if succeeds { changes.keeps_started_dishes(self, result, now) }
  claim if succeeds { changes.bakes_once(self, result, now) }
  claim if succeeds {
    changes.is_restarted(self, result, now)
      or changes.saves_due_turns(self, now, result.setup, result.past)
  }

  claim if succeeds { changes.keeps_waits(self, result) }

  // The saved rules need this: a bake is only upset by its own oven, or by a late opening.
  prove every id, bake in @plan {
    if @setup.kitchen.ovens.get(bake.oven_id) is some(oven)
        and setup.kitchen.ovens.get(bake.oven_id) == oven
        and bake.goes_in - oven.preheat_minutes >= -setup.kitchen.minutes_open {
      search.still_stands(setup.kitchen, @dishes, @plan, id)
    }
  }

  if @is_restarted_by(setup, now) {
    return @replanned(setup, @dishes, Map(), @plan, Past {}, now)
  }

  under_way.check_serving_time(self, setup.serves_at, now)
  stranded = under_way.stranded_for_setup(self, setup, now)
  past = under_way.past_for_setup(self, setup, now)
  earlier = under_way.plan_for_setup(self, setup, past, now)
  under_way.check_opening(setup, past)
  prove every id, it in earlier {
    @plan.get(id) is some(was) and it.minutes_over <= was.minutes_over
  }

  changed = @replanned(setup, @dishes, stranded, earlier, past, now)

  // So what was said of the bakes that had gone in is true of the new plan too.
  prove every id, bake in earlier {
    bake.goes_in >= setup.minute_at(now) or changed.plan.get(id) == bake
  }

  changed
}

pub fn Meal.with_dish(self, id: Int, dish: Dish, now: Moment) -> Meal {
  claim if succeeds { changes.keeps_places(self, result, now) }
  claim if succeeds { changes.plans_ahead(self, result, now) }
  claim if succeeds { changes.keeps_started_dishes(self, result, now) }
  claim if succeeds { changes.bakes_once(self, result, now) }
  claim if succeeds {
    changes.saves_due_turns(self, now, result.setup, result.past)
  }

  claim if succeeds { changes.keeps_waits(self, result) }

  var dishes = copy @dishes, stranded = copy @stranded
  dishes[id] = dish
  if not under_way.stays_stranded(self, id, dish) { _ = stranded.swap_remove(id) }
  earlier = under_way.plan_for_dish(self, dishes, id, now)
  prove every other, bake in @plan {
    other == id
      or (earlier.get(other) == bake
        and search.still_stands(@setup.kitchen, dishes, earlier, other)
        and not stranded.has(other))
  }

  changed = @replanned(@setup, dishes, stranded, earlier, @past_at(now), now)
  prove every other, _ in @plan { other == id or changed.plan.has(other) }
  changed
}

pub fn Meal.without_dish(self, id: Int, now: Moment) -> Meal {
  claim changes.keeps_started_dishes(self, result, now)
  claim changes.saves_due_turns(self, now, result.setup, result.past)
  claim changes.keeps_waits(self, result)

  var dishes = copy @dishes, stranded = copy @stranded
  dishes.retain((other_id, _) => other_id != id)
  _ = stranded.swap_remove(id)
  prove every other, _ in @plan {
    other == id or search.still_stands(@setup.kitchen, dishes, @plan, other)
  }

  @replanned(@setup, dishes, stranded, @plan, @past_at(now), now)
}

// A delay may have made room for the waiting dishes. If none gets a place, the plan stays as it is.
pub fn Meal.reopened(self, now: Moment) -> Meal {
  open = Meal { ..self, is_fixed: false, ticks: Map(), fixed_for: none }
  tried = open.replanned(@setup, @dishes, @stranded, @plan, @past_at(now), now)
  if tried.plan.any((id, _) => not @plan.has(id)) { tried } else { open }
}

fn Meal.replanned(
  self,
  setup: Setup,
  dishes: Map<Int, Dish>,
  stranded: Map<Int, Stranded>,
  earlier: Plan,
  past: Past,
  now: Moment,
) -> Meal {
  claim every id, bake in earlier {
    if search.still_stands(setup.kitchen, dishes, earlier, id) and not stranded.has(id) {
      result.plan.has(id) and (bake.goes_in >= setup.minute_at(now) or result.plan.get(id) == bake)
    }
  }

  claim every id, bake in result.plan {
    earlier.get(id) == bake or (bake.goes_in >= setup.minute_at(now) and bake.minutes_over == 0)
  }

  var to_bake = copy dishes
  to_bake.retain((id, _) => not stranded.has(id))
  until_now = Past { ..past, minute: setup.minute_at(now) }
  plan = search.replan(setup.kitchen, to_bake, earlier, past: until_now, had_places: @plan.keys())
  Meal { ..self, setup, dishes, plan, stranded, past, revision: @revision + 1 }
}

pub type Stage = open | fixed | served

pub fn Meal.stage(self, now: Moment) -> Stage {
  if now >= @setup.serves_at { return :served }
  if @is_fixed { :fixed } else { :open }
}
