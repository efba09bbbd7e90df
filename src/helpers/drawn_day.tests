// Cooks follow a meal's timetable through a drawn day, in a model kitchen, while the meal is
// changed around them. The model goes by clock times, and knows only the steps that were done.
import random { Rng }
import /share/dish { Dish, Recipe }
import /share/kitchen { Oven }
import /share/timetable { Chore, Step }
import ../meal { Meal, Setup }
import ../planner/samples { drawn_recipe, hall_ovens, kitchen_of }

pub const opening = Moment.epoch() + 14h

pub data Dial { temperature: Int, set_at: Moment, is_from_cold: Bool }
pub data Baked { oven_id: Int, due_out: Moment, is_out: Bool = false }

// `dials` has the ovens that are on, and `gone_in` is by dish id. `turns` has each dial step that
// was done.
pub data Day {
  meal: Meal,
  now: Moment,
  dials: Map<Int, Dial> = Map(),
  gone_in: Map<Int, Baked> = Map(),
  turns: List<(Moment, Int, Chore)> = [],
}

// An oven's heating times can be corrected, so this goes by the latest.
pub fn Dial.hot_at(self, oven: Oven) -> Moment {
  @set_at + 1m * if @is_from_cold { oven.preheat_minutes } else { oven.change_minutes }
}

pub fn new_day() -> Day {
  setup = Setup {
    title: "Supper",
    note: "",
    measures: :metric,
    zone: "UTC",
    serves_at: opening + 4h,
    kitchen: kitchen_of(hall_ovens()),
  }

  Day { meal: Meal { setup, revision: 2 }, now: opening - 30s }
}

pub fn Day.cook_until(edit self, later: Moment) {
  var listed = List<(Moment, Int, Chore)>()
  for step in @meal.steps() {
    due = @meal.setup.serves_at + 1m * step.minute
    if due < later and step.chore is not :put_in(_) | :take_out(_) {
      listed.push((due, step.oven_id, step.chore))
    }

    if @now <= due < later { @carry_out(step, due) }
  }

  expect listed == @turns.filter(it => @meal.setup.kitchen.ovens.has(it.1))
  @now = later
}

fn Day.carry_out(edit self, step: Step, due: Moment) {
  (oven_id, oven) = (step.oven_id, @meal.setup.kitchen.ovens[step.oven_id])
  if step.chore is not :put_in(_) | :take_out(_) {
    expect @gone_in.all((_, it) => it.is_out or it.oven_id != oven_id)
    @turns.push((due, oven_id, step.chore))
  }

  match step.chore {
    :preheat(temperature) => {
      expect not @dials.has(oven_id)
      @dials[oven_id] = Dial { temperature, set_at: due, is_from_cold: true }
    }
    :turn_to(temperature) => {
      expect @dials.get(oven_id) is some(dial) and dial.hot_at(oven) <= due
      @dials[oven_id] = Dial { temperature, set_at: due, is_from_cold: false }
    }
    :switch_off => _ = @dials.swap_remove(oven_id)
    :put_in(id) => {
      dial = @dials.get(oven_id) else panic("the oven is off")
      setting = @meal.dishes[id].recipe.settings.first_where(
        it => it.temperature == dial.temperature
      ) else panic("the oven is at the wrong heat")
      expect dial.hot_at(oven) <= due and not @gone_in.has(id)
      @gone_in[id] = Baked { oven_id, due_out: due + 1m * setting.minutes }
    }
    :take_out(id) => {
      expect @gone_in.get(id) == Baked { oven_id, due_out: due }
      @gone_in[id].is_out = true
    }
  }
}

fn Day.can_serve_at(self, time: Moment) -> Bool {
  @gone_in.all((id, it) => {
    recipe = @meal.dishes[id].recipe
    is_cut_short = not it.is_out and not @meal.setup.kitchen.ovens.has(it.oven_id)
    waits = (time - it.due_out).ms() / 60_000 - recipe.rest_minutes
    is_cut_short or 0 <= waits <= recipe.keeps.minutes + @meal.minutes_over(id)
  })
}

// If the move is refused, the steward takes the time that's offered.
pub fn Day.move_meal(edit self, minutes: Int) {
  asked = @meal.setup.serves_at + 1m * minutes
  if asked <= @now { return }
  var nearest = asked
  while not @can_serve_at(nearest) {
    nearest += if minutes > 0 { -1m } else { 1m }
  }

  if nearest != asked {
    expect @served_at(asked) fails e and e.message.contains("{nearest}"[11..16])
  }

  @meal = @served_at(nearest)
}

pub fn Day.served_at(self, serves_at: Moment) -> Meal {
  var setup = Setup { ..@meal.setup, serves_at }
  setup.kitchen.minutes_open = (serves_at - opening).ms() / 60_000
  @meal.with_setup(setup, @now)
}

pub fn Day.replace_oven(edit self, edit dice: Rng) {
  var setup = copy @meal.setup
  broken_id = setup.kitchen.ovens.keys()[dice.below(2)]
  spare = setup.kitchen.ovens.swap_remove(broken_id) else never
  setup.kitchen.ovens[@meal.next_id()] = spare
  @meal = @meal.with_setup(setup, @now)
}

fn Day.change_oven(edit self, edit dice: Rng) {
  var setup = copy @meal.setup
  id = setup.kitchen.ovens.keys()[dice.below(2)]
  setup.kitchen.ovens[id].preheat_minutes = 1 + dice.below(40)
  setup.kitchen.ovens[id].change_minutes = 1 + dice.below(60)
  @meal = @meal.with_setup(setup, @now) catch e {
    expect e.message.contains("went in at")
    return
  }
}

// Withdraws a dish, or gives one that hasn't gone in another recipe.
fn Day.upset_dish(edit self, edit dice: Rng) {
  id = copy (dice.choice(@meal.dishes.keys()) else return)
  if @gone_in.has(id) or dice.below(2) == 0 {
    @meal = @meal.without_dish(id, @now)
    _ = @gone_in.swap_remove(id)
  } else {
    @meal = @meal.with_dish(id, Dish { cook_id: "ann", recipe: drawn_recipe(edit dice) }, @now)
  }
}

// Long rests spread the dishes through the day, so that ovens are switched off between them.
pub fn Day.add_dish(edit self, edit dice: Rng) {
  recipe = Recipe { ..drawn_recipe(edit dice), rest_minutes: 25 * dice.below(6) }
  @meal = @meal.with_dish(@meal.next_id(), Dish { cook_id: "ann", recipe }, @now)
}

pub fn Day.change_something(edit self, edit dice: Rng) {
  match dice.below(20) {
    0 => @replace_oven(edit dice)
    1..=3 | 8 | 9 => @add_dish(edit dice)
    4..=6 => @upset_dish(edit dice)
    7 => @change_oven(edit dice)
    else => @move_meal(dice.below(81) - 40)
  }
}

pub fn Day.finish(edit self) {
  @cook_until(@meal.setup.serves_at + 1h)
  expect @dials.all((id, _) => not @meal.setup.kitchen.ovens.has(id))
  expect @can_serve_at(@meal.setup.serves_at)
  expect @meal.plan.all((id, _) => @gone_in.get(id)?.is_out == true)
  expect @gone_in.all((id, it) => {
    @meal.plan.has(id) or @meal.stranded.get(id)?.is_baked() == it.is_out
  })
}
