// How the planner chooses among sound plans. A cost is in points, and lower is better.
import /share/dish { Dish, Recipe, Setting }
import /share/kitchen { Kitchen }
import /share/past { Past }
import /share/plan { Bake, Plan }
import /share/timetable
import ./racks

const per_turn_of_a_dial = 20
const oven_minutes_per_point = 3
const per_step_down_the_settings = 6
const for_the_longest_wait = 30
const for_waiting_too_long = 1000

// `steps_down` is how far down their cooks' lists the dishes' settings are, in all. The others are
// in points.
pub data Cost { steps_down: Int = 0, turns_and_waits: Int = 0, oven_time_and_racks: Int = 0 }

// A favorite is only given up for fewer turns of a dial or shorter waits, however much else it
// saves.
pub fn Cost.is_below(self, other: Cost) -> Bool {
  if @steps_down < other.steps_down and @turns_and_waits <= other.turns_and_waits { return true }
  if @steps_down > other.steps_down and @turns_and_waits >= other.turns_and_waits { return false }
  @total() < other.total()
}

fn Cost.total(self) -> Int {
  @steps_down * per_step_down_the_settings + @turns_and_waits + @oven_time_and_racks
}

pub fn of_plan(kitchen: Kitchen, dishes: Map<Int, Dish>, plan: Plan) -> Cost {
  var cost = Cost {}
  for oven_id, _ in kitchen.ovens {
    turns = timetable.dial_steps(kitchen, plan, Past {}, oven_id)
    for i, turn in turns {
      if turn.chore is :switch_off { continue }
      cost.turns_and_waits += per_turn_of_a_dial
      cost.oven_time_and_racks += (turns[i + 1].minute - turn.minute) / oven_minutes_per_point
    }
  }

  for id, bake in plan {
    recipe = dishes[id].recipe
    cost.steps_down += recipe.settings.find_where(it => it.temperature == bake.temperature)
      else panic("a sound plan only uses listed temperatures")
    cost.turns_and_waits += of_waiting(recipe, bake.comes_out)
    if bake.minutes_over > 0 { cost.turns_and_waits += for_waiting_too_long }
    cost.oven_time_and_racks += racks.distance_from_best(
      kitchen.ovens[bake.oven_id],
      recipe.pan,
      bake.spot.rack,
    )
  }

  cost
}

// What a cook gives up, by a setting that isn't their first or by a dish that stands waiting.
pub fn to_cook(recipe: Recipe, choice: Int, comes_out: Int) -> Int {
  choice * per_step_down_the_settings + of_waiting(recipe, comes_out)
}

fn of_waiting(recipe: Recipe, comes_out: Int) -> Int {
  waits = -comes_out - recipe.rest_minutes
  (waits * for_the_longest_wait).ceil_div(recipe.keeps.minutes)
}

// Roughly what one more bake adds to an oven's work. Sharing a heat that's already on adds little.
pub fn of_joining(in_oven: [Bake], setting: Setting, comes_out: Int) -> Int {
  goes_in = comes_out - setting.minutes
  shared_minutes = in_oven
    .filter(other => other.temperature == setting.temperature)
    .map(other => min(comes_out, other.comes_out) - max(goes_in, other.goes_in))
    .max()
  if shared_minutes is some(shared) and shared >= 0 {
    (setting.minutes - shared) / oven_minutes_per_point
  } else {
    per_turn_of_a_dial + setting.minutes / oven_minutes_per_point
  }
}
