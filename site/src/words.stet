// How a plan is put into words, which is the same on every screen.
import calls { CallError }
import json
import locale
import time
import ../../share/dish { Recipe }
import ../../share/measures { Measures }
import ../../share/plan { Bake }
import ../../share/refusal_terms { time_name }
import ../../share/wording
import ../../src/meal_view { MealView }
import ./baking

pub fn moment(meal: MealView, minute: Int) -> Moment { meal.serves_at + 1m * minute }

// A minute of the plan, by the hall's clock.
pub fn clock(meal: MealView, minute: Int) -> Text { clock_at(meal, moment(meal, minute)) }

pub fn clock_at(meal: MealView, at: Moment) -> Text { locale.time(meal.clock.time_at(at)) }

// UTC's clocks never change, so this shows just the date and time that it's given.
pub fn date_and_time(day: time.Date, of_day: time.TimeOfDay) -> Text {
  locale.date_time(day.at(of_day), :full, zone: "UTC")
}

// The server writes a refusal's time as 16:30, whatever the reader is used to.
pub fn with_local_time(refusal: CallError) -> CallError {
  // The refusal's own template is none here, but the reply still has it.
  body = json.try_decode<calls.RefusalBody>(refusal.reply else return refusal)
  var template = copy (body?.template else return refusal)
  for edit value in template.values {
    if value.0 == time_name and time.TimeOfDay.parse(value.1) is some(it) {
      value.1 = locale.time(it)
    }
  }

  CallError { ..refusal, message: template.filled() }
}

pub fn oven_name(meal: MealView, id: Int) -> Text { baking.oven(meal, id).name }

pub fn span(meal: MealView, bake: Bake) -> Text {
  "{clock(meal, bake.goes_in)} to {clock(meal, bake.comes_out)}"
}

pub fn setting(units: Measures, temperature: Int, minutes: Int) -> Text {
  "{wording.length(minutes)} at {units.heat(temperature)}"
}

pub fn pan(units: Measures, recipe: Recipe) -> Text {
  size = units.area(recipe.pan.width, recipe.pan.depth)
  if recipe.pan.is_tall { "{size}, tall" } else { size }
}

pub fn already_baked(meal: MealView, came_out: Moment) -> Text {
  "It came out at {clock_at(meal, came_out)}, before its oven was removed."
}

pub fn over(minutes: Int) -> Text { "{wording.length(minutes)} longer than its cook allows" }
