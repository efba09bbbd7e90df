// What a cook says about a dish. A form shows the message that follows each `where`.
import ./kitchen { Length, Temperature }

pub const max_settings = 6

pub type DishName = Text
  where not it.is_blank() and it.char_count() <= 60, "Name the dish, in up to 60 characters."

pub type BakingTime = Int where 1 <= it <= 720, "Enter from 1 to 720 minutes."
pub type RestingTime = Int where 0 <= it <= 720, "Enter from 0 to 720 minutes."

// One way to bake a dish. The id only tells a form's rows apart.
pub data Setting { key id: Int, temperature: Temperature, minutes: BakingTime }

// A tall dish needs the rack above it taken out.
pub data Pan { width: Length, depth: Length, is_tall: Bool = false }

// How long a dish can wait for the meal, once it has rested.
pub table Keeps | minutes: Int | label: Str {
  barely        | 10           | "Up to 10 min"
  half_an_hour  | 30           | "Up to 30 min"
  an_hour       | 60           | "Up to an hour"
  two_hours     | 120          | "Up to 2 hours"
  all_day       | 1500         | "All day"
}

// The first setting is the one that the cook likes best. A dish that bakes alone never shares an
// oven, as for an allergy or a soufflé.
pub data Recipe {
  name: DishName,
  pan: Pan,
  settings: List<Setting>,
  rest_minutes: RestingTime = 0,
  keeps: Keeps = :half_an_hour,
  bakes_alone: Bool = false,
} where 1 <= settings.size <= max_settings, "List from one to six temperatures."

// How much too long the dish waits, if it comes out this many minutes before the meal.
pub fn Recipe.minutes_over(self, minutes_before: Int) -> Int {
  max(0, minutes_before - @rest_minutes - @keeps.minutes)
}

// A dish that a steward has set aside is kept out of the plan.
pub data Dish { cook_id: Text, recipe: Recipe, is_set_aside: Bool = false }
