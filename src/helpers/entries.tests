// What people type in: a meal's details, an oven and some dishes.
import time
import /share/dish { Keeps, Pan, Recipe, Setting }
import /share/kitchen { Oven }
import ../details { Details }

// The kitchen opens at 14:00 for a meal at 18:00.
pub fn supper(date: Str = "2027-03-06", opens: Str = "14:00", serves: Str = "18:00") -> Details {
  Details {
    title: "Spring supper",
    date: time.Date.parse(date) else panic("that's not a date"),
    opens: time.TimeOfDay.parse(opens) else panic("that's not a time"),
    serves: time.TimeOfDay.parse(serves) else panic("that's not a time"),
  }
}

// It takes 15 minutes to preheat, and 10 to change its heat.
pub fn oven(name: Str = "Range", racks: Int = 2) -> Oven {
  Oven { name, racks, width: 60, depth: 40, hottest: 250 }
}

// Each setting is a temperature and its minutes. Two pans of the usual size fill a rack.
pub fn recipe(
  name: Str,
  settings: [(Int, Int)],
  pan: Pan = Pan { width: 30, depth: 40 },
  keeps: Keeps = :half_an_hour,
  rest_minutes: Int = 0,
) -> Recipe {
  listed =
    settings.map(((temperature, minutes)) => Setting { id: temperature, temperature, minutes })
  Recipe { name, pan, settings: listed, keeps, rest_minutes }
}

pub fn pie() -> Recipe { recipe("Pie", [(180, 40), (200, 30)]) }

pub fn roast(minutes: Int = 60) -> Recipe {
  recipe("Roast", [(180, minutes)], keeps: :an_hour, rest_minutes: 30)
}

pub fn cake() -> Recipe { recipe("Cake", [(160, 30)], keeps: :two_hours) }

// It has something other than the default in each field, so that a copy can't lose one unnoticed.
pub fn tall_roast(minutes: Int = 60) -> Recipe {
  pan = Pan { width: 30, depth: 40, is_tall: true }
  typed = recipe("Roast", [(180, minutes), (200, 45)], pan: pan, keeps: :an_hour, rest_minutes: 30)
  Recipe { ..typed, bakes_alone: true }
}

// It covers one of an `oven`'s racks.
pub const rack_pan = Pan { width: 60, depth: 40 }

// It fills a rack until the meal, so an oven with one rack has room for just one.
pub fn whole_rack(name: Str, temperature: Int = 180, minutes: Int = 60) -> Recipe {
  recipe(name, [(temperature, minutes)], pan: rack_pan, keeps: :barely)
}
