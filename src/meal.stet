// A meal as it's saved.
import ../share/dish { Dish }
import ../share/kitchen { Kitchen }
import ../share/measures { Measures }

// A form shows the message that follows each `where`.
pub type Title = Text
  where not it.is_blank() and it.char_count() <= 80, "Name the meal, in up to 80 characters."

pub type Note = Text where it.char_count() <= 500, "Keep the note to 500 characters."

// The part of a meal that's the steward's to decide. `zone` is the hall's time zone.
pub data Setup {
  title: Title,
  note: Note,
  measures: Measures,
  zone: Text,
  serves_at: Moment,
  kitchen: Kitchen,
}

// The dishes are in the order that they were added. `last_id` is the latest that was given to a
// dish or an oven, so that no id is used twice.
pub data Meal { setup: Setup, dishes: Map<Int, Dish> = Map(), last_id: Int = 0 }
  where dishes.all((id, _) => id <= last_id)

pub fn Meal.new_id(edit self) -> Int {
  @last_id += 1
  @last_id
}

pub fn Meal.is_served(self, now: Moment) -> Bool { now >= @setup.serves_at }
