// A meal's details as the steward types them, by the hall's clock. They're saved as moments, so
// that a bake keeps its length on the day that the clocks change.
import calls
import time
import ../share/kitchen { MinutesOpen }
import ./hall_time
import ./meal { Note, Setup, Title }

pub data Details {
  title: Title,
  date: time.Date,
  opens: time.TimeOfDay,
  serves: time.TimeOfDay,
  note: Note = "",
}

pub fn Details.new(setup: Setup) -> Details {
  hall = hall_time.saved_zone(setup)
  serving = hall.to_local(setup.serves_at)
  opening = hall.to_local(setup.serves_at - 1m * setup.kitchen.minutes_open)
  Details {
    title: setup.title,
    date: serving.date,
    opens: opening.time,
    serves: serving.time,
    note: setup.note,
  }
}

// Returns the serving time, and how many minutes before that the kitchen opens.
pub fn Details.times(self, zone_name: Str, now: Moment) -> (Moment, MinutesOpen) {
  hall = hall_time.named_zone(zone_name)
  opens_at = hall_time.moment_of(hall, @date, @opens, "opens")
  serves_at = hall_time.moment_of(hall, @date, @serves, "serves")
  if serves_at <= now {
    fail calls.invalid("That serving time has already passed.", field: "date")
  }

  today = hall.to_local(now).date
  if (@date.year - 5, @date.month, @date.day) > (today.year, today.month, today.day) {
    fail calls.invalid("That's more than five years away. Check the year.", field: "date")
  }

  minutes_open = MinutesOpen.of((serves_at - opens_at).ms() / 60_000)
    else fail calls.invalid("The kitchen has to open before the meal is served.", field: "opens")

  (serves_at, minutes_open)
}
