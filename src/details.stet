// A meal's details as the steward types them, by the hall's clock. They're saved as moments, so
// that a bake keeps its length on the day that the clocks change.
import calls
import time
import tzdata
import zone { LocalTime, Zone }
import ../share/hall_clock { HallClock, Offset }
import ../share/kitchen { MinutesOpen }
import ./meal { Note, Setup, Title }

pub data Details {
  title: Title,
  date: time.Date,
  opens: time.TimeOfDay,
  serves: time.TimeOfDay,
  note: Note = "",
}

pub fn Details.new(setup: Setup) -> Details {
  hall = saved_zone(setup)
  serving = hall.to_local(setup.serves_at)
  opening = hall.to_local(setup.serves_at - 1m * setup.kitchen.minutes_open)
  Details {
    title: setup.title,
    date: serving.date,
    opens: opening.time,
    serves: serving.time,
    note: setup.note,
  }
}

// Returns the serving time, and how many minutes before that the kitchen opens.
pub fn Details.times(self, zone_name: Str, now: Moment) -> (Moment, MinutesOpen) {
  hall = hall_zone(zone_name)
  opens_at = moment_of(hall, @date, @opens, "opens")
  serves_at = moment_of(hall, @date, @serves, "serves")
  if serves_at <= now {
    fail calls.invalid("That serving time has already passed.", field: "date")
  }

  today = hall.to_local(now).date
  if (@date.year - 5, @date.month, @date.day) > (today.year, today.month, today.day) {
    fail calls.invalid("That's more than five years away. Check the year.", field: "date")
  }

  minutes_open = MinutesOpen.of((serves_at - opens_at).ms() / 60_000)
    else fail calls.invalid("The kitchen has to open before the meal is served.", field: "opens")

  (serves_at, minutes_open)
}

// What the hall's clock shows at that moment, as in 16:30.
pub fn hall_time(setup: Setup, moment: Moment) -> Text {
  shown = saved_zone(setup).to_local(moment).time
  "{shown.hour.zero_pad(2)}:{shown.minute.zero_pad(2)}"
}

// This runs from a week before the meal, which is longer than any dish can wait, to the next day.
pub fn clock_for(setup: Setup) -> HallClock {
  hall = saved_zone(setup)
  var offsets = List<Offset>(), next = some(setup.serves_at - 7 * 24h)
  while next is some(since) and since <= setup.serves_at + 25h {
    offsets.push(Offset { since, seconds: hall.offset_at(since).seconds })
    next = hall.next_change(since)
  }

  HallClock { offsets }
}

// When the hall's clock shows that time, on the day of the meal. `field` is where it was typed.
pub fn on_the_day(setup: Setup, clock: time.TimeOfDay, field: Str) -> Moment {
  hall = saved_zone(setup)
  moment_of(hall, hall.to_local(setup.serves_at).date, clock, field)
}

pub fn is_on_the_day(setup: Setup, moment: Moment) -> Bool {
  hall = saved_zone(setup)
  hall.to_local(moment).date == hall.to_local(setup.serves_at).date
}

fn saved_zone(setup: Setup) -> Zone {
  tzdata.load(setup.zone) else panic("a meal is only saved with a zone that's known")
}

fn hall_zone(name: Str) -> Zone {
  tzdata.load(name) else fail calls.invalid("Your device's time zone isn't one that we know.")
}

fn moment_of(hall: Zone, date: time.Date, clock: time.TimeOfDay, field: Str) -> Moment {
  whole_minute = time.TimeOfDay { ..clock, second: 0, ms: 0 }
  match hall.to_moment(LocalTime { date, time: whole_minute }) {
    :unique(moment) | :ambiguous(moment, _) => moment
    :skipped(_, _) => fail calls.invalid("The clocks skip that time on that day.", field: field)
  }
}
