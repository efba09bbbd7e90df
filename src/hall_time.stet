// Between moments and what the hall's clock shows, by the server's rules for its time zone.
import calls
import time
import tzdata
import zone { LocalTime, Zone }
import ../share/hall_clock { HallClock, UtcOffset }
import ./meal { Setup }

// What the hall's clock shows at that moment, as in 16:30.
pub fn written(setup: Setup, moment: Moment) -> Text {
  shown = saved_zone(setup).to_local(moment).time
  "{shown.hour.zero_pad(2)}:{shown.minute.zero_pad(2)}"
}

// This runs from a week before the meal, which is longer than any dish can wait, to the next day.
pub fn clock_for(setup: Setup) -> HallClock {
  hall = saved_zone(setup)
  var offsets = List<UtcOffset>(), next = some(setup.serves_at - 7 * 24h)
  while next is some(since) and since <= setup.serves_at + 25h {
    offsets.push(UtcOffset { since, seconds: hall.offset_at(since).seconds })
    next = hall.next_change(since)
  }

  HallClock { offsets }
}

// When the hall's clock shows that time, on the day of the meal. `field` is where it was typed.
pub fn on_the_day(setup: Setup, clock: time.TimeOfDay, field: Str) -> Moment {
  hall = saved_zone(setup)
  moment_of(hall, hall.to_local(setup.serves_at).date, clock, field)
}

pub fn is_on_the_day(setup: Setup, moment: Moment) -> Bool {
  hall = saved_zone(setup)
  hall.to_local(moment).date == hall.to_local(setup.serves_at).date
}

pub fn saved_zone(setup: Setup) -> Zone {
  tzdata.load(setup.zone) else panic("a meal is only saved with a zone that's known")
}

pub fn named_zone(name: Str) -> Zone {
  tzdata.load(name) else fail calls.invalid("Your device's time zone isn't one that we know.")
}

// A time that comes twice is the first of the two. `field` is where it was typed.
pub fn moment_of(hall: Zone, date: time.Date, clock: time.TimeOfDay, field: Str) -> Moment {
  whole_minute = time.TimeOfDay { ..clock, second: 0, ms: 0 }
  match hall.to_moment(LocalTime { date, time: whole_minute }) {
    :unique(moment) | :ambiguous(moment, _) => moment
    :skipped(_, _) => fail calls.invalid("The clocks skip that time on that day.", field: field)
  }
}
