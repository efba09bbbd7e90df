// What the hall's clock shows in the days around a meal. The server sends this, so that the page
// shows times by the same rules that the typed ones were read by.
import time

// From this moment on, the clock is that many seconds ahead of UTC.
pub data UtcOffset { since: Moment, seconds: Int }

// The offsets are in order.
pub data HallClock { offsets: List<UtcOffset> }

pub fn HallClock.time_at(self, moment: Moment) -> time.TimeOfDay {
  offset = @offsets.last_where(it => it.since <= moment)
    else panic("all of a meal's times are in the week before it, or on its day")
  time.time_of_day(moment + 1s * offset.seconds)
}
