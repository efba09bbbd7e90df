import ../share/kitchen { Kitchen }
import ./details { Details }
import ./helpers/entries { supper }

// Expects the meal to read as it was typed, and the page's clock to agree with the server's from
// three days before it to the end of its day.
fn expect_shown_as_typed(zone_name: Str, date: time.Date) {
  typed = Details { ..supper(opens: "05:00"), date }
  (serves_at, minutes_open) = typed.times(zone_name, date.start_of_day() - 24h)
  kitchen = Kitchen { minutes_open }
  setup = Setup {
    title: typed.title,
    note: "",
    measures: :metric,
    zone: zone_name,
    serves_at,
    kitchen,
  }

  (clock, hall) = (clock_for(setup), saved_zone(setup))
  expect Details(setup) == typed
  expect clock.time_at(serves_at) == typed.serves
  expect clock.time_at(setup.moment_of(-minutes_open)) == typed.opens
  for minute in -72 * 60..6 * 60 by 30 {
    expect clock.time_at(setup.moment_of(minute)) == hall.to_local(setup.moment_of(minute)).time
  }
}

test "in every place, the times that are shown agree with those typed, even as the clocks change" {
  set_time_limit(2m)
  winter = time.Date.parse("2027-01-16") else never
  for name in tzdata.names() {
    expect_shown_as_typed(name, winter)
    hall = named_zone(name)
    var since = winter.start_of_day()
    for _ in 0..2 {
      since = hall.next_change(since) else break
      for days in -1..=1 {
        expect_shown_as_typed(name, hall.to_local(since).date.plus_days(days) else never)
      }
    }
  }
}
