import ./helpers { supper }

test "the kitchen is open for an hour less on the day that the clocks go forward" {
  now = time.parse("2027-03-01T09:00:00Z") else never
  (serves_at, minutes_open) =
    supper(date: "2027-03-28", opens: "01:00", serves: "08:00").times("Europe/Berlin", now)
  expect serves_at == time.parse("2027-03-28T06:00:00Z") and minutes_open == 360
}
