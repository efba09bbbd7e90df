import ./helpers/entries { supper }

test "the kitchen is open for an hour less on the day that the clocks go forward" {
  now = time.parse("2027-03-01T09:00:00Z") else never
  (serves_at, minutes_open) =
    supper(date: "2027-03-28", opens: "01:00", serves: "08:00").times("Europe/Berlin", now)
  expect serves_at == time.parse("2027-03-28T06:00:00Z") and minutes_open == 360
}

test "a time that comes twice, when the clocks go back, is the first of the two" {
  now = time.parse("2027-03-01T09:00:00Z") else never
  (_, minutes_open) =
    supper(date: "2027-10-31", opens: "02:30", serves: "08:00").times("Europe/Berlin", now)
  expect minutes_open == 390
}

test "a meal is at most five years ahead" {
  now = time.parse("2027-03-01T09:00:00Z") else never
  expect supper(date: "2032-03-01").times("UTC", now) succeeds
  expect supper(date: "2032-03-02").times("UTC", now) fails e and e.message.contains("five years")
}
