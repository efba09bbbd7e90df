// What the scenes share. A scene starts on Monday 2027-03-01, just after 09:00 UTC.
import time
import server/scenarios { TestClient }
import ./details { Details }
import ./meals

// The kitchen opens at 14:00 for a meal at 18:00.
pub fn supper(date: Str = "2027-03-06", opens: Str = "14:00", serves: Str = "18:00") -> Details {
  Details {
    title: "Spring supper",
    date: time.Date.parse(date) else panic("that's not a date"),
    opens: time.TimeOfDay.parse(opens) else panic("that's not a time"),
    serves: time.TimeOfDay.parse(serves) else panic("that's not a time"),
  }
}

pub fn add_meal(steward: TestClient, date: Str = "2027-03-06") -> Text {
  steward.send(Server.meals.add("UTC", :metric, supper(date: date)))
}
