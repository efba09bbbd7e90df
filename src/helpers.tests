// What the scenes share. A scene starts on Monday 2027-03-01, just after 09:00 UTC.
import time
import server/scenarios { TestClient }
import ../share/dish { Keeps, Pan, Recipe, Setting }
import ../share/kitchen { Oven }
import ./details { Details }
import ./dishes
import ./meal_view { MealView }
import ./meals
import ./ovens

// The kitchen opens at 14:00 for a meal at 18:00.
pub fn supper(date: Str = "2027-03-06", opens: Str = "14:00", serves: Str = "18:00") -> Details {
  Details {
    title: "Spring supper",
    date: time.Date.parse(date) else panic("that's not a date"),
    opens: time.TimeOfDay.parse(opens) else panic("that's not a time"),
    serves: time.TimeOfDay.parse(serves) else panic("that's not a time"),
  }
}

pub fn add_meal(steward: TestClient, date: Str = "2027-03-06") -> Text {
  steward.send(Server.meals.add("UTC", :metric, false, supper(date: date)))
}

// It takes 15 minutes to preheat, and 10 to change its heat.
pub fn oven(name: Str = "Range", racks: Int = 2) -> Oven {
  Oven { name, racks, width: 60, depth: 40, hottest: 250 }
}

// Adds a meal that has one oven.
pub fn add_supper(steward: TestClient, racks: Int = 2) -> Text {
  id = add_meal(steward)
  steward.send(Server.ovens.add(id, oven(racks: racks)))
  id
}

pub fn shown(client: TestClient, id: Str) -> MealView { client.send(Server.meal_view.of(id)) }

// Each setting is a temperature and its minutes. Two pans of the usual size fill a rack.
pub fn recipe(
  name: Str,
  settings: [(Int, Int)],
  pan: Pan = Pan { width: 30, depth: 40 },
  keeps: Keeps = :half_an_hour,
  rest_minutes: Int = 0,
) -> Recipe {
  listed =
    settings.map(((temperature, minutes)) => Setting { id: temperature, temperature, minutes })
  Recipe { name, pan, settings: listed, keeps, rest_minutes }
}

pub fn pie() -> Recipe { recipe("Pie", [(180, 40), (200, 30)]) }

// The name of each dish that has a place, with its temperature and when it goes in and comes out.
pub fn baking(client: TestClient, meal_id: Str) -> List<(Text, Int, Int, Int)> {
  shown(client, meal_id).dishes.filter_map(it => {
    it.outcome.bake().map(bake => (it.recipe.name, bake.temperature, bake.goes_in, bake.comes_out))
  })
}

pub fn bring(cook: TestClient, meal_id: Str, dish: Recipe) -> Int {
  cook.send(Server.dishes.add(meal_id, dish))
}
