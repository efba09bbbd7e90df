// What the scenes share. A scene starts on Monday 2027-03-01, just after 09:00 UTC.
import calls { Edit, Seen }
import time
import server/scenarios { TestClient, wait }
import ../share/dish { Keeps, Pan, Recipe, Setting, would_lose_place }
import ../share/kitchen { Oven }
import ./account { joined, signed_in }
import ./details { Details }
import ./dishes
import ./fixing
import ./meal_view { MealView }
import ./meals
import ./ovens
import ./planner/samples

// The kitchen opens at 14:00 for a meal at 18:00.
pub fn supper(date: Str = "2027-03-06", opens: Str = "14:00", serves: Str = "18:00") -> Details {
  Details {
    title: "Spring supper",
    date: time.Date.parse(date) else panic("that's not a date"),
    opens: time.TimeOfDay.parse(opens) else panic("that's not a time"),
    serves: time.TimeOfDay.parse(serves) else panic("that's not a time"),
  }
}

pub fn add_meal(steward: TestClient, date: Str = "2027-03-06") -> Text {
  steward.send(Server.meals.add("UTC", :metric, false, supper(date: date)))
}

// It takes 15 minutes to preheat, and 10 to change its heat.
pub fn oven(name: Str = "Range", racks: Int = 2) -> Oven {
  Oven { name, racks, width: 60, depth: 40, hottest: 250 }
}

// Adds a meal that has one oven.
pub fn add_supper(steward: TestClient, racks: Int = 2) -> Text {
  id = add_meal(steward)
  steward.send(Server.ovens.add(id, oven(racks: racks)))
  id
}

pub fn shown(client: TestClient, id: Str) -> MealView { client.send(Server.meal_view.of(id)) }

// Each setting is a temperature and its minutes. Two pans of the usual size fill a rack.
pub fn recipe(
  name: Str,
  settings: [(Int, Int)],
  pan: Pan = Pan { width: 30, depth: 40 },
  keeps: Keeps = :half_an_hour,
  rest_minutes: Int = 0,
) -> Recipe {
  listed =
    settings.map(((temperature, minutes)) => Setting { id: temperature, temperature, minutes })
  Recipe { name, pan, settings: listed, keeps, rest_minutes }
}

pub fn pie() -> Recipe { recipe("Pie", [(180, 40), (200, 30)]) }

// The name of each dish that has a place, with its temperature and when it goes in and comes out.
pub fn baking(client: TestClient, meal_id: Str) -> List<(Text, Int, Int, Int)> {
  shown(client, meal_id).dishes.filter_map(it => {
    it.outcome.bake().map(bake => (it.recipe.name, bake.temperature, bake.goes_in, bake.comes_out))
  })
}

// The timetable, as in "16:15 preheat 180" and "16:30 in Roast by ann".
pub fn steps_shown(client: TestClient, meal_id: Str) -> List<Text> {
  meal = shown(client, meal_id)
  names = Map.of(meal.dishes, it => (it.id, it.recipe.name))
  meal.steps.map(it => {
    chore: Text = match it.step.chore {
      :preheat(heat) => "preheat {heat}"
      :turn_to(heat) => "turn {heat}"
      :switch_off => "off"
      :put_in(id) => "in {names[id]}"
      :take_out(id) => "out {names[id]}"
    }

    ticked: Text = if it.done_by is some(name) { " by {name}" } else { "" }
    "{clock_of(meal.serves_at + 1m * it.step.minute)} {chore}{ticked}"
  })
}

pub fn clock_of(moment: Moment) -> Text { "{moment}"[11..16] }

pub fn bring(cook: TestClient, meal_id: Str, dish: Recipe) -> Int {
  cook.send(Server.dishes.add(meal_id, dish))
}

pub fn change_dish(cook: TestClient, meal_id: Str, name: Str, typed: Recipe) {
  dish = shown(cook, meal_id).dishes.first_where(it => it.recipe.name == name)
    else panic("there's no such dish")
  _ = cook.send(Server.dishes.update(meal_id, dish.id, Edit.of(dish.recipe, typed)))
}

pub fn change_details(steward: TestClient, id: Str, typed: Details) {
  _ = steward.send(Server.meals.update(id, Edit.of(shown(steward, id).details, typed)))
}

// Changes the details, which has to need the steward's agreement, and returns what they were told.
pub fn agree_to_details(steward: TestClient, id: Str, typed: Details) -> List<Text> {
  expect change_details(steward, id, typed) fails e and e.code == would_lose_place
  change = Edit.of(shown(steward, id).details, typed)
  told = steward.send(Server.meals.setback(id, change))
  _ = steward.send(Server.meals.update(id, change, agreed: told))
  lines = told.raw.map(it => Text("{it.name} raw")) + told.left_out.map(it => Text("{it.name} out"))
  if told.starts_again { lines + ["ovens off"] } else { lines }
}

pub fn fix_plan(steward: TestClient, id: Str) {
  steward.send(Server.fixing.fix(id, Seen.of(shown(steward, id).revision)))
}

pub fn reopen_plan(steward: TestClient, id: Str) {
  steward.send(Server.fixing.reopen(id, Seen.of(shown(steward, id).revision)))
}

pub data Supper { id: Text, steward: TestClient, ann: TestClient, bo: TestClient }

// A meal whose best plan is plain to see. Ann's cake goes in at 4:20 and comes out at 5:10, since
// it keeps. The dial then goes from 160 to 200, for Bo's roast at 5:20 and Ann's pie at 5:30. Bo's
// pizza needs more heat than the oven has.
pub fn busy_supper() -> Supper {
  (steward, ann, bo) = (signed_in("admin"), joined("ann"), joined("bo"))
  id = add_supper(steward)
  _ = bring(ann, id, recipe("Cake", [(160, 50)], keeps: :two_hours))
  _ = bring(bo, id, recipe("Roast", [(200, 40)], keeps: :barely))
  _ = bring(ann, id, Recipe { ..pie(), keeps: :barely })
  _ = bring(bo, id, recipe("Pizza", [(280, 8)]))
  Supper { id, steward, ann, bo }
}

// A realistic meal to look at. Its last dish doesn't fit.
pub fn busy_feast() -> Supper {
  steward = signed_in("admin")
  cooks = ["Maureen", "Tomasz", "Priya", "Kwame"].map(name => joined(name))
  note = "The side door is open from one. Bring your own oven gloves, and label your pans."
  typed = Details { ..supper(opens: "13:00"), note }
  id = steward.send(Server.meals.add("UTC", :metric, false, typed))
  for it in samples.hall_ovens() { steward.send(Server.ovens.add(id, it)) }
  for i, it in samples.feast() { _ = bring(cooks[i % cooks.size], id, it) }
  _ = bring(cooks[0], id, recipe("Cheese soufflé", [(195, 25)], keeps: :barely))
  Supper { id, steward, ann: cooks[0], bo: cooks[1] }
}

// Waits until a time, such as "16:00:30", on the day of a `supper`.
pub fn wait_until(clock: Str) {
  wait((time.parse("2027-03-06T{clock}Z") else panic("that's not a time")) - Clock.now())
}
