// Calls to the server, as the page would make them, and short ways to read what it then shows. A
// scene starts on Monday 2027-03-01, just after 09:00 UTC.
import calls { Edit, Seen }
import time
import server/scenarios { TestClient, wait }
import /share/dish { Recipe }
import /share/refusal_terms { needs_agreement }
import ../delays { Delay, Effect }
import ../details { Details }
import ../dishes
import ../fixing
import ../meal_view { ListedDish, ListedOven, MealView }
import ../meals
import ../ovens
import ../ticks { StepId }
import ./entries { oven, supper }

pub fn add_meal(steward: TestClient, date: Str = "2027-03-06") -> Text {
  steward.send(Server.meals.add("UTC", :metric, false, supper(date: date)))
}

// Adds a meal that has one oven.
pub fn add_supper(steward: TestClient, racks: Int = 2) -> Text {
  id = add_meal(steward)
  steward.send(Server.ovens.add(id, oven(racks: racks)))
  id
}

pub fn shown(client: TestClient, id: Str) -> MealView { client.send(Server.meal_view.of(id)) }

// The name of each dish that has a place, with its temperature and when it goes in and comes out.
pub fn baking(client: TestClient, meal_id: Str) -> List<(Text, Int, Int, Int)> {
  shown(client, meal_id).dishes.filter_map(it => {
    it.outcome.bake().map(bake => (it.recipe.name, bake.temperature, bake.goes_in, bake.comes_out))
  })
}

// The timetable, as in "16:15 preheat 180" and "16:30 in Roast by ann".
pub fn steps_shown(client: TestClient, meal_id: Str) -> List<Text> {
  steps_in_words(shown(client, meal_id))
}

pub fn ticked_steps(client: TestClient, meal_id: Str) -> List<Text> {
  steps_shown(client, meal_id).filter(it => it.contains(" by "))
}

fn steps_in_words(meal: MealView) -> List<Text> {
  names = Map.of(meal.dishes, it => (it.id, it.recipe.name))
  meal.steps.map(it => {
    chore: Text = match it.step.chore {
      :preheat(heat) => "preheat {heat}"
      :turn_to(heat) => "turn {heat}"
      :switch_off => "off"
      :put_in(id) => "in {names[id]}"
      :take_out(id) => "out {names[id]}"
    }

    ticked: Text = if it.done_by is some(name) { " by {name}" } else { "" }
    "{clock_of(meal.serves_at + 1m * it.step.minute)} {chore}{ticked}"
  })
}

pub fn clock_of(moment: Moment) -> Text { "{moment}"[11..16] }

// The first dish that has this name.
pub fn dish_named(client: TestClient, meal_id: Str, name: Str) -> ListedDish {
  shown(client, meal_id).dishes.first_where(it => it.recipe.name == name)
    else panic("there's no such dish")
}

pub fn first_oven(client: TestClient, meal_id: Str) -> ListedOven {
  shown(client, meal_id).ovens[0]
}

pub fn bring(cook: TestClient, meal_id: Str, dish: Recipe) -> Int {
  cook.send(Server.dishes.add(meal_id, dish))
}

pub fn change_dish(cook: TestClient, meal_id: Str, name: Str, typed: Recipe) {
  dish = dish_named(cook, meal_id, name)
  _ = cook.send(Server.dishes.update(meal_id, dish.id, Edit.of(dish.recipe, typed)))
}

pub fn change_details(steward: TestClient, id: Str, typed: Details) {
  _ = steward.send(Server.meals.update(id, Edit.of(shown(steward, id).details, typed)))
}

// Changes the details, which has to need the steward's agreement, and returns what they were told.
pub fn agree_to_details(steward: TestClient, id: Str, typed: Details) -> List<Text> {
  expect change_details(steward, id, typed) fails e and e.code == needs_agreement
  change = Edit.of(shown(steward, id).details, typed)
  told = steward.send(Server.meals.setback(id, change))
  _ = steward.send(Server.meals.update(id, change, agreed: told))
  lines = told.raw.map(it => Text("{it.name} raw")) + told.left_out.map(it => Text("{it.name} out"))
  if told.starts_again { lines + ["ovens off"] } else { lines }
}

pub fn fix_plan(steward: TestClient, id: Str) {
  steward.send(Server.fixing.fix(id, Seen.of(shown(steward, id).revision)))
}

pub fn reopen_plan(steward: TestClient, id: Str) {
  steward.send(Server.fixing.reopen(id, Seen.of(shown(steward, id).revision)))
}

// `step` is as `steps_shown` writes it, without a name.
pub fn step_id(client: TestClient, meal_id: Str, step: Str) -> StepId {
  meal = shown(client, meal_id)
  position = steps_in_words(meal).find_where(it => it.cut_text(" by ").0 == step)
    else panic("there's no such step")
  StepId { meal_id, revision: meal.revision, position }
}

pub fn tick(client: TestClient, meal_id: Str, step: Str, is_done: Bool = true) {
  client.send(Server.ticks.set(step_id(client, meal_id, step), is_done))
}

pub fn late_meal(clock: Str) -> Delay {
  Delay { dish_id: none, time: time.TimeOfDay.parse(clock) else panic("that's not a time") }
}

// Agrees to the delay, and returns what was shown.
pub fn put_back(steward: TestClient, id: Str, delay: Delay) -> List<Text> {
  seen = steward.send(Server.delays.effect(id, delay))
  steward.send(Server.delays.agree(id, delay, Seen.of(seen)))
  in_words(seen)
}

fn in_words(seen: Effect) -> List<Text> {
  var lines: List<Text> = ["meal {clock_of(seen.serves_at)}"]
  for it in seen.moved {
    lines.push("{it.name} {clock_of(it.goes_in)}-{clock_of(it.comes_out)}")
  }

  for it in seen.over { lines.push("{it.name} {it.minutes_over} over") }
  lines
}

// Waits until a time, such as "16:00:30", on the day of a `supper`.
pub fn wait_until(clock: Str) {
  wait((time.parse("2027-03-06T{clock}Z") else panic("that's not a time")) - Clock.now())
}
