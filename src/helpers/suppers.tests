// Meals that are ready for a scene to begin with. One that takes a `clock` waits until that time.
import calls { Edit, Seen }
import server/scenarios { TestClient }
import /share/dish { Recipe }
import /share/kitchen { Oven }
import ../account { joined, signed_in }
import ../delays { Delay }
import ../details { Details }
import ../meals
import ../ovens
import ../planner/samples
import ./entries { cake, oven, pie, recipe, roast, supper }
import ./requests {
  add_supper, baking, bring, dish_named, first_oven, fix_plan, late_meal, wait_until,
}

pub data Supper { id: Text, steward: TestClient, ann: TestClient, bo: TestClient }

// Ann brings a dish, and then Bo may.
pub fn supper_of(anns: Recipe, bos: Recipe?, racks: Int = 2) -> Supper {
  (steward, ann, bo) = (signed_in("admin"), joined("ann"), joined("bo"))
  id = add_supper(steward, racks: racks)
  _ = bring(ann, id, anns)
  if bos is some(dish) { _ = bring(bo, id, dish) }
  Supper { id, steward, ann, bo }
}

// Ann's roast is in from 16:30 to 17:30.
pub fn only_roast(clock: Str) -> Supper {
  made = supper_of(Recipe { ..roast(), keeps: :half_an_hour }, none)
  wait_until(clock)
  made
}

// Ann's roast is in from 16:30 to 17:30, and Bo's pie from 17:40 to 18:00.
pub fn roast_and_pie(clock: Str) -> Supper {
  made = supper_of(roast(), recipe("Pie", [(180, 20)]))
  expect baking(made.ann, made.id) == [("Roast", 180, -90, -30), ("Pie", 180, -20, 0)]
  wait_until(clock)
  made
}

// Ann's cake is in from 16:10 to 16:40, and Bo's joint from 16:50 to 18:00.
pub fn cake_and_joint(clock: Str) -> Supper {
  made = supper_of(cake(), recipe("Joint", [(200, 70)], keeps: :barely))
  expect baking(made.ann, made.id) == [("Cake", 160, -110, -80), ("Joint", 200, -70, 0)]
  wait_until(clock)
  made
}

// A meal whose best plan is plain to see. Ann's cake goes in at 4:20 and comes out at 5:10, since
// it keeps. The dial then goes from 160 to 200, for Bo's roast at 5:20 and Ann's pie at 5:30. Bo's
// pizza needs more heat than the oven has.
pub fn busy_supper() -> Supper {
  made = supper_of(
    recipe("Cake", [(160, 50)], keeps: :two_hours),
    recipe("Roast", [(200, 40)], keeps: :barely),
  )
  _ = bring(made.ann, made.id, Recipe { ..pie(), keeps: :barely })
  _ = bring(made.bo, made.id, recipe("Pizza", [(280, 8)]))
  made
}

// A realistic meal to look at. Its last dish doesn't fit.
pub fn busy_feast() -> Supper {
  steward = signed_in("admin")
  cooks = ["Maureen", "Tomasz", "Priya", "Kwame"].map(name => joined(name))
  note = "The side door is open from one. Bring your own oven gloves, and label your pans."
  typed = Details { ..supper(opens: "13:00"), note }
  id = steward.send(Server.meals.add("UTC", :metric, false, typed))
  for it in samples.hall_ovens() { steward.send(Server.ovens.add(id, it)) }
  for i, it in samples.feast() { _ = bring(cooks[i % cooks.size], id, it) }
  _ = bring(cooks[0], id, recipe("Cheese soufflé", [(195, 25)], keeps: :barely))
  Supper { id, steward, ann: cooks[0], bo: cooks[1] }
}

pub fn fixed_at(meal: Supper, clock: Str) -> Supper {
  fix_plan(meal.steward, meal.id)
  wait_until(clock)
  meal
}

pub fn roast_at(clock: Str) -> Supper { fixed_at(roast_and_pie("12:00:00"), clock) }

pub fn change_range(meal: Supper, changed: Oven) {
  range = first_oven(meal.steward, meal.id)
  _ = meal.steward.send(Server.ovens.update(meal.id, range.id, Edit.of(range.oven, changed)))
}

pub fn replace_range(meal: Supper) {
  range = first_oven(meal.steward, meal.id)
  meal.steward.send(Server.ovens.add(meal.id, oven(name: "Spare")))
  meal.steward.send(Server.ovens.remove(meal.id, range.id, Seen.of(range.oven)))
}

pub fn late_dish(meal: Supper, name: Str, clock: Str) -> Delay {
  Delay { ..late_meal(clock), dish_id: dish_named(meal.steward, meal.id, name).id }
}
