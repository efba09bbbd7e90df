// Dishes that are left out of a fixed plan, once a delay has made room for them.
import calls { Seen }
import random
import test_tabs { css }
import server/scenarios { TestClient, wait }
import /share/dish { Dish, Pan }
import /share/kitchen { Kitchen }
import ../account { signed_in }
import ../dishes
import ../fixing
import ../helpers/entries { rack_pan, recipe, supper }
import ../helpers/requests {
  add_supper, baking, bring, change_details, clock_of, fix_plan, late_meal, put_back, reopen_plan,
  shown, steps_shown, wait_until,
}
import ../helpers/suppers { Supper, roast_and_pie, supper_of }
import ../main { play }
import ../meal_view { MealView }
import ../planner/placing
import ../planner/samples { before_opening, drawn_recipe }

with scenarios, test_tabs

const would_fit = "Reopening the plan would give it a place."
const no_room = "No room was found at its temperatures, close enough to the meal."

test "a dish that a delay made time for is told to reopen the plan, and then gets a place" {
  play(() => {
    Supper { id, steward, ann, .. } =
      supper_of(recipe("Turkey", [(180, 240)]), recipe("Pie", [(180, 20)]))
    fix_plan(steward, id)
    _ = put_back(steward, id, late_meal("19:00"))
    tab = steward.open_tab("/meals/{id}")
    told = tab.texts(css(".left-out b, .left-out p"))
    tab.click("Reopen the plan")
    tab.click("Reopen it")
    expect steps_shown(ann, id) == [
      "14:45 preheat 180", "15:00 in Turkey", "18:40 in Pie", "19:00 out Pie", "19:00 out Turkey",
      "19:00 off",
    ]
    expect told == ["Turkey, from ann", "The plan was fixed without it.", would_fit]
  })
}

test "so does one that was too late on the day, and the dish that's gone in stays" {
  play(() => {
    Supper { id, steward, ann, .. } = roast_and_pie("17:35:00")
    _ = bring(ann, id, recipe("Crumble", [(180, 40)]))
    fix_plan(steward, id)
    _ = put_back(steward, id, late_meal("18:30"))
    reopen_plan(steward, id)
    expect baking(ann, id)
      == [("Roast", 180, -120, -60), ("Pie", 180, -20, 0), ("Crumble", 180, -40, 0)]
  })
}

test "of two dishes that want the same room, just the first is told, even if others have to move" {
  play(() => {
    Supper { id, steward, ann, bo } = supper_of(
      recipe("Pie", [(200, 20), (180, 30)], pan: rack_pan),
      recipe("Turkey", [(180, 240)], pan: rack_pan),
    )
    _ = bring(ann, id, recipe("Goose", [(200, 240)], pan: rack_pan))
    fix_plan(steward, id)
    tab = bo.open_tab("/meals/{id}/timetable")
    expect tab.count(css(".advice")) == 0
    _ = put_back(steward, id, late_meal("19:00"))
    wait(15s)
    expect tab.texts(css(".left-out p")) == ["The plan was fixed without it.", would_fit, no_room]
    tab.click("Dishes")
    expect tab.texts(css(".outcome small"))
      == [no_room, "Range, rack 2", "The plan was fixed without it."]
    reopen_plan(steward, id)
    expect baking(ann, id) == [("Pie", 180, -30, 0), ("Turkey", 180, -240, 0)]
  })
}

test "the advice goes once it's too late, and reopening then moves nothing" {
  play(() => {
    Supper { id, steward, ann, .. } =
      supper_of(recipe("Turkey", [(180, 240)]), recipe("Pie", [(180, 20)]))
    fix_plan(steward, id)
    _ = put_back(steward, id, late_meal("19:00"))
    wait_until("14:44:00")
    tab = ann.open_tab("/meals/{id}")
    expect tab.texts(css(".advice")) == [would_fit]
    wait_until("14:45:10")
    expect tab.count(css(".advice")) == 0
    expect_as_advised(steward, id)
  })
}

// The dishes that are left out, though they could bake without moving another. `best_fit` is proved
// to miss no such gap.
fn with_gaps(meal: MealView) -> List<Int> {
  hours_ms = meal.details.serves.ms_since_midnight() - meal.details.opens.ms_since_midnight()
  ovens = Map.of(meal.ovens, it => (it.id, it.oven))
  kitchen = Kitchen { minutes_open: hours_ms / 60_000, ovens }
  plan =
    Map.of(meal.dishes.filter_map(it => it.outcome.bake().map(bake => (it.id, bake))), it => it)
  meal.dishes.filter(it => not plan.has(it.id)).filter_map(it => {
    dish = Dish { cook_id: "", recipe: it.recipe }
    placing.best_fit(kitchen, before_opening(), dish, plan).map(_ => it.id)
  })
}

// Reopens the plan. Just the dishes that were told so get places, and if none does, no step moves.
fn expect_as_advised(steward: TestClient, id: Str) {
  (before, advised) = (shown(steward, id), steward.send(Server.fixing.placed_by_reopening(id)))
  reopen_plan(steward, id)
  after = shown(steward, id)
  expect after.dishes.map(it => it.outcome is :baked(_))
    == before.dishes.map(it => it.outcome is :baked(_) or advised.has(it.id))
  if advised.is_empty() {
    expect after.steps == before.steps
    expect after.dishes.map(it => it.outcome) == before.dishes.map(it => it.outcome)
  }
}

test "whatever is done to a meal, an open plan has no gap for a dish that it leaves out" {
  set_time_limit(2m)
  var dice = random.new(each(0..8))
  play(() => {
    steward = signed_in("admin")
    id = add_supper(steward, racks: 1)
    change_details(steward, id, supper(opens: "17:00"))
    _ = bring(steward, id, recipe("Rolls", [(180, 15)]))
    for _ in 0..16 {
      was = shown(steward, id)
      match dice.below(6) {
        0 if was.dishes.size > 1 => {
          gone = was.dishes[1 + dice.below(was.dishes.size - 1)]
          steward.send(Server.dishes.withdraw(id, gone.id, Seen.of(gone.recipe)))
        }
        1 | 2 => {
          fix_plan(steward, id)
          later = was.serves_at + 1m * dice.below(25)
          if later > was.serves_at { _ = put_back(steward, id, late_meal(clock_of(later))) }
          expect_as_advised(steward, id)
        }
        else => if was.dishes.size < 12 { _ = bring(steward, id, drawn_recipe(edit dice)) }
      }

      expect with_gaps(shown(steward, id)).is_empty()
    }
  })
}
