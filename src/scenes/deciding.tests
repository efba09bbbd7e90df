// Each button that decides something is pressed on a slow network, and what it's about changes
// before the request arrives. Add a row here for a new one. A delay, which is asked for in two
// steps, has its test in running_late.tests. Bringing a dish again, which takes two meals, has its
// tests in bringing_again.tests.
import calls { Edit }
import test_tabs
import server/scenarios { wait }
import /share/dish { Recipe }
import ../account { signed_in }
import ../dishes
import ../helpers/entries { oven }
import ../helpers/requests { fix_plan, shown }
import ../helpers/suppers { Supper, busy_supper }
import ../main { play }
import ../meal_view
import ../ovens

with scenarios, test_tabs

// Ann presses the first, and a steward the rest.
table Decision | screen: Str | button: Str         | answer: Str {
  withdraw     | "/dishes"   | "Withdraw the dish" | "Withdraw"
  set_aside    | "/dishes"   | "Set aside Cake"    | "Set it aside"
  bring_back   | "/dishes"   | "Bring back Cake"   | ""
  fix          | ""          | "Fix the plan"      | "Fix it"
  reopen       | ""          | "Reopen the plan"   | "Reopen it"
  remove_oven  | "/kitchen"  | "Remove Range"      | "Remove"
  delete       | "/kitchen"  | "Delete the meal"   | "Delete"
}

fn press(meal: Supper, decision: Decision, is_slow: Bool) {
  who = if decision is :withdraw { "ann" } else { "admin" }
  tab = signed_in(who).open_tab("/meals/{meal.id}{decision.screen}")
  if decision is :withdraw { tab.click("Change Cake") }
  if is_slow { tab.set_network(:late_request(10s)) }
  tab.click(decision.button)
  if not decision.answer.is_empty() { tab.click(decision.answer) }
}

// Changes the cake and the oven, and leaves the plan fixed if it was.
fn change_everything(meal: Supper) {
  was = shown(meal.ann, meal.id)
  if was.is_fixed { press(meal, :reopen, false) }
  (cake, range) = (was.dishes[0], was.ovens[0])
  longer = Edit.of(cake.recipe, Recipe { ..cake.recipe, rest_minutes: 5 })
  _ = meal.ann.send(Server.dishes.update(meal.id, cake.id, longer))
  _ = meal.steward.send(Server.ovens.update(meal.id, range.id, Edit.of(range.oven, oven(racks: 3))))
  if was.is_fixed { fix_plan(meal.steward, meal.id) }
}

test "a decision that arrives late is carried out, unless what it's about has changed" {
  set_time_limit(2m)
  (decision, is_changed) = (each(Decision.all), each(true, false))
  play(() => {
    meal = busy_supper()
    if decision is :reopen { fix_plan(meal.steward, meal.id) }
    if decision is :bring_back { press(meal, :set_aside, false) }
    press(meal, decision, true)
    if is_changed { change_everything(meal) }
    asking = Server.meal_view.of(meal.id)
    before = meal.bo.post_call(asking).body
    wait(1m)
    expect (meal.bo.post_call(asking).body == before) == is_changed
  })
}
