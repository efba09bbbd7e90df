// Dishes that are left out of a fixed plan, once a delay has made room for them.
import test_tabs { css }
import server/scenarios
import ../delays { late_meal, put_back }
import ../helpers { Supper, baking, bring, fix_plan, recipe, reopen_plan, steps_shown }
import ../main { play }
import ./gone_in { roast_and_pie, supper_of }

with scenarios, test_tabs

const would_fit = "Reopening the plan would give it a place."

test "a dish that a delay made time for is told to reopen the plan, and then gets a place" {
  play(() => {
    Supper { id, steward, ann, .. } =
      supper_of(recipe("Turkey", [(180, 240)]), recipe("Pie", [(180, 20)]))
    fix_plan(steward, id)
    _ = put_back(steward, id, late_meal("19:00"))
    tab = steward.open_tab("/meals/{id}")
    told = tab.texts(css(".left-out b, .left-out p"))
    tab.click("Reopen the plan")
    tab.click("Reopen it")
    expect steps_shown(ann, id) == [
      "14:45 preheat 180", "15:00 in Turkey", "18:40 in Pie", "19:00 out Pie", "19:00 out Turkey",
      "19:00 off",
    ]
    expect told == ["Turkey, from ann", "The plan was fixed without it.", would_fit]
  })
}

test "so does one that was too late on the day, and the dish that's gone in stays" {
  play(() => {
    Supper { id, steward, ann, .. } = roast_and_pie("17:35:00")
    _ = bring(ann, id, recipe("Crumble", [(180, 40)]))
    fix_plan(steward, id)
    _ = put_back(steward, id, late_meal("18:30"))
    reopen_plan(steward, id)
    expect baking(ann, id)
      == [("Roast", 180, -120, -60), ("Pie", 180, -20, 0), ("Crumble", 180, -40, 0)]
  })
}
