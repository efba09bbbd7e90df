// A steward changes a meal's date or times, and is asked first if that would set a dish back.
import test_tabs { BrowserTab, css }
import server/scenarios
import ../account { joined, signed_in }
import ../helpers {
  Supper, add_supper, baking, bring, change_details, recipe, shown, steps_shown, supper, wait_until,
}
import ../main { play }
import ./gone_in { only_roast, roast, supper_of }

with scenarios, test_tabs

fn save(meal: Supper, field: Str, typed: Str) -> BrowserTab {
  tab = meal.steward.open_tab("/meals/{meal.id}/kitchen")
  tab.click("Change the details")
  tab.type(field, typed)
  tab.click("Save")
  tab
}

fn is_asked(tab: BrowserTab, words: Str) -> Bool {
  tab.is_visible("Save anyway") and tab.is_visible(words)
}

const switch_off = "This starts the day again, so switch the ovens off."
const no_way_back = "Changing the times back may not undo that."
const asked_again = "Things have changed since you were asked, so nothing was saved."

test "a new date on the day is only saved once the steward agrees that Roast is raw" {
  play(() => {
    meal = only_roast("16:50:00")
    Supper { id, steward, ann, .. } = meal
    (before, tab) = (shown(ann, id), save(meal, "Date", "2027-03-07"))
    expect shown(ann, id) == before
    expect is_asked(tab, "Roast would count as raw. {switch_off}")
    tab.click("Keep editing")
    expect change_details(steward, id, supper(date: "2027-03-07")) fails e and e.kind is :invalid
    expect shown(ann, id) == before and steps_shown(ann, id).has("17:30 out Roast")

    tab.click("Save")
    tab.click("Save anyway")
    expect shown(ann, id).details == supper(date: "2027-03-07") and tab.count(css("dialog")) == 0
    expect steps_shown(ann, id)[1] == "16:30 in Roast"
  })
}

test "a later opening names the dishes that it would leave out, and asks again if there are more" {
  play(() => {
    meal = supper_of(roast(), recipe("Pie", [(180, 20)]))
    Supper { id, ann, bo, .. } = meal
    expect save(meal, "Kitchen opens", "15:00").count(css("dialog")) == 0
    tab = save(meal, "Kitchen opens", "17:00")
    expect shown(ann, id).details == supper(opens: "15:00")
    expect is_asked(tab, "Roast would be left out of the plan. {no_way_back}")

    _ = bring(bo, id, recipe("Ham", [(180, 90)]))
    before = shown(ann, id)
    tab.click("Save anyway")
    expect shown(ann, id) == before and baking(ann, id).size == 3
    expect is_asked(tab, "{asked_again} Roast and Ham would be left out of the plan. {no_way_back}")
    tab.click("Save anyway")
    expect baking(ann, id) == [("Pie", 180, -20, 0)] and steps_shown(ann, id).has("17:40 in Pie")
  })
}
