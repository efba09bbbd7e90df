// A steward changes a meal's date or times, and is asked first if that would set a dish back.
import calls { Edit, Seen }
import tasks
import test_tabs { BrowserTab, css }
import server/scenarios { wait }
import /share/dish { Recipe }
import ../dishes
import ../helpers/entries { recipe, roast, supper }
import ../helpers/requests {
  agree_to_details, baking, bring, change_details, change_dish, dish_named, shown, steps_shown,
  wait_until,
}
import ../helpers/suppers {
  Supper, cake_and_joint, only_roast, replace_range, roast_and_pie, supper_of,
}
import ../main { play }
import ../meals

with scenarios, test_tabs

fn save(meal: Supper, field: Str, typed: Str) -> BrowserTab {
  tab = meal.steward.open_tab("/meals/{meal.id}/kitchen")
  tab.click("Change the details")
  tab.type(field, typed)
  tab.click("Save")
  tab
}

fn is_asked(tab: BrowserTab, words: Str) -> Bool {
  tab.is_visible("Save anyway") and tab.is_visible(words)
}

const switch_off = "The day would start again, so switch the ovens off if you save this."
const no_way_back = "Changing the times back may not undo it."
const asked_again = "Things have changed since you were asked, so nothing was saved."

test "a new date on the day is only saved once the steward agrees that Roast is raw" {
  play(() => {
    meal = only_roast("16:50:00")
    Supper { id, steward, ann, .. } = meal
    (before, tab) = (shown(ann, id), save(meal, "Date", "2027-03-07"))
    expect shown(ann, id) == before
    expect is_asked(tab, "Roast would count as raw. {switch_off} {no_way_back}")
    tab.click("Keep editing")
    expect change_details(steward, id, supper(date: "2027-03-07")) fails e and e.kind is :invalid
    expect shown(ann, id) == before and steps_shown(ann, id).has("17:30 out Roast")

    tab.click("Save")
    tab.click("Save anyway")
    expect shown(ann, id).details == supper(date: "2027-03-07") and tab.count(css("dialog")) == 0
    expect steps_shown(ann, id)[1] == "16:30 in Roast"
  })
}

test "a later opening names the dishes that it would leave out, and asks again if there are more" {
  play(() => {
    meal = supper_of(roast(), recipe("Pie", [(180, 20)]))
    Supper { id, ann, bo, .. } = meal
    expect save(meal, "Kitchen opens", "15:00").count(css("dialog")) == 0
    tab = save(meal, "Kitchen opens", "17:00")
    expect shown(ann, id).details == supper(opens: "15:00")
    expect is_asked(tab, "Roast would be left out of the plan. {no_way_back}")

    _ = bring(bo, id, recipe("Ham", [(180, 90)]))
    before = shown(ann, id)
    tab.click("Save anyway")
    expect shown(ann, id) == before and baking(ann, id).size == 3
    expect is_asked(tab, "{asked_again} Roast and Ham would be left out of the plan. {no_way_back}")
    tab.click("Save anyway")
    expect baking(ann, id) == [("Pie", 180, -20, 0)] and steps_shown(ann, id).has("17:40 in Pie")
  })
}

test "a dish that a later opening left out gets its place back, unasked, with the earlier one" {
  play(() => {
    meal = supper_of(Recipe { ..roast(), keeps: :half_an_hour }, recipe("Pie", [(180, 20)]))
    Supper { id, steward, ann, .. } = meal
    expect agree_to_details(steward, id, supper(opens: "17:00")) == ["Roast out"]
    expect ann.open_tab("/meals/{id}").texts(css(".left-out b, .left-out p"))
      == ["Roast, from ann", "The kitchen would have to open 45 min earlier."]
    expect save(meal, "Kitchen opens", "14:00").count(css("dialog")) == 0
    expect steps_shown(ann, id)[1] == "16:30 in Roast"
  })
}

test "a meal whose time has passed can't just be given another name" {
  play(() => {
    meal = only_roast("18:05:00")
    (before, tab) = (shown(meal.ann, meal.id), save(meal, "Meal", "Late supper"))
    expect tab.is_visible("That serving time has already passed.")
    expect shown(meal.ann, meal.id) == before
  })
}

test "starting again asks once a step was due, and names a dish once it has gone in" {
  (clock, told) = each(
    ("16:14:59", List<Text>()),
    ("16:15:01", ["ovens off"]),
    ("16:30:01", ["Roast raw", "ovens off"]),
    ("18:30:00", ["Roast raw", "Pie raw", "ovens off"]),
  )

  play(() => {
    Supper { id, steward, .. } = roast_and_pie(clock)
    if told.is_empty() {
      change_details(steward, id, supper(date: "2027-03-07"))
    } else {
      expect agree_to_details(steward, id, supper(date: "2027-03-07")) == told
    }
  })
}

test "a dish that was in an oven that's been removed is named too" {
  clock = each("16:30:00", "16:45:00")
  play(() => {
    meal = cake_and_joint(clock)
    replace_range(meal)
    expect agree_to_details(meal.steward, meal.id, supper(date: "2027-03-07"))
      == ["Cake raw", "ovens off"]
  })
}

test "a dish that would be both raw and too late is named as both" {
  play(() => {
    Supper { id, steward, .. } = roast_and_pie("16:50:00")
    expect agree_to_details(steward, id, supper(opens: "16:50"))
      == ["Roast raw", "Roast out", "ovens off"]
  })
}

type Meanwhile = preheats | goes_in | is_renamed | is_withdrawn

test "an agreement only stands if no more would come of it than the steward was told" {
  what = each(Meanwhile.all)
  play(() => {
    Supper { id, steward, ann, .. } =
      roast_and_pie(if what is :goes_in { "16:20:00" } else { "16:00:00" })
    change = Edit.of(supper(), supper(opens: "17:00"))
    told = steward.send(Server.meals.setback(id, change))
    match what {
      :preheats => wait_until("16:16:00")
      :goes_in => wait_until("16:31:00")
      :is_renamed => change_dish(ann, id, "Roast", recipe("Ham", [(180, 90)]))
      :is_withdrawn => {
        ann.send(Server.dishes.withdraw(id, dish_named(ann, id, "Roast").id, Seen.of(roast())))
      }
    }

    status = steward.post_call(Server.meals.update(id, change, agreed: told)).status()
    expect (status, shown(ann, id).details)
      == if what is :is_withdrawn { (200, supper(opens: "17:00")) } else { (400, supper()) }
  })
}

test "a steward isn't asked if the dish at risk is withdrawn just after the change is refused" {
  play(() => {
    Supper { id, steward, ann, .. } = roast_and_pie("12:00:00")
    tab = steward.open_tab("/meals/{id}/kitchen")
    tab.click("Change the details")
    tab.type("Kitchen opens", "17:00")
    tab.set_network(:late_reply(10s))
    tab.click("Save")
    wait(2s)
    ann.send(Server.dishes.withdraw(id, dish_named(ann, id, "Roast").id, Seen.of(roast())))
    expect shown(ann, id).details == supper()
    tab.set_network(:ok)
    wait(1m)
    expect shown(ann, id).details == supper(opens: "17:00") and tab.count(css("dialog")) == 0
  })
}

test "a dish that's added as the opening is moved never loses a place that it was given" {
  play(() => {
    simulate(only: [], () => {
      Supper { id, steward, bo, .. } = roast_and_pie("12:00:00")
      change = Edit.of(supper(), supper(opens: "17:00"))
      (told, revision) = (steward.send(Server.meals.setback(id, change)), shown(bo, id).revision)
      statuses = tasks.map_index(2, i => {
        if i == 0 {
          return steward.post_call(Server.meals.update(id, change, agreed: told)).status()
        }

        bo.post_call(Server.dishes.add(id, recipe("Ham", [(180, 90)]))).status()
      })

      // Ham's id is the revision that added it.
      was_first = dish_named(bo, id, "Ham").id == revision + 1
      expect statuses == [if was_first { 400 } else { 200 }, 200]
      expect baking(bo, id).size == if was_first { 3 } else { 1 }
    })
  })
}

test "the question fits a phone, however long a dish's name is" {
  play(() => {
    meal = supper_of(recipe("W".repeat(60), [(180, 90)]), roast())
    tab = save(meal, "Kitchen opens", "17:00")
    tab.resize(360, 700)
    expect not tab.overflows_horizontally(css("dialog", showing: "Save anyway"))
  })
}
