// Changes to a meal once one of its dishes has gone in.
import calls { Edit }
import test_tabs { css }
import server/scenarios
import /share/dish { Pan, Recipe }
import /share/kitchen { Oven }
import ../account { joined, signed_in }
import ../helpers/entries { oven, recipe, roast, supper }
import ../helpers/requests {
  agree_to_details, baking, change_details, change_dish, fix_plan, reopen_plan, shown, wait_until,
}
import ../helpers/suppers { Supper, cake_and_joint, change_range, roast_and_pie, supper_of }
import ../main { play }
import ../ovens

with scenarios

test "a change that a bake no longer suits is refused, while the dish is in and once it's out" {
  clock = each("16:50:00", "17:35:00")
  play(() => {
    meal = roast_and_pie(clock)
    Supper { id, steward, ann, .. } = meal
    (before, why) = (shown(ann, id), "Roast went in at 16:30")
    for typed in [
      roast(minutes: 20),
      Recipe { ..roast(), rest_minutes: 31 },
      Recipe { ..roast(), rest_minutes: 0, keeps: :barely },
      Recipe { ..roast(), pan: Pan { width: 60, depth: 40 } },
    ] {
      expect change_dish(ann, id, "Roast", typed) fails e and e.message.contains(why)
    }

    expect change_range(meal, Oven { ..oven(), hottest: 170 }) fails e and e.message.contains(why)
    for opens in ["16:16", "16:40", "16:49"] {
      expect change_details(steward, id, supper(opens: opens)) fails e and e.message.contains(why)
    }

    expect shown(ann, id) == before
  })
}

test "a change that a bake still suits is accepted, and its times stay" {
  play(() => {
    meal = roast_and_pie("16:50:00")
    Supper { id, steward, ann, .. } = meal
    before = shown(ann, id)
    change_dish(ann, id, "Roast", Recipe { ..roast(), bakes_alone: true })
    change_dish(ann, id, "Roast", Recipe { ..roast(), keeps: :two_hours })
    change_dish(ann, id, "Roast", Recipe { ..roast(), name: "Beef" })
    change_range(meal, Oven { ..oven(), hottest: 180 })
    change_details(steward, id, supper(opens: "16:15"))
    expect baking(ann, id)[0] == ("Beef", 180, -90, -30) and shown(ann, id).steps == before.steps
    expect shown(ann, id).dishes[0].outcome == before.dishes[0].outcome
  })
}

test "a dish that has yet to go in can still be given another time" {
  play(() => {
    Supper { id, ann, .. } = roast_and_pie("16:00:00")
    change_dish(ann, id, "Roast", roast(minutes: 20))
    expect baking(ann, id)[0] == ("Roast", 180, -50, -30)
  })
}

test "a dish that's in can't ask for the oven to itself, if another is to join it" {
  play(() => {
    Supper { id, ann, .. } = supper_of(roast(), recipe("Beans", [(180, 60)], keeps: :barely))
    wait_until("16:40:00")
    expect change_dish(ann, id, "Roast", Recipe { ..roast(), bakes_alone: true }) fails e
      and e.message.contains("Roast went in at 16:30")
  })
}

test "if an oven is slower to change its heat, the dish that's in stays and the next gives way" {
  play(() => {
    meal = cake_and_joint("16:30:00")
    change_range(meal, Oven { ..oven(), change_minutes: 11 })
    expect baking(meal.ann, meal.id) == [("Cake", 160, -110, -80)]
  })
}

test "an oven can't be made too slow for two dishes that have both gone in" {
  play(() => {
    expect change_range(cake_and_joint("17:00:00"), Oven { ..oven(), change_minutes: 11 }) fails e
      and e.message.contains("went in at")
  })
}

test "each form says which dish has gone in, by the reader's kind of clock" with test_tabs {
  (who, screen, opener, field, typed, button) = each(
    ("ann", "", "Change Roast", "Minutes 1", "20", "Save"),
    ("admin", "/kitchen", "Edit Range", "Hottest (°C)", "170", "Save the oven"),
    ("admin", "/kitchen", "Change the details", "Kitchen opens", "16:40", "Save"),
  )

  play(() => {
    id = roast_and_pie("16:50:00").id
    tab = signed_in(who).open_tab("/meals/{id}{screen}")
    tab.click(opener)
    tab.type(field, typed)
    tab.click(button)
    expect tab.texts(css(".form-error"))
      == ["Roast went in at 4:30 PM, and its bake doesn't suit that change."]
  })
}

test "moving the meal leaves a dish that's in as it is, and takes the others along" {
  is_fixed = each(false, true)
  play(() => {
    Supper { id, steward, ann, .. } = roast_and_pie("12:00:00")
    spot = shown(ann, id).dishes[0].outcome.bake()?.spot
    if is_fixed { fix_plan(steward, id) }
    wait_until("16:50:00")
    if is_fixed { reopen_plan(steward, id) }
    change_details(steward, id, supper(serves: "18:30"))
    if is_fixed { fix_plan(steward, id) }
    expect baking(ann, id) == [("Roast", 180, -120, -60), ("Pie", 180, -20, 0)]
    expect shown(ann, id).dishes[0].outcome.bake()?.spot == spot
  })
}

test "a meal only moves as far as a dish that's in can rest and wait" {
  play(() => {
    Supper { id, steward, ann, .. } = roast_and_pie("16:50:00")
    before = shown(ann, id)
    expect change_details(steward, id, supper(serves: "19:01")) fails e
      and e.message
        == "Roast has gone in, and would wait too long. The meal can be no later than 19:00."
    expect change_details(steward, id, supper(serves: "17:50")) fails e
      and e.message
        == "Roast has gone in, and wouldn't be out and rested. The meal can be no earlier than 18:00."
    expect shown(ann, id) == before

    change_details(steward, id, supper(serves: "19:00"))
    expect baking(ann, id)[0] == ("Roast", 180, -150, -90)
    change_dish(ann, id, "Roast", Recipe { ..roast(), keeps: :two_hours })
    change_details(steward, id, supper(serves: "19:01"))
    expect baking(ann, id)[0] == ("Roast", 180, -151, -91)
  })
}

test "the serving time that's offered suits every dish that has gone in" {
  play(() => {
    Supper { id, steward, .. } = cake_and_joint("17:00:00")
    expect change_details(steward, id, supper(serves: "19:00")) fails e
      and e.message.starts_with("Joint")
      and e.message.contains("18:10")
    change_details(steward, id, supper(serves: "18:10"))
  })
}

test "a time that has passed isn't offered, and the meal can still have a new date" {
  play(() => {
    Supper { id, steward, .. } = roast_and_pie("18:30:00")
    expect change_details(steward, id, supper(serves: "20:00")) fails e
      and e.message.starts_with("Pie has gone in, and could only wait until 18:30. If nobody has")
    _ = agree_to_details(steward, id, supper(date: "2027-03-07"))
    expect baking(steward, id) == [("Roast", 180, -90, -30), ("Pie", 180, -20, 0)]
  })
}

test "moving the opening to the current minute starts every dish again" {
  clock = each("16:50:00", "16:50:50")
  play(() => {
    Supper { id, steward, .. } = roast_and_pie(clock)
    expect agree_to_details(steward, id, supper(opens: "16:50", serves: "19:30"))
      == ["Roast raw", "ovens off"]
    expect baking(steward, id) == [("Roast", 180, -90, -30), ("Pie", 180, -20, 0)]
  })
}

test "bringing the meal forward doesn't put a dish in an oven that has been switched off" {
  play(() => {
    Supper { id, steward, ann, .. } = roast_and_pie("16:50:00")
    change_details(steward, id, supper(serves: "19:00"))
    wait_until("17:45:00")

    // The oven went off at 17:30. It stays off for half an hour, and is then hot at 18:15.
    change_details(steward, id, supper(serves: "18:35"))
    expect baking(ann, id)[1..] == [("Pie", 180, -20, 0)]
    expect agree_to_details(steward, id, supper(serves: "18:34")) == ["Pie out"]
    expect baking(ann, id).size == 1
  })
}

test "each way of starting again says what it does" with test_tabs {
  (who, screen, button) = each(
    ("ann", "", "Withdraw the dish"),
    ("admin", "/dishes", "Set aside Roast"),
    ("admin", "/kitchen", "Change the details"),
  )

  play(() => {
    id = roast_and_pie("16:50:00").id
    tab = signed_in(who).open_tab("/meals/{id}{screen}")
    if who == "ann" { tab.click("Change Roast") }
    tab.click(button)
    expect tab.has_text(css("dialog"), "counts as raw")
  })
}
