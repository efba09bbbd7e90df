// Changes to an open plan, once an oven has been switched on.
import calls { Seen }
import server/scenarios { kill, start }
import /share/dish { Recipe }
import /share/kitchen { Oven }
import ../dishes
import ../helpers/entries { cake, oven, roast, supper }
import ../helpers/requests {
  agree_to_details, change_details, change_dish, shown, steps_shown, wait_until,
}
import ../helpers/suppers { Supper, cake_and_joint, change_range, roast_and_pie }
import ../main { play }

with scenarios

fn set_cake_aside(meal: Supper) {
  id = shown(meal.ann, meal.id).dishes[0].id
  meal.steward.send(Server.dishes.set_aside(meal.id, id, Seen.of(cake())))
}

test "the dial steps that were due outlast their dishes, and an idle oven is switched off" {
  play(() => {
    meal = cake_and_joint("16:37:30")
    Supper { id, bo, .. } = meal
    set_cake_aside(meal)
    expect steps_shown(bo, id)
      == ["15:55 preheat 160", "16:38 turn 200", "16:50 in Joint", "18:00 out Joint", "18:00 off"]

    wait_until("16:45:10")
    joint = shown(bo, id).dishes[1]
    bo.send(Server.dishes.withdraw(id, joint.id, Seen.of(joint.recipe)))
    kill()
    start([])
    expect steps_shown(bo, id) == ["15:55 preheat 160", "16:38 turn 200", "16:46 off"]
  })
}

test "an oven that's preheating for nothing goes off, or gets hot and is then turned" {
  (clock, next) = each(
    ("16:04:30", ["16:05 off", "16:35 preheat 200"][..]),
    ("16:05:30", ["16:10 turn 200", "16:50 in Joint"][..]),
  )

  play(() => {
    meal = cake_and_joint(clock)
    set_cake_aside(meal)
    steps = steps_shown(meal.bo, meal.id)
    expect steps[0] == "15:55 preheat 160" and steps[1] == next[0] and steps[2] == next[1]
  })
}

test "a dish that's changed while its oven preheats can use that heat" {
  play(() => {
    Supper { id, ann, .. } = roast_and_pie("16:29:00")
    change_dish(ann, id, "Roast", roast(minutes: 55))
    expect steps_shown(ann, id)[..2] == ["16:15 preheat 180", "16:35 in Roast"]
  })
}

test "changing an oven leaves the step that switched it on, and no dish goes in before it's hot" {
  (clock, changed, next) = each(
    ("16:50:00", Oven { ..oven(), preheat_minutes: 25 }, "16:30 in Roast"),
    ("16:19:30", Oven { ..oven(), preheat_minutes: 5 }, "16:30 in Roast"),
    ("16:19:30", Oven { ..oven(), preheat_minutes: 16 }, "16:20 off"),
    ("16:19:30", Oven { ..oven(), hottest: 170 }, "16:20 off"),
  )

  play(() => {
    meal = roast_and_pie(clock)
    change_range(meal, changed)
    steps = steps_shown(meal.ann, meal.id)
    expect steps[0] == "16:15 preheat 180" and steps[1] == next
  })
}

test "moving the meal leaves the step that switched an oven on" {
  play(() => {
    Supper { id, steward, .. } = roast_and_pie("16:20:00")
    change_details(steward, id, supper(serves: "18:10"))
    expect steps_shown(steward, id)[..2] == ["16:15 preheat 180", "16:40 in Roast"]
  })
}

test "the opening only moves past a dial step that was due by starting again" {
  play(() => {
    Supper { id, steward, .. } = roast_and_pie("16:20:00")
    expect change_details(steward, id, supper(opens: "16:16", serves: "18:30")) fails e
      and e.message.starts_with("Range was switched on at 16:15")
    expect agree_to_details(steward, id, supper(opens: "16:20", serves: "18:30")) == ["ovens off"]
    expect steps_shown(steward, id)[..2] == ["16:45 preheat 180", "17:00 in Roast"]
  })
}

test "a step that's due as the kitchen opens stays, if the opening isn't moved" {
  play(() => {
    Supper { id, steward, .. } = roast_and_pie("12:00:00")
    change_details(steward, id, supper(opens: "16:15"))
    wait_until("16:15:30")
    change_details(steward, id, supper(opens: "16:15", serves: "18:10"))
    expect steps_shown(steward, id)[..2] == ["16:15 preheat 180", "16:40 in Roast"]
  })
}
