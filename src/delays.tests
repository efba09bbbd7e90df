import tasks
import server/scenarios { TestClient, kill, start }
import /share/dish { Recipe }
import /share/kitchen { Oven }
import ./helpers/entries { oven, recipe, roast, supper }
import ./helpers/requests {
  baking, change_details, change_dish, clock_of, dish_named, fix_plan, late_meal, put_back,
  reopen_plan, shown, step_id, steps_shown, tick, ticked_steps, wait_until,
}
import ./helpers/suppers {
  Supper, cake_and_joint, change_range, fixed_at, late_dish, replace_range, roast_and_pie, roast_at,
}
import ./main { play }
import ./ticks

with scenarios

fn minutes_over(meal: Supper) -> List<Int> {
  shown(meal.bo, meal.id).dishes.map(it => it.minutes_over)
}

test "a late meal can keep a dish waiting, and once it's reopened that wait can only shrink" {
  play(() => {
    meal = roast_at("16:50:00")
    Supper { id, steward, ann, .. } = meal
    expect put_back(steward, id, late_meal("19:15"))
      == ["meal 19:15", "Pie 18:55-19:15", "Roast 15 over"]
    steps = steps_shown(ann, id)
    expect steps == [
      "16:15 preheat 180", "16:30 in Roast", "17:30 out Roast", "17:30 off", "18:40 preheat 180",
      "18:55 in Pie", "19:15 out Pie", "19:15 off",
    ]
    expect shown(ann, id).details == supper(serves: "19:15") and minutes_over(meal) == [15, 0]

    reopen_plan(steward, id)
    expect steps_shown(ann, id) == steps and shown(ann, id).put_back_from is none
    change_dish(ann, id, "Roast", Recipe { ..roast(), name: "Beef" })
    expect change_details(steward, id, supper(serves: "19:20")) fails e
      and e.message.starts_with("Beef")
      and e.message.contains("19:15")
    expect minutes_over(meal) == [15, 0]
    change_details(steward, id, supper(serves: "19:10"))
    expect minutes_over(meal) == [10, 0]
    change_dish(ann, id, "Beef", Recipe { ..roast(), keeps: :two_hours })
    expect minutes_over(meal) == [0, 0] and baking(ann, id)[0] == ("Roast", 180, -160, -100)
  })
}

test "a dish that's already baked is named if the meal keeps it waiting" {
  play(() => {
    meal = cake_and_joint("16:45:00")
    replace_range(meal)
    change_details(meal.steward, meal.id, supper(serves: "18:30"))
    fix_plan(meal.steward, meal.id)
    expect put_back(meal.steward, meal.id, late_meal("18:47"))
      == ["meal 18:47", "Joint 17:37-18:47", "Cake 7 over"]
    expect minutes_over(meal) == [7, 0]
  })
}

test "ticks stay on their steps, as a heat is split in two and the server restarts" {
  play(() => {
    Supper { id, steward, ann, bo } = roast_at("16:50:00")
    for step in ["16:15 preheat 180", "16:30 in Roast"] { tick(ann, id, step) }
    for step in ["18:00 out Pie", "18:00 off"] { tick(bo, id, step) }
    _ = put_back(steward, id, late_meal("19:15"))
    kill()
    start([])
    expect ticked_steps(ann, id) == [
      "16:15 preheat 180 by ann",
      "16:30 in Roast by ann",
      "19:15 out Pie by bo",
      "19:15 off by bo",
    ]
  })
}

test "a preheating that's ticked early keeps its tick, but a second one isn't given it" {
  (clock, dial) = each(
    ("16:14:00", ["18:15 preheat 180 by ann", "18:30 in Roast", "19:30 out Roast"][..]),
    ("16:19:30", ["16:15 preheat 180 by ann", "16:20 off", "18:15 preheat 180"][..]),
  )

  play(() => {
    Supper { id, steward, ann, .. } = roast_at(clock)
    tick(ann, id, "16:15 preheat 180")
    _ = put_back(steward, id, late_meal("20:00"))
    expect steps_shown(ann, id)[..3] == dial.map(it => Text(it))
  })
}

// Expects both the question and the answer to be refused, and nothing to change.
fn expect_refused(meal: Supper, who: TestClient, delay: Delay, why: Str) {
  before = shown(meal.bo, meal.id)
  seen = Seen.of(Effect { serves_at: before.serves_at, moved: [], over: [] })
  expect who.send(Server.delays.effect(meal.id, delay)) fails e and e.message.contains(why)
  expect who.send(Server.delays.agree(meal.id, delay, seen)) fails e and e.message.contains(why)
  expect shown(meal.bo, meal.id) == before
}

test "a meal is only put back by a steward, to a later time, while it's fixed and not served" {
  play(() => {
    meal = roast_at("16:45:00")
    Supper { id, steward, ann, .. } = meal
    expect ann.send(Server.delays.effect(id, late_meal("18:30"))) fails e and e.kind is :forbidden
    expect_refused(meal, steward, late_meal("18:00"), "already at 18:00")
    expect_refused(meal, steward, late_meal("17:55"), "already at 18:00")
    reopen_plan(steward, id)
    expect_refused(meal, steward, late_meal("18:30"), "isn't fixed")
    fix_plan(steward, id)
    wait_until("18:01:00")
    expect_refused(meal, steward, late_meal("18:30"), "already been served")
  })
}

test "a dish only counts as gone in once its new time has passed" {
  play(() => {
    meal = roast_at("16:35:00")
    Supper { id, steward, ann, .. } = meal
    expect put_back(steward, id, late_dish(meal, "Roast", "16:50"))
      == ["meal 18:20", "Roast 16:50-17:50", "Pie 18:00-18:20"]
    expect steps_shown(ann, id).filter(it => it.contains("preheat")) == ["16:15 preheat 180"]
    wait_until("16:45:00")
    _ = put_back(steward, id, late_meal("18:30"))
    expect steps_shown(ann, id) == [
      "16:15 preheat 180", "17:00 in Roast", "18:00 out Roast", "18:10 in Pie", "18:30 out Pie",
      "18:30 off",
    ]
    expect shown(ann, id).put_back_from.map(clock_of) == "18:00"
  })
}

test "a late dish pushes the next one along, and the turn of the dial between them" {
  play(() => {
    meal = fixed_at(cake_and_joint("12:00:00"), "16:20:00")
    Supper { id, steward, ann, .. } = meal
    expect put_back(steward, id, late_dish(meal, "Cake", "16:15"))[0] == "meal 18:05"
    expect steps_shown(ann, id) == [
      "15:55 preheat 160", "16:15 in Cake", "16:45 out Cake", "16:45 turn 200", "16:55 in Joint",
      "18:05 out Joint", "18:05 off",
    ]
  })
}

test "a late dish doesn't push along one that's ticked as put in" {
  play(() => {
    meal = fixed_at(cake_and_joint("12:00:00"), "16:20:00")
    for step in ["16:10 in Cake", "16:50 in Joint"] { tick(meal.bo, meal.id, step) }
    why = "Joint is ticked as put in, but isn't due in until 16:50"
    expect_refused(meal, meal.steward, late_dish(meal, "Cake", "16:15"), why)
  })
}

test "a late dish that's in nobody's way moves nothing else" {
  play(() => {
    meal = fixed_at(cake_and_joint("12:00:00"), "16:20:00")
    Supper { id, steward, .. } = meal
    expect put_back(steward, id, late_meal("18:30")) == ["meal 18:30", "Joint 17:20-18:30"]
    wait_until("16:21:00")
    expect put_back(steward, id, late_dish(meal, "Cake", "16:18"))
      == ["meal 18:30", "Cake 16:18-16:48"]
  })
}

test "a late dish isn't refused for one that's ticked early, if that one keeps its time" {
  play(() => {
    meal = fixed_at(cake_and_joint("12:00:00"), "16:20:00")
    Supper { id, steward, bo, .. } = meal
    expect put_back(steward, id, late_meal("18:30")) == ["meal 18:30", "Joint 17:20-18:30"]
    tick(bo, id, "17:20 in Joint")
    wait_until("16:22:00")
    expect put_back(steward, id, late_dish(meal, "Cake", "16:18"))
      == ["meal 18:30", "Cake 16:18-16:48"]
    expect ticked_steps(bo, id) == ["17:20 in Joint by bo"]
  })
}

test "a meal isn't said to be put back if only a dish was" {
  play(() => {
    meal = cake_and_joint("12:00:00")
    change_dish(meal.bo, meal.id, "Joint", recipe("Joint", [(160, 70)]))
    change_dish(meal.ann, meal.id, "Cake", recipe("Cake", [(160, 30)], keeps: :two_hours))
    wait_until("17:35:00")
    change_details(meal.steward, meal.id, supper(serves: "18:20"))
    fix_plan(meal.steward, meal.id)
    expect put_back(meal.steward, meal.id, late_dish(meal, "Cake", "17:33"))
      == ["meal 18:20", "Cake 17:33-18:03"]
    expect shown(meal.ann, meal.id).put_back_from is none
  })
}

test "a dish is only given a later time until it's due out, and the meal stays on its day" {
  play(() => {
    meal = roast_at("16:45:00")
    Supper { id, steward, ann, .. } = meal
    seen = Seen.of(steward.send(Server.delays.effect(id, late_dish(meal, "Roast", "16:42"))))
    expect ann.send(Server.delays.agree(id, late_dish(meal, "Roast", "16:42"), seen)) fails e
      and e.kind is :forbidden
    expect_refused(
      meal,
      steward,
      late_dish(meal, "Roast", "16:30"),
      "Roast already goes in at 16:30",
    )
    expect_refused(meal, steward, late_dish(meal, "Roast", "22:30"), "on the next day")
    unknown = Delay { ..late_meal("16:42"), dish_id: dish_named(ann, id, "Pie").id + 1 }
    expect_refused(meal, steward, unknown, "isn't in the plan")
    reopen_plan(steward, id)
    expect_refused(meal, steward, late_dish(meal, "Roast", "16:42"), "isn't fixed")
    fix_plan(steward, id)
    if each(true, false) {
      expect put_back(steward, id, late_dish(meal, "Roast", "22:29"))[0] == "meal 23:59"
      return
    }

    wait_until("17:31:00")
    expect_refused(meal, steward, late_dish(meal, "Roast", "17:35"), "Roast was due out at 17:30")
    wait_until("18:01:00")
    expect_refused(meal, steward, late_dish(meal, "Pie", "18:05"), "already been served")
  })
}

test "a late dish isn't put in an oven that has turned out to be too slow for it" {
  play(() => {
    meal = roast_and_pie("16:32:00")
    change_range(meal, Oven { ..oven(), preheat_minutes: 30 })
    fix_plan(meal.steward, meal.id)
    expect_refused(
      meal,
      meal.steward,
      late_dish(meal, "Roast", "16:44"),
      "won't be hot for Roast until 16:45",
    )
    expect put_back(meal.steward, meal.id, late_dish(meal, "Roast", "16:45"))[0] == "meal 18:15"
  })
}

test "if a dish is ticked early just as the meal is put back, only one of the two goes through" {
  play(() => {
    simulate(only: [], () => {
      Supper { id, steward, ann, .. } = roast_at("16:28:00")
      seen = Seen.of(steward.send(Server.delays.effect(id, late_meal("18:30"))))
      step = step_id(ann, id, "16:30 in Roast")
      statuses = tasks.map_index(2, i => {
        if i == 0 { return ann.post_call(Server.ticks.set(step, true)).status() }
        steward.post_call(Server.delays.agree(id, late_meal("18:30"), seen)).status()
      })

      expect statuses.count(it => it < 300) == 1
      expect steps_shown(ann, id)[1]
        == if statuses[0] < 300 { "16:30 in Roast by ann" } else { "17:00 in Roast" }
    })
  })
}

test "if two stewards agree to different delays at once, the meal ends up at the later" {
  play(() => {
    simulate(only: [], () => {
      Supper { id, steward, ann, .. } = roast_at("16:50:00")
      delays = [late_meal("18:10"), late_meal("18:30")]
      seen = delays.map(it => Seen.of(steward.send(Server.delays.effect(id, it))))
      step = step_id(ann, id, "16:30 in Roast")
      statuses = tasks.map_index(3, i => {
        if i == 2 { return ann.post_call(Server.ticks.set(step, true)).status() }
        steward.post_call(Server.delays.agree(id, delays[i], seen[i])).status()
      })

      expect statuses.all(it => it < 500) and statuses[1] < 300
      expect baking(ann, id) == [("Roast", 180, -120, -60), ("Pie", 180, -20, 0)]
      expect steps_shown(ann, id).has("16:30 in Roast by ann") == (statuses[2] < 300)
      expect shown(ann, id).put_back_from.map(clock_of) == "18:00"
    })
  })
}
