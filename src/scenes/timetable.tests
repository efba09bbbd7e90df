// What the timetable says, against lists that were worked out by hand.
import random
import test_tabs { css }
import time
import server/scenarios { wait }
import /share/dish { Pan, Recipe }
import /share/kitchen { Oven }
import ../account { signed_in }
import ../helpers/entries { recipe, supper }
import ../helpers/requests { add_supper, bring, fix_plan, reopen_plan, shown, wait_until }
import ../helpers/suppers { busy_supper }
import ../main { play }
import ../meals
import ../ovens
import ../ticks { StepId }

with scenarios, test_tabs

test "the timetable has each dish and each dial in order, and names what's left out" {
  play(() => {
    supper = busy_supper()
    tab = supper.ann.open_tab("/meals/{supper.id}")
    tab.click("Timetable")
    expect tab.texts(css(".slot h2, .what b")) == [
      "4:05 PM", "Preheat Range to 160 °C",
      "4:20 PM", "Put Cake in Range",
      "5:10 PM", "Take Cake out of Range", "Turn Range to 200 °C",
      "5:20 PM", "Put Roast in Range",
      "5:30 PM", "Put Pie in Range",
      "6:00 PM", "Take Roast out of Range", "Take Pie out of Range", "Switch off Range",
      "6:00 PM",
    ]
    expect tab.texts(css(".left-out b")) == ["Pizza, from bo"]
    expect tab.has_text(css("main"), "This is a draft")

    fix_plan(supper.steward, supper.id)
    tab.reload()
    expect not tab.has_text(css("main"), "This is a draft")
  })
}

test "a meal in °F and inches is shown in them, and its dishes share the heat that both take" {
  play(() => {
    steward = signed_in("admin")
    id = steward.send(Server.meals.add("UTC", :us, false, supper()))
    steward.send(Server.ovens.add(id, Oven { name: "Range", width: 24, depth: 16, hottest: 500 }))
    pan = Pan { width: 13, depth: 9 }
    _ = bring(steward, id, recipe("Ham", [(325, 90), (375, 60)], pan: pan))
    _ = bring(steward, id, recipe("Rolls", [(375, 25)], pan: pan, keeps: :barely))
    tab = steward.open_tab("/meals/{id}/timetable")
    expect tab.texts(css(".slot h2, .what b"))[..6] == [
      "4:45 PM",
      "Preheat Range to 375 °F",
      "5:00 PM",
      "Put Ham in Range",
      "5:35 PM",
      "Put Rolls in Range",
    ]
    expect tab.texts(css(".what small"))[0].contains("60 min at 375 °F")
    tab.click("Dishes")
    expect tab.texts(css("tbody td")).count(it => it == "13 × 9 in") == 2
  })
}

test "a cook can see just their own steps" {
  play(() => {
    supper = busy_supper()
    tab = supper.bo.open_tab("/meals/{supper.id}/timetable")
    tab.click("Only my dishes")
    expect tab.texts(css(".slot h2, .what b"))
      == ["5:20 PM", "Put Roast in Range", "6:00 PM", "Take Roast out of Range", "6:00 PM"]
    expect tab.texts(css(".what small")) == ["bo · 40 min at 200 °C · rack 2 from the top", "bo"]
  })
}

test "a step says what a tall dish needs, and how long it rests" {
  play(() => {
    steward = signed_in("admin")
    id = add_supper(steward, racks: 3)
    tab = steward.open_tab("/meals/{id}/timetable")
    expect tab.has_text(css("main"), "once a dish has a place")

    pan = Pan { width: 40, depth: 30, is_tall: true }
    turkey = recipe("Turkey", [(170, 150)], pan: pan, rest_minutes: 25)
    _ = bring(steward, id, Recipe { ..turkey, bakes_alone: true })
    tab.reload()
    expect tab.texts(css(".slot h2")) == ["2:50 PM", "3:05 PM", "5:35 PM", "6:00 PM"]
    expect tab.texts(css(".what small")) == [
      "Admin · 2 h 30 min at 170 °C · rack 3 from the top · take out the rack above · bakes alone",
      "Admin · rest for 25 min · put the rack above back",
    ]
  })
}

test "on the day, it counts down to the next step that isn't done" {
  play(() => {
    supper = busy_supper()
    fix_plan(supper.steward, supper.id)
    early = supper.ann.open_tab("/meals/{supper.id}/timetable")
    expect early.count(css(".up-next")) == 0
    early.close()

    wait(time.parse("2027-03-06T15:53:10Z").map(it => it - Clock.now()) else never)
    tab = supper.ann.open_tab("/meals/{supper.id}/timetable")
    expect tab.texts(css(".up-next > *")) == ["In 12 min, at 4:05 PM", "Preheat Range to 160 °C"]
    wait(12m)
    expect tab.texts(css(".up-next h2")) == ["Now, at 4:05 PM"]
    tab.click("Preheat Range to 160 °C at 4:05 PM")
    expect tab.texts(css(".up-next > *")) == ["In 15 min, at 4:20 PM", "Put Cake in Range"]
    wait(16m)
    expect tab.texts(css(".up-next > *")) == [
      "In 49 min, at 5:10 PM",
      "Take Cake out of Range",
      "Turn Range to 200 °C",
      "1 earlier step isn't ticked off.",
    ]
  })
}

test "the countdown begins three hours before the first step, and only for a fixed plan" {
  play(() => {
    supper = busy_supper()
    fix_plan(supper.steward, supper.id)
    wait(time.parse("2027-03-06T13:04:10Z").map(it => it - Clock.now()) else never)
    tab = supper.ann.open_tab("/meals/{supper.id}/timetable")
    expect tab.count(css(".up-next")) == 0
    wait(1m)
    expect tab.texts(css(".up-next h2")) == ["In 3 h, at 4:05 PM"]

    reopen_plan(supper.steward, supper.id)
    wait(15s)
    expect tab.count(css(".up-next")) == 0
  })
}

test "the countdown calls for the dishes that come out as the meal is served" {
  play(() => {
    supper = busy_supper()
    fix_plan(supper.steward, supper.id)
    wait_until("17:59:10")
    tab = supper.bo.open_tab("/meals/{supper.id}/timetable")
    tab.click("Only my dishes")
    tab.click("Put Roast in Range at 5:20 PM")
    expect tab.texts(css(".up-next > *")) == ["In 1 min, at 6:00 PM", "Take Roast out of Range"]
    wait(1m)
    expect tab.texts(css(".up-next > *")) == ["Now, at 6:00 PM", "Take Roast out of Range"]
    wait(1m)
    expect tab.texts(css(".up-next > *")) == ["Overdue", "1 earlier step isn't ticked off."]
    tab.click("Take Roast out of Range at 6:00 PM")
    expect tab.count(css(".up-next")) == 0
  })
}

// Which steps get ticked is drawn. The screen is read as each is due, and just before and after.
test "a step that isn't ticked is called for when it's due, and counted once it's late" {
  set_time_limit(2m)
  var dice = random.new(each(0..4))
  play(() => {
    supper = busy_supper()
    fix_plan(supper.steward, supper.id)
    meal = shown(supper.ann, supper.id)
    var to_do = List<Int>()
    for it in meal.steps {
      if dice.below(3) == 0 {
        to_do.push(it.step.minute)
      } else {
        step = StepId { meal_id: meal.id, revision: meal.revision, position: it.position }
        supper.ann.send(Server.ticks.set(step, true))
      }
    }

    wait_until("16:00:00")
    tab = supper.ann.open_tab("/meals/{supper.id}/timetable")
    near_steps = meal.steps.flat_map(it => [-1, 0, 1].map(off => it.step.minute + off))
    for minute in Set.of(near_steps + [180, 181]) {
      wait(meal.serves_at + 1m * minute + 30s - Clock.now())

      // Three hours after the meal, it's over.
      late = to_do.count(it => it < minute <= 180)
      expect tab.count(css(".up-next.due p")) == to_do.count(it => it == minute)
      expect tab.texts(css(".up-next small")).map(it => it.cut(' ').0.to_int())
        == [some(late)].filter(it => it != 0)
    }
  })
}

test "a meal that was never fixed has no countdown as it's served" {
  play(() => {
    supper = busy_supper()
    wait_until("18:00:10")
    expect supper.ann.open_tab("/meals/{supper.id}/timetable").count(css(".up-next")) == 0
  })
}
