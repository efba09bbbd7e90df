// Delays, as a steward makes them from the timetable and as the cooks then see them.
import test_tabs { BrowserTab, css }
import server/scenarios { kill, start, wait }
import ../helpers/delay_dialog { ask, effect }
import ../helpers/entries { roast, supper }
import ../helpers/requests {
  baking, change_dish, fix_plan, late_meal, put_back, reopen_plan, shown, steps_shown, tick,
  wait_until,
}
import ../helpers/suppers { Supper, fixed_at, late_dish, only_roast, roast_at }
import ../main { play }
import ../ticks { StepId }

with scenarios, test_tabs

test "a steward says when a dish really went in, and everyone's timetable follows" {
  play(() => {
    Supper { id, steward, ann, bo } = roast_at("16:45:00")
    for step in ["16:15 preheat 180", "16:30 in Roast"] { tick(ann, id, step) }
    (tab, bos) = (steward.open_tab("/meals/{id}/timetable"), bo.open_tab("/meals/{id}/timetable"))
    expect not bos.is_visible("Roast is late") and not bos.is_visible("Put the meal back")
    before = shown(ann, id)
    ask(tab, "Roast is late", "16:42")
    expect effect(tab) == [
      "The meal would be at 6:12 PM.",
      "Roast",
      "4:42 PM to 5:42 PM",
      "Pie",
      "5:52 PM to 6:12 PM",
    ]
    tab.click("Leave it as it is")
    expect shown(ann, id) == before and bos.count(css(".put-back")) == 0

    ask(tab, "Roast is late", "16:42")
    tab.click("Agree")
    wait(15s)
    expect tab.count(css("dialog")) == 0
    for is_restarted in [false, true] {
      if is_restarted {
        kill()
        start([])
        bos.reload()
      }

      expect steps_shown(ann, id) == [
        "16:15 preheat 180 by ann", "16:42 in Roast by ann", "17:42 out Roast", "17:52 in Pie",
        "18:12 out Pie", "18:12 off",
      ]
      expect bos.texts(css(".put-back")) == ["The meal has been put back from 6:00 PM to 6:12 PM."]
      expect bos.texts(css(".up-next h2")) == ["In 57 min, at 5:42 PM"]
      expect change_dish(bo, id, "Pie", roast()) fails e and e.kind is :forbidden
    }
  })
}

test "a dish that would wait too long is named first, then on the plan and the printed timetable" {
  play(() => {
    Supper { id, steward, .. } = roast_at("16:50:00")
    tab = steward.open_tab("/meals/{id}/timetable")
    ask(tab, "Put the meal back", "19:15")
    expect effect(tab) == [
      "The meal would be at 7:15 PM.",
      "Roast would wait 15 min longer than its cook allows.",
      "Pie",
      "6:55 PM to 7:15 PM",
    ]
    tab.click("Agree")
    named: List<Text> = ["Roast, from ann", "It waits 15 min longer than its cook allows."]
    tab.set_printing(true)
    expect tab.is_visible("The meal has been put back from 6:00 PM to 7:15 PM.")
    expect tab.texts(css(".too-long b, .too-long p")) == named and tab.is_visible(named[1])
    tab.set_printing(false)
    tab.click("Plan")
    expect tab.texts(css(".too-long b, .too-long p")) == named
    expect tab.texts(css(".heat")) == ["180°", "180°"]
  })
}

test "if a dish goes in while the steward thinks, nothing is saved and they're asked again" {
  play(() => {
    Supper { id, steward, ann, .. } = roast_at("16:29:00")
    (before, tab) = (baking(ann, id), steward.open_tab("/meals/{id}/timetable"))
    ask(tab, "Put the meal back", "18:30")
    expect tab.texts(css(".effect b")) == ["Roast", "Pie"]
    wait_until("16:31:00")
    tab.click("Agree")
    expect baking(ann, id) == before and shown(ann, id).put_back_from is none
    expect tab.has_text(css("dialog"), "nothing was saved")
    expect effect(tab) == ["The meal would be at 6:30 PM.", "Pie", "6:10 PM to 6:30 PM"]
    tab.click("Agree")
    expect baking(ann, id) == [("Roast", 180, -120, -60), ("Pie", 180, -20, 0)]
  })
}

test "a refusal gives its reason by the reader's kind of clock, whenever it comes" {
  play(() => {
    Supper { id, steward, .. } = roast_at("17:29:00")
    tab = steward.open_tab("/meals/{id}/timetable")
    ask(tab, "Roast is late", "16:30")
    expect tab.has_text(css("dialog"), "Roast already goes in at 4:30 PM.")
    tab.type("Time to go in", "16:35")
    tab.click("See what changes")
    wait_until("17:31:00")
    tab.click("Agree")
    expect tab.has_text(css("dialog"), "Roast was due out at 5:30 PM")

    tab.reload()
    expect tab.is_visible("Pie is late") and not tab.is_visible("Roast is late")
    reopen_plan(steward, id)
    tab.reload()
    expect not tab.is_visible("Pie is late") and not tab.is_visible("Put the meal back")
  })
}

test "a refusal that names an oven, or no dish, goes by the reader's kind of clock too" {
  play(() => {
    Supper { id, steward, .. } = only_roast("16:20:00")
    tab = steward.open_tab("/meals/{id}/kitchen")
    tab.click("Change the details")
    tab.type("Kitchen opens", "16:16")
    tab.type("Serving time", "18:30")
    tab.click("Save")
    expect tab.texts(css(".form-error")) == [
      "Range was switched on at 4:15 PM, so the kitchen can't open later than that. If nobody has begun, move the opening to the present.",
    ]
    tab.click("Cancel")

    fix_plan(steward, id)
    tab.visit("/meals/{id}/timetable")
    ask(tab, "Put the meal back", "18:00")
    expect tab.is_visible("The meal is already at 6:00 PM. Give a later time on the same day.")
  })
}

test "an answer that arrives late is saved once, unless another delay has overtaken it" {
  (is_lost, is_overtaken) = each((false, true), (false, false), (true, false))
  play(() => {
    Supper { id, steward, ann, .. } = roast_at("16:45:00")
    tab = steward.open_tab("/meals/{id}/timetable")
    ask(tab, "Roast is late", "16:42")
    tab.set_network(if is_lost { :lost_reply(1) } else { :late_request(10s) })
    tab.click("Agree")
    if is_overtaken { _ = put_back(steward, id, late_meal("18:30")) }
    wait(1m)
    expect steps_shown(ann, id)[1] == if is_overtaken { "16:30 in Roast" } else { "16:42 in Roast" }
    expect effect(tab)
      == if is_overtaken {
        ["The meal would stay at 6:30 PM.", "Roast", "4:42 PM to 5:42 PM"]
      } else {
        []
      }
  })
}

const is_ticked = "Roast is ticked as put in, but isn't due in until 4:30 PM, so this would move it. Try again once that time has passed, or untick it if it isn't in."

// Ann puts Roast in two minutes early, and ticks that. A minute later, nothing else has happened.
fn with_early_roast() -> Supper {
  meal = fixed_at(only_roast("12:00:00"), "16:28:00")
  tick(meal.ann, meal.id, "16:30 in Roast")
  wait_until("16:29:00")
  meal
}

test "a meal isn't put back while that would move a dish that went in early" {
  play(() => {
    Supper { id, steward, ann, .. } = with_early_roast()
    (before, tab) = (shown(ann, id), steward.open_tab("/meals/{id}/timetable"))
    ask(tab, "Put the meal back", "18:30")
    expect tab.texts(css(".form-error")) == [is_ticked] and shown(ann, id) == before

    wait_until("16:31:00")
    tab.click("See what changes")
    tab.click("Agree")
    expect shown(ann, id).details == supper(serves: "18:30")
    expect steps_shown(ann, id)[1..3] == ["16:30 in Roast by ann", "17:30 out Roast"]
  })
}

test "nor is it if the dish is ticked while the steward thinks" {
  play(() => {
    Supper { id, steward, ann, .. } = fixed_at(only_roast("12:00:00"), "16:28:00")
    tab = steward.open_tab("/meals/{id}/timetable")
    ask(tab, "Put the meal back", "18:30")
    tick(ann, id, "16:30 in Roast")
    before = shown(ann, id)
    tab.click("Agree")
    expect tab.texts(css(".form-error")) == [is_ticked] and shown(ann, id) == before
  })
}

test "a dish that's ticked can be late itself, and moves with the meal once it's unticked" {
  is_unticked = each(false, true)
  play(() => {
    meal = with_early_roast()
    Supper { id, steward, ann, .. } = meal
    if is_unticked {
      tick(ann, id, "16:30 in Roast", is_done: false)
      expect put_back(steward, id, late_meal("18:30")) == ["meal 18:30", "Roast 17:00-18:00"]
    } else {
      expect put_back(steward, id, late_dish(meal, "Roast", "16:40"))
        == ["meal 18:10", "Roast 16:40-17:40"]
    }
  })
}
