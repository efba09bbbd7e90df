// Changes to a meal after its kitchen has opened.
import calls { Seen }
import random { Rng }
import test_tabs { css }
import server/scenarios { wait }
import /share/dish { Recipe }
import /share/timetable { Step }
import ../account { joined, signed_in }
import ../dishes
import ../helpers/entries { oven, recipe, supper }
import ../helpers/requests {
  add_meal, agree_to_details, baking, bring, fix_plan, reopen_plan, shown, wait_until,
}
import ../helpers/suppers { Supper, busy_feast, busy_supper }
import ../main { play }
import ../meal_view { MealView }
import ../ovens
import ../planner/samples { drawn_recipe, hall_ovens }

with scenarios

test "when an oven breaks at four, the turkey in the other one keeps its time" {
  play(() => {
    Supper { id, steward, .. } = busy_feast()
    fix_plan(steward, id)
    wait_until("16:00:00")
    started = baking(steward, id).filter(it => it.2 < -120)
    expect started.map(it => it.0) == ["Roast turkey"]

    reopen_plan(steward, id)
    broken = shown(steward, id).ovens[1]
    steward.send(Server.ovens.remove(id, broken.id, Seen.of(broken.oven)))
    expect baking(steward, id).filter(it => it.2 < -120) == started
  })
}

test "a dish that would have had to go in already is left out, and a quicker one isn't"
    with test_tabs {
  play(() => {
    Supper { id, ann, .. } = busy_supper()
    wait_until("17:25:30")
    _ = bring(ann, id, recipe("Gratin", [(200, 35)]))
    _ = bring(ann, id, recipe("Rolls", [(200, 34)]))
    expect baking(ann, id)[3..] == [("Rolls", 200, -34, 0)]
    expect ann.open_tab("/meals/{id}").texts(css(".advice"))
      == ["It's now too late to have it ready in time."]
  })
}

test "a meal that's brought forward leaves out what there's no longer time for" {
  play(() => {
    Supper { id, steward, .. } = busy_supper()
    wait_until("15:00:00")
    expect agree_to_details(steward, id, supper(serves: "16:00")) == ["Cake out"]
    expect baking(steward, id) == [("Roast", 200, -40, 0), ("Pie", 200, -30, 0)]
  })
}

test "a steward who is behind is told how to plan again from now, and that works" with test_tabs {
  play(() => {
    Supper { id, steward, .. } = busy_supper()
    fix_plan(steward, id)
    wait_until("16:30:00")
    tab = steward.open_tab("/meals/{id}")
    tab.click("Reopen the plan")
    expect tab.has_text(css("dialog"), "keep their times, even if the meal is moved")
    tab.click("Reopen it")
    tab.click("Fix the plan")
    expect tab.has_text(css("dialog"), "change the kitchen's opening to the present time")

    later = supper(opens: "16:35", serves: "18:30")
    expect agree_to_details(steward, id, later) == ["Cake raw", "ovens off"]
    expect baking(steward, id).size == 3 and shown(steward, id).steps[0].step.minute == -115
  })
}

// Long rests spread the dishes through the day, so that ovens are switched off between them.
fn drawn_dish(edit dice: Rng) -> Recipe {
  Recipe { ..drawn_recipe(edit dice), rest_minutes: 25 * dice.below(7) }
}

// The steps that were due before that minute, apart from those of the oven that broke.
fn past(meal: MealView, minute: Int, broken_id: Int?) -> List<Step> {
  meal.steps.map(it => it.step).filter(it => it.minute < minute and it.oven_id != broken_id)
}

// Cooks who have followed the timetable so far can then go on with the new one. That takes in the
// dials, so no dish is put in an oven that has been switched off, or that's on its way to another
// heat.
test "whatever is changed during the day, the steps that were due stay as they were" {
  set_time_limit(2m)
  var dice = random.new(each(0..24))
  play(() => {
    (steward, cooks) = (signed_in("admin"), ["ann", "bo", "cy"].map(name => joined(name)))
    id = add_meal(steward)
    for it in hall_ovens() { steward.send(Server.ovens.add(id, it)) }
    for _ in 0..3 + dice.below(8) { _ = bring(steward, id, drawn_dish(edit dice)) }
    wait_until("14:00:30")
    var minute = -239
    for turn in 0..30 {
      (was, cook) = (shown(steward, id), cooks[turn % 3])
      var broken_id: Int? = none
      match dice.below(10) {
        0 if was.ovens.size > 1 => {
          broken = was.ovens[dice.below(was.ovens.size)]
          steward.send(Server.ovens.remove(id, broken.id, Seen.of(broken.oven)))
          broken_id = broken.id
        }
        1 if was.ovens.size < 3 => steward.send(Server.ovens.add(id, oven(name: "Spare {turn}")))
        2 | 3 => {
          // No oven is on yet for a dish that's this far off.
          far_off =
            was.dishes.filter(it => it.outcome.bake() is some(b) and b.goes_in > minute + 50)
          if dice.choice(far_off) is some(it) {
            steward.send(Server.dishes.set_aside(id, it.id, Seen.of(it.recipe)))
          }
        }
        else => _ = bring(cook, id, drawn_dish(edit dice))
      }

      expect past(shown(steward, id), minute, broken_id) == past(was, minute, broken_id)
      pause = 1 + dice.below(13)
      if minute + pause > 0 { break }
      wait(1m * pause)
      minute += pause
    }
  })
}
