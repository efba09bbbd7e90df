// Removing an oven that a dish has already been in.
import calls { Seen }
import test_tabs { css }
import server/scenarios { kill, start }
import /share/dish { Pan, Recipe, Setting }
import ../dishes
import ../helpers/entries { cake, oven, recipe, supper }
import ../helpers/requests {
  agree_to_details, baking, bring, change_details, change_dish, first_oven, shown,
}
import ../helpers/suppers { Supper, cake_and_joint, only_roast, replace_range }
import ../main { play }
import ../ovens

with scenarios, test_tabs

fn broken_at(clock: Str) -> Supper {
  meal = cake_and_joint(clock)
  replace_range(meal)
  meal
}

fn planned(meal: Supper) -> List<Text> { baking(meal.ann, meal.id).map(it => it.0) }

test "a dish that was inside is named with its minutes, and waits for its cook's new times" {
  (clock, had) = each(("16:30:00", 20), ("16:30:50", 20), ("16:10:30", 0))
  play(() => {
    meal = broken_at(clock)
    Supper { id, ann, .. } = meal
    expect baking(ann, id) == [("Joint", 200, -70, 0)]
    tab = ann.open_tab("/meals/{id}/timetable")
    expect tab.texts(css(".left-out b, .left-out p")) == [
      "Cake, from ann",
      "It had {had} of its 30 minutes when its oven was removed.",
      "If its cook changes its temperatures or times, it's planned as a new dish.",
    ]
    expect tab.has_text(css(".timetable"), "Put Joint in Spare")
    expect not tab.has_text(css(".timetable"), "Cake")

    sponge = Recipe { ..cake(), name: "Sponge", keeps: :barely, pan: Pan { width: 9, depth: 9 } }
    change_dish(ann, id, "Cake", sponge)
    expect planned(meal) == ["Joint"]
    change_dish(ann, id, "Sponge", recipe("Cake", [(200, 8)], keeps: :two_hours))
    expect baking(ann, id) == [("Cake", 200, -8, 0), ("Joint", 200, -70, 0)]
  })
}

test "a dish that had come out is listed as already baked, and stays so" {
  play(() => {
    meal = broken_at("16:45:00")
    Supper { id, steward, ann, bo } = meal
    expect shown(ann, id).steps.is_empty()
    kill()
    start([])
    _ = bring(bo, id, recipe("Rolls", [(200, 15)]))
    expect planned(meal) == ["Rolls"]

    tab = ann.open_tab("/")
    expect tab.count(css("li .danger")) == 0
    for screen in ["/timetable", ""] {
      tab.visit("/meals/{id}{screen}")
      expect tab.texts(css(".already-baked h2, .already-baked b, .already-baked p")) == [
        "Already baked",
        "Cake, from ann",
        "It came out at 4:40 PM, before its oven was removed.",
      ]
      expect tab.texts(css(".left-out b")) == ["Joint, from bo"]
      expect tab.texts(css(".advice")) == ["It's now too late to have it ready in time."]
    }

    expect tab.texts(css(".stats dd"))[0] == "2 of 3"
    tab.visit("/meals/{id}/dishes")
    expect tab.texts(css(".outcome span"))
      == ["Already baked", "Not in the plan", "5:45 PM to 6:00 PM"]
    tab.click("Change Cake")
    expect tab.has_text(css("form"), "it's planned as a new dish")

    office = steward.open_tab("/meals/{id}")
    office.click("Fix the plan")
    expect office.has_text(css("dialog"), "as they are. Joint won't be baked.")
  })
}

test "the plan has no first oven on, if the only dish was in one that's been removed" {
  (clock, listed_as, fitting) =
    each(("17:40:00", ".already-baked b", "1 of 1"), ("17:00:00", ".left-out b", "0 of 1"))
  play(() => {
    Supper { id, steward, ann, .. } = only_roast(clock)
    steward.send(Server.ovens.remove(id, first_oven(ann, id).id, Seen.of(oven())))
    tab = ann.open_tab("/meals/{id}")
    expect tab.texts(css(listed_as)) == ["Roast, from ann"]
    expect tab.texts(css(".stats dt")) == ["Dishes that fit", "Ovens in use", "Times to set a dial"]
    expect tab.texts(css(".stats dd")) == [fitting, "0 of 0", "0"]
  })
}

test "listing the same temperatures and times in another order doesn't bake a dish again" {
  play(() => {
    meal = cake_and_joint("16:45:00")
    var typed = recipe("Cake", [(160, 30), (150, 40)], keeps: :two_hours)
    change_dish(meal.ann, meal.id, "Cake", typed)
    replace_range(meal)
    typed.settings = typed.settings.reversed().map(it => Setting { ..it, id: it.id + 1 })
    change_dish(meal.ann, meal.id, "Cake", typed)
    expect planned(meal).is_empty()
  })
}

test "a dish that's already baked still can't wait too long" {
  play(() => {
    meal = broken_at("16:45:00")
    Supper { id, steward, ann, .. } = meal
    expect change_details(steward, id, supper(serves: "18:41")) fails e
      and e.message.starts_with("Cake")
      and e.message.contains("18:40")
    expect change_dish(ann, id, "Cake", Recipe { ..cake(), keeps: :an_hour }) fails e
      and e.message.contains("Cake went in at 16:10")
    change_details(steward, id, supper(serves: "18:40"))
    expect planned(meal) == ["Joint"]
  })
}

type Restart = added_again | brought_back | opened_now

test "each way of starting again plans a dish as raw, whether or not its oven was removed" {
  (way, clock, is_broken) = (each(Restart.all), each("16:30:00", "16:45:00"), each(true, false))
  play(() => {
    meal = cake_and_joint(clock)
    Supper { id, steward, ann, .. } = meal
    if is_broken { replace_range(meal) }
    steward.send(Server.ovens.add(id, oven(name: "Third")))
    (cake_id, seen) = (shown(ann, id).dishes[0].id, Seen.of(cake()))
    match way {
      :added_again => {
        ann.send(Server.dishes.withdraw(id, cake_id, seen))
        _ = bring(ann, id, cake())
      }
      :brought_back => {
        steward.send(Server.dishes.set_aside(id, cake_id, seen))
        steward.send(Server.dishes.bring_back(id, cake_id, seen))
      }
      :opened_now => _ = agree_to_details(steward, id, supper(opens: clock))
    }

    expect baking(ann, id).any(it => it == ("Cake", 160, -30, 0))
  })
}
