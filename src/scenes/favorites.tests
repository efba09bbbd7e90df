// Which of its cook's temperatures a dish gets, as the meal changes around it.
import calls { Seen }
import server/scenarios
import /share/dish { Recipe }
import ../account { signed_in }
import ../dishes
import ../helpers/entries { recipe, supper }
import ../helpers/requests {
  add_supper, baking, bring, change_details, fix_plan, late_meal, put_back, reopen_plan, shown,
  steps_shown, wait_until,
}
import ../helpers/suppers { Supper, supper_of }
import ../main { play }

with scenarios

fn pork() -> Recipe { recipe("Pork", [(150, 180), (190, 100)]) }

test "the only dish gets its favorite temperature, whenever there's time for that" {
  play(() => {
    steward = signed_in("admin")
    (id, bread) = (add_supper(steward), recipe("Bread", [(190, 40)]))
    _ = bring(steward, id, pork())
    expect baking(steward, id) == [("Pork", 150, -180, 0)]
    bread_id = bring(steward, id, bread)
    expect baking(steward, id) == [("Pork", 190, -100, 0), ("Bread", 190, -40, 0)]
    steward.send(Server.dishes.withdraw(id, bread_id, Seen.of(bread)))
    expect baking(steward, id) == [("Pork", 150, -180, 0)]
    change_details(steward, id, supper(opens: "15:00"))
    expect baking(steward, id) == [("Pork", 190, -100, 0)]
  })
}

test "so does one whose oven is already heating for another" {
  play(() => {
    steward = signed_in("admin")
    id = add_supper(steward)
    wait_until("15:00:00")
    _ = bring(steward, id, recipe("Lamb", [(150, 170), (190, 150)]))
    expect baking(steward, id) == [("Lamb", 190, -150, 0)]

    // The oven is hot at 15:30, and has changed its heat by 15:40.
    wait_until("15:20:00")
    change_details(steward, id, supper(serves: "18:29"))
    expect baking(steward, id) == [("Lamb", 190, -150, 0)]
    change_details(steward, id, supper(serves: "18:30"))
    expect baking(steward, id) == [("Lamb", 150, -170, 0)]
  })
}

test "it gets the first temperature that there's time for, to the minute" {
  play(() => {
    Supper { id, steward, .. } =
      supper_of(recipe("Lamb", [(150, 240), (170, 180), (200, 90)]), none)
    expect baking(steward, id) == [("Lamb", 170, -180, 0)]
    change_details(steward, id, supper(opens: "14:45"))
    expect baking(steward, id) == [("Lamb", 170, -180, 0)]
    change_details(steward, id, supper(opens: "14:46"))
    expect baking(steward, id) == [("Lamb", 200, -90, 0)]
  })
}

test "a delay and a reopening leave its temperature, until the meal is next saved" {
  play(() => {
    steward = signed_in("admin")
    id = add_supper(steward)
    change_details(steward, id, supper(opens: "15:00"))
    _ = bring(steward, id, pork())
    expect baking(steward, id) == [("Pork", 190, -100, 0)]
    fix_plan(steward, id)
    _ = put_back(steward, id, late_meal("19:00"))
    reopen_plan(steward, id)
    expect steps_shown(steward, id)[..2] == ["17:05 preheat 190", "17:20 in Pork"]
    change_details(steward, id, shown(steward, id).details)
    expect steps_shown(steward, id)[..2] == ["15:45 preheat 150", "16:00 in Pork"]
  })
}
