// Which of its cook's temperatures a dish gets, as the meal changes around it.
import calls { Seen }
import server/scenarios
import /share/dish { Recipe }
import ../account { signed_in }
import ../dishes
import ../helpers/entries { recipe, supper }
import ../helpers/requests { add_supper, baking, bring, change_details, wait_until }
import ../main { play }

with scenarios

fn pork() -> Recipe { recipe("Pork", [(150, 180), (190, 100)]) }

test "the only dish gets its favorite temperature, whenever there's time for that" {
  play(() => {
    steward = signed_in("admin")
    (id, bread) = (add_supper(steward), recipe("Bread", [(190, 40)]))
    _ = bring(steward, id, pork())
    expect baking(steward, id) == [("Pork", 150, -180, 0)]
    bread_id = bring(steward, id, bread)
    expect baking(steward, id) == [("Pork", 190, -100, 0), ("Bread", 190, -40, 0)]
    steward.send(Server.dishes.withdraw(id, bread_id, Seen.of(bread)))
    expect baking(steward, id) == [("Pork", 150, -180, 0)]
    change_details(steward, id, supper(opens: "15:00"))
    expect baking(steward, id) == [("Pork", 190, -100, 0)]
  })
}

test "so does one whose oven is already heating for another" {
  play(() => {
    steward = signed_in("admin")
    id = add_supper(steward)
    wait_until("15:00:00")
    _ = bring(steward, id, recipe("Lamb", [(150, 170), (190, 150)]))
    expect baking(steward, id) == [("Lamb", 190, -150, 0)]

    // The oven is hot at 15:30, and has changed its heat by 15:40.
    wait_until("15:20:00")
    change_details(steward, id, supper(serves: "18:29"))
    expect baking(steward, id) == [("Lamb", 190, -150, 0)]
    change_details(steward, id, supper(serves: "18:30"))
    expect baking(steward, id) == [("Lamb", 150, -170, 0)]
  })
}
