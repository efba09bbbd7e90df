// A dish that has a place, while another is waiting for it.
import server/scenarios
import /share/dish { Pan, Recipe }
import ../account { joined, signed_in }
import ../helpers {
  Supper, add_supper, baking, bring, change_details, change_dish, recipe, shown, supper, wait_until,
}
import ../main { play }

with scenarios

fn whole_rack(name: Str, temperature: Int = 180, minutes: Int = 60) -> Recipe {
  recipe(name, [(temperature, minutes)], pan: Pan { width: 60, depth: 40 }, keeps: :barely)
}

// Bo's lasagne has the only rack. Ann's ham was added first, so it would win in a fresh plan.
fn ham_and_lasagne() -> Supper {
  (steward, ann, bo) = (signed_in("admin"), joined("ann"), joined("bo"))
  id = add_supper(steward, racks: 1)
  _ = (bring(ann, id, whole_rack("Ham", temperature: 280)), bring(bo, id, whole_rack("Lasagne")))
  change_dish(ann, id, "Ham", whole_rack("Ham"))
  expect baking(ann, id) == [("Lasagne", 180, -60, 0)]
  Supper { id, steward, ann, bo }
}

test "a dish keeps its place when the meal is brought forward on the day" {
  play(() => {
    Supper { id, steward, ann, .. } = ham_and_lasagne()
    wait_until("15:00:00")
    change_details(steward, id, supper(serves: "17:50"))
    expect baking(ann, id) == [("Lasagne", 180, -60, 0)]
    expect shown(ann, id).dishes[0].outcome is :left_out(:no_room(_))
  })
}

test "a dish keeps its place if it's brought forward into an oven that's been left on for it" {
  play(() => {
    Supper { id, steward, ann, bo } = ham_and_lasagne()
    _ = bring(bo, id, recipe("Buns", [(180, 20)], keeps: :all_day, rest_minutes: 80))
    wait_until("16:44:30")
    change_dish(bo, id, "Buns", recipe("Buns", [(180, 20)], keeps: :all_day))
    change_details(steward, id, supper(serves: "17:45"))
    expect baking(ann, id) == [("Lasagne", 180, -60, 0), ("Buns", 180, -85, -65)]
  })
}
