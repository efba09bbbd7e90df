// A dish that has a place, while another is waiting for it.
import test_tabs { BrowserTab, css }
import server/scenarios { TestClient, wait }
import /share/dish { Pan, Recipe }
import ../account { joined, signed_in }
import ../helpers/entries { recipe, supper, whole_rack }
import ../helpers/requests {
  add_supper, baking, bring, change_details, change_dish, shown, wait_until,
}
import ../helpers/suppers { Supper, supper_of }
import ../main { play }

with scenarios

// Bo's lasagne has the only rack. Ann's ham was added first, so it would win in a fresh plan.
fn ham_and_lasagne() -> Supper {
  made = supper_of(whole_rack("Ham", temperature: 280), whole_rack("Lasagne"), racks: 1)
  change_dish(made.ann, made.id, "Ham", whole_rack("Ham"))
  expect baking(made.ann, made.id) == [("Lasagne", 180, -60, 0)]
  made
}

test "a dish keeps its place when the meal is brought forward on the day" {
  play(() => {
    Supper { id, steward, ann, .. } = ham_and_lasagne()
    wait_until("15:00:00")
    change_details(steward, id, supper(serves: "17:50"))
    expect baking(ann, id) == [("Lasagne", 180, -60, 0)]
    expect shown(ann, id).dishes[0].outcome is :left_out(:no_room(_))
  })
}

test "a dish keeps its place if it's brought forward into an oven that's been left on for it" {
  play(() => {
    Supper { id, steward, ann, bo } = ham_and_lasagne()
    _ = bring(bo, id, recipe("Buns", [(180, 20)], keeps: :all_day, rest_minutes: 80))
    wait_until("16:44:30")
    change_dish(bo, id, "Buns", recipe("Buns", [(180, 20)], keeps: :all_day))
    change_details(steward, id, supper(serves: "17:45"))
    expect baking(ann, id) == [("Lasagne", 180, -60, 0), ("Buns", 180, -85, -65)]
  })
}

fn editor(cook: TestClient, meal_id: Str, name: Str) -> BrowserTab {
  tab = cook.open_tab("/meals/{meal_id}")
  tab.click("Change {name}")
  tab
}

test "a cook is told why a change would leave their dish out, and is asked first" with test_tabs {
  play(() => {
    Supper { id, bo, .. } = ham_and_lasagne()
    (before, tab) = (shown(bo, id), editor(bo, id, "Lasagne"))
    tab.type("Minutes 1", "600")
    tab.click("Save")
    expect shown(bo, id) == before
    expect tab.has_text(css("dialog"), "It would be too long for the kitchen's hours.")
    tab.click("Keep editing")
    expect shown(bo, id) == before and tab.value("Minutes 1") == "600"

    tab.click("Save")
    tab.click("Save anyway")
    expect shown(bo, id).dishes[1].recipe == whole_rack("Lasagne", minutes: 600)
    expect baking(bo, id) == [("Ham", 180, -60, 0)] and tab.address() == "/meals/{id}"
  })
}

test "a change that costs no place is saved without asking" with test_tabs {
  (who, name, minutes) = each(("bo", "Lasagne", 55), ("ann", "Ham", 600))
  play(() => {
    (id, cook) = (ham_and_lasagne().id, signed_in(who))
    tab = editor(cook, id, name)
    tab.type("Minutes 1", "{minutes}")
    tab.click("Save")
    expect shown(cook, id).dishes.any(it => it.recipe == whole_rack(name, minutes: minutes))
    expect baking(cook, id).map(it => it.0) == ["Lasagne"] and tab.address() == "/meals/{id}"
  })
}

test "a cook is asked if the room that their change needs goes while it's being sent"
    with test_tabs {
  play(() => {
    (id, ann, bo) = (add_supper(signed_in("admin"), racks: 1), joined("ann"), joined("bo"))
    _ = bring(ann, id, recipe("Beans", [(180, 60)], keeps: :barely))
    tab = editor(ann, id, "Beans")
    tab.type("Length (cm)", "60")
    tab.set_network(:late_request(5s))
    tab.click("Save")
    _ = bring(bo, id, recipe("Leeks", [(180, 60)], keeps: :barely))
    wait(20s)
    expect baking(ann, id).size == 2 and tab.has_text(css("dialog"), "No room was found")
  })
}

test "a cook is told if it's too late in the day for their change" with test_tabs {
  play(() => {
    Supper { id, bo, .. } = ham_and_lasagne()
    wait_until("16:40:00")
    tab = editor(bo, id, "Lasagne")
    tab.type("Minutes 1", "70")
    tab.click("Save")
    expect tab.has_text(css("dialog"), "It would be too late to have it ready in time.")
  })
}
