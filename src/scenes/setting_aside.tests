import calls { Edit, Seen }
import test_tabs { css }
import server/scenarios { wait }
import /share/dish { Pan, Recipe }
import ../account { joined, signed_in }
import ../dishes
import ../helpers/entries { recipe }
import ../helpers/requests { add_meal, add_supper, baking, bring, fix_plan, shown }
import ../main { play }

with scenarios

// It fills a rack until the meal, so a one-rack oven has room for just one.
fn roast(name: Str) -> Recipe {
  recipe(name, [(180, 60)], pan: Pan { width: 60, depth: 40 }, keeps: :barely)
}

test "setting a dish aside gives its place to one that's waiting, which then keeps it"
    with test_tabs {
  play(() => {
    (steward, ann, bo) = (signed_in("admin"), joined("ann"), joined("bo"))
    id = add_supper(steward, racks: 1)
    _ = (bring(ann, id, roast("Ham")), bring(bo, id, roast("Turkey")))
    (tab, cook) = (steward.open_tab("/meals/{id}/dishes"), ann.open_tab("/meals/{id}"))
    tab.click("Set aside Ham")
    tab.click("Set it aside")
    expect baking(bo, id) == [("Turkey", 180, -60, 0)]
    wait(15s)
    expect cook.texts(css(".left-out b, .left-out p"))
      == ["Ham, from ann", "A steward has set it aside."]
    expect not cook.is_visible("Bring back Ham")

    tab.click("Bring back Ham")
    expect baking(bo, id) == [("Turkey", 180, -60, 0)]
    expect tab.has_text(css("main"), "No room was found")
  })
}

test "only a steward brings a dish back, and not once the plan is fixed" {
  play(() => {
    (steward, ann) = (signed_in("admin"), joined("ann"))
    id = add_supper(steward)
    (ham, turkey) = (bring(ann, id, roast("Ham")), bring(ann, id, roast("Turkey")))
    setting_aside = Server.dishes.set_aside(id, ham, Seen.of(roast("Ham")))
    expect ann.send(setting_aside) fails e and e.kind is :forbidden
    steward.send(setting_aside)
    expect ann.send(Server.dishes.bring_back(id, ham, Seen.of(roast("Ham")))) fails e
      and e.kind is :forbidden
    _ = ann.send(Server.dishes.update(id, ham, Edit.of(roast("Ham"), roast("Gammon"))))
    expect steward.send(setting_aside) fails e and e.code == "changed_elsewhere"
    expect shown(ann, id).dishes[0].outcome == :left_out(:set_aside)

    fix_plan(steward, id)
    expect steward.send(Server.dishes.bring_back(id, ham, Seen.of(roast("Gammon")))) fails e
      and e.message.contains("Reopen")
    expect steward.send(Server.dishes.set_aside(id, turkey, Seen.of(roast("Turkey")))) fails e
      and e.message.contains("Reopen")
  })
}

test "a dish that's set aside doesn't count toward a full meal" {
  play(() => {
    steward = signed_in("admin")
    id = add_meal(steward)
    for cook in ["a", "b", "c", "d", "e"].map(name => joined(name)) {
      for _ in 0..12 { _ = bring(cook, id, roast("Ham")) }
    }

    expect bring(steward, id, roast("Turkey")) fails e and e.message.contains("has 60 dishes")
    steward.send(Server.dishes.set_aside(id, 1, Seen.of(roast("Ham"))))
    expect bring(signed_in("a"), id, roast("Turkey")) fails e and e.message.contains("up to 12")
    _ = bring(steward, id, roast("Turkey"))
    expect steward.send(Server.dishes.bring_back(id, 1, Seen.of(roast("Ham")))) fails e
      and e.message.contains("has 60 dishes")
  })
}
