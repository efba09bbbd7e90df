import calls { Edit, Seen }
import test_tabs { css }
import server/scenarios { wait }
import /share/dish { Pan, Recipe }
import ../account { joined, signed_in }
import ../dishes
import ../helpers/entries { whole_rack }
import ../helpers/requests { add_meal, add_supper, baking, bring, dish_named, fix_plan, shown }
import ../helpers/suppers { Supper, supper_of }
import ../main { play }

with scenarios

test "setting a dish aside gives its place to one that's waiting, which then keeps it"
    with test_tabs {
  play(() => {
    Supper { id, steward, ann, bo } = supper_of(whole_rack("Ham"), whole_rack("Turkey"), racks: 1)
    (tab, cook) = (steward.open_tab("/meals/{id}/dishes"), ann.open_tab("/meals/{id}"))
    tab.click("Set aside Ham")
    tab.click("Set it aside")
    expect baking(bo, id) == [("Turkey", 180, -60, 0)]
    wait(15s)
    expect cook.texts(css(".left-out b, .left-out p"))
      == ["Ham, from ann", "A steward has set it aside."]
    expect not cook.is_visible("Bring back Ham")

    tab.click("Bring back Ham")
    expect baking(bo, id) == [("Turkey", 180, -60, 0)]
    expect tab.has_text(css("main"), "No room was found")
  })
}

test "only a steward brings a dish back, and not once the plan is fixed" {
  play(() => {
    (steward, ann) = (signed_in("admin"), joined("ann"))
    id = add_supper(steward)
    (ham, turkey) = (bring(ann, id, whole_rack("Ham")), bring(ann, id, whole_rack("Turkey")))
    setting_aside = Server.dishes.set_aside(id, ham, Seen.of(whole_rack("Ham")))
    expect ann.send(setting_aside) fails e and e.kind is :forbidden
    steward.send(setting_aside)
    expect ann.send(Server.dishes.bring_back(id, ham, Seen.of(whole_rack("Ham")))) fails e
      and e.kind is :forbidden
    _ = ann.send(Server.dishes.update(id, ham, Edit.of(whole_rack("Ham"), whole_rack("Gammon"))))
    expect steward.send(setting_aside) fails e and e.code == "changed_elsewhere"
    expect shown(ann, id).dishes[0].outcome == :left_out(:set_aside)

    fix_plan(steward, id)
    expect steward.send(Server.dishes.bring_back(id, ham, Seen.of(whole_rack("Gammon")))) fails e
      and e.message.contains("Reopen")
    expect steward.send(Server.dishes.set_aside(id, turkey, Seen.of(whole_rack("Turkey")))) fails e
      and e.message.contains("Reopen")
  })
}

test "a dish that's set aside doesn't count toward a full meal" {
  play(() => {
    steward = signed_in("admin")
    id = add_meal(steward)
    for cook in ["a", "b", "c", "d", "e"].map(name => joined(name)) {
      for _ in 0..12 { _ = bring(cook, id, whole_rack("Ham")) }
    }

    expect bring(steward, id, whole_rack("Turkey")) fails e and e.message.contains("has 60 dishes")
    ham = dish_named(steward, id, "Ham").id
    steward.send(Server.dishes.set_aside(id, ham, Seen.of(whole_rack("Ham"))))
    expect bring(signed_in("a"), id, whole_rack("Turkey")) fails e
      and e.message.contains("up to 12")
    _ = bring(steward, id, whole_rack("Turkey"))
    expect steward.send(Server.dishes.bring_back(id, ham, Seen.of(whole_rack("Ham")))) fails e
      and e.message.contains("has 60 dishes")
  })
}
