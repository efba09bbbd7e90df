import test_tabs { css }
import server/scenarios
import ./account { joined, signed_in }
import ./helpers/entries { oven }
import ./helpers/requests { add_meal, add_supper, shown }
import ./main { play }

with scenarios

test "a steward adds, corrects and removes an oven" with test_tabs {
  play(() => {
    steward = signed_in("admin")
    tab = steward.open_tab("/meals/{add_meal(steward)}/kitchen")
    expect tab.has_text(css("main"), "No ovens are listed yet")
    tab.click("Add an oven")
    tab.type("Name", "Big range")
    tab.type("Racks", "3")
    tab.type("Hottest (°C)", "450")
    tab.click("Save the oven")
    expect tab.is_visible("450 °C isn't on the dial, which runs from 50 to 300 °C.")
    tab.type("Hottest (°C)", "230")
    tab.click("Save the oven")

    tab.click("Edit Big range")
    tab.type("Rack width (cm)", "70")
    tab.click("Save the oven")
    expect tab.texts(css(".oven p"))
      == ["3 racks of 70 × 38 cm", "Up to 230 °C", "15 min to preheat", "10 min to change heat"]

    tab.click("Remove Big range")
    tab.click("Remove")
    expect tab.count(css(".oven")) == 0
  })
}

test "a cook sees the ovens, but can't change them" with test_tabs {
  play(() => {
    (id, ann) = (add_supper(signed_in("admin")), joined("ann"))
    tab = ann.open_tab("/meals/{id}/kitchen")
    expect tab.texts(css(".oven h3")) == ["Range"] and tab.count(css("main button")) == 0

    range = shown(ann, id).ovens[0]
    change = Edit.of(range.oven, oven(racks: 5))
    expect ann.send(Server.ovens.add(id, oven(name: "Mine"))) fails e and e.kind is :forbidden
    expect ann.send(Server.ovens.update(id, range.id, change)) fails e and e.kind is :forbidden
    expect ann.send(Server.ovens.remove(id, range.id, Seen.of(range.oven))) fails e
      and e.kind is :forbidden
  })
}

test "ovens have different names, and there are at most eight" {
  play(() => {
    steward = signed_in("admin")
    id = add_supper(steward)
    expect steward.send(Server.ovens.add(id, oven(name: " range"))) fails e
      and e.message == "Another oven has that name."
    for number in 2..=8 {
      steward.send(Server.ovens.add(id, oven(name: "Oven {number}")))
    }

    expect steward.send(Server.ovens.add(id, oven(name: "Ninth"))) fails e
      and e.message == "A meal can have up to 8 ovens."
  })
}

test "an oven isn't changed or removed from a screen that's out of date" {
  play(() => {
    steward = signed_in("admin")
    id = add_supper(steward)
    seen = shown(steward, id).ovens[0]
    changing = Server.ovens.update(id, seen.id, Edit.of(seen.oven, oven(racks: 5)))
    _ = steward.send(Server.ovens.update(id, seen.id, Edit.of(seen.oven, oven(racks: 3))))
    expect steward.send(changing) fails e and e.code == "changed_elsewhere"
    expect steward.send(Server.ovens.remove(id, seen.id, Seen.of(seen.oven))) fails e
      and e.code == "changed_elsewhere"

    steward.send(Server.ovens.remove(id, seen.id, Seen.of(oven(racks: 3))))
    expect steward.send(changing) fails e and e.message == "That oven has been removed."
  })
}
