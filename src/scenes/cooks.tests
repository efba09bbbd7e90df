// A cook's own dishes, through the page.
import test_tabs { BrowserTab, css }
import server/scenarios { wait }
import ../account { joined, signed_in }
import ../helpers/entries { pie, recipe }
import ../helpers/requests { add_supper, baking, bring, shown }
import ../main { play }

with scenarios, test_tabs

fn fill_in_pie(tab: BrowserTab) {
  tab.type("Dish", "Pie")
  tab.click("Pie dish")
  tab.type("Temperature 1", "180")
  tab.type("Minutes 1", "40")
}

test "a cook lists a heat that's in use, and their dish is given its time for that" {
  play(() => {
    id = add_supper(signed_in("admin"))
    _ = bring(joined("bo"), id, recipe("Roast", [(200, 50)], keeps: :barely))
    tab = joined("ann").open_tab("/meals/{id}/dishes")
    tab.click("Add a dish")
    fill_in_pie(tab)
    tab.click("List 200 °C")
    tab.type("Minutes 2", "30")
    tab.type("Minutes it must rest", "5")
    tab.click("Add the dish")

    tab.visit("/meals/{id}/dishes")
    expect tab.texts(css("tbody b")) == ["Pie", "Roast"]
    expect tab.has_text(css("tbody"), "25 × 25 cm")
    expect tab.texts(css(".badge.primary")) == ["30 min at 200 °C", "50 min at 200 °C"]
    expect tab.texts(css(".outcome span")) == ["5:25 PM to 5:55 PM", "5:10 PM to 6:00 PM"]
    expect tab.is_visible("Change Pie") and not tab.is_visible("Change Roast")
  })
}

test "a mistake is explained, and what was typed stays" {
  play(() => {
    tab = joined("ann").open_tab("/meals/{add_supper(signed_in("admin"))}/new-dish")
    fill_in_pie(tab)
    tab.type("Minutes 1", "0")
    tab.click("Add the dish")
    expect tab.is_visible("Enter from 1 to 720 minutes.")
    tab.type("Minutes 1", "40")
    tab.type("Temperature 1", "350")
    tab.click("Add the dish")
    expect tab.is_visible("350 °C isn't on the dial, which runs from 50 to 300 °C.")
    expect tab.value("Dish") == "Pie"
  })
}

test "a dish is added once, whatever the network does" {
  play(() => {
    (id, ann) = (add_supper(signed_in("admin")), joined("ann"))
    tab = ann.open_tab("/meals/{id}/new-dish")
    fill_in_pie(tab)
    tab.set_network(each(:lost_request(1), :lost_reply(1), :repeat(5s)))
    tab.click("Add the dish")
    wait(45s)
    expect baking(ann, id) == [("Pie", 180, -40, 0)]
  })
}

test "a cook drops a temperature, and then withdraws the dish" {
  play(() => {
    (id, ann) = (add_supper(signed_in("admin")), joined("ann"))
    address = "/meals/{id}/dishes/{bring(ann, id, pie())}"
    expect joined("bo").open_tab(address).is_visible("Only its cook can change a dish.")

    tab = ann.open_tab(address)
    tab.click("Remove temperature 1")
    tab.click("Save")
    expect baking(ann, id) == [("Pie", 200, -30, 0)]

    tab.click("Change Pie")
    tab.click("Withdraw the dish")
    tab.click("Withdraw")
    expect shown(ann, id).dishes.is_empty() and tab.address() == "/meals/{id}"
  })
}
