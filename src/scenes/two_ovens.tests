import test_tabs { css }
import server/scenarios
import /share/dish { Pan }
import /share/kitchen { Oven }
import ../account { signed_in }
import ../helpers/entries { rack_pan, recipe }
import ../helpers/requests { add_supper, bring }
import ../main { play }
import ../ovens

with scenarios, test_tabs

test "each dish is shown in its own oven, and on its own rack" {
  play(() => {
    steward = signed_in("admin")
    id = add_supper(steward)
    stone = Oven { name: "Stone", racks: 1, width: 35, depth: 35, hottest: 300 }
    steward.send(Server.ovens.add(id, stone))

    // The first two each fill one of the range's racks, and only the stone is hot enough for pizza.
    _ = bring(steward, id, recipe("Roast", [(180, 60)], pan: rack_pan))
    _ = bring(steward, id, recipe("Gratin", [(180, 30)], pan: rack_pan))
    _ = bring(steward, id, recipe("Pizza", [(280, 10)], pan: Pan { width: 30, depth: 30 }))

    tab = steward.open_tab("/meals/{id}")
    expect tab.texts(css(".oven h3, .heat, .name > :first-child"))
      == ["Range", "180°", "Roast", "Gratin", "Stone", "280°", "Pizza"]
    expect tab.texts(css(".inside :is(h3, p, small, .pan)")) == [
      "Range", "At 180 °C", "Rack 1", "Gratin", "Rack 2", "Roast",
      "Stone", "At 280 °C", "Rack 1", "Pizza",
    ]
    tab.type("Time", "-26")
    expect tab.texts(css(".dial-at")) == ["At 180 °C", "Off"]

    tab.click("Timetable")
    expect tab.texts(css(".what b")) == [
      "Preheat Range to 180 °C",
      "Put Roast in Range",
      "Put Gratin in Range",
      "Preheat Stone to 280 °C",
      "Put Pizza in Stone",
      "Take Roast out of Range",
      "Take Gratin out of Range",
      "Take Pizza out of Stone",
      "Switch off Range",
      "Switch off Stone",
    ]
    expect tab.count(css(".rack")) == 3 and tab.count(css(".pan")) == 3
  })
}
