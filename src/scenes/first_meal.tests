// README.md's example, typed in just as it says. Keep the two in step.
import test_tabs { css }
import server/scenarios
import ../account { signed_in }
import ../main { play }

with scenarios, test_tabs

test "the first meal comes out as README.md shows it" {
  play(() => {
    tab = signed_in("admin").open_tab("/")
    tab.click("Plan a meal")
    tab.type("Meal", "Harvest supper")
    tab.type("Date", "2027-03-02")
    tab.type("Kitchen opens", "14:00")
    tab.type("Serving time", "18:00")
    tab.click("Add the meal")

    tab.click("Add an oven")
    tab.type("Name", "Range")
    tab.type("Rack width (cm)", "60")
    tab.type("Rack depth (cm)", "40")
    tab.click("Save the oven")
    expect tab.texts(css(".oven p"))
      == ["2 racks of 60 × 40 cm", "Up to 250 °C", "15 min to preheat", "10 min to change heat"]

    tab.click("Plan")
    for (name, pan, settings, rest, wait) in [
      ("Roast", "Roaster", [(200, 60)][..], 15, "half_an_hour"),
      ("Gratin", "Baking dish", [(180, 50), (200, 40)][..], 0, "half_an_hour"),
      ("Cake", "Loaf tin", [(160, 45)][..], 0, "all_day"),
    ] {
      tab.click("Add a dish")
      tab.type("Dish", name)
      tab.click(pan)
      for i, setting in settings {
        if i > 0 { tab.click("Another temperature") }
        tab.type("Temperature {i + 1}", "{setting.0}")
        tab.type("Minutes {i + 1}", "{setting.1}")
      }

      tab.type("Minutes it must rest", "{rest}")
      tab.type("Then it can wait", wait)
      tab.click("Add the dish")
    }

    tab.click("Timetable")
    expect tab.texts(css(".slot h2, .what b, .serve b")) == [
      "3:35 PM", "Preheat Range to 160 °C",
      "3:50 PM", "Put Cake in Range",
      "4:35 PM", "Take Cake out of Range", "Turn Range to 200 °C",
      "4:45 PM", "Put Roast in Range",
      "5:20 PM", "Put Gratin in Range",
      "5:45 PM", "Take Roast out of Range",
      "6:00 PM", "Take Gratin out of Range", "Switch off Range",
      "6:00 PM", "Serve",
    ]
  })
}
