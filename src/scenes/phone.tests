import test_tabs { css }
import server/scenarios
import /share/dish { Recipe }
import ../helpers { bring, busy_feast, fix_plan, pie }
import ../main { play }

with scenarios, test_tabs

test "every screen of a busy meal fits on a phone, even with a long name in it" {
  set_time_limit(120s)
  play(() => {
    feast = busy_feast()
    _ = bring(feast.steward, feast.id, Recipe { ..pie(), name: "W".repeat(60) })
    tab = feast.steward.open_tab("/")
    tab.resize(360, 740)
    for is_fixed in [false, true] {
      if is_fixed { fix_plan(feast.steward, feast.id) }
      for part in ["", "/timetable", "/dishes", "/kitchen", "/new-dish"] {
        tab.visit("/meals/{feast.id}{part}")
        expect not tab.overflows_horizontally(css("html"))
      }
    }

    tab.visit("/meals/{feast.id}/timetable")
    tab.click("{"W".repeat(60)} is late")
    tab.type("Time to go in", "18:00")
    expect not tab.overflows_horizontally(css("dialog"))
    tab.click("See what changes")
    expect tab.is_visible("Agree") and not tab.overflows_horizontally(css("dialog"))
  })
}
