import test_tabs { css }
import server/scenarios
import /share/dish { Recipe }
import ../helpers/entries { pie, recipe }
import ../helpers/requests { bring, fix_plan }
import ../helpers/seasons { Seasons, add_named, seasons }
import ../helpers/suppers { Supper, busy_feast, busy_supper }
import ../main { play }

with scenarios, test_tabs

test "every screen of a busy meal fits on a phone, even with a long name in it" {
  set_time_limit(120s)
  play(() => {
    feast = busy_feast()
    _ = bring(feast.steward, feast.id, Recipe { ..pie(), name: "W".repeat(60) })
    tab = feast.steward.open_tab("/")
    tab.resize(360, 740)
    for is_fixed in [false, true] {
      if is_fixed { fix_plan(feast.steward, feast.id) }
      for part in ["", "/timetable", "/dishes", "/kitchen", "/new-dish"] {
        tab.visit("/meals/{feast.id}{part}")
        expect not tab.overflows_horizontally(css("html"))
      }
    }

    tab.visit("/meals/{feast.id}/timetable")
    tab.click("{"W".repeat(60)} is late")
    tab.type("Time to go in", "18:00")
    expect not tab.overflows_horizontally(css("dialog"))
    tab.click("See what changes")
    expect tab.is_visible("Agree") and not tab.overflows_horizontally(css("dialog"))
  })
}

test "the times of the dishes that a delay would move stay in one column, beside their names" {
  set_time_limit(120s)
  play(() => {
    Supper { id, steward, ann, .. } = busy_supper()
    for name in ["Sage and onion stuffing", "Tomatoes stuffed with rice, herbs and pine nuts"] {
      _ = bring(ann, id, Recipe { ..pie(), name })
    }

    fix_plan(steward, id)
    tab = steward.open_tab("/meals/{id}/timetable")
    tab.resize(360, 740)
    tab.click("Put the meal back")
    tab.type("New serving time", "18:30")
    tab.click("See what changes")
    (names, times) = (tab.bounding_boxes(css(".effect b")), tab.bounding_boxes(css(".effect span")))
    expect times.size == 5
    for i, it in times {
      expect (it.x + it.width - times[0].x - times[0].width).abs() < 1.0
      expect it.x >= names[i].x + names[i].width
    }
  })
}

test "the dishes to bring again fit on a phone, even with long names and six temperatures" {
  set_time_limit(120s)
  play(() => {
    Seasons { spring, steward, ann, .. } = seasons()
    id = add_named(steward, "W".repeat(80), "2027-03-20")
    _ = bring(ann, id, recipe("W".repeat(60), List.filled_by(6, i => (150 + 10 * i, 715 - i))))
    tab = ann.open_tab("/meals/{spring}/new-dish")
    tab.resize(360, 740)
    expect tab.count(css(".offers li")) == 2 and not tab.overflows_horizontally(css("html"))
    expect not tab.overflows_horizontally(css(".offers small", showing: "From WW"))
    expect tab.bounding_box(css(".offers")).y < tab.bounding_box(css("main form")).y
  })
}
