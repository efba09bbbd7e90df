// What the plan's screen shows, against answers that were worked out by hand.
import test_tabs { css }
import server/scenarios { wait }
import /share/kitchen { Oven }
import ../account { signed_in }
import ../helpers/entries { oven, pie, recipe }
import ../helpers/requests { add_meal, add_supper, bring }
import ../helpers/suppers { busy_supper }
import ../main { play }
import ../ovens

with scenarios, test_tabs

test "a cook sees the figures, their own dishes, and the one that doesn't fit" {
  play(() => {
    supper = busy_supper()
    supper.steward.send(Server.ovens.add(supper.id, Oven { ..oven(name: "Toy"), width: 10 }))
    tab = supper.ann.open_tab("/")
    tab.click("Spring supper")
    expect tab.texts(css(".stats dd")) == ["3 of 4", "4:05 PM", "1 of 2", "2"]
    expect tab.texts(css(".left-out b")) == ["Pizza, from bo"]
    expect tab.texts(css(".left-out p")) == ["No oven that holds its pan gets hot enough."]
    expect tab.texts(css(".own h3")) == ["Cake", "Pie"]
    expect tab.texts(css(".own p")) == [
      "50 min at 160 °C",
      "4:20 PM to 5:10 PM",
      "Range, rack 2",
      "30 min at 200 °C",
      "5:30 PM to 6:00 PM",
      "Range, rack 2",
    ]
  })
}

test "the chart draws each heat and each dish to scale" {
  play(() => {
    supper = busy_supper()
    tab = supper.bo.open_tab("/meals/{supper.id}")
    expect tab.texts(css(".marks span")) == ["6:00 PM", "5:30 PM", "5:00 PM", "4:30 PM", "4:00 PM"]
    expect tab.texts(css(".heat")) == ["160°", "200°"]

    // The chart is two hours wide, and begins at 4:00.
    track = tab.bounding_box(css(".dial"))
    for (bars, expected) in [
      (".warming", [(5, 15), (70, 10)][..]),
      (".heat", [(20, 50), (80, 40)][..]),
      (".bar", [(20, 50), (80, 40), (90, 30)][..]),
    ] {
      drawn = tab.bounding_boxes(css(bars))
      expect drawn.map(
        box => (minutes(box.x - track.x, track.width), minutes(box.width, track.width))
      ) == expected
    }
  })
}

test "a short bar shows its start time, at either end of the chart" {
  width = each(1280, 360)
  play(() => {
    steward = signed_in("admin")
    id = add_supper(steward)
    _ = bring(steward, id, recipe("Buns", [(180, 14)], rest_minutes: 190))
    _ = bring(steward, id, recipe("Rolls", [(180, 14)]))
    tab = steward.open_tab("/meals/{id}")
    tab.resize(width, 800)
    expect tab.texts(css(".bar span")) == ["2:36 PM", "5:46 PM"]
    track = tab.bounding_box(css(".dial"))
    expect tab.bounding_boxes(css(".bar span"))
      .all(it => it.width > 40.0 and track.x <= it.x and it.x + it.width <= track.x + track.width)
  })
}

fn minutes(length: F64, whole: F64) -> Int { (120.0 * length / whole).round().to_int() else never }

test "a dish waits for an oven, and gets its place as soon as there is one" {
  play(() => {
    steward = signed_in("admin")
    id = add_meal(steward)
    tab = steward.open_tab("/meals/{id}")
    expect tab.has_text(css("main"), "Nobody has added a dish yet")
    _ = bring(steward, id, pie())
    wait(15s)
    expect tab.texts(css(".left-out p")) == ["No ovens are listed yet."]
    expect tab.texts(css(".stats dd")) == ["0 of 1", "Not yet", "0 of 0", "0"]

    steward.send(Server.ovens.add(id, oven()))
    wait(15s)
    expect tab.count(css(".left-out")) == 0 and tab.is_visible("40 min at 180 °C")
  })
}

test "a cook whose dish has no room is told what would help, and it does" {
  play(() => {
    supper = busy_supper()
    _ = bring(supper.ann, supper.id, recipe("Flan", [(185, 30)], keeps: :barely))
    tab = supper.ann.open_tab("/meals/{supper.id}")
    expect tab.texts(css(".advice"))
      == ["There's room if it can wait up to 2 hours.", "There may be room if it can take 200 °C."]

    tab.click("Change Flan")
    tab.type("Temperature 1", "200")
    tab.click("Save")
    expect tab.texts(css(".own h3")).has("Flan") and tab.count(css(".advice")) == 0
  })
}
