// The drawings of the racks.
import test_tabs { BrowserTab, css }
import server/scenarios
import /share/dish { Pan }
import ../account { signed_in }
import ../helpers/entries { recipe }
import ../helpers/requests { add_supper, bring }
import ../helpers/suppers { busy_supper }
import ../main { play }

with scenarios, test_tabs

test "the slider shows each oven's dial and pans at any minute, starting with the fullest" {
  play(() => {
    supper = busy_supper()
    tab = supper.ann.open_tab("/meals/{supper.id}")
    shown = css(".scrubber b, .dial-at, .pan")
    expect tab.texts(shown) == ["5:30 PM", "At 200 °C", "Roast", "Pie"]
    tab.type("Time", "-51")
    expect tab.texts(shown) == ["5:09 PM", "At 160 °C", "Cake"]
    tab.type("Time", "-50")
    expect tab.texts(shown) == ["5:10 PM", "On its way to 200 °C"]
    tab.type("Time", "-40")
    expect tab.texts(shown) == ["5:20 PM", "At 200 °C", "Roast"]
  })
}

test "each pan is drawn to scale where it lies, on the plan and beside its step" {
  play(() => {
    steward = signed_in("admin")
    id = add_supper(steward)

    // The rack is 60 by 40, and tall dishes can only use the lower one.
    for (name, minutes, depth) in [("Ham", 90, 25), ("Loaf", 60, 15)] {
      pan = Pan { width: 50, depth, is_tall: true }
      _ = bring(steward, id, recipe(name, [(180, minutes)], pan: pan, keeps: :barely))
    }

    tab = steward.open_tab("/meals/{id}")
    expect tab.texts(css(".inside small")) == ["Rack 1 is out, for a tall dish", "Rack 2"]
    expect drawn(tab, ".rack", ".pan") == [(0, 0, 50, 25), (0, 25, 50, 15)]

    tab.click("Timetable")
    expect drawn(tab, ".slot:nth-child(2) .rack", ".pan") == [(0, 0, 50, 25)]
    expect drawn(tab, ".slot:nth-child(3) .rack", ".chosen") == [(0, 25, 50, 15)]
    expect tab.texts(css(".what small")).map(it => it.contains("rack above"))
      == [true, false, false, true]
  })
}

// The left, back, width and depth of each pan, in centimeters.
fn drawn(tab: BrowserTab, rack: Str, pans: Str) -> List<(Int, Int, Int, Int)> {
  whole = tab.bounding_box(css(rack))
  scale = 60.0 / whole.width
  tab.bounding_boxes(css("{rack} {pans}")).map(box => {
    (left, back) = (box.x - whole.x, box.y - whole.y)
    (cm(left, scale), cm(back, scale), cm(box.width, scale), cm(box.height, scale))
  })
}

fn cm(pixels: F64, scale: F64) -> Int { (pixels * scale).round().to_int() else never }
