// A meal's times read as they were typed, whatever the reader's device believes about the clocks.
import test_tabs { css, open_blank_tab }
import server/scenarios { move_clock }
import ../account { sign_in_by_form, signed_in }
import ../helpers/delay_dialog { ask, effect }
import ../helpers/entries { oven, roast, supper }
import ../helpers/requests { bring, fix_plan }
import ../main { play }
import ../meals
import ../ovens

with scenarios, test_tabs

// Chromium 156 and the server have different rules for Cuba's clocks this winter.
test "in Havana, every screen has the meal at the time that was typed" {
  device_zone = each("America/Havana", "Pacific/Kiritimati")
  (date, month, day) = each(("2027-01-16", "January", "16"), ("2027-03-06", "March", "6"))
  play(() => {
    move_clock(-50 * 24h)
    steward = signed_in("admin")
    id = steward.send(Server.meals.add("America/Havana", :metric, false, supper(date: date)))
    steward.send(Server.ovens.add(id, oven()))
    _ = bring(steward, id, roast())
    fix_plan(steward, id)
    tab = open_blank_tab()
    tab.set_time_zone(device_zone)
    tab.visit("/")
    sign_in_by_form(tab, "admin", "a-password")
    heading: Text = "Saturday, {month} {day}, 2027 at 6:00 PM"
    expect tab.texts(css("li .muted")) == [heading] and tab.texts(css(".leaf b")) == [day]

    tab.click("Spring supper")
    expect tab.is_visible(heading) and tab.texts(css(".stats dd"))[1] == "4:15 PM"
    expect tab.texts(css(".own p"))[1] == "4:30 PM to 5:30 PM"
    tab.click("Dishes")
    expect tab.texts(css(".outcome span")) == ["4:30 PM to 5:30 PM"]
    tab.click("Kitchen")
    expect tab.texts(css(".stats dd")) == ["{month[..3]} {day}, 2027", "2:00 PM", "6:00 PM"]
    tab.click("Timetable")
    expect tab.texts(css(".slot h2")) == ["4:15 PM", "4:30 PM", "5:30 PM", "6:00 PM"]

    ask(tab, "Roast is late", "16:42")
    expect effect(tab) == ["The meal would be at 6:12 PM.", "Roast", "4:42 PM to 5:42 PM"]
    tab.click("Agree")
    expect tab.texts(css(".put-back")) == ["The meal has been put back from 6:00 PM to 6:12 PM."]
  })
}

test "a timetable follows the hall's clock as it goes forward" {
  play(() => {
    steward = signed_in("admin")
    typed = supper(date: "2027-03-28", opens: "00:30", serves: "04:00")
    id = steward.send(Server.meals.add("Europe/Berlin", :metric, false, typed))
    steward.send(Server.ovens.add(id, oven()))
    _ = bring(steward, id, roast())
    expect steward.open_tab("/meals/{id}/timetable").texts(css(".slot h2"))
      == ["1:15 AM", "1:30 AM", "3:30 AM", "4:00 AM"]
  })
}
