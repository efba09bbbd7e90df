import test_tabs { css, open_blank_tab }
import server/scenarios { anonymous, wait }
import ./account { joined, sign_in_by_form, signed_in }
import ./helpers { add_meal, supper }
import ./main { play }

with scenarios

test "a steward plans a meal, and a cook elsewhere sees it by the hall's clock" with test_tabs {
  play(() => {
    (office, home) = (open_blank_tab(), joined("ann").open_tab("/"))
    expect home.has_text(css("main"), "No meal is coming up") and not home.is_visible("Plan a meal")
    office.set_time_zone("America/Chicago")
    office.visit("/")
    sign_in_by_form(office, "admin", "a-password")
    office.click("Plan a meal")
    office.type("Meal", "Fish fry")
    office.type("Date", "2027-03-05")
    office.type("Kitchen opens", "20:00")
    office.type("Serving time", "19:00")
    office.click("Add the meal")
    expect office.is_visible("The kitchen has to open before the meal is served.")

    office.type("Kitchen opens", "15:00")
    office.click("Add the meal")
    wait(15s)
    expect home.texts(css("li h3")) == ["Fish fry"]
    expect home.has_text(css("li"), "Friday, March 5, 2027 at 7:00 PM")
  })
}

test "meals are listed from the nearest, and move down once they're served" {
  play(() => {
    steward = signed_in("admin")
    ids = ["2027-03-09", "2027-03-01", "2027-03-06", "2027-03-02"].map(
      it => add_meal(steward, date: it)
    )
    wait(34h)
    listed = steward.send(Server.meals.list())
    expect listed.coming.map(it => it.id) == [ids[2], ids[0]]
    expect listed.served.map(it => it.id) == [ids[3], ids[1]]
  })
}

test "a meal needs a steward, a time that's still to come and a known zone" {
  play(() => {
    steward = signed_in("admin")
    adding = Server.meals.add("UTC", :metric, supper())
    expect joined("ann").send(adding) fails e and e.kind is :forbidden
    expect anonymous().send(Server.meals.list()) fails e and e.kind is :signed_out
    for (zone, typed, reason) in [
      ("UTC", supper(date: "2027-02-28"), "already passed"),
      ("Asia/Tokyo", supper(date: "2027-03-01"), "already passed"),
      ("UTC", supper(date: "9999-12-31"), "Check the year"),
      ("UTC", supper(opens: "18:00"), "has to open before"),
      ("Europe/Berlin", supper(date: "2027-03-28", opens: "02:30"), "clocks skip"),
      ("Mars/Olympus", supper(), "time zone"),
    ] {
      expect steward.send(Server.meals.add(zone, :metric, typed)) fails e
        and e.message.contains(reason)
    }
  })
}
