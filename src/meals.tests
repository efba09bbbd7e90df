import test_tabs { css, open_blank_tab }
import server/scenarios { anonymous, wait }
import ./account { joined, sign_in_by_form, signed_in }
import ./helpers/entries { oven, supper }
import ./helpers/requests { add_meal, add_supper, shown }
import ./helpers/suppers { busy_supper }
import ./main { play }
import ./ovens

with scenarios

test "a steward plans a meal, and a cook elsewhere sees it by the hall's clock" with test_tabs {
  play(() => {
    (office, home) = (open_blank_tab(), joined("ann").open_tab("/"))
    expect home.has_text(css("main"), "No meal is coming up") and not home.is_visible("Plan a meal")
    office.set_time_zone("America/Chicago")
    office.visit("/")
    sign_in_by_form(office, "admin", "a-password")
    office.click("Plan a meal")
    office.type("Meal", "Fish fry")
    office.type("Date", "2027-03-05")
    office.type("Kitchen opens", "20:00")
    office.type("Serving time", "19:00")
    office.click("Add the meal")
    expect office.is_visible("The kitchen has to open before the meal is served.")

    office.type("Kitchen opens", "15:00")
    office.click("Add the meal")
    wait(15s)
    expect home.texts(css("li h3")) == ["Fish fry"]
    expect home.has_text(css("li"), "Friday, March 5, 2027 at 7:00 PM")
  })
}

test "meals are listed from the nearest, and move down once they're served" {
  play(() => {
    steward = signed_in("admin")
    ids = ["2027-03-09", "2027-03-01", "2027-03-06", "2027-03-02"].map(
      it => add_meal(steward, date: it)
    )
    wait(34h)
    listed = steward.send(Server.meals.list())
    expect listed.coming.map(it => it.id) == [ids[2], ids[0]]
    expect listed.served.map(it => it.id) == [ids[3], ids[1]]
  })
}

test "a meal needs a steward, a time that's still to come and a known zone" {
  play(() => {
    steward = signed_in("admin")
    adding = Server.meals.add("UTC", :metric, false, supper())
    expect joined("ann").send(adding) fails e and e.kind is :forbidden
    expect anonymous().send(Server.meals.list()) fails e and e.kind is :signed_out
    for (zone, typed, reason) in [
      ("UTC", supper(date: "2027-02-28"), "already passed"),
      ("Asia/Tokyo", supper(date: "2027-03-01"), "already passed"),
      ("UTC", supper(date: "9999-12-31"), "Check the year"),
      ("UTC", supper(opens: "18:00"), "has to open before"),
      ("Europe/Berlin", supper(date: "2027-03-28", opens: "02:30"), "clocks skip"),
      ("Mars/Olympus", supper(), "time zone"),
    ] {
      expect steward.send(Server.meals.add(zone, :metric, false, typed)) fails e
        and e.message.contains(reason)
    }
  })
}

test "a new meal can start with the last one's ovens, if they're in the same measures" {
  play(() => {
    steward = signed_in("admin")
    _ = (add_supper(steward, racks: 1), add_supper(steward, racks: 3))
    expect shown(steward, add_meal(steward)).ovens.is_empty()
    in_inches = steward.send(Server.meals.add("UTC", :us, true, supper()))
    expect shown(steward, in_inches).ovens.is_empty()

    next = steward.send(Server.meals.add("UTC", :metric, true, supper()))
    steward.send(Server.ovens.add(next, oven(name: "Spare")))
    expect shown(steward, next).ovens.map(it => it.oven) == [oven(racks: 3), oven(name: "Spare")]
  })
}

test "a steward moves a meal, and then deletes it while a cook is looking" with test_tabs {
  play(() => {
    steward = signed_in("admin")
    address = "/meals/{add_supper(steward)}/kitchen"
    (office, home) = (steward.open_tab(address), joined("ann").open_tab(address))
    office.click("Change the details")
    office.type("Serving time", "19:30")
    office.click("Save")
    wait(15s)
    expect home.texts(css(".stats dd")) == ["Mar 6, 2027", "2:00 PM", "7:30 PM"]

    office.click("Delete the meal")
    office.click("Delete")
    wait(15s)
    expect office.address() == "/" and office.count(css("li h3")) == 0
    expect home.is_visible("There's no such meal. It may have been deleted.")
  })
}

test "only a steward who has seen the latest details can change or delete a meal" {
  play(() => {
    (steward, ann) = (signed_in("admin"), joined("ann"))
    id = add_meal(steward)
    moving = Server.meals.update(id, Edit.of(supper(), supper(serves: "19:00")))
    deleting = Server.meals.delete(id, Seen.of(shown(steward, id).revision))
    expect ann.send(moving) fails e and e.kind is :forbidden
    expect ann.send(deleting) fails e and e.kind is :forbidden

    _ = steward.send(Server.meals.update(id, Edit.of(supper(), supper(opens: "12:00"))))
    expect steward.send(moving) fails e and e.code == "changed_elsewhere"
    expect steward.send(deleting) fails e and e.code == "changed_elsewhere"
  })
}

test "the list tells each cook about their own dishes" with test_tabs {
  play(() => {
    meal = busy_supper()
    (ann, bo) = (meal.ann.open_tab("/"), meal.bo.open_tab("/"))
    expect ann.texts(css("li .row span")) == ["Open for dishes", "4 dishes, 2 from you"]
    expect ann.count(css("li .danger")) == 0
    expect bo.texts(css("li .danger")) == ["1 of yours isn't in the plan"]
  })
}
