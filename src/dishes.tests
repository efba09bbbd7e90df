import tasks
import server/scenarios { anonymous, kill, start, wait }
import ../share/kitchen { Oven }
import ./account { joined, signed_in }
import ./helpers/entries { pie, recipe }
import ./helpers/requests { add_supper, baking, bring, shown }
import ./main { play }
import ./ovens

with scenarios

test "only its cook changes or withdraws a dish, and not even the steward" {
  play(() => {
    (steward, ann, bo) = (signed_in("admin"), joined("ann"), joined("bo"))
    meal_id = add_supper(steward)
    id = bring(ann, meal_id, pie())
    tart = recipe("Tart", [(190, 25)])
    changing = Server.dishes.update(meal_id, id, Edit.of(pie(), tart))
    withdrawing = Server.dishes.withdraw(meal_id, id, Seen.of(pie()))
    for other in [steward, bo] {
      expect other.send(changing) fails e and e.message == "Only its cook can change a dish."
      expect other.send(withdrawing) fails e and e.message == "Only its cook can change a dish."
      expect shown(other, meal_id).dishes.map(it => (it.cook, it.is_mine)) == [("ann", false)]
    }

    expect anonymous().send(withdrawing) fails e and e.kind is :signed_out
    expect ann.send(changing) == tart
    expect ann.send(withdrawing) fails e and e.code == "changed_elsewhere"
    ann.send(Server.dishes.withdraw(meal_id, id, Seen.of(tart)))
    expect ann.send(changing) fails e and e.message == "That dish has been withdrawn."
  })
}

test "each of a dish's temperatures is on the dial, and is listed once" {
  play(() => {
    (meal_id, ann) = (add_supper(signed_in("admin")), joined("ann"))
    id = bring(ann, meal_id, pie())
    for (typed, reason) in [
      (recipe("Pie", [(180, 40), (350, 40)]), "350 °C isn't on the dial"),
      (recipe("Pie", [(180, 40), (180, 50)]), "180 °C is listed twice"),
    ] {
      expect bring(ann, meal_id, typed) fails e and e.message.contains(reason)
      expect ann.send(Server.dishes.update(meal_id, id, Edit.of(pie(), typed))) fails e
        and e.message.contains(reason)
    }
  })
}

test "the dial runs from 50 to 300 °C, or from 150 to 575 °F" {
  (units, lowest, highest) = each((Measures.metric, 50, 300), (Measures.us, 150, 575))
  expect units.check_temperature(each(lowest, highest)) succeeds
  expect units.check_temperature(each(lowest - 1, highest + 1)) fails _
}

test "a cook brings up to twelve dishes, and a meal takes sixty" {
  play(() => {
    steward = signed_in("admin")
    meal_id = add_supper(steward)
    for name in ["ann", "bo", "cy", "di"] {
      cook = joined(name)
      for _ in 0..12 { _ = bring(cook, meal_id, pie()) }
      expect bring(cook, meal_id, pie()) fails e and e.message.contains("up to 12 dishes")
    }

    for _ in 0..12 { _ = bring(steward, meal_id, pie()) }
    expect bring(joined("ed"), meal_id, pie()) fails e and e.message.contains("already has 60")
  })
}

test "dishes don't change once the meal has been served" {
  play(() => {
    (meal_id, ann) = (add_supper(signed_in("admin")), joined("ann"))
    id = bring(ann, meal_id, pie())
    wait(24h * 5 + 9h)
    expect bring(ann, meal_id, pie()) fails e and e.message == "This meal has already been served."
    expect ann.send(Server.dishes.withdraw(meal_id, id, Seen.of(pie()))) fails e
      and e.message == "This meal has already been served."
  })
}

test "a dish is added once, even if it's sent again after the server is killed" {
  play(() => {
    (meal_id, ann) = (add_supper(signed_in("admin")), joined("ann"))
    same_call = ann.with_header("idempotency-key", "k1")
    id = bring(same_call, meal_id, pie())
    kill()
    start([])
    expect bring(same_call, meal_id, pie()) == id
    expect shown(ann, meal_id).dishes.map(it => it.recipe) == [pie()]
  })
}

test "the plan follows each change to the dishes and the ovens" {
  play(() => {
    (steward, ann, bo) = (signed_in("admin"), joined("ann"), joined("bo"))
    meal_id = add_supper(steward)
    _ = bring(ann, meal_id, pie())
    expect baking(bo, meal_id) == [("Pie", 180, -40, 0)]

    roast = recipe("Roast", [(200, 50)], keeps: :barely)
    roast_id = bring(bo, meal_id, roast)
    expect baking(bo, meal_id) == [("Pie", 200, -30, 0), ("Roast", 200, -50, 0)]

    range = shown(steward, meal_id).ovens[0]
    cooler = Edit.of(range.oven, Oven { ..range.oven, hottest: 190 })
    _ = steward.send(Server.ovens.update(meal_id, range.id, cooler))
    expect baking(bo, meal_id) == [("Pie", 180, -40, 0)]
    expect shown(ann, meal_id).dishes[1].outcome == :left_out(:too_hot)

    _ = bo.send(Server.dishes.update(meal_id, roast_id, Edit.of(roast, recipe("Roast", [
      (180, 70),
    ]))))
    expect baking(bo, meal_id) == [("Pie", 180, -40, 0), ("Roast", 180, -70, 0)]
  })
}

test "three cooks race for a rack that holds two, and the one who is left out gets in later" {
  play(() => {
    simulate(only: [], () => {
      meal_id = add_supper(signed_in("admin"), racks: 1)
      cooks = ["ann", "bo", "cy"].map(name => joined(name))
      beans = recipe("Beans", [(180, 60)], keeps: :barely)
      ids = tasks.map_index(cooks.size, i => bring(cooks[i], meal_id, beans))
      expect shown(cooks[0], meal_id).dishes.map(it => it.outcome is :baked(_))
        == [true, true, false]

      first = ids.find(ids.min() else never) else never
      cooks[first].send(Server.dishes.withdraw(meal_id, ids[first], Seen.of(beans)))
      expect shown(cooks[0], meal_id).dishes.map(it => it.outcome is :baked(_)) == [true, true]
    })
  })
}
