import tasks
import server/scenarios { TestClient, anonymous }
import ../share/dish { Pan }
import ./account { joined, signed_in }
import ./helpers/entries { pie, recipe, tall_roast }
import ./helpers/requests { baking, bring, change_dish, fix_plan, shown, wait_until }
import ./helpers/seasons {
  Seasons, add_named, first_offer, recipes, seasons, seasons_to_come, serve_autumn_and_winter,
  take_up,
}
import ./main { play }
import ./meals

with scenarios

fn offered(cook: TestClient, meal_id: Str) -> List<Text> {
  cook.send(Server.offers.list(meal_id)).map(it => "{it.recipe.name}, {it.meal_title}")
}

fn delete_meal(steward: TestClient, id: Str) {
  steward.send(Server.meals.delete(id, Seen.of(shown(steward, id).revision)))
}

// Also checks that nothing was saved.
fn refusal(cook: TestClient, meal_id: Str, offer: Offer) -> Text {
  before = shown(cook, meal_id)
  _ = take_up(cook, meal_id, offer) catch e {
    expect shown(cook, meal_id) == before
    return e.message
  }

  panic("it was accepted")
}

test "the latest meal comes first, a name is offered once, and a withdrawn dish isn't" {
  play(() => {
    Seasons { autumn, winter, spring, ann, .. } = seasons_to_come()
    _ = bring(ann, winter, recipe("Bread", [(220, 30)]))
    _ = bring(ann, autumn, recipe("Tart", [(190, 25)]))
    _ = bring(ann, autumn, recipe("roast", [(160, 90)]))
    ann.send(Server.dishes.withdraw(autumn, bring(ann, autumn, pie()), Seen.of(pie())))
    serve_autumn_and_winter()
    expect offered(ann, spring)
      == ["Roast, Winter supper", "Bread, Winter supper", "Tart, Autumn supper"]
    expect first_offer(ann, spring).recipe == tall_roast()
  })
}

test "nobody is offered another's dish, and another's dish doesn't hide their own" {
  play(() => {
    Seasons { spring, steward, ann, bo, .. } = seasons()
    expect offered(bo, spring).is_empty() and offered(steward, spring).is_empty()
    expect offered(anonymous(), spring) fails e and e.kind is :signed_out
    _ = bring(bo, spring, tall_roast())
    _ = bring(bo, add_named(steward, "Summer supper", "2027-03-20"), tall_roast())
    expect offered(ann, spring) == ["Roast, Winter supper"]
  })
}

test "a name that the cook has in this meal isn't offered, even if that dish is set aside" {
  play(() => {
    Seasons { winter, spring, steward, ann, .. } = seasons_to_come()
    _ = bring(ann, winter, recipe("Soufflé", [(190, 25)]))
    loud = recipe("SOUFFLÉ ", [(180, 30)])
    id = bring(ann, spring, loud)
    steward.send(Server.dishes.set_aside(spring, id, Seen.of(loud)))
    expect offered(ann, spring) == ["Roast, Winter supper"]
    ann.send(Server.dishes.withdraw(spring, id, Seen.of(loud)))
    expect offered(ann, spring) == ["Roast, Winter supper", "Soufflé, Winter supper"]
  })
}

test "twenty are offered at most, and names that are passed over don't count toward that" {
  play(() => {
    Seasons { autumn, winter, spring, ann, .. } = seasons_to_come()
    for number in 1..=11 { _ = bring(ann, winter, recipe("Bun {number}", [(180, 20)])) }
    for number in 11..=22 { _ = bring(ann, autumn, recipe("bun {number}", [(180, 20)])) }
    change_dish(ann, winter, "Bun 2", recipe("Bun 2", [(180, 25)]))
    _ = bring(ann, spring, tall_roast())
    expect offered(ann, spring) == List.filled_by(20, i => {
      if i < 11 { "Bun {i + 1}, Winter supper" } else { "bun {i + 1}, Autumn supper" }
    })
  })
}

test "a dish in the other measures can't be brought again, and doesn't hide one of its name" {
  play(() => {
    Seasons { spring, steward, ann, .. } = seasons()
    (july, november) = (
      add_named(steward, "The Fourth", "2027-07-04", units: :us),
      add_named(steward, "Thanksgiving", "2027-11-25", units: :us),
    )
    _ = bring(ann, july, recipe("Roast", [(225, 200)], pan: Pan { width: 13, depth: 9 }))
    expect offered(ann, spring) == ["Roast, Winter supper"]
    expect offered(ann, november) == ["Roast, The Fourth"]

    // 225 is on both dials, so nothing else would stop it.
    expect refusal(ann, spring, first_offer(ann, november))
      == "Roast is in °F and in, and this meal isn't. Type it in again."
  })
}

test "a dish that's brought again can be changed, and outlasts the meal that it came from" {
  play(() => {
    Seasons { winter, spring, steward, ann, .. } = seasons()
    before = shown(ann, winter)
    _ = take_up(ann, spring, first_offer(ann, spring))
    change_dish(ann, spring, "Roast", tall_roast(minutes: 70))
    expect shown(ann, winter) == before and recipes(ann, winter) == [tall_roast()]
    delete_meal(steward, winter)
    expect recipes(ann, spring) == [tall_roast(minutes: 70)]
    expect baking(ann, spring) == [("Roast", 180, -100, -30)]
  })
}

test "changing or withdrawing the first dish leaves the one that was brought again as it is" {
  play(() => {
    Seasons { winter, spring, ann, .. } = seasons_to_come()
    offer = first_offer(ann, spring)
    _ = take_up(ann, spring, offer)
    before = shown(ann, spring)
    change_dish(ann, winter, "Roast", pie())
    ann.send(Server.dishes.withdraw(winter, offer.source.dish_id, Seen.of(pie())))
    expect shown(ann, spring) == before
  })
}

test "only its cook brings a dish again, and not even the steward" {
  play(() => {
    Seasons { spring, steward, ann, bo, .. } = seasons()
    offer = first_offer(ann, spring)
    for other in [bo, steward] {
      expect refusal(other, spring, offer) == "Only its cook can bring a dish again."
    }

    expect take_up(anonymous(), spring, offer) fails e and e.kind is :signed_out
  })
}

test "a dish that was set aside is brought again as any other, and is named if it doesn't fit" {
  play(() => {
    Seasons { winter, spring, steward, ann, .. } = seasons_to_come()
    pizza = recipe("Pizza", [(280, 8)])
    steward.send(Server.dishes.set_aside(winter, bring(ann, winter, pizza), Seen.of(pizza)))
    serve_autumn_and_winter()
    expect offered(ann, spring) == ["Roast, Winter supper", "Pizza, Winter supper"]
    _ = take_up(ann, spring, ann.send(Server.offers.list(spring))[1])
    expect shown(ann, spring).dishes.map(it => (it.recipe, it.outcome))
      == [(pizza, :left_out(:too_hot))]
    expect shown(ann, winter).dishes[1].outcome == :left_out(:set_aside)
  })
}

table Upset | reason: Str {
  fixed     | "The steward has fixed the plan, so dishes can't be changed."
  served    | "This meal has already been served."
  twelve    | "A cook can bring up to 12 dishes to one meal."
  sixty     | "This meal already has 60 dishes, which is the most."
  same_name | "You already have a dish called Roast in this meal."
  changed   | "Roast has changed since it was shown, so it wasn't added. Look it over again."
  withdrawn | "That dish has been withdrawn."
  deleted   | "That dish has gone, since the meal that it was for has been deleted."
}

test "an offer that can no longer be taken up is refused with the reason, and nothing is saved" {
  upset = each(Upset.all)
  play(() => {
    Seasons { winter, spring, steward, ann, bo, .. } = seasons_to_come()
    offer = first_offer(ann, spring)
    match upset {
      :fixed => {
        _ = bring(bo, spring, pie())
        fix_plan(steward, spring)
      }
      :served => wait_until("18:00:00")
      :twelve => for _ in 0..12 { _ = bring(ann, spring, pie()) }
      :sixty => for cook in [steward, bo, joined("cy"), joined("di"), joined("ed")] {
        for _ in 0..12 { _ = bring(cook, spring, pie()) }
      }
      :same_name => _ = bring(ann, spring, recipe("roast", [(160, 90)]))
      :changed => change_dish(ann, winter, "Roast", Recipe { ..tall_roast(), bakes_alone: false })
      :withdrawn =>
        ann.send(Server.dishes.withdraw(winter, offer.source.dish_id, Seen.of(tall_roast())))
      :deleted => delete_meal(steward, winter)
    }

    expect refusal(ann, spring, offer) == upset.reason
  })
}

test "two taps that race with a change to the dish add it once at most, and as it was shown" {
  play(() => {
    simulate(only: [], () => {
      Seasons { winter, spring, ann, .. } = seasons_to_come()
      offer = first_offer(ann, spring)
      were_added = tasks.map_index(3, i => {
        if i == 2 {
          change_dish(ann, winter, "Roast", tall_roast(minutes: 70))
          return false
        }

        _ = take_up(ann, spring, offer) catch e {
          expect e.message == Upset.same_name.reason or e.message == Upset.changed.reason
          return false
        }

        true
      })

      added = were_added.count(it => it)
      expect added <= 1 and recipes(ann, spring) == List.filled(added, tall_roast())
      expect recipes(ann, winter) == [tall_roast(minutes: 70)]
    })
  })
}
