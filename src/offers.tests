import calls { Seen }
import server/scenarios { TestClient, anonymous }
import ../share/dish { Pan }
import ../share/measures { Measures }
import ./account { joined, signed_in }
import ./details { Details }
import ./dishes
import ./helpers { add_supper, bring, change_dish, oven, pie, recipe, supper, wait_until }
import ./main { play }
import ./meals
import ./ovens

with scenarios

pub data Seasons {
  autumn: Text,
  winter: Text,
  spring: Text,
  steward: TestClient,
  ann: TestClient,
  bo: TestClient,
}

pub fn roast(minutes: Int = 60) -> Recipe {
  pan = Pan { width: 30, depth: 40, is_tall: true }
  typed = recipe("Roast", [(180, minutes), (200, 45)], pan: pan, keeps: :an_hour, rest_minutes: 30)
  Recipe { ..typed, bakes_alone: true }
}

pub fn add_named(steward: TestClient, title: Str, date: Str, units: Measures = :metric) -> Text {
  id = steward.send(Server.meals.add("UTC", units, false, Details { ..supper(date: date), title }))
  steward.send(Server.ovens.add(id, oven()))
  id
}

// Ann has brought Roast to Winter. The meals aren't added in the order that they're served.
pub fn seasons_to_come() -> Seasons {
  (steward, ann, bo) = (signed_in("admin"), joined("ann"), joined("bo"))
  (winter, spring) = (add_named(steward, "Winter supper", "2027-03-03"), add_supper(steward))
  autumn = add_named(steward, "Autumn supper", "2027-03-02")
  _ = bring(ann, winter, roast())
  Seasons { autumn, winter, spring, steward, ann, bo }
}

pub fn serve_autumn_and_winter() { wait_until("09:00:00") }

pub fn seasons() -> Seasons {
  meals = seasons_to_come()
  serve_autumn_and_winter()
  meals
}

pub fn offered(cook: TestClient, meal_id: Str) -> List<Text> {
  cook.send(Server.offers.list(meal_id)).map(it => "{it.recipe.name}, {it.meal_title}")
}

test "the latest meal comes first, a name is offered once, and a withdrawn dish isn't" {
  play(() => {
    Seasons { autumn, winter, spring, ann, .. } = seasons_to_come()
    _ = bring(ann, winter, recipe("Bread", [(220, 30)]))
    _ = bring(ann, autumn, recipe("Tart", [(190, 25)]))
    _ = bring(ann, autumn, recipe("roast", [(160, 90)]))
    ann.send(Server.dishes.withdraw(autumn, bring(ann, autumn, pie()), Seen.of(pie())))
    serve_autumn_and_winter()
    expect offered(ann, spring)
      == ["Roast, Winter supper", "Bread, Winter supper", "Tart, Autumn supper"]
    expect ann.send(Server.offers.list(spring))[0].recipe == roast()
  })
}

test "nobody is offered another's dish, and another's dish doesn't hide their own" {
  play(() => {
    Seasons { spring, steward, ann, bo, .. } = seasons()
    expect offered(bo, spring).is_empty() and offered(steward, spring).is_empty()
    expect offered(anonymous(), spring) fails e and e.kind is :signed_out
    _ = bring(bo, spring, roast())
    _ = bring(bo, add_named(steward, "Summer supper", "2027-03-20"), roast())
    expect offered(ann, spring) == ["Roast, Winter supper"]
  })
}

test "a name that the cook has in this meal isn't offered, even if that dish is set aside" {
  play(() => {
    Seasons { winter, spring, steward, ann, .. } = seasons_to_come()
    _ = bring(ann, winter, recipe("Soufflé", [(190, 25)]))
    loud = recipe("SOUFFLÉ ", [(180, 30)])
    id = bring(ann, spring, loud)
    steward.send(Server.dishes.set_aside(spring, id, Seen.of(loud)))
    expect offered(ann, spring) == ["Roast, Winter supper"]
    ann.send(Server.dishes.withdraw(spring, id, Seen.of(loud)))
    expect offered(ann, spring) == ["Roast, Winter supper", "Soufflé, Winter supper"]
  })
}

test "twenty are offered at most, and names that are passed over don't count toward that" {
  play(() => {
    Seasons { autumn, winter, spring, ann, .. } = seasons_to_come()
    for number in 1..=11 { _ = bring(ann, winter, recipe("Bun {number}", [(180, 20)])) }
    for number in 11..=22 { _ = bring(ann, autumn, recipe("bun {number}", [(180, 20)])) }
    change_dish(ann, winter, "Bun 2", recipe("Bun 2", [(180, 25)]))
    _ = bring(ann, spring, roast())
    expect offered(ann, spring) == List.filled_by(20, i => {
      if i < 11 { "Bun {i + 1}, Winter supper" } else { "bun {i + 1}, Autumn supper" }
    })
  })
}

test "a dish in the other measures isn't offered, and doesn't hide one of the same name" {
  play(() => {
    Seasons { spring, steward, ann, .. } = seasons()
    (july, november) = (
      add_named(steward, "The Fourth", "2027-07-04", units: :us),
      add_named(steward, "Thanksgiving", "2027-11-25", units: :us),
    )
    _ = bring(ann, july, recipe("Roast", [(225, 200)], pan: Pan { width: 13, depth: 9 }))
    expect offered(ann, spring) == ["Roast, Winter supper"]
    expect offered(ann, november) == ["Roast, The Fourth"]
  })
}
