// Three meals, for tests of bringing a dish again from one to another.
import calls { Seen }
import server/scenarios { TestClient }
import /share/dish { Recipe }
import /share/measures { Measures }
import ../account { joined, signed_in }
import ../details { Details }
import ../meals
import ../offers { Offer }
import ../ovens
import ./entries { oven, supper, tall_roast }
import ./requests { add_supper, bring, shown, wait_until }

pub data Seasons {
  autumn: Text,
  winter: Text,
  spring: Text,
  steward: TestClient,
  ann: TestClient,
  bo: TestClient,
}

pub fn add_named(steward: TestClient, title: Str, date: Str, units: Measures = :metric) -> Text {
  id = steward.send(Server.meals.add("UTC", units, false, Details { ..supper(date: date), title }))
  steward.send(Server.ovens.add(id, oven()))
  id
}

// Ann has brought Roast to Winter. The meals aren't added in the order that they're served.
pub fn seasons_to_come() -> Seasons {
  (steward, ann, bo) = (signed_in("admin"), joined("ann"), joined("bo"))
  (winter, spring) = (add_named(steward, "Winter supper", "2027-03-03"), add_supper(steward))
  autumn = add_named(steward, "Autumn supper", "2027-03-02")
  _ = bring(ann, winter, tall_roast())
  Seasons { autumn, winter, spring, steward, ann, bo }
}

pub fn serve_autumn_and_winter() { wait_until("09:00:00") }

pub fn seasons() -> Seasons {
  meals = seasons_to_come()
  serve_autumn_and_winter()
  meals
}

pub fn first_offer(cook: TestClient, meal_id: Str) -> Offer {
  cook.send(Server.offers.list(meal_id))[0]
}

pub fn take_up(cook: TestClient, meal_id: Str, offer: Offer) -> Int {
  cook.send(Server.offers.bring_again(meal_id, offer.source, Seen.of(offer.recipe)))
}

pub fn recipes(client: TestClient, meal_id: Str) -> List<Recipe> {
  shown(client, meal_id).dishes.map(it => it.recipe)
}
