// Two cooks add, change and withdraw dishes at random, and a slow model of the rules says what
// each is then offered for each meal.
import calls { Edit, Seen }
import random { Rng }
import server/scenarios { kill, start }
import ../share/dish { Recipe }
import ../share/measures { Measures }
import ./account { joined, signed_in }
import ./dishes
import ./helpers/entries { recipe }
import ./helpers/requests { bring }
import ./helpers/seasons { add_named, take_up }
import ./main { play }
import ./offers { Offer, Source }

data ModelMeal { id: Text, title: Text, day: Int, units: Measures }

// `meal` and `cook` are positions. A dish is in the list for as long as it's in its meal.
data ModelDish { meal: Int, cook: Int, id: Int, recipe: Recipe }

// 200 is on both dials.
fn drawn_recipe(edit dice: Rng) -> Recipe {
  name: Text = "{if dice.below(2) == 0 { "Bun" } else { "bUN" }} {dice.below(45)}"
  recipe(name, [(200, 10 + dice.below(50))])
}

fn expected(meals: [ModelMeal], entered: [ModelDish], cook: Int, meal: Int) -> List<Offer> {
  own = entered.filter(it => it.cook == cook)
  in_order = own
    .filter(it => it.meal != meal and meals[it.meal].units == meals[meal].units)
    .sorted_by(it => (-meals[it.meal].day, -it.meal, it.id))
  var found = List<Offer>()
  for i, dish in in_order {
    rivals = in_order[..i] + own.filter(it => it.meal == meal)
    if rivals.any(it => it.recipe.name.equals_no_case_ascii(dish.recipe.name)) { continue }
    ModelMeal { id, title, .. } = meals[dish.meal]
    source = Source { meal_id: id, dish_id: dish.id }
    found.push(Offer { source, meal_title: title, recipe: dish.recipe })
  }

  found[..min(found.size, 20)]
}

test "each cook is offered what a slow model says, and can bring any of it again" with scenarios {
  set_time_limit(2m)
  var dice = random.new(each(0..4))
  play(() => {
    cooks = [signed_in("admin"), joined("ann")]
    var meals = List<ModelMeal>(), entered = List<ModelDish>(), longest = 0
    for number in 0..8 {
      // With only four days to choose from, some meals are at the same time.
      (day, units) = (10 + dice.below(4), if number % 4 == 3 { Measures.us } else { :metric })
      title: Text = "Meal {number}"
      id = add_named(cooks[0], title, "2027-03-{day}", units: units)
      meals.push(ModelMeal { id, title, day, units })
    }

    for turn in 0..200 {
      (cook, meal) = (dice.below(2), dice.below(meals.size))
      (client, meal_id) = (cooks[cook], meals[meal].id)
      offered = client.send(Server.offers.list(meal_id))
      expect offered == expected(meals, entered, cook, meal)
      longest = max(longest, offered.size)

      fresh = drawn_recipe(edit dice)
      own = List
        .filled_by(entered.size, i => i)
        .filter(i => entered[i].cook == cook and entered[i].meal == meal)
      choice = if own.size == 12 { 0 } else { dice.below(7) }
      if choice < 2 and not own.is_empty() {
        at = own[dice.below(own.size)]
        ModelDish { id, recipe: was, .. } = entered[at]
        if choice == 0 {
          client.send(Server.dishes.withdraw(meal_id, id, Seen.of(was)))
          _ = entered.remove(at)
        } else {
          change = Edit.of(was, fresh)
          entered[at].recipe =
            client.send(Server.dishes.update(meal_id, id, change, may_lose_place: true))
        }
      } else if choice == 2 and not offered.is_empty() {
        offer = offered[dice.below(offered.size)]
        id = take_up(client, meal_id, offer)
        entered.push(ModelDish { meal, cook, id, recipe: offer.recipe })
      } else {
        entered.push(ModelDish { meal, cook, id: bring(client, meal_id, fresh), recipe: fresh })
      }

      if turn == 150 {
        kill()
        start([])
      }
    }

    expect longest == 20
  })
}
