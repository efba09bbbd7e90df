// The dishes that a cook has entered for other meals, which they can bring again.
import calls { Seen }
import unicode
import server/backend { Tx, User }
import ../share/dish { Dish, Recipe }
import ./access
import ./dishes
import ./meal { Meal }
import ./state { State }

const max_offers = 20

// Where a dish is saved.
pub data Source { meal_id: Text, dish_id: Int }

pub data Offer { key source: Source, meal_title: Text, recipe: Recipe }

// Nothing is converted, so a dish is only offered for a meal in the measures that it was typed in.
export query list(user: User, db: State, meal_id: Text) -> List<Offer> {
  claim if succeeds { result.size <= 20 and are_own(db, user.id, meal_id, result) }

  saved = access.meal(db, user, meal_id)
  var taken = own_names(saved, user.id), found = List<Offer>()

  // The sort is stable, so the newer of two meals at the same time comes first.
  for (id, other) in reverse access.meals(db, user).sorted_by(((_, it)) => it.setup.serves_at) {
    invariant found.size < max_offers and are_own(db, user.id, meal_id, found)

    if id == meal_id or other.setup.measures != saved.setup.measures { continue }
    for dish_id, dish in other.dishes {
      invariant found.size < max_offers and are_own(db, user.id, meal_id, found)

      if not access.is_own(dish, user.id) { continue }
      if not taken.add(unicode.name_key(dish.recipe.name)) { continue }
      source = Source { meal_id: id, dish_id }
      found.push(Offer { source, meal_title: other.setup.title, recipe: dish.recipe })
      if found.size == max_offers { return found }
    }
  }

  found
}

// Returns the new dish's id.
export mutation bring_again(
  edit db: State,
  edit tx: Tx,
  to_meal_id: Text,
  source: Source,
  seen: Seen<Recipe>,
) -> Int {
  claim if succeeds {
    is_own_elsewhere(old db, (old tx).user_id, to_meal_id, source, seen.value)
  }

  claim if succeeds {
    (old db).meals.row(to_meal_id)?.dishes.has(result) == false
      and db.meals.row(to_meal_id)?.dishes.get(result)
        == Dish { cook_id: (old tx).user_id, recipe: seen.value, is_set_aside: false }
  }

  claim db.meals.differs_only_at((old db).meals, to_meal_id)

  saved = access.meal_to_cook_for(db, tx, to_meal_id)
  (recipe, units) = access.recipe_to_bring_again(db, tx, source.meal_id, source.dish_id)
  seen.check_unchanged(
    recipe,
    message: "{seen.value.name} has changed since it was shown, so it wasn't added. Look it over again.",
  )
  if units != saved.setup.measures {
    fail calls.invalid(
      "{recipe.name} is in {units.degrees} and {units.length}, and this meal isn't. Type it in again."
    )
  }

  if own_names(saved, tx.user_id).has(unicode.name_key(recipe.name)) {
    fail calls.invalid("You already have a dish called {recipe.name} in this meal.")
  }

  dishes.add(edit db, edit tx, to_meal_id, recipe)
}

spec fn are_own(db: State, cook_id: Str, meal_id: Str, offered: [Offer]) -> Bool {
  every it in offered {
    is_own_elsewhere(db, cook_id, meal_id, it.source, it.recipe)
      and db.meals.row(it.source.meal_id)?.setup.title == it.meal_title
  }
}

// Whether that's a dish of this cook's, as it's saved in another meal that has the same measures.
spec fn is_own_elsewhere(
  db: State,
  cook_id: Str,
  meal_id: Str,
  source: Source,
  recipe: Recipe,
) -> Bool {
  source.meal_id != meal_id
    and db.meals.row(source.meal_id) is some(other)
    and db.meals.row(meal_id)?.setup.measures == other.setup.measures
    and other.dishes.get(source.dish_id) is some(dish)
    and dish.cook_id == cook_id
    and dish.recipe == recipe
}

fn own_names(saved: Meal, cook_id: Str) -> Set<Text> {
  claim every _, dish in saved.dishes {
    dish.cook_id != cook_id or result.has(unicode.name_key(dish.recipe.name))
  }

  var names = Set<Text>()
  for _, dish in saved.dishes {
    if access.is_own(dish, cook_id) { _ = names.add(unicode.name_key(dish.recipe.name)) }
  }

  names
}
