// The dishes that a cook has entered for other meals, which they can bring again.
import calls { Seen }
import unicode
import server/backend { Tx, User }
import ../share/dish { Recipe }
import ./access
import ./dishes
import ./meal { Meal }
import ./state { State }

const max_offers = 20

// Where a dish is saved.
pub data Source { meal_id: Text, dish_id: Int }

pub data Offer { key source: Source, meal_title: Text, recipe: Recipe }

// Nothing is converted, so a dish is only offered for a meal in the measures that it was typed in.
export query list(user: User, db: State, meal_id: Text) -> List<Offer> {
  saved = access.meal(db, user, meal_id)

  // This meal's names begin as taken, which also passes over its own dishes.
  var taken = own_names(saved, user.id), found = List<Offer>()

  // The sort is stable, so the newer of two meals at the same time comes first.
  for (id, other) in reverse access.meals(db, user).sorted_by(((_, it)) => it.setup.serves_at) {
    if other.setup.measures != saved.setup.measures { continue }
    for dish_id, dish in other.dishes {
      if not access.is_own(dish, user.id) { continue }
      if not taken.add(unicode.name_key(dish.recipe.name)) { continue }
      source = Source { meal_id: id, dish_id }
      found.push(Offer { source, meal_title: other.setup.title, recipe: dish.recipe })
      if found.size == max_offers { return found }
    }
  }

  found
}

// Returns the new dish's id.
export mutation bring_again(
  edit db: State,
  edit tx: Tx,
  to_meal_id: Text,
  source: Source,
  seen: Seen<Recipe>,
) -> Int {
  saved = access.meal_to_cook_for(db, tx, to_meal_id)
  (recipe, units) = access.recipe_to_bring_again(db, tx, source.meal_id, source.dish_id)
  seen.check_unchanged(
    recipe,
    message: "{seen.value.name} has changed since it was shown, so it wasn't added. Look it over again.",
  )
  if units != saved.setup.measures {
    fail calls.invalid(
      "{recipe.name} is in {units.degrees} and {units.length}, and this meal isn't. Type it in again."
    )
  }

  if own_names(saved, tx.user_id).has(unicode.name_key(recipe.name)) {
    fail calls.invalid("You already have a dish called {recipe.name} in this meal.")
  }

  dishes.add(edit db, edit tx, to_meal_id, recipe)
}

fn own_names(saved: Meal, cook_id: Str) -> Set<Text> {
  var names = Set<Text>()
  for _, dish in saved.dishes {
    if access.is_own(dish, cook_id) { _ = names.add(unicode.name_key(dish.recipe.name)) }
  }

  names
}
