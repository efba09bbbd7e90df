// The dishes that a cook has entered for other meals, which they can bring again.
import unicode
import server/backend { User }
import ../share/dish { Recipe }
import ./access
import ./meal { Meal }
import ./state { State }

const max_offers = 20

// Where a dish is saved.
pub data Source { meal_id: Text, dish_id: Int }

pub data Offer { key source: Source, meal_title: Text, recipe: Recipe }

// Nothing is converted, so a dish is only offered for a meal in the measures that it was typed in.
export query list(user: User, db: State, meal_id: Text) -> List<Offer> {
  saved = access.meal(db, user, meal_id)

  // This meal's names begin as taken, which also passes over its own dishes.
  var taken = own_names(saved, user.id), found = List<Offer>()

  // The sort is stable, so the newer of two meals at the same time comes first.
  for (id, other) in reverse access.meals(db, user).sorted_by(((_, it)) => it.setup.serves_at) {
    if other.setup.measures != saved.setup.measures { continue }
    for dish_id, dish in other.dishes {
      if not access.is_own(dish, user.id) { continue }
      if not taken.add(unicode.name_key(dish.recipe.name)) { continue }
      source = Source { meal_id: id, dish_id }
      found.push(Offer { source, meal_title: other.setup.title, recipe: dish.recipe })
      if found.size == max_offers { return found }
    }
  }

  found
}

fn own_names(saved: Meal, cook_id: Str) -> Set<Text> {
  var names = Set<Text>()
  for _, dish in saved.dishes {
    if access.is_own(dish, cook_id) { _ = names.add(unicode.name_key(dish.recipe.name)) }
  }

  names
}
