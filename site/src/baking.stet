// A meal's plan, in the shapes that its screens draw from.
import ../../share/kitchen { Oven, Temperature }
import ../../share/plan { Bake }
import ../../src/meal_view { ListedDish, MealView }

pub data Baking { key id: Int, dish: ListedDish, bake: Bake }

fn of(dish: ListedDish) -> Baking? { Baking { id: dish.id, dish, bake: try dish.outcome.bake() } }

pub fn find(meal: MealView, id: Int) -> Baking? {
  of(try meal.dishes.first_where(it => it.id == id))
}

// The dishes that have a place, in the order that they go in.
pub fn in_order(meal: MealView) -> List<Baking> {
  meal.dishes.filter_map(of).sorted_by(it => (it.bake.goes_in, it.bake.comes_out))
}

pub fn in_at(meal: MealView, minute: Int) -> List<Baking> {
  in_order(meal).filter(it => it.bake.is_in_at(minute))
}

// The dishes that are on a bake's rack at this minute.
pub fn on_rack_of(meal: MealView, bake: Bake, minute: Int) -> List<Baking> {
  in_at(meal, minute)
    .filter(it => it.bake.oven_id == bake.oven_id and it.bake.spot.rack == bake.spot.rack)
}

pub fn left_out(meal: MealView) -> List<ListedDish> {
  meal.dishes.filter(it => it.outcome is :left_out(_))
}

pub fn oven(meal: MealView, id: Int) -> Oven {
  meal.ovens.first_where(it => it.id == id)?.oven else panic("a plan only uses listed ovens")
}

// The minute at which the first oven is switched on.
pub fn first_on(meal: MealView) -> Int? {
  meal.ovens.flat_map(it => it.heats.map(heat => heat.set_at)).min()
}

// The temperatures that the plan uses, from the coolest.
pub fn temperatures(meal: MealView) -> List<Temperature> {
  var different = List<Temperature>()
  for heat in in_order(meal).map(it => it.bake.temperature).sorted() {
    if not different.has(heat) { different.push(heat) }
  }

  different
}

// A temperature's color runs from yellow for the plan's coolest to red for its hottest.
pub fn hue(in_use: [Temperature], temperature: Int) -> Int {
  if in_use.size < 2 { return 60 }
  90 - 60 * in_use.count(it => it < temperature) / (in_use.size - 1)
}
