// Which of the dishes that a fixed plan leaves out would get a place if it were reopened.
import ../../src/fixing
import ../../src/meal_view { ListedDish, MealView }

// The server runs the planner to answer this. So it's asked once a minute, and isn't followed as
// the meal's own query is.
pub helper prospects(meal: MealView) {
  var placed = List<Int>()

  task ask {
    run while meal.stage is :fixed and meal.dishes.any(is_waiting)
    restart on meal.revision

    @placed = []
    loop {
      // The layout already says if the server can't be reached.
      @placed = await Server.fixing.placed_by_reopening(meal.id) catch _ { @placed }
      await sleep(1m)
    }
  }

  pub fn would_place(dish: ListedDish) -> Bool {
    meal.stage is :fixed and is_waiting(dish) and @placed.has(dish.id)
  }
}

fn is_waiting(dish: ListedDish) -> Bool {
  dish.outcome is :left_out(:no_room(advice)) and not advice.is_too_late
}
