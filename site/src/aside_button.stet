// The steward's button that sets a dish aside, or brings it back.
import calls
import widgets/dialog
import ../../src/dishes
import ../../src/meal_view { ListedDish, MealView }

pub view AsideButton(meal: MealView, dish: ListedDish) {
  live decision = calls.deciding_on(dish.recipe)

  fn set_aside() {
    question: Text = "Set {dish.recipe.name} aside?"
    detail: Text = "It's left out of the plan until you bring it back, and its place can go to another dish. Once it's brought back it counts as raw, even if it has gone in."
    if await dialog.confirm(question, detail: detail, accept: "Set it aside") {
      await Server.dishes.set_aside(meal.id, dish.id, @decision.seen)
    }
  }

  if not meal.may_manage or meal.why_closed is not none { return }
  if dish.outcome is :left_out(:set_aside) {
    <button
      class="small"
      aria-label="Bring back {dish.recipe.name}"
      data-tip="It counts as raw, and is planned for its full time."
      on.click={await Server.dishes.bring_back(meal.id, dish.id, @decision.seen)}
    >
      "Bring back"
    </button>
  } else {
    <button
      class="small ghost"
      aria-label="Set aside {dish.recipe.name}"
      on.click={await set_aside()}
    >
      "Set aside"
    </button>
  }
}
