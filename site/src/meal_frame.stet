// The heading, links and buttons that a meal's screens share.
import icons { Icon }
import router
import ../../src/meal_view { ListedDish, MealView }
import ./stage_badge { StageBadge }
import ./words

pub view MealFrame(meal: MealView, children: view()) {
  live part = router.segments().get(2) else ""

  <title>{meal.details.title}</title>
  <header>
    <hgroup>
      <h1>{meal.details.title}</h1>
      <p class="row">
        <span>{words.date_and_time(meal.details.date, meal.details.serves)}</span>
        <StageBadge stage={meal.stage}/>
      </p>
    </hgroup>
    children()
  </header>
  <nav class="parts" aria-label="This meal">
    <a href="/meals/{meal.id}" aria-current={if @part == "" { "page" }}>
      <Icon name={icons.chart_gantt}/>
      "Plan"
    </a>
    <a href="/meals/{meal.id}/timetable" aria-current={if @part == "timetable" { "page" }}>
      <Icon name={icons.list_checks}/>
      "Timetable"
    </a>
    <a href="/meals/{meal.id}/dishes" aria-current={if @part == "dishes" { "page" }}>
      <Icon name={icons.cake_slice}/>
      "Dishes"
    </a>
    <a href="/meals/{meal.id}/kitchen" aria-current={if @part == "kitchen" { "page" }}>
      <Icon name={icons.microwave}/>
      "Kitchen"
    </a>
  </nav>
}

pub view AddDishButton(meal: MealView) {
  if meal.why_closed is none {
    <a class="button primary" href="/meals/{meal.id}/new-dish">
      <Icon name={icons.plus}/>"Add a dish"
    </a>
  }
}

pub view ChangeButton(meal: MealView, dish: ListedDish) {
  if dish.is_mine and meal.why_closed is none {
    <a
      class="button small"
      href="/meals/{meal.id}/dishes/{dish.id}"
      aria-label="Change {dish.recipe.name}"
    >
      "Change"
    </a>
  }
}
