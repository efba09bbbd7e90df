// The heading and the links that each of a meal's screens begins with.
import icons { Icon }
import locale
import router
import ../../src/meal_view { MealView }

pub view MealFrame(meal: MealView, children: view()) {
  live part = router.segments().get(2) else ""

  <title>{meal.details.title}</title>
  <header>
    <hgroup>
      <h1>{meal.details.title}</h1>
      <p>"Served {locale.date_time(meal.serves_at, :full, zone: meal.zone)}"</p>
    </hgroup>
    children()
  </header>
  <nav class="parts" aria-label="This meal">
    <a href="/meals/{meal.id}/dishes" aria-current={if @part == "dishes" { "page" }}>
      <Icon name={icons.cake_slice}/>
      "Dishes"
    </a>
    <a href="/meals/{meal.id}/kitchen" aria-current={if @part == "kitchen" { "page" }}>
      <Icon name={icons.microwave}/>
      "Kitchen"
    </a>
  </nav>
}

pub view AddDishButton(meal: MealView) {
  if meal.why_closed is none {
    <a class="button primary" href="/meals/{meal.id}/new-dish">
      <Icon name={icons.plus}/>"Add a dish"
    </a>
  }
}
