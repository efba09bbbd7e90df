// The first screen, which lists the meals.
import icons { Icon }
import locale
import ../../src/meals { ListedMeal }
import ./layout { Shell }
import ./stage_badge { StageBadge }
import ./words

view MealsScreen() at "/" in Shell {
  live listed = await Server.meals.list()

  <title>"Meals"</title>
  <header>
    <hgroup>
      <h1>"Meals at the hall"</h1>
      <p>"Add what you're baking, and the ovens are shared out for you."</p>
    </hgroup>
    if @listed.may_add {
      <a class="button primary" href="/new-meal"><Icon name={icons.plus}/>"Plan a meal"</a>
    }
  </header>
  if @listed.coming.is_empty() {
    <p class="empty">
      if @listed.may_add {
        "No meal is coming up. Plan one, list its ovens, and cooks can add their dishes."
      } else {
        "No meal is coming up. It will be here as soon as a steward plans one."
      }
    </p>
  }
  <ul class="meals" aria-label="Coming up">
    for meal in @listed.coming { <MealCard meal={meal}/> }
  </ul>
  if not @listed.served.is_empty() {
    <section>
      <h2>"Already served"</h2>
      <ul class="meals" aria-label="Already served">
        for meal in @listed.served { <MealCard meal={meal}/> }
      </ul>
    </section>
  }
}

view MealCard(meal: ListedMeal) {
  <li class="card">
    <div class="leaf" aria-hidden="true">
      <span>{locale.month_name(meal.date.month, short: true)}</span>
      <b>"{meal.date.day}"</b>
    </div>
    <div>
      <h3><a href="/meals/{meal.id}">{meal.title}</a></h3>
      <p class="muted">{words.date_and_time(meal.date, meal.serves)}</p>
      <p class="row">
        <StageBadge stage={meal.stage}/>
        <span>
          {meal.dish_count.with_noun("dish", "dishes")}
          if meal.my_dish_count > 0 { ", {meal.my_dish_count} from you" }
        </span>
      </p>
      if meal.mine_left_out > 0 and meal.stage is not :served {
        <p class="danger">
          "{meal.mine_left_out.with_noun("of yours isn't", "of yours aren't")} in the plan"
        </p>
      }
    </div>
  </li>
}
