// The boxes on the plan and the timetable that name each dish that isn't going as its cook asked.
import icons { Icon }
import ../../src/meal_view { MealView }
import ./aside_button { AsideButton }
import ./baking
import ./left_out
import ./meal_frame { ChangeButton }
import ./reopening
import ./words

pub view DishNotices(meal: MealView) {
  <WaitingTooLong meal={meal}/>
  <LeftOut meal={meal}/>
  <AlreadyBaked meal={meal}/>
}

view WaitingTooLong(meal: MealView) {
  live dishes = meal.dishes.filter(it => it.minutes_over > 0)

  if @dishes.is_empty() { return }
  <div class="too-long" role="group" aria-label="Waiting too long">
    <h2>
      <Icon name={icons.hourglass}/>
      "{@dishes.size.with_noun("dish waits", "dishes wait")} too long"
    </h2>
    <ul>
      for dish in @dishes {
        <li>
          <b>"{dish.recipe.name}, from {dish.cook}"</b>
          <p>"It waits {words.over(dish.minutes_over)}."</p>
        </li>
      }
    </ul>
  </div>
}

view LeftOut(meal: MealView) {
  live dishes = baking.left_out(meal)
  live prospects = reopening.prospects(meal)

  if not @dishes.is_empty() {
    <div class="left-out" role="group" aria-label="Not in the plan">
      <h2>
        <Icon name={icons.triangle_alert}/>
        "{@dishes.size.with_noun("dish isn't", "dishes aren't")} in the plan"
      </h2>
      <ul>
        for dish in @dishes {
          :left_out(why) = dish.outcome else continue
          would_place = @prospects.would_place(dish)
          <li>
            <div>
              <b>"{dish.recipe.name}, from {dish.cook}"</b>
              <p>{left_out.reason(why, would_place)}</p>
              for line in left_out.advice(meal, why, would_place) {
                <p class="advice"><Icon name={icons.lightbulb}/>{line}</p>
              }
            </div>
            <div class="row">
              if why is :set_aside { <AsideButton meal={meal} dish={dish}/> }
              <ChangeButton meal={meal} dish={dish}/>
            </div>
          </li>
        }
      </ul>
    </div>
  }
}

view AlreadyBaked(meal: MealView) {
  if not meal.dishes.any(it => it.outcome is :already_baked(_)) { return }
  <div class="already-baked card" role="group" aria-label="Already baked">
    <h2><Icon name={icons.circle_check}/>"Already baked"</h2>
    <ul>
      for dish in meal.dishes {
        :already_baked(came_out) = dish.outcome else continue
        <li>
          <b>"{dish.recipe.name}, from {dish.cook}"</b>
          <p>{words.already_baked(meal, came_out)}</p>
        </li>
      }
    </ul>
  </div>
}
