// A meal at a glance: what doesn't fit, the reader's own dishes, and what each oven is doing.
import icons { Icon }
import ../../share/plan { Bake }
import ../../src/meal_view { ListedDish, MealView }
import ./aside_button { AsideButton }
import ./baking
import ./fix_buttons { FixButton, ReopenButton }
import ./layout { Shell }
import ./meal_frame { AddDishButton, ChangeButton, MealFrame }
import ./oven_chart { OvenChart }
import ./oven_insides { OvenInsides }
import ./reopening
import ./words

view PlanScreen(id: Text) at "/meals/{id}" in Shell {
  live meal = await Server.meal_view.of(id)
  live placed = baking.in_order(@meal)
  live mine = @placed.filter(it => it.dish.is_mine)

  <MealFrame meal={@meal}>
    if @meal.may_manage and @meal.stage is :open and not @placed.is_empty() {
      <FixButton meal={@meal}/>
    }
    if @meal.may_manage and @meal.stage is :fixed { <ReopenButton meal={@meal}/> }
    <AddDishButton meal={@meal}/>
  </MealFrame>
  if not @meal.details.note.is_blank() { <p class="note">{@meal.details.note}</p> }
  if @meal.dishes.is_empty() {
    <p class="empty">"Nobody has added a dish yet. The plan takes shape here as they do."</p>
  } else {
    <Figures meal={@meal}/>
  }
  <WaitingTooLong meal={@meal}/>
  <LeftOut meal={@meal}/>
  <AlreadyBaked meal={@meal}/>
  if not @mine.is_empty() {
    <hgroup>
      <h2>"Your dishes"</h2>
      if @meal.stage is :open {
        <p>"Times and temperatures may still change, until the steward fixes the plan."</p>
      }
    </hgroup>
    <ul class="cards" aria-label="Your dishes">
      for it in @mine { <OwnDish meal={@meal} dish={it.dish} bake={it.bake}/> }
    </ul>
  }
  if not @placed.is_empty() {
    <hgroup>
      <h2>"The ovens, hour by hour"</h2>
      <p>"Stripes are an oven reaching its heat, and dots are a dish resting or waiting."</p>
    </hgroup>
    <OvenChart meal={@meal}/>
    <hgroup>
      <h2>"Inside the ovens"</h2>
      <p>"Each rack from above, with the door at the bottom. Slide to see another time."</p>
    </hgroup>
    <OvenInsides meal={@meal}/>
  }
}

view Figures(meal: MealView) {
  live first_on = baking.first_on(meal)
  live fitting = meal.dishes.size - baking.left_out(meal).size

  <dl class="stats">
    <div>
      <dt>"Dishes that fit"</dt><dd>"{@fitting} of {meal.dishes.size}"</dd>
    </div>
    if @first_on is not none or not meal.dishes.any(it => it.outcome.has_lost_its_oven()) {
      <div>
        <dt>"First oven on"</dt><dd>{@first_on.map(it => words.clock(meal, it)) else "Not yet"}</dd>
      </div>
    }
    <div>
      <dt>"Ovens in use"</dt>
      <dd>"{meal.ovens.count(it => not it.heats.is_empty())} of {meal.ovens.size}"</dd>
    </div>
    <div><dt>"Times to set a dial"</dt><dd>"{meal.ovens.sum(it => it.heats.size)}"</dd></div>
  </dl>
}

pub view LeftOut(meal: MealView) {
  live dishes = baking.left_out(meal)
  live prospects = reopening.prospects(meal)

  if not @dishes.is_empty() {
    <div class="left-out" role="group" aria-label="Not in the plan">
      <h2>
        <Icon name={icons.triangle_alert}/>
        "{@dishes.size.with_noun("dish isn't", "dishes aren't")} in the plan"
      </h2>
      <ul>
        for dish in @dishes {
          :left_out(why) = dish.outcome else continue
          <li>
            <div>
              <b>"{dish.recipe.name}, from {dish.cook}"</b>
              <p>{reopening.reason(why, @prospects.would_place(dish))}</p>
              if @prospects.would_place(dish) {
                <p class="advice">
                  <Icon name={icons.lightbulb}/>"Reopening the plan would give it a place."
                </p>
              }
              if why is :no_room(advice) and meal.stage is :open {
                for line in words.advice(meal.measures, advice) {
                  <p class="advice"><Icon name={icons.lightbulb}/>{line}</p>
                }
              }
              if why is :cut_short(_, _) and meal.stage is :open {
                <p class="advice">
                  <Icon name={icons.lightbulb}/>
                  "If its cook changes its temperatures or times, it's planned as a new dish."
                </p>
              }
            </div>
            <div class="row">
              if why is :set_aside { <AsideButton meal={meal} dish={dish}/> }
              <ChangeButton meal={meal} dish={dish}/>
            </div>
          </li>
        }
      </ul>
    </div>
  }
}

pub view WaitingTooLong(meal: MealView) {
  live dishes = meal.dishes.filter(it => it.minutes_over > 0)

  if @dishes.is_empty() { return }
  <div class="too-long" role="group" aria-label="Waiting too long">
    <h2>
      <Icon name={icons.hourglass}/>
      "{@dishes.size.with_noun("dish waits", "dishes wait")} too long"
    </h2>
    <ul>
      for dish in @dishes {
        <li>
          <b>"{dish.recipe.name}, from {dish.cook}"</b>
          <p>"It waits {words.over(dish.minutes_over)}."</p>
        </li>
      }
    </ul>
  </div>
}

pub view AlreadyBaked(meal: MealView) {
  if not meal.dishes.any(it => it.outcome is :already_baked(_)) { return }
  <div class="already-baked card" role="group" aria-label="Already baked">
    <h2><Icon name={icons.circle_check}/>"Already baked"</h2>
    <ul>
      for dish in meal.dishes {
        :already_baked(came_out) = dish.outcome else continue
        <li>
          <b>"{dish.recipe.name}, from {dish.cook}"</b>
          <p>{words.already_baked(meal, came_out)}</p>
        </li>
      }
    </ul>
  </div>
}

view OwnDish(meal: MealView, dish: ListedDish, bake: Bake) {
  <li class="card own">
    <div>
      <h3>{dish.recipe.name}</h3>
      <p class="setting">{words.setting(meal.measures, bake.temperature, bake.minutes())}</p>
      <p>{words.span(meal, bake)}</p>
      <p class="muted">"{words.oven_name(meal, bake.oven_id)}, rack {bake.spot.rack}"</p>
    </div>
    <ChangeButton meal={meal} dish={dish}/>
  </li>
}
