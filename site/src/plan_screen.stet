// A meal at a glance: what doesn't fit, the reader's own dishes, and what each oven is doing.
import ../../share/plan { Bake }
import ../../src/meal_view { ListedDish, MealView }
import ./baking
import ./dish_notices { DishNotices }
import ./fix_buttons { FixButton, ReopenButton }
import ./layout { Shell }
import ./meal_frame { AddDishButton, ChangeButton, MealFrame }
import ./oven_chart { OvenChart }
import ./oven_insides { OvenInsides }
import ./words

view PlanScreen(id: Text) at "/meals/{id}" in Shell {
  live meal = await Server.meal_view.of(id)
  live placed = baking.in_order(@meal)
  live mine = @placed.filter(it => it.dish.is_mine)

  <MealFrame meal={@meal}>
    if @meal.may_manage and @meal.stage is :open and not @placed.is_empty() {
      <FixButton meal={@meal}/>
    }
    if @meal.may_manage and @meal.stage is :fixed { <ReopenButton meal={@meal}/> }
    <AddDishButton meal={@meal}/>
  </MealFrame>
  if not @meal.details.note.is_blank() { <p class="note">{@meal.details.note}</p> }
  if @meal.dishes.is_empty() {
    <p class="empty">"Nobody has added a dish yet. The plan takes shape here as they do."</p>
  } else {
    <Figures meal={@meal}/>
  }
  <DishNotices meal={@meal}/>
  if not @mine.is_empty() {
    <hgroup>
      <h2>"Your dishes"</h2>
      if @meal.stage is :open {
        <p>"Times and temperatures may still change, until the steward fixes the plan."</p>
      }
    </hgroup>
    <ul class="cards" aria-label="Your dishes">
      for it in @mine { <OwnDish meal={@meal} dish={it.dish} bake={it.bake}/> }
    </ul>
  }
  if not @placed.is_empty() {
    <hgroup>
      <h2>"The ovens, hour by hour"</h2>
      <p>"Stripes are an oven reaching its heat, and dots are a dish resting or waiting."</p>
    </hgroup>
    <OvenChart meal={@meal}/>
    <hgroup>
      <h2>"Inside the ovens"</h2>
      <p>"Each rack from above, with the door at the bottom. Slide to see another time."</p>
    </hgroup>
    <OvenInsides meal={@meal}/>
  }
}

view Figures(meal: MealView) {
  live first_on = baking.first_on(meal)
  live fitting = meal.dishes.size - baking.left_out(meal).size

  // An oven that's removed takes its steps with it. If a dish had been in one, and no other oven
  // has a step, there's no time to show, and "Not yet" would be untrue.
  live is_first_on_lost =
    @first_on is none and meal.dishes.any(it => it.outcome.has_lost_its_oven())

  <dl class="stats">
    <div>
      <dt>"Dishes that fit"</dt><dd>"{@fitting} of {meal.dishes.size}"</dd>
    </div>
    if not @is_first_on_lost {
      <div>
        <dt>"First oven on"</dt><dd>{@first_on.map(it => words.clock(meal, it)) else "Not yet"}</dd>
      </div>
    }
    <div>
      <dt>"Ovens in use"</dt>
      <dd>"{meal.ovens.count(it => not it.heats.is_empty())} of {meal.ovens.size}"</dd>
    </div>
    <div><dt>"Times to set a dial"</dt><dd>"{meal.ovens.sum(it => it.heats.size)}"</dd></div>
  </dl>
}

view OwnDish(meal: MealView, dish: ListedDish, bake: Bake) {
  <li class="card own">
    <div>
      <h3>{dish.recipe.name}</h3>
      <p class="setting">{words.setting(meal.measures, bake.temperature, bake.minutes())}</p>
      <p>{words.span(meal, bake)}</p>
      <p class="muted">"{words.oven_name(meal, bake.oven_id)}, rack {bake.spot.rack}"</p>
    </div>
    <ChangeButton meal={meal} dish={dish}/>
  </li>
}
