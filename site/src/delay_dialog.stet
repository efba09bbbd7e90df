// Where a steward gives a late dish or a late meal its new time, and agrees to what comes of it.
import calls { Seen }
import time
import widgets/dialog
import widgets/toasts
import ../../src/delays { Delay, Effect }
import ../../src/meal_view { MealView }
import ./baking
import ./layout { Field }
import ./words

// `is_new` says that the effect changed after the steward had agreed to an earlier one.
data Question { delay: Delay, effect: Effect, is_new: Bool = false }

// With no dish, it's the meal that's late.
pub view DelayDialog(meal: MealView, dish_id: Int?, on.close) {
  var question: Question? = none
  live late = if dish_id is some(id) { baking.find(meal, id) } else { none }
  live title = @late.map(it => "{it.dish.recipe.name} is late") else "Put the meal back"

  fn ask(time: time.TimeOfDay) {
    delay = Delay { dish_id, time }
    @question = Question { delay, effect: await effect_of(meal.id, delay) }
  }

  fn agree(asked: Question) {
    // allow(unchecked-edit): no refresh changes the effect, which is kept just as it was shown.
    await Server.delays.agree(meal.id, asked.delay, Seen.of(asked.effect)) catch e {
      if e.code != "changed_elsewhere" { fail words.with_local_time(e) }
      @question = Question { ..asked, effect: await effect_of(meal.id, asked.delay), is_new: true }
      return
    }

    toasts.show("The timetable has the new times.", kind: :success)
    await on.close()
  }

  <dialog.Dialog class="form-dialog" aria-label={@title} on.close={on.close()}>
    if @question is some(asked) {
      <form on.submit={await agree(asked)}>
        <h2>{@title}</h2>
        if asked.is_new {
          <p class="alert warning" role="alert">
            "Things have changed since you were asked, so nothing was saved. This is what would happen now."
          </p>
        }
        <Outcome meal={meal} effect={asked.effect}/>
        <footer>
          <button type="button" on.click={on.close()}>"Leave it as it is"</button>
          <button class="primary">"Agree"</button>
        </footer>
      </form>
    } else {
      <form data-never-store="" on.submit={await ask(form)}>
        <h2>{@title}</h2>
        if @late is some(it) {
          <p>
            "It's planned for {words.span(meal, it.bake)}. Give the time when it really went in, or when it now will."
          </p>
          <Field label="Time to go in" name="time" type="time" required/>
        } else {
          <p>"It's planned for {words.clock(meal, 0)}."</p>
          <Field label="New serving time" name="time" type="time" required/>
        }
        <footer>
          <button type="button" on.click={on.close()}>"Cancel"</button>
          <button class="primary">"See what changes"</button>
        </footer>
      </form>
    }
  </dialog.Dialog>
}

fn effect_of(meal_id: Str, delay: Delay) -> Effect {
  await Server.delays.effect(meal_id, delay) catch e { fail words.with_local_time(e) }
}

view Outcome(meal: MealView, effect: Effect) {
  live serving = words.clock_at(meal, effect.serves_at)

  <div class="effect" role="status">
    <p class="serving">
      if effect.serves_at == meal.serves_at {
        "The meal would stay at {@serving}."
      } else {
        "The meal would be at {@serving}."
      }
    </p>
    for it in effect.over {
      <p class="alert warning">"{it.name} would wait {words.over(it.minutes_over)}."</p>
    }
    if effect.moved.is_empty() {
      <p>"No dish would move."</p>
    } else {
      <h3>"{effect.moved.size.with_noun("dish", "dishes")} would move"</h3>
      <ul class="list">
        for it in effect.moved {
          <li>
            <b>{it.name}</b>
            <span>
              "{words.clock_at(meal, it.goes_in)} to {words.clock_at(meal, it.comes_out)}"
            </span>
          </li>
        }
      </ul>
    }
  </div>
}
