// The steward's buttons that fix a plan and reopen it.
import calls
import icons { Icon }
import locale
import widgets/dialog
import widgets/toasts
import ../../src/fixing
import ../../src/meal_view { MealView }
import ./baking
import ./words

pub view FixButton(meal: MealView) {
  live decision = calls.deciding_on(meal.revision)

  fn fix() {
    detail = what_fixing_means(meal, Clock.now())
    if await dialog.confirm("Fix the plan?", detail: detail, accept: "Fix it") {
      await Server.fixing.fix(meal.id, @decision.seen)
      toasts.show("The plan is fixed.", kind: :success)
    }
  }

  <button on.click={await fix()}><Icon name={icons.lock}/>"Fix the plan"</button>
}

fn what_fixing_means(meal: MealView, now: Moment) -> Text {
  var text: Text = "Dishes, ovens and times will stay as they are."
  names = baking.left_out(meal).map(it => it.recipe.name)
  if not names.is_empty() { text += " {locale.list(names)} won't be baked." }
  if baking.first_on(meal) is some(minute) and words.moment(meal, minute) < now {
    text += " Its first step was due at {words.clock(meal, minute)}, which has already passed."
    text += " If nobody has begun, first change the kitchen's opening to the present time, so that every dish counts as raw."
  }

  text
}

pub view ReopenButton(meal: MealView) {
  live decision = calls.deciding_on(meal.revision)

  fn reopen() {
    detail = what_reopening_means(meal, Clock.now())
    if await dialog.confirm("Reopen the plan?", detail: detail, accept: "Reopen it") {
      await Server.fixing.reopen(meal.id, @decision.seen)
    }
  }

  <button on.click={await reopen()}><Icon name={icons.lock_open}/>"Reopen the plan"</button>
}

fn what_reopening_means(meal: MealView, now: Moment) -> Text {
  var text: Text = "Cooks can change their dishes again, so times may move. Any ticks are cleared."
  if baking.first_on(meal) is some(minute) and words.moment(meal, minute) < now {
    text += " Dishes that have gone in keep their times, even if the meal is moved."
  }

  text
}
