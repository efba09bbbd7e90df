// On the day, a countdown to the next steps that aren't done.
import ../../share/wording
import ../../src/meal_view { ListedStep, MealView }
import ./instructions
import ./words

// The countdown appears once the next step is this near, and goes this long after the meal.
const minutes_of_notice = 180

pub view UpNext(meal: MealView, steps: [ListedStep]) {
  var now = Clock.now()
  live minute = (@now - meal.serves_at).ms().floor_div(60_000)
  live to_do = steps.filter(it => it.done_by is none).map(it => it.step)
  live late = @to_do.count(it => it.minute < @minute)

  task follow_the_clock {
    loop {
      await sleep(5s)
      @now = Clock.now()
    }
  }

  next = @to_do.first_where(it => 0 <= it.minute - @minute <= minutes_of_notice)?.minute

  if @minute > minutes_of_notice or (next is none and @late == 0) { return }
  <div class="up-next" class.due={next == @minute} role="status">
    if next is some(due) {
      <h2>
        if due == @minute { "Now" } else { "In {wording.length(due - @minute)}" }
        ", at {words.clock(meal, due)}"
      </h2>
      for i, step in @to_do.filter(it => it.minute == due) key i {
        <p>{instructions.title(meal, step)}</p>
      }
    } else {
      <h2>"Overdue"</h2>
    }
    if @late > 0 {
      <small>"{@late.with_noun("earlier step isn't", "earlier steps aren't")} ticked off."</small>
    }
  </div>
}
