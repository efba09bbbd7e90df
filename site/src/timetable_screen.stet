// The timed list of what goes in, what comes out, and when to turn each dial.
import icons { Icon }
import ../../src/meal_view { ListedStep, MealView }
import ./delay_dialog { DelayDialog }
import ./dish_notices { DishNotices }
import ./instructions
import ./layout { Shell }
import ./meal_frame { MealFrame }
import ./step_line { StepLine }
import ./up_next { UpNext }
import ./words

type Late = meal | dish(id: Int)

view TimetableScreen(id: Text, edit only_mine: Bool = false) at "/meals/{id}/timetable" in Shell {
  live meal = await Server.meal_view.of(id)
  live steps = @meal.steps.filter(it => not @only_mine or instructions.is_mine(@meal, it.step))
  var late: Late? = none

  <MealFrame meal={@meal}>
    if @meal.may_delay {
      <button on.click={@late = :meal}><Icon name={icons.clock}/>"Put the meal back"</button>
    }
    <button on.click={Window.print()}><Icon name={icons.printer}/>"Print"</button>
  </MealFrame>
  if @late is some(what) {
    dish_id = if what is :dish(late_id) { some(late_id) } else { none }
    <DelayDialog meal={@meal} dish_id={dish_id} on.close={@late = none}/>
  }
  if @meal.put_back_from is some(fixed_for) {
    was = words.clock_at(@meal, fixed_for)
    <p class="alert warning put-back" role="status">
      "The meal has been put back from {was} to {words.clock(@meal, 0)}."
    </p>
  }
  if @meal.is_fixed { <UpNext meal={@meal} steps={@steps}/> }
  <DishNotices meal={@meal}/>
  if @meal.steps.is_empty() {
    <p class="empty">"The timetable appears here once a dish has a place."</p>
  } else {
    if @meal.stage is :open {
      <p class="alert">"This is a draft. Any step may move until the steward fixes the plan."</p>
    }
    <label class="filter"><input type="checkbox" checked={edit @only_mine}/>"Only my dishes"</label>
    <ol class="timetable card">
      for minute in minutes_of(@steps) {
        <Slot
          meal={@meal}
          minute={minute}
          steps={@steps.filter(it => it.step.minute == minute)}
          on.late={@late = :dish(value)}
        />
      }
      <li class="slot serve">
        <h2>{words.clock(@meal, 0)}</h2>
        <b><Icon name={icons.utensils}/>"Serve"</b>
      </li>
    </ol>
  }
}

fn minutes_of(steps: [ListedStep]) -> List<Int> {
  var minutes = List<Int>()
  for it in steps {
    if minutes.last() != it.step.minute { minutes.push(it.step.minute) }
  }

  minutes
}

// All that's done in one minute, in order.
view Slot(meal: MealView, minute: Int, steps: [ListedStep], on.late: Int) {
  <li class="slot">
    <h2>{words.clock(meal, minute)}</h2>
    <ol>
      for listed in steps {
        <StepLine meal={meal} listed={listed} on.late={on.late(value)}/>
      }
    </ol>
  </li>
}
