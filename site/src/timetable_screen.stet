// The timed list of what goes in, what comes out, and when to turn each dial.
import icons { Icon }
import ../../src/meal_view { ListedStep, MealView }
import ./instructions
import ./layout { Shell }
import ./meal_frame { MealFrame }
import ./plan_screen { AlreadyBaked, LeftOut, WaitingTooLong }
import ./step_line { StepLine }
import ./up_next { UpNext }
import ./words

view TimetableScreen(id: Text, edit only_mine: Bool = false) at "/meals/{id}/timetable" in Shell {
  live meal = await Server.meal_view.of(id)
  live steps = @meal.steps.filter(it => not @only_mine or instructions.is_mine(@meal, it.step))

  <MealFrame meal={@meal}>
    <button on.click={Window.print()}><Icon name={icons.printer}/>"Print"</button>
  </MealFrame>
  if @meal.is_fixed { <UpNext meal={@meal} steps={@steps}/> }
  <WaitingTooLong meal={@meal}/>
  <LeftOut meal={@meal}/>
  <AlreadyBaked meal={@meal}/>
  if @meal.steps.is_empty() {
    <p class="empty">"The timetable appears here once a dish has a place."</p>
  } else {
    if @meal.stage is :open {
      <p class="alert">"This is a draft. Any step may move until the steward fixes the plan."</p>
    }
    <label class="filter"><input type="checkbox" checked={edit @only_mine}/>"Only my dishes"</label>
    <ol class="timetable card">
      for minute in minutes_of(@steps) {
        <Slot meal={@meal} minute={minute} steps={@steps.filter(it => it.step.minute == minute)}/>
      }
      <li class="slot serve">
        <h2>{words.clock(@meal, 0)}</h2>
        <b><Icon name={icons.utensils}/>"Serve"</b>
      </li>
    </ol>
  }
}

fn minutes_of(steps: [ListedStep]) -> List<Int> {
  var minutes = List<Int>()
  for it in steps {
    if minutes.last() != it.step.minute { minutes.push(it.step.minute) }
  }

  minutes
}

// All that's done in one minute, in order.
view Slot(meal: MealView, minute: Int, steps: [ListedStep]) {
  <li class="slot">
    <h2>{words.clock(meal, minute)}</h2>
    <ol>
      for listed in steps { <StepLine meal={meal} listed={listed}/> }
    </ol>
  </li>
}
