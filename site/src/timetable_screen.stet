// The timed list of what goes in, what comes out, and when to turn each dial.
import icons { Icon }
import ../../share/timetable { Step }
import ../../src/meal_view { MealView }
import ./instructions
import ./layout { Shell }
import ./meal_frame { MealFrame }
import ./plan_screen { LeftOut }
import ./words

view TimetableScreen(id: Text, edit only_mine: Bool = false) at "/meals/{id}/timetable" in Shell {
  live meal = await Server.meal_view.of(id)
  live steps = @meal.steps.filter(it => not @only_mine or is_mine(@meal, it))

  <MealFrame meal={@meal}>
    <button on.click={Window.print()}><Icon name={icons.printer}/>"Print"</button>
  </MealFrame>
  <LeftOut meal={@meal}/>
  if @meal.steps.is_empty() {
    <p class="empty">"The timetable appears here once a dish has a place."</p>
  } else {
    if @meal.stage is :open {
      <p class="alert">"This is a draft. Any step may move until the steward fixes the plan."</p>
    }
    <label class="filter"><input type="checkbox" checked={edit @only_mine}/>"Only my dishes"</label>
    <ol class="timetable card">
      for minute in minutes_of(@steps) {
        <Slot meal={@meal} minute={minute} steps={@steps.filter(it => it.minute == minute)}/>
      }
      <li class="slot serve">
        <h2>{words.clock(@meal, 0)}</h2>
        <b><Icon name={icons.utensils}/>"Serve"</b>
      </li>
    </ol>
  }
}

fn is_mine(meal: MealView, step: Step) -> Bool {
  instructions.dish_of(meal, step)?.dish.is_mine == true
}

fn minutes_of(steps: [Step]) -> List<Int> {
  var minutes = List<Int>()
  for step in steps {
    if minutes.last() != step.minute { minutes.push(step.minute) }
  }

  minutes
}

// All that's done in one minute, in order.
view Slot(meal: MealView, minute: Int, steps: [Step]) {
  <li class="slot">
    <h2>{words.clock(meal, minute)}</h2>
    <ol>
      for i, step in steps key i { <StepLine meal={meal} step={step}/> }
    </ol>
  </li>
}

view StepLine(meal: MealView, step: Step) {
  live detail = instructions.detail(meal, step)

  <li class="step">
    match step.chore {
      :put_in(_) => <span class="sign in"><Icon name={icons.arrow_down_to_line}/></span>
      :take_out(_) => <span class="sign out"><Icon name={icons.arrow_up_from_line}/></span>
      :preheat(_) | :turn_to(_) => <span class="sign dial"><Icon name={icons.flame}/></span>
      :switch_off => <span class="sign"><Icon name={icons.power}/></span>
    }
    <div class="what">
      <b>{instructions.title(meal, step)}</b>
      if is_mine(meal, step) { <span class="badge primary">"Yours"</span> }
      if not @detail.is_empty() { <small class="muted">{@detail}</small> }
    </div>
  </li>
}
