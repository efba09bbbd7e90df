// One step of the timetable, with a box to tick when it's done.
import icons { Icon }
import ../../share/timetable { Chore }
import ../../src/meal_view { ListedStep, MealView }
import ../../src/ticks { StepId }
import ./baking
import ./instructions
import ./rack { Rack }
import ./words

pub view StepLine(meal: MealView, listed: ListedStep, on.late: Int) {
  live id = StepId { meal_id: meal.id, revision: meal.revision, position: listed.position }
  live is_done = Server.ticks.set.pending_for(@id)?.is_done else (listed.done_by is not none)
  live title = instructions.title(meal, listed.step)
  live detail = instructions.detail(meal, listed.step)

  <li class="step" class.done={@is_done}>
    <Sign chore={listed.step.chore}/>
    <div class="what">
      <b>{@title}</b>
      if instructions.is_mine(meal, listed.step) { " " <span class="badge primary">"Yours"</span> }
      if not @detail.is_empty() { <small class="muted">{@detail}</small> }
      if listed.done_by is some(name) { <small class="done-by success">"Done by {name}"</small> }
      if listed.step.chore is :put_in(dish_id)
          and baking.find(meal, dish_id) is some(it)
          and it.dish.may_delay {
        <button class="small" aria-label="{it.dish.recipe.name} is late" on.click={on.late(it.id)}>
          <Icon name={icons.clock}/>"It's late"
        </button>
      }
    </div>
    if listed.step.chore is :put_in(dish_id) and baking.find(meal, dish_id) is some(it) {
      pans = baking.on_rack_of(meal, it.bake, it.bake.goes_in)
      <Rack oven={baking.oven(meal, it.bake.oven_id)} pans={pans} chosen={dish_id}/>
    }
    if meal.may_tick {
      <input
        type="checkbox"
        aria-label="{@title} at {words.clock(meal, listed.step.minute)}"
        checked={@is_done}
        on.change={Server.ticks.set(@id, checked)}
      />
    }
  </li>
}

view Sign(chore: Chore) {
  match chore {
    :put_in(_) => <span class="sign in"><Icon name={icons.arrow_down_to_line}/></span>
    :take_out(_) => <span class="sign out"><Icon name={icons.arrow_up_from_line}/></span>
    :preheat(_) | :turn_to(_) => <span class="sign dial"><Icon name={icons.flame}/></span>
    :switch_off => <span class="sign"><Icon name={icons.power}/></span>
  }
}
