// A meal's ovens and its times, which the steward sets here.
import calls
import icons { Icon }
import widgets/dialog
import ../../src/meal_view { ListedOven, MealView }
import ../../src/ovens
import ./details_forms { DetailsSection }
import ./layout { Shell }
import ./meal_frame { MealFrame }
import ./oven_forms { NewOvenDialog, OvenEditor }

view KitchenScreen(id: Text) at "/meals/{id}/kitchen" in Shell {
  live meal = await Server.meal_view.of(id)
  var is_adding = false

  <MealFrame meal={@meal}>
    if @meal.may_set_up {
      <button class="primary" on.click={@is_adding = true}>
        <Icon name={icons.plus}/>
        "Add an oven"
      </button>
    }
  </MealFrame>
  if @meal.may_manage and @meal.stage is :fixed {
    <p class="alert">"The plan is fixed. To change an oven or a time, reopen it first."</p>
  }
  <h2>"Ovens"</h2>
  if @meal.ovens.is_empty() {
    <p class="empty">"No ovens are listed yet, so nothing can be baked."</p>
  }
  <ul class="cards" aria-label="Ovens">
    for listed in @meal.ovens { <OvenCard meal={@meal} listed={listed}/> }
  </ul>
  <DetailsSection meal={@meal}/>
  if @is_adding {
    <NewOvenDialog meal={@meal} on.close={@is_adding = false}/>
  }
}

view OvenCard(meal: MealView, listed: ListedOven) {
  live oven = listed.oven
  live decision = calls.deciding_on(listed.oven)
  var is_editing = false

  <li class="card stack">
    <div class="oven">
      <div class="door" aria-hidden="true">
        for rack in 0..@oven.racks { <span></span> }
      </div>
      <div>
        <h3>{@oven.name}</h3>
        <p>
          "{@oven.racks.with_noun("rack", "racks")} of {meal.measures.area(@oven.width, @oven.depth)}"
        </p>
        <p class="muted">"Up to {meal.measures.heat(@oven.hottest)}"</p>
        <p class="muted">"{@oven.preheat_minutes} min to preheat"</p>
        <p class="muted">"{@oven.change_minutes} min to change heat"</p>
      </div>
    </div>
    if meal.may_set_up {
      <div class="row">
        <button class="small" aria-label="Edit {@oven.name}" on.click={@is_editing = true}>
          "Edit"
        </button>
        <button
          class="small ghost"
          aria-label="Remove {@oven.name}"
          on.click={
            detail = "Its dishes move to the other ovens, if there's room. Any that has already gone in isn't baked again."
            if await dialog.confirm(
              "Remove {@oven.name}?",
              detail: detail,
              accept: "Remove",
              is_destructive: true,
            ) {
              await Server.ovens.remove(meal.id, listed.id, @decision.seen)
            }
          }
        >
          "Remove"
        </button>
      </div>
    }
    if @is_editing {
      <OvenEditor meal={meal} listed={listed} on.close={@is_editing = false}/>
    }
  </li>
}
