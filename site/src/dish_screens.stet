// Where a cook adds a dish, and where they change or withdraw one.
import calls { Edit }
import editing { Draft }
import router
import widgets/dialog
import ../../share/dish { Recipe }
import ../../share/refusal_terms { needs_agreement }
import ../../src/dishes
import ../../src/meal_view { ListedDish, MealView }
import ../../src/offers
import ./baking
import ./dish_fields { DishFields }
import ./layout { Shell }
import ./offer_list { OfferList }
import ./words

view NewDishScreen(id: Text) at "/meals/{id}/new-dish" in Shell {
  live meal = await Server.meal_view.of(id)
  live offered = await Server.offers.list(id)
  var draft = Draft<Recipe>.blank().preset((edit new) => new.settings.add().id.set(0))

  <Heading meal={@meal} title="Add a dish"/>
  <OfferList meal={@meal} offered={@offered} on.added={leave(id)}/>
  <form
    class="card short-form"
    edits={edit @draft}
    key={id}
    on.submit={
      _ = await Server.dishes.add(id, form)
      leave(id)
    }
  >
    <DishFields units={@meal.measures} in_use={baking.temperatures(@meal)} recipe={edit @draft}/>
    <footer>
      <button type="button" on.click={leave(id)}>"Cancel"</button>
      <button class="primary" disabled={@meal.why_closed is not none}>"Add the dish"</button>
    </footer>
  </form>
}

view EditDishScreen(id: Text, dish_id: Int) at "/meals/{id}/dishes/{dish_id}" in Shell {
  live meal = await Server.meal_view.of(id)

  <Heading meal={@meal} title="Change a dish"/>
  match @meal.dishes.first_where(it => it.id == dish_id) {
    some(found) if found.is_mine => <DishEditor meal={@meal} listed={found}/>
    some(_) => <p class="empty">"Only its cook can change a dish."</p>
    none => <p class="empty">"That dish has been withdrawn."</p>
  }
}

view DishEditor(meal: MealView, listed: ListedDish) {
  live decision = calls.deciding_on(listed.recipe)
  live is_closed = meal.why_closed is not none
  var draft = Draft.of(listed.recipe)

  fn save(change: Edit<Recipe>) {
    await Server.dishes.update(meal.id, listed.id, change) catch e {
      if e.code != needs_agreement { fail words.with_local_time(e) }
      is_agreed = await dialog.confirm(
        "Leave {listed.recipe.name} out of the plan?",
        detail: "{e.message} If you save this, its place can go to another dish, and changing it back may not get it in again.",
        accept: "Save anyway",
        decline: "Keep editing",
        is_destructive: true,
      )

      if not is_agreed { return }
      await Server.dishes.update(meal.id, listed.id, change, may_lose_place: true) catch again {
        fail words.with_local_time(again)
      }
    }

    leave(meal.id)
  }

  fn withdraw() {
    meal_id = copy meal.id
    question: Text = "Withdraw {listed.recipe.name}?"
    detail = "Its place in the oven can then go to another dish. If you add it again, it counts as raw, even if it has gone in."
    if await dialog.confirm(question, detail: detail, accept: "Withdraw", is_destructive: true) {
      await Server.dishes.withdraw(meal_id, listed.id, @decision.seen)
      leave(meal_id)
    }
  }

  <form class="card short-form" edits={edit @draft} key={listed.id} on.submit={await save(form)}>
    if listed.outcome.has_lost_its_oven() {
      <p class="alert">
        "This dish has been in an oven. If you change its temperatures or baking times, it's planned as a new dish, for all the minutes that you give."
      </p>
    }
    <DishFields units={meal.measures} in_use={baking.temperatures(meal)} recipe={edit @draft}/>
    <footer>
      <button type="button" class="ghost" disabled={@is_closed} on.click={await withdraw()}>
        "Withdraw the dish"
      </button>
      <button type="button" on.click={leave(meal.id)}>"Cancel"</button>
      <button class="primary" disabled={@is_closed}>"Save"</button>
    </footer>
  </form>
}

view Heading(meal: MealView, title: Str) {
  <title>{title}</title>
  <hgroup>
    <h1>{title}</h1>
    <p>"For " <a href="/meals/{meal.id}">{meal.details.title}</a></p>
  </hgroup>
  if meal.why_closed is some(reason) {
    <p class="alert warning short-form" role="alert">{reason}</p>
  }
}

fn leave(meal_id: Str) { router.push("/meals/{meal_id}") }
