// A meal's name, times and note, and the steward's buttons for them.
import calls { Edit }
import editing { Draft }
import locale
import router
import widgets/dialog
import ../../share/refusal_terms { needs_agreement }
import ../../src/details { Details }
import ../../src/meal_view { MealView }
import ../../src/meals
import ../../src/setbacks { Setback }
import ./layout { Field }
import ./words

pub view DetailsSection(meal: MealView) {
  live decision = calls.deciding_on(meal.revision)
  var is_editing = false

  fn delete() {
    is_sure = await dialog.confirm(
      "Delete {meal.details.title}?",
      detail: "Its ovens and every cook's dishes go with it.",
      accept: "Delete",
      is_destructive: true,
    )

    if is_sure {
      await Server.meals.delete(meal.id, @decision.seen)
      router.push("/")
    }
  }

  <section>
    <header>
      <h2>"The day"</h2>
      if meal.may_set_up {
        <button on.click={@is_editing = true}>"Change the details"</button>
      }
      if meal.may_manage and meal.stage is not :fixed {
        <button class="ghost" on.click={await delete()}>"Delete the meal"</button>
      }
    </header>
    <dl class="stats">
      <div><dt>"Date"</dt><dd>{locale.date(meal.details.date)}</dd></div>
      <div><dt>"Kitchen opens"</dt><dd>{locale.time(meal.details.opens)}</dd></div>
      <div><dt>"Serving time"</dt><dd>{locale.time(meal.details.serves)}</dd></div>
    </dl>
    <p class="muted">"All times are by the hall's clock ({meal.zone})."</p>
  </section>
  if @is_editing {
    <DetailsEditor meal={meal} on.close={@is_editing = false}/>
  }
}

view DetailsEditor(meal: MealView, on.close) {
  var draft = Draft.of(meal.details)

  // The server refuses for as long as the change would do more than the steward was told.
  fn save(change: Edit<Details>) {
    var agreed = Setback {}
    loop {
      await Server.meals.update(meal.id, change, agreed: agreed) catch e {
        if e.code != needs_agreement { fail e }
        setback = await Server.meals.setback(meal.id, change)

        // The meal may have changed since the refusal, as when the dish at risk is withdrawn. If
        // nothing would now be set back, there's nothing to ask, so the change is just sent again.
        (is_harmless, was_asked) = (setback == Setback {}, agreed != Setback {})
        if not is_harmless and not await asks(setback, was_asked) { return }
        agreed = setback
        continue
      }

      await on.close()
      return
    }
  }

  <dialog.Dialog class="form-dialog" aria-label="Change the details" on.close={on.close()}>
    <form
      edits={edit @draft}
      key={meal.id}
      on.submit={await save(form) catch e { fail words.with_local_time(e) }}
    >
      <h2>"The meal's details"</h2>
      <DetailsFields details={edit @draft}/>
      <p class="muted">
        "On the day, dishes that have gone in keep their times. Moving the opening to the current minute or later means that nobody has begun, so every dish counts as raw and every oven as cold. Switch off any that's on."
      </p>
      <footer>
        <button type="button" on.click={on.close()}>"Cancel"</button>
        <button class="primary">"Save"</button>
      </footer>
    </form>
  </dialog.Dialog>
}

fn asks(setback: Setback, is_asked_again: Bool) -> Bool {
  var lines = List<Text>()
  if is_asked_again {
    lines.push("Things have changed since you were asked, so nothing was saved.")
  }

  if not setback.raw.is_empty() {
    lines.push("{locale.list(setback.raw.map(it => it.name))} would count as raw.")
  }

  if not setback.left_out.is_empty() {
    lines.push("{locale.list(setback.left_out.map(it => it.name))} would be left out of the plan.")
  }

  if setback.starts_again {
    lines.push("The day would start again, so switch the ovens off if you save this.")
  }

  lines.push("Changing the times back may not undo it.")
  await dialog.confirm(
    "Change the meal's times?",
    detail: lines.join(" "),
    accept: "Save anyway",
    decline: "Keep editing",
    is_destructive: true,
  )
}

pub view DetailsFields(edit details: Draft<Details>) {
  <Field label="Meal" placeholder="Harvest supper" value={edit @details.title} required/>
  <div class="fields">
    <Field label="Date" type="date" value={edit @details.date} required/>
    <Field label="Kitchen opens" type="time" value={edit @details.opens} required/>
    <Field label="Serving time" type="time" value={edit @details.serves} required/>
  </div>
  <div><label>"Note for the cooks" <textarea value={edit @details.note}></textarea></label></div>
}
