// Where a steward starts a meal.
import editing { Draft }
import locale
import router
import ../../share/measures { Measures }
import ../../src/details { Details }
import ../../src/meals
import ./layout { Field, Shell }

view NewMealScreen() at "/new-meal" in Shell {
  var draft = Draft<Details>.blank()
  var units = Measures.metric

  <title>"Plan a meal"</title>
  <h1>"Plan a meal"</h1>
  <form
    class="card short-form"
    edits={edit @draft}
    key={1}
    on.submit={
      id = await Server.meals.add(locale.zone_name() else "UTC", @units, form)
      router.push("/meals/{id}/kitchen")
    }
  >
    <DetailsFields details={edit @draft}/>
    <div>
      <label>
        "Measures"
        <select value={edit @units}>
          for choice in Measures.all {
            <option value={choice.name}>"{choice.degrees} and {choice.length}"</option>
          }
        </select>
      </label>
      <small class="muted">"Match the ovens' dials. This can't be changed later."</small>
    </div>
    <footer>
      <button type="button" on.click={router.push("/")}>"Cancel"</button>
      <button class="primary">"Add the meal"</button>
    </footer>
  </form>
}

pub view DetailsFields(edit details: Draft<Details>) {
  <Field label="Meal" placeholder="Harvest supper" value={edit @details.title} required/>
  <div class="fields">
    <Field label="Date" type="date" value={edit @details.date} required/>
    <Field label="Kitchen opens" type="time" value={edit @details.opens} required/>
    <Field label="Serving time" type="time" value={edit @details.serves} required/>
  </div>
  <div><label>"Note for the cooks" <textarea value={edit @details.note}></textarea></label></div>
}
