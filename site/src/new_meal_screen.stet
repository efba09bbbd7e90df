// Where a steward starts a meal.
import editing { Draft }
import locale
import router
import ../../share/measures { Measures }
import ../../src/details { Details }
import ../../src/meals
import ./details_forms { DetailsFields }
import ./layout { Shell }

view NewMealScreen() at "/new-meal" in Shell {
  var draft = Draft<Details>.blank()
  var units = Measures.metric
  var reuses_ovens = true

  <title>"Plan a meal"</title>
  <h1>"Plan a meal"</h1>
  <form
    class="card short-form"
    edits={edit @draft}
    key={1}
    on.submit={
      id = await Server.meals.add(locale.zone_name() else "UTC", @units, @reuses_ovens, form)
      router.push("/meals/{id}/kitchen")
    }
  >
    <DetailsFields details={edit @draft}/>
    <div>
      <label>
        "Measures"
        <select value={edit @units}>
          for choice in Measures.all {
            <option value={choice.name}>"{choice.degrees} and {choice.length}"</option>
          }
        </select>
      </label>
      <small class="muted">"Match the ovens' dials. This can't be changed later."</small>
    </div>
    <label>
      <input type="checkbox" checked={edit @reuses_ovens}/>
      "Start with the last meal's ovens, if there was one"
    </label>
    <footer>
      <button type="button" on.click={router.push("/")}>"Cancel"</button>
      <button class="primary">"Add the meal"</button>
    </footer>
  </form>
}
