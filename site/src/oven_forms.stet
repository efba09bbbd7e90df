// The dialogs that add an oven and edit one.
import editing { Draft }
import widgets/dialog
import ../../share/kitchen { Oven }
import ../../share/measures { Measures }
import ../../src/meal_view { ListedOven, MealView }
import ../../src/ovens
import ./layout { Field }
import ./words

// A household oven, for the steward to correct.
table usual_oven(units: Measures, name: Str) -> Oven {
  :metric | _ => Oven { name, width: 45, depth: 38, hottest: 250 }
  :us     | _ => Oven { name, width: 24, depth: 16, hottest: 500 }
}

pub view NewOvenDialog(meal: MealView, on.close) {
  var draft = Draft<Oven>.blank().preset((edit new) => {
    new.set(usual_oven(meal.measures, "Oven {meal.ovens.size + 1}"))
  })

  <dialog.Dialog class="form-dialog" aria-label="New oven" on.close={on.close()}>
    <form
      edits={edit @draft}
      key={meal.id}
      on.submit={
        await Server.ovens.add(meal.id, form)
        await on.close()
      }
    >
      <h2>"New oven"</h2>
      <OvenFields units={meal.measures} oven={edit @draft} on.cancel={on.close()}/>
    </form>
  </dialog.Dialog>
}

pub view OvenEditor(meal: MealView, listed: ListedOven, on.close) {
  var draft = Draft.of(listed.oven)

  <dialog.Dialog class="form-dialog" aria-label="Edit the oven" on.close={on.close()}>
    <form
      edits={edit @draft}
      key={listed.id}
      on.submit={
        await Server.ovens.update(meal.id, listed.id, form) catch e {
          fail words.with_local_time(e)
        }
        await on.close()
      }
    >
      <h2>"Edit the oven"</h2>
      <OvenFields units={meal.measures} oven={edit @draft} on.cancel={on.close()}/>
    </form>
  </dialog.Dialog>
}

view OvenFields(units: Measures, edit oven: Draft<Oven>, on.cancel) {
  <Field label="Name" value={edit @oven.name} required/>
  <div class="fields">
    <Field label="Racks" type="number" value={edit @oven.racks} required/>
    <Field label="Rack width ({units.length})" type="number" value={edit @oven.width} required/>
    <Field label="Rack depth ({units.length})" type="number" value={edit @oven.depth} required/>
  </div>
  <p class="muted">"Give the space that pans can use, less a gap at the edges for the air."</p>
  <div class="fields">
    <Field label="Hottest ({units.degrees})" type="number" value={edit @oven.hottest} required/>
    <Field label="Minutes to preheat" type="number" value={edit @oven.preheat_minutes} required/>
    <Field label="Minutes to change heat" type="number" value={edit @oven.change_minutes} required/>
  </div>
  <footer>
    <button type="button" on.click={on.cancel()}>"Cancel"</button>
    <button class="primary">"Save the oven"</button>
  </footer>
}
