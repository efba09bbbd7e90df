// Every dish in a meal, with what its cook asked for and what it was given.
import fields
import extra/data_table
import ../../src/meal_view { ListedDish, MealView }
import ./aside_button { AsideButton }
import ./layout { Shell }
import ./left_out
import ./meal_frame { AddDishButton, ChangeButton, MealFrame }
import ./reopening
import ./words

// What the table sorts and searches by.
data Row { id: Int, name: Text, cook: Text, pan: Text, oven: Text, goes_in: Moment? }

Row is fields.Fields

fn Row.new(meal: MealView, listed: ListedDish) -> Row {
  bake = listed.outcome.bake()
  Row {
    id: listed.id,
    name: listed.recipe.name,
    cook: listed.cook,
    pan: words.pan(meal.measures, listed.recipe),
    oven: bake.map(it => words.oven_name(meal, it.oven_id)) else "",
    goes_in: bake.map(it => words.moment(meal, it.goes_in)),
  }
}

view DishesScreen(id: Text) at "/meals/{id}/dishes" in Shell {
  live meal = await Server.meal_view.of(id)
  live rows = @meal.dishes.map(listed => Row(@meal, listed))
  live prospects = reopening.prospects(@meal)
  live columns = [
    data_table.column("name", "Dish", cell_class: "wrap"),
    data_table.column("cook", "Cook", cell_class: "wrap"),
    data_table.column("pan", "Pan", sortable: false),
    data_table.column("settings", "Can take", cell_class: "wrap", has_data: false),
    data_table.column("goes_in", "Baking", cell_class: "wrap", also_shows: ["oven"]),
    data_table.actions_column("Actions", width: 130),
  ]
  live table = data_table.table(@rows, row => "{row.id}", @columns, default_sort: "name")

  <MealFrame meal={@meal}><AddDishButton meal={@meal}/></MealFrame>
  <data_table.DataTable table={@table} label="Dishes" empty="Nobody has added a dish yet.">
    view cell(row, field) {
      listed = @meal.dishes.first_where(it => it.id == row.id) else return
      match field {
        "name" => <b>{row.name}</b>
        "settings" => <Settings meal={@meal} listed={listed}/>
        "goes_in" => <Baking
          meal={@meal}
          listed={listed}
          would_place={@prospects.would_place(listed)}
        />
        "actions" => {
          <div class="actions">
            <AsideButton meal={@meal} dish={listed}/>
            <ChangeButton meal={@meal} dish={listed}/>
          </div>
        }
        else => "{@table.cell_text(row, field)}"
      }
    }
  </data_table.DataTable>
}

// The setting that the plan uses stands out from the rest.
view Settings(meal: MealView, listed: ListedDish) {
  <div class="settings">
    for i, it in listed.recipe.settings key i {
      <span class="badge" class.primary={listed.outcome.bake()?.temperature == it.temperature}>
        {words.setting(meal.measures, it.temperature, it.minutes)}
      </span>
    }
    if listed.recipe.bakes_alone { <span class="badge warning">"Bakes alone"</span> }
  </div>
}

view Baking(meal: MealView, listed: ListedDish, would_place: Bool) {
  <div class="outcome">
    match listed.outcome {
      :baked(bake) => {
        <span>{words.span(meal, bake)}</span>
        <small class="muted">"{words.oven_name(meal, bake.oven_id)}, rack {bake.spot.rack}"</small>
      }
      :already_baked(came_out) => {
        <span>"Already baked"</span>
        <small class="muted">{words.already_baked(meal, came_out)}</small>
      }
      :left_out(why) => {
        <span class="danger">"Not in the plan"</span>
        <small class="muted">{left_out.reason(why, would_place)}</small>
      }
    }
  </div>
}
