// The fields of the form that adds a dish or edits one.
import editing { Draft }
import icons { Icon }
import ../../share/dish { Keeps, Pan, Recipe, Setting, max_settings }
import ../../share/kitchen { Length, Temperature }
import ../../share/measures { Measures }
import ./layout { Field }

// Each has its size in centimeters, and then in inches.
table UsualPan | label: Str     | metric: (Length, Length) | us: (Length, Length) {
  loaf         | "Loaf tin"     | (24, 13)                 | (9, 5)
  pie          | "Pie dish"     | (25, 25)                 | (10, 10)
  baking_dish  | "Baking dish"  | (33, 23)                 | (13, 9)
  sheet        | "Baking sheet" | (40, 30)                 | (18, 13)
  roaster      | "Roaster"      | (44, 33)                 | (17, 14)
}

// `in_use` has the temperatures that the other dishes are planned at.
pub view DishFields(units: Measures, in_use: [Temperature], edit recipe: Draft<Recipe>) {
  <Field label="Dish" placeholder="Apple pie" value={edit @recipe.name} required/>
  <PanFields units={units} pan={edit @recipe.pan}/>
  <SettingFields units={units} in_use={in_use} settings={edit @recipe.settings}/>
  <fieldset>
    <legend>"Between the oven and the table"</legend>
    <div class="fields">
      <Field label="Minutes it must rest" type="number" value={edit @recipe.rest_minutes} required/>
      <label>
        "Then it can wait"
        <select value={edit @recipe.keeps}>
          for choice in Keeps.all { <option value={choice.name}>{choice.label}</option> }
        </select>
      </label>
    </div>
    <label>
      <input type="checkbox" checked={edit @recipe.bakes_alone}/>
      "It needs an oven to itself, as for an allergy or a soufflé"
    </label>
  </fieldset>
}

view PanFields(units: Measures, edit pan: Draft<Pan>) {
  fn choose(usual: UsualPan) {
    (width, depth) = if units is :metric { usual.metric } else { usual.us }
    @pan.width.set(width)
    @pan.depth.set(depth)
  }

  <fieldset>
    <legend>"Pan"</legend>
    <p class="muted">"Count the handles, and round up. For a round pan, give its width twice."</p>
    <div class="row choices">
      for usual in UsualPan.all key usual {
        <button type="button" class="small" on.click={choose(usual)}>{usual.label}</button>
      }
    </div>
    <div class="fields">
      <Field label="Length ({units.length})" type="number" value={edit @pan.width} required/>
      <Field label="Width ({units.length})" type="number" value={edit @pan.depth} required/>
    </div>
    <label>
      <input type="checkbox" checked={edit @pan.is_tall}/>
      "It's tall, so the rack above has to come out"
    </label>
  </fieldset>
}

view SettingFields(units: Measures, in_use: [Temperature], edit settings: Draft<List<Setting>>) {
  live offered = in_use.filter(heat => not @settings.any(it => it.temperature.value() == heat))

  fn add_row() { @settings.add().id.set(Random.below(1 << 50)) }

  fn offer(heat: Temperature) {
    if not @settings.any(it => it.temperature.text().is_empty()) { add_row() }
    blank = @settings.find_where(it => it.temperature.text().is_empty()) else return
    @settings[blank].temperature.set(heat)
  }

  <fieldset>
    <legend>"Temperatures it can take"</legend>
    <p class="muted">
      "Put your favorite first. It's only ever baked at one of these, for the time that you give. The more you list, the easier it is to fit in."
    </p>
    for i, setting in @settings {
      <div class="setting">
        <Field
          label="Temperature ({units.degrees})"
          aria-label="Temperature {i + 1}"
          type="number"
          value={edit @settings[i].temperature}
          required
        />
        <Field
          label="Minutes"
          aria-label="Minutes {i + 1}"
          type="number"
          value={edit @settings[i].minutes}
          required
        />
        <button
          type="button"
          class="icon ghost"
          aria-label="Remove temperature {i + 1}"
          disabled={@settings.size == 1}
          on.click={_ = @settings.remove(i)}
        >
          <Icon name={icons.x}/>
        </button>
      </div>
    }
    if @settings.size < max_settings {
      <div class="row choices">
        <button type="button" class="small" on.click={add_row()}>
          <Icon name={icons.plus}/>
          "Another temperature"
        </button>
      </div>
      <div class="row choices" hidden={@offered.is_empty()}>
        <span class="muted">"Already in use:"</span>
        for heat in @offered key heat {
          <button
            type="button"
            class="small"
            aria-label="List {units.heat(heat)}"
            on.click={offer(heat)}
          >
            {units.heat(heat)}
          </button>
        }
      </div>
    }
  </fieldset>
}
