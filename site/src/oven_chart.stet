// A chart of each oven's dial and dishes, from the first preheating to the meal.
import ../../share/timetable { Heat }
import ../../src/meal_view { ListedOven, MealView }
import ./baking { Baking }
import ./words

// The chart begins `minutes` before the meal, and has a line at every `step`.
data Axis { minutes: Int, step: Int }

fn Axis.new(meal: MealView) -> Axis {
  longest = -(baking.first_on(meal) else -1)
  step = if longest <= 90 { 15 } else { 30 * longest.ceil_div(180) }
  Axis { minutes: longest.ceil_div(step) * step, step }
}

fn Axis.share(self, length: Int) -> F64 { F64(100 * length) / F64(@minutes) }

fn Axis.position(self, minute: Int) -> F64 { @share(@minutes + minute) }

pub view OvenChart(meal: MealView) {
  live axis = Axis(meal)

  <div class="chart card" style.--step="{@axis.share(@axis.step)}%">
    <div class="line axis" aria-hidden="true">
      <div></div>
      <div class="marks">
        for before in 0..=@axis.minutes by @axis.step {
          <span style.left="{@axis.position(-before)}%">{words.clock(meal, -before)}</span>
        }
      </div>
    </div>
    for listed in meal.ovens { <OvenLines meal={meal} listed={listed} axis={@axis}/> }
  </div>
}

view OvenLines(meal: MealView, listed: ListedOven, axis: Axis) {
  live in_use = baking.temperatures(meal)
  live inside = baking.in_order(meal).filter(it => it.bake.oven_id == listed.id)

  <div class="oven" role="group" aria-label={listed.oven.name}>
    <div class="line">
      <h3>{listed.oven.name}</h3>
      <div class="track dial">
        if listed.heats.is_empty() { <span class="muted">"Not needed"</span> }
        for i, heat in listed.heats key i {
          <HeatBar meal={meal} heat={heat} axis={axis} hue={baking.hue(@in_use, heat.temperature)}/>
        }
      </div>
    </div>
    for it in @inside {
      <DishLine meal={meal} it={it} axis={axis} hue={baking.hue(@in_use, it.bake.temperature)}/>
    }
  </div>
}

// The striped part is the time that the oven has to reach its heat.
view HeatBar(meal: MealView, heat: Heat, axis: Axis, hue: Int) {
  <div
    class="warming"
    style.left="{axis.position(heat.set_at)}%"
    style.width="{axis.share(heat.ready_at - heat.set_at)}%"
    style.--hue="{hue}"
  ></div>
  <div
    class="heat"
    style.left="{axis.position(heat.ready_at)}%"
    style.width="{axis.share(heat.ends_at - heat.ready_at)}%"
    style.--hue="{hue}"
    data-tip="{meal.measures.heat(heat.temperature)}, set at {words.clock(meal, heat.set_at)}"
  >
    "{heat.temperature}°"
  </div>
}

view DishLine(meal: MealView, it: Baking, axis: Axis, hue: Int) {
  live bake = it.bake
  live setting = words.setting(meal.measures, @bake.temperature, @bake.minutes())

  <div class="line dish">
    <div class="name">
      <span>{it.dish.recipe.name}</span>
      if it.dish.is_mine { <span class="badge primary">"Yours"</span> }
      <small class="muted">"{it.dish.cook} · {@setting}"</small>
      <small class="muted span">{words.span(meal, @bake)}</small>
    </div>
    <div class="track">
      <div class="waiting" style.left="{axis.position(@bake.comes_out)}%"></div>
      <div
        class="bar"
        class.early={axis.position(@bake.goes_in) < 50.0}
        role="img"
        aria-label="{it.dish.recipe.name}, {words.span(meal, @bake)}"
        data-tip="{words.span(meal, @bake)}, rack {@bake.spot.rack}"
        style.left="{axis.position(@bake.goes_in)}%"
        style.width="{axis.share(@bake.minutes())}%"
        style.--hue="{hue}"
      >
        <span>{words.clock(meal, @bake.goes_in)}</span>
      </div>
    </div>
  </div>
}
