// What's on each oven's racks, at a minute that the reader chooses.
import ../../share/kitchen { Oven }
import ../../src/meal_view { ListedOven, MealView }
import ./baking { Baking }
import ./rack { Rack }
import ./words

pub view OvenInsides(meal: MealView) {
  var chosen: Int? = none
  live starts = baking.in_order(meal).map(it => it.bake.goes_in)
  live first = @starts.first() else -1
  live fullest = @starts.max_by(start => baking.in_at(meal, start).size) else @first

  // Another cook's change can move the first dish past the chosen minute.
  live minute = max(@chosen else @fullest, @first)

  <div class="card stack">
    <div class="scrubber">
      <b>{words.clock(meal, @minute)}</b>
      <input
        type="range"
        aria-label="Time"
        aria-valuetext={words.clock(meal, @minute)}
        min="{@first}"
        max="-1"
        value={@minute}
        on.input={@chosen = value}
      />
    </div>
    for listed in meal.ovens {
      pans = baking.in_at(meal, @minute).filter(it => it.bake.oven_id == listed.id)
      <div class="inside" role="group" aria-label="Inside {listed.oven.name}">
        <div>
          <h3>{listed.oven.name}</h3>
          <p class="dial-at">{dial(meal, listed, @minute)}</p>
        </div>
        <Racks oven={listed.oven} pans={pans}/>
      </div>
    }
  </div>
}

view Racks(oven: Oven, pans: [Baking]) {
  <div class="racks">
    for rack in 1..=oven.racks {
      <div>
        if pans.any(it => it.bake.spot.is_tall and it.bake.spot.rack == rack + 1) {
          <small class="muted">"Rack {rack} is out, for a tall dish"</small>
        } else {
          <small class="muted">"Rack {rack}"</small>
          <Rack oven={oven} pans={pans.filter(it => it.bake.spot.rack == rack)}/>
        }
      </div>
    }
  </div>
}

fn dial(meal: MealView, listed: ListedOven, minute: Int) -> Text {
  heat = listed.heats.first_where(it => it.set_at <= minute < it.ends_at) else return "Off"
  degrees = meal.measures.heat(heat.temperature)
  if minute < heat.ready_at { "On its way to {degrees}" } else { "At {degrees}" }
}
