// A step of the timetable, in words.
import ../../share/plan { Bake }
import ../../share/timetable { Step }
import ../../share/wording
import ../../src/meal_view { MealView }
import ./baking { Baking }
import ./words

// Returns none for a step that's about a dial.
pub fn dish_of(meal: MealView, step: Step) -> Baking? {
  (:put_in(id) | :take_out(id)) = step.chore else return none
  baked(meal, id)
}

pub fn is_mine(meal: MealView, step: Step) -> Bool { dish_of(meal, step)?.dish.is_mine == true }

fn baked(meal: MealView, id: Int) -> Baking {
  baking.find(meal, id) else panic("a timetable only has dishes that are in the plan")
}

pub fn title(meal: MealView, step: Step) -> Text {
  oven = words.oven_name(meal, step.oven_id)
  match step.chore {
    :preheat(temperature) => "Preheat {oven} to {meal.measures.heat(temperature)}"
    :turn_to(temperature) => "Turn {oven} to {meal.measures.heat(temperature)}"
    :switch_off => "Switch off {oven}"
    :put_in(id) => "Put {baked(meal, id).dish.recipe.name} in {oven}"
    :take_out(id) => "Take {baked(meal, id).dish.recipe.name} out of {oven}"
  }
}

pub fn detail(meal: MealView, step: Step) -> Text {
  Baking { dish, bake, .. } = dish_of(meal, step) else return ""
  var parts: List<Text> = [dish.cook]
  if step.chore is :put_in(_) {
    parts.push(words.setting(meal.measures, bake.temperature, bake.minutes()))
    parts.push("rack {bake.spot.rack} from the top")
    if moves_a_rack(meal, step, bake) { parts.push("take out the rack above") }
    if bake.is_alone { parts.push("bakes alone") }
  } else {
    if dish.recipe.rest_minutes > 0 {
      parts.push("rest for {wording.length(dish.recipe.rest_minutes)}")
    }

    if moves_a_rack(meal, step, bake) { parts.push("put the rack above back") }
  }

  parts.join(" · ")
}

// If tall dishes share a rack, the one above comes out for the first and goes back after the last.
fn moves_a_rack(meal: MealView, step: Step, bake: Bake) -> Bool {
  var tall_inside = 0
  for it in meal.steps {
    other = dish_of(meal, it.step) else continue
    is_same_rack = other.bake.oven_id == bake.oven_id and other.bake.spot.rack == bake.spot.rack
    if not (is_same_rack and other.bake.spot.is_tall) { continue }
    goes_in = it.step.chore is :put_in(_)
    tall_inside += if goes_in { 1 } else { -1 }
    if it.step == step {
      return tall_inside == if goes_in { 1 } else { 0 }
    }
  }

  false
}
