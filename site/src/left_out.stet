// All that the page says of why a dish is left out, and of what would help. `would_place` says that
// the plan is fixed, and that reopening it would give the dish a place.
import ../../share/measures { Measures }
import ../../share/outcome { Advice, Reason }
import ../../share/wording
import ../../src/meal_view { MealView }

// The usual reasons are in share/, since the server also gives them, as warnings.
pub fn reason(why: Reason, would_place: Bool) -> Text {
  if would_place { "The plan was fixed without it." } else { wording.reason(why) }
}

// A cook can only act on advice while the plan is open.
pub fn advice(meal: MealView, why: Reason, would_place: Bool) -> List<Text> {
  if would_place { return ["Reopening the plan would give it a place."] }
  if meal.stage is not :open { return [] }
  match why {
    :no_room(given) => ways_to_find_room(meal.measures, given)
    :cut_short(_, _) => [
      "If its cook changes its temperatures or times, it's planned as a new dish.",
    ]
    else => []
  }
}

fn ways_to_find_room(units: Measures, given: Advice) -> List<Text> {
  var lines = List<Text>()
  if given.is_too_late { lines.push("It's now too late to have it ready in time.") }
  if given.keeps is some(keeps) {
    lines.push("There's room if it can wait {keeps.label.lower_ascii()}.")
  }

  if not given.temperatures.is_empty() {
    heats = given.temperatures.map(it => units.heat(it)).join(" or ")
    lines.push("There may be room if it can take {heats}.")
  }

  lines
}
