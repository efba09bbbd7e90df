// This compares the search with one that tries everything, in two unlike ovens, with pans of many
// sizes and dishes that are tall or bake alone. The slow one uses none of the planner's code.
import random { Rng }
import /share/dish { Keeps, Pan, Recipe }
import /share/kitchen { Oven }
import /src/helpers/entries { recipe }
import ./samples { kitchen_of, planned }

// Lengths are a few squares and times are multiples of ten minutes, so there are few places to try.
const minutes_open = 80

const ovens: List<Oven> = [
  Oven { name: "Range", racks: 2, width: 3, depth: 2, hottest: 180, preheat_minutes: 10 },
  Oven {
    name: "Deck",
    racks: 1,
    width: 4,
    depth: 3,
    hottest: 200,
    preheat_minutes: 20,
    change_minutes: 20,
  },
]

fn drawn_recipe(edit dice: Rng) -> Recipe {
  temperatures = dice.sample([160, 180, 200], 1 + dice.below(2))
  settings = temperatures.map(temperature => (temperature, 20 + 10 * dice.below(4)))
  pan = Pan { width: 1 + dice.below(3), depth: 1 + dice.below(3), is_tall: dice.below(6) == 0 }
  keeps = Keeps.all[dice.below(2)]
  made = recipe("Dish", settings, pan: pan, keeps: keeps, rest_minutes: 10 * dice.below(2))
  Recipe { ..made, bakes_alone: dice.below(8) == 0 }
}

// These have a bit for each square of the oven, with 16 bits to a rack. `covers` is where the pan
// lies, and `bars` is where no other may.
data Place { covers: Int, bars: Int }
data Trial { oven: Int, temperature: Int, start: Int, end: Int, place: Place }

fn all_trials(dish: Recipe) -> List<Trial> {
  var found = List<Trial>()
  for i, oven in ovens {
    for setting in dish.settings {
      for waits in 0..=dish.keeps.minutes by 10 {
        (temperature, end) = (setting.temperature, -dish.rest_minutes - waits)
        start = end - setting.minutes
        if temperature > oven.hottest or oven.preheat_minutes - start > minutes_open { continue }
        for place in all_places(oven, dish) {
          found.push(Trial { oven: i, temperature, start, end, place })
        }
      }
    }
  }

  found
}

fn all_places(oven: Oven, dish: Recipe) -> Set<Place> {
  var found = Set<Place>()
  Pan { width, depth, is_tall } = dish.pan
  for rack in Int(is_tall)..oven.racks {
    rack_above = if is_tall { 0xffff << (16 * (rack - 1)) } else { 0 }
    for (across, along) in [(width, depth), (depth, width)] {
      for left in 0..=oven.width - across {
        for back in 0..=oven.depth - along {
          var covers = 0
          for row in back..back + along {
            covers |= ((1 << across) - 1) << (16 * rack + 4 * row + left)
          }

          _ = found.add(Place {
            covers,
            bars: if dish.bakes_alone { -1 } else { covers | rack_above },
          })
        }
      }
    }
  }

  found
}

fn clash(one: Trial, other: Trial) -> Bool {
  if one.oven != other.oven { return false }
  if one.temperature == other.temperature {
    in_the_way = (one.place.covers & other.place.bars) | (other.place.covers & one.place.bars)
    return one.start < other.end and other.start < one.end and in_the_way != 0
  }

  pause = ovens[one.oven].change_minutes
  one.start < other.end + pause and other.start < one.end + pause
}

// `choices` has the ways that are left to bake each dish.
fn can_all_bake(choices: [List<Trial>]) -> Bool {
  fewest_first = choices.sorted_by(it => it.size)
  next = fewest_first.first() else return true
  next.any(
    chosen => can_all_bake(fewest_first[1..].map(ways => ways.filter(it => not clash(it, chosen))))
  )
}

test "in two ovens, a dish is only left out if no arrangement has room for it" {
  set_time_limit(120s)
  kitchen = kitchen_of(ovens, minutes_open: minutes_open)
  var dice = random.new(7), crowded_out = 0, missed = 0
  for _ in 0..100 {
    recipes = List.filled_by(7, _ => drawn_recipe(edit dice))
    plan = planned(kitchen, recipes)
    placed = plan.keys().map(id => all_trials(recipes[id - 1]))
    expect can_all_bake(placed)
    for i, waiting in recipes {
      if plan.has(i + 1) { continue }
      ways = all_trials(waiting)
      if not ways.is_empty() { crowded_out += 1 }
      if can_all_bake(placed + [ways]) { missed += 1 }
    }
  }

  expect crowded_out > 100
  expect missed == 0
}
