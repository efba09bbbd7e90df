// These plan generated meals, and then act the timetable out in a model kitchen. The model knows
// nothing of soundness.stet: it has dials, clocks, and racks that are grids of squares.
import /share/dish { Dish, Keeps, Pan, Recipe }
import /share/kitchen { Kitchen, Oven }
import /share/plan { Plan, Spot }
import /share/timetable { Step }
import /src/helpers/entries { recipe }
import ./samples { dishes_of, feast, hall_ovens, kitchen_of, planned }
import ./search { replan }

// Few values, so that dishes often want the same heat, time or place.
type Few = Int where 0 <= it <= 3

data SomeOven { racks: Few, width: Few, depth: Few, hottest: Few, preheat: Few, change: Few }

data SomeDish {
  heats: (Few, Few),
  minutes: (Few, Few),
  size: (Few, Few),
  rest: Few,
  keeps: Keeps,
  quirk: Few,
}

fn SomeOven.oven(self) -> Oven {
  Oven {
    name: "Oven",
    racks: 1 + @racks,
    width: 4 + @width,
    depth: 3 + @depth,
    hottest: 240 - 20 * @hottest,
    preheat_minutes: 5 + 7 * @preheat,
    change_minutes: 1 + 15 * @change,
  }
}

fn SomeDish.recipe(self) -> Recipe {
  var settings: List<(Int, Int)> = [(160 + 20 * @heats.0, 20 + 13 * @minutes.0)]
  if @heats.1 != @heats.0 { settings.push((160 + 20 * @heats.1, 15 + 10 * @minutes.1)) }
  pan = Pan { width: 2 + @size.0, depth: 1 + @size.1, is_tall: @quirk == 2 }
  made = recipe("Dish", settings, pan: pan, keeps: @keeps, rest_minutes: 5 * @rest)
  Recipe { ..made, bakes_alone: @quirk == 3 }
}

// `inside` has the minute at which each dish went in.
data ModelOven { dial: Int? = none, ready_at: Int = 0, inside: Map<Int, Int> = Map() }

fn rehearse(kitchen: Kitchen, dishes: Map<Int, Dish>, plan: Plan) {
  var models = Map<Int, ModelOven>(), baked = List<Int>(), clock = -kitchen.minutes_open
  for step in timetable.steps(kitchen, plan) {
    expect clock <= step.minute <= 0
    clock = step.minute
    edit model = models.get_or_insert(step.oven_id, ModelOven {})
    act(edit model, kitchen.ovens[step.oven_id], dishes, plan, step)
    if step.chore is :take_out(id) { baked.push(id) }
  }

  expect baked.sorted() == plan.keys().sorted()
  expect models.all((_, model) => model.dial is none and model.inside.size == 0)
}

fn act(edit model: ModelOven, oven: Oven, dishes: Map<Int, Dish>, plan: Plan, step: Step) {
  match step.chore {
    :preheat(temperature) | :turn_to(temperature) => {
      expect model.inside.size == 0 and temperature <= oven.hottest
      expect (step.chore is :preheat(_)) == (model.dial is none)
      wait = if model.dial is none { oven.preheat_minutes } else { oven.change_minutes }
      (model.dial, model.ready_at) = (some(temperature), step.minute + wait)
    }
    :switch_off => {
      expect model.inside.size == 0
      model.dial = none
    }
    :put_in(id) => {
      expect model.dial is not none and step.minute >= model.ready_at
      model.inside[id] = step.minute
      ids = model.inside.keys()
      expect ids.size == 1 or not ids.any(it => dishes[it].recipe.bakes_alone)
      check_racks(oven, ids.map(it => (dishes[it].recipe.pan, plan[it].spot)))
    }
    :take_out(id) => {
      went_in = model.inside.swap_remove(id) else panic("it was never put in")
      Recipe { settings, rest_minutes, keeps, .. } = dishes[id].recipe
      expect settings.any(
        it => model.dial == it.temperature and it.minutes == step.minute - went_in
      )
      expect rest_minutes <= -step.minute <= rest_minutes + keeps.minutes
    }
  }
}

fn check_racks(oven: Oven, loaded: [(Pan, Spot)]) {
  var squares = Set<(Int, Int, Int)>()
  for (pan, spot) in loaded {
    expect [pan.width, pan.depth].sorted() == [spot.width, spot.depth].sorted()
    expect not pan.is_tall or (spot.rack > 1 and loaded.all(it => it.1.rack != spot.rack - 1))
    for x in spot.left..spot.left + spot.width {
      for y in spot.back..spot.back + spot.depth {
        expect 1 <= spot.rack <= oven.racks and 0 <= x < oven.width and 0 <= y < oven.depth
        expect squares.add((spot.rack, x, y))
      }
    }
  }
}

test "the feast can be cooked from its timetable" {
  kitchen = kitchen_of(hall_ovens(), minutes_open: 300)
  rehearse(kitchen, dishes_of(feast()), planned(kitchen, feast()))
}

test "any meal can be cooked from its timetable, before and after its kitchen changes" (
  ovens: [SomeOven; 3],
  drawn: [SomeDish; 7],
  hours: (Few, Few),
) {
  dishes = dishes_of(drawn.map(it => it.recipe()))
  first = kitchen_of([ovens[0].oven(), ovens[1].oven()], minutes_open: 240 - 60 * hours.0)
  plan = replan(first, dishes, Plan())
  rehearse(first, dishes, plan)

  second = kitchen_of([ovens[2].oven()], minutes_open: 240 - 60 * hours.1)
  rehearse(second, dishes, replan(second, dishes, plan))
}
