// What has to be done in the kitchen to carry out a plan, and when.
import ./kitchen { Kitchen, Oven }
import ./plan { Bake, Plan }

// An oven is only switched off if it would then stay off for this long.
const least_minutes_off = 30

// A stretch of time for which an oven's dial stays at one temperature. The dial is turned at
// `set_at`, the first dish goes in at `ready_at`, and the last comes out at `ends_at`.
pub data Heat { temperature: Int, set_at: Int, ready_at: Int, ends_at: Int, is_from_cold: Bool }

pub fn heats(plan: Plan, oven_id: Int, oven: Oven) -> List<Heat> {
  var found = List<Heat>()
  for bake in plan.values().filter(it => it.oven_id == oven_id).sorted_by(it => it.goes_in) {
    (temperature, ready_at, ends_at) = (bake.temperature, bake.goes_in, bake.comes_out)
    preheat_at = ready_at - oven.preheat_minutes
    match found.last() {
      some(last) if preheat_at - last.ends_at < least_minutes_off => {
        if last.temperature == temperature {
          found[found.size - 1].ends_at = max(last.ends_at, ends_at)
        } else {
          found.push(Heat {
            temperature,
            set_at: last.ends_at,
            ready_at,
            ends_at,
            is_from_cold: false,
          })
        }
      }
      else =>
        found.push(Heat { temperature, set_at: preheat_at, ready_at, ends_at, is_from_cold: true })
    }
  }

  found
}

pub type Chore =
  | take_out(dish_id: Int)
  | switch_off
  | preheat(temperature: Int)
  | turn_to(temperature: Int)
  | put_in(dish_id: Int)

pub data Step { minute: Int, oven_id: Int, chore: Chore }

// Within one minute, dishes come out before a dial is turned, and go in after.
table turn(chore: Chore) -> Int {
  :take_out(_)                              => 0
  :switch_off or :preheat(_) or :turn_to(_) => 1
  :put_in(_)                                => 2
}

pub fn steps(kitchen: Kitchen, plan: Plan) -> List<Step> {
  var found = List<Step>()
  for oven_id, oven in kitchen.ovens {
    found.append(dial_steps(oven_id, heats(plan, oven_id, oven)))
  }

  for dish_id, bake in plan { found.append(dish_steps(dish_id, bake)) }
  found.sorted_by(step => (step.minute, turn(step.chore), step.oven_id))
}

fn dish_steps(dish_id: Int, bake: Bake) -> List<Step> {
  [
    Step { minute: bake.goes_in, oven_id: bake.oven_id, chore: :put_in(dish_id) },
    Step { minute: bake.comes_out, oven_id: bake.oven_id, chore: :take_out(dish_id) },
  ]
}

fn dial_steps(oven_id: Int, in_order: [Heat]) -> List<Step> {
  var found = List<Step>()
  for i, heat in in_order {
    chore: Chore = if heat.is_from_cold {
      :preheat(heat.temperature)
    } else {
      :turn_to(heat.temperature)
    }

    found.push(Step { minute: heat.set_at, oven_id, chore })
    stays_on = in_order.get(i + 1) is some(next) and not next.is_from_cold
    if not stays_on {
      found.push(Step { minute: heat.ends_at, oven_id, chore: :switch_off })
    }
  }

  found
}
