// What has to be done in the kitchen to carry out a plan, and when.
import ./kitchen { Kitchen, Oven }
import ./plan { Bake, Plan }
import ./timetable_rules {
  belongs, carries_out, is_turn_of, leaves_time, leaves_time_in, turns_of, works_the_dial,
}

part proofs/timetable

// An oven is only switched off if it would then stay off for this long.
pub const least_minutes_off = 30

// A stretch of time for which an oven's dial stays at one temperature. The dial is turned at
// `set_at`, the first dish goes in at `ready_at`, and the last comes out at `ends_at`.
pub data Heat { temperature: Int, set_at: Int, ready_at: Int, ends_at: Int, is_from_cold: Bool }

pub fn heats(plan: Plan, oven_id: Int, oven: Oven) -> List<Heat> {
  claim if leaves_time_in(plan, oven_id, oven) { are_heats_of(plan, oven_id, oven, result) }

  bakes = plan.values().filter(it => it.oven_id == oven_id).sorted_by(it => it.goes_in)
  spec has_time = leaves_time_in(plan, oven_id, oven)
  prove lists_bakes_in(plan, oven_id, bakes)
  prove if has_time { are_spaced_in_order(oven, bakes) }
  var found = List<Heat>()
  for at, bake in bakes {
    invariant every heat in found { is_needed(plan, oven_id, heat) }
    invariant if has_time { follow_on(oven, found) and cover(found, bakes, at) }
    invariant if has_time and found.last() is some(last) { leaves_room(oven, last, bakes, at) }

    (temperature, ready_at, ends_at) = (bake.temperature, bake.goes_in, bake.comes_out)
    preheat_at = ready_at - oven.preheat_minutes
    match found.last() {
      some(last) if preheat_at - last.ends_at < least_minutes_off => {
        if last.temperature == temperature {
          found[found.size - 1].ends_at = max(last.ends_at, ends_at)
        } else {
          found.push(Heat {
            temperature,
            set_at: last.ends_at,
            ready_at,
            ends_at,
            is_from_cold: false,
          })
        }
      }
      else =>
        found.push(Heat { temperature, set_at: preheat_at, ready_at, ends_at, is_from_cold: true })
    }
  }

  found
}

pub type Chore =
  | take_out(dish_id: Int)
  | switch_off
  | preheat(temperature: Int)
  | turn_to(temperature: Int)
  | put_in(dish_id: Int)

pub data Step { minute: Int, oven_id: Int, chore: Chore }

// Within one minute, dishes come out before a dial is turned, and go in after.
table turn(chore: Chore) -> Int {
  :take_out(_)                              => 0
  :switch_off or :preheat(_) or :turn_to(_) => 1
  :put_in(_)                                => 2
}

pub fn steps(kitchen: Kitchen, plan: Plan) -> List<Step> {
  claim if leaves_time(kitchen, plan) { carries_out(kitchen, plan, result) }

  var found = all_dial_steps(kitchen, plan)
  spec dials = found
  for dish_id, bake in plan {
    invariant every step in found { belongs(kitchen, plan, step) }
    invariant every id, _ in kitchen.ovens { identical(turns_of(found, id), turns_of(dials, id)) }
    invariant every id, _ in plan { is_moved(found, id, Int(not _rest.has(id))) }

    found.append(dish_steps(dish_id, bake))
  }

  spec unsorted = found
  found.sort_by(step => (step.minute, turn(step.chore), step.oven_id))
  prove timetable_rules.is_in_order(found)
  proof sorting_keeps_the_dials_working(kitchen, plan, found, unsorted)
  found
}

fn dish_steps(dish_id: Int, bake: Bake) -> List<Step> {
  [
    Step { minute: bake.goes_in, oven_id: bake.oven_id, chore: :put_in(dish_id) },
    Step { minute: bake.comes_out, oven_id: bake.oven_id, chore: :take_out(dish_id) },
  ]
}

fn all_dial_steps(kitchen: Kitchen, plan: Plan) -> List<Step> {
  claim every step in result {
    is_turn_of(step, step.oven_id) and kitchen.ovens.has(step.oven_id)
  }

  claim every id, _ in kitchen.ovens { is_dial_done(kitchen, plan, result, id) }

  var found = List<Step>()
  for oven_id, _ in kitchen.ovens {
    invariant every step in found {
      is_turn_of(step, step.oven_id) and kitchen.ovens.has(step.oven_id)
    }

    invariant every step in found { not _rest.has(step.oven_id) }
    invariant every id, _ in kitchen.ovens {
      _rest.has(id) or is_dial_done(kitchen, plan, found, id)
    }

    turns = dial_steps(kitchen, plan, oven_id)
    proof one_dial_leaves_the_others(kitchen, found, turns, oven_id)
    found.append(turns)
  }

  found
}

fn dial_steps(kitchen: Kitchen, plan: Plan, oven_id: Int) -> List<Step> {
  claim every step in result { is_turn_of(step, oven_id) }
  claim if leaves_time(kitchen, plan) and kitchen.ovens.get(oven_id) is some(it) {
    works_the_dial(kitchen, plan, oven_id, it, result)
  }

  oven = kitchen.ovens[oven_id]
  in_order = heats(plan, oven_id, oven)
  spec has_time = leaves_time(kitchen, plan)
  prove if has_time { are_heats_of(plan, oven_id, oven, in_order) }
  prove if has_time { are_within_limits(kitchen, oven, in_order) }
  var found = List<Step>()
  for i, heat in in_order {
    invariant every step in found { is_turn_of(step, oven_id) }
    invariant ends_before_heat(found, oven_id, in_order, i)
    invariant if has_time { are_fair_turns(kitchen, oven, found) }
    invariant if has_time { hold_heats_before(found, oven_id, in_order, i) }

    found.push(heat.setting(oven_id))
    if not is_still_on(in_order, i + 1) {
      found.push(Step { minute: heat.ends_at, oven_id, chore: :switch_off })
    }
  }

  found
}

fn Heat.setting(self, oven_id: Int) -> Step {
  chore: Chore = if @is_from_cold { :preheat(@temperature) } else { :turn_to(@temperature) }
  Step { minute: @set_at, oven_id, chore }
}

// Whether there's such a heat, and the oven is left on for it.
fn is_still_on(in_order: [Heat], i: Int) -> Bool {
  in_order.get(i) is some(heat) and not heat.is_from_cold
}
