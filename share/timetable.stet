// What has to be done in the kitchen to carry out a plan, and when.
import ./kitchen { Kitchen, Oven }
import ./past { Past }
import ./plan { Bake, Plan }
import ./timetable_rules { belongs, carries_out, is_turn_of, leaves_time, turns_of, works_the_dial }

part proofs/timetable

// An oven is only switched off if it would then stay off for this long.
pub const least_minutes_off = 30

pub type Chore =
  | take_out(dish_id: Int)
  | switch_off
  | preheat(temperature: Int)
  | turn_to(temperature: Int)
  | put_in(dish_id: Int)

pub data Step { minute: Int, oven_id: Int, chore: Chore }

pub fn Step.is_at_a_dial(self) -> Bool { @chore is not :put_in(_) | :take_out(_) }

// Returns none for a step that doesn't set a dial to a heat.
pub fn Step.temperature(self) -> Int? {
  (:preheat(temperature) | :turn_to(temperature)) = @chore else return none
  temperature
}

// When the oven reaches the heat that this step sets.
pub fn Step.hot_at(self, oven: Oven) -> Int {
  @minute + if @chore is :preheat(_) { oven.preheat_minutes } else { oven.change_minutes }
}

// Within one minute, dishes come out before a dial is turned, and go in after.
table turn(chore: Chore) -> Int {
  :take_out(_)                              => 0
  :switch_off or :preheat(_) or :turn_to(_) => 1
  :put_in(_)                                => 2
}

pub fn steps(kitchen: Kitchen, plan: Plan, past: Past = Past {}) -> List<Step> {
  claim if leaves_time(kitchen, plan, past) { carries_out(kitchen, plan, past, result) }

  var found = all_dial_steps(kitchen, plan, past)
  spec dials = found
  spec has_time = leaves_time(kitchen, plan, past)
  for dish_id, bake in plan {
    invariant every step in found { not has_time or belongs(kitchen, plan, step) }
    invariant every id, _ in kitchen.ovens { identical(turns_of(found, id), turns_of(dials, id)) }
    invariant every id, _ in plan { not has_time or is_moved(found, id, Int(not _rest.has(id))) }

    found.append(dish_steps(dish_id, bake))
  }

  spec unsorted = found
  found.sort_by(step => (step.minute, turn(step.chore), step.oven_id))
  prove timetable_rules.is_in_order(found)
  proof sorting_keeps_the_dials_working(kitchen, plan, past, found, unsorted)
  found
}

fn dish_steps(dish_id: Int, bake: Bake) -> List<Step> {
  [
    Step { minute: bake.goes_in, oven_id: bake.oven_id, chore: :put_in(dish_id) },
    Step { minute: bake.comes_out, oven_id: bake.oven_id, chore: :take_out(dish_id) },
  ]
}

fn all_dial_steps(kitchen: Kitchen, plan: Plan, past: Past) -> List<Step> {
  spec has_time = leaves_time(kitchen, plan, past)
  claim every step in result {
    not has_time or (is_turn_of(step, step.oven_id) and kitchen.ovens.has(step.oven_id))
  }

  claim every id, _ in kitchen.ovens { is_dial_done(kitchen, plan, past, result, id) }

  var found = List<Step>()
  for oven_id, _ in kitchen.ovens {
    invariant every step in found {
      not has_time or (is_turn_of(step, step.oven_id) and kitchen.ovens.has(step.oven_id))
    }

    invariant every step in found { not has_time or not _rest.has(step.oven_id) }
    invariant every id, _ in kitchen.ovens {
      _rest.has(id) or is_dial_done(kitchen, plan, past, found, id)
    }

    turns = dial_steps(kitchen, plan, past, oven_id)
    proof if has_time { one_dial_leaves_the_others(kitchen, found, turns, oven_id) }
    found.append(turns)
  }

  found
}

// All that's done to one oven's dial, beginning with what was due when the plan last changed.
pub fn dial_steps(kitchen: Kitchen, plan: Plan, past: Past, oven_id: Int) -> List<Step> {
  claim if leaves_time(kitchen, plan, past) and kitchen.ovens.get(oven_id) is some(it) {
    (every step in result { is_turn_of(step, oven_id) })
      and works_the_dial(kitchen, plan, past, oven_id, it, result)
  }

  oven = kitchen.ovens[oven_id]
  bakes = plan.values().filter(it => it.oven_id == oven_id).sorted_by(it => it.goes_in)
  var found = past.turns_of(oven_id), empty_at = past.minute
  spec has_time = leaves_time(kitchen, plan, past)
  prove lists_bakes_in(plan, oven_id, bakes)
  prove if has_time { are_spaced_in_order(oven, bakes) }
  prove if has_time {
    every it in bakes { is_in_hours(kitchen, oven, it) }
  }

  for at, bake in bakes {
    invariant if has_time { are_fair_turns(kitchen, past, oven_id, oven, found) }
    invariant if has_time { is_emptied(past, oven, found, empty_at) }
    invariant every it in bakes[..at] {
      not has_time or (it.comes_out <= empty_at and has_heat(past, oven, found, it))
    }

    invariant every it in bakes[at..] {
      not has_time or can_come_next(past, oven, found, empty_at, it)
    }

    spec before = found
    if bake.goes_in >= past.minute { heat_for(edit found, oven, bake, empty_at) }
    proof if has_time {
      one_more_dish(kitchen, past, oven, bakes, at, before, found, empty_at)
    }

    empty_at = max(empty_at, bake.comes_out)
  }

  if found.last() is some(last) and last.chore is not :switch_off {
    found.push(Step { minute: empty_at, oven_id, chore: :switch_off })
  }

  found
}

// Adds the turns that get the oven ready for its next dish. The others are out at `empty_at`.
fn heat_for(edit turns: List<Step>, oven: Oven, bake: Bake, empty_at: Int) {
  claim are_added_for(oven, bake, empty_at, old turns, turns)

  Bake { oven_id, temperature, .. } = bake
  preheat_at = bake.goes_in - oven.preheat_minutes
  if turns.last() is some(last) and last.chore is not :switch_off {
    if preheat_at - empty_at < least_minutes_off {
      if last.temperature() != temperature {
        minute = max(empty_at, last.hot_at(oven))
        turns.push(Step { minute, oven_id, chore: :turn_to(temperature) })
      }

      return
    }

    turns.push(Step { minute: empty_at, oven_id, chore: :switch_off })
  }

  turns.push(Step { minute: preheat_at, oven_id, chore: :preheat(temperature) })
}

// A stretch of time for which an oven's dial stays at one temperature. The dial is turned at
// `set_at`, and again at `ends_at`. `ready_at` is when the first dish goes in, or if it has none,
// when the oven stops heating.
pub data Heat { temperature: Int, set_at: Int, ready_at: Int, ends_at: Int }

pub fn heats(kitchen: Kitchen, plan: Plan, past: Past, oven_id: Int) -> List<Heat> {
  turns = dial_steps(kitchen, plan, past, oven_id)
  starts = plan.values().filter(it => it.oven_id == oven_id).map(it => Int(it.goes_in))
  var found = List<Heat>()
  for i, step in turns {
    temperature = step.temperature() else continue
    (set_at, ends_at) = (step.minute, turns[i + 1].minute)
    ready_at = starts.filter(it => set_at < it < ends_at).min()
      else min(step.hot_at(kitchen.ovens[oven_id]), ends_at)
    found.push(Heat { temperature, set_at, ready_at, ends_at })
  }

  found
}
