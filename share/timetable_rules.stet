// What a timetable has to say, for cooks who follow it to carry out the plan. timetable.stet is
// proved against these rules, so they mustn't use its functions or its constants.
import ./kitchen { Kitchen, Oven }
import ./past { Past }
import ./plan { Bake, Plan }
import ./timetable { Step }

pub spec fn carries_out(kitchen: Kitchen, plan: Plan, past: Past, steps: [Step]) -> Bool {
  is_in_order(steps)
    and moves_each_dish_once(plan, steps)
    and (every step in steps { belongs(kitchen, plan, step) })
    and every oven_id, oven in kitchen.ovens {
      works_the_dial(kitchen, plan, past, oven_id, oven, turns_of(steps, oven_id))
    }
}

pub spec fn is_in_order(steps: [Step]) -> Bool {
  every j in 0..steps.size {
    every i in 0..j { may_precede(steps[i], steps[j]) }
  }
}

// Within one minute, dishes come out before anything else is done, and go in after.
spec fn may_precede(first: Step, second: Step) -> Bool {
  if first.minute != second.minute { return first.minute < second.minute }
  (first.chore is :take_out(_) or second.chore is not :take_out(_))
    and (first.chore is not :put_in(_) or second.chore is :put_in(_))
}

pub spec fn moves_each_dish_once(plan: Plan, steps: [Step]) -> Bool {
  every id, _ in plan {
    steps.count(it => it.chore == :put_in(id)) == 1
      and steps.count(it => it.chore == :take_out(id)) == 1
  }
}

// A dish is only moved when and where the plan says, and a dial is one of this kitchen's.
pub spec fn belongs(kitchen: Kitchen, plan: Plan, step: Step) -> Bool {
  match step.chore {
    :put_in(id) =>
      plan.get(id) is some(bake) and bake.oven_id == step.oven_id and bake.goes_in == step.minute
    :take_out(id) =>
      plan.get(id) is some(bake) and bake.oven_id == step.oven_id and bake.comes_out == step.minute
    else => kitchen.ovens.has(step.oven_id)
  }
}

pub spec fn is_turn_of(step: Step, oven_id: Int) -> Bool {
  step.oven_id == oven_id and step.chore is :preheat(_) | :turn_to(_) | :switch_off
}

// All that's done to one oven's dial, in order.
pub spec fn turns_of(steps: [Step], oven_id: Int) -> [Step] {
  steps.filter(it => is_turn_of(it, oven_id))
}

// An oven starts cold, and isn't left on.
pub spec fn works_the_dial(
  kitchen: Kitchen,
  plan: Plan,
  past: Past,
  oven_id: Int,
  oven: Oven,
  turns: [Step],
) -> Bool {
  (turns.size == 0
      or (turns[0].chore is :preheat(_) and turns[turns.size - 1].chore is :switch_off))
    and follows_on(past, oven_id, turns)
    and (every turn in turns { can_be_turned(kitchen, past, oven, turn) })
    and (every i in 1..turns.size { may_follow(past, oven, turns[i - 1], turns[i]) })
    and every _, bake in plan {
      if bake.oven_id == oven_id {
        any i in 1..turns.size { holds_heat_for(past, oven, bake, turns[i - 1], turns[i]) }
      }
    }
}

// The turns that were due are all there, and no other is at a time that had passed.
pub spec fn follows_on(past: Past, oven_id: Int, turns: [Step]) -> Bool {
  due = past.turns.get(oven_id) else []
  due.size <= turns.size and every i, turn in turns {
    if i < due.size {
      turn == due[i] and turn.minute < past.minute
    } else {
      turn.minute >= past.minute
    }
  }
}

// An oven's top heat and its heating times can be changed. They only bind what was still to come.
pub spec fn can_be_turned(kitchen: Kitchen, past: Past, oven: Oven, turn: Step) -> Bool {
  -kitchen.minutes_open <= turn.minute <= 0
    and if turn.minute >= past.minute and turn.chore is :preheat(heat) | :turn_to(heat) {
      heat <= oven.hottest
    }
}

// An oven is preheated just when it's off, and it stays off for half an hour first. One that's on
// reaches its heat before its dial is touched again, unless a change lets it be switched off.
pub spec fn may_follow(past: Past, oven: Oven, turn: Step, next: Step) -> Bool {
  if turn.chore is :switch_off {
    return next.chore is :preheat(_) and turn.minute + 30 <= next.minute
  }

  if next.chore is :preheat(_) or next.minute <= turn.minute { return false }
  if turn.minute >= past.minute { return hot_at(oven, turn) < next.minute }
  next.minute < past.minute or next.chore is :switch_off or hot_at(oven, turn) <= next.minute
}

// The dial is set to the dish's temperature, in time for the oven to get there, and isn't touched
// again until the dish is out.
pub spec fn holds_heat_for(past: Past, oven: Oven, bake: Bake, turn: Step, next: Step) -> Bool {
  sets_heat_for(past, oven, bake, turn) and bake.comes_out <= next.minute
}

pub spec fn sets_heat_for(past: Past, oven: Oven, bake: Bake, turn: Step) -> Bool {
  (turn.chore == :preheat(bake.temperature) or turn.chore == :turn_to(bake.temperature))
    and turn.minute < bake.goes_in
    and (bake.goes_in < past.minute or hot_at(oven, turn) <= bake.goes_in)
}

pub spec fn hot_at(oven: Oven, turn: Step) -> Int {
  turn.minute + if turn.chore is :preheat(_) { oven.preheat_minutes } else { oven.change_minutes }
}

// What a timetable needs of its plan. Every saved meal has this.
pub spec fn leaves_time(kitchen: Kitchen, plan: Plan, past: Past) -> Bool {
  past.leads_to(kitchen, plan)
    and (every _, bake in plan {
      kitchen.ovens.get(bake.oven_id) is some(oven)
        and bake.temperature <= oven.hottest
        and oven.preheat_minutes - kitchen.minutes_open <= bake.goes_in
        and bake.comes_out <= 0
    })
    and every oven_id, oven in kitchen.ovens { leaves_time_in(plan, oven_id, oven) }
}

pub spec fn leaves_time_in(plan: Plan, oven_id: Int, oven: Oven) -> Bool {
  every _, one in plan {
    one.goes_in < one.comes_out and every _, other in plan {
      if one.oven_id == oven_id and other.oven_id == oven_id { are_spaced(oven, one, other) }
    }
  }
}

pub spec fn are_spaced(oven: Oven, one: Bake, other: Bake) -> Bool {
  if one.temperature != other.temperature and one.goes_in <= other.goes_in {
    one.comes_out + oven.change_minutes <= other.goes_in
  }
}
