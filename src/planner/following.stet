// What the timetable of a sound plan means for cooks who follow it from top to bottom.
import /share/dish { Dish }
import /share/kitchen { Kitchen }
import /share/past { Past }
import /share/plan { Plan }
import /share/timetable { Step }
import /share/timetable_rules { carries_out, leaves_time, turns_of }
import ./soundness { is_sound }

pub proof fn a_sound_plan_can_be_carried_out(
  kitchen: Kitchen,
  dishes: Map<Int, Dish>,
  plan: Plan,
  past: Past,
) {
  require is_sound(kitchen, dishes, plan) and past.leads_to(kitchen, plan)
  claim leaves_time(kitchen, plan, past)
  claim if timetable.steps(kitchen, plan, past: past) returns steps {
    carries_out(kitchen, plan, past, steps)
  }
}

// The rest go by where a step is in the list, and by what the cook wrote. Their claims use none of
// the helpers in timetable_rules.stet, so that a slip there would show here.
pub proof fn a_dish_goes_in_and_later_comes_out(
  kitchen: Kitchen,
  plan: Plan,
  past: Past,
  steps: [Step],
  id: Int,
) {
  require leaves_time(kitchen, plan, past)
    and carries_out(kitchen, plan, past, steps)
    and plan.has(id)
  claim any out in 0..steps.size {
    steps[out].chore == :take_out(id) and any put in 0..out { steps[put].chore == :put_in(id) }
  }

  count_range(steps, it => it.chore == :put_in(id))
}

spec fn is_at_the_dial(step: Step, oven_id: Int) -> Bool {
  step.oven_id == oven_id and step.chore is not :put_in(_) | :take_out(_)
}

// Look back from where a dish comes out, to the last time that anyone touched its oven's dial. They
// set one of the cook's temperatures, the oven had got there before the dish went in, and the dish
// has had the time that goes with it. A dish that went in before the last change was given its
// oven's heating time by the timetable that it went in under.
pub proof fn a_dish_is_baked_as_its_cook_said(
  kitchen: Kitchen,
  dishes: Map<Int, Dish>,
  plan: Plan,
  past: Past,
  steps: [Step],
  id: Int,
  put: Int,
  out: Int,
) {
  require is_sound(kitchen, dishes, plan) and carries_out(kitchen, plan, past, steps)
  require steps.get(put)?.chore == some(:put_in(id))
    and steps.get(out)?.chore == some(:take_out(id))
  claim dishes.get(id) is some(dish)
    and steps[put].oven_id == steps[out].oven_id
    and kitchen.ovens.get(steps[put].oven_id) is some(oven)
    and steps[..out].last_where(it => is_at_the_dial(it, steps[put].oven_id)) is some(turn)
    and turn.minute < steps[put].minute
    and dish.recipe.settings.any(it => {
      steps[out].minute - steps[put].minute == it.minutes and match turn.chore {
        :preheat(heat) => heat == it.temperature
          and (steps[put].minute < past.minute
            or steps[put].minute - turn.minute >= oven.preheat_minutes)
        :turn_to(heat) => heat == it.temperature
          and (steps[put].minute < past.minute
            or steps[put].minute - turn.minute >= oven.change_minutes)
        else => false
      }
    })

  bake = plan[id]
  oven = kitchen.ovens[bake.oven_id]
  turns = turns_of(steps, bake.oven_id)
  prove steps[put].minute == bake.goes_in and steps[out].minute == bake.comes_out
  prove every j in 0..turns.size {
    every i in 0..j { turns[i].minute < turns[j].minute }
  }

  prove every i in 1..turns.size {
    if timetable_rules.holds_heat_for(past, oven, bake, turns[i - 1], turns[i]) {
      steps[..out].last_where(it => is_at_the_dial(it, bake.oven_id)) == turns[i - 1]
    }
  } by {
    prove any k in 0..out { steps[k] == turns[i - 1] }
    prove every k in 0..out {
      if is_at_the_dial(steps[k], bake.oven_id) {
        steps[k] == turns[i - 1] or steps[k].minute < turns[i - 1].minute
      }
    }
  }

  prove steps[..out].last_where(it => is_at_the_dial(it, bake.oven_id)) is some(turn)
    and timetable_rules.sets_heat_for(past, oven, bake, turn)
  prove dishes[id].recipe.settings.any(
    it => it.temperature == bake.temperature and it.minutes == bake.comes_out - bake.goes_in
  )
}

// If one dish goes in while the list has another still inside, then the plan has both in at that
// minute, so promises.stet keeps them apart. No pan goes where another has yet to come out.
pub proof fn dishes_only_meet_as_planned(
  kitchen: Kitchen,
  plan: Plan,
  past: Past,
  steps: [Step],
  ids: (Int, Int),
  put: Int,
  joins: Int,
  out: Int,
) {
  require carries_out(kitchen, plan, past, steps) and 0 <= put < joins < out < steps.size
  require steps[put].chore == :put_in(ids.0) and steps[out].chore == :take_out(ids.0)
  require steps[joins].chore == :put_in(ids.1)
  claim plan.get(ids.0) is some(one)
    and plan.get(ids.1) is some(other)
    and one.goes_in <= other.goes_in < one.comes_out
}

pub proof fn no_oven_is_left_on(
  kitchen: Kitchen,
  plan: Plan,
  past: Past,
  steps: [Step],
  oven_id: Int,
) {
  require carries_out(kitchen, plan, past, steps)
  claim if steps.last_where(it => is_at_the_dial(it, oven_id)) is some(turn) {
    turn.chore is :switch_off
  }

  last_turn(steps, oven_id)
}

// The shorter wait for a change of heat is only counted on for an oven that's on already.
pub proof fn a_cold_oven_is_preheated(
  kitchen: Kitchen,
  plan: Plan,
  past: Past,
  steps: [Step],
  oven_id: Int,
  at: Int,
) {
  require carries_out(kitchen, plan, past, steps) and 0 <= at < steps.size
  require steps[at].chore is :turn_to(_) and steps[at].oven_id == oven_id
  claim steps[..at].last_where(it => is_at_the_dial(it, oven_id)) is some(turn)
    and turn.chore is not :switch_off

  before = turns_of(steps[..at], oven_id)
  turns = turns_of(steps, oven_id)
  filter_join(steps[..at], steps[at..], it => timetable_rules.is_turn_of(it, oven_id))
  prove before.size < turns.size and turns[before.size] == steps[at]
  prove before.size > 0 and before[before.size - 1] == turns[before.size - 1]
  prove before[before.size - 1].chore is :preheat(_) | :turn_to(_)
}

proof fn last_turn(steps: [Step], oven_id: Int) {
  claim steps.last_where(it => is_at_the_dial(it, oven_id)) == turns_of(steps, oven_id).last()

  if steps.size > 0 { last_turn(steps[..steps.size - 1], oven_id) }
}
