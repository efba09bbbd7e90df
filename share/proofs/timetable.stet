// Why a timetable follows timetable_rules.stet: first an oven's heats, then the turns of its dial,
// and last how those fare among the other steps.
part of timetable

spec fn are_heats_of(plan: Plan, oven_id: Int, oven: Oven, in_order: [Heat]) -> Bool {
  follow_on(oven, in_order)
    and (every heat in in_order { is_needed(plan, oven_id, heat) })
    and every _, bake in plan {
      if bake.oven_id == oven_id {
        any heat in in_order { is_baked_in(heat, bake) }
      }
    }
}

// Each heat has time to be reached, from cold or from the one before it.
spec fn follow_on(oven: Oven, in_order: [Heat]) -> Bool {
  every i, heat in in_order {
    heat.ready_at < heat.ends_at
      and if heat.is_from_cold {
        heat.set_at + oven.preheat_minutes == heat.ready_at
          and (i == 0 or in_order[i - 1].ends_at + least_minutes_off <= heat.set_at)
      } else {
        i > 0
          and in_order[i - 1].ends_at == heat.set_at
          and heat.set_at + oven.change_minutes <= heat.ready_at
      }
  }
}

// A heat begins as a dish at its temperature goes in, and ends as a dish comes out.
spec fn is_needed(plan: Plan, oven_id: Int, heat: Heat) -> Bool {
  (any _, it in plan {
    it.oven_id == oven_id and it.temperature == heat.temperature and it.goes_in == heat.ready_at
  }) and any _, it in plan { it.oven_id == oven_id and it.comes_out == heat.ends_at }
}

spec fn is_baked_in(heat: Heat, bake: Bake) -> Bool {
  heat.temperature == bake.temperature
    and heat.ready_at <= bake.goes_in
    and bake.comes_out <= heat.ends_at
}

spec fn lists_bakes_in(plan: Plan, oven_id: Int, bakes: [Bake]) -> Bool {
  (every bake in bakes {
    bake.oven_id == oven_id and any _, it in plan { it == bake }
  })
    and every _, it in plan {
      it.oven_id != oven_id or any bake in bakes { bake == it }
    }
}

spec fn are_spaced_in_order(oven: Oven, bakes: [Bake]) -> Bool {
  every j, later in bakes {
    later.goes_in < later.comes_out and every i in 0..j {
      bakes[i].goes_in <= later.goes_in and timetable_rules.are_spaced(oven, bakes[i], later)
    }
  }
}

// Each of the first `count` bakes is in one of these heats.
spec fn cover(in_order: [Heat], bakes: [Bake], count: Int) -> Bool {
  every bake in bakes[..count] {
    any heat in in_order { is_baked_in(heat, bake) }
  }
}

// Each bake from `next` on can either join this heat, or come after it.
spec fn leaves_room(oven: Oven, heat: Heat, bakes: [Bake], next: Int) -> Bool {
  every bake in bakes[next..] {
    heat.ready_at <= bake.goes_in
      and (bake.temperature == heat.temperature
        or heat.ends_at + oven.change_minutes <= bake.goes_in)
  }
}

spec fn are_within_limits(kitchen: Kitchen, oven: Oven, in_order: [Heat]) -> Bool {
  every heat in in_order {
    heat.temperature <= oven.hottest
      and oven.preheat_minutes - kitchen.minutes_open <= heat.ready_at
      and heat.ends_at <= 0
  }
}

// These turns have got as far as the heat at `next`.
spec fn ends_before_heat(turns: [Step], oven_id: Int, in_order: [Heat], next: Int) -> Bool {
  if next == 0 { return turns.size == 0 }
  heat = in_order.get(next - 1) else return false
  last = turns.last() else return false
  if is_still_on(in_order, next) { return last == heat.setting(oven_id) }
  last.chore is :switch_off and last.minute == heat.ends_at
}

spec fn are_fair_turns(kitchen: Kitchen, oven: Oven, turns: [Step]) -> Bool {
  (turns.size == 0 or turns[0].chore is :preheat(_))
    and (every it in turns { timetable_rules.can_be_turned(kitchen, oven, it) })
    and every i in 1..turns.size { timetable_rules.may_follow(oven, turns[i - 1], turns[i]) }
}

// Each heat that's over has the turn that sets it, and then one at its end.
spec fn hold_heats_before(turns: [Step], oven_id: Int, in_order: [Heat], next: Int) -> Bool {
  every j, heat in in_order {
    if j < next - Int(is_still_on(in_order, next)) {
      any k in 1..turns.size {
        turns[k - 1] == heat.setting(oven_id) and turns[k].minute == heat.ends_at
      }
    }
  }
}

spec fn is_dial_done(kitchen: Kitchen, plan: Plan, found: [Step], oven_id: Int) -> Bool {
  if leaves_time(kitchen, plan) and kitchen.ovens.get(oven_id) is some(oven) {
    works_the_dial(kitchen, plan, oven_id, oven, turns_of(found, oven_id))
  }
}

spec fn is_moved(found: [Step], id: Int, times: Int) -> Bool {
  found.count(it => it.chore == :put_in(id)) == times
    and found.count(it => it.chore == :take_out(id)) == times
}

proof fn one_dial_leaves_the_others(kitchen: Kitchen, found: [Step], turns: [Step], oven_id: Int) {
  require every step in found { step.oven_id != oven_id }
  require every step in turns { is_turn_of(step, oven_id) }
  claim identical(turns_of(found + turns, oven_id), turns)
  claim every id, _ in kitchen.ovens {
    if id != oven_id { identical(turns_of(found + turns, id), turns_of(found, id)) }
  }
}

// No two turns of one dial are in the same minute, so there's only one order for them.
proof fn sorting_keeps_the_dials_working(
  kitchen: Kitchen,
  plan: Plan,
  sorted: [Step],
  unsorted: [Step],
) {
  require is_permutation(sorted, unsorted) and timetable_rules.is_in_order(sorted)
  require every id, _ in kitchen.ovens { is_dial_done(kitchen, plan, unsorted, id) }
  claim every id, _ in kitchen.ovens { is_dial_done(kitchen, plan, sorted, id) }

  prove every id, _ in kitchen.ovens {
    if leaves_time(kitchen, plan) { identical(turns_of(sorted, id), turns_of(unsorted, id)) }
  } by {
    permutation_filter(sorted, unsorted, it => is_turn_of(it, id))
    permutation_sorted(turns_of(sorted, id), turns_of(unsorted, id), (a, b) => a.minute < b.minute)
  }
}
