// Why a timetable follows timetable_rules.stet: first the turns of one oven's dial,
// and then how those fare among the other steps.
part of timetable

spec fn lists_bakes_in(plan: Plan, oven_id: Int, bakes: [Bake]) -> Bool {
  (every bake in bakes {
    bake.oven_id == oven_id and any _, it in plan { it == bake }
  })
    and every _, it in plan {
      it.oven_id != oven_id or any bake in bakes { bake == it }
    }
}

spec fn are_spaced_in_order(oven: Oven, bakes: [Bake]) -> Bool {
  every j, later in bakes {
    later.goes_in < later.comes_out and every i in 0..j {
      bakes[i].goes_in <= later.goes_in and timetable_rules.are_spaced(oven, bakes[i], later)
    }
  }
}

spec fn is_in_hours(kitchen: Kitchen, oven: Oven, bake: Bake) -> Bool {
  bake.temperature <= oven.hottest
    and oven.preheat_minutes - kitchen.minutes_open <= bake.goes_in
    and bake.comes_out <= 0
}

spec fn are_fair_turns(
  kitchen: Kitchen,
  past: Past,
  oven_id: Int,
  oven: Oven,
  turns: [Step],
) -> Bool {
  (turns.size == 0 or turns[0].chore is :preheat(_))
    and timetable_rules.follows_on(past, oven_id, turns)
    and (every it in turns {
      is_turn_of(it, oven_id) and timetable_rules.can_be_turned(kitchen, past, oven, it)
    })
    and every i in 1..turns.size {
      timetable_rules.may_follow(past, oven, turns[i - 1], turns[i])
    }
}

// An oven that's on could be switched off at `empty_at`.
spec fn is_emptied(past: Past, oven: Oven, turns: [Step], empty_at: Int) -> Bool {
  past.minute <= empty_at
    and if turns.last() is some(last) and last.chore is not :switch_off {
      last.minute < empty_at <= 0
        and (last.minute < past.minute or timetable_rules.hot_at(oven, last) < empty_at)
    } else {
      empty_at == past.minute
    }
}

// One of these turns sets the bake's heat, and any that follows waits for it to come out.
spec fn has_heat(past: Past, oven: Oven, turns: [Step], bake: Bake) -> Bool {
  any i in 0..turns.size {
    timetable_rules.sets_heat_for(past, oven, bake, turns[i])
      and (i + 1 == turns.size or bake.comes_out <= turns[i + 1].minute)
  }
}

// The bake has had its heat already, or there's time to give it that after these turns.
spec fn can_come_next(past: Past, oven: Oven, turns: [Step], empty_at: Int, bake: Bake) -> Bool {
  if bake.goes_in < past.minute {
    return has_heat(past, oven, turns, bake) and every it in turns { it.minute < past.minute }
  }

  preheat_at = bake.goes_in - oven.preheat_minutes
  last = turns.last() else return past.minute <= preheat_at
  if last.chore is :switch_off { return max(past.minute, last.minute + 30) <= preheat_at }
  hot_at = timetable_rules.hot_at(oven, last)
  if last.temperature() == bake.temperature { return hot_at <= bake.goes_in }
  max(empty_at, hot_at) + oven.change_minutes <= bake.goes_in
}

// What `heat_for` does.
spec fn are_added_for(
  oven: Oven,
  bake: Bake,
  empty_at: Int,
  before: [Step],
  after: [Step],
) -> Bool {
  (count, preheat_at) = (before.size, bake.goes_in - oven.preheat_minutes)
  count <= after.size
    and (every i in 0..count { after[i] == before[i] })
    and (every i in count..after.size { after[i].oven_id == bake.oven_id })
    and if before.last() is some(last) and last.chore is not :switch_off {
      if preheat_at - empty_at >= 30 {
        after.size == count + 2
          and after[count].chore is :switch_off
          and after[count].minute == empty_at
          and after[count + 1].chore == :preheat(bake.temperature)
          and after[count + 1].minute == preheat_at
      } else if last.temperature() == bake.temperature {
        after.size == count
      } else {
        after.size == count + 1
          and after[count].chore == :turn_to(bake.temperature)
          and after[count].minute == max(empty_at, timetable_rules.hot_at(oven, last))
      }
    } else {
      after.size == count + 1
        and after[count].chore == :preheat(bake.temperature)
        and after[count].minute == preheat_at
    }
}

proof fn one_more_dish(
  kitchen: Kitchen,
  past: Past,
  oven: Oven,
  bakes: [Bake],
  at: Int,
  before: [Step],
  after: [Step],
  empty_at: Int,
) {
  require 0 <= at < bakes.size
    and are_spaced_in_order(oven, bakes)
    and is_in_hours(kitchen, oven, bakes[at])
  require are_fair_turns(kitchen, past, bakes[at].oven_id, oven, before)
    and is_emptied(past, oven, before, empty_at)
  require every it in bakes[..at] {
    it.comes_out <= empty_at and has_heat(past, oven, before, it)
  }

  require every it in bakes[at..] { can_come_next(past, oven, before, empty_at, it) }
  require if bakes[at].goes_in < past.minute {
    identical(after, before)
  } else {
    are_added_for(oven, bakes[at], empty_at, before, after)
  }

  claim are_fair_turns(kitchen, past, bakes[at].oven_id, oven, after)
  claim is_emptied(past, oven, after, max(empty_at, bakes[at].comes_out))
  claim every it in bakes[..at + 1] { has_heat(past, oven, after, it) }
  claim every it in bakes[at + 1..] {
    can_come_next(past, oven, after, max(empty_at, bakes[at].comes_out), it)
  }
}

spec fn is_dial_done(
  kitchen: Kitchen,
  plan: Plan,
  past: Past,
  found: [Step],
  oven_id: Int,
) -> Bool {
  if leaves_time(kitchen, plan, past) and kitchen.ovens.get(oven_id) is some(oven) {
    works_the_dial(kitchen, plan, past, oven_id, oven, turns_of(found, oven_id))
  }
}

spec fn is_moved(found: [Step], id: Int, times: Int) -> Bool {
  found.count(it => it.chore == :put_in(id)) == times
    and found.count(it => it.chore == :take_out(id)) == times
}

proof fn one_dial_leaves_the_others(kitchen: Kitchen, found: [Step], turns: [Step], oven_id: Int) {
  require every step in found { step.oven_id != oven_id }
  require every step in turns { is_turn_of(step, oven_id) }
  claim identical(turns_of(found + turns, oven_id), turns)
  claim every id, _ in kitchen.ovens {
    if id != oven_id { identical(turns_of(found + turns, id), turns_of(found, id)) }
  }
}

// No two turns of one dial are in the same minute, so there's only one order for them.
proof fn sorting_keeps_the_dials_working(
  kitchen: Kitchen,
  plan: Plan,
  past: Past,
  sorted: [Step],
  unsorted: [Step],
) {
  require is_permutation(sorted, unsorted) and timetable_rules.is_in_order(sorted)
  require every id, _ in kitchen.ovens { is_dial_done(kitchen, plan, past, unsorted, id) }
  claim every id, _ in kitchen.ovens { is_dial_done(kitchen, plan, past, sorted, id) }

  prove every id, _ in kitchen.ovens {
    if leaves_time(kitchen, plan, past) { identical(turns_of(sorted, id), turns_of(unsorted, id)) }
  } by {
    permutation_filter(sorted, unsorted, it => is_turn_of(it, id))
    permutation_sorted(turns_of(sorted, id), turns_of(unsorted, id), (a, b) => a.minute < b.minute)
  }
}
