// Why a timetable follows timetable_rules.stet: first the turns of one oven's dial,
// and then how those fare among the other steps.
part of timetable

spec fn is_dial_done(
  kitchen: Kitchen,
  plan: Plan,
  past: Past,
  found: [Step],
  oven_id: Int,
) -> Bool {
  if leaves_time(kitchen, plan, past) and kitchen.ovens.get(oven_id) is some(oven) {
    works_the_dial(kitchen, plan, past, oven_id, oven, turns_of(found, oven_id))
  }
}

spec fn is_moved(found: [Step], id: Int, times: Int) -> Bool {
  found.count(it => it.chore == :put_in(id)) == times
    and found.count(it => it.chore == :take_out(id)) == times
}

proof fn one_dial_leaves_the_others(kitchen: Kitchen, found: [Step], turns: [Step], oven_id: Int) {
  require every step in found { step.oven_id != oven_id }
  require every step in turns { is_turn_of(step, oven_id) }
  claim identical(turns_of(found + turns, oven_id), turns)
  claim every id, _ in kitchen.ovens {
    if id != oven_id { identical(turns_of(found + turns, id), turns_of(found, id)) }
  }
}

// No two turns of one dial are in the same minute, so there's only one order for them.
proof fn sorting_keeps_the_dials_working(
  kitchen: Kitchen,
  plan: Plan,
  past: Past,
  sorted: [Step],
  unsorted: [Step],
) {
  require is_permutation(sorted, unsorted) and timetable_rules.is_in_order(sorted)
  require every id, _ in kitchen.ovens { is_dial_done(kitchen, plan, past, unsorted, id) }
  claim every id, _ in kitchen.ovens { is_dial_done(kitchen, plan, past, sorted, id) }

  prove every id, _ in kitchen.ovens {
    if leaves_time(kitchen, plan, past) { identical(turns_of(sorted, id), turns_of(unsorted, id)) }
  } by {
    permutation_filter(sorted, unsorted, it => is_turn_of(it, id))
    permutation_sorted(turns_of(sorted, id), turns_of(unsorted, id), (a, b) => a.minute < b.minute)
  }
}
