// What a change has to show, to keep the rule about due dial steps.
part of changes

// This is `has_due_turns`, but it asks nothing of a timetable that panics.
pub spec fn saves_due_turns(before: Meal, time: Moment, setup: Setup, past: Past) -> Bool {
  0 <= setup.serves_at.ms() + 60_000 * past.minute - time.ms() < 60_000
    and every id, _ in setup.kitchen.ovens {
      if not before.setup.kitchen.ovens.has(id) {
        not past.turns.has(id)
      } else {
        past.turns.get(id) is some(kept)
          and if due_turns(before, time, id) returns due {
            are_same_steps(before.setup, due, setup, kept)
          }
      }
    }
}

pub proof fn due_turns_keep_their_clock_times(
  saved: Meal,
  time: Moment,
  due: Past,
  delay: Int,
  setup: Setup,
  past: Past,
) {
  require saves_due_turns(saved, time, saved.setup, due)
  require every id, _ in due.turns { saved.setup.kitchen.ovens.has(id) }
  require setup.serves_at.ms() == saved.setup.serves_at.ms() + 60_000 * delay
  require past.minute == due.minute - delay
  require every id, _ in setup.kitchen.ovens {
    match due.turns.get(id) {
      none => not past.turns.has(id)
      some(was) => past.turns.get(id) is some(kept)
        and kept.size == was.size
        and every i in 0..was.size {
          kept[i].chore == was[i].chore and kept[i].minute == was[i].minute - delay
        }
    }
  }

  claim saves_due_turns(saved, time, setup, past)
}
