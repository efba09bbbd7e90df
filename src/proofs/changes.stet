// What claims say about a change to a meal. None of this runs, and `State.rules` doesn't ask it.
part of changes

pub spec fn loses_its_place(before: Meal, after: Meal, id: Int) -> Bool {
  before.plan.has(id) and not after.plan.has(id)
}

pub spec fn is_raw_again(before: Meal, after: Meal, id: Int, now: Moment) -> Bool {
  has_been_in(before, id, now) and not has_been_in(after, id, now)
}

spec fn has_been_in(saved: Meal, id: Int, now: Moment) -> Bool {
  saved.stranded.has(id) or (saved.plan.get(id) is some(it) and has_passed(saved, it.goes_in, now))
}

pub spec fn forgets_no_due_step(before: Meal, after: Meal, now: Moment) -> Bool {
  if not is_restarted(before, after, now) { return true }
  if before.steps() returns steps { steps.all(it => not has_passed(before, it.minute, now)) }
}

// A dish that's ticked as put in is in its oven, whatever the clock says.
pub spec fn keeps_ticked_dishes(before: Meal, after: Meal, late_id: Int?) -> Bool {
  if before.steps() returns steps {
    every position, _ in before.ticks {
      if steps.get(position) is some(step) and step.chore is :put_in(id) and late_id != id {
        has_same_bake(before, after, id)
      }
    }
  }
}

// What a change has to show, to keep the rule about due dial steps. This is `has_due_turns`, but it
// asks nothing of a timetable that panics.
pub spec fn saves_due_turns(before: Meal, now: Moment, setup: Setup, past: Past) -> Bool {
  0 <= setup.serves_at.ms() + 60_000 * past.minute - now.ms() < 60_000
    and every id, _ in setup.kitchen.ovens {
      if not before.setup.kitchen.ovens.has(id) {
        not past.turns.has(id)
      } else {
        past.turns.get(id) is some(kept)
          and if due_turns(before, now, id) returns due {
            are_same_steps(before.setup, due, setup, kept)
          }
      }
    }
}

pub proof fn due_turns_keep_their_clock_times(
  saved: Meal,
  now: Moment,
  due: Past,
  minutes_later: Int,
  setup: Setup,
  past: Past,
) {
  require saves_due_turns(saved, now, saved.setup, due)
  require every id, _ in due.turns { saved.setup.kitchen.ovens.has(id) }
  require setup.serves_at.ms() == saved.setup.serves_at.ms() + 60_000 * minutes_later
  require past.minute == due.minute - minutes_later
  require every id, _ in setup.kitchen.ovens {
    match due.turns.get(id) {
      none => not past.turns.has(id)
      some(was) => past.turns.get(id) is some(kept)
        and kept.size == was.size
        and every i in 0..was.size {
          kept[i].chore == was[i].chore and kept[i].minute == was[i].minute - minutes_later
        }
    }
  }

  claim saves_due_turns(saved, now, setup, past)
}
