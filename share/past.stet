// What had been done to the dials when a plan last changed. Those steps are saved, since the dishes
// that they were for may have moved or gone, and the rest of the timetable follows on from them.
import ./kitchen { Kitchen, Oven, longest_day }
import ./plan { Bake, Plan }
import ./timetable { Step, least_minutes_off }

// `minute` is the first of the plan's minutes that hadn't passed, and `turns` is by oven id. By
// default, nobody has begun.
pub data Past { minute: Int = -longest_day, turns: Map<Int, List<Step>> = Map() }

pub fn Past.turns_of(self, oven_id: Int) -> List<Step> { @turns.get(oven_id) else [] }

// The same clock times, for a meal that's served this much later.
pub fn Past.for_later_meal(self, minutes: Int) -> Past {
  claim result.minute == @minute - minutes
    and every id: Int { result.turns.has(id) == @turns.has(id) }
  claim every id, due in @turns {
    result.turns.get(id) is some(kept) and kept.size == due.size and every i in 0..due.size {
      kept[i].chore == due[i].chore and kept[i].minute == due[i].minute - minutes
    }
  }

  var turns = Map<Int, List<Step>>()
  for id, due in @turns {
    turns[id] = due.map(it => Step { ..it, minute: it.minute - minutes })
  }

  Past { minute: @minute - minutes, turns }
}

// How soon an oven can take a dish: at the temperature that it's on at, if any, and at another.
pub data Readiness { temperature: Int?, for_same: Int, for_another: Int }

pub fn Readiness.at(self, temperature: Int) -> Int {
  if @temperature == temperature { @for_same } else { @for_another }
}

pub fn Past.readiness(self, oven_id: Int, oven: Oven) -> Readiness {
  last = @turns.get(oven_id)?.last()
  if last is some(turn) and turn.temperature() is some(temperature) {
    hot_at = max(@minute, turn.hot_at(oven))
    return Readiness { temperature, for_same: hot_at, for_another: hot_at + oven.change_minutes }
  }

  on_at = if last is some(off) { max(@minute, off.minute + least_minutes_off) } else { @minute }
  hot_at = on_at + oven.preheat_minutes
  Readiness { temperature: none, for_same: hot_at, for_another: hot_at }
}

// Whether the dishes that had gone in had their heat, and there's time to give the others theirs.
pub fn Past.leads_to(self, kitchen: Kitchen, plan: Plan) -> Bool {
  @turns.all((id, due) => kitchen.ovens.has(id) and could_be_due(kitchen, @minute, id, due))
    and plan.all((_, bake) => kitchen.ovens.get(bake.oven_id) is some(oven) and @heats(oven, bake))
}

fn Past.heats(self, oven: Oven, bake: Bake) -> Bool {
  if bake.goes_in >= @minute {
    return bake.goes_in >= @readiness(bake.oven_id, oven).at(bake.temperature)
  }

  due = @turns.get(bake.oven_id) else return false
  any i in 0..due.size {
    due[i].temperature() == bake.temperature
      and due[i].minute < bake.goes_in
      and (i + 1 == due.size or bake.comes_out <= due[i + 1].minute)
  }
}

// An oven that's still on has to be switched off by the time of the meal.
fn could_be_due(kitchen: Kitchen, minute: Int, oven_id: Int, due: [Step]) -> Bool {
  (minute <= 0 or due.last()?.temperature() is none) and every i in 0..due.size {
    due[i].oven_id == oven_id
      and -kitchen.minutes_open <= due[i].minute < min(minute, 1)
      and if i == 0 { due[i].chore is :preheat(_) } else { can_follow(due[i - 1], due[i]) }
  }
}

fn can_follow(turn: Step, next: Step) -> Bool {
  if turn.chore is :switch_off {
    next.chore is :preheat(_) and turn.minute + least_minutes_off <= next.minute
  } else {
    next.chore is :turn_to(_) | :switch_off and turn.minute < next.minute
  }
}
