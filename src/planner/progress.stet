// How far the kitchen has got by the time that a meal is changed. Its cooks are taken to have
// followed the timetable, so the planner leaves alone the steps that are already due.
import /share/kitchen { Kitchen, Oven, longest_day }
import /share/plan { Bake, Plan }
import /share/timetable

// `minute` is the present, in the plan's minutes. `ready_at` has when each oven can next take a
// dish, once the kitchen is open.
pub type Progress { pub readonly minute: Int, ready_at: Map<Int, Int> = Map() }

pub fn before_opening() -> Progress { Progress { minute: -longest_day } }

pub fn Progress.new(kitchen: Kitchen, plan: Plan, minute: Int) -> Progress {
  claim result.minute == minute
  claim if minute <= -kitchen.minutes_open {
    every id: Int { result.soonest(id) == minute }
  }

  if minute <= -kitchen.minutes_open { return Progress { minute } }
  var ready_at = Map<Int, Int>()
  for id, oven in kitchen.ovens { ready_at[id] = next_ready(plan, id, oven, minute) }
  Progress { minute, ready_at }
}

// The first minute at which a dish can be newly put in that oven.
pub fn Progress.soonest(self, oven_id: Int) -> Int {
  if @ready_at.get(oven_id) is some(ready_at) { max(@minute, ready_at) } else { @minute }
}

// Whether the dish has gone in, or its oven is being heated for it.
pub fn Progress.has_started(self, bake: Bake) -> Bool { bake.goes_in <= @soonest(bake.oven_id) }

fn next_ready(plan: Plan, oven_id: Int, oven: Oven, minute: Int) -> Int {
  heat = timetable.heats(plan, oven_id, oven).last_where(it => it.set_at < minute)
    else return minute + oven.preheat_minutes

  // With a shorter pause, the timetable would say that the oven was never switched off.
  if heat.ends_at < minute {
    return max(minute, heat.ends_at + timetable.least_minutes_off) + oven.preheat_minutes
  }

  unfinished = plan.values().filter(it => it.oven_id == oven_id and it.comes_out >= minute)
  unfinished.map(it => it.goes_in).min() else panic("a heat ends as one of its dishes comes out")
}
