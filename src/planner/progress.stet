// How far the kitchen has got by the time that a meal is changed. Its cooks are taken to have
// followed the timetable, so the planner goes on from the steps that are already due.
import /share/kitchen { Kitchen }
import /share/past { Past, Readiness }
import /share/plan { Bake, Plan }
import /share/timetable

// `minute` is the present, in the plan's minutes. Once the kitchen is open, `ready` has how soon
// each oven can take a dish, and `on_for` has when the dish that it's on for goes in.
pub type Progress {
  pub readonly minute: Int,
  ready: Map<Int, Readiness> = Map(),
  on_for: Map<Int, Int> = Map(),
}

pub fn Progress.new(kitchen: Kitchen, plan: Plan, past: Past) -> Progress {
  claim result.minute == past.minute
  claim if past.minute <= -kitchen.minutes_open {
    every id: Int {
      every temperature: Int { result.soonest(id, temperature) == past.minute }
    }
  }

  if past.minute <= -kitchen.minutes_open { return Progress { minute: past.minute } }
  var ready = Map<Int, Readiness>(), on_for = Map<Int, Int>()
  for id, oven in kitchen.ovens {
    ready[id] = past.readiness(id, oven)
    if next_in_present_heat(kitchen, plan, past, id) is some(minute) { on_for[id] = minute }
  }

  Progress { minute: past.minute, ready, on_for }
}

// The first minute at which a dish can be newly put in that oven, at that heat.
pub fn Progress.soonest(self, oven_id: Int, temperature: Int) -> Int {
  if @ready.get(oven_id) is some(it) { max(@minute, it.at(temperature)) } else { @minute }
}

// Whether the dish has gone in, or its oven is being heated for it.
pub fn Progress.has_started(self, bake: Bake) -> Bool {
  bake.goes_in <= @soonest(bake.oven_id, bake.temperature)
    or @on_for.get(bake.oven_id) == bake.goes_in
}

fn next_in_present_heat(kitchen: Kitchen, plan: Plan, past: Past, oven_id: Int) -> Int? {
  heat = try timetable.heats(kitchen, plan, past, oven_id).last_where(it => it.set_at < past.minute)
  plan.values()
    .filter(it => it.oven_id == oven_id and past.minute <= it.comes_out <= heat.ends_at)
    .map(it => Int(it.goes_in))
    .min()
}
