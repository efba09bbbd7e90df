// What the timetable of a sound plan means for cooks who follow it from top to bottom.
import /share/dish { Dish }
import /share/kitchen { Kitchen }
import /share/plan { Plan }
import /share/timetable
import /share/timetable_rules { carries_out }
import ./soundness { is_sound }

pub proof fn a_sound_plan_can_be_carried_out(kitchen: Kitchen, dishes: Map<Int, Dish>, plan: Plan) {
  require is_sound(kitchen, dishes, plan)
  claim timetable_rules.leaves_time(kitchen, plan)
  claim if timetable.steps(kitchen, plan) returns steps { carries_out(kitchen, plan, steps) }
}
