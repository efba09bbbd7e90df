// The saved rule about the names on ticks.
part of changes

pub fn keeps_names_on_ticks(old_row: read Meal?, new_row: read Meal?, user_id: Str) -> Bool {
  after = new_row else return true
  if old_row is some(before) and after.ticks.size > 0 and not is_same_plan(before, after) {
    return has_only_old_ticks(before, after)
  }

  after.ticks.all((position, name) => match old_row?.ticks.get(position) {
    some(first) => name == first
    none => name == user_id
  })
}

// A delay moves steps to other positions. Each tick is then on the chore that it was on.
fn has_only_old_ticks(before: Meal, after: Meal) -> Bool {
  are_old_ticks(before.ticks, before.steps(), after.ticks, after.steps())
}

pub fn are_old_ticks(
  old_ticks: Map<Int, Text>,
  old_steps: [Step],
  ticks: Map<Int, Text>,
  steps: [Step],
) -> Bool {
  ticks.all((position, name) => {
    steps.get(position) is some(step) and old_ticks.any((old_position, first) => {
      name == first
        and old_steps.get(old_position) is some(it)
        and it.oven_id == step.oven_id
        and it.chore == step.chore
    })
  })
}
