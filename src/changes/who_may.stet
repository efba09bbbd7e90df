// The saved rules about who may change what.
part of changes

pub fn keeps_setup(old_row: read Meal?, new_row: read Meal?) -> Bool {
  old_row?.setup == new_row?.setup and old_row?.is_fixed == new_row?.is_fixed
}

pub fn keeps_set_aside(old_row: read Meal?, new_row: read Meal?) -> Bool {
  (some(before), some(after)) = (old_row, new_row) else return true
  after.dishes.all((id, it) => it.is_set_aside == (before.dishes.get(id)?.is_set_aside else false))
}

pub fn delays_nothing(old_row: read Meal?, new_row: read Meal?) -> Bool {
  (some(before), some(after)) = (old_row, new_row) else return true
  not before.is_fixed or is_same_plan(before, after)
}

pub fn is_ticked_by_cook(old_row: read Meal?, new_row: read Meal?, user_id: Str) -> Bool {
  (some(before), some(after)) = (old_row, new_row) else return true
  before.ticks == after.ticks or before.dishes.any((_, it) => it.cook_id == user_id)
}

// Deleting a whole meal takes its dishes with it.
pub fn keeps_others_dishes(old_row: read Meal?, new_row: read Meal?, user_id: Str) -> Bool {
  after = new_row else return true
  before = old_row else return after.dishes.size == 0
  has_others_dishes(after, before, user_id) and has_others_dishes(before, after, user_id)
}

// Whether `one` has each of `other`'s dishes as its cook wrote it, apart from this user's.
fn has_others_dishes(one: Meal, other: Meal, user_id: Str) -> Bool {
  other.dishes.all((id, it) => {
    it.cook_id == user_id
      or (one.dishes.get(id) is some(same)
        and same.cook_id == it.cook_id
        and same.recipe == it.recipe)
  })
}
