// What `State.rules` asks about a change to one meal. `was` is none for a new meal, and `now` is
// none for one that's deleted. `user_id` is whoever made the change.
import ./meal { Meal }

pub fn keeps_setup(was: read Meal?, now: read Meal?) -> Bool {
  was?.setup == now?.setup and was?.is_fixed == now?.is_fixed
}

// Deleting a whole meal takes its dishes with it.
pub fn keeps_others_dishes(was: read Meal?, now: read Meal?, user_id: Str) -> Bool {
  after = now else return true
  before = was else return after.dishes.size == 0
  has_others_dishes(after, before, user_id) and has_others_dishes(before, after, user_id)
}

// Whether `one` has each of `other`'s dishes as its cook wrote it, apart from this user's.
fn has_others_dishes(one: Meal, other: Meal, user_id: Str) -> Bool {
  other.dishes.all((id, it) => {
    it.cook_id == user_id
      or (one.dishes.get(id) is some(same)
        and same.cook_id == it.cook_id
        and same.recipe == it.recipe)
  })
}

pub fn keeps_set_aside(was: read Meal?, now: read Meal?) -> Bool {
  (some(before), some(after)) = (was, now) else return true
  after.dishes.all((id, it) => it.is_set_aside == before.is_set_aside(id))
}

// A steward can cost a dish its place, by changing the kitchen or by setting the dish aside.
pub fn keeps_others_places(was: read Meal?, now: read Meal?, user_id: Str) -> Bool {
  (some(before), some(after)) = (was, now) else return true
  if before.setup != after.setup { return true }
  before.dishes.all((id, it) => {
    it.cook_id == user_id or not before.plan.has(id) or after.plan.has(id) or after.is_set_aside(id)
  })
}

pub fn keeps_fixed_plan(was: read Meal?, now: read Meal?) -> Bool {
  (some(before), some(after)) = (was, now) else return true
  if not before.is_fixed and not after.is_fixed { return true }
  before.setup == after.setup and before.dishes == after.dishes and before.plan == after.plan
}

pub fn is_ticked_by_cook(was: read Meal?, now: read Meal?, user_id: Str) -> Bool {
  (some(before), some(after)) = (was, now) else return true
  before.ticks == after.ticks or before.has_cook(user_id)
}
