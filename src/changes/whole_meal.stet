// The saved rules about a meal as a whole, from when it's added until it's served or deleted.
part of changes

// The numbers that were typed would mean something else in other measures or another zone.
pub fn keeps_measures(old_row: read Meal?, new_row: read Meal?) -> Bool {
  (some(before), some(after)) = (old_row, new_row) else return true
  before.setup.measures == after.setup.measures and before.setup.zone == after.setup.zone
}

// Fixing or reopening a plan, deleting a meal and ticking a step go by the revision that was seen.
pub fn counts_revisions(old_row: read Meal?, new_row: read Meal?) -> Bool {
  (some(before), some(after)) = (old_row, new_row) else return true
  after.revision > before.revision
    or (after.revision == before.revision and is_same_plan(before, after))
}

pub fn fixes_some_dish(old_row: read Meal?, new_row: read Meal?) -> Bool {
  after = new_row else return true
  old_row?.is_fixed == true or not after.is_fixed or after.plan.size > 0
}

pub fn keeps_fixed_meal(old_row: read Meal?, new_row: read Meal?, now: Moment) -> Bool {
  (some(deleted), none) = (old_row, new_row) else return true
  not deleted.is_fixed or now >= deleted.setup.serves_at
}

pub fn keeps_served_meal(old_row: read Meal?, new_row: read Meal?, now: Moment) -> Bool {
  (some(before), some(after)) = (old_row, new_row) else return true
  now < before.setup.serves_at
    or (before.dishes == after.dishes and before.is_fixed == after.is_fixed)
}
