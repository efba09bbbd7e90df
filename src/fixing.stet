// Fixing a meal's plan, so that only a delay changes it, and reopening it.
import calls { Seen }
import server/backend { Now, Staff, Tx, User }
import ./access
import ./meal { Meal }
import ./state { State }

// `revision` is the one that the steward saw, since any dish's change can move all the others.
export mutation fix(steward: Staff, edit db: State, edit tx: Tx, id: Text, revision: Seen<Int>) {
  claim if succeeds {
    (old db).meals.row(id) is some(was)
      and was.revision == revision.value
      and db.meals.row(id)?.is_fixed == true
  }

  saved = access.meal_to_arrange(db, steward, id, tx.now)
  revision.check_unchanged(
    saved.revision,
    message: "The plan has just changed. Look it over, and then fix it.",
  )
  if saved.plan.size == 0 {
    fail calls.invalid("No dish has a place yet, so there's nothing to fix.")
  }

  db.meals.put(id, Meal { ..saved, is_fixed: true })
}

// `revision` is the one that the steward saw, so a plan that's been fixed since keeps its ticks.
export mutation reopen(steward: Staff, edit db: State, edit tx: Tx, id: Text, revision: Seen<Int>) {
  claim if succeeds { (old db).meals.row(id)?.revision == revision.value }

  saved = access.meal_to_manage(db, steward, id)
  access.check_not_served(saved, tx.now)
  revision.check_unchanged(
    saved.revision,
    message: "The plan has just changed. Look it over first.",
  )
  db.meals.put(id, saved.reopened(tx.now))
}

// The dishes that would get a place, if the plan were reopened now.
export query placed_by_reopening(user: User, db: State, now: Now, id: Text) -> List<Int> {
  saved = access.meal(db, user, id)
  if saved.stage(now) is not :fixed { return [] }
  saved.reopened(now).plan.keys().filter(dish_id => not saved.plan.has(dish_id))
}
