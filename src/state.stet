// What the server saves, and the rules that it follows. Rows are held in memory, and each change is
// synced to a log on disk before the reply is sent.
import server/members
import server/saved_state
import server/store
import ./meal { Meal }
import ./roles { Role }

// A form shows the message that follows each `where`.
pub type UserName = Text
  where not it.is_blank() and it.char_count() <= 100, "Enter a name of up to 100 characters."

// Everyone who is signed in may see all of these rows.
pub type State {
  // By user id. Show these to others, and not email addresses.
  pub names: store.Table<Text, UserName> = store.Table(),
  pub meals: store.Table<Text, Meal> = store.Table(),  // by id
}

pub State is store.Tables

pub const database = saved_state.Database<State>.new()

// Users sign in with an email address that they've shown is theirs. Their session is in a cookie.
pub const store_options: saved_state.Options = saved_state.Options {
  members: members.Options {
    token_transport: :cookie,
    names: :confirmed_emails,
    // So that an admin who leaves can be removed by another.
    top_role: Role.admin.rank(),
  },
}

pub State is saved_state.Stored {
  keeps_members = true
  keeps_jobs = true
  staff_role = Role.steward.rank()  // The lowest rank for an export that takes `Staff`.

  // This runs after every change, whichever mutation, job or sign-up made it. If a rule is broken,
  // nothing is saved. Each `proved require` has the prover show that no mutation breaks one.
  fn rules(before: State, after: State, edit tx: saved_state.Tx) {
    State { names, meals } = after
    is_steward = tx.role >= Role.steward.rank()

    only_own_name = names.all_changes(before.names, (member_id, _, _) => member_id == tx.user_id)
    tx.guard_rule("only a steward can set someone else's name", only_own_name or is_steward)

    same_setup = meals.all_changes(before.meals, (_, was, now) => {
      was?.setup == now?.setup and was?.is_fixed == now?.is_fixed
    })

    kept_setup =
      tx.keeps_rule("only a steward sets up a meal or fixes its plan", is_steward or same_setup)
    proved require kept_setup

    // Deleting a whole meal takes its dishes with it.
    only_own_dishes = meals.all_changes(before.meals, (_, was, now) => {
      changed = now else return true
      previous = was else return changed.dishes.size == 0
      has_others_dishes(changed, previous, tx.user_id)
        and has_others_dishes(previous, changed, tx.user_id)
    })

    kept_own_dishes =
      tx.keeps_rule("only its cook adds, changes or withdraws a dish", only_own_dishes)
    proved require kept_own_dishes

    same_set_aside = meals.all_changes(before.meals, (_, was, now) => {
      (some(previous), some(changed)) = (was, now) else return true
      changed.dishes.all((id, it) => it.is_set_aside == previous.is_set_aside(id))
    })

    kept_aside = tx.keeps_rule("only a steward sets a dish aside", is_steward or same_set_aside)
    proved require kept_aside

    nobody_pushed_out = meals.all_changes(before.meals, (_, was, now) => {
      (some(previous), some(changed)) = (was, now) else return true
      previous.setup != changed.setup or keeps_others_places(previous, changed, tx.user_id)
    })

    kept_places = tx.keeps_rule("no cook pushes another's dish out of the plan", nobody_pushed_out)
    proved require kept_places

    stays_fixed = meals.all_changes(before.meals, (_, was, now) => {
      (some(previous), some(changed)) = (was, now) else return true
      is_same = previous.setup == changed.setup
        and previous.dishes == changed.dishes
        and previous.plan == changed.plan
      is_same or not (previous.is_fixed or changed.is_fixed)
    })

    kept_fixed = tx.keeps_rule("a plan doesn't change as it's fixed, or while it is", stays_fixed)
    proved require kept_fixed

    only_cooks_tick = meals.all_changes(before.meals, (_, was, now) => {
      (some(previous), some(changed)) = (was, now) else return true
      previous.ticks == changed.ticks or is_steward or previous.has_cook(tx.user_id)
    })

    kept_ticks = tx.keeps_rule("only a meal's cooks and stewards tick its steps", only_cooks_tick)
    proved require kept_ticks
  }
}

// Whether `one` has each of `other`'s dishes as its cook wrote it, apart from this user's.
fn has_others_dishes(one: Meal, other: Meal, user_id: Str) -> Bool {
  other.dishes.all((id, it) => {
    it.cook_id == user_id
      or (one.dishes.get(id) is some(same)
        and same.cook_id == it.cook_id
        and same.recipe == it.recipe)
  })
}

fn keeps_others_places(previous: Meal, changed: Meal, user_id: Str) -> Bool {
  previous.dishes.all((id, it) => {
    it.cook_id == user_id
      or not previous.plan.has(id)
      or changed.plan.has(id)
      or changed.is_set_aside(id)
  })
}
