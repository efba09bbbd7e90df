// What the server saves, and the rules that it follows. Rows are held in memory, and each change is
// synced to a log on disk before the reply is sent.
import server/members
import server/saved_state
import server/store
import ./changes
import ./meal { Meal }
import ./roles { Role }

// A form shows the message that follows each `where`.
pub type UserName = Text
  where not it.is_blank() and it.char_count() <= 100, "Enter a name of up to 100 characters."

// Everyone who is signed in may see all of these rows.
pub type State {
  // By user id. Show these to others, and not email addresses.
  pub names: store.Table<Text, UserName> = store.Table(),
  pub meals: store.Table<Text, Meal> = store.Table(),  // by id
}

pub State is store.Tables

pub const database = saved_state.Database<State>.new()

// Users sign in with an email address that they've shown is theirs. Their session is in a cookie.
pub const store_options: saved_state.Options = saved_state.Options {
  members: members.Options {
    token_transport: :cookie,
    names: :confirmed_emails,
    // So that an admin who leaves can be removed by another.
    top_role: Role.admin.rank(),
  },
}

pub State is saved_state.Stored {
  keeps_members = true
  keeps_jobs = true
  staff_role = Role.steward.rank()  // The lowest rank for an export that takes `Staff`.

  // This runs after every change, whichever mutation, job or sign-up made it. If a rule is broken,
  // nothing is saved. Each `proved require` has the prover show that no mutation breaks one.
  fn rules(before: State, after: State, edit tx: saved_state.Tx) {
    State { names, meals } = after
    is_steward = tx.role >= Role.steward.rank()

    only_own_name = names.all_changes(before.names, (member_id, _, _) => member_id == tx.user_id)
    tx.guard_rule("only a steward can set someone else's name", only_own_name or is_steward)

    setup = meals.all_changes(before.meals, (_, was, now) => changes.keeps_setup(was, now))
    kept_setup =
      tx.keeps_rule("only a steward sets up a meal or fixes its plan", is_steward or setup)
    proved require kept_setup

    own = meals.all_changes(
      before.meals,
      (_, was, now) => changes.keeps_others_dishes(was, now, tx.user_id),
    )
    kept_own = tx.keeps_rule("only its cook adds, changes or withdraws a dish", own)
    proved require kept_own

    aside = meals.all_changes(before.meals, (_, was, now) => changes.keeps_set_aside(was, now))
    kept_aside = tx.keeps_rule("only a steward sets a dish aside", is_steward or aside)
    proved require kept_aside

    places =
      meals.all_changes(before.meals, (_, was, now) => changes.keeps_places(was, now, tx.now))
    kept_places = tx.keeps_rule("a dish keeps its place while its bake can still be done", places)
    proved require kept_places

    ahead = meals.all_changes(before.meals, (_, was, now) => changes.plans_ahead(was, now, tx.now))
    kept_ahead = tx.keeps_rule("no dish is given a time that has passed", ahead)
    proved require kept_ahead

    started = meals.all_changes(
      before.meals,
      (_, was, now) => changes.keeps_started_dishes(was, now, tx.now),
    )
    kept_started = tx.keeps_rule("a dish that has gone in keeps its bake", started)
    proved require kept_started

    once = meals.all_changes(before.meals, (_, was, now) => changes.bakes_once(was, now, tx.now))
    kept_once = tx.keeps_rule("no dish is baked again unless someone asks", once)
    proved require kept_once

    waits = meals.all_changes(before.meals, (_, was, now) => changes.keeps_waits(was, now))
    kept_waits = tx.keeps_rule("only a delay puts a dish further over its wait", waits)
    proved require kept_waits

    fixed =
      meals.all_changes(before.meals, (_, was, now) => changes.keeps_fixed_plan(was, now, tx.now))
    kept_fixed = tx.keeps_rule("only a delay changes a plan as it's fixed, or while it is", fixed)
    proved require kept_fixed

    prompt = meals.all_changes(before.meals, (_, was, now) => changes.delays_nothing(was, now))
    kept_prompt = tx.keeps_rule("only a steward delays a plan", is_steward or prompt)
    proved require kept_prompt

    stays =
      meals.all_changes(before.meals, (_, was, now) => changes.keeps_fixed_meal(was, now, tx.now))
    kept_stays = tx.keeps_rule("a fixed meal isn't deleted before it's served", stays)
    proved require kept_stays

    counted = meals.all_changes(before.meals, (_, was, now) => changes.counts_revisions(was, now))
    kept_counted = tx.keeps_rule("each change to a meal's plan is a new revision", counted)
    proved require kept_counted

    served =
      meals.all_changes(before.meals, (_, was, now) => changes.keeps_served_meal(was, now, tx.now))
    kept_served = tx.keeps_rule("a served meal keeps its dishes, and stays fixed or open", served)
    proved require kept_served

    bakes = meals.all_changes(before.meals, (_, was, now) => changes.fixes_some_dish(was, now))
    kept_bakes = tx.keeps_rule("an empty plan isn't fixed", bakes)
    proved require kept_bakes

    units = meals.all_changes(before.meals, (_, was, now) => changes.keeps_measures(was, now))
    kept_units = tx.keeps_rule("a meal keeps its measures and its time zone", units)
    proved require kept_units

    ticks = meals.all_changes(
      before.meals,
      (_, was, now) => changes.is_ticked_by_cook(was, now, tx.user_id),
    )
    kept_ticks =
      tx.keeps_rule("only a meal's cooks and stewards tick its steps", is_steward or ticks)
    proved require kept_ticks

    signed = meals.all_changes(
      before.meals,
      (_, was, now) => changes.keeps_names_on_ticks(was, now, tx.user_id),
    )
    kept_signed = tx.keeps_rule("a tick has the name of whoever made it first", signed)
    proved require kept_signed

    due = meals.all_changes(
      before.meals,
      (_, was, now) => changes.keeps_due_turns(was, now, tx.now),
    )
    kept_due = tx.keeps_rule("a dial step that was due doesn't change", due)
    proved require kept_due
  }
}
