// What the server saves, and the rules that it follows. Rows are held in memory, and each change is
// synced to a log on disk before the reply is sent.
import server/members
import server/saved_state
import server/store
import ./changes
import ./meal { Meal }
import ./roles { Role }

// A form shows the message that follows each `where`.
pub type UserName = Text
  where not it.is_blank() and it.char_count() <= 100, "Enter a name of up to 100 characters."

// Everyone who is signed in may see all of these rows.
pub type State {
  // By user id. Show these to others, and not email addresses.
  pub names: store.Table<Text, UserName> = store.Table(),
  pub meals: store.Table<Text, Meal> = store.Table(),  // by id
}

pub State is store.Tables

pub const database = saved_state.Database<State>.new()

// Users sign in with an email address that they've shown is theirs. Their session is in a cookie.
pub const store_options: saved_state.Options = saved_state.Options {
  members: members.Options {
    token_transport: :cookie,
    names: :confirmed_emails,
    // So that an admin who leaves can be removed by another.
    top_role: Role.admin.rank(),
  },
}

pub State is saved_state.Stored {
  keeps_members = true
  keeps_jobs = true
  staff_role = Role.steward.rank()  // The lowest rank for an export that takes `Staff`.

  // This runs after every change, whichever mutation, job or sign-up made it. If a rule is broken,
  // nothing is saved. Each `proved require` has the prover show that no mutation breaks one. Moving
  // those into a helper would stop a failed proof from saying which rule it's about.
  fn rules(before: State, after: State, edit tx: saved_state.Tx) {
    State { names, meals } = after
    changed = ChangedMeals { before: before.meals, after: meals }
    is_steward = tx.role >= Role.steward.rank()

    // Who may change what.
    only_own_name = names.all_changes(before.names, (member_id, _, _) => member_id == tx.user_id)
    tx.guard_rule("only a steward can set someone else's name", only_own_name or is_steward)

    only_stewards_set_up = tx.keeps_rule(
      "only a steward sets up a meal or fixes its plan",
      is_steward or changed.all(changes.keeps_setup),
    )
    proved require only_stewards_set_up

    only_stewards_set_aside = tx.keeps_rule(
      "only a steward sets a dish aside",
      is_steward or changed.all(changes.keeps_set_aside),
    )
    proved require only_stewards_set_aside

    only_stewards_delay = tx.keeps_rule(
      "only a steward delays a plan",
      is_steward or changed.all(changes.delays_nothing),
    )
    proved require only_stewards_delay

    only_cooks_and_stewards_tick = tx.keeps_rule(
      "only a meal's cooks and stewards tick its steps",
      is_steward or changed.all_by(tx.user_id, changes.is_ticked_by_cook),
    )
    proved require only_cooks_and_stewards_tick

    keeps_others_dishes = tx.keeps_rule(
      "only its cook adds, changes or withdraws a dish",
      changed.all_by(tx.user_id, changes.keeps_others_dishes),
    )
    proved require keeps_others_dishes

    // The meal as a whole.
    keeps_measures = tx.keeps_rule(
      "a meal keeps its measures and its time zone",
      changed.all(changes.keeps_measures),
    )
    proved require keeps_measures

    counts_revisions = tx.keeps_rule(
      "each change to a meal's plan is a new revision",
      changed.all(changes.counts_revisions),
    )
    proved require counts_revisions

    fixes_some_dish =
      tx.keeps_rule("an empty plan isn't fixed", changed.all(changes.fixes_some_dish))
    proved require fixes_some_dish

    keeps_fixed_meal = tx.keeps_rule(
      "a fixed meal isn't deleted before it's served",
      changed.all_at(tx.now, changes.keeps_fixed_meal),
    )
    proved require keeps_fixed_meal

    keeps_served_meal = tx.keeps_rule(
      "a served meal keeps its dishes, and stays fixed or open",
      changed.all_at(tx.now, changes.keeps_served_meal),
    )
    proved require keeps_served_meal

    // A fixed plan, its delays and its ticks.
    keeps_fixed_plan = tx.keeps_rule(
      "only a delay changes a plan as it's fixed, or while it is",
      changed.all_at(tx.now, changes.keeps_fixed_plan),
    )
    proved require keeps_fixed_plan

    keeps_waits = tx.keeps_rule(
      "only a delay puts a dish further over its wait",
      changed.all(changes.keeps_waits),
    )
    proved require keeps_waits

    keeps_names_on_ticks = tx.keeps_rule(
      "a tick has the name of whoever made it first",
      changed.all_by(tx.user_id, changes.keeps_names_on_ticks),
    )
    proved require keeps_names_on_ticks

    // Places, and what has happened on the day.
    keeps_places = tx.keeps_rule(
      "a dish keeps its place while its bake can still be done",
      changed.all_at(tx.now, changes.keeps_places),
    )
    proved require keeps_places

    plans_ahead = tx.keeps_rule(
      "no dish is given a time that has passed",
      changed.all_at(tx.now, changes.plans_ahead),
    )
    proved require plans_ahead

    keeps_started_dishes = tx.keeps_rule(
      "a dish that has gone in keeps its bake",
      changed.all_at(tx.now, changes.keeps_started_dishes),
    )
    proved require keeps_started_dishes

    bakes_once = tx.keeps_rule(
      "no dish is baked again unless someone asks",
      changed.all_at(tx.now, changes.bakes_once),
    )
    proved require bakes_once

    // state.tests relies on this one being the last.
    keeps_due_turns = tx.keeps_rule(
      "a dial step that was due doesn't change",
      changed.all_at(tx.now, changes.keeps_due_turns),
    )
    proved require keeps_due_turns
  }
}

// Each method asks a rule of changes.stet about every meal that a change adds, edits or deletes.
data ChangedMeals { before: read store.Table<Text, Meal>, after: read store.Table<Text, Meal> }

fn ChangedMeals.all(self, rule: fn(read Meal?, read Meal?) -> Bool) -> Bool {
  @after.all_changes(@before, (_, old_row, new_row) => rule(old_row, new_row))
}

fn ChangedMeals.all_at(
  self,
  now: Moment,
  rule: fn(read Meal?, read Meal?, Moment) -> Bool,
) -> Bool {
  @all((old_row, new_row) => rule(old_row, new_row, now))
}

fn ChangedMeals.all_by(self, user_id: Str, rule: fn(read Meal?, read Meal?, Str) -> Bool) -> Bool {
  @all((old_row, new_row) => rule(old_row, new_row, user_id))
}
