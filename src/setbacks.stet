// What a steward has to be told, and agree to, before a meal's date or times are changed.
import ./changes
import ./meal { Meal }

pub data NamedDish { id: Int, name: Text }

// `left_out` has the dishes that lose their places, and `raw` those that had been in an oven.
// `starts_again` says that the day is started again after a step was due.
pub data Setback {
  left_out: List<NamedDish> = [],
  raw: List<NamedDish> = [],
  starts_again: Bool = false,
}

pub fn Setback.new(saved: Meal, changed: Meal, now: Moment) -> Setback {
  claim tells_of(result, saved, changed, now)

  dishes = saved.dishes.map((id, it) => NamedDish { id, name: it.recipe.name })
  is_restarted = saved.is_restarted_by(changed.setup, now)
  raw = dishes.filter(it => has_been_in(saved, it.id, now) and not has_been_in(changed, it.id, now))
  was_due = saved.steps().any(it => it.minute < saved.setup.minute_at(now))
  Setback {
    left_out: dishes.filter(it => saved.plan.has(it.id) and not changed.plan.has(it.id)),
    raw,
    // An oven that's been removed has no steps, but a dish that was in it shows that some were due.
    starts_again: is_restarted and (was_due or not raw.is_empty()),
  }
}

fn has_been_in(saved: Meal, id: Int, now: Moment) -> Bool {
  saved.stranded.has(id) or (saved.plan.get(id) is some(bake) and saved.has_gone_in(bake, now))
}

// It's fine if less comes of a change than the steward was told.
pub fn Setback.is_within(self, told: Setback) -> Bool {
  @left_out.all(it => told.left_out.has(it))
    and @raw.all(it => told.raw.has(it))
    and (told.starts_again or not @starts_again)
}

// Whether it names each dish that the change sets back, and says if ovens may be left on.
pub spec fn tells_of(told: Setback, before: Meal, after: Meal, now: Moment) -> Bool {
  (every id, dish in before.dishes {
    (not changes.loses_its_place(before, after, id) or names(told.left_out, id, dish.recipe.name))
      and (not changes.is_raw_again(before, after, id, now)
        or names(told.raw, id, dish.recipe.name))
  }) and (told.starts_again or changes.forgets_no_due_step(before, after, now))
}

spec fn names(listed: [NamedDish], id: Int, name: Str) -> Bool {
  listed.any(it => it.id == id and it.name == name)
}
