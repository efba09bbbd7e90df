// Refusals that give a time. It's sent apart from the sentence, so that the page can write it as it
// does the others. `field` is the one in the form that the refusal is about, if any.
import calls { CallError }
import ../share/refusal_terms { time_name }
import ./hall_time
import ./meal { Meal, Setup }

pub fn with_time(setup: Setup, sentence: Str, time: Moment, field: Str? = none) -> CallError {
  calls.invalid(sentence, field: field).with_value(time_name, hall_time.written(setup, time))
}

// The sentence also has `{dish}`, for that dish's name.
pub fn about_dish(
  saved: Meal,
  sentence: Str,
  id: Int,
  time: Moment,
  field: Str? = none,
) -> CallError {
  with_time(saved.setup, sentence, time, field: field)
    .with_value("dish", saved.dishes[id].recipe.name)
}
