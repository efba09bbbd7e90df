// These tests break each rule in `State.rules` on purpose. The mutations never do, so nothing else
// would notice if a rule were weakened or removed.
import ../share/dish { Dish }
import ./helpers { oven, recipe }
import ./meal { Setup }
import ./planner/samples { kitchen_of }

fn sample_meal() -> Meal {
  setup = Setup {
    title: "Supper",
    note: "",
    measures: :metric,
    zone: "UTC",
    serves_at: Moment.epoch() + 24h,
    kitchen: kitchen_of([oven()]),
  }

  Meal { setup }
}

fn with_pie(cook_id: Str, minutes: Int = 40) -> Meal {
  sample_meal().with_dish(1, Dish { cook_id, recipe: recipe("Pie", [(180, minutes)]) })
}

fn fixed(saved: Meal) -> Meal { Meal { ..saved, is_fixed: true } }

// Returns whether the rules let this person turn one meal into another. Sam is the steward.
fn may_change(user_id: Str, was: Meal?, now: Meal?) -> Bool {
  var before = State {}, after = State {}
  if was is some(saved) { before.meals.put("1", saved) }
  if now is some(saved) { after.meals.put("1", saved) }
  is_allowed(user_id, before, after)
}

fn is_allowed(user_id: Str, before: State, after: State) -> Bool {
  role: Role = if user_id == "sam" { :steward } else { :cook }
  var tx = saved_state.fake_tx(user_id, Moment.epoch(), role.rank()), changed = copy after
  saved_state.run_rules(before, changed, edit tx)
  tx.broken_rule is none
}

test "only a steward can set someone else's name" {
  var named = State {}
  named.names.put("ann", "Ann")
  expect is_allowed(each("ann", "sam"), State {}, named)
  expect not is_allowed("bo", State {}, named)
}

test "only a steward sets up a meal or fixes its plan" {
  var later = sample_meal()
  later.setup.serves_at += 1h
  user_id = each("sam", "ann")
  expect may_change(user_id, none, sample_meal()) == (user_id == "sam")
  expect may_change(user_id, sample_meal(), later) == (user_id == "sam")
  expect may_change(user_id, sample_meal(), none) == (user_id == "sam")
  expect may_change(user_id, sample_meal(), fixed(sample_meal())) == (user_id == "sam")
  expect may_change(user_id, fixed(sample_meal()), sample_meal()) == (user_id == "sam")
}

test "only its cook adds, changes or withdraws a dish" {
  user_id = each("ann", "bo", "sam")
  expect may_change(user_id, sample_meal(), with_pie("ann")) == (user_id == "ann")
  expect may_change(user_id, with_pie("ann"), with_pie("ann", minutes: 50)) == (user_id == "ann")
  expect may_change(user_id, with_pie("ann"), sample_meal()) == (user_id == "ann")
  expect not may_change(user_id, with_pie("ann"), with_pie("bo"))
  expect not may_change(user_id, none, with_pie("bo"))
}

test "only a steward sets a dish aside" {
  (was, user_id) = (with_pie("ann"), each("ann", "bo", "sam"))
  aside = was.with_dish(1, Dish { ..was.dishes[1], is_set_aside: true })
  expect may_change(user_id, was, aside) == (user_id == "sam")
  expect may_change(user_id, aside, was) == (user_id == "sam")
}

test "no cook pushes another's dish out of the plan" {
  expect with_pie("ann").plan.has(1)
  expect not may_change(each("bo", "sam"), with_pie("ann"), Meal { ..with_pie("ann"), plan: Map() })
}

test "a plan doesn't change as it's fixed, or while it is" {
  was = with_pie("sam")
  changed = each(
    with_pie("sam", minutes: 50),
    sample_meal(),
    Meal { ..was, plan: Map() },
    was.with_setup(Setup { ..was.setup, serves_at: was.setup.serves_at + 1h }),
  )

  expect may_change("sam", was, changed)
  expect not may_change("sam", fixed(was), fixed(changed))
  expect not may_change("sam", was, fixed(changed))
}

test "only a meal's cooks and stewards tick its steps" {
  (was, user_id) = (fixed(with_pie("ann")), each("ann", "bo", "sam"))
  ticked = Meal { ..was, ticks: Map.of([0], position => (position, Text(user_id))) }
  expect may_change(user_id, was, ticked) == (user_id != "bo")
  expect may_change(user_id, ticked, was) == (user_id != "bo")
}
