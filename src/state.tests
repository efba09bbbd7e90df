// These tests break each rule in `State.rules` on purpose. The mutations never do, so nothing else
// would notice if a rule were weakened or removed.
import ../share/dish { Dish }
import ../share/plan { Bake }
import ../share/timetable
import ./helpers/entries { oven, pie, recipe }
import ./meal { Setup, Stranded }
import ./planner/samples { kitchen_of }

const day_before = Moment.epoch()
const serving_time = day_before + 24h

fn sample_meal() -> Meal {
  setup = Setup {
    title: "Supper",
    note: "",
    measures: :metric,
    zone: "UTC",
    serves_at: serving_time,
    kitchen: kitchen_of([oven()]),
  }

  Meal { setup }
}

fn with_pie(cook_id: Str, minutes: Int = 40) -> Meal {
  sample_meal().with_dish(1, Dish { cook_id, recipe: recipe("Pie", [(180, minutes)]) }, day_before)
}

fn fixed(saved: Meal) -> Meal { Meal { ..saved, is_fixed: true } }

// Returns whether the rules let this person turn one meal into another, as a later revision of it.
// Sam is the steward. A meal that's made by hand lacks the dial steps that were due, so this leaves
// out the rule about those, which is the last.
fn may_change(user_id: Str, old_row: Meal?, new_row: Meal?, time: Moment = day_before) -> Bool {
  broken = rule_broken_by(user_id, old_row, new_row.map(it => Meal { ..it, revision: 99 }), time)
  broken?.contains(dial_rule) != false
}

const dial_rule = "a dial step that was due doesn't change"

fn may_save(user_id: Str, old_row: Meal?, new_row: Meal?, time: Moment = day_before) -> Bool {
  rule_broken_by(user_id, old_row, new_row, time) is none
}

fn rule_broken_by(user_id: Str, old_row: Meal?, new_row: Meal?, time: Moment) -> Text? {
  var before = State {}, after = State {}
  if old_row is some(saved) { before.meals.put("1", saved) }
  if new_row is some(saved) { after.meals.put("1", saved) }
  broken_rule(user_id, before, after, time)
}

fn is_allowed(user_id: Str, before: State, after: State) -> Bool {
  broken_rule(user_id, before, after, day_before) is none
}

fn broken_rule(user_id: Str, before: State, after: State, time: Moment) -> Text? {
  role: Role = if user_id == "sam" { :steward } else { :cook }
  var tx = saved_state.fake_tx(user_id, time, role.rank()), changed = copy after
  saved_state.run_rules(before, changed, edit tx)
  (tx.broken_rule?.text()).map(line => copy Str(line))
}

test "only a steward can set someone else's name" {
  var named = State {}
  named.names.put("ann", "Ann")
  expect is_allowed(each("ann", "sam"), State {}, named)
  expect not is_allowed("bo", State {}, named)
}

test "only a steward sets up a meal or fixes its plan" {
  var later = sample_meal()
  later.setup.serves_at += 1h
  user_id = each("sam", "ann")
  expect may_change(user_id, none, sample_meal()) == (user_id == "sam")
  expect may_change(user_id, sample_meal(), later) == (user_id == "sam")
  expect may_change(user_id, sample_meal(), none) == (user_id == "sam")
  expect may_change(user_id, with_pie("ann"), fixed(with_pie("ann"))) == (user_id == "sam")
  expect may_change(user_id, fixed(with_pie("ann")), with_pie("ann")) == (user_id == "sam")
}

test "only its cook adds, changes or withdraws a dish" {
  user_id = each("ann", "bo", "sam")
  expect may_change(user_id, sample_meal(), with_pie("ann")) == (user_id == "ann")
  expect may_change(user_id, with_pie("ann"), with_pie("ann", minutes: 50)) == (user_id == "ann")
  expect may_change(user_id, with_pie("ann"), sample_meal()) == (user_id == "ann")
  expect not may_change(user_id, with_pie("ann"), with_pie("bo"))
  expect not may_change(user_id, none, with_pie("bo"))
}

test "only a steward sets a dish aside" {
  (was, user_id) = (with_pie("ann"), each("ann", "bo", "sam"))
  aside = was.with_dish(1, Dish { ..was.dishes[1], is_set_aside: true }, day_before)
  expect may_change(user_id, was, aside) == (user_id == "sam")
  expect may_change(user_id, aside, was) == (user_id == "sam")
}

fn unplanned(saved: Meal) -> Meal { Meal { ..saved, plan: Map() } }

test "a dish keeps its place until it changes" {
  was = with_pie("ann")
  expect was.plan.has(1)
  expect not may_change(each("ann", "bo", "sam"), was, unplanned(was))
  expect may_change("ann", was, unplanned(with_pie("ann", minutes: 50)))
}

test "of a meal's setup, only its own oven or too late an opening can cost a dish its place" {
  was = with_pie("ann")
  (setup, may_cost_it) = each(
    (Setup { ..was.setup, title: "Dinner" }, false),
    (Setup { ..was.setup, note: "Bring gloves." }, false),
    (Setup { ..was.setup, serves_at: serving_time + 1h }, false),
    (Setup { ..was.setup, kitchen: kitchen_of([oven(), oven(name: "Spare")]) }, false),
    (Setup { ..was.setup, kitchen: kitchen_of([oven()], minutes_open: 241) }, false),
    (Setup { ..was.setup, kitchen: kitchen_of([oven(racks: 1)]) }, true),
    (Setup { ..was.setup, kitchen: kitchen_of([oven()], minutes_open: 55) }, false),
    (Setup { ..was.setup, kitchen: kitchen_of([oven()], minutes_open: 54) }, true),
  )

  changed = was.with_setup(setup, day_before)
  expect may_change("sam", was, changed)
  expect may_change("sam", was, unplanned(changed)) == may_cost_it
}

// The kitchen opens when it did, and the plan's bakes move with the meal.
fn brought_forward(saved: Meal, minutes: Int) -> Meal {
  var made = copy saved
  made.setup.serves_at -= 1m * minutes
  made.setup.kitchen.minutes_open -= minutes
  made
}

test "bringing a meal forward only costs a dish its place if it's too late to preheat for it" {
  (was, time) = (with_pie("ann"), serving_time - each(3h, 65m, 65m - 1ms))
  expect may_change("sam", was, unplanned(brought_forward(was, 10)), time: time)
    == (time > serving_time - 65m)
}

// The second dish was to go in at -40. If the first is out by -100, the oven is switched off then.
test "or if it would clash with a dish that's in, or its oven can't be ready" {
  (first_out, minutes, present, may_cost_it) = each(
    (-60, 20, -65, false),
    (-60, 21, -65, true),
    (-60, 19, -59, false),
    (-60, 20, -59, true),
    (-100, 15, -99, false),
    (-100, 16, -99, true),
  )

  var was = with_pie("ann").with_dish(2, with_pie("ann").dishes[1], day_before)
  was.dishes[1].recipe.keeps = :all_day
  was = Meal {
    ..was,
    plan: Map.of([(1, first_out), (2, 0)], ((id, out)) => (id, samples.bake(180, out - 40, out))),
  }

  var forward = unplanned(brought_forward(was, minutes))
  forward.plan[1] = samples.bake(180, minutes + first_out - 40, minutes + first_out)
  time = serving_time + 1m * present
  forward.past = was.past_at(time).for_later_meal(-minutes)
  expect may_change("sam", was, forward, time: time) == may_cost_it
}

// The pie goes in 40 minutes before the meal.
const pie_time = serving_time - 40m

test "no dish is given a time that has passed" {
  time = each(pie_time, pie_time + 1ms)
  expect may_change("ann", sample_meal(), with_pie("ann"), time: time) == (time == pie_time)
  expect may_change("ann", with_pie("ann", minutes: 30), with_pie("ann"), time: time)
    == (time == pie_time)
  expect may_change("sam", with_pie("ann"), fixed(with_pie("ann")), time: time)
}

test "a dish that has gone in keeps its bake" {
  (was, time) = (with_pie("ann"), each(pie_time, pie_time + 1ms))
  baking = was.with_dish(1, Dish { cook_id: "ann", recipe: pie() }, day_before)
  var later = copy baking
  later.plan[1] = samples.bake(200, -30, 0)
  expect may_change(each("ann", "sam"), baking, later, time: time) == (time == pie_time)
  expect may_change("ann", was, later, time: time) == (time == pie_time)

  later.setup.kitchen = each(
    kitchen_of([oven(), oven(name: "Spare")], minutes_open: 300),
    kitchen_of([oven(racks: 3)]),
    kitchen_of([oven()], minutes_open: 45),
  )
  expect may_change("sam", baking, later, time: time) == (time == pie_time)
}

test "moving a meal neither moves a dish that has gone in, nor takes one into the past" {
  (was, time) = (with_pie("ann"), each(pie_time, pie_time + 1ms))
  later = Meal { ..was, setup: Setup { ..was.setup, serves_at: serving_time + 10m } }
  expect may_change("sam", was, later, time: time) == (time == pie_time)
  expect may_change("sam", later, was, time: time) == (time == pie_time)

  var held = copy later
  held.plan[1] = Bake { ..was.plan[1], goes_in: -50, comes_out: -10 }
  expect may_change("sam", was, held, time: time) and may_change("sam", held, was, time: time)
}

test "a dish that has gone in is only planned again if the kitchen opens this minute, or later" {
  (was, time) = (with_pie("ann"), each(serving_time - 29m - 1ms, serving_time - 29m))
  var late = unplanned(was)
  late.setup.kitchen.minutes_open = 30
  expect may_change("sam", was, late, time: time) == (time < serving_time - 29m)
}

test "a dial step that was due doesn't change" {
  (was, time) = (with_pie("ann"), pie_time - 5m)
  withdrawn = was.without_dish(1, time)
  expect may_save("ann", was, withdrawn, time: time)

  var forgetful = copy withdrawn
  match each(0..4) {
    0 => forgetful.past.turns[1] = []
    1 => forgetful.past.turns[1][0].minute -= 1
    2 => forgetful.past.turns[1][0].chore = :preheat(190)
    else => forgetful.past.minute -= 1
  }

  expect rule_broken_by("ann", was, forgetful, time)?.contains(dial_rule) == true
}

// The pie can wait for half an hour.
fn with_pie_over(minutes_over: Int) -> Meal {
  var made = with_pie("ann")
  made.plan[1] = Bake { ..samples.bake(180, -70 - minutes_over, -30 - minutes_over), minutes_over }
  made
}

test "no change to an open plan puts a dish further over its wait" {
  (before, after) = (each(0, 5), each(0, 4, 5, 6))
  expect may_change("sam", with_pie_over(before), with_pie_over(after)) == (after <= before)
}

fn with_stranded_pie(saved: Meal) -> Meal {
  var made = unplanned(saved)
  made.stranded[1] = Stranded { went_in: pie_time, minutes: 40, minutes_had: 0 }
  made
}

test "a dish is stranded just if it had gone in when it lost its oven" {
  (was, time) = (with_pie("ann"), each(pie_time, pie_time + 1ms))
  var bare = unplanned(was)
  bare.past.turns.clear()
  bare.setup.kitchen = kitchen_of([])
  expect may_change("sam", was, bare, time: time) == (time == pie_time)
  expect may_change("sam", was, with_stranded_pie(bare), time: time) == (time > pie_time)
}

test "no dish is baked again unless someone asks" {
  was = with_stranded_pie(with_pie("ann"))
  var renamed = with_pie("ann")
  renamed.dishes[1].recipe.name = "Tart"
  changed = each(with_pie("ann"), unplanned(with_pie("ann")), renamed)
  expect not may_change("ann", was, changed, time: pie_time)
  expect may_change("ann", was, with_pie("ann", minutes: 30), time: pie_time)
}

test "a plan doesn't change as it's fixed, or while it is" {
  was = with_pie("sam")
  var moved = copy was.plan
  moved[1].spot.rack = 1
  changed = each(
    with_pie("sam", minutes: 50),
    sample_meal(),
    Meal { ..was, plan: moved },
    was.with_setup(Setup { ..was.setup, serves_at: was.setup.serves_at + 1h }, day_before),
  )

  expect may_change("sam", was, changed)
  expect not may_change("sam", fixed(was), fixed(changed))
  expect not may_change("sam", was, fixed(changed))
}

test "a plan only changes as it's reopened if that gives a dish a place" {
  both = with_pie("sam").with_dish(2, with_pie("sam").dishes[1], day_before)
  var one = copy both, moved = copy both
  _ = one.plan.swap_remove(2)
  moved.plan[1].spot.rack = 1
  expect may_change("sam", fixed(one), both) and not may_change("sam", fixed(one), fixed(both))
  expect not may_change("sam", fixed(both), moved)

  // Nor is that a delay, which could move a dish that has gone in, or keep one waiting.
  (one.plan[1], moved.plan[2]) = (samples.bake(180, -60, -20), samples.bake(180, -40, 0, rack: 2))
  expect may_change("sam", fixed(one), moved, time: serving_time - 60m)
  expect not may_change("sam", fixed(one), moved, time: serving_time - 50m)
  moved.plan[1] = with_pie_over(5).plan[1]
  expect not may_change("sam", fixed(one), moved)
}

test "only a steward delays a plan, and that changes nothing but its times" {
  was = fixed(with_pie("ann"))
  later = brought_forward(was, -10)
  expect may_change("sam", was, later) and not may_change("ann", was, later)
  expect not may_change("sam", later, was)
  expect not may_change("sam", was, later, time: serving_time)

  var more = copy later
  match each(0..5) {
    0 => more.plan[1].spot.rack = 1
    1 => more.plan[1] = Bake { ..was.plan[1], goes_in: -51, comes_out: -11 }
    2 => more.setup.kitchen.minutes_open -= 1
    3 => more.setup.kitchen.ovens[1].hottest = 200
    else => more.setup.title = "Dinner"
  }

  expect not may_change("sam", was, more)
}

test "a delay moves only one dish that has gone in, and only until it's due out" {
  var was = fixed(with_pie("ann").with_dish(2, with_pie("ann").dishes[1], day_before))
  for id in [1, 2] { was.plan[id] = samples.bake(180, -60, -20, rack: id) }
  (count, time) = (each(1, 2), serving_time - each(20m, 20m - 1ms))
  var later = copy was
  for id in 1..=count { later.plan[id] = samples.bake(180, -55, -15, rack: id) }
  expect may_change("sam", was, later, time: time) == (count == 1 and time == serving_time - 20m)
  expect not may_change("ann", was, later, time: time)
}

test "a delay leaves a tick on its chore, with its name" {
  was = ticked_by("ann", fixed(with_pie("ann")))
  (position, name) = (each(0, 1), each("ann", "sam"))
  later = Meal { ..brought_forward(was, -10), ticks: Map.of([position], it => (it, Text(name))) }
  expect may_change("sam", was, later) == (position == 0 and name == "ann")
}

test "a fixed plan's dishes stay in order, since a tick is known by its step's position" {
  was = with_pie("ann").with_dish(2, with_pie("ann").dishes[1], day_before)
  swapped = Meal { ..was, plan: Map.of(was.plan.keys().reversed(), id => (id, was.plan[id])) }
  expect timetable.steps(was.setup.kitchen, swapped.plan)
    != timetable.steps(was.setup.kitchen, was.plan)
  expect not may_change("sam", fixed(was), fixed(swapped))
}

test "a fixed meal isn't deleted before it's served" {
  was = with_pie("ann")
  expect may_change("sam", was, none)
  expect not may_change("sam", fixed(was), none, time: serving_time - 1ms)
  expect may_change("sam", fixed(was), none, time: serving_time)
}

test "each change to a meal's plan is a new revision" {
  was = with_pie("sam")
  var moved = copy was
  moved.plan[1].spot.rack = 1
  changed = each(
    moved,
    was.with_dish(1, Dish { ..was.dishes[1], recipe: recipe("Tart", [(180, 40)]) }, day_before),
    was.with_setup(Setup { ..was.setup, serves_at: serving_time + 1h }, day_before),
  )

  expect may_save("sam", was, Meal { ..changed, revision: was.revision + 1 })
  expect not may_save("sam", was, Meal { ..changed, revision: was.revision })
  expect not may_save("sam", Meal { ..was, revision: was.revision + 1 }, was)
}

// The pizza is too hot for the oven, so changing it asks for no time that has passed.
fn with_pizza(minutes: Int) -> Meal {
  with_pie("sam")
    .with_dish(2, Dish { cook_id: "sam", recipe: recipe("Pizza", [(280, minutes)]) }, day_before)
}

test "a served meal keeps its dishes, and stays fixed or open" {
  (was, time) = (with_pizza(8), each(serving_time - 1ms, serving_time))
  aside = was.with_dish(2, Dish { ..was.dishes[2], is_set_aside: true }, day_before)
  changed = each(with_pizza(9), with_pie("sam"), aside, fixed(was))
  expect may_change("sam", was, changed, time: time) == (time < serving_time)
  expect may_change("sam", changed, was, time: time) == (time < serving_time)

  next_week = was.with_setup(Setup { ..was.setup, serves_at: serving_time + 168h }, day_before)
  expect may_change("sam", was, next_week, time: time)
  expect may_change("sam", fixed(was), ticked_by("sam", fixed(was)), time: time)
}

test "an empty plan isn't fixed" {
  expect not may_change("sam", sample_meal(), fixed(sample_meal()))
  expect not may_change("sam", none, fixed(sample_meal()))
  expect not may_change("sam", unplanned(with_pie("ann")), fixed(unplanned(with_pie("ann"))))
}

test "a meal keeps its measures and its time zone" {
  was = sample_meal()
  setup = each(Setup { ..was.setup, measures: :us }, Setup { ..was.setup, zone: "Asia/Tokyo" })
  expect not may_change("sam", was, was.with_setup(setup, day_before))
}

fn ticked_by(user_id: Str, saved: Meal) -> Meal {
  Meal { ..saved, ticks: Map.of([0], position => (position, Text(user_id))) }
}

test "only a meal's cooks and stewards tick its steps" {
  (was, user_id) = (fixed(with_pie("ann")), each("ann", "bo", "sam"))
  ticked = ticked_by(user_id, was)
  expect may_change(user_id, was, ticked) == (user_id != "bo")
  expect may_change(user_id, ticked, was) == (user_id != "bo")
}

test "a tick has the name of whoever made it first" {
  (was, user_id, name) = (fixed(with_pie("ann")), each("ann", "sam"), each("ann", "sam"))
  expect may_change(user_id, was, ticked_by(name, was)) == (name == user_id)
  expect may_change(user_id, ticked_by("ann", was), ticked_by(name, was)) == (name == "ann")
}
