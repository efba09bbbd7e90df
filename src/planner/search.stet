// Making a plan. Each change to a meal starts from the plan that it had, so a dish that has a place
// is never given up for one that asked later.
//
// The search has three stages: `place_waiting`, `tidy` and `settle`. To make room, or a tidier
// plan, it lifts out a few dishes and puts them back in another order. It doesn't try every
// arrangement, so in a crowded kitchen it can miss one.
import random { Rng }
import /share/dish { Dish, Recipe }
import /share/kitchen { Kitchen }
import /share/past { Past }
import /share/plan { Bake, Plan }
import ./costs
import ./favorites
import ./moves { builds_on, has_same_past }
import ./placing { Opening }
import ./progress { Progress }
import ./soundness { is_sound }

// These limit the work for one change. The waiting dishes share the rounds for making room.
const rounds_to_make_room = 2000
const most_rounds_for_a_dish = 300
const rounds_to_tidy_a_dish = 15
const most_lifted = 5

// When packing late, another oven or setting only beats the favored ones if the dish can then come
// out this much later. So the favored ones come first for any dish that can't wait an hour.
const minutes_favored_by = 60

// A shake adds up to this many points to an opening's cost. That's a little more than a turn of a
// dial and the longest wait together (costs.stet), so those can be overruled, but usually aren't.
const points_to_shake_by = 60

// How a round chooses among a dish's openings: by their cost, as `pack_late` has it, or as `shake`
// does.
type Mood = plain | packing | restless

// `past` runs up to the present. By default the kitchen has yet to open.
// `had_places` may add dishes whose bakes the change has already taken out of `earlier`.
pub fn replan(
  kitchen: Kitchen,
  dishes: Map<Int, Dish>,
  earlier: Plan,
  past: Past = Past {},
  had_places: [Int] = [],
) -> Plan {
  claim is_sound(kitchen, dishes, result)
  claim earlier.all((id, _) => result.has(id) or not still_stands(kitchen, dishes, earlier, id))
  claim every id, bake in result {
    earlier.get(id) == bake or (bake.goes_in >= past.minute and bake.minutes_over == 0)
  }

  claim every id, bake in earlier {
    if bake.goes_in < past.minute and still_stands(kitchen, dishes, earlier, id) {
      result.get(id) == bake
    }
  }

  // Until the kitchen opens, a dish is only left out if others would have to move for it.
  claim if past.minute <= -kitchen.minutes_open {
    every id, dish in dishes {
      result.has(id) or every bake: Bake { not soundness.can_join(kitchen, dish, result, bake) }
    }
  }

  var plan = copy earlier, dice = random.new(1)
  plan.retain((id, _) => still_stands(kitchen, dishes, earlier, id))
  so_far = Progress(kitchen, plan, past)
  waiting = queue(kitchen, so_far, dishes, earlier.keys() + had_places, plan)
  spec kept = plan
  place_waiting(kitchen, so_far, dishes, edit plan, waiting, edit dice)
  tidy(kitchen, so_far, dishes, edit plan, edit dice)
  settle(kitchen, so_far, dishes, edit plan, waiting)
  prove has_same_past(past.minute, kept, plan)
  plan
}

pub fn still_stands(kitchen: Kitchen, dishes: Map<Int, Dish>, earlier: Plan, id: Int) -> Bool {
  earlier.get(id) is some(bake)
    and dishes.get(id) is some(dish)
    and soundness.suits(kitchen, dish, bake)
    and soundness.clashes_with_none(kitchen, earlier, id, bake)
}

// The dishes that need a place, and could have one in an empty kitchen. Those that have just lost
// theirs come first, and otherwise they're in the order that they were added.
fn queue(
  kitchen: Kitchen,
  so_far: Progress,
  dishes: Map<Int, Dish>,
  had_places: [Int],
  kept: Plan,
) -> List<Int> {
  claim every id, dish in dishes {
    kept.has(id) or result.has(id) or placing.has_no_gap(kitchen, so_far, dish, Plan())
  }

  var ids = List<Int>()
  for id, dish in dishes {
    if not kept.has(id) and placing.best_fit(kitchen, so_far, dish, Plan()) is not none {
      ids.push(id)
    }
  }

  ids.sorted_by(id => (not had_places.has(id), id))
}

// Tries each waiting dish in turn: as the plan stands, then by moving others, then in any odd gap.
fn place_waiting(
  kitchen: Kitchen,
  so_far: Progress,
  dishes: Map<Int, Dish>,
  edit plan: Plan,
  waiting: [Int],
  edit dice: Rng,
) {
  proved require is_sound(kitchen, dishes, plan)
  claim builds_on(kitchen, so_far, dishes, old plan, plan)

  for id in waiting {
    invariant builds_on(kitchen, so_far, dishes, old plan, plan)

    if place(kitchen, so_far, dishes, edit plan, id) { continue }
    rounds = min(rounds_to_make_room / waiting.size, most_rounds_for_a_dish * (plan.size + 1))
    plan = with_room_for(kitchen, so_far, dishes, plan, id, rounds, edit dice)
    fill_a_gap(kitchen, so_far, dishes, edit plan, id)
  }
}

// Keeps each reshuffle that makes the plan cheaper.
fn tidy(
  kitchen: Kitchen,
  so_far: Progress,
  dishes: Map<Int, Dish>,
  edit plan: Plan,
  edit dice: Rng,
) {
  proved require is_sound(kitchen, dishes, plan)
  claim builds_on(kitchen, so_far, dishes, old plan, plan)

  var lowest = costs.of_plan(kitchen, dishes, plan)
  for _ in 0..rounds_to_tidy_a_dish * plan.size {
    tried = reshuffled(kitchen, so_far, dishes, plan, none, edit dice) else continue
    cost = costs.of_plan(kitchen, dishes, tried)
    if cost.is_below(lowest) { (plan, lowest) = (tried, cost) }
  }
}

// Gives dishes better-liked temperatures, and waiting dishes any gap that this or tidying has
// opened, until there's no more of either. That ends, since temperatures only get better.
fn settle(
  kitchen: Kitchen,
  so_far: Progress,
  dishes: Map<Int, Dish>,
  edit plan: Plan,
  waiting: [Int],
) {
  proved require is_sound(kitchen, dishes, plan)
  claim builds_on(kitchen, so_far, dishes, old plan, plan)
  claim every id in waiting { is_settled(kitchen, so_far, dishes, plan, id) }

  loop {
    invariant builds_on(kitchen, so_far, dishes, old plan, plan)

    for at, id in waiting {
      invariant builds_on(kitchen, so_far, dishes, old plan, plan)
      invariant every tried in waiting[..at] { is_settled(kitchen, so_far, dishes, plan, tried) }

      fill_a_gap(kitchen, so_far, dishes, edit plan, id)
    }

    plan = favorites.improved(kitchen, so_far, dishes, plan) else return
  }
}

// Gives a dish a place if one of its openings has a corner free, and returns whether it has one.
fn place(
  kitchen: Kitchen,
  so_far: Progress,
  dishes: Map<Int, Dish>,
  edit plan: Plan,
  id: Int,
) -> Bool {
  proved require is_sound(kitchen, dishes, plan)
  claim builds_on(kitchen, so_far, dishes, old plan, plan) and result == plan.has(id)

  if plan.has(id) { return true }
  dish = dishes.get(id) else return false
  openings = placing.openings(kitchen, dish.recipe, plan)
  plan[id] = placing.first_fit(kitchen, so_far, dish, plan, openings) else return false
  true
}

// The last resort for a dish that has no place, since an odd gap can waste the room around it.
fn fill_a_gap(
  kitchen: Kitchen,
  so_far: Progress,
  dishes: Map<Int, Dish>,
  edit plan: Plan,
  id: Int,
) {
  proved require is_sound(kitchen, dishes, plan)
  claim builds_on(kitchen, so_far, dishes, old plan, plan)
    and is_settled(kitchen, so_far, dishes, plan, id)
  claim every other, bake in old plan { plan.get(other) == bake }

  if plan.has(id) { return }
  dish = dishes.get(id) else return
  plan[id] = placing.best_fit(kitchen, so_far, dish, plan) else return
}

spec fn is_settled(
  kitchen: Kitchen,
  so_far: Progress,
  dishes: Map<Int, Dish>,
  plan: Plan,
  id: Int,
) -> Bool {
  if not plan.has(id) and dishes.get(id) is some(dish) {
    placing.has_no_gap(kitchen, so_far, dish, plan)
  }
}

// Returns a plan that has the newcomer too, or else the same plan.
fn with_room_for(
  kitchen: Kitchen,
  so_far: Progress,
  dishes: Map<Int, Dish>,
  plan: Plan,
  newcomer: Int,
  rounds: Int,
  edit dice: Rng,
) -> Plan {
  proved require is_sound(kitchen, dishes, plan)
  claim builds_on(kitchen, so_far, dishes, plan, result)

  var tried = copy plan
  for _ in 0..rounds {
    tried = reshuffled(kitchen, so_far, dishes, tried, newcomer, edit dice) else continue
    if tried.has(newcomer) { return tried }
  }

  plan
}

// Lifts out a few dishes and puts them back, with the newcomer somewhere among them. Returns none
// if one that had a place is left without.
fn reshuffled(
  kitchen: Kitchen,
  so_far: Progress,
  dishes: Map<Int, Dish>,
  plan: Plan,
  newcomer: Int?,
  edit dice: Rng,
) -> Plan? {
  proved require is_sound(kitchen, dishes, plan)
  claim if result is some(after) { builds_on(kitchen, so_far, dishes, plan, after) }

  var lifted = choose_to_lift(so_far, plan, edit dice)
  if newcomer is some(id) {
    // Half the time it goes first, and has its pick of the room that was freed. Otherwise it goes
    // anywhere, in case it only fits around the others. Every plan depends on how many dice have
    // been rolled, so both are rolled either way.
    (goes_first, anywhere) = (dice.below(2) == 0, dice.below(lifted.size + 1))
    lifted.insert(if goes_first { 0 } else { anywhere }, id)
  }

  mood = Mood.all[dice.below(Mood.all.size)]
  moves.rearranged(kitchen, so_far, dishes, plan, lifted, (recipe, rest) => {
    openings_by(mood, kitchen, recipe, rest, edit dice)
  })
}

fn openings_by(
  mood: Mood,
  kitchen: Kitchen,
  recipe: Recipe,
  plan: Plan,
  edit dice: Rng,
) -> List<Opening> {
  var openings = placing.openings(kitchen, recipe, plan)
  if mood is :packing { pack_late(edit openings, edit dice) }
  if mood is :restless { shake(edit openings, edit dice) }
  openings
}

// Favors one setting and one oven at random, and in those the latest time, which wastes least.
fn pack_late(edit openings: List<Opening>, edit dice: Rng) {
  Opening { oven_id, choice, .. } = copy (dice.choice(openings) else return)
  for edit opening in openings {
    is_favored = opening.oven_id == oven_id and opening.choice == choice
    opening.cost = -opening.comes_out + if is_favored { 0 } else { minutes_favored_by }
  }
}

// Upsets the order of the openings, and turns pans at random.
fn shake(edit openings: List<Opening>, edit dice: Rng) {
  for edit opening in openings {
    opening.cost += dice.below(points_to_shake_by)
    opening.wide_first = dice.below(2) == 0
  }
}

// Chooses either a few dishes from anywhere, or else all that one oven bakes at one heat and a few
// more, since a heat is only freed when all of its dishes move.
fn choose_to_lift(so_far: Progress, plan: Plan, edit dice: Rng) -> List<Int> {
  claim every id in result { plan.get(id) is some(bake) and not so_far.has_started(bake) }

  var ids = plan.keys().filter(id => not so_far.has_started(plan[id]))
  dice.shuffle(edit ids)
  prove every id in ids { plan.get(id) is some(bake) and not so_far.has_started(bake) }
  first = plan[ids.first() else return []]
  var lifted = List<Int>()
  if dice.below(2) == 0 {
    lifted = ids.filter(
      id => plan[id].oven_id == first.oven_id and plan[id].temperature == first.temperature
    )
    lifted.truncate(2 * most_lifted)
  }

  for id in ids[..min(ids.size, 1 + dice.below(most_lifted))] {
    invariant every it in lifted { ids.has(it) }

    if not lifted.has(id) { lifted.push(id) }
  }

  dice.shuffle(edit lifted)
  lifted
}
