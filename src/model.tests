// Three people do things to a meal at random, and a plain model of NOTES.md says which of those the
// server has to accept. The saved rules would be kept by a server that refused everything.
import calls { Edit, Seen }
import random { Rng }
import time
import server/scenarios { TestClient, kill, start, wait }
import ../share/dish { Pan, Recipe }
import ./account { joined, signed_in }
import ./details { Details }
import ./dishes
import ./fixing
import ./helpers/entries { oven, recipe, supper }
import ./helpers/requests {
  add_meal, agree_to_details, bring, clock_of, late_meal, put_back, shown,
}
import ./main { play }
import ./meal_view { MealView }
import ./meals
import ./offers { Source }
import ./ovens
import ./ticks { StepId }

// The first is the steward.
const names: List<Text> = ["Admin", "ann", "bo"]

type Action =
  | bring
  | bring_again
  | bring_anothers
  | rewrite
  | withdraw
  | set_aside
  | bring_back
  | move
  | fix
  | delay
  | reopen
  | tick
  | untick
  | delete

data ModelDish { id: Int, cook: Int, recipe: Recipe, is_set_aside: Bool = false }

// Its oven has room for all of its dishes, so each is baked unless it's set aside. `sources`
// has where each cook's scones are.
data Model {
  id: Text,
  sources: List<Source>,
  details: Details,
  dishes: List<ModelDish> = [],
  is_fixed: Bool = false,
  is_served: Bool = false,
  ticks: Map<Int, Int> = Map(),
}

// Each of the three has brought this to another meal.
fn scones() -> Recipe {
  recipe("Scones", [(180, 25)], pan: Pan { width: 5, depth: 5 })
}

fn Model.has_scones(self, who: Int) -> Bool {
  @dishes.any(it => it.cook == who and it.recipe.name == "Scones")
}

fn Model.may_delay(self, who: Int) -> Bool { who == 0 and @is_fixed and not @is_served }

// The oven is preheated, and then all the dishes go in. None is due in yet.
fn Model.has_ticked_a_dish_in(self) -> Bool {
  @ticks.any((position, _) => 1 <= position <= @dishes.count(it => not it.is_set_aside))
}

fn details_for_tomorrow(edit dice: Rng) -> Details {
  Details {
    ..supper(opens: "1{dice.below(5)}:00"),
    title: "Supper {dice.below(100)}",
    note: "Door {dice.below(100)}",
    date: time.date(Clock.now()).plus_days(1) else never,
  }
}

fn new_meal(steward: TestClient, sources: [Source], edit dice: Rng) -> Model {
  details = details_for_tomorrow(edit dice)
  id = steward.send(Server.meals.add("UTC", :metric, false, details))
  steward.send(Server.ovens.add(id, oven()))
  Model { id, sources, details }
}

fn Model.allows(self, who: Int, action: Action, dish: ModelDish?) -> Bool {
  (is_steward, is_open) = (who == 0, not @is_fixed and not @is_served)
  match action {
    :bring => is_open and @dishes.count(it => it.cook == who) < 12
    :bring_again => is_open and @dishes.count(it => it.cook == who) < 12 and not @has_scones(who)
    :bring_anothers => false
    :rewrite | :withdraw => is_open and dish?.cook == who
    :set_aside | :bring_back => is_steward and is_open and dish is not none
    :move => is_steward and not @is_fixed
    :fix => is_steward and is_open and @dishes.any(it => not it.is_set_aside)
    :delay => @may_delay(who) and not @has_ticked_a_dish_in()
    :reopen => is_steward and not @is_served
    :tick | :untick => @is_fixed and (is_steward or @dishes.any(it => it.cook == who))
    :delete => is_steward and (@is_served or not @is_fixed)
  }
}

// Makes the call, and changes the model only if that's accepted.
fn Model.act(edit self, client: TestClient, who: Int, action: Action, at: Int, edit dice: Rng) {
  fresh =
    recipe("Bun {dice.below(100)}", [(180, 20 + dice.below(20))], pan: Pan { width: 5, depth: 5 })
  (dish_id, seen) = (@dishes.get(at)?.id else 0, @dishes.get(at)?.recipe else fresh)
  step = StepId { meal_id: @id, revision: shown(client, @id).revision, position: dice.below(3) }
  match action {
    :bring => @dishes.push(ModelDish {
      id: client.send(Server.dishes.add(@id, fresh)),
      cook: who,
      recipe: fresh,
    })
    :bring_again | :bring_anothers => {
      source = @sources[if action is :bring_again { who } else { (who + 1 + dice.below(2)) % 3 }]
      id = client.send(Server.offers.bring_again(@id, source, Seen.of(scones())))
      @dishes.push(ModelDish { id, cook: who, recipe: scones() })
    }
    :rewrite => {
      _ = client.send(Server.dishes.update(@id, dish_id, Edit.of(seen, fresh)))
      @dishes[at].recipe = fresh
    }
    :withdraw => {
      client.send(Server.dishes.withdraw(@id, dish_id, Seen.of(seen)))
      _ = @dishes.remove(at)
    }
    :set_aside => {
      client.send(Server.dishes.set_aside(@id, dish_id, Seen.of(seen)))
      @dishes[at].is_set_aside = true
    }
    :bring_back => {
      client.send(Server.dishes.bring_back(@id, dish_id, Seen.of(seen)))
      @dishes[at].is_set_aside = false
    }
    :move => {
      details = details_for_tomorrow(edit dice)
      raw = @dishes.filter(it => @is_served and not it.is_set_aside)
      if @allows(who, :move, none) and not raw.is_empty() {
        expect agree_to_details(client, @id, details)
          == raw.map(it => Text("{it.recipe.name} raw")) + ["ovens off"]
      } else {
        _ = client.send(Server.meals.update(@id, Edit.of(@details, details)))
      }

      (@details, @is_served) = (details, false)
    }
    :fix => {
      client.send(Server.fixing.fix(@id, Seen.of(step.revision)))
      @is_fixed = true
    }
    :delay => {
      later = clock_of(shown(client, @id).serves_at + 1m * (1 + dice.below(9)))
      _ = put_back(client, @id, late_meal(later))
      @details.serves = late_meal(later).time
    }
    :reopen => {
      client.send(Server.fixing.reopen(@id, Seen.of(step.revision)))
      @is_fixed = false
      @ticks.clear()
    }
    :tick => {
      client.send(Server.ticks.set(step, true))
      _ = @ticks.get_or_insert(step.position, who)
    }
    :untick => {
      client.send(Server.ticks.set(step, false))
      _ = @ticks.swap_remove(step.position)
    }
    :delete => {
      client.send(Server.meals.delete(@id, Seen.of(step.revision)))
      expect shown(client, @id) fails e and e.kind is :not_found
      self = new_meal(client, @sources, edit dice)
    }
  }
}

fn Model.check(self, who: Int, seen: MealView) {
  expect seen.details == @details and seen.is_fixed == @is_fixed
  expect seen.stage == if @is_served { :served } else if @is_fixed { :fixed } else { :open }
  expect seen.dishes.map(it => (it.id, it.cook, it.is_mine, it.recipe, it.outcome is :baked(_)))
    == @dishes.map(it => (it.id, names[it.cook], it.cook == who, it.recipe, not it.is_set_aside))
  expect seen.steps.all(it => it.done_by == @ticks.get(it.position).map(i => names[i]))
  expect seen.may_manage == (who == 0) and seen.may_set_up == @allows(who, :move, none)
  expect seen.may_delay == @may_delay(who)
  expect seen.may_tick == @allows(who, :tick, none)
  expect (seen.why_closed is none) == (not @is_fixed and not @is_served)
}

test "the server accepts just what the notes allow, and shows what came of it" with scenarios {
  set_time_limit(2m)
  var dice = random.new(each(0..8))
  play(() => {
    clients = [signed_in("admin"), joined("ann"), joined("bo")]
    other_id = add_meal(clients[0])
    sources =
      clients.map(it => Source { meal_id: other_id, dish_id: bring(it, other_id, scones()) })
    var model = new_meal(clients[0], sources, edit dice)
    for _ in 0..290 {
      // A meal is seldom deleted, so that it has time to fill.
      (who, action) = (dice.below(3), Action.all[dice.below(Action.all.size)])
      if action is :delete and not model.is_served and dice.below(4) > 0 { continue }
      at = dice.below(max(model.dishes.size, 1))
      is_allowed = model.allows(who, action, model.dishes.get(at))
      var is_accepted = true
      model.act(clients[who], who, action, at, edit dice) catch e {
        expect e.kind is :forbidden | :invalid | :not_found
        is_accepted = false
      }

      expect (action, is_accepted) == (action, is_allowed)
      match dice.below(50) {
        0 if not model.is_served => {
          wait(shown(clients[0], model.id).serves_at - Clock.now())
          model.is_served = true
        }
        1 => {
          kill()
          start([])
        }
        else => {}
      }

      onlooker = dice.below(3)
      model.check(onlooker, shown(clients[onlooker], model.id))
    }
  })
}
