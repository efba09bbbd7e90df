import calls { Edit, Seen }
import server/access_test { Customer }
import server/scenarios { Reply, TestClient, anonymous, checkpoint }
import server/two_worlds
import ./account { joined, mailed_code, signed_in }
import ./delays { Effect }
import ./dishes
import ./fixing
import ./helpers/entries { oven, pie, recipe, supper }
import ./helpers/requests {
  add_supper, bring, dish_named, first_oven, fix_plan, late_meal, put_back, shown,
}
import ./helpers/seasons { first_offer, take_up }
import ./main { play }
import ./meal_view { MealView }
import ./meals
import ./offers { Source }
import ./ovens
import ./people { invited }
import ./reset
import ./ticks { StepId }

// This fails if a user can see or change what's another's, or use what's only for staff. It finds
// each export by itself. What's listed is meant to be shared.
test "each route keeps users apart" with scenarios {
  set_time_limit(5m)
  access_test.run(play, set_up_users, [
    :shared("/_calls/account/join"),
    :shared("/_calls/reset/*"),
    :shared("/_calls/meals/list"),
    :shared("/_calls/meal_view/of"),
    :shared("/_calls/fixing/placed_by_reopening"),
    :shared("/_calls/dishes/add"),
    :shared_input("POST /_calls/offers/bring_again", "to_meal_id"),  // Anyone cooks for any meal.
    :shared_input("POST /_calls/ticks/set", "position"),  // Every timetable counts from 0.
  ])
}

// The test above lets a `:shared` route send anything. This one plays a scene twice, changing only
// a secret, and fails if any route then sends an outsider something different.
test "only a steward can tell what a member's email address is" with scenarios {
  set_time_limit(5m)
  two_worlds.run(play, worlds => {
    (admin, (bo, _)) = (signed_in("admin"), invited("bo"))
    _ = worlds.secretly_either(
      owner: admin,
      outsiders: [bo, anonymous()],
      () => admin.post_call(Server.people.invite("Ann", "ann@example.com", :cook)),
      () => admin.post_call(Server.people.invite("Ann", "amy@example.com", :cook)),
    )

    // The test can't make up these calls, so it copies them.
    meal_id = add_supper(admin)
    meal = shown(admin, meal_id)
    for outsider in [bo, anonymous()] { try_to_set_up(outsider, meal) }
  })
}

// A cook's name is beside their dishes and their ticks, so that's where their address could slip
// in.
// Signing in is left to the test above, since here the outsiders would copy Ann's own password.
test "a meal doesn't give away its cooks' email addresses" with scenarios {
  set_time_limit(5m)
  two_worlds.run(
    play,
    worlds => {
      (admin, (bo, _)) = (signed_in("admin"), invited("bo"))
      (open_id, fixed_id) = (add_supper(admin), add_supper(admin))
      _ = bring(bo, fixed_id, pie())
      _ = worlds.secretly_either(
        owner: admin,
        outsiders: [bo, anonymous()],
        () => cook_as_ann(admin, "ann", open_id, fixed_id),
        () => cook_as_ann(admin, "amy", open_id, fixed_id),
      )

      dish_id = dish_named(admin, open_id, "Pie").id
      _ = bo.post_call(Server.dishes.update(open_id, dish_id, Edit.of(pie(), pie())))
      _ = bo.post_call(Server.dishes.withdraw(open_id, dish_id, Seen.of(pie())))
      anns = Source { meal_id: open_id, dish_id }
      _ = bo.post_call(Server.offers.bring_again(open_id, anns, Seen.of(pie())))
      _ = bo.post_call(Server.ticks.set(first_step(bo, fixed_id), true))
      meal = shown(admin, open_id)
      for outsider in [bo, anonymous()] { try_to_set_up(outsider, meal) }
    },
    except: ["POST /_calls/account/sign_in"],
  )
}

fn cook_as_ann(admin: TestClient, mailbox: Str, open_id: Str, fixed_id: Str) -> Reply {
  since = checkpoint()
  admin.send(Server.people.invite("Ann", "{mailbox}@example.com", :cook))
  anonymous().send(Server.reset.set_password(mailed_code(mailbox, since), "a-password"))
  ann = signed_in(mailbox)
  _ = bring(ann, open_id, pie())
  _ = bring(ann, fixed_id, pie())
  fix_plan(admin, fixed_id)
  ann.post_call(Server.ticks.set(first_step(ann, fixed_id), true))
}

fn first_step(client: TestClient, meal_id: Str) -> StepId {
  StepId { meal_id, revision: shown(client, meal_id).revision, position: 0 }
}

fn try_to_set_up(outsider: TestClient, meal: MealView) {
  (meal_id, oven_id) = (meal.id, meal.ovens[0].id)
  _ = outsider.post_call(Server.meals.add("UTC", :metric, false, supper()))
  _ = outsider.post_call(Server.meals.update(meal_id, Edit.of(supper(), supper(serves: "19:00"))))
  _ = outsider.post_call(Server.ovens.add(meal_id, oven(name: "Spare")))
  _ = outsider.post_call(Server.ovens.update(meal_id, oven_id, Edit.of(oven(), oven(racks: 3))))
  _ = outsider.post_call(Server.fixing.fix(meal_id, Seen.of(meal.revision)))
  seen = Seen.of(Effect { serves_at: Moment.epoch(), moved: [], over: [] })
  _ = outsider.post_call(Server.delays.agree(meal_id, late_meal("18:10"), seen))
}

// List what a lower role may use after `except`, so that a route that's added later is refused too.
const only_for_admins = """
  /_calls/people/* except /_calls/people/list /_calls/people/invite /_calls/people/withdraw
  /_calls/people/set_disabled
  """

const only_for_members =
  "/_calls/* except /_calls/account/join /_calls/account/sign_in /_calls/reset/* /_calls/sign_out"

// This is called for each of two users, on one server. If the test can't make an export work, it
// prints a line to add here, and a release waits for that.
fn set_up_users(name: Str) -> Customer {
  (user, signed_out, admin) = (joined(name), joined("old-{name}"), signed_in("admin"))
  expect signed_out.post("/_calls/sign_out", "").status() == 204
  ((clerk, _), (leaver, leaver_id)) =
    (invited("clerk-{name}", :steward), invited("left-{name}", :steward))
  cook_for(user, add_supper(admin), name)
  next_id = add_supper(admin)
  _ = take_up(user, next_id, first_offer(user, next_id))
  run_a_meal(user, admin, name)
  Customer {
    people: [user],
    staff: [copy admin, copy clerk],  // They may see every user's data.
    staff_only: [
      "/_calls/people/*", "/_calls/meals/add", "/_calls/meals/update", "/_calls/meals/delete",
      "/_calls/meals/setback",
      "/_calls/ovens/*", "/_calls/fixing/fix", "/_calls/fixing/reopen", "/_calls/delays/*",
      "/_calls/dishes/set_aside",
      "/_calls/dishes/bring_back",
    ],
    refused: [
      (signed_out, only_for_members),
      (anonymous(), only_for_members),
      (clerk, only_for_admins),
    ],
    leavers: [(leaver, admin.new_call(Server.people.set_disabled(leaver_id, true)))],
  }
}

// The test can't make up a call that names a dish, so it copies these.
fn cook_for(user: TestClient, meal_id: Str, name: Str) {
  (flan, tart) = (recipe("Flan of {name}", [(180, 40)]), recipe("Tart of {name}", [(180, 30)]))
  _ = user.send(Server.dishes.update(meal_id, bring(user, meal_id, flan), Edit.of(flan, tart)))
  user.send(Server.dishes.withdraw(meal_id, bring(user, meal_id, flan), Seen.of(flan)))
}

// Nor can it make up a call that has to agree with what the caller saw.
fn run_a_meal(user: TestClient, admin: TestClient, name: Str) {
  (meal_id, buns) = (add_supper(admin), recipe("Buns of {name}", [(200, 15)]))
  admin.send(Server.dishes.set_aside(meal_id, bring(user, meal_id, buns), Seen.of(buns)))
  bread = recipe("Bread of {name}", [(220, 30)])
  admin.send(Server.dishes.bring_back(meal_id, bring(user, meal_id, bread), Seen.of(bread)))
  oven_id = first_oven(admin, meal_id).id
  _ = admin.send(Server.ovens.update(meal_id, oven_id, Edit.of(oven(), oven(racks: 3))))
  fix_plan(admin, meal_id)
  _ = put_back(admin, meal_id, late_meal("18:10"))
  user.send(Server.ticks.set(first_step(user, meal_id), true))
}
