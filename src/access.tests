import calls { Edit, Seen }
import server/access_test { Customer }
import server/scenarios { TestClient, anonymous }
import server/two_worlds
import ./account { joined, signed_in }
import ./dishes
import ./helpers { add_supper, bring, fix_plan, oven, recipe, shown, supper }
import ./main { play }
import ./meals
import ./ovens
import ./people { invited }
import ./ticks { StepId }

// This fails if a user can see or change what's another's, or use what's only for staff. It finds
// each export by itself. What's listed is meant to be shared.
test "each route keeps users apart" with scenarios {
  set_time_limit(5m)
  access_test.run(play, set_up_users, [
    :shared("/_calls/account/join"),
    :shared("/_calls/reset/*"),
    :shared("/_calls/meals/list"),
    :shared("/_calls/meal_view/of"),
    :shared("/_calls/dishes/add"),
    :shared_input("POST /_calls/ticks/set", "position"),  // Every timetable counts from 0.
  ])
}

// The test above lets a `:shared` route send anything. This one plays a scene twice, changing only
// a secret, and fails if any route then sends an outsider something different.
test "only a steward can tell what a member's email address is" with scenarios {
  set_time_limit(5m)
  two_worlds.run(play, worlds => {
    (admin, (bo, _)) = (signed_in("admin"), invited("bo"))
    _ = worlds.secretly_either(
      owner: admin,
      outsiders: [bo, anonymous()],
      () => admin.post_call(Server.people.invite("Ann", "ann@example.com", :cook)),
      () => admin.post_call(Server.people.invite("Ann", "amy@example.com", :cook)),
    )

    // The test can't make up these calls, so it copies them.
    meal_id = add_supper(admin)
    for outsider in [bo, anonymous()] { try_to_set_up(outsider, meal_id) }
  })
}

fn try_to_set_up(outsider: TestClient, meal_id: Str) {
  _ = outsider.post_call(Server.meals.add("UTC", :metric, false, supper()))
  _ = outsider.post_call(Server.meals.update(meal_id, Edit.of(supper(), supper(serves: "19:00"))))
  _ = outsider.post_call(Server.ovens.add(meal_id, oven(name: "Spare")))
  _ = outsider.post_call(Server.ovens.update(meal_id, 1, Edit.of(oven(), oven(racks: 3))))
}

// List what a lower role may use after `except`, so that a route that's added later is refused too.
const only_for_admins = """
  /_calls/people/* except /_calls/people/list /_calls/people/invite /_calls/people/withdraw
  /_calls/people/set_disabled
  """

// This is called for each of two users, on one server. If the test can't make an export work, it
// prints a line to add here, and a release waits for that.
fn set_up_users(name: Str) -> Customer {
  (user, signed_out, admin) = (joined(name), joined("old-{name}"), signed_in("admin"))
  expect signed_out.post("/_calls/sign_out", "").status() == 204
  ((clerk, _), (leaver, leaver_id)) =
    (invited("clerk-{name}", :steward), invited("left-{name}", :steward))
  cook_for(user, add_supper(admin), name)
  run_a_meal(user, admin, name)
  Customer {
    people: [user],
    staff: [copy admin, copy clerk],  // They may see every user's data.
    staff_only: [
      "/_calls/people/*", "/_calls/meals/add", "/_calls/meals/update", "/_calls/meals/delete",
      "/_calls/ovens/*", "/_calls/fixing/*", "/_calls/dishes/set_aside",
      "/_calls/dishes/bring_back",
    ],
    refused: [(signed_out, "/_calls/account/my_name"), (clerk, only_for_admins)],
    leavers: [(leaver, admin.new_call(Server.people.set_disabled(leaver_id, true)))],
  }
}

// The test can't make up a call that names a dish, so it copies these.
fn cook_for(user: TestClient, meal_id: Str, name: Str) {
  (pie, tart) = (recipe("Pie of {name}", [(180, 40)]), recipe("Tart of {name}", [(180, 30)]))
  _ = user.send(Server.dishes.update(meal_id, bring(user, meal_id, pie), Edit.of(pie, tart)))
  user.send(Server.dishes.withdraw(meal_id, bring(user, meal_id, pie), Seen.of(pie)))
}

// Nor can it make up a call that has to agree with what the caller saw.
fn run_a_meal(user: TestClient, admin: TestClient, name: Str) {
  (meal_id, buns) = (add_supper(admin), recipe("Buns of {name}", [(200, 15)]))
  admin.send(Server.dishes.set_aside(meal_id, bring(user, meal_id, buns), Seen.of(buns)))
  _ = bring(user, meal_id, recipe("Bread of {name}", [(220, 30)]))
  fix_plan(admin, meal_id)
  step = StepId { meal_id, revision: shown(user, meal_id).revision, position: 0 }
  user.send(Server.ticks.set(step, true))
}
