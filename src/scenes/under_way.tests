// Changes to a meal after its kitchen has opened.
import calls { Edit, Seen }
import server/scenarios
import ../fixing
import ../helpers {
  Supper, baking, bring, busy_feast, busy_supper, fix_plan, recipe, shown, supper, wait_until,
}
import ../main { play }
import ../meals
import ../ovens

with scenarios

test "when an oven breaks at four, the turkey in the other one keeps its time" {
  play(() => {
    Supper { id, steward, .. } = busy_feast()
    fix_plan(steward, id)
    wait_until("16:00:00")
    started = baking(steward, id).filter(it => it.2 < -120)
    expect started.map(it => it.0) == ["Roast turkey"]

    steward.send(Server.fixing.reopen(id))
    broken = shown(steward, id).ovens[1]
    steward.send(Server.ovens.remove(id, broken.id, Seen.of(broken.oven)))
    expect baking(steward, id).filter(it => it.2 < -120) == started
  })
}

test "a dish that would have had to go in already is left out, and a quicker one isn't" {
  play(() => {
    Supper { id, ann, .. } = busy_supper()
    wait_until("17:25:30")
    _ = bring(ann, id, recipe("Gratin", [(200, 35)]))
    _ = bring(ann, id, recipe("Rolls", [(200, 34)]))
    expect baking(ann, id)[3..] == [("Rolls", 200, -34, 0)]
  })
}

test "a meal that's brought forward leaves out what there's no longer time for" {
  play(() => {
    Supper { id, steward, .. } = busy_supper()
    wait_until("15:00:00")
    _ = steward.send(Server.meals.update(id, Edit.of(supper(), supper(serves: "16:00"))))
    expect baking(steward, id) == [("Roast", 200, -40, 0), ("Pie", 200, -30, 0)]
  })
}
