import calls { Edit }
import tasks
import test_tabs { css }
import server/scenarios { kill, start, wait }
import ./account { signed_in }
import ./dishes
import ./helpers/entries { oven, pie, supper }
import ./helpers/requests {
  add_supper, baking, bring, fix_plan, reopen_plan, shown, steps_shown, tick,
}
import ./helpers/suppers { Supper, busy_supper }
import ./main { play }
import ./meals
import ./ovens

with scenarios

const is_fixed = "The steward has fixed the plan, so dishes can't be changed."

test "nothing in a fixed plan changes, even after a restart, until it's reopened" {
  play(() => {
    Supper { id, steward, ann, .. } = busy_supper()
    fix_plan(steward, id)
    (seen, planned) = (shown(ann, id), baking(ann, id))
    kill()
    start([])

    cake = seen.dishes[0]
    expect bring(ann, id, pie()) fails e and e.message == is_fixed
    expect ann.send(Server.dishes.update(id, cake.id, Edit.of(cake.recipe, pie()))) fails e
      and e.message == is_fixed
    expect ann.send(Server.dishes.withdraw(id, cake.id, Seen.of(cake.recipe))) fails e
      and e.message == is_fixed

    range = seen.ovens[0]
    for reply in [
      steward.post_call(Server.ovens.add(id, oven(name: "Spare"))),
      steward.post_call(Server.ovens.update(id, range.id, Edit.of(range.oven, oven(racks: 1)))),
      steward.post_call(Server.ovens.remove(id, range.id, Seen.of(range.oven))),
      steward.post_call(Server.meals.update(id, Edit.of(supper(), supper(serves: "19:00")))),
      steward.post_call(Server.meals.delete(id, Seen.of(seen.revision))),
    ] {
      expect reply.status() == 403 and reply.contains("The plan is fixed. Reopen it first.")
    }

    expect baking(ann, id) == planned
    reopen_plan(steward, id)
    _ = bring(ann, id, pie())
  })
}

test "a cook can't fix or reopen a plan, and nor can anyone once it's served" {
  play(() => {
    Supper { id, steward, ann, .. } = busy_supper()
    expect fix_plan(ann, id) fails e and e.kind is :forbidden
    expect fix_plan(steward, add_supper(steward)) fails e and e.message.contains("nothing to fix")
    fix_plan(steward, id)
    expect reopen_plan(ann, id) fails e and e.kind is :forbidden

    wait(24h * 6)
    expect reopen_plan(steward, id) fails e and e.message.contains("been served")
    steward.send(Server.meals.delete(id, Seen.of(shown(steward, id).revision)))
  })
}

test "if a dish is added as the plan is fixed, just one of the two goes through" {
  play(() => {
    simulate(only: [], () => {
      Supper { id, steward, ann, .. } = busy_supper()
      fixing_it = Server.fixing.fix(id, Seen.of(shown(steward, id).revision))
      replies = tasks.map_index(2, i => {
        if i == 0 {
          steward.post_call(fixing_it)
        } else {
          ann.post_call(Server.dishes.add(id, pie()))
        }
      })

      expect replies.count(it => it.status() < 300) == 1
      after = shown(ann, id)
      expect after.dishes.size == if after.stage is :fixed { 4 } else { 5 }
    })
  })
}

test "the steward is told what's left out, and doesn't fix a plan that they haven't seen"
    with test_tabs {
  play(() => {
    Supper { id, steward, ann, .. } = busy_supper()
    tab = steward.open_tab("/meals/{id}")
    tab.click("Fix the plan")
    expect tab.has_text(css("dialog"), "Pizza won't be baked.")
    _ = bring(ann, id, pie())
    wait(15s)
    tab.click("Fix it")
    expect tab.has_text(css("body"), "has changed since") and shown(ann, id).stage is :open

    tab.click("Fix the plan")
    tab.click("Fix it")
    expect tab.is_visible("Plan fixed") and not tab.is_visible("Add a dish")
    tab.click("Reopen the plan")
    tab.click("Reopen it")
    expect tab.is_visible("Open for dishes")
  })
}

test "a cook who is saving as the plan is fixed is told, and loses their buttons" with test_tabs {
  play(() => {
    Supper { id, steward, ann, .. } = busy_supper()
    tab = ann.open_tab("/meals/{id}")
    expect not tab.is_visible("Fix the plan")
    tab.click("Change Cake")
    tab.type("Minutes 1", "55")
    tab.set_network(:late_request(2s))
    tab.click("Save")
    fix_plan(steward, id)
    wait(15s)
    expect tab.has_text(css("form"), is_fixed) and tab.is_disabled("Save")
    expect baking(ann, id)[0] == ("Cake", 160, -100, -50)

    tab.set_network(:ok)
    tab.click("Cancel")
    expect not tab.is_visible("Change Cake") and not tab.is_visible("Add a dish")
  })
}

test "the steward is warned if the plan should already have begun" with test_tabs {
  play(() => {
    Supper { id, .. } = busy_supper()
    wait(24h * 5 + 7h + 30m)
    tab = signed_in("admin").open_tab("/meals/{id}")
    tab.click("Fix the plan")
    expect tab.has_text(
      css("dialog"),
      "Its first step was due at 4:05 PM, which has already passed.",
    )
  })
}

test "a reopening that arrives late doesn't undo a newer plan, or clear its ticks" with test_tabs {
  play(() => {
    Supper { id, steward, ann, .. } = busy_supper()
    fix_plan(steward, id)
    (slow, quick) = (steward.open_tab("/meals/{id}"), signed_in("admin").open_tab("/meals/{id}"))
    slow.click("Reopen the plan")
    slow.set_network(:late_request(10s))
    slow.click("Reopen it")

    quick.click("Reopen the plan")
    quick.click("Reopen it")
    steward.send(Server.ovens.add(id, oven(name: "Spare")))
    fix_plan(steward, id)
    tick(ann, id, steps_shown(ann, id)[0])
    wait(1m)
    expect shown(ann, id).is_fixed and shown(ann, id).steps[0].done_by == "ann"
  })
}
