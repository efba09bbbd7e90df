import tasks
import test_tabs { css }
import server/scenarios { TestClient, kill, start, wait }
import ./account { joined }
import ./helpers/entries { pie }
import ./helpers/requests { bring, fix_plan, reopen_plan, step_id, tick, ticked_steps }
import ./helpers/suppers { Supper, busy_supper }
import ./main { play }

with scenarios

// The first three of a `busy_supper`'s nine steps.
const first_steps: List<Text> = ["16:05 preheat 160", "16:20 in Cake", "17:10 out Cake"]

test "a tick has its first ticker's name, and lasts until it's undone or the plan is reopened" {
  play(() => {
    Supper { id, steward, ann, bo } = busy_supper()
    fix_plan(steward, id)
    for (client, position) in [(ann, 0), (bo, 0), (bo, 1), (steward, 2)] {
      tick(client, id, first_steps[position])
    }

    tick(ann, id, first_steps[1], is_done: false)
    kill()
    start([])
    expect ticked_steps(bo, id) == ["16:05 preheat 160 by ann", "17:10 out Cake by Admin"]

    reopen_plan(steward, id)
    fix_plan(steward, id)
    expect ticked_steps(bo, id).is_empty()
  })
}

test "only those who are cooking can tick, and only a fixed plan" {
  play(() => {
    Supper { id, steward, ann, .. } = busy_supper()
    expect tick(ann, id, first_steps[0]) fails e and e.message.contains("once the plan is fixed")
    fix_plan(steward, id)
    expect tick(joined("cy"), id, first_steps[0]) fails e and e.kind is :forbidden
    unlisted = StepId { ..step_id(ann, id, first_steps[0]), position: each(-1, 9) }
    expect ann.send(Server.ticks.set(unlisted, true)) fails e and e.kind is :invalid

    // The last dishes come out as the meal is served, and are ticked a little later.
    wait(24h * 5 + 9h + 5m)
    tick(ann, id, "18:00 off")
    expect ticked_steps(ann, id) == ["18:00 off by ann"]
  })
}

test "a tick from an old timetable doesn't land on a step of the new one" {
  play(() => {
    Supper { id, steward, ann, .. } = busy_supper()
    fix_plan(steward, id)
    stale = step_id(ann, id, "17:30 in Pie")
    reopen_plan(steward, id)
    _ = bring(ann, id, pie())
    fix_plan(steward, id)
    expect ann.send(Server.ticks.set(stale, true)) fails e and e.message.contains("has changed")
  })
}

test "ticks that are made at once are all kept" {
  play(() => {
    simulate(only: [], () => {
      Supper { id, steward, ann, bo } = busy_supper()
      fix_plan(steward, id)
      clients = [ann, bo, steward]
      replies = tasks.map_index(3, i => {
        step = step_id(clients[i], id, first_steps[i])
        clients[i].post_call(Server.ticks.set(step, true)).status()
      })

      expect replies.all(it => it < 300)
      expect ticked_steps(ann, id)
        == ["16:05 preheat 160 by ann", "16:20 in Cake by bo", "17:10 out Cake by Admin"]
    })
  })
}

test "a tick shows at once, survives a lost reply, and reaches the other screens" with test_tabs {
  play(() => {
    Supper { id, steward, ann, bo } = busy_supper()
    expect ann.open_tab("/meals/{id}/timetable").count(css(".step input")) == 0
    fix_plan(steward, id)
    (tab, other) = (ann.open_tab("/meals/{id}/timetable"), bo.open_tab("/meals/{id}/timetable"))
    tab.click("Only my dishes")
    tab.set_network(:lost_reply(1))
    tab.click("Put Pie in Range at 5:30 PM")
    expect tab.is_checked("Put Pie in Range at 5:30 PM")
    wait(1m)
    expect other.texts(css(".done .what b")) == ["Put Pie in Range"]
    expect other.texts(css(".done-by")) == ["Done by ann"]

    onlooker = joined("cy").open_tab("/meals/{id}/timetable")
    expect onlooker.count(css(".step input")) == 0 and onlooker.is_visible("Done by ann")
  })
}
