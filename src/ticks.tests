import tasks
import test_tabs { css }
import server/scenarios { TestClient, kill, start, wait }
import ./account { joined }
import ./helpers/entries { pie }
import ./helpers/requests { bring, fix_plan, reopen_plan, shown }
import ./helpers/suppers { Supper, busy_supper }
import ./main { play }

with scenarios

fn step_id(client: TestClient, meal_id: Str, position: Int) -> StepId {
  StepId { meal_id, revision: shown(client, meal_id).revision, position }
}

fn tick(client: TestClient, meal_id: Str, position: Int, is_done: Bool = true) {
  client.send(Server.ticks.set(step_id(client, meal_id, position), is_done))
}

fn ticked(client: TestClient, meal_id: Str) -> List<(Int, Text)> {
  shown(client, meal_id).steps.filter_map(it => (it.position, try it.done_by))
}

test "a tick has its first ticker's name, and lasts until it's undone or the plan is reopened" {
  play(() => {
    Supper { id, steward, ann, bo } = busy_supper()
    fix_plan(steward, id)
    for (client, position) in [(ann, 0), (bo, 0), (bo, 1), (steward, 2)] {
      tick(client, id, position)
    }

    tick(ann, id, 1, is_done: false)
    kill()
    start([])
    expect ticked(bo, id) == [(0, "ann"), (2, "Admin")]

    reopen_plan(steward, id)
    fix_plan(steward, id)
    expect ticked(bo, id).is_empty()
  })
}

test "only those who are cooking can tick, and only a fixed plan" {
  play(() => {
    Supper { id, steward, ann, .. } = busy_supper()
    expect tick(ann, id, 0) fails e and e.message.contains("once the plan is fixed")
    fix_plan(steward, id)
    expect tick(joined("cy"), id, 0) fails e and e.kind is :forbidden
    expect tick(ann, id, each(-1, 9)) fails e and e.kind is :invalid

    // The last dishes come out as the meal is served, and are ticked a little later.
    wait(24h * 5 + 9h + 5m)
    tick(ann, id, 8)
    expect ticked(ann, id) == [(8, "ann")]
  })
}

test "a tick from an old timetable doesn't land on a step of the new one" {
  play(() => {
    Supper { id, steward, ann, .. } = busy_supper()
    fix_plan(steward, id)
    stale = step_id(ann, id, 5)
    reopen_plan(steward, id)
    _ = bring(ann, id, pie())
    fix_plan(steward, id)
    expect ann.send(Server.ticks.set(stale, true)) fails e and e.message.contains("has changed")
  })
}

test "ticks that are made at once are all kept" {
  play(() => {
    simulate(only: [], () => {
      Supper { id, steward, ann, bo } = busy_supper()
      fix_plan(steward, id)
      clients = [ann, bo, steward]
      replies = tasks.map_index(3, i => {
        clients[i].post_call(Server.ticks.set(step_id(clients[i], id, i), true)).status()
      })

      expect replies.all(it => it < 300)
      expect ticked(ann, id) == [(0, "ann"), (1, "bo"), (2, "Admin")]
    })
  })
}

test "a tick shows at once, survives a lost reply, and reaches the other screens" with test_tabs {
  play(() => {
    Supper { id, steward, ann, bo } = busy_supper()
    expect ann.open_tab("/meals/{id}/timetable").count(css(".step input")) == 0
    fix_plan(steward, id)
    (tab, other) = (ann.open_tab("/meals/{id}/timetable"), bo.open_tab("/meals/{id}/timetable"))
    tab.click("Only my dishes")
    tab.set_network(:lost_reply(1))
    tab.click("Put Pie in Range at 5:30 PM")
    expect tab.is_checked("Put Pie in Range at 5:30 PM")
    wait(1m)
    expect other.texts(css(".done .what b")) == ["Put Pie in Range"]
    expect other.texts(css(".done-by")) == ["Done by ann"]

    onlooker = joined("cy").open_tab("/meals/{id}/timetable")
    expect onlooker.count(css(".step input")) == 0 and onlooker.is_visible("Done by ann")
  })
}
