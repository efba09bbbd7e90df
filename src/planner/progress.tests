import /src/helpers/entries { oven }
import ./samples { bake, kitchen_of }

// The oven preheats from -215, is off from -170, preheats again from -115, and is turned at -60.
fn soonest_at(minute: Int, temperature: Int) -> Int {
  plan = Map.of(
    [bake(180, -200, -170), bake(160, -100, -60), bake(200, -30, 0)],
    it => (Int(it.goes_in), it),
  )
  kitchen = kitchen_of([oven()])
  var past = Past { minute }
  past.turns[1] = timetable.dial_steps(kitchen, plan, Past {}, 1).filter(it => it.minute < minute)
  Progress(kitchen, plan, past).soonest(1, temperature)
}

test "a cold oven has to preheat, and one that was switched off first stays off for half an hour" {
  expect [-239, -215, -169, -140, -120].map(it => soonest_at(it, 180))
    == [-224, -200, -125, -125, -105]
}

test "an oven that's on takes a dish as soon as it's hot, or has then changed its heat" {
  expect [-214, -190, -170].map(it => soonest_at(it, 180)) == [-200, -190, -170]
  expect [-114, -60, -59].map(it => soonest_at(it, 160)) == [-100, -60, -40]
  expect [-114, -60, -59].map(it => soonest_at(it, 200)) == [-90, -50, -50]
}
