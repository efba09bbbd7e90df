import /src/helpers { oven }
import ./samples { bake, kitchen_of }

// The oven preheats from -215, is off from -170, preheats again from -115, and is turned at -60.
fn soonest_at(minute: Int) -> Int {
  plan = Map.of(
    [bake(180, -200, -170), bake(160, -100, -60), bake(200, -30, 0)],
    it => (Int(it.goes_in), it),
  )
  Progress(kitchen_of([oven()]), plan, minute).soonest(1)
}

test "a cold oven has to preheat, and one that was switched off first stays off for half an hour" {
  expect [-239, -215, -169, -140, -120].map(soonest_at) == [-224, -200, -125, -125, -105]
}

test "an oven that's on takes a dish at once, or along with the one that it's being heated for" {
  expect [-214, -190, -170, -114, -60, -59].map(soonest_at) == [-200, -190, -170, -100, -60, -30]
}
