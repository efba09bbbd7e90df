import /share/plan { Bake, Plan }
import /share/timetable { Chore }
import /src/helpers/entries { oven }
import ./samples { bake, kitchen_of }

fn listed(bakes: [Bake]) -> List<(Int, Chore)> {
  var plan = Plan()
  for i, it in bakes { plan[i + 1] = it }
  timetable.steps(kitchen_of([oven(), oven(name: "Unused")]), plan).map(it => (it.minute, it.chore))
}

test "an empty plan has no steps" { expect listed([]).is_empty() }

test "the dial is turned when the last dish at the old heat comes out" {
  expect listed([bake(220, -15, 0), bake(180, -90, -30), bake(180, -70, -50, rack: 2)]) == [
    (-105, :preheat(180)),
    (-90, :put_in(2)),
    (-70, :put_in(3)),
    (-50, :take_out(3)),
    (-30, :take_out(2)),
    (-30, :turn_to(220)),
    (-15, :put_in(1)),
    (0, :take_out(1)),
    (0, :switch_off),
  ]
}

test "a dish comes out before the next takes its place" {
  expect listed([bake(180, -20, 0), bake(180, -40, -20)])[2..4]
    == [(-20, :take_out(2)), (-20, :put_in(1))]
}

test "an oven is switched off between dishes only if it can stay off for half an hour" {
  expect listed([bake(180, -100, -64), bake(180, -20, 0)]).size == 6
  expect listed([bake(180, -100, -65), bake(180, -20, 0)])[3..5]
    == [(-65, :switch_off), (-35, :preheat(180))]
}
