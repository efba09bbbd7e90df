import /src/helpers/entries { oven }

// Returns the rack, left and back of each pan that finds a place in a 60 × 40 oven.
fn load(racks: Int, pans: [Pan]) -> List<(Int, Int, Int)> {
  var spots = List<Spot>()
  for pan in pans {
    if free_spot(oven(racks: racks), pan, spots, false) is some(spot) { spots.push(spot) }
  }

  spots.map(spot => (spot.rack, spot.left, spot.back))
}

const half = Pan { width: 30, depth: 40 }

test "pans fill the middle rack first, and no more go in than there's room for" {
  expect load(3, [half; 7]) == [(2, 0, 0), (2, 30, 0), (1, 0, 0), (1, 30, 0), (3, 0, 0), (3, 30, 0)]
}

test "small pans go in front of one another" {
  expect load(1, [Pan { width: 20, depth: 20 }; 7])
    == [(1, 0, 0), (1, 0, 20), (1, 20, 0), (1, 20, 20), (1, 40, 0), (1, 40, 20)]
}

test "a pan is turned if it only fits that way, and area alone isn't enough" {
  expect load(1, [Pan { width: 40, depth: 60 }]) == [(1, 0, 0)]
  expect load(1, [Pan { width: 41, depth: 41 }]).is_empty()
  expect load(1, [Pan { width: 31, depth: 31 }; 2]).size == 1
}

test "a tall dish takes away the rack above it" {
  tall = Pan { ..half, is_tall: true }
  expect load(1, [tall]).is_empty()
  expect load(2, [tall, half, half]) == [(2, 0, 0), (2, 30, 0)]
  expect load(2, [half, half, half, tall]).size == 3
  expect load(3, [tall, tall, half]) == [(3, 0, 0), (3, 30, 0), (1, 0, 0)]
}

test "a pan goes to the right of one pan and in front of another" {
  narrow = Spot { rack: 1, left: 0, back: 0, width: 15, depth: 40, is_tall: false }
  square = Spot { ..narrow, left: 30, width: 30, depth: 30 }
  found = free_spot(oven(racks: 1), Pan { width: 45, depth: 10 }, [narrow, square], false)
  expect found == Spot { ..narrow, left: 15, back: 30, width: 45, depth: 10 }
}
