// Why `leftmost_gap` misses no gap.
part of racks

// Whether the pan could slide from `start` to there.
spec fn is_gap_for(oven: Oven, start: Spot, neighbors: [Spot], spot: Spot) -> Bool {
  (spot.rack, spot.is_tall) == (start.rack, start.is_tall)
    and (spot.width, spot.depth) == (start.width, start.depth)
    and spot.left + spot.width <= oven.width
    and spot.back + spot.depth <= oven.depth
    and not neighbors.any(it => overlap(spot, it))
}

// Whether a pan of this shape would touch another, if it lay there.
spec fn is_taken(shape: Spot, neighbors: [Spot], left: Int, back: Int) -> Bool {
  neighbors.any(it => {
    it.left - shape.width < left < it.left + it.width
      and it.back - shape.depth < back < it.back + it.depth
  })
}

spec fn is_full_at(oven: Oven, shape: Spot, neighbors: [Spot], left: Int) -> Bool {
  left > oven.width - shape.width
    or every back in 0..=oven.depth - shape.depth { is_taken(shape, neighbors, left, back) }
}

proof fn pushed_left(oven: Oven, start: Spot, neighbors: [Spot], lefts: [Int], spot: Spot) {
  require lefts.has(0) and every it in neighbors { lefts.has(it.left + it.width) }
  require every left in lefts { is_full_at(oven, start, neighbors, left) }
  claim not is_gap_for(oven, start, neighbors, spot)

  if is_gap_for(oven, start, neighbors, spot)
      and lefts.filter(it => it <= spot.left).max() is some(left) {
    prove is_taken(start, neighbors, left, spot.back)
  }
}
