// Finding a place for a pan among the others in an oven.
import /share/dish { Pan }
import /share/kitchen { Oven }
import /share/plan { Spot }
import ./soundness

part proofs/racks

// `others` are the pans that will be in the oven at any time while this one is. The pan is tried
// both ways round, and `wide_first` says which way to begin with.
pub fn free_spot(oven: Oven, pan: Pan, others: [Spot], wide_first: Bool) -> Spot? {
  claim match result {
    some(spot) => is_free(oven, pan, others, spot)
    none => every spot: Spot { not is_free(oven, pan, others, spot) }
  }

  // A pan that isn't tall always finds a place in an empty oven, if it's small enough.
  claim if others.is_empty() and not pan.is_tall { (result is not none) == holds(oven, pan) }

  corner_spot(oven, pan, others, wide_first) else any_spot(oven, pan, others)
}

// A corner leaves the most room for other pans.
pub fn corner_spot(oven: Oven, pan: Pan, others: [Spot], wide_first: Bool) -> Spot? {
  claim if result is some(spot) { is_free(oven, pan, others, spot) }

  (short, long) = (min(pan.width, pan.depth), max(pan.width, pan.depth))
  (width, depth) = if wide_first { (long, short) } else { (short, long) }
  for rack in racks_to_try(oven, pan) {
    spot = Spot { rack, left: 0, back: 0, width, depth, is_tall: pan.is_tall }
    if not is_usable(oven, spot, others) { continue }
    if slide(oven, spot, others) is some(found) { return found }
    if slide(oven, Spot { ..spot, width: depth, depth: width }, others) is some(found) {
      return found
    }
  }

  none
}

fn any_spot(oven: Oven, pan: Pan, others: [Spot]) -> Spot? {
  Pan { width, depth, is_tall } = pan
  for rack in 1..oven.racks + 1 {
    invariant every it: Spot { not (it.rack < rack and is_free(oven, pan, others, it)) }

    spot = Spot { rack, left: 0, back: 0, width, depth, is_tall }
    if not is_usable(oven, spot, others) { continue }
    neighbors = others.filter(other => other.rack == rack)
    if leftmost_gap(oven, spot, neighbors) is some(found) { return found }
    if leftmost_gap(oven, Spot { ..spot, width: depth, depth: width }, neighbors) is some(found) {
      return found
    }
  }

  none
}

pub spec fn is_free(oven: Oven, pan: Pan, others: [Spot], spot: Spot) -> Bool {
  soundness.is_shape_of(pan, spot)
    and soundness.is_on_rack(oven, spot)
    and others.all(other => soundness.are_clear(spot, other))
}

pub spec fn holds(oven: Oven, pan: Pan) -> Bool {
  (pan.width <= oven.width and pan.depth <= oven.depth)
    or (pan.depth <= oven.width and pan.width <= oven.depth)
}

// The middle of an oven bakes most evenly, but a tall dish is least in the way at the bottom.
pub fn distance_from_best(oven: Oven, pan: Pan, rack: Int) -> Int {
  best = if pan.is_tall { oven.racks } else { oven.racks / 2 + 1 }
  (rack - best).abs()
}

fn racks_to_try(oven: Oven, pan: Pan) -> List<Int> {
  List.filled_by(oven.racks, i => i + 1).sorted_by(rack => distance_from_best(oven, pan, rack))
}

// A tall dish has the rack above it taken out.
fn is_usable(oven: Oven, spot: Spot, others: [Spot]) -> Bool {
  is_taken_out = others.any(other => other.is_tall and other.rack == spot.rack + 1)
  has_headroom =
    not spot.is_tall or (spot.rack > 1 and not others.any(other => other.rack == spot.rack - 1))
  1 <= spot.rack <= oven.racks and has_headroom and not is_taken_out
}

// Moves a pan about its rack, to the first corner where it touches nothing.
fn slide(oven: Oven, start: Spot, others: [Spot]) -> Spot? {
  neighbors = others.filter(other => other.rack == start.rack)
  for (left, back) in corners(neighbors) {
    if left > oven.width - start.width or back > oven.depth - start.depth { continue }
    spot = Spot { ..start, left, back }
    if not neighbors.any(other => overlap(spot, other)) { return spot }
  }

  none
}

// A pan goes in the back left corner, or else up against one that's there.
fn corners(neighbors: [Spot]) -> List<(Int, Int)> {
  var found: List<(Int, Int)> = [(0, 0)]
  for other in neighbors {
    (right, front) = (other.left + other.width, other.back + other.depth)
    found.extend([(other.left, front), (0, front), (right, other.back), (right, 0)])
  }

  found.sort()
  found
}

// A pan that fits anywhere can be pushed left until it's up against the side or another pan, so
// those are the places to try.
fn leftmost_gap(oven: Oven, start: Spot, neighbors: [Spot]) -> Spot? {
  claim match result {
    some(spot) => is_gap_for(oven, start, neighbors, spot)
    none => every spot: Spot { not is_gap_for(oven, start, neighbors, spot) }
  }

  lefts = ([0] + neighbors.map(other => other.left + other.width)).sorted()
  for left in lefts {
    if slide_forward(oven, start, neighbors, left) is some(spot) { return spot }
  }

  prove every spot: Spot { not is_gap_for(oven, start, neighbors, spot) } by {
    pushed_left(oven, start, neighbors, lefts, spot)
  }

  none
}

// Moves a pan toward the door, past each one that's in its way.
fn slide_forward(oven: Oven, start: Spot, neighbors: [Spot], left: Int) -> Spot? {
  require left >= 0
  claim match result {
    some(spot) => is_gap_for(oven, start, neighbors, spot)
    none => is_full_at(oven, start, neighbors, left)
  }

  if left > oven.width - start.width { return none }
  var back = 0
  while back <= oven.depth - start.depth {
    // Each place that it jumps over touches the pan that it jumped.
    invariant back >= 0 and every passed in 0..back { is_taken(start, neighbors, left, passed) }

    spot = Spot { ..start, left, back }
    in_the_way = neighbors.first_where(other => overlap(spot, other)) else return spot
    back = in_the_way.back + in_the_way.depth
  }

  none
}

fn overlap(one: Spot, other: Spot) -> Bool {
  one.left < other.left + other.width
    and other.left < one.left + one.width
    and one.back < other.back + other.depth
    and other.back < one.back + one.depth
}
