// The readings that a staircase crosses can all be true, and any that can are crossed by one.

part of crossings

spec fn crosses(steps: [Spot], extents: [Extent?], at: Int) -> Bool {
  0 <= at < extents.size
    and extents[at] is some(extent)
    and covers(steps, extent.low)
    and not covers(steps, extent.past)
}

// These are all the positions before the end that the staircase crosses.
spec fn are_crossed(extents: [Extent?], steps: [Spot], positions: [Size], end: Int) -> Bool {
  is_ascending(positions)
    and (every at in positions { at < end and crosses(steps, extents, at) })
    and every at: Size {
      if at < end and crosses(steps, extents, at) { positions.has(at) }
    }
}

spec fn crossed_weight(weights: [Weight], extents: [Extent?], steps: [Spot], end: Int) -> Int {
  if end <= 0 or end > weights.size { return 0 }
  weight = if crosses(steps, extents, end - 1) { weights[end - 1] } else { 0 }
  crossed_weight(weights, extents, steps, end - 1) + weight
}

spec fn total_weight(weights: [Weight], positions: [Size]) -> Int {
  positions.sum(at => if at < weights.size { weights[at] } else { 0 })
}

spec fn wanted_in(is_wanted: [Bool], positions: [Size]) -> Int {
  positions.count(at => is_wanted.get(at) == true)
}

spec fn are_weights(readings: [Reading], is_wanted: [Bool], weights: [Weight]) -> Bool {
  weights.size == readings.size and every at, weight in weights {
    weight == readings[at].trust.units * trust_scale + if is_wanted.get(at) == true { 1 } else { 0 }
  }
}

spec fn are_stakes(weights: [Weight], extents: [Extent?], stakes: [Stake]) -> Bool {
  weights.size == extents.size and is_in_order(stakes) and every steps: List<Spot> {
    total_worth(stakes, steps) == crossed_weight(weights, extents, steps, weights.size)
  }
}

// Whatever the weights, the ends that a staircase covers add up to the readings that it crosses.
spec fn are_ends(extents: [Extent?], ends: [End]) -> Bool {
  (every end in ends { end.position < extents.size })
    and (every j in 0..ends.size {
      every i in 0..j { not is_before(ends[j].stake(1), ends[i].stake(1)) }
    })
    and adds_up_to(extents, ends, extents.size)
}

spec fn adds_up_to(extents: [Extent?], ends: [End], count: Int) -> Bool {
  every weights: List<Weight> {
    every steps: List<Spot> {
      if weights.size == extents.size {
        staked(ends, weights, steps) == crossed_weight(weights, extents, steps, count)
      }
    }
  }
}

spec fn staked(ends: [End], weights: [Weight], steps: [Spot]) -> Int {
  ends.sum(end => if end.position < weights.size {
    worth_to(steps, end.stake(weights[end.position]))
  } else {
    0
  })
}

// Of the readings that these stairs reach, a best explanation keeps only those that they cross, and
// it keeps none that's above a loss which they avoid.
spec fn bounds(stairs: Stairs, extents: [Extent?], best: [Size], other: [Size]) -> Bool {
  every at in other {
    extents.get(at) is some(some(extent))
      and (best.has(at) or not covers(stairs.steps, extent.low))
      and every loss in stairs.avoided { not is_below(loss.spot, extent.low) }
  }
}

// The lowest staircase that reaches these readings.
spec fn lows(extents: [Extent?], positions: [Size]) -> [Spot] {
  positions.map(at => if extents.get(at) is some(some(extent)) {
    extent.low
  } else {
    Spot { x: 0, y: 0 }
  })
}

// Some of the crossed readings have no more weight than the total, and all of them have just that.
proof fn weight_adds_up(
  weights: [Weight],
  extents: [Extent?],
  steps: [Spot],
  positions: [Size],
  end: Int,
) {
  require 0 <= end <= weights.size and is_ascending(positions)
  require every at in positions { at < end and crosses(steps, extents, at) }
  claim total_weight(weights, positions) <= crossed_weight(weights, extents, steps, end)
  claim if are_crossed(extents, steps, positions, end) {
    total_weight(weights, positions) == crossed_weight(weights, extents, steps, end)
  }

  decreases end

  if end == 0 { return }
  if positions.last() is some(last) and last == end - 1 {
    weight_adds_up(weights, extents, steps, positions[..positions.size - 1], end - 1)
  } else {
    weight_adds_up(weights, extents, steps, positions, end - 1)
  }
}

// A set's weight is its trust and its bonuses, and those come to less than any trust.
proof fn weight_is_trust_first(
  readings: [Reading],
  is_wanted: [Bool],
  weights: [Weight],
  positions: [Size],
) {
  require are_weights(readings, is_wanted, weights)
  require every at in positions { at < readings.size }
  claim total_weight(weights, positions)
    == total_trust(readings, positions) * trust_scale + wanted_in(is_wanted, positions)

  if positions.size > 0 {
    weight_is_trust_first(readings, is_wanted, weights, positions[..positions.size - 1])
  }
}

proof fn some_stairs_cross(
  rule: Rule,
  readings: [Reading],
  extents: [Extent?],
  positions: List<Size>,
) {
  require are_extents(rule, readings, extents) and is_consistent(rule, readings, positions)
  claim every at in positions { crosses(lows(extents, positions), extents, at) }
}

// The best staircase crosses a best explanation, and no other keeps more wanted readings.
proof fn best_stairs_cross_the_best(
  rule: Rule,
  readings: [Reading],
  extents: [Extent?],
  is_wanted: [Bool],
  weights: [Weight],
  stakes: [Stake],
  stairs: Stairs,
  best: List<Size>,
) {
  require are_extents(rule, readings, extents) and are_weights(readings, is_wanted, weights)
  require are_stakes(weights, extents, stakes) and is_best_for(stakes, stairs)
  require are_crossed(extents, stairs.steps, best, extents.size)
  claim is_best(rule, readings, best)
  claim every other: List<Size> {
    if is_best(rule, readings, other) {
      wanted_in(is_wanted, other) <= wanted_in(is_wanted, best)
        and if wanted_in(is_wanted, best) == 0 {
          covers_all(lows(extents, other), stairs.steps)
            and loses_none(stairs.avoided, lows(extents, other))
        }
    }
  }

  weight_adds_up(weights, extents, stairs.steps, best, weights.size)
  weight_is_trust_first(readings, is_wanted, weights, best)
  prove every other: List<Size> {
    if is_consistent(rule, readings, other) {
      total_trust(readings, other) * trust_scale + wanted_in(is_wanted, other)
          <= total_worth(stakes, lows(extents, other))
        and is_no_better(stakes, stairs, lows(extents, other))
    }
  } by {
    // The other set has a staircase too, which is worth at least its weight.
    some_stairs_cross(rule, readings, extents, other)
    weight_adds_up(weights, extents, lows(extents, other), other, weights.size)
  }
}

// The other's staircase covers all of this one, so none of its readings is below one of these.
proof fn lowest_stairs_keep_lower(
  rule: Rule,
  readings: [Reading],
  extents: [Extent?],
  stairs: Stairs,
  best: [Size],
  other: List<Size>,
) {
  require are_extents(rule, readings, extents) and is_consistent(rule, readings, other)
  require are_crossed(extents, stairs.steps, best, extents.size)
  require covers_all(lows(extents, other), stairs.steps)
  require loses_none(stairs.avoided, lows(extents, other))
  claim is_lower_in_clashes(rule, readings, best, other) and bounds(stairs, extents, best, other)

  some_stairs_cross(rule, readings, extents, other)
}
