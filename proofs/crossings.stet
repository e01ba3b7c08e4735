// The readings that a staircase crosses can all be true, and any that can are crossed by one.

part of crossings

spec fn crosses(steps: [Spot], extents: [Extent?], at: Int) -> Bool {
  0 <= at < extents.size
    and extents[at] is some(extent)
    and covers(steps, extent.low)
    and not covers(steps, extent.past)
}

// These are all the positions before the end that the staircase crosses.
spec fn are_crossed(extents: [Extent?], steps: [Spot], positions: [Size], end: Int) -> Bool {
  is_ascending(positions)
    and (every at in positions { at < end and crosses(steps, extents, at) })
    and every at: Size {
      if at < end and crosses(steps, extents, at) { positions.has(at) }
    }
}

spec fn crossed_trust(readings: [Reading], extents: [Extent?], steps: [Spot], end: Int) -> Int {
  if end <= 0 or end > readings.size { return 0 }
  trust = if crosses(steps, extents, end - 1) { readings[end - 1].trust.units } else { 0 }
  crossed_trust(readings, extents, steps, end - 1) + trust
}

spec fn are_stakes(readings: [Reading], extents: [Extent?], stakes: [Stake]) -> Bool {
  is_in_order(stakes) and every steps: List<Spot> {
    total_worth(stakes, steps) == crossed_trust(readings, extents, steps, readings.size)
  }
}

spec fn are_ends(extents: [Extent?], ends: [End]) -> Bool {
  every end in ends { end.position < extents.size }
}

// The lowest staircase that reaches these readings.
spec fn lows(extents: [Extent?], positions: [Size]) -> [Spot] {
  positions.map(at => if extents.get(at) is some(some(extent)) {
    extent.low
  } else {
    Spot { x: 0, y: 0 }
  })
}

// Some of the crossed readings have no more trust than the total, and all of them have just that.
proof fn trust_adds_up(
  readings: [Reading],
  extents: [Extent?],
  steps: [Spot],
  positions: [Size],
  end: Int,
) {
  require 0 <= end <= readings.size and is_ascending(positions)
  require every at in positions { at < end and crosses(steps, extents, at) }
  claim total_trust(readings, positions) <= crossed_trust(readings, extents, steps, end)
  claim if are_crossed(extents, steps, positions, end) {
    total_trust(readings, positions) == crossed_trust(readings, extents, steps, end)
  }

  decreases end

  if end == 0 { return }
  if positions.last() is some(last) and last == end - 1 {
    trust_adds_up(readings, extents, steps, positions[..positions.size - 1], end - 1)
  } else {
    trust_adds_up(readings, extents, steps, positions, end - 1)
  }
}

proof fn crossed_can_be_true(
  rule: Rule,
  readings: [Reading],
  extents: [Extent?],
  stakes: [Stake],
  steps: List<Spot>,
  positions: [Size],
) {
  require are_extents(rule, readings, extents) and are_stakes(readings, extents, stakes)
  require are_crossed(extents, steps, positions, extents.size)
  claim is_consistent(rule, readings, positions)
  claim total_trust(readings, positions) == total_worth(stakes, steps)

  trust_adds_up(readings, extents, steps, positions, readings.size)
}

proof fn some_stairs_cross(
  rule: Rule,
  readings: [Reading],
  extents: [Extent?],
  stakes: [Stake],
  positions: List<Size>,
) {
  require are_extents(rule, readings, extents) and are_stakes(readings, extents, stakes)
  require is_consistent(rule, readings, positions)
  claim every at in positions { crosses(lows(extents, positions), extents, at) }
  claim total_trust(readings, positions) <= total_worth(stakes, lows(extents, positions))

  spec steps = lows(extents, positions)
  trust_adds_up(readings, extents, steps, positions, readings.size)
}

proof fn lowest_stairs_cross_the_best(
  rule: Rule,
  readings: [Reading],
  extents: [Extent?],
  stakes: [Stake],
  stairs: Stairs,
  best: [Size],
) {
  require are_extents(rule, readings, extents) and are_stakes(readings, extents, stakes)
  require is_best_for(stakes, stairs) and are_crossed(extents, stairs.steps, best, extents.size)
  claim is_best(rule, readings, best) and keeps_lower(rule, readings, best)
  claim total_trust(readings, best) == total_worth(stakes, stairs.steps)

  crossed_can_be_true(rule, readings, extents, stakes, stairs.steps, best)
  prove every other: List<Size> {
    if is_consistent(rule, readings, other) {
      total_trust(readings, other) <= total_trust(readings, best)
    }
  } by {
    some_stairs_cross(rule, readings, extents, stakes, other)
  }

  prove every other: List<Size> {
    if is_best(rule, readings, other) { is_lower_in_clashes(rule, readings, best, other) }
  } by {
    // The other set has a staircase too, which is worth as much.
    some_stairs_cross(rule, readings, extents, stakes, other)

    // The other's staircase covers all of this one, so none of its readings is below one of these.
    prove is_no_better(stakes, stairs, lows(extents, other))
  }
}
