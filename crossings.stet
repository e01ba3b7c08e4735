// Finds the best explanations of readings that have margins.
//
// A true history is the edge of a staircase, and it passes within a reading's margin if it crosses
// that reading's extent: it covers the low end, and not the spot past the high end. So each reading
// stakes its trust as a gain on the first and a loss on the second, and a staircase is worth the
// trust of the readings that it crosses.

part proofs/crossings

import ./placement { Extent, are_extents, extents_of }
import ./rules {
  Reading, Rule, is_ascending, is_best, is_consistent, is_lower_in_clashes, keeps_lower,
  total_trust,
}
import ./search/stairs {
  Spot, Stairs, Stake, best_stairs, covers, is_before, is_below, is_best_for, is_covered,
  is_descending, is_in_order, is_no_better, total_worth, worth_to,
}

pub type Crossings {
  pub readonly rule: Rule,
  pub readonly readings: [Reading],
  pub readonly best: List<Size>,
  extents: List<Extent?>,
  stakes: List<Stake>,
  stairs: Stairs,
}
  claim is_best(@rule, @readings, @best) and keeps_lower(@rule, @readings, @best)
  claim are_extents(@rule, @readings, @extents) and are_stakes(@readings, @extents, @stakes)
  claim is_best_for(@stakes, @stairs)
  claim total_worth(@stakes, @stairs.steps) == total_trust(@readings, @best)

pub fn Crossings.new(rule: Rule, readings: [Reading]) -> Crossings {
  proved require every reading in readings { rule.accepts(reading.value) }
  claim result.rule == rule and result.readings == readings

  extents = extents_of(rule, readings)
  stakes = stakes_of(readings, extents)
  stairs = best_stairs(stakes)
  best = crossed_by(stairs.steps, extents)
  proof lowest_stairs_cross_the_best(rule, readings, extents, stakes, stairs, best)
  Crossings { rule, readings, best, extents, stakes, stairs }
}

// Returns the lowest of the best explanations that keep this reading, if any does.
pub fn Crossings.lowest_with(self, position: Size) -> List<Size>? {
  proved require position < @readings.size
  claim terminates
  claim match result {
    some(kept) => is_best(@rule, @readings, kept) and kept.has(position)
    none => every other: List<Size> {
      if is_best(@rule, @readings, other) { not other.has(position) }
    }
  }

  extent = try @extents[position]

  // Most suspects are below every best staircase, or plainly above, which saves another search.
  if is_covered(@stairs.steps, extent.past)
      or @stairs.avoided.any(loss => is_below(loss.spot, extent.low)) {
    prove every other: List<Size> {
      if is_best(@rule, @readings, other) { not other.has(position) }
    } by {
      some_stairs_cross(@rule, @readings, @extents, @stakes, other)
    }

    return none
  }

  // The least bit of extra trust settles a tie in the reading's favor, and can do no more.
  var stakes = @stakes
  insert(edit stakes, Stake { spot: extent.low, worth: 1 })
  insert(edit stakes, Stake { spot: extent.past, worth: -1 })
  stairs = best_stairs(stakes)
  kept = crossed_by(stairs.steps, @extents)
  proof crossed_can_be_true(@rule, @readings, @extents, @stakes, stairs.steps, kept)
  if kept.has(position) and @trust_of(kept) == @trust_of(@best) { return kept }
  prove every other: List<Size> {
    if is_best(@rule, @readings, other) { not other.has(position) }
  } by {
    some_stairs_cross(@rule, @readings, @extents, @stakes, other)
  }

  none
}

// The positions of the readings that have values, from the lowest extent up.
pub fn Crossings.lowest_first(self) -> List<Size> {
  claim every at in result { at < @readings.size }
  claim every at, reading in @readings { reading.value is none or result.has(at) }

  var placed = List<(i128, i128, i128, i128, Size)>()
  for position, found in @extents {
    invariant every at in 0..position { @extents[at] is none or placed.any(each => each.4 == at) }

    Extent { low, past } = found else continue
    placed.push((low.x, low.y, past.x, past.y, position))
  }

  placed.sort()
  placed.map(each => each.4)
}

fn Crossings.trust_of(self, positions: [Size]) -> i128 {
  proved require every at in positions { at < @readings.size }
  claim result == total_trust(@readings, positions)

  positions.sum(at => i128(@readings[at].trust.units))
}

fn stakes_of(readings: [Reading], extents: [Extent?]) -> List<Stake> {
  proved require extents.size == readings.size
  proved require every found in extents {
    if found is some(extent) { is_below(extent.low, extent.past) }
  }

  claim are_stakes(readings, extents, result)

  var stakes = List<Stake>()
  for position, found in extents {
    extent = found else continue
    trust = readings[position].trust.units
    stakes.push(Stake { spot: extent.low, worth: trust })
    stakes.push(Stake { spot: extent.past, worth: -trust })
  }

  stakes.sort_with((a, b) => is_before(a, b))
  stakes
}

fn insert(edit stakes: List<Stake>, stake: Stake) {
  proved require is_in_order(stakes)
  claim is_in_order(stakes)
  claim every steps: List<Spot> {
    total_worth(stakes, steps) == total_worth(old stakes, steps) + worth_to(steps, stake)
  }

  stakes.insert(stakes.partition_point(other => is_before(other, stake)), stake)
}

fn crossed_by(steps: [Spot], extents: [Extent?]) -> List<Size> {
  proved require is_descending(steps)
  claim are_crossed(extents, steps, result, extents.size)

  var positions = List<Size>()
  for position, found in extents {
    extent = found else continue
    if is_covered(steps, extent.low) and not is_covered(steps, extent.past) {
      positions.push(position)
    }
  }

  positions
}
