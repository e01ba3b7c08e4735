// Finds the best explanations of readings that have margins.
//
// A true history is the edge of a staircase, and it passes within a reading's margin if it crosses
// that reading's extent: it covers the low end, and not the spot past the high end. So each reading
// stakes its trust as a gain on the first and a loss on the second, and a staircase is worth the
// trust of the readings that it crosses.

import ./placement { Extent, are_extents, extents_of }
import ./rules { Reading, Rule, is_best, keeps_lower }
import ./search/stairs {
  Spot, Stairs, Stake, best_stairs, is_before, is_below, is_covered, is_descending,
}

pub type Crossings {
  pub readonly rule: Rule,
  pub readonly readings: [Reading],
  pub readonly best: List<Size>,
  extents: List<Extent?>,
  stakes: List<Stake>,
  stairs: Stairs,
}

pub fn Crossings.new(rule: Rule, readings: [Reading]) -> Crossings {
  proved require every reading in readings { rule.accepts(reading.value) }

  extents = extents_of(rule, readings)
  stakes = stakes_of(readings, extents)
  stairs = best_stairs(stakes)
  Crossings { rule, readings, best: crossed_by(stairs.steps, extents), extents, stakes, stairs }
}

// Returns the lowest of the best explanations that keep this reading, if any does.
pub fn Crossings.lowest_with(self, position: Size) -> List<Size>? {
  proved require position < @readings.size

  // Most suspects are below every best staircase, or plainly above, which saves another search.
  extent = try @extents[position]
  if is_covered(@stairs.steps, extent.past) { return none }
  if @stairs.avoided.any(loss => is_below(loss.spot, extent.low)) { return none }

  // The least bit of extra trust settles a tie in the reading's favor, and can do no more.
  var stakes = @stakes
  insert(edit stakes, Stake { spot: extent.low, worth: 1 })
  insert(edit stakes, Stake { spot: extent.past, worth: -1 })
  kept = crossed_by(best_stairs(stakes).steps, @extents)
  if kept.has(position) and @trust_of(kept) == @trust_of(@best) { kept } else { none }
}

// The positions of the readings that have values, from the lowest extent up.
pub fn Crossings.lowest_first(self) -> List<Size> {
  var placed = List<(i128, i128, i128, i128, Size)>()
  for position, found in @extents {
    Extent { low, past } = found else continue
    placed.push((low.x, -low.y, past.x, -past.y, position))
  }

  placed.sort()
  placed.map(each => each.4)
}

fn Crossings.trust_of(self, positions: [Size]) -> i128 {
  proved require every at in positions { at < @readings.size }

  positions.sum(at => i128(@readings[at].trust.units))
}

fn stakes_of(readings: [Reading], extents: [Extent?]) -> List<Stake> {
  proved require extents.size == readings.size

  var stakes = List<Stake>()
  for position, found in extents {
    extent = found else continue
    trust = readings[position].trust.units
    stakes.push(Stake { spot: extent.low, worth: trust })
    stakes.push(Stake { spot: extent.past, worth: -trust })
  }

  stakes.sort_with((a, b) => is_before(a, b))
  stakes
}

fn insert(edit stakes: List<Stake>, stake: Stake) {
  stakes.insert(stakes.partition_point(other => is_before(other, stake)), stake)
}

fn crossed_by(steps: [Spot], extents: [Extent?]) -> List<Size> {
  proved require is_descending(steps)

  var positions = List<Size>()
  for position, found in extents {
    extent = found else continue
    if is_covered(steps, extent.low) and not is_covered(steps, extent.past) {
      positions.push(position)
    }
  }

  positions
}
