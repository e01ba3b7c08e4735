// Finds the best explanations of readings that have margins.
//
// A true history is the edge of a staircase, and it passes within a reading's margin if it crosses
// that reading's extent: it covers the low end, and not the spot past the high end. So each reading
// stakes its trust as a gain on the first and a loss on the second, and a staircase is worth the
// trust of the readings that it crosses.

part proofs/crossings

import ./explanations { are_contending, is_best_with_any, keeps_lower }
import ./placement { Extent, are_extents, extents_of }
import ./rules {
  Reading, Rule, is_ascending, is_best, is_consistent, is_lower_in_clashes, total_trust,
}
import ./search/stairs {
  Spot, Stairs, Stake, best_stairs, covers, covers_all, loses_none, is_before, is_below,
  is_best_for, is_covered, is_descending, is_in_order, is_no_better, total_worth, worth_to,
}

// One end of a reading's extent.
data End { spot: Spot, position: Size, is_low: Bool }

// A suspect that a best explanation may keep. They're ordered by their extents, and then by
// position.
data Contender { extent: Extent, position: Size }

Contender is Ordered

// What a reading stakes. It's its trust, but with room below the last digit for a bonus.
type Score = i128 where 0 < it <= 1 << 121

// This is more than there can be readings, so no number of bonuses is worth the least trust.
const trust_scale: i128 = 1 << 57

pub type Crossings {
  pub readonly rule: Rule,
  pub readonly readings: [Reading],
  pub readonly best: List<Size>,
  extents: List<Extent?>,
  ends: List<End>,
  stairs: Stairs,
}
  claim is_best(@rule, @readings, @best) and keeps_lower(@rule, @readings, @best)
  claim are_extents(@rule, @readings, @extents) and are_ends(@extents, @ends)
  claim are_crossed(@extents, @stairs.steps, @best, @extents.size)
  claim is_descending(@stairs.steps) and every other: List<Size> {
    if is_best(@rule, @readings, other) { bounds(@stairs, @extents, @best, other) }
  }

pub fn Crossings.new(rule: Rule, readings: [Reading]) -> Crossings {
  proved require every reading in readings { rule.accepts(reading.value) }
  claim result.rule == rule and result.readings == readings

  extents = extents_of(rule, readings)
  ends = ends_of(extents)
  scores = scores_of(readings, [])
  stakes = stakes_of(ends, scores)
  stairs = best_stairs(stakes)
  best = crossed_by(stairs.steps, extents)
  proof best_stairs_cross_the_best(rule, readings, extents, [], scores, stakes, stairs, best)
  prove every other: List<Size> {
    if is_best(rule, readings, other) {
      is_lower_in_clashes(rule, readings, best, other) and bounds(stairs, extents, best, other)
    }
  } by {
    lowest_stairs_keep_lower(rule, readings, extents, stairs, best, other)
  }

  Crossings { rule, readings, best, extents, ends, stairs }
}

// Most suspects are below every best staircase, or plainly above, which saves another search.
// What's kept is left out along with the first kind, since the chosen staircase covers its low ends
// too.
pub fn Crossings.contenders(self) -> List<Size> {
  claim are_contending(@rule, @readings, @best, result)

  var contenders = List<Contender>()
  for position, found in @extents {
    invariant every each in contenders {
      each.position < @readings.size and not @best.has(each.position)
    }

    invariant every at in 0..position {
      contenders.any(each => each.position == at)
        or if @extents[at] is some(extent) {
          covers(@stairs.steps, extent.low)
            or @stairs.avoided.any(loss => is_below(loss.spot, extent.low))
        }
    }

    extent = found else continue
    if is_covered(@stairs.steps, extent.low) { continue }
    if @stairs.avoided.any(loss => is_below(loss.spot, extent.low)) { continue }
    contenders.push(Contender { extent, position })
  }

  contenders.sort()
  contenders.map(each => each.position)
}

// Returns the lowest of the best explanations that keep the most wanted readings, if any keeps one.
// So one search settles every suspect that isn't tied, and as many as it can of those that are.
pub fn Crossings.best_with_any(self, is_wanted: [Bool]) -> List<Size>? {
  proved require is_wanted.size == @readings.size
  claim terminates
  claim is_best_with_any(@rule, @readings, is_wanted, result)

  scores = scores_of(@readings, is_wanted)
  stakes = stakes_of(@ends, scores)
  stairs = best_stairs(stakes)
  kept = crossed_by(stairs.steps, @extents)
  proof best_stairs_cross_the_best(
    @rule, @readings, @extents, is_wanted, scores, stakes, stairs, kept,
  )
  if kept.any(at => is_wanted[at]) { kept } else { none }
}

// A wanted reading has a bonus, which settles a tie in its favor, and can do no more.
fn scores_of(readings: [Reading], is_wanted: [Bool]) -> List<Score> {
  claim are_scores(readings, is_wanted, result)

  List.filled_by(readings.size, at => {
    bonus = if is_wanted.get(at) == true { 1 } else { 0 }
    i128(readings[at].trust.units) * trust_scale + bonus
  })
}

// They're in the order that stakes go in, so that it takes no sort to stake other scores.
fn ends_of(extents: [Extent?]) -> List<End> {
  proved require every found in extents {
    if found is some(extent) { is_below(extent.low, extent.past) }
  }

  claim are_ends(extents, result)

  var ends = List<End>()
  for position, found in extents {
    invariant every end in ends { end.position < extents.size }

    extent = found else continue
    ends.push(End { spot: extent.low, position, is_low: true })
    ends.push(End { spot: extent.past, position, is_low: false })
  }

  ends.sort_with((a, b) => is_before(a.stake(1), b.stake(1)))
  ends
}

fn stakes_of(ends: [End], scores: List<Score>) -> List<Stake> {
  proved require every end in ends { end.position < scores.size }
  claim every extents: List<Extent?> {
    if are_ends(extents, ends) and extents.size == scores.size {
      are_stakes(scores, extents, result)
    }
  }

  ends.map(end => end.stake(scores[end.position]))
}

fn End.stake(self, score: Score) -> Stake {
  Stake { spot: @spot, worth: if @is_low { score } else { -score } }
}

fn crossed_by(steps: [Spot], extents: [Extent?]) -> List<Size> {
  proved require is_descending(steps)
  claim are_crossed(extents, steps, result, extents.size)

  var positions = List<Size>()
  for position, found in extents {
    extent = found else continue
    if is_covered(steps, extent.low) and not is_covered(steps, extent.past) {
      positions.push(position)
    }
  }

  positions
}
