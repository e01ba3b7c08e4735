// The readings that a staircase crosses can all be true, and any that can are crossed by one.

part of crossings

spec fn crosses(steps: [Spot], extents: [Extent?], at: Int) -> Bool {
  0 <= at < extents.size
    and extents[at] is some(extent)
    and covers(steps, extent.low)
    and not covers(steps, extent.past)
}

// These are all the positions before the end that the staircase crosses.
spec fn are_crossed(extents: [Extent?], steps: [Spot], positions: [Size], end: Int) -> Bool {
  is_ascending(positions)
    and (every at in positions { at < end and crosses(steps, extents, at) })
    and every at: Size {
      if at < end and crosses(steps, extents, at) { positions.has(at) }
    }
}

spec fn crossed_score(scores: [Score], extents: [Extent?], steps: [Spot], end: Int) -> Int {
  if end <= 0 or end > scores.size { return 0 }
  score = if crosses(steps, extents, end - 1) { scores[end - 1] } else { 0 }
  crossed_score(scores, extents, steps, end - 1) + score
}

spec fn total_score(scores: [Score], positions: [Size]) -> Int {
  positions.sum(at => if at < scores.size { scores[at] } else { 0 })
}

spec fn wanted_in(is_wanted: [Bool], positions: [Size]) -> Int {
  positions.count(at => is_wanted.get(at) == true)
}

spec fn are_scores(readings: [Reading], is_wanted: [Bool], scores: [Score]) -> Bool {
  scores.size == readings.size and every at, score in scores {
    score == readings[at].trust.units * trust_scale + if is_wanted.get(at) == true { 1 } else { 0 }
  }
}

spec fn are_stakes(scores: [Score], extents: [Extent?], stakes: [Stake]) -> Bool {
  scores.size == extents.size and is_in_order(stakes) and every steps: List<Spot> {
    total_worth(stakes, steps) == crossed_score(scores, extents, steps, scores.size)
  }
}

// Whatever the scores, the ends that a staircase covers add up to the readings that it crosses.
spec fn are_ends(extents: [Extent?], ends: [End]) -> Bool {
  (every end in ends { end.position < extents.size })
    and (every j in 0..ends.size {
      every i in 0..j { not is_before(ends[j].stake(1), ends[i].stake(1)) }
    })
    and adds_up_to(extents, ends, extents.size)
}

spec fn adds_up_to(extents: [Extent?], ends: [End], count: Int) -> Bool {
  every scores: List<Score> {
    every steps: List<Spot> {
      if scores.size == extents.size {
        staked(ends, scores, steps) == crossed_score(scores, extents, steps, count)
      }
    }
  }
}

spec fn staked(ends: [End], scores: [Score], steps: [Spot]) -> Int {
  ends.sum(end => if end.position < scores.size {
    worth_to(steps, end.stake(scores[end.position]))
  } else {
    0
  })
}

// Of the readings that these stairs reach, a best explanation keeps only those that they cross, and
// it keeps none that's above a loss which they avoid.
spec fn bounds(stairs: Stairs, extents: [Extent?], best: [Size], other: [Size]) -> Bool {
  every at in other {
    extents.get(at) is some(some(extent))
      and (best.has(at) or not covers(stairs.steps, extent.low))
      and every loss in stairs.avoided { not is_below(loss.spot, extent.low) }
  }
}

// The lowest staircase that reaches these readings.
spec fn lows(extents: [Extent?], positions: [Size]) -> [Spot] {
  positions.map(at => if extents.get(at) is some(some(extent)) {
    extent.low
  } else {
    Spot { x: 0, y: 0 }
  })
}

// Some of the crossed readings have no more score than the total, and all of them have just that.
proof fn score_adds_up(
  scores: [Score],
  extents: [Extent?],
  steps: [Spot],
  positions: [Size],
  end: Int,
) {
  require 0 <= end <= scores.size and is_ascending(positions)
  require every at in positions { at < end and crosses(steps, extents, at) }
  claim total_score(scores, positions) <= crossed_score(scores, extents, steps, end)
  claim if are_crossed(extents, steps, positions, end) {
    total_score(scores, positions) == crossed_score(scores, extents, steps, end)
  }

  decreases end

  if end == 0 { return }
  if positions.last() is some(last) and last == end - 1 {
    score_adds_up(scores, extents, steps, positions[..positions.size - 1], end - 1)
  } else {
    score_adds_up(scores, extents, steps, positions, end - 1)
  }
}

// A set's score is its trust and its bonuses, and those come to less than any trust.
proof fn score_is_trust_first(
  readings: [Reading],
  is_wanted: [Bool],
  scores: [Score],
  positions: [Size],
) {
  require are_scores(readings, is_wanted, scores)
  require every at in positions { at < readings.size }
  claim total_score(scores, positions)
    == total_trust(readings, positions) * trust_scale + wanted_in(is_wanted, positions)

  if positions.size > 0 {
    score_is_trust_first(readings, is_wanted, scores, positions[..positions.size - 1])
  }
}

proof fn some_stairs_cross(
  rule: Rule,
  readings: [Reading],
  extents: [Extent?],
  positions: List<Size>,
) {
  require are_extents(rule, readings, extents) and is_consistent(rule, readings, positions)
  claim every at in positions { crosses(lows(extents, positions), extents, at) }
}

// The best staircase crosses a best explanation, and no other keeps more wanted readings.
proof fn best_stairs_cross_the_best(
  rule: Rule,
  readings: [Reading],
  extents: [Extent?],
  is_wanted: [Bool],
  scores: [Score],
  stakes: [Stake],
  stairs: Stairs,
  best: List<Size>,
) {
  require are_extents(rule, readings, extents) and are_scores(readings, is_wanted, scores)
  require are_stakes(scores, extents, stakes) and is_best_for(stakes, stairs)
  require are_crossed(extents, stairs.steps, best, extents.size)
  claim is_best(rule, readings, best)
  claim every other: List<Size> {
    if is_best(rule, readings, other) {
      wanted_in(is_wanted, other) <= wanted_in(is_wanted, best)
        and if wanted_in(is_wanted, best) == 0 {
          covers_all(lows(extents, other), stairs.steps)
            and loses_none(stairs.avoided, lows(extents, other))
        }
    }
  }

  score_adds_up(scores, extents, stairs.steps, best, scores.size)
  score_is_trust_first(readings, is_wanted, scores, best)
  prove every other: List<Size> {
    if is_consistent(rule, readings, other) {
      total_trust(readings, other) * trust_scale + wanted_in(is_wanted, other)
          <= total_worth(stakes, lows(extents, other))
        and is_no_better(stakes, stairs, lows(extents, other))
    }
  } by {
    // The other set has a staircase too, which is worth at least its score.
    some_stairs_cross(rule, readings, extents, other)
    score_adds_up(scores, extents, lows(extents, other), other, scores.size)
  }
}

// The other's staircase covers all of this one, so none of its readings is below one of these.
proof fn lowest_stairs_keep_lower(
  rule: Rule,
  readings: [Reading],
  extents: [Extent?],
  stairs: Stairs,
  best: [Size],
  other: List<Size>,
) {
  require are_extents(rule, readings, extents) and is_consistent(rule, readings, other)
  require are_crossed(extents, stairs.steps, best, extents.size)
  require covers_all(lows(extents, other), stairs.steps)
  require loses_none(stairs.avoided, lows(extents, other))
  claim is_lower_in_clashes(rule, readings, best, other) and bounds(stairs, extents, best, other)

  some_stairs_cross(rule, readings, extents, other)
}
