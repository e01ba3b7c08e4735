// Finds the staircase that's worth the most. Stakes are scattered over a plane, and each is a gain
// or a loss to a staircase that covers it. A step covers all that's below it in both x and y.
//
// A staircase can't cover a gain without the losses below it, so each gain is paired off against
// those. No staircase is worth more than the gains that are left over. One that covers them, and
// splits no pair, is worth just that.

part losses, proofs/stairs

pub data Spot { x: i128, y: i128 }

// This sorts by x and then by y. It isn't `is_below`, which asks for both.
pub Spot is Ordered

// The worth of a loss is negative.
pub data Stake { spot: Spot, worth: i128 } where worth > i128.min_value()

// steps is the lowest staircase that's worth the most. Every other that's worth as much covers all
// that this one does, and none of the losses in avoided.
pub data Stairs { steps: List<Spot>, avoided: List<Stake> }

pub fn best_stairs(stakes: [Stake]) -> Stairs {
  proved require is_in_order(stakes)
  claim terminates
  claim is_best_for(stakes, result)

  pairing = pair_off(stakes)
  steps = lowest_stairs(pairing)
  proof tight_is_best(pairing, steps)
  spec whole = pairing
  stairs = Stairs { steps, avoided: pairing.unpaired }
  prove every other: List<Spot> { is_no_better(stakes, stairs, other) } by {
    only_tight_is_best(whole, other)
  }

  stairs
}

// The lowest staircase that covers all these spots.
pub fn stairs_over(take spots: List<Spot>) -> List<Spot> {
  claim is_descending(result)
  claim every spot: Spot { covers(result, spot) == covers(old spots, spot) }

  spots.sort_with((a, b) => a.x > b.x)
  var steps = List<Spot>()
  for done, spot in spots {
    invariant is_descending(steps) and covers_all(steps, spots[..done])
    invariant every step in steps { spots[..done].has(step) }

    if steps.last() is some(top) and spot.y <= top.y { continue }
    steps.push(spot)
  }

  steps
}

// Whether a staircase from `best_stairs` or `stairs_over` covers this spot.
pub fn is_covered(steps: [Spot], spot: Spot) -> Bool {
  proved require is_descending(steps)
  claim result == covers(steps, spot)

  steps.get(steps.partition_point(step => step.y < spot.y)) is some(step) and spot.x <= step.x
}

pub fn is_below(spot: Spot, step: Spot) -> Bool { spot.x <= step.x and spot.y <= step.y }

// Stakes go in order of x, and a loss comes before a gain at the same x.
pub fn is_before(a: Stake, b: Stake) -> Bool {
  a.spot.x < b.spot.x or (a.spot.x == b.spot.x and a.worth < 0 <= b.worth)
}

// So much of a gain is canceled by a loss below it. If there's no loss, that much is left over.
data Pair { gain: Spot, loss: Spot?, amount: i128 } where amount > 0

// unpaired has what's left of each loss, from the highest y down.
data Pairing { pairs: List<Pair>, unpaired: List<Stake> }

// Each gain takes the highest losses that it can, since the lower ones are of use to more gains.
fn pair_off(stakes: [Stake]) -> Pairing {
  proved require is_in_order(stakes)
  claim is_greedy(result.pairs, result.unpaired)
  claim every steps: List<Spot> {
    total_worth(stakes, steps)
      == paired_worth(result.pairs, steps) + total_worth(result.unpaired, steps)
  }

  var pairs = List<Pair>(), unpaired = Losses { blocks: [] }
  for at, stake in stakes {
    invariant is_greedy_so_far(pairs, unpaired) and are_behind(pairs, unpaired, stakes[at..])

    // Pairing only regroups the stakes, so no staircase's worth changes.
    invariant every steps: List<Spot> {
      total_worth(stakes[..at], steps) == paired_worth(pairs, steps) + unpaired.worth(steps)
    }

    if stake.worth < 0 {
      unpaired.add(stake)
      continue
    }

    var left = stake.worth
    while left > 0 {
      invariant left >= 0
        and is_greedy_so_far(pairs, unpaired)
        and are_behind(pairs, unpaired, stakes[at..])
      invariant every steps: List<Spot> {
        total_worth(stakes[..at], steps)
            + (if covers(steps, stake.spot) { stake.worth - left } else { 0 })
          == paired_worth(pairs, steps) + unpaired.worth(steps)
      }

      decreases left

      pair = unpaired.take_highest(stake.spot, left)
      pairs.push(pair)
      left -= pair.amount
    }
  }

  Pairing { pairs, unpaired: unpaired.list() }
}

// Covers each gain that's left over, and each whose loss is then covered. One pass back is enough,
// since a loss that an earlier gain newly covers would have gone to that gain.
fn lowest_stairs(pairing: Pairing) -> List<Spot> {
  spec pairs = pairing.pairs

  proved require is_greedy(pairs, pairing.unpaired)
  claim is_descending(result) and is_tight(pairs, result) and loses_none(pairing.unpaired, result)
  claim every other: List<Spot> {
    if is_tight(pairs, other) { covers_all(other, result) }
  }

  var steps = List<Spot>()
  for at, pair in reverse pairing.pairs {
    // A new step never splits a pair that's already been passed.
    invariant every i in at..pairs.size { keeps_together(pairs[i], steps) }
    invariant every step in steps {
      every i in 0..at { pairs[i].gain.x <= step.x }
    }

    is_new = match steps.last() {
      none => pair.loss is none
      some(top) => top.y < pair.gain.y
        and if pair.loss is some(loss) { loss.y <= top.y } else { true }
    }

    if is_new { steps.push(pair.gain) }
  }

  steps
}

pub spec fn is_best_for(stakes: [Stake], stairs: Stairs) -> Bool {
  is_descending(stairs.steps) and every other: List<Spot> { is_no_better(stakes, stairs, other) }
}

pub spec fn is_no_better(stakes: [Stake], stairs: Stairs, other: [Spot]) -> Bool {
  total_worth(stakes, other) <= total_worth(stakes, stairs.steps)
    and if total_worth(stakes, other) == total_worth(stakes, stairs.steps) {
      covers_all(other, stairs.steps) and loses_none(stairs.avoided, other)
    }
}

pub spec fn loses_none(losses: [Stake], steps: [Spot]) -> Bool {
  every loss in losses { not covers(steps, loss.spot) }
}

pub spec fn covers(steps: [Spot], spot: Spot) -> Bool {
  any step in steps { is_below(spot, step) }
}

pub spec fn covers_all(steps: [Spot], spots: [Spot]) -> Bool {
  every spot in spots { covers(steps, spot) }
}

pub spec fn worth_to(steps: [Spot], stake: Stake) -> Int {
  if covers(steps, stake.spot) { stake.worth } else { 0 }
}

pub spec fn total_worth(stakes: [Stake], steps: [Spot]) -> Int {
  stakes.sum(stake => worth_to(steps, stake))
}

pub spec fn is_in_order(stakes: [Stake]) -> Bool {
  every j in 0..stakes.size {
    every i in 0..j { not is_before(stakes[j], stakes[i]) }
  }
}

// The steps go back in x as they go up in y.
pub spec fn is_descending(steps: [Spot]) -> Bool {
  every j in 0..steps.size {
    every i in 0..j { steps[i].x >= steps[j].x and steps[i].y < steps[j].y }
  }
}
