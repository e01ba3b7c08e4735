// Why no staircase is worth more than the gains that are left over, and which are worth that much.

part of stairs

spec fn are_losses(losses: [Stake]) -> Bool {
  (every loss in losses { loss.worth < 0 }) and every j in 0..losses.size {
    every i in 0..j { losses[i].spot.y >= losses[j].spot.y }
  }
}

// No loss that's still to come is below a gain that's been paired.
spec fn are_behind(pairs: [Pair], unpaired: Losses, rest: [Stake]) -> Bool {
  every later in rest {
    (every spot: Spot {
      if unpaired.has(spot) { spot.x <= later.spot.x }
    })
      and every pair in pairs {
        pair.gain.x <= later.spot.x and (later.worth >= 0 or pair.gain.x < later.spot.x)
      }
  }
}

// The gain would have taken a loss at this spot, had there been any of it left.
spec fn passes_over(pair: Pair, spot: Spot) -> Bool {
  is_below(spot, pair.gain) and if pair.loss is some(loss) { loss.y < spot.y }
}

// No gain passed over a loss that a later one took, or that's still unpaired.
spec fn is_greedy(pairs: [Pair], unpaired: [Stake]) -> Bool {
  took_highest(pairs) and (every rest in unpaired { rest.worth < 0 }) and every pair in pairs {
    every rest in unpaired { not passes_over(pair, rest.spot) }
  }
}

spec fn is_greedy_so_far(pairs: [Pair], unpaired: Losses) -> Bool {
  took_highest(pairs) and every pair in pairs {
    every spot: Spot {
      if unpaired.has(spot) { not passes_over(pair, spot) }
    }
  }
}

spec fn took_highest(pairs: [Pair]) -> Bool {
  (every pair in pairs {
    if pair.loss is some(loss) { is_below(loss, pair.gain) }
  })
    and every j in 0..pairs.size {
      every i in 0..j {
        pairs[i].gain.x <= pairs[j].gain.x
          and if pairs[j].loss is some(loss) { not passes_over(pairs[i], loss) }
      }
    }
}

spec fn is_lost(pair: Pair, steps: [Spot]) -> Bool {
  pair.loss is some(loss) and covers(steps, loss)
}

spec fn net_worth(pair: Pair, steps: [Spot]) -> Int {
  (if covers(steps, pair.gain) { pair.amount } else { 0 })
    - if is_lost(pair, steps) { pair.amount } else { 0 }
}

spec fn paired_worth(pairs: [Pair], steps: [Spot]) -> Int {
  pairs.sum(pair => net_worth(pair, steps))
}

spec fn left_over(pairs: [Pair]) -> Int {
  pairs.sum(pair => if pair.loss is none { pair.amount } else { 0 })
}

// The gain is covered if it's left over or its loss is covered.
spec fn keeps_together(pair: Pair, steps: [Spot]) -> Bool {
  covers(steps, pair.gain) == (pair.loss is none or is_lost(pair, steps))
}

spec fn is_tight(pairs: [Pair], steps: [Spot]) -> Bool {
  every pair in pairs { keeps_together(pair, steps) }
}

proof fn tight_is_best(pairing: Pairing, steps: [Spot]) {
  require is_tight(pairing.pairs, steps) and loses_none(pairing.unpaired, steps)
  claim paired_worth(pairing.pairs, steps) == left_over(pairing.pairs)
  claim total_worth(pairing.unpaired, steps) == 0
}

proof fn only_tight_is_best(pairing: Pairing, steps: [Spot]) {
  require is_greedy(pairing.pairs, pairing.unpaired)
  claim total_worth(pairing.unpaired, steps) <= 0
  claim total_worth(pairing.unpaired, steps) < 0 or loses_none(pairing.unpaired, steps)
  claim paired_worth(pairing.pairs, steps) <= left_over(pairing.pairs)
  claim paired_worth(pairing.pairs, steps) < left_over(pairing.pairs)
    or is_tight(pairing.pairs, steps)
}
