// Splits a swap into parts that have nothing to do with each other, so that each can be a tie.
//
// Where a swap's readings clash, the kept one's extent is below the suspect's. So every clash spans
// some stretch of x, and the swap comes apart wherever none does.

part of ties

fn split_all(rule: Rule, readings: [Reading], kept: [Size], take swaps: List<Swap>) -> List<Swap> {
  proved require every reading in readings { rule.accepts(reading.value) }
  proved require is_best(rule, readings, kept) and keeps_lower(rule, readings, kept)
  proved require are_swaps(rule, readings, kept, swaps)
  claim are_swaps(rule, readings, kept, result)
  claim every at: Size {
    if names(old swaps, at) { names(result, at) }
  }

  // In a window, the highest suspect clashes with all the kept readings that it displaces.
  if swaps.is_empty() or shape_of(rule) is :window(_) { return swaps }

  extents = extents_of(rule, readings)
  var all_parts = List<Swap>()
  for swap in take swaps {
    invariant are_swaps(rule, readings, kept, all_parts)

    spec whole = swap
    parts = split(extents, swap)
    prove every each in parts { is_swap(rule, readings, kept, each) } by {
      part_is_swap(rule, readings, extents, kept, whole, each)
    }

    all_parts.append(parts)
  }

  all_parts
}

// Each part has the readings from one cut up to the next.
fn split(extents: [Extent?], swap: Swap) -> List<Swap> {
  proved require have_extents(extents, swap.kept) and have_extents(extents, swap.suspects)
  claim every each in result { is_part(extents, swap, each) }
  claim every at in swap.suspects { names(result, at) }

  pasts = swap.kept.map(at => (extents[at] else never).past)
  lows = swap.suspects.map(at => (extents[at] else never).low)
  cuts = find_cuts(pasts, lows)
  kept = share_out(swap.kept, pasts, cuts)
  suspects = share_out(swap.suspects, lows, cuts)
  parts = List.filled_by(kept.size, index => Swap { kept: kept[index], suspects: suspects[index] })
  prove every index, at in swap.suspects { parts[part_at(cuts, lows[index])].suspects.has(at) }
  parts
}

// Each x where a kept reading's extent ends, and no clash that began before it is still going on.
fn find_cuts(take pasts: List<Spot>, lows: [Spot]) -> List<i128> {
  claim every past in old pasts {
    every low in lows {
      if is_below(past, low) { part_at(result, past) == part_at(result, low) }
    }
  }

  steps = stairs_over(lows)
  pasts.sort_with((a, b) => a.x < b.x)
  var cuts = List<i128>(), lowest = pasts.first()?.y else return []
  for done, past in pasts {
    invariant every i in 0..done { lowest <= pasts[i].y }
    invariant every cut in cuts { is_clear(pasts, lows, cut) }
    invariant cuts.is_sorted() and every cut in cuts {
      every i in done..pasts.size { cut <= pasts[i].x }
    }

    if not is_covered(steps, Spot { x: past.x, y: lowest }) { cuts.push(past.x) }
    lowest = min(lowest, past.y)
  }

  prove every past in pasts {
    every low in lows {
      if is_below(past, low) { part_at(cuts, past) == part_at(cuts, low) }
    }
  } by {
    in_one_part(cuts, past, low)
  }

  cuts
}

fn part_at(cuts: [i128], spot: Spot) -> Size {
  claim result <= cuts.size

  cuts.partition_point(cut => cut <= spot.x)
}

// Lists each position in the part that its spot falls in.
fn share_out(positions: [Size], spots: [Spot], cuts: [i128]) -> List<List<Size>> {
  proved require spots.size == positions.size
  claim result.size == cuts.size + 1
  claim every number, share in result {
    is_share(positions, spots, cuts, number, share, positions.size)
  }

  var shares = List.filled(cuts.size + 1, List<Size>())
  for index, at in positions {
    invariant every number, share in shares {
      is_share(positions, spots, cuts, number, share, index)
    }

    shares[part_at(cuts, spots[index])].push(at)
  }

  shares
}
