// Splits a swap into parts that have nothing to do with each other, so that each is a tie.
//
// Where a swap's readings clash, the kept one's extent is below the suspect's. So every clash spans
// some stretch of x, and the swap comes apart wherever none does.

part of ties

fn split_all(rule: Rule, readings: [Reading], take swaps: List<Tie>) -> List<Tie> {
  // In a window, the highest suspect clashes with all the kept readings that it displaces.
  if shape_of(rule) is :window(_) { return swaps }

  extents = extents_of(rule, readings)
  var parts = List<Tie>()
  for swap in take swaps { parts.append(split(extents, swap)) }
  parts
}

// Each part has the readings from one cut up to the next.
fn split(extents: [Extent?], take swap: Tie) -> List<Tie> {
  proved require have_extents(extents, swap.kept) and have_extents(extents, swap.suspects)

  pasts = swap.kept.map(at => (extents[at] else never).past)
  lows = swap.suspects.map(at => (extents[at] else never).low)
  cuts = find_cuts(pasts, lows)
  if cuts.is_empty() { return [swap] }

  kept = share_out(swap.kept, pasts, cuts)
  suspects = share_out(swap.suspects, lows, cuts)
  List.filled_by(kept.size, part => Tie { kept: kept[part], suspects: suspects[part] })
}

// Each x where a kept reading's extent ends, and no clash that began before it is still going on.
fn find_cuts(take pasts: List<Spot>, lows: [Spot]) -> List<i128> {
  steps = stairs_over(lows)
  pasts.sort_with((a, b) => a.x < b.x)
  var cuts = List<i128>(), lowest = pasts.first()?.y else return []
  for past in pasts {
    if not is_covered(steps, Spot { x: past.x, y: lowest }) { cuts.push(past.x) }
    lowest = min(lowest, past.y)
  }

  cuts
}

// Lists each position in the part that its spot falls in.
fn share_out(positions: [Size], spots: [Spot], cuts: [i128]) -> List<List<Size>> {
  var parts = List.filled(cuts.size + 1, List<Size>())
  for index, at in positions {
    parts[cuts.partition_point(cut => cut <= spots[index].x)].push(at)
  }

  parts
}

spec fn have_extents(extents: [Extent?], positions: [Size]) -> Bool {
  every at in positions { at < extents.size and extents[at] is not none }
}
