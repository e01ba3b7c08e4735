// Why each part of a swap is a swap by itself.

part of ties

spec fn have_extents(extents: [Extent?], positions: [Size]) -> Bool {
  is_ascending(positions)
    and every at in positions { at < extents.size and extents[at] is not none }
}

// No clash begins before the cut and goes on to it.
spec fn is_clear(pasts: [Spot], lows: [Spot], cut: Int) -> Bool {
  every past in pasts {
    every low in lows { not (is_below(past, low) and past.x < cut <= low.x) }
  }
}

proof fn in_one_part(cuts: [i128], past: Spot, low: Spot) {
  require cuts.is_sorted() and cuts.size <= Size.max_items() and past.x <= low.x
  require every cut in cuts { not (past.x < cut <= low.x) }
  claim part_at(cuts, past) == part_at(cuts, low)
}

// The share has just those of the positions before the end whose spots are in this part, in order.
spec fn is_share(
  positions: [Size],
  spots: [Spot],
  cuts: [i128],
  number: Int,
  share: [Size],
  end: Int,
) -> Bool {
  0 <= end <= positions.size == spots.size
    and (if is_ascending(positions) { is_ascending(share) })
    and (every at in share {
      any i in 0..end { positions[i] == at and part_at(cuts, spots[i]) == number }
    })
    and every i in 0..end {
      if part_at(cuts, spots[i]) == number { share.has(positions[i]) }
    }
}

// The part has some of the swap's readings, and both sides of each clash or neither.
spec fn is_part(extents: [Extent?], swap: Swap, part: Swap) -> Bool {
  is_ascending(part.kept)
    and is_ascending(part.suspects)
    and (every at in part.kept { swap.kept.has(at) })
    and (every at in part.suspects { swap.suspects.has(at) })
    and every lost in swap.kept {
      every gained in swap.suspects {
        if is_under(extents, lost, gained) { part.kept.has(lost) == part.suspects.has(gained) }
      }
    }
}

spec fn is_under(extents: [Extent?], first: Size, second: Size) -> Bool {
  extents.get(first) is some(some(a))
    and extents.get(second) is some(some(b))
    and is_below(a.past, b.low)
}

// The positions before the end, going by the first set for those in the part, and else the second.
spec fn mixed(part: Swap, inside: [Size], outside: [Size], end: Size) -> [Size] {
  claim is_ascending(result) and result.size <= end and every at in result { at < end }
  claim every at: Size {
    result.has(at) == (at < end and is_mixed_in(part, inside, outside, at))
  }

  decreases end

  if end == 0 { return [] }
  before = mixed(part, inside, outside, end - 1)
  if is_mixed_in(part, inside, outside, end - 1) { before + [end - 1] } else { before }
}

spec fn is_mixed_in(part: Swap, inside: [Size], outside: [Size], at: Size) -> Bool {
  if part.kept.has(at) or part.suspects.has(at) { inside.has(at) } else { outside.has(at) }
}

// Two sets that trade a part have as much trust between them as before.
proof fn trading_keeps_trust(readings: [Reading], part: Swap, a: [Size], b: [Size], end: Size) {
  claim total_trust(readings, mixed(part, a, b, end))
      + total_trust(readings, mixed(part, b, a, end))
    == total_trust(readings, mixed(part, a, a, end)) + total_trust(readings, mixed(part, b, b, end))
  decreases end

  if end > 0 { trading_keeps_trust(readings, part, a, b, end - 1) }
}

proof fn same_positions(a: [Size], b: [Size]) {
  require is_ascending(a) and is_ascending(b)
  require (every at in a { b.has(at) }) and every at in b { a.has(at) }
  claim a == b
}

proof fn part_is_swap(
  rule: Rule,
  readings: [Reading],
  extents: [Extent?],
  kept: List<Size>,
  swap: Swap,
  part: Swap,
) {
  require readings.size <= Size.max_items() and are_extents(rule, readings, extents)
  require is_best(rule, readings, kept) and keeps_lower(rule, readings, kept)
  require is_swap(rule, readings, kept, swap) and is_part(extents, swap, part)
  claim is_swap(rule, readings, kept, part)

  prove every rival: List<Size> {
    if is_best(rule, readings, rival) and is_difference(swap, kept, rival) {
      is_swap(rule, readings, kept, part)
    }
  } by {
    // The kept side of a clash is the lower, so these are all the clashes that a cut could cross.
    prove every lost in kept {
      every gained in rival {
        agree(rule, readings[lost], readings[gained])
          or (is_under(extents, lost, gained) and swap.kept.has(lost) and swap.suspects.has(gained))
      }
    }

    trade_is_best(rule, readings, part, kept, rival)
    trade_is_difference(part, kept, rival, readings.size)
  }
}

// Nothing in the part clashes with anything outside it.
spec fn can_trade(rule: Rule, readings: [Reading], part: Swap, a: [Size], b: [Size]) -> Bool {
  every first in a {
    every second in b {
      first < readings.size
        and second < readings.size
        and (agree(rule, readings[first], readings[second])
          or (part.kept.has(first) or part.suspects.has(first))
            == (part.kept.has(second) or part.suspects.has(second)))
    }
  }
}

// Both sets can still be true after the trade. Neither can have gained trust, so neither has lost.
proof fn trade_is_best(rule: Rule, readings: [Reading], part: Swap, kept: [Size], rival: [Size]) {
  spec size = readings.size

  require size <= Size.max_items() and can_trade(rule, readings, part, kept, rival)
  require is_best(rule, readings, kept) and is_best(rule, readings, rival)
  require kept.size <= Size.max_items() and rival.size <= Size.max_items()

  claim is_best(rule, readings, mixed(part, rival, kept, size))

  trading_keeps_trust(readings, part, kept, rival, size)
  same_positions(mixed(part, kept, kept, size), kept)
  same_positions(mixed(part, rival, rival, size), rival)
  prove is_consistent(rule, readings, mixed(part, rival, kept, size))
  prove is_consistent(rule, readings, mixed(part, kept, rival, size))
}

proof fn trade_is_difference(part: Swap, kept: [Size], rival: [Size], size: Size) {
  spec traded = mixed(part, rival, kept, size)

  require is_ascending(kept) and is_ascending(part.kept) and is_ascending(part.suspects)
  require every at in kept + rival { at < size }
  require every at in part.kept { kept.has(at) and not rival.has(at) }
  require every at in part.suspects { rival.has(at) and not kept.has(at) }

  claim is_difference(part, kept, traded)

  same_positions(part.kept, kept.filter(at => not traded.has(at)))
  same_positions(part.suspects, traded.filter(at => not kept.has(at)))
}
