// Why each tie is real, and why none is missed.

part of ties

// A swap sets some best explanation apart from the one that's kept, unless it's empty.
spec fn is_swap(rule: Rule, readings: [Reading], kept: [Size], swap: Swap) -> Bool {
  any rival: List<Size> {
    is_best(rule, readings, rival) and is_difference(swap, kept, rival)
  }
}

spec fn are_swaps(rule: Rule, readings: [Reading], kept: [Size], swaps: [Swap]) -> Bool {
  every swap in swaps {
    is_swap(rule, readings, kept, swap) and every at in swap.suspects { at < readings.size }
  }
}

spec fn names(swaps: [Swap], at: Size) -> Bool {
  any swap in swaps { swap.suspects.has(at) }
}

proof fn swap_is_real(rule: Rule, readings: [Reading], kept: [Size], swap: Swap) {
  require is_best(rule, readings, kept) and readings.size <= Size.max_items()
  require is_swap(rule, readings, kept, swap) and swap.suspects.size > 0
  claim is_real(rule, readings, kept, swap)

  prove every rival: List<Size> {
    if is_best(rule, readings, rival) and is_difference(swap, kept, rival) { swap.kept.size > 0 }
  } by {
    best_leaves_no_room(rule, readings, kept, swap.suspects[0])
  }
}

// If another best explanation blames a kept reading, it keeps a suspect that clashes with that one.
// The tie that names the suspect then has to name the reading too.
proof fn blame_is_covered(
  rule: Rule,
  readings: [Reading],
  kept: [Size],
  ties: [Tie],
  other: [Size],
  blamed: Size,
) {
  require is_best(rule, readings, kept) and is_best(rule, readings, other)
  require readings.size <= Size.max_items() and kept.has(blamed)
  require every tie in ties { is_real(rule, readings, kept, tie) }
  require every at in other { kept.has(at) or ties.any(tie => tie.suspects.has(at)) }
  claim other.has(blamed) or ties.any(tie => tie.kept.has(blamed))

  if other.has(blamed) { return }
  best_leaves_no_room(rule, readings, other, blamed)
  if other.first_where(at => not agree(rule, readings[at], readings[blamed])) is some(clash) {
    if ties.first_where(tie => tie.suspects.has(clash)) is some(found) {
      prove every rival: List<Size> {
        if is_best(rule, readings, rival) and is_difference(found, kept, rival) {
          found.kept.has(blamed)
        }
      } by {
        prove rival.has(clash)
        prove not rival.has(blamed)
      }
    }
  }
}
