// Why gaps and order don't matter: the best sets of one list are those of the other, and only one
// of them keeps the lower value in every clash.

part of proved

spec fn moved(positions: [Size], to: [Size]) -> [Size] {
  positions.map(at => to.get(at) else 0).sorted()
}

proof fn moved_is_consistent(
  rule: Rule,
  first: [Reading],
  second: [Reading],
  to: [Size],
  back: [Size],
  set: [Size],
) {
  require first.size <= Size.max_items()
    and is_carried(first, second, to, back)
    and is_consistent(rule, first, set)
  claim is_consistent(rule, second, moved(set, to))
  claim total_trust(second, moved(set, to)) == total_trust(first, set)
  claim every at in set { moved(set, to).has(to[at]) }
  claim every at in moved(set, to) { set.has(back[at]) }

  spec unsorted = set.map(at => to.get(at) else 0)
  prove total_trust(second, unsorted) == total_trust(first, set)
}

proof fn moved_is_best(
  rule: Rule,
  first: [Reading],
  second: [Reading],
  to: [Size],
  back: [Size],
  best: [Size],
) {
  require first.size <= Size.max_items() and second.size <= Size.max_items()
  require is_carried(first, second, to, back) and is_carried(second, first, back, to)
  require is_best(rule, first, best)
  claim is_best(rule, second, moved(best, to)) and moved(best, to).size <= Size.max_items()
  claim every at in best { moved(best, to).has(to[at]) }
  claim every at in moved(best, to) { best.has(back[at]) }

  moved_is_consistent(rule, first, second, to, back, best)
  prove every other: List<Size> {
    if is_consistent(rule, second, other) { total_trust(second, other) <= total_trust(first, best) }
  } by {
    moved_is_consistent(rule, second, first, back, to, other)
  }
}

// If one list kept a reading and the other didn't, the other would keep one that clashes with it,
// and each of the two would have to be the lower.
proof fn kept_stays_kept(
  rule: Rule,
  first: [Reading],
  second: [Reading],
  to: [Size],
  back: [Size],
  before: [Size],
  after: [Size],
  at: Size,
) {
  require first.size <= Size.max_items() and second.size <= Size.max_items()
  require is_carried(first, second, to, back) and is_carried(second, first, back, to)
  require is_best(rule, first, before) and keeps_lower(rule, first, before)
  require is_best(rule, second, after) and keeps_lower(rule, second, after)
  require before.size <= Size.max_items() and after.size <= Size.max_items() and before.has(at)
  claim after.has(to[at])

  if after.has(to[at]) { return }
  moved_is_best(rule, first, second, to, back, before)
  moved_is_best(rule, second, first, back, to, after)

  // Each set has the lower value wherever they clash, so they can't clash.
  prove is_lower_in_clashes(rule, first, before, moved(after, back))
  prove is_lower_in_clashes(rule, second, after, moved(before, to))
  best_leaves_no_room(rule, second, after, to[at])
  if after.first_where(other => not agree(rule, second[other], first[at])) is some(clash) {
    agreement_is_mutual(rule, second[clash], first[at])

    // These can't both be so.
    prove is_lower(rule, second[clash], first[at]) and is_lower(rule, first[at], second[clash])
  }
}

spec fn can_be_kept(rule: Rule, readings: [Reading], at: Size) -> Bool {
  any best: List<Size> { is_best(rule, readings, best) and best.has(at) }
}

proof fn tied_stays_tied(
  rule: Rule,
  first: [Reading],
  second: [Reading],
  to: [Size],
  back: [Size],
  at: Size,
) {
  require first.size <= Size.max_items() and second.size <= Size.max_items() and at < first.size
  require is_carried(first, second, to, back) and is_carried(second, first, back, to)
  claim if can_be_kept(rule, first, at) { can_be_kept(rule, second, to[at]) }

  prove every best: List<Size> {
    if is_best(rule, first, best) and best.has(at) { can_be_kept(rule, second, to[at]) }
  } by {
    moved_is_best(rule, first, second, to, back, best)
  }
}

proof fn same_values_fit(
  rule: Rule,
  first: [Reading],
  second: [Reading],
  to: [Size],
  back: [Size],
  before: [Size],
  after: [Size],
) {
  require is_carried(first, second, to, back) and is_carried(second, first, back, to)
  require is_consistent(rule, first, before) and is_consistent(rule, second, after)
  require every at in before { after.has(to[at]) }
  require every at in after { before.has(back[at]) }
  claim every reading: Reading {
    fits(rule, first, before, reading) == fits(rule, second, after, reading)
  }
}
