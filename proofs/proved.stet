// Why gaps and order don't matter: the best sets of one list are those of the other, and only one
// of them keeps the lower value in every clash.

part of proved

spec fn moved(positions: [Size], to: [Size]) -> [Size] {
  positions.map(at => to.get(at) else 0).sorted()
}

proof fn moved_is_consistent(
  rule: Rule,
  first: [Reading],
  second: [Reading],
  to: [Size],
  back: [Size],
  set: [Size],
) {
  require first.size <= Size.max_items()
    and is_carried(first, second, to, back)
    and is_consistent(rule, first, set)
  claim is_consistent(rule, second, moved(set, to))
  claim total_trust(second, moved(set, to)) == total_trust(first, set)
  claim every at in set { moved(set, to).has(to[at]) }
  claim every at in moved(set, to) { set.has(back[at]) }

  spec unsorted = set.map(at => to.get(at) else 0)
  prove total_trust(second, unsorted) == total_trust(first, set)
}

proof fn moved_is_best(
  rule: Rule,
  first: [Reading],
  second: [Reading],
  to: [Size],
  back: [Size],
  best: [Size],
) {
  require first.size <= Size.max_items() and second.size <= Size.max_items()
  require is_carried(first, second, to, back) and is_carried(second, first, back, to)
  require is_best(rule, first, best)
  claim is_best(rule, second, moved(best, to)) and moved(best, to).size <= Size.max_items()
  claim every at in best { moved(best, to).has(to[at]) }
  claim every at in moved(best, to) { best.has(back[at]) }

  moved_is_consistent(rule, first, second, to, back, best)
  prove every other: List<Size> {
    if is_consistent(rule, second, other) { total_trust(second, other) <= total_trust(first, best) }
  } by {
    moved_is_consistent(rule, second, first, back, to, other)
  }
}

// If one list kept a reading and the other didn't, the other would keep one that clashes with it,
// and each of the two would have to be the lower.
proof fn kept_stays_kept(
  rule: Rule,
  first: [Reading],
  second: [Reading],
  to: [Size],
  back: [Size],
  before: [Size],
  after: [Size],
  at: Size,
) {
  require first.size <= Size.max_items() and second.size <= Size.max_items()
  require is_carried(first, second, to, back) and is_carried(second, first, back, to)
  require is_best(rule, first, before) and keeps_lower(rule, first, before)
  require is_best(rule, second, after) and keeps_lower(rule, second, after)
  require before.size <= Size.max_items() and after.size <= Size.max_items() and before.has(at)
  claim after.has(to[at])

  if after.has(to[at]) { return }
  moved_is_best(rule, first, second, to, back, before)
  moved_is_best(rule, second, first, back, to, after)

  // Each set has the lower value wherever they clash, so they can't clash.
  prove is_lower_in_clashes(rule, first, before, moved(after, back))
  prove is_lower_in_clashes(rule, second, after, moved(before, to))
  best_leaves_no_room(rule, second, after, to[at])
  if after.first_where(other => not agree(rule, second[other], first[at])) is some(clash) {
    agreement_is_mutual(rule, second[clash], first[at])

    // These can't both be so.
    prove is_lower(rule, second[clash], first[at]) and is_lower(rule, first[at], second[clash])
  }
}

proof fn tied_stays_tied(
  rule: Rule,
  first: [Reading],
  second: [Reading],
  to: [Size],
  back: [Size],
  at: Size,
) {
  require first.size <= Size.max_items() and second.size <= Size.max_items() and at < first.size
  require is_carried(first, second, to, back) and is_carried(second, first, back, to)
  claim if can_be_kept(rule, first, at) { can_be_kept(rule, second, to[at]) }

  prove every best: List<Size> {
    if is_best(rule, first, best) and best.has(at) { can_be_kept(rule, second, to[at]) }
  } by {
    moved_is_best(rule, first, second, to, back, best)
  }
}

proof fn same_values_fit(
  rule: Rule,
  first: [Reading],
  second: [Reading],
  to: [Size],
  back: [Size],
  before: [Size],
  after: [Size],
) {
  require is_carried(first, second, to, back) and is_carried(second, first, back, to)
  require is_consistent(rule, first, before) and is_consistent(rule, second, after)
  require every at in before { after.has(to[at]) }
  require every at in after { before.has(back[at]) }
  claim every reading: Reading {
    fits(rule, first, before, reading) == fits(rule, second, after, reading)
  }
}

proof fn true_ages_are_consistent(born: Birth, readings: [Reading], positions: [Size]) {
  require is_ascending(positions) and explains_all(born, readings, positions)
  claim is_consistent(:age, readings, positions)

  prove every a in positions {
    every b in positions { agree(:age, readings[a], readings[b]) }
  } by {
    true_ages_agree(born, readings[a], readings[b])
  }
}

proof fn true_ages_agree(born: Birth, a: Reading, b: Reading) {
  claim if explains(born, a) and explains(born, b) { agree(:age, a, b) }

  explains_by_numbers(born, a)
  explains_by_numbers(born, b)
  ages_agree(a, b)
}

// The births that explain an age are an unbroken run, which ends at its birth_number.
proof fn explains_by_numbers(born: Birth, reading: Reading) {
  spec back = birth_number(reading) - number_of(born)
  claim if reading.value is some(:number(_)) {
    explains(born, reading) == (0 <= back < days_in_year * (1 + 2 * whole(margin_of(reading))))
  }
}

spec fn number_of(born: Birth) -> Int {
  days_in_year * born.year + 31 * (born.month - 1) + born.day - 1
}

proof fn lower_is_younger(born: Birth, lower: Reading, other_born: Birth, higher: Reading) {
  require explains(born, lower) and explains(other_born, higher)
  require is_lower(:age, lower, higher) and not agree(:age, lower, higher)
  claim is_earlier(other_born, born)
}

// If every two ages agree, the latest birth that the oldest allows gives them all.
proof fn some_birth_explains(readings: [Reading], positions: [Size]) {
  require is_consistent(:age, readings, positions)
  require every reading in readings { Rule.age.accepts(reading.value) }
  claim any born: Birth { explains_all(born, readings, positions) }

  oldest = positions.min_by(at => birth_number(readings[at])) else {
    prove explains_all(Birth { year: 0, month: 1, day: 1 }, readings, positions)
    return
  }

  born = birth_from(readings[oldest])
  prove every at in positions { explains(born, readings[at]) } by {
    oldest_explains(readings[oldest], readings[at])
  }
}

spec fn birth_number(reading: Reading) -> Int {
  some(:number(age)) = reading.value else return 0
  latest_birth(age, reading.at) + days_in_year * whole(margin_of(reading))
}

// The birth of someone whose birthday it was, and who was as young as the margin allows.
spec fn birth_from(reading: Reading) -> Birth {
  today = day_of(reading.at)
  age = if reading.value is some(:number(number)) { whole(number) } else { 0 }
  Birth { year: today.year - age + whole(margin_of(reading)), month: today.month, day: today.day }
}

proof fn oldest_explains(oldest: Reading, other: Reading) {
  require agree(:age, oldest, other) and birth_number(oldest) <= birth_number(other)
  claim explains(birth_from(oldest), other)

  ages_agree(oldest, other)
  prove number_of(birth_from(oldest)) == birth_number(oldest)
  explains_by_numbers(birth_from(oldest), other)
}

// One kept age is enough to narrow another to two in a row.
proof fn range_is_narrow(
  readings: [Reading],
  kept: [Size],
  suspect: Reading,
  first: Number,
  second: Number,
) {
  require margin_of(suspect) < 1 and every reading in readings { margin_of(reading) < 1 }
  claim if kept.size > 0
      and is_in_range(:age, readings, kept, suspect, :number(first))
      and is_in_range(:age, readings, kept, suspect, :number(second)) {
    second.units - first.units <= 1_000_000
  }
}
