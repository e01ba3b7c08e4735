// Why readings have one history exactly when every two of them agree.

part of proved

proof fn history_is_consistent(rule: Rule, readings: [Reading], positions: [Size]) {
  require is_ascending(positions) and has_a_history(rule, readings, positions)
  claim is_consistent(rule, readings, positions)
  claim every a in positions {
    every b in positions { agree(rule, readings[a], readings[b]) }
  }

  prove every born: Birth {
    if rule is :age and explains_all(born, readings, positions) {
      all_agree(rule, readings, positions)
    }
  } by {
    prove every a in positions {
      every b in positions { agree(rule, readings[a], readings[b]) }
    } by {
      true_ages_agree(born, readings[a], readings[b])
    }
  }

  prove every history: History {
    if is_history(rule, readings, positions, history) { all_agree(rule, readings, positions) }
  } by {
    prove every a in positions {
      every b in positions { agree(rule, readings[a], readings[b]) }
    } by {
      true_values_agree(
        rule,
        readings[a],
        readings[b],
        history.values[a],
        history.values[b],
        history.parts,
      )
      true_values_agree(
        rule,
        readings[b],
        readings[a],
        history.values[b],
        history.values[a],
        history.parts,
      )
    }
  }
}

spec fn all_agree(rule: Rule, readings: [Reading], positions: [Size]) -> Bool {
  every a in positions {
    every b in positions {
      a < readings.size and b < readings.size and agree(rule, readings[a], readings[b])
    }
  }
}

proof fn true_values_agree(rule: Rule, a: Reading, b: Reading, from: Int, to: Int, parts: Int) {
  spec elapsed = b.at.micros() - a.at.micros()

  require parts > 0 and is_within_margin(a, from, parts) and is_within_margin(b, to, parts)

  claim if elapsed >= 0 and keeps_rule(rule, to - from, parts, elapsed) { agree(rule, a, b) }

  true_change_is_allowed(
    rule,
    units_of(b) - units_of(a),
    margin_of(a).units + margin_of(b).units,
    to - from,
    parts,
    elapsed,
  )
}

proof fn true_change_is_allowed(
  rule: Rule,
  change: Int,
  error: Int,
  truth: Int,
  parts: Int,
  elapsed: Int,
) {
  require parts > 0 and (change - error) * parts <= truth <= (change + error) * parts
  claim if elapsed >= 0 and keeps_rule(rule, truth, parts, elapsed) {
    allows(rule, change, error, elapsed)
  }

  period = parts_for(rule)
  prove (change - error) * period * parts <= truth * period <= (change + error) * period * parts
}

spec fn units_of(reading: Reading) -> Int {
  if reading.value is some(:number(number)) { number.units } else { 0 }
}

// With this many parts to a millionth, every limit is a whole number of parts.
spec fn parts_for(rule: Rule) -> Int {
  claim result > 0

  match rule {
    :advancing(pace) => pace.per.micros()
    :limited(limits) => limits.per.micros()
    else => 1
  }
}

// The least that a true value can change by, in those parts, if there's a least. The time is
// negative when looking back.
spec fn least_change(rule: Rule, elapsed: Int) -> Int? {
  match rule {
    :rising => if elapsed >= 0 { 0 } else { none }
    :advancing(pace) => pace.amount.units * elapsed - pace.slack.units * pace.per.micros()
    :limited(limits) if elapsed != 0 =>
      (try if elapsed > 0 { limits.least } else { limits.most }).units * elapsed
    else => 0
  }
}

spec fn change_is_enough(rule: Rule, a: Reading, b: Reading, change: Int) -> Bool {
  if least_change(rule, b.at.micros() - a.at.micros()) is some(least) { change >= least }
}

spec fn low_end(rule: Rule, reading: Reading) -> Int {
  (units_of(reading) - margin_of(reading).units) * parts_for(rule)
}

spec fn high_end(rule: Rule, reading: Reading) -> Int {
  (units_of(reading) + margin_of(reading).units) * parts_for(rule)
}

// The least that the true value can be for this reading, given the low ends of those at these
// positions, and its own.
spec fn lowest_value(rule: Rule, readings: [Reading], positions: [Size], reading: Reading) -> Int {
  claim result >= low_end(rule, reading)
  claim every at in positions {
    if at < readings.size {
      change_is_enough(rule, readings[at], reading, result - low_end(rule, readings[at]))
    }
  }

  last = positions.last() else return low_end(rule, reading)
  rest = lowest_value(rule, readings, positions[..positions.size - 1], reading)
  other = readings.get(last) else return rest
  least = least_change(rule, reading.at.micros() - other.at.micros()) else return rest
  max(rest, low_end(rule, other) + least)
}

// The lowest value is no more than any that's high enough for all those low ends.
proof fn lowest_is_least(
  rule: Rule,
  readings: [Reading],
  positions: [Size],
  reading: Reading,
  value: Int,
) {
  require value >= low_end(rule, reading)
  require every at in positions {
    at < readings.size
      and change_is_enough(rule, readings[at], reading, value - low_end(rule, readings[at]))
  }

  claim lowest_value(rule, readings, positions, reading) <= value

  if positions.size > 0 {
    lowest_is_least(rule, readings, positions[..positions.size - 1], reading, value)
  }
}

// Going by way of another moment can't force more of a change than going straight there.
proof fn least_changes_add_up(rule: Rule, first: Int, second: Int) {
  claim if least_change(rule, first) is some(a) and least_change(rule, second) is some(b) {
    least_change(rule, first + second) is some(both) and a + b <= both
  }
}

proof fn lowest_values_keep_up(
  rule: Rule,
  readings: [Reading],
  positions: [Size],
  from: Size,
  to: Reading,
) {
  require positions.has(from) and every at in positions { at < readings.size }

  spec start = lowest_value(rule, readings, positions, readings[from])
  spec end = lowest_value(rule, readings, positions, to)
  claim change_is_enough(rule, readings[from], to, end - start)

  elapsed = to.at.micros() - readings[from].at.micros()
  least = least_change(rule, elapsed) else return
  prove every at in positions {
    change_is_enough(rule, readings[at], readings[from], end - least - low_end(rule, readings[at]))
  } by {
    least_changes_add_up(rule, readings[from].at.micros() - readings[at].at.micros(), elapsed)
  }

  lowest_is_least(rule, readings, positions, readings[from], end - least)
}

proof fn enough_both_ways(rule: Rule, a: Reading, b: Reading, change: Int) {
  spec elapsed = b.at.micros() - a.at.micros()

  require rule is not :age
    and change_is_enough(rule, a, b, change)
    and change_is_enough(rule, b, a, -change)

  claim elapsed < 0 or keeps_rule(rule, change, parts_for(rule), elapsed)
}

proof fn lowest_is_within_margin(rule: Rule, readings: [Reading], positions: [Size], own: Size) {
  require rule is not :age and all_agree(rule, readings, positions) and positions.has(own)
  require every at in positions { readings[at].value is some(:number(_)) }
  claim is_within_margin(
    readings[own],
    lowest_value(rule, readings, positions, readings[own]),
    parts_for(rule),
  )

  lowest_is_least(rule, readings, positions, readings[own], high_end(rule, readings[own]))
}

// The history that's always as low as it can be explains them all.
proof fn consistent_has_history(rule: Rule, readings: [Reading], positions: [Size]) {
  require positions.size <= Size.max_items() and is_consistent(rule, readings, positions)
  require every reading in readings { rule.accepts(reading.value) }
  claim has_a_history(rule, readings, positions)

  if rule is :age {
    some_birth_explains(readings, positions)
    return
  }

  if positions.any(at => readings[at].value is some(:label(_))) { return }

  spec history = History {
    values: readings.map(reading => lowest_value(rule, readings, positions, reading)),
    parts: parts_for(rule),
  }

  prove every at in positions {
    is_within_margin(readings[at], history.values[at], history.parts)
  } by {
    lowest_is_within_margin(rule, readings, positions, at)
  }

  prove every from in positions {
    every to in positions {
      elapsed = readings[to].at.micros() - readings[from].at.micros()
      elapsed < 0
        or keeps_rule(rule, history.values[to] - history.values[from], history.parts, elapsed)
    }
  } by {
    lowest_values_keep_up(rule, readings, positions, from, readings[to])
    lowest_values_keep_up(rule, readings, positions, to, readings[from])
    enough_both_ways(rule, readings[from], readings[to], history.values[to] - history.values[from])
  }
}
