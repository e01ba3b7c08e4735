// Why ages agree exactly when one birth explains them.

part of proved

proof fn true_ages_are_consistent(born: Birth, readings: [Reading], positions: [Size]) {
  require is_ascending(positions) and explains_all(born, readings, positions)
  claim is_consistent(:age, readings, positions)

  prove every a in positions {
    every b in positions { agree(:age, readings[a], readings[b]) }
  } by {
    true_ages_agree(born, readings[a], readings[b])
  }
}

proof fn true_ages_agree(born: Birth, a: Reading, b: Reading) {
  claim if explains(born, a) and explains(born, b) { agree(:age, a, b) }

  explains_by_numbers(born, a)
  explains_by_numbers(born, b)
  ages_agree(a, b)
}

// The births that explain an age are an unbroken run, which ends at its birth_number.
proof fn explains_by_numbers(born: Birth, reading: Reading) {
  spec back = birth_number(reading) - number_of(born)
  claim if reading.value is some(:number(_)) {
    explains(born, reading) == (0 <= back < days_in_year * (1 + 2 * whole(margin_of(reading))))
  }
}

spec fn number_of(born: Birth) -> Int {
  days_in_year * born.year + 31 * (born.month - 1) + born.day - 1
}

proof fn lower_is_younger(born: Birth, lower: Reading, other_born: Birth, higher: Reading) {
  require explains(born, lower) and explains(other_born, higher)
  require is_lower(:age, lower, higher) and not agree(:age, lower, higher)
  claim is_earlier(other_born, born)
}

// If every two ages agree, the latest birth that the oldest allows gives them all.
proof fn some_birth_explains(readings: [Reading], positions: [Size]) {
  require is_consistent(:age, readings, positions)
  require every reading in readings { Rule.age.accepts(reading.value) }
  claim any born: Birth { explains_all(born, readings, positions) }

  oldest = positions.min_by(at => birth_number(readings[at])) else {
    prove explains_all(Birth { year: 0, month: 1, day: 1 }, readings, positions)
    return
  }

  born = birth_from(readings[oldest])
  prove every at in positions { explains(born, readings[at]) } by {
    oldest_explains(readings[oldest], readings[at])
  }
}

spec fn birth_number(reading: Reading) -> Int {
  some(:number(age)) = reading.value else return 0
  latest_birth(age, reading.at) + days_in_year * whole(margin_of(reading))
}

// The birth of someone whose birthday it was, and who was as young as the margin allows.
spec fn birth_from(reading: Reading) -> Birth {
  today = day_of(reading.at)
  age = if reading.value is some(:number(number)) { whole(number) } else { 0 }
  Birth { year: today.year - age + whole(margin_of(reading)), month: today.month, day: today.day }
}

proof fn oldest_explains(oldest: Reading, other: Reading) {
  require agree(:age, oldest, other) and birth_number(oldest) <= birth_number(other)
  claim explains(birth_from(oldest), other)

  ages_agree(oldest, other)
  prove number_of(birth_from(oldest)) == birth_number(oldest)
  explains_by_numbers(birth_from(oldest), other)
}

// One kept age is enough to narrow another to two in a row.
proof fn range_is_narrow(
  readings: [Reading],
  kept: [Size],
  suspect: Reading,
  first: Number,
  second: Number,
) {
  require margin_of(suspect) < 1 and every reading in readings { margin_of(reading) < 1 }
  claim if kept.size > 0
      and is_in_range(:age, readings, kept, suspect, :number(first))
      and is_in_range(:age, readings, kept, suspect, :number(second)) {
    second.units - first.units <= 1_000_000
  }
}
