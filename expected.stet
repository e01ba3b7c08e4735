// Works out which values a suspect could have had, given the readings that are kept.

import ./births { BirthNumber, age_at, ages_agree, days_in_year, latest_birth }
import ./rules {
  Number, Period, Reading, Rule, Value, agree, fits, is_consistent, is_in_range, margin_of, whole,
}

// A range includes its ends.
pub type Expected =
  | exactly(Value)
  | at_least(Number)
  | at_most(Number)
  | between(Number, Number)
  | no_number  // What the rule calls for needs more than six places, or is too large for a Number.

pub fn Expected.includes(self, value: Value) -> Bool {
  match self {
    :exactly(only) => value == only
    :at_least(low) => value is :number(number) and low <= number
    :at_most(high) => value is :number(number) and number <= high
    :between(low, high) => value is :number(number) and low <= number <= high
    :no_number => false
  }
}

Expected is Shown {
  fn text(self) -> Text {
    match self {
      :exactly(value) => "{value}"
      :at_least(low) => "at least {Value.number(low)}"
      :at_most(high) => "at most {Value.number(high)}"
      :between(low, high) => "{Value.number(low)} to {Value.number(high)}"
      :no_number => "a value that a Number can't hold"
    }
  }
}

// The kept readings that are enough to decide every range. For ages those are the youngest and the
// oldest, allowing for their margins, which saves working out every date again for each suspect.
pub fn deciding(rule: Rule, readings: [Reading], kept: [Size]) -> List<Size> {
  proved require is_consistent(rule, readings, kept)
  proved require every reading in readings { rule.accepts(reading.value) }
  claim decides_alike(rule, readings, result, kept) and result.is_empty() == kept.is_empty()

  if rule is not :age or kept.is_empty() { return kept }
  births = kept.map(position => widened_birth(readings[position]))
  youngest = kept[births.find_max_by(((earlier, _)) => earlier) else never]
  oldest = kept[births.find_min_by(((_, later)) => later) else never]
  prove every reading: Reading {
    if agree(:age, readings[youngest], reading) and agree(:age, readings[oldest], reading) {
      every position in kept { agree(:age, readings[position], reading) }
    }
  } by {
    ages_agree(readings[youngest], reading)
    ages_agree(readings[oldest], reading)
    prove every position in kept { agree(:age, readings[position], reading) } by {
      ages_agree(readings[position], reading)
    }
  }

  kept.filter(position => position == youngest or position == oldest)
}

pub spec fn decides_alike(rule: Rule, readings: [Reading], few: [Size], kept: [Size]) -> Bool {
  is_consistent(rule, readings, few) and every reading: Reading {
    fits(rule, readings, few, reading) == fits(rule, readings, kept, reading)
  }
}

fn birth_of(reading: Reading) -> BirthNumber {
  proved require reading.value is some(:number(_))

  some(:number(age)) = reading.value else never
  latest_birth(age, reading.at)
}

// The latest birth that an age allows, moved back and forward by its margin.
fn widened_birth(reading: Reading) -> (Int, Int) {
  proved require reading.value is some(:number(_))

  (birth, reach) = (birth_of(reading), days_in_year * Rule.age.leeway(reading))
  (birth - reach, birth + reach)
}

pub fn expected_at(rule: Rule, readings: [Reading], kept: [Size], suspect: Reading) -> Expected {
  proved require kept.size > 0 and is_consistent(rule, readings, kept)
  proved require every reading in readings { rule.accepts(reading.value) }
  claim every value: Value {
    result.includes(value) == is_in_range(rule, readings, kept, suspect, value)
  }

  if rule is :age { return expected_age(readings, kept, suspect) }
  own = rule.leeway(suspect)

  // One label or one exact number settles a constant field.
  if rule is :constant {
    first = readings[kept[0]]
    value = first.value else never
    if value is :label(_) or (own == 0 and rule.leeway(first) == 0) { return :exactly(value) }
  }

  // The bounds are multiplied by the period, so that they stay exact until they're rounded inward.
  // The suspect's own margin widens them at the end, so they start that far inside a Number's
  // range.
  period = period_of(rule).micros()
  reach = i128(own) * period
  var low = i128(Int.min_value()) * period + reach, high = i128(Int.max_value()) * period - reach
  for done, position in kept {
    invariant every number: Number {
      (low - reach <= number.units * period <= high + reach)
        == fits(rule, readings, kept[..done], Reading { ..suspect, value: :number(number) })
    }

    reading = readings[position]
    some(:number(from)) = reading.value else never
    (least, most) = change_within(rule, suspect.at - reading.at)
    start = i128(from.units) * period

    // These are the values that agree with this one reading.
    spec leeway = reach + margin_of(reading).units * period
    prove every number: Number {
      agree(rule, reading, Reading { ..suspect, value: :number(number) })
        == (start + least - leeway <= number.units * period <= start + most + leeway)
    }

    // This loop is most of the work, so an exact reading skips the margin's arithmetic.
    if reading.margin is some(margin) {
      low = max(low, start + least - i128(margin.units) * period)
      high = min(high, start + most + i128(margin.units) * period)
    } else {
      low = max(low, start + least)
      high = min(high, start + most)
    }
  }

  range_of(-((reach - low).floor_div(period)), (high + reach).floor_div(period))
}

// A year of age, in a Number's units.
const one_year = Number(1).units

// The greatest whole age that a Number can hold. The least is its negative.
const greatest_age = Int.max_value() / one_year

fn expected_age(readings: [Reading], kept: [Size], suspect: Reading) -> Expected {
  proved require kept.size > 0 and is_consistent(:age, readings, kept)
  proved require every reading in readings { Rule.age.accepts(reading.value) }
  claim every value: Value {
    result.includes(value) == is_in_range(:age, readings, kept, suspect, value)
  }

  var low = -greatest_age, high = greatest_age
  for done, position in kept {
    invariant every age: Number {
      (low <= whole(age) <= high)
        == (whole(age) >= -greatest_age
          and fits(:age, readings, kept[..done], Reading { ..suspect, value: :number(age) }))
    }

    latest = birth_of(readings[position])
    error = Rule.age.leeway(suspect) + Rule.age.leeway(readings[position])
    least = age_at(latest, suspect.at) - error
    most = age_at(latest - (days_in_year - 1), suspect.at) + error
    prove every age: Number {
      agree(:age, readings[position], Reading { ..suspect, value: :number(age) })
        == (least <= whole(age) <= most)
    } by {
      ages_agree(readings[position], Reading { ..suspect, value: :number(age) })
    }

    low = max(low, least)
    high = min(high, most)
  }

  range_of(i128(low) * one_year, i128(high) * one_year)
}

fn range_of(low: i128, high: i128) -> Expected {
  require low >= Int.min_value() and high <= Int.max_value()
  claim every value: Value {
    result.includes(value) == (value is :number(number) and low <= number.units <= high)
  }

  if low > high { return :no_number }
  (first, last) = (Number.units(Int(low)), Number.units(Int(high)))
  if low == high { return :exactly(:number(first)) }
  if high == Int.max_value() { return :at_least(first) }
  if low == Int.min_value() { return :at_most(last) }
  :between(first, last)
}

fn period_of(rule: Rule) -> Period {
  proved require rule is not :age

  match rule {
    :constant | :rising => 1us
    :advancing(pace) => pace.per
    :limited(limits) => limits.per
    :age => never
  }
}

type Change = i128 where -(1 << 125) <= it <= 1 << 125

// More than any change between two Numbers, times any period.
const unlimited_change: Change = 1 << 125

// The least and the most that a number can change by, times the rule's period. The time is negative
// when looking back from a later reading.
fn change_within(rule: Rule, time: Duration) -> (Change, Change) {
  proved require rule is not :age

  elapsed = i128(time.abs().micros())
  (least, most): (Change, Change) = match rule {
    :constant => (0, 0)
    :rising | :limited(_) if elapsed == 0 => (0, 0)
    :rising => (0, unlimited_change)
    :advancing(pace) => {
      slack = i128(pace.slack.units) * pace.per.micros()
      (elapsed * pace.amount.units - slack, elapsed * pace.amount.units + slack)
    }
    :limited(limits) => (
      if limits.least is some(rate) { elapsed * rate.units } else { -unlimited_change },
      if limits.most is some(rate) { elapsed * rate.units } else { unlimited_change },
    )
    :age => never
  }

  if time >= 0s { (least, most) } else { (-most, -least) }
}
