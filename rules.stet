// The rules that a field can have, and what it means for readings to keep them.

part proofs/rules

import ./calendar { day_of }

// Numbers are exact decimals, so that a value on a limit, or two equal totals, never depend on
// rounding.
pub type Number = Decimal(6)

pub type Trust = Number where it > 0
pub type Value = number(Number) | label(Text)

Value is Shown {
  fn text(self) -> Text {
    match self {
      :number(number) => number.text().without_trailing_zeros()
      :label(label) => label
    }
  }
}

// How far a recorded number may be from the truth, either way.
pub type Margin = Number where it >= 0

// What one visit found for one field. The value is none if the field wasn't observed. A reading
// that has no margin of its own has the field's.
pub data Reading { at: Moment, value: Value?, trust: Trust = 1, margin: Margin? = none }

pub type Rule =
  | constant         // It never changes. This is the only rule that takes labels.
  | rising           // It never falls, though it may stay level.
  | advancing(Pace)  // It keeps step with time.
  | limited(Limits)  // It changes, but only so fast.
  | age              // It's an age in whole years, which goes up on each birthday.

pub type Period = Duration where it > 0s
pub type Slack = Number where it >= 0

// The value goes up by this amount in each period. The change between any two readings may be off
// by as much as the slack, which doesn't add up from one visit to the next.
pub data Pace { amount: Number, per: Period, slack: Slack = 0 }

// The least and the most that the value can change by in each period. A fall is negative, and a
// limit that's left out doesn't apply.
pub data Limits { least: Number? = none, most: Number? = none, per: Period }
  where are_in_order(least, most), "least can't be more than most"

fn are_in_order(least: Number?, most: Number?) -> Bool {
  if least is some(low) and most is some(high) { low <= high } else { true }
}

// Whether the rule can judge this value. A label can't rise or advance.
pub fn Rule.accepts(self, value: Value?) -> Bool {
  self is :constant or value is not some(:label(_))
}

// How far this reading's number may be off: in whole years for an age, and otherwise in millionths.
pub fn Rule.leeway(self, reading: Reading) -> Int {
  claim result >= 0

  margin = reading.margin else return 0
  if self is :age { margin.to_int(:floor) } else { margin.units }
}

// The package's claims are written in terms of these definitions, which are never compiled.

// Whether both readings have values, and true values within their margins can keep the rule.
pub spec fn agree(rule: Rule, a: Reading, b: Reading) -> Bool {
  opaque

  if a.value is none or b.value is none { return false }
  if rule is :constant and a.value is some(:label(_)) { return a.value == b.value }
  some(:number(from)) = a.value else return false
  some(:number(to)) = b.value else return false
  if rule is :age {
    return can_age(whole(to) - whole(from), whole(margin_of(a)) + whole(margin_of(b)), a.at, b.at)
  }

  error = margin_of(a).units + margin_of(b).units
  change = to.units - from.units
  elapsed = b.at.micros() - a.at.micros()
  if elapsed >= 0 {
    allows(rule, change, error, elapsed)
  } else {
    allows(rule, -change, error, -elapsed)
  }
}

// A field's margin is given to its readings before they're judged.
pub spec fn margin_of(reading: Reading) -> Margin { reading.margin else 0 }

// An age is rounded down to be judged.
pub spec fn whole(age: Number) -> Int { age.units.floor_div(1_000_000) }

// Whether so many birthdays, give or take the error, can pass between two moments. There's one in
// each whole year, and there may be another in the days that are left over.
spec fn can_age(birthdays: Int, error: Int, from: Moment, to: Moment) -> Bool {
  (first, second) = (day_of(from), day_of(to))
  years = second.year - first.year
  fewest = if (second.month, second.day) < (first.month, first.day) { years - 1 } else { years }
  most = if (second.month, second.day) > (first.month, first.day) { years + 1 } else { years }
  fewest - error <= birthdays <= most + error
}

// Whether a number can change by so many millionths, give or take the error, in so many
// microseconds. Rates are compared by multiplying across, so nothing is rounded.
pub spec fn allows(rule: Rule, change: Int, error: Int, elapsed: Int) -> Bool {
  can_be_level = 0 - error <= change <= error
  match rule {
    :constant => can_be_level
    :rising => if elapsed == 0 { can_be_level } else { change + error >= 0 }
    :advancing(pace) => {
      drift = change * pace.per.micros() - pace.amount.units * elapsed
      allowed = (pace.slack.units + error) * pace.per.micros()
      0 - allowed <= drift <= allowed
    }
    :limited(limits) => {
      period = limits.per.micros()
      (elapsed > 0 or can_be_level)
        and (if limits.least is some(least) { (change + error) * period >= least.units * elapsed })
        and (if limits.most is some(most) { (change - error) * period <= most.units * elapsed })
    }
    :age => false  // That depends on the dates, and not just on the time between them.
  }
}

// Whether the readings at these positions can all be true. The positions are in ascending order.
pub spec fn is_consistent(rule: Rule, readings: [Reading], positions: [Size]) -> Bool {
  (every at in positions { at < readings.size and readings[at].value is not none })
    and every j in 0..positions.size {
      every i in 0..j {
        positions[i] < positions[j] and agree(rule, readings[positions[i]], readings[positions[j]])
      }
    }
}

pub spec fn is_ascending(positions: [Size]) -> Bool {
  every j in 0..positions.size {
    every i in 0..j { positions[i] < positions[j] }
  }
}

pub spec fn total_trust(readings: [Reading], positions: [Size]) -> Int {
  positions.sum(at => if at < readings.size { readings[at].trust.units } else { 0 })
}

// Whether these readings can all be true, and no others that can are more trusted in total.
pub spec fn is_best(rule: Rule, readings: [Reading], positions: [Size]) -> Bool {
  is_consistent(rule, readings, positions) and every other: List<Size> {
    if is_consistent(rule, readings, other) {
      total_trust(readings, other) <= total_trust(readings, positions)
    }
  }
}

// Whether these positions include each confirmed reading that has a value.
pub spec fn keeps_confirmed(readings: [Reading], confirmed: [Size], positions: [Size]) -> Bool {
  every at in confirmed {
    at < readings.size and (readings[at].value is none or positions.has(at))
  }
}

// The same as `is_best`, among the sets that keep what's confirmed.
pub spec fn is_best_keeping(
  rule: Rule,
  readings: [Reading],
  confirmed: [Size],
  positions: [Size],
) -> Bool {
  is_consistent(rule, readings, positions)
    and keeps_confirmed(readings, confirmed, positions)
    and every other: List<Size> {
      if is_consistent(rule, readings, other) and keeps_confirmed(readings, confirmed, other) {
        total_trust(readings, other) <= total_trust(readings, positions)
      }
    }
}

// Whether the readings at both positions have values, and can't both be true.
pub spec fn clash(rule: Rule, readings: [Reading], first: Size, second: Size) -> Bool {
  first < readings.size
    and second < readings.size
    and readings[first].value is not none
    and readings[second].value is not none
    and not agree(rule, readings[first], readings[second])
}

// Wherever the two sets clash, the kept one has the lower value.
pub spec fn is_lower_in_clashes(
  rule: Rule,
  readings: [Reading],
  kept: [Size],
  other: [Size],
) -> Bool {
  every at in kept {
    every other_at in other {
      at < readings.size
        and other_at < readings.size
        and (agree(rule, readings[at], readings[other_at])
          or is_lower(rule, readings[at], readings[other_at]))
    }
  }
}

// Of two readings that clash, whether the first is the lower.
pub spec fn is_lower(rule: Rule, a: Reading, b: Reading) -> Bool {
  from = a.value else return false
  to = b.value else return false
  :number(first) = from else return comes_before(from, to)
  :number(second) = to else return comes_before(from, to)
  change = second.units - first.units
  elapsed = b.at.micros() - a.at.micros()
  match rule {
    :constant | :rising => change > 0
    :advancing(pace) => change * pace.per.micros() > pace.amount.units * elapsed
    :limited(limits) => {
      if elapsed == 0 { return change > 0 }

      // The second has either risen too fast since the first, or too slowly on the way to it.
      limit = if elapsed > 0 { limits.most } else { limits.least }
      limit is some(rate) and change * limits.per.micros() > rate.units * elapsed
    }
    :age => whole(second) - day_of(b.at).year > whole(first) - day_of(a.at).year
  }
}

// Numbers come before labels, which go in byte order.
pub spec fn comes_before(a: Value, b: Value) -> Bool {
  match a {
    :number(first) => if b is :number(second) { first < second }
    :label(first) => b is :label(second) and first < second
  }
}

// Whether a reading agrees with all of those at these positions.
pub spec fn fits(rule: Rule, readings: [Reading], positions: [Size], reading: Reading) -> Bool {
  every at in positions { at < readings.size and agree(rule, readings[at], reading) }
}

// Whether a value belongs in the range of a suspect, which it does if it would fit in its place.
// An age's range ends at whole years, so the whole age at or above the value has to fit as well,
// and both ends have to be Numbers.
pub spec fn is_in_range(
  rule: Rule,
  readings: [Reading],
  kept: [Size],
  suspect: Reading,
  value: Value,
) -> Bool {
  fits(rule, readings, kept, Reading { ..suspect, value })
    and if rule is :age and value is :number(age) {
      below = whole(age) * 1_000_000
      above = if below == age.units { below } else { below + 1_000_000 }
      Int.min_value() <= below
        and above <= Int.max_value()
        and fits(rule, readings, kept, Reading { ..suspect, value: :number(Number.units(above)) })
    }
}
