// Turns readings that have margins into extents, so that two readings clash exactly when one is
// wholly below the other.
//
// A rule that makes a window has no use for y, and each reading reaches further by the window's
// width.

part of placement

// low is the least that the true value could be, and past is just above the most.
pub data Extent { low: Spot, past: Spot }

pub Extent is Ordered

// This is above any number and its margin.
const first_label: i128 = 1 << 65

// Returns each reading's extent, or none if it has no value.
pub fn extents_of(rule: Rule, readings: [Reading]) -> List<Extent?> {
  proved require every reading in readings { rule.accepts(reading.value) }
  claim are_extents(rule, readings, result)

  known = if rule is :constant { distinct_values(readings) } else { List<Value>() }
  extents = readings.map(reading => extent_of(rule, known, reading))
  prove every i, first in extents {
    every j, second in extents {
      if first is some(a) and second is some(b) { is_true_to(rule, readings[i], readings[j], a, b) }
    }
  } by {
    widened_pair(rule, known, readings[i], readings[j])
  }

  extents
}

fn extent_of(rule: Rule, known: [Value], reading: Reading) -> Extent? {
  proved require rule.accepts(reading.value)
  proved require if rule is :constant and reading.value is some(value) { known.has(value) }
  claim (result is none) == (reading.value is none)

  value = try reading.value
  :number(number) = value else return in_line(first_label + (known.find(value) else never), 0, 0)
  leeway = i128(rule.leeway(reading))
  match rule {
    :constant => in_line(number.units, leeway, 0)
    :rising => in_plane(number, reading.at, leeway, rising_limits)
    :limited(limits) => in_plane(number, reading.at, leeway, limits)
    :advancing(pace) => {
      period = pace.per.micros()
      in_line(
        lead(number, reading.at, pace.amount, pace.per),
        leeway * period,
        i128(pace.slack.units) * period,
      )
    }
    :age => in_line(-latest_birth(number, reading.at), leeway * days_in_year, days_in_year - 1)
  }
}

fn in_line(x: Coordinate, reach: Coordinate, width: Coordinate) -> Extent {
  Extent { low: Spot { x: x - reach, y: 0 }, past: Spot { x: x + reach + width + 1, y: 0 } }
}

fn in_plane(number: Number, at: Moment, leeway: i128, limits: Limits) -> Extent {
  proved require 0 <= leeway <= Int.max_value()

  (x, y) = leads(number, at, limits)

  // Where there's a limit, a lead is multiplied by the period.
  across = if limits.least is none { leeway } else { leeway * limits.per.micros() }
  up = if limits.most is none { leeway } else { leeway * limits.per.micros() }
  Extent { low: Spot { x: x - across, y: y - up }, past: Spot { x: x + across + 1, y: y + up + 1 } }
}

pub spec fn are_extents(rule: Rule, readings: [Reading], extents: [Extent?]) -> Bool {
  extents.size == readings.size
    and (every at, reading in readings { (extents[at] is none) == (reading.value is none) })
    and every i, first in extents {
      every j, second in extents {
        if first is some(a) and second is some(b) {
          is_true_to(rule, readings[i], readings[j], a, b)
        }
      }
    }
}

// Two readings agree unless one's extent is below the other's, and then that one is the lower.
pub spec fn is_true_to(rule: Rule, first: Reading, second: Reading, a: Extent, b: Extent) -> Bool {
  is_below(a.low, a.past)
    and agree(rule, first, second) == not (is_below(a.past, b.low) or is_below(b.past, a.low))
    and if is_below(a.past, b.low) { is_lower(rule, first, second) }
}
