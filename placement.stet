// Turns readings into points, so that the sets of readings that keep a rule are exactly the sets of
// points that have its shape.
//
// A constant or advancing field has a baseline: what's left of the value once the expected advance
// is taken off. That's x, and the readings that agree make a window.
//
// For a field with limits, x is how far the value is ahead of the slowest change allowed, and y is
// how far it's ahead of the fastest. As time passes x can't fall and y can't rise, so the readings
// that agree make a chain. A rising field's slowest change is 0, and it has no fastest.
//
// For an age, x is how far back the latest birth that it allows is, so the younger comes first.
// Ages that share a birth make a window of less than a year.
//
// All of that is for readings that are exact. extents.stet widens a point by its reading's margin.

part extents, proofs/extents

import ./births { ages_agree, days_in_year, latest_birth }
import ./rules {
  Limits, Number, Period, Reading, Rule, Value, agree, allows, comes_before, is_lower, margin_of,
}
import ./search/points { Coordinate, Point, Shape, can_follow }
import ./search/stairs { Spot, is_below }
import ./search/windows { is_in_order }

// More than the difference of any two Numbers' units. A rate of this much in each microsecond
// stands in for a limit that isn't given, since only a change at a single moment exceeds it.
const unlimited: i128 = 1 << 64

const rising_limits = Limits { least: 0, per: 1us }

// A margin has no effect on a label, or on a reading that's missing.
pub fn is_exact(rule: Rule, reading: Reading) -> Bool {
  rule.leeway(reading) == 0 or reading.value is not some(:number(_))
}

pub fn shape_of(rule: Rule) -> Shape {
  match rule {
    :constant => :window(0)
    :advancing(pace) => :window(i128(pace.slack.units) * pace.per.micros())
    :rising | :limited(_) => :chain
    :age => :window(days_in_year - 1)
  }
}

// Returns a point for each reading that has a value, in the order that the searches need.
pub fn place(rule: Rule, readings: [Reading]) -> List<Point> {
  proved require every reading in readings {
    rule.accepts(reading.value) and is_exact(rule, reading)
  }

  claim is_placement(rule, readings, result)

  known = if rule is :constant { distinct_values(readings) } else { List<Value>() }
  var points = List<Point>()
  for position, reading in readings {
    invariant every point in points {
      point.position < position and is_point(rule, readings, known, point)
    }

    invariant every j in 0..points.size {
      every i in 0..j { points[i].position != points[j].position }
    }

    invariant every at in 0..position {
      readings[at].value is none or points.any(point => point.position == at)
    }

    value = reading.value else continue
    (x, y) = coordinates(rule, known, value, reading.at)
    points.push(Point { position, x, y, trust: reading.trust.units })
  }

  points.sort_with((a, b) => a.x < b.x or (a.x == b.x and a.y > b.y))
  prove every j in 0..points.size {
    every i in 0..j { is_faithful(rule, readings, points[i], points[j]) }
  } by {
    placed_pair(rule, readings, known, points[i], points[j])
  }

  points
}

// They're sorted so that the way a tie is broken doesn't depend on the order of the readings.
fn distinct_values(readings: [Reading]) -> List<Value> {
  claim every reading in readings {
    if reading.value is some(value) { result.has(value) }
  }

  claim are_ascending(result)

  var values = readings.filter_map(reading => reading.value)
  values.sort_with((a, b) => is_before(a, b))
  values.dedup()
  values
}

fn is_before(a: Value, b: Value) -> Bool {
  claim result == comes_before(a, b)

  match (a, b) {
    (:number(first), :number(second)) => first < second
    (:label(first), :label(second)) => first < second
    (:number(_), :label(_)) => true
    (:label(_), :number(_)) => false
  }
}

fn coordinates(rule: Rule, known: [Value], value: Value, at: Moment) -> (Coordinate, Coordinate) {
  proved require rule.accepts(value) and (rule is not :constant or known.has(value))
  claim is_at(rule, known, value, at, result.0, result.1)

  match (rule, value) {
    (:constant, _) => (known.find(value) else never, 0)
    (_, :label(_)) => never
    (:advancing(pace), :number(number)) => (lead(number, at, pace.amount, pace.per), 0)
    (:rising, :number(number)) => leads(number, at, rising_limits)
    (:limited(limits), :number(number)) => leads(number, at, limits)
    (:age, :number(age)) => (-latest_birth(age, at), 0)
  }
}

fn leads(number: Number, at: Moment, limits: Limits) -> (Coordinate, Coordinate) {
  x = match limits.least {
    some(least) => lead(number, at, least, limits.per)
    none => unlimited * at.micros() + number.units
  }

  y = match limits.most {
    some(most) => lead(number, at, most, limits.per)
    none => number.units - unlimited * at.micros()
  }

  (x, y)
}

// How far a number is ahead of one that has changed at this rate since the epoch. It's multiplied
// by the period, to keep it whole.
fn lead(number: Number, at: Moment, rate: Number, per: Period) -> Coordinate {
  i128(number.units) * per.micros() - i128(rate.units) * at.micros()
}

pub spec fn is_placement(rule: Rule, readings: [Reading], points: [Point]) -> Bool {
  is_in_order(points)
    and (every point in points {
      point.position < readings.size
        and readings[point.position].value is not none
        and point.trust == readings[point.position].trust.units
    })
    and (every at, reading in readings {
      reading.value is none or points.any(point => point.position == at)
    })
    and every j in 0..points.size {
      every i in 0..j {
        points[i].position != points[j].position
          and is_faithful(rule, readings, points[i], points[j])
      }
    }
}

// One point can follow another exactly when their readings agree. If they clash, the first is
// lower.
pub spec fn is_faithful(rule: Rule, readings: [Reading], a: Point, b: Point) -> Bool {
  a.position < readings.size
    and b.position < readings.size
    and can_follow(shape_of(rule), a, b) == agree(rule, readings[a.position], readings[b.position])
    and (can_follow(shape_of(rule), a, b)
      or is_lower(rule, readings[a.position], readings[b.position]))
}

spec fn are_ascending(values: [Value]) -> Bool {
  every j in 0..values.size {
    every i in 0..j { comes_before(values[i], values[j]) }
  }
}

spec fn is_point(rule: Rule, readings: [Reading], known: [Value], point: Point) -> Bool {
  reading = readings.get(point.position) else return false
  value = reading.value else return false
  point.trust == reading.trust.units and is_at(rule, known, value, reading.at, point.x, point.y)
}

spec fn is_at(rule: Rule, known: [Value], value: Value, at: Moment, x: Int, y: Int) -> Bool {
  match (rule, value) {
    (:constant, _) => known.find(value) == x
    (_, :label(_)) => false
    (:advancing(pace), :number(number)) => x == lead(number, at, pace.amount, pace.per)
    (:rising, :number(number)) => (x, y) == leads(number, at, rising_limits)
    (:limited(limits), :number(number)) => (x, y) == leads(number, at, limits)
    (:age, :number(age)) => x == -latest_birth(age, at)
  }
}

proof fn placed_pair(rule: Rule, readings: [Reading], known: [Value], a: Point, b: Point) {
  require is_point(rule, readings, known, a) and is_point(rule, readings, known, b)
  require is_exact(rule, readings[a.position]) and is_exact(rule, readings[b.position])
  require are_ascending(known)
  require a.x < b.x or (a.x == b.x and a.y >= b.y)
  claim is_faithful(rule, readings, a, b)

  ages_agree(readings[a.position], readings[b.position])
  if rule is :limited(limits) {
    limited_pair(limits, readings[a.position], readings[b.position])
  }
}
