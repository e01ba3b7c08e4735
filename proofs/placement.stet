// Why two readings clash exactly when one's extent is below the other's, or for exact readings,
// when one's point can't follow the other's.

part of placement

spec fn are_ascending(labels: [Str]) -> Bool {
  every j in 0..labels.size {
    every i in 0..j { labels[i] < labels[j] }
  }
}

spec fn is_listed(labels: [Str], value: Value?) -> Bool {
  if value is some(:label(label)) { labels.has(label) }
}

spec fn is_point(rule: Rule, readings: [Reading], labels: [Str], point: Point) -> Bool {
  reading = readings.get(point.position) else return false
  value = reading.value else return false
  point.trust == reading.trust.units and is_at(rule, labels, value, reading.at, point.x, point.y)
}

// What a value's coordinates come to, under each rule.
spec fn is_at(rule: Rule, labels: [Str], value: Value, at: Moment, x: Int, y: Int) -> Bool {
  match (rule, value) {
    (:constant, :label(label)) =>
      labels.find(label) is some(index) and x == first_label + index and y == 0
    (_, :label(_)) => false
    (:constant, :number(number)) => x == number.units and y == 0
    (:advancing(pace), :number(number)) =>
      x == ahead_of(number, at, pace.amount, pace.per) and y == 0
    (:rising, :number(number)) => (x, y) == ahead_of_limits(number, at, rising_limits)
    (:limited(limits), :number(number)) => (x, y) == ahead_of_limits(number, at, limits)
    (:age, :number(age)) => x == -latest_birth(age, at) and y == 0
  }
}

spec fn ahead_of(number: Number, at: Moment, rate: Number, per: Period) -> Int {
  number.units * per.micros() - rate.units * at.micros()
}

spec fn ahead_of_limits(number: Number, at: Moment, limits: Limits) -> (Int, Int) {
  x = match limits.least {
    some(least) => ahead_of(number, at, least, limits.per)
    none => number.units + unlimited_rate * at.micros()
  }

  y = match limits.most {
    some(most) => ahead_of(number, at, most, limits.per)
    none => number.units - unlimited_rate * at.micros()
  }

  (x, y)
}

// An exact reading's point is the low end of its extent, so they tell the same readings apart.
proof fn placed_pair(rule: Rule, readings: [Reading], labels: [Str], a: Point, b: Point) {
  require is_point(rule, readings, labels, a) and is_point(rule, readings, labels, b)
  require is_exact(rule, readings[a.position]) and is_exact(rule, readings[b.position])
  require labels.size <= Size.max_items() and are_ascending(labels)
  require a.x < b.x or (a.x == b.x and a.y >= b.y)
  claim is_faithful(rule, readings, a, b)

  widened_pair(rule, labels, readings[a.position], readings[b.position])
}

proof fn widened_pair(rule: Rule, labels: [Str], first: Reading, second: Reading) {
  require rule.accepts(first.value) and rule.accepts(second.value)
  require labels.size <= Size.max_items() and are_ascending(labels)
  require is_listed(labels, first.value) and is_listed(labels, second.value)
  claim if extent_of(rule, labels, first) is some(a)
      and extent_of(rule, labels, second) is some(b) {
    is_true_to(rule, first, second, a, b)
  } by {
    // Each rule places its readings in its own way.
    cases rule
  }

  ages_agree(first, second)
  if rule is :limited(limits) { limited_pair(limits, first, second) }
  if rule is :rising { limited_pair(rising_limits, first, second) }
}

proof fn limited_pair(limits: Limits, first: Reading, second: Reading) {
  claim if first.value is some(:number(_))
      and second.value is some(:number(_))
      and extent_of(:limited(limits), [], first) is some(a)
      and extent_of(:limited(limits), [], second) is some(b) {
    is_true_to(:limited(limits), first, second, a, b)
  }

  some(:number(from)) = first.value else return
  some(:number(to)) = second.value else return
  change = to.units - from.units
  error = margin_of(first).units + margin_of(second).units
  elapsed = second.at.micros() - first.at.micros()
  below_is_outrun(limits, from, first, to, second)

  // Either reading may be the one that's below.
  below_is_outrun(limits, to, second, from, first)

  // The rule is stated from the earlier reading to the later.
  if elapsed >= 0 {
    allowed_unless_outrun(limits, change, error, elapsed)
  } else {
    allowed_unless_outrun(limits, -change, error, -elapsed)
  }
}

// A change of at least this much is more than either limit would make in this time.
spec fn outruns(limits: Limits, change: Int, elapsed: Int) -> Bool {
  period = limits.per.micros()
  (if limits.least is some(least) {
    change * period > least.units * elapsed
  } else {
    change + unlimited_rate * elapsed > 0
  })
    and if limits.most is some(most) {
      change * period > most.units * elapsed
    } else {
      change > unlimited_rate * elapsed
    }
}

proof fn below_is_outrun(
  limits: Limits,
  from: Number,
  first: Reading,
  to: Number,
  second: Reading,
) {
  spec error = margin_of(first).units + margin_of(second).units
  spec elapsed = second.at.micros() - first.at.micros()

  require first.value == :number(from) and second.value == :number(to)

  claim if extent_of(:limited(limits), [], first) is some(a)
      and extent_of(:limited(limits), [], second) is some(b) {
    is_below(a.low, a.past)
      and is_below(a.past, b.low) == outruns(limits, to.units - from.units - error, elapsed)
  }
}

proof fn allowed_unless_outrun(limits: Limits, change: Int, error: Int, elapsed: Int) {
  require elapsed >= 0 and error >= 0 and change.abs() < unlimited_rate
  claim allows(:limited(limits), change, error, elapsed)
    == not (outruns(limits, change - error, elapsed) or outruns(limits, -change - error, -elapsed))
}
