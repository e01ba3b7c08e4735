// Why two readings clash exactly when one's extent is below the other's, or for exact readings,
// when one's point can't follow the other's.

part of placement

spec fn are_ascending(labels: [Str]) -> Bool {
  every j in 0..labels.size {
    every i in 0..j { labels[i] < labels[j] }
  }
}

spec fn Layout.can_place(self, value: Value?) -> Bool {
  if value is some(:label(label)) { @rule is :constant and @labels.has(label) }
}

spec fn is_point(layout: Layout, readings: [Reading], point: Point) -> Bool {
  reading = readings.get(point.position) else return false
  value = reading.value else return false
  point.trust == reading.trust.units
    and layout.can_place(value)
    and layout.is_at(value, reading.at, point.x, point.y)
}

// What a value's coordinates come to, under each rule.
spec fn Layout.is_at(self, value: Value, at: Moment, x: Int, y: Int) -> Bool {
  match (@rule, value) {
    (_, :label(label)) => @labels.find(label) is some(index) and x == first_label + index and y == 0
    (:constant, :number(number)) => x == number.units and y == 0
    (:advancing(pace), :number(number)) =>
      x == ahead_of(number, at, pace.amount, pace.per) and y == 0
    (:rising, :number(number)) => (x, y) == ahead_of_limits(number, at, rising_limits)
    (:limited(limits), :number(number)) => (x, y) == ahead_of_limits(number, at, limits)
    (:age, :number(age)) => x == -latest_birth(age, at) and y == 0
  }
}

spec fn ahead_of(number: Number, at: Moment, rate: Number, per: Period) -> Int {
  number.units * per.micros() - rate.units * at.micros()
}

spec fn ahead_of_limits(number: Number, at: Moment, limits: Limits) -> (Int, Int) {
  x = match limits.least {
    some(least) => ahead_of(number, at, least, limits.per)
    none => number.units + unlimited_rate * at.micros()
  }

  y = match limits.most {
    some(most) => ahead_of(number, at, most, limits.per)
    none => number.units - unlimited_rate * at.micros()
  }

  (x, y)
}

// An exact reading's point is the low end of its extent, so they tell the same readings apart.
proof fn placed_pair(layout: Layout, readings: [Reading], a: Point, b: Point) {
  require is_point(layout, readings, a) and is_point(layout, readings, b)
  require is_exact(layout.rule, readings[a.position])
    and is_exact(layout.rule, readings[b.position])
  require a.x < b.x or (a.x == b.x and a.y >= b.y)
  claim is_faithful(layout.rule, readings, a, b)

  widened_pair(layout, readings[a.position], readings[b.position])
}

proof fn widened_pair(layout: Layout, first: Reading, second: Reading) {
  spec rule = layout.rule

  require layout.can_place(first.value) and layout.can_place(second.value)

  claim if layout.extent_of(first) is some(a) and layout.extent_of(second) is some(b) {
    is_true_to(rule, first, second, a, b)
  } by {
    // Each rule places its readings in its own way.
    cases rule
  }

  ages_agree(first, second)
  if layout.extent_of(first) is some(a) and layout.extent_of(second) is some(b) {
    if rule is :limited(limits) { limited_pair(limits, first, second, a, b) }
    if rule is :rising { limited_pair(rising_limits, first, second, a, b) }
  }
}

// What a number's extent comes to under limits. Where there's a limit, its period scales the
// margin.
spec fn is_extent_within(limits: Limits, reading: Reading, extent: Extent) -> Bool {
  some(:number(number)) = reading.value else return false
  (x, y) = ahead_of_limits(number, reading.at, limits)
  margin = margin_of(reading).units
  across = if limits.least is none { margin } else { margin * limits.per.micros() }
  up = if limits.most is none { margin } else { margin * limits.per.micros() }
  extent.low.x == x - across
    and extent.low.y == y - up
    and extent.past.x == x + across + 1
    and extent.past.y == y + up + 1
}

proof fn limited_pair(limits: Limits, first: Reading, second: Reading, a: Extent, b: Extent) {
  require is_extent_within(limits, first, a) and is_extent_within(limits, second, b)
  claim is_true_to(:limited(limits), first, second, a, b)

  some(:number(from)) = first.value else return
  some(:number(to)) = second.value else return
  change = to.units - from.units
  error = margin_of(first).units + margin_of(second).units
  elapsed = second.at.micros() - first.at.micros()

  // Either reading may be the one that's below.
  below_is_outrun(limits, first, second, a, b)
  below_is_outrun(limits, second, first, b, a)

  // The rule is stated from the earlier reading to the later.
  if elapsed >= 0 {
    allowed_unless_outrun(limits, change, error, elapsed)
  } else {
    allowed_unless_outrun(limits, -change, error, -elapsed)
  }
}

// A change of at least this much is more than either limit would make in this time.
spec fn outruns(limits: Limits, change: Int, elapsed: Int) -> Bool {
  period = limits.per.micros()
  (if limits.least is some(least) {
    change * period > least.units * elapsed
  } else {
    change + unlimited_rate * elapsed > 0
  })
    and if limits.most is some(most) {
      change * period > most.units * elapsed
    } else {
      change > unlimited_rate * elapsed
    }
}

proof fn below_is_outrun(limits: Limits, first: Reading, second: Reading, a: Extent, b: Extent) {
  spec error = margin_of(first).units + margin_of(second).units
  spec elapsed = second.at.micros() - first.at.micros()

  require is_extent_within(limits, first, a) and is_extent_within(limits, second, b)

  claim is_below(a.low, a.past)
  claim if first.value is some(:number(from)) and second.value is some(:number(to)) {
    is_below(a.past, b.low) == outruns(limits, to.units - from.units - error, elapsed)
  }
}

proof fn allowed_unless_outrun(limits: Limits, change: Int, error: Int, elapsed: Int) {
  require elapsed >= 0 and error >= 0 and change.abs() < unlimited_rate
  claim allows(:limited(limits), change, error, elapsed)
    == not (outruns(limits, change - error, elapsed) or outruns(limits, -change - error, -elapsed))
}
