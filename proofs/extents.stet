// Why two readings clash exactly when one's extent is below the other's.

part of placement

proof fn widened_pair(rule: Rule, known: [Value], first: Reading, second: Reading) {
  require rule.accepts(first.value) and rule.accepts(second.value)
  require known.size <= Size.max_items() and are_ascending(known)
  require if rule is :constant and first.value is some(value) { known.has(value) }
  require if rule is :constant and second.value is some(value) { known.has(value) }
  claim if extent_of(rule, known, first) is some(a) and extent_of(rule, known, second) is some(b) {
    is_true_to(rule, first, second, a, b)
  } by {
    // Each rule places its readings in its own way.
    cases rule
  }

  ages_agree(first, second)
  if rule is :limited(limits) { limited_pair(limits, first, second) }
  if rule is :rising { limited_pair(rising_limits, first, second) }
}

proof fn limited_pair(limits: Limits, first: Reading, second: Reading) {
  claim if first.value is some(:number(from)) and second.value is some(:number(to)) {
    is_true_to(
      :limited(limits),
      first,
      second,
      in_plane(from, first.at, margin_of(first).units, limits),
      in_plane(to, second.at, margin_of(second).units, limits),
    )
  }

  some(:number(from)) = first.value else return
  some(:number(to)) = second.value else return
  change = to.units - from.units
  error = margin_of(first).units + margin_of(second).units
  elapsed = second.at.micros() - first.at.micros()
  below_is_outrun(limits, from, first, to, second)

  // Either reading may be the one that's below.
  below_is_outrun(limits, to, second, from, first)

  // The rule is stated from the earlier reading to the later.
  if elapsed >= 0 {
    allowed_unless_outrun(limits, change, error, elapsed)
  } else {
    allowed_unless_outrun(limits, -change, error, -elapsed)
  }
}

// A change of at least this much is more than either limit would make in this time.
spec fn outruns(limits: Limits, change: Int, elapsed: Int) -> Bool {
  period = limits.per.micros()
  (if limits.least is some(least) {
    change * period > least.units * elapsed
  } else {
    change + unlimited * elapsed > 0
  })
    and if limits.most is some(most) {
      change * period > most.units * elapsed
    } else {
      change > unlimited * elapsed
    }
}

proof fn below_is_outrun(
  limits: Limits,
  from: Number,
  first: Reading,
  to: Number,
  second: Reading,
) {
  spec a = in_plane(from, first.at, margin_of(first).units, limits)
  spec b = in_plane(to, second.at, margin_of(second).units, limits)
  spec error = margin_of(first).units + margin_of(second).units

  claim is_below(a.low, a.past)
  claim is_below(a.past, b.low)
    == outruns(limits, to.units - from.units - error, second.at.micros() - first.at.micros())
}

proof fn allowed_unless_outrun(limits: Limits, change: Int, error: Int, elapsed: Int) {
  require elapsed >= 0 and error >= 0 and change.abs() < unlimited
  claim allows(:limited(limits), change, error, elapsed)
    == not (outruns(limits, change - error, elapsed) or outruns(limits, -change - error, -elapsed))
}
