import ./rules { Margin, Pace }
import ./tests/support/builders { on_day }

// Whether the searches would let both readings be kept.
fn fit(rule: Rule, a: Reading, b: Reading) -> Bool {
  [first, second] = place(rule, [a, b]) else panic("each reading has a point")
  match shape_of(rule) {
    :chain => first.y >= second.y
    :window(width) => second.x - first.x <= width
  }
}

test "a reading with no value has no point" {
  readings = [on_day(0, 5), Reading { at: Moment.epoch(), value: none }, on_day(2, 4)]
  expect place(:rising, readings).map(point => point.position) == [2, 0]
}

test "a constant field's values have to be equal" {
  oak = Reading { at: Moment.epoch(), value: :label("oak") }
  expect fit(:constant, oak, Reading { ..oak, at: Moment.epoch() + 24h })
  expect not fit(:constant, oak, Reading { ..oak, value: :label("Oak") })
  expect not fit(:constant, Reading { ..oak, value: :label("5") }, on_day(0, 5))
  expect fit(:constant, on_day(0, 5), on_day(9, 5))
}

test "a rising field may stay level, but can't fall or have two values at once" {
  expect fit(:rising, on_day(0, 5), on_day(1, 5)) and fit(:rising, on_day(1, 900), on_day(0, 5))
  expect not fit(:rising, on_day(0, 5), on_day(1, 4.999999))
  expect fit(:rising, on_day(0, 5), on_day(0, 5)) and not fit(:rising, on_day(0, 5), on_day(0, 6))
}

test "an advancing field may be off by its slack, and no more" {
  rule = Rule.advancing(Pace { amount: 1, per: 72h, slack: 0.5 })
  expect fit(rule, on_day(0, 5), on_day(6, each(6.5, 7.5)))
  expect not fit(rule, on_day(0, 5), on_day(6, each(6.499999, 7.500001)))
}

test "a limited field may change as fast as its limits, and no faster" {
  rule = Rule.limited(Limits { least: -1, most: 2, per: 24h })
  expect fit(rule, on_day(0, 5), on_day(3, each(2.0, 11.0)))
  expect not fit(rule, on_day(0, 5), on_day(3, each(1.999999, 11.000001)))
}

test "a limit that's left out doesn't apply" {
  rule = Rule.limited(Limits { most: 2, per: 24h })
  expect fit(rule, on_day(0, 5), on_day(1, Number.units(Int.min_value())))
  expect not fit(rule, on_day(0, 5), on_day(0, 4))
}

// Whether neither reading's extent is below the other's, with these margins.
fn overlap(rule: Rule, a: Reading, b: Reading, margins: (Margin, Margin)) -> Bool {
  readings = [Reading { ..a, margin: margins.0 }, Reading { ..b, margin: margins.1 }]
  [some(first), some(second)] = extents_of(rule, readings) else panic("each has an extent")
  [(first, second), (second, first)].all(
    ((lower, higher)) => lower.past.x > higher.low.x or lower.past.y > higher.low.y
  )
}

test "two readings may be further off by both their margins, and no more" {
  limits = Limits { least: -1, most: 2, per: 24h }
  (rule, days, furthest): (Rule, Int, Number) = each(
    (:constant, 3, 5.3),
    (:constant, 3, 4.7),
    (:rising, 3, 4.7),
    (:rising, 0, 5.3),
    (:advancing(Pace { amount: 1, per: 72h, slack: 0.5 }), 6, 7.8),
    (:advancing(Pace { amount: 1, per: 72h, slack: 0.5 }), 6, 6.2),
    (:limited(limits), 3, 11.3),
    (:limited(limits), 3, 1.7),
    (:limited(Limits { ..limits, least: none }), 0, 4.7),
    (:limited(Limits { ..limits, most: none }), 0, 5.3),
  )

  expect overlap(rule, on_day(0, 5), on_day(days, furthest), (0.1, 0.2))
  expect not overlap(rule, on_day(0, 5), on_day(days, furthest), (0.1, 0.199999))
}

test "each age's margin is rounded down before they're added" {
  expect overlap(:age, on_day(0, 5), on_day(0, 8), (1, 2))
  expect not overlap(:age, on_day(0, 5), on_day(0, 8), (1.9, 1.9))
}

test "no margin reaches from a label to another, or to a number" {
  most = Number.units(Int.max_value())
  oak = Reading { at: Moment.epoch(), value: :label("oak") }
  expect overlap(:constant, oak, oak, (0, most))
  expect not overlap(:constant, oak, Reading { ..oak, value: :label("ash") }, (most, most))
  expect not overlap(:constant, oak, on_day(0, most), (most, most))
}
