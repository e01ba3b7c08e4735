// Checks fields of the sizes that README.md gives times for. Generated tests are too small to
// notice a search that has become quadratic, which would take far longer than the limit here.

import random
import repeat_visits {
  Limits, Margin, Number, Pace, Reading, Rule, age_in_years, check_field,
  check_field_with_confirmed, day,
}
import time

const time_limit = 60s

// One reading an hour, which starts at 0 and goes up by the step. Those that are spoiled are
// negative, and clash with all that are before them. The first is trusted more, or it would tie
// with a spoiled second.
fn hourly(size: Size, step: Int, is_spoiled: fn(Int) -> Bool) -> List<Reading> {
  List.filled_by(size, at => Reading {
    at: Moment.epoch() + 1h * at,
    value: :number(Number(if is_spoiled(at) { -100 * at } else { step * at })),
    trust: if at == 0 { 2 } else { 1 },
  })
}

fn check_large(name: Str, rule: Rule, step: Int, size: Size, is_spoiled: fn(Int) -> Bool) {
  spoiled = List.filled_by(size, at => Size(at)).filter(at => is_spoiled(at))
  check_blames(name, rule, hourly(size, step, is_spoiled), spoiled)
}

// A few suspects cost little, wherever they are and however they're trusted. Each is far too high
// and in the first quarter, or far too low and in the last, so it clashes with more than all of
// them together are worth.
fn check_few_slips(name: Str, rule: Rule, step: Int, edit rng: random.Rng) {
  size = 1_000_000
  count = 1 + rng.below(4)
  var readings = hourly(size, step, _ => false), spoiled = Set<Size>()
  for _ in 0..count {
    offset = rng.below(size / 4)
    (at, value) = if rng.below(2) == 0 { (offset, 9 * size) } else { (size - 1 - offset, -size) }
    readings[at].value = :number(Number(value))
    readings[at].trust = Number(1 + rng.below(size * 7 / 10 / count))
    spoiled.add(at)
  }

  check_blames(name, rule, readings, spoiled.keys().sorted())
}

// One age an hour, of someone who was born as 1970 began. Those that are spoiled are each too high
// by a different amount.
fn check_ages(size: Size, is_spoiled: fn(Int) -> Bool) {
  readings = List.filled_by(size, hours => {
    at = Moment.epoch() + 1h * hours
    age = time.date(at).year - 1970 + if is_spoiled(hours) { 2 + hours } else { 0 }
    Reading { at, value: :number(Number(age)) }
  })

  spoiled = List.filled_by(size, at => Size(at)).filter(at => is_spoiled(at))
  check_blames("age", age_in_years, readings, spoiled)
}

// One reading in ten is far too high or far too low, and the rest are within their margin of 2.
// None is spoiled near the ends, where a rising field couldn't tell.
fn rough(
  size: Size,
  gap: Duration,
  truth: fn(Moment) -> Int,
  edit rng: random.Rng,
) -> List<Reading> {
  List.filled_by(size, index => {
    at = Moment.epoch() + gap * index
    error = if index % 10 == 5 { 1_000_000 * (2 * rng.below(2) - 1) } else { rng.below(5) - 2 }
    Reading { at, value: :number(Number(truth(at) + error)) }
  })
}

// The sizes that should each take no more than a few seconds with margins.
fn check_with_margin(name: Str, rule: Rule, truth: fn(Moment) -> Int, edit rng: random.Rng) {
  spoiled = List.filled_by(365, at => Size(10 * at + 5))
  check_blames("{name} with a margin", rule, rough(3650, day, truth, edit rng), spoiled, 2)

  start = Clock.monotonic()
  for _ in 0..100_000 {
    finding = check_field(rule, rough(10, day * 365, truth, edit rng), 2)
    if finding.suspects.map(suspect => suspect.position) != [5] { panic("the wrong suspects") }
  }

  taken = Clock.monotonic() - start
  Console.print("{name} with a margin: 100000 subjects, {taken}")
  if taken > time_limit { panic("too slow") }
}

// Confirming costs little, however many readings are confirmed. Each is, apart from a few slips
// that have more trust than all the rest.
fn check_confirmed(name: Str, rule: Rule, step: Int, margin: Margin) {
  size = 1_000_000
  spoiled: List<Size> = [99, size / 2, size - 1]
  var readings = hourly(size, step, at => spoiled.has(at))
  for at in spoiled { readings[at].trust = Number(2 * size) }
  confirmed = List.filled_by(size, at => Size(at)).filter(at => not spoiled.has(at))
  kind = if margin > 0 { "with a margin" } else { "exact" }
  check_blames("{name}, {kind}, confirmed", rule, readings, spoiled, margin, confirmed)
}

fn check_blames(
  name: Str,
  rule: Rule,
  readings: [Reading],
  spoiled: [Size],
  margin: Margin = 0,
  confirmed: [Size] = [],
) {
  size = readings.size
  start = Clock.monotonic()
  finding = if confirmed.is_empty() {
    check_field(rule, readings, margin)
  } else {
    check_field_with_confirmed(rule, readings, confirmed, margin)
  }

  taken = Clock.monotonic() - start
  Console.print("{name}: {size} readings, {finding.suspects.size} suspects, {taken}")

  if finding.suspects.map(suspect => suspect.position) != spoiled { panic("the wrong suspects") }
  if finding.kept.size != size - spoiled.size { panic("the wrong number was kept") }
  if not finding.ties.is_empty() { panic("there's no tie") }
  if taken > time_limit { panic("too slow") }
}

fn main() {
  cases: List<(Text, Rule, Int)> = [
    ("constant", :constant, 0),
    ("rising", :rising, 1),
    ("level", :rising, 0),
    ("advancing", :advancing(Pace { amount: 24, per: day, slack: 0.5 }), 1),
    ("limited", :limited(Limits { least: 0, most: 48, per: day }), 1),
  ]

  var rng = random.new(1)
  for (name, rule, step) in cases {
    check_large(name, rule, step, 1_000_000, _ => false)
    check_large(name, rule, step, 10_000, at => at % 100 == 99)
    check_large(name, rule, step, 10_000, at => at % 2 == 1)
    for _ in 0..4 { check_few_slips(name, rule, step, edit rng) }
  }

  for (name, rule, step) in cases {
    check_with_margin(name, rule, at => step * (at.seconds() / 3600), edit rng)
  }

  for (name, rule, step) in cases {
    for margin in [Margin(0), 0.1] { check_confirmed(name, rule, step, margin) }
  }

  check_with_margin("age", age_in_years, at => time.date(at).year - 1970, edit rng)

  check_ages(1_000_000, _ => false)
  check_ages(1_000_000, at => at % 250_000 == 99)
  check_ages(10_000, at => at % 100 == 99)
  check_ages(10_000, at => at % 2 == 1)

  var readings = hourly(1_000_000, 1, _ => false)
  readings[0] = Reading { ..readings[0], value: :number(9_000_000), trust: 500_000 }
  check_blames("one trusted slip", :rising, readings, [0])
}
