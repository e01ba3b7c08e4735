// Checks fields of the sizes that README.md gives times for. Generated tests are too small to
// notice a search that has become quadratic, which would take far longer than the limit here.

import random
import repeat_visits {
  Limits, Margin, Number, Pace, Reading, Rule, age_in_years, check_field,
  check_field_with_confirmed, day,
}
import time
import ./support/timing { hourly, in_time, insist }

const time_limit = 60s

// One reading an hour, which starts at 0 and goes up by the step. Those that are spoiled are
// negative, and clash with all that are before them. The first is trusted more, or it would tie
// with a spoiled second.
fn steady(size: Size, step: Int, is_spoiled: fn(Int) -> Bool) -> List<Reading> {
  var readings = hourly(size, at => Number(if is_spoiled(at) { -100 * at } else { step * at }))
  readings[0].trust = 2
  readings
}

fn check_large(name: Str, rule: Rule, step: Int, size: Size, is_spoiled: fn(Int) -> Bool) {
  spoiled = List.filled_by(size, at => Size(at)).filter(at => is_spoiled(at))
  check_blames(name, rule, steady(size, step, is_spoiled), spoiled)
}

// A few suspects cost little, wherever they are and however they're trusted. Each is far too high
// and in the first quarter, or far too low and in the last, so it clashes with more than all of
// them together are worth.
fn check_few_slips(name: Str, rule: Rule, step: Int, edit rng: random.Rng) {
  size = 1_000_000
  count = 1 + rng.below(4)
  var readings = steady(size, step, _ => false), spoiled = Set<Size>()
  for _ in 0..count {
    offset = rng.below(size / 4)
    (at, value) = if rng.below(2) == 0 { (offset, 9 * size) } else { (size - 1 - offset, -size) }
    readings[at].value = :number(Number(value))
    readings[at].trust = Number(1 + rng.below(size * 7 / 10 / count))
    spoiled.add(at)
  }

  check_blames(name, rule, readings, spoiled.keys().sorted())
}

// One age an hour, of someone who was born as 1970 began. Those that are spoiled are each too high
// by a different amount.
fn check_ages(size: Size, is_spoiled: fn(Int) -> Bool) {
  readings = hourly(size, hours => {
    age = time.date(Moment.epoch() + 1h * hours).year - 1970
    Number(age + if is_spoiled(hours) { 2 + hours } else { 0 })
  })

  spoiled = List.filled_by(size, at => Size(at)).filter(at => is_spoiled(at))
  check_blames("age", age_in_years, readings, spoiled)
}

// One reading in ten is far too high or far too low, and the rest are within their margin of 2.
// None is spoiled near the ends, where a rising field couldn't tell.
fn rough(
  size: Size,
  gap: Duration,
  truth: fn(Moment) -> Int,
  edit rng: random.Rng,
) -> List<Reading> {
  List.filled_by(size, index => {
    at = Moment.epoch() + gap * index
    error = if index % 10 == 5 { 1_000_000 * (2 * rng.below(2) - 1) } else { rng.below(5) - 2 }
    Reading { at, value: :number(Number(truth(at) + error)) }
  })
}

// The sizes that should each take no more than a few seconds with margins.
fn check_rough(name: Str, rule: Rule, truth: fn(Moment) -> Int, edit rng: random.Rng) {
  spoiled = List.filled_by(365, at => Size(10 * at + 5))
  check_blames("{name} with a margin", rule, rough(3650, day, truth, edit rng), spoiled, 2)

  subjects = List.filled_by(100_000, _ => rough(10, day * 365, truth, edit rng))
  in_time("{name} with a margin, 100000 subjects", time_limit, () => {
    for readings in subjects {
      finding = check_field(rule, readings, 2)
      insist(finding.suspects.map(suspect => suspect.position) == [5], "the wrong suspects")
    }
  })
}

// Confirming costs little, however many readings are confirmed. Each is, apart from a few slips
// that have more trust than all the rest.
fn check_confirmed(name: Str, rule: Rule, step: Int, margin: Margin) {
  size = 1_000_000
  spoiled: List<Size> = [99, size / 2, size - 1]
  var readings = steady(size, step, at => spoiled.has(at))
  for at in spoiled { readings[at].trust = Number(2 * size) }
  confirmed = List.filled_by(size, at => Size(at)).filter(at => not spoiled.has(at))
  kind = if margin > 0 { "with a margin" } else { "exact" }
  check_blames("{name}, {kind}, confirmed", rule, readings, spoiled, margin, confirmed)
}

fn check_blames(
  name: Str,
  rule: Rule,
  readings: [Reading],
  spoiled: [Size],
  margin: Margin = 0,
  confirmed: [Size] = [],
) {
  size = readings.size
  title = "{name}, {size} readings, {spoiled.size} spoiled"
  finding = in_time(title, time_limit, () => if confirmed.is_empty() {
    check_field(rule, readings, margin)
  } else {
    check_field_with_confirmed(rule, readings, confirmed, margin)
  })

  insist(finding.suspects.map(suspect => suspect.position) == spoiled, "the wrong suspects")
  insist(finding.kept.size == size - spoiled.size, "the wrong number are kept")
  insist(finding.ties.is_empty(), "there's no tie")
}

fn main() {
  cases: List<(Text, Rule, Int)> = [
    ("constant", :constant, 0),
    ("rising", :rising, 1),
    ("level", :rising, 0),
    ("advancing", :advancing(Pace { amount: 24, per: day, slack: 0.5 }), 1),
    ("limited", :limited(Limits { least: 0, most: 48, per: day }), 1),
  ]

  var rng = random.new(1)
  for (name, rule, step) in cases {
    check_large(name, rule, step, 1_000_000, _ => false)
    check_large(name, rule, step, 10_000, at => at % 100 == 99)
    check_large(name, rule, step, 10_000, at => at % 2 == 1)
    for _ in 0..4 { check_few_slips(name, rule, step, edit rng) }
  }

  for (name, rule, step) in cases {
    check_rough(name, rule, at => step * (at.seconds() / 3600), edit rng)
  }

  for (name, rule, step) in cases {
    for margin in [Margin(0), 0.1] { check_confirmed(name, rule, step, margin) }
  }

  check_rough("age", age_in_years, at => time.date(at).year - 1970, edit rng)

  check_ages(1_000_000, _ => false)
  check_ages(1_000_000, at => at % 250_000 == 99)
  check_ages(10_000, at => at % 100 == 99)
  check_ages(10_000, at => at % 2 == 1)

  var readings = steady(1_000_000, 1, _ => false)
  readings[0] = Reading { ..readings[0], value: :number(9_000_000), trust: 500_000 }
  check_blames("one trusted slip", :rising, readings, [0])
}
