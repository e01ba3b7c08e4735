// Checks fields of 30,000 hourly readings, which is the size that the package is built for. Each
// answer has to come within the time limit, however many suspects it has.

import random
import repeat_visits {
  Finding, Limits, Margin, Number, Pace, Reading, Rule, Tie, Trust, age_in_years, check_field, day,
}
import ../support/timing { hourly, in_time, insist }

const size = 30_000
const time_limit = 10s

fn in_thousandths(value: fn(Int) -> Int) -> List<Reading> {
  hourly(size, at => Number.units(1000 * value(at)))
}

fn unevenly_trusted(take readings: List<Reading>) -> List<Reading> {
  for at, edit reading in readings {
    reading.trust = Trust(Number.units(500_000 + at * at * 7919 % 499_979))
  }

  readings
}

fn positions(start: Size, end: Size) -> List<Size> { List.filled_by(end - start, at => start + at) }

fn check_in_time(name: Str, rule: Rule, readings: [Reading], margin: Margin) -> Finding {
  in_time(name, time_limit, () => check_field(rule, readings, margin))
}

fn insist_on_range(finding: Finding, range: Str) {
  insist(finding.suspects.all(suspect => "{suspect.expected}" == range), "the wrong range")
}

fn insist_all_tied(finding: Finding) {
  insist(finding.suspects.all(suspect => suspect.is_tied), "a suspect isn't tied")
}

fn check_one_drop() {
  readings = in_thousandths(at => if at < 15_000 { 100_000 } else { 90_000 })
  cases: List<(Text, Rule, Margin, Text?)> = [
    ("rising", :rising, 0.3, "at most 90.6"),
    ("limited", :limited(Limits { least: 0, most: 1, per: day }), 0.3, none),
    ("age", age_in_years, 1, none),
    ("constant", :constant, 0.3, "89.4 to 90.6"),
  ]

  ties = [Tie { kept: positions(15_000, size), suspects: positions(0, 15_000) }]
  for (name, rule, margin, range) in cases {
    finding = check_in_time("one drop, {name}", rule, readings, margin)
    insist(finding.kept == ties[0].kept, "the wrong readings are kept")
    insist(finding.ties == ties, "the wrong ties")
    insist_all_tied(finding)
    if range is some(text) { insist_on_range(finding, text) }
  }
}

fn check_cycles() {
  trunk = in_thousandths(at => 300_000 + at / 40 + 20 * (at % 24 - 12).abs())
  long = in_thousandths(at => 50_000 + 100 * (at % 365 - 182).abs())
  cases: List<(Text, List<Reading>, Margin, Size, Number)> = [
    ("a swelling trunk", unevenly_trusted(trunk), 0.03, 10_007, 7564.966278),
    ("a long cycle", unevenly_trusted(long), 0.3, 1330, 1053.318867),
  ]

  for (name, readings, margin, count, trust) in cases {
    finding = check_in_time(name, :rising, readings, margin)
    insist(finding.kept.size == count, "the wrong number are kept")
    insist(finding.kept.sum(at => readings[at].trust.units) == trust.units, "the wrong trust")
    insist(finding.ties.is_empty(), "there's no tie")
  }
}

fn check_replaced_meter() {
  var readings = in_thousandths(at => 1000 * if at < 12_000 { at } else { at - 12_000 })
  finding = check_in_time("a replaced meter", :rising, readings, 0.03)
  old_meter = positions(1, 12_000)
  insist(finding.suspects.map(suspect => suspect.position) == old_meter, "the wrong suspects")
  insist_all_tied(finding)
  insist_on_range(finding, "-0.06 to 0.06")
  insist(
    finding.ties == [Tie { kept: positions(12_000, 23_999), suspects: old_meter }],
    "the wrong ties",
  )

  readings[2].margin = 2
  one_rough = check_in_time("a replaced meter, with one margin", :rising, readings, 0)
  blamed = one_rough.suspects.map(suspect => suspect.position)
  insist(blamed == old_meter.filter(at => at != 2), "the wrong suspects")
  insist(one_rough.suspects.all(each => each.is_tied == (each.position == 1)), "the wrong are tied")
  insist_on_range(one_rough, "0")
  insist(one_rough.ties == [Tie { kept: [12_000], suspects: [1] }], "the wrong ties")
}

fn check_fast_clock() {
  rule = Rule.advancing(Pace { amount: 24, per: day, slack: 0.5 })
  finding = check_in_time("a fast clock", rule, in_thousandths(at => 1001 * at), 0.3)
  insist(finding.kept == positions(0, 1101), "the wrong readings are kept")
  insist_all_tied(finding)
  insist(finding.ties.size <= 27, "too many ties")
}

fn check_swapped_pairs() {
  readings = in_thousandths(at => 1000 * if at < 20_000 { 100_000 + (at ^ 1) } else { at - 20_000 })
  for (margin, range) in [(Margin(0), "at most 0"), (0.1, "at most 0.2")] {
    finding = check_in_time("swapped pairs", :rising, readings, margin)
    insist(finding.kept == positions(20_000, size), "the wrong readings are kept")
    insist_all_tied(finding)
    insist_on_range(finding, range)
    insist(finding.ties.size == 2, "the wrong number of ties")
    named = Set.of(finding.ties.flat_map(tie => tie.kept + tie.suspects))
    insist(named.size == size, "a reading is in no tie")
  }
}

type Shape = drop | drift | restarts | wave | noise

// How far each reading strays from a history that keeps its rule, in thousandths. They stay within
// 50 of each other, so with a margin of 1 only a few dozen ties can exclude each other.
fn strays(shape: Shape, edit rng: random.Rng) -> List<Int> {
  height = 5000 + rng.below(40_000)
  period = if rng.below(2) == 0 { 10 + rng.below(400) } else { size / (2 + rng.below(4)) }
  noise = 1 + rng.below(2) * rng.below(4000)
  List.filled_by(
    size,
    at => rng.below(noise) + match shape {
      :drop => if at < size / 2 { height } else { 0 }
      :drift => height * (size - at) / size
      :restarts => height * (at % period) / period
      :wave => height * (at % period - period / 2).abs() / period
      :noise => rng.below(height)
    },
  )
}

// The step is how much the true value goes up by in an hour.
fn check_drawn(name: Str, rule: Rule, step: Int, shape: Shape, edit rng: random.Rng) {
  errors = strays(shape, edit rng)
  var readings = in_thousandths(at => 1000 * step * at + errors[at])
  if rng.below(3) == 0 { readings = unevenly_trusted(readings) }
  for _ in 0..rng.below(3) {
    readings[rng.below(size)].margin = Margin(Number(rng.below(5)))
  }

  finding = check_in_time("{name}, {shape}", rule, readings, 1)
  for tie in finding.ties {
    lost = tie.kept.sum(at => readings[at].trust.units)
    insist(lost == tie.suspects.sum(at => readings[at].trust.units), "a tie is uneven")
  }
}

// The first few dozen readings clash with each other, and each is trusted as much as all the rest,
// which hardly change. So each takes a search of its own, in the kind of field that's slowest.
fn check_rivals(name: Str, rule: Rule, step: Int) {
  count = 60
  var readings =
    in_thousandths(at => 1000 * step * at + if at < count { 9000 * (99 - at) } else { at / 50 })
  for edit reading in readings[..count] { reading.trust = Trust(Number(size - count)) }
  finding = check_in_time("{name}, rivals", rule, readings, 3)
  insist(finding.ties.size == count, "the wrong ties")
}

fn main() {
  check_swapped_pairs()
  check_one_drop()
  check_cycles()
  check_replaced_meter()
  check_fast_clock()

  rules: List<(Text, Rule, Int)> = [
    ("constant", :constant, 0),
    ("rising", :rising, 0),
    ("advancing", :advancing(Pace { amount: 24, per: day, slack: 0.5 }), 1),
    ("limited", :limited(Limits { least: 0, most: 1, per: day }), 0),
    ("age", age_in_years, 0),
  ]

  var rng = random.new(1)
  for (name, rule, step) in rules {
    for shape in Shape.all { check_drawn(name, rule, step, shape, edit rng) }
    check_rivals(name, rule, step)
  }
}
