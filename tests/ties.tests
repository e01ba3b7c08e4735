// When there's a tie, which side of it is kept, and how ties are grouped and listed.

import repeat_visits {
  Limits, Margin, Number, Pace, Reading, Rule, Suspect, Tie, Trust, Value, check_field, day, year,
}
import ./support/builders { daily, june, one_a_day, yearly, yearly_labels }
import ./support/checks { blamed, expect_disputes_named, ranges, tied }
import ./support/model { best_sets }
import ./support/samples { Few, PlainRule, Scale, Series, Visits, at_each_scale }

type Cycle = Int where 1 <= it <= 60

type Choices = List<Few> where 1 <= it.size <= 12

test "two readings that can't both be true, and are trusted alike, are a tie" {
  var readings = yearly([10, 12, 11, 13])
  finding = check_field(:rising, readings)
  expect finding.ties == [Tie { kept: [2], suspects: [1] }] and finding.suspects[0].is_tied

  readings[1].trust = 1.000001
  settled = check_field(:rising, readings)
  expect blamed(settled) == [2] and settled.ties == [] and not settled.suspects[0].is_tied
}

test "two values at one moment are a tie, even if both have risen" {
  var readings = daily([10, 11, 12])
  readings[2].at = readings[1].at
  finding = check_field(:rising, readings)
  expect finding.kept == [0, 1] and finding.ties == [Tie { kept: [1], suspects: [2] }]
  expect finding.suspects
    == [Suspect { position: 2, value: :number(12), expected: :exactly(:number(11)), is_tied: true }]
}

test "totals tie exactly, as floats wouldn't" {
  var readings = yearly_labels(["ash", "oak", "ash"])
  for at, trust in [Trust(0.1), 0.3, 0.2] { readings[at].trust = trust }
  expect check_field(:constant, readings).ties == [Tie { kept: [0, 2], suspects: [1] }]
}

test "a millionth of trust decides whether there's a tie" {
  var readings = daily([20, 10, 10, 10])
  for edit reading in readings[1..] { reading.trust = 0.333333 }
  short = check_field(:rising, readings)
  expect short.kept == [0] and blamed(short) == [1, 2, 3] and short.ties == []
  expect short.suspects.all(suspect => suspect.expected == :at_least(20))

  readings[3].trust = 0.333334
  even = check_field(:rising, readings)
  expect even.kept == [1, 2, 3] and even.ties == [Tie { kept: [1, 2, 3], suspects: [0] }]
  expect even.suspects
    == [Suspect { position: 0, value: :number(20), expected: :at_most(10), is_tied: true }]
}

test "each side of a three-way tie is reported" {
  finding = check_field(:constant, yearly_labels(["oak", "elm", "ash"]))
  expect finding.ties == [Tie { kept: [2], suspects: [1] }, Tie { kept: [2], suspects: [0] }]
}

test "a pace of 1 a year needs some slack to keep readings on one date of each year" {
  readings = yearly([30, 31, 32, 33])
  pace = Pace { amount: 1, per: year }
  finding = check_field(:advancing(pace), readings)
  expect finding.kept == [0] and tied(finding) == [true, true, true]
  expect ranges(finding).all(range => range == "a value that a Number can't hold")
  expect finding.ties == [1, 2, 3].map(at => Tie { kept: [0], suspects: [at] })
  expect check_field(:advancing(Pace { ..pace, slack: 0.002 }), readings).kept == [0, 1, 2, 3]
}

test "ties name just the readings that the best subsets dispute" (
  plain: PlainRule,
  visits: Visits,
) {
  (rule, readings) = at_each_scale(plain, visits)
  expect_disputes_named(check_field(rule, readings), best_sets(rule, readings), visits.size)
}

test "a constant field's tie keeps the lower number, or else the first label in byte order" {
  ascending: List<Value> = [:number(-10), :number(2), :number(10)]
    + ["", "-20", "10", "2", "Oak", "ash", "oak", "oaks", "érable"].map(name => Value.label(name))

  higher = each(1..ascending.size)
  lower = each(0..higher)
  (first, second) = each((lower, higher), (higher, lower))
  finding = check_field(:constant, [
    Reading { at: june(2020), value: ascending[first] },
    Reading { at: june(2021), value: ascending[second] },
  ])

  expect finding.suspects.map(suspect => suspect.value) == [ascending[higher]]
}

test "with a rate, a tie keeps the value that's lower for its date, even if it's the larger" {
  rule: Rule = each(
    :advancing(Pace { amount: 5, per: day }),
    :limited(Limits { least: 5, per: day }),
    :limited(Limits { least: 5, most: 6, per: day }),
  )

  expect check_field(rule, daily([10, 11])).kept == [1]
  expect check_field(:limited(Limits { most: -5, per: day }), daily([11, 10])).kept == [0]
}

test "separate ties are reported apart, and a clear suspect is in neither" {
  finding = check_field(:rising, yearly([2, 1, 3, 4, 0, 5, 7, 6]))
  expect finding.ties == [Tie { kept: [1], suspects: [0] }, Tie { kept: [7], suspects: [6] }]
  expect finding.suspects.map(suspect => suspect.is_tied) == [true, false, true]
}

test "ties are listed with the most suspects first, and then from the lowest up" {
  finding = check_field(:rising, daily([2, 1, 5, 6, 3, 4, 8, 7]), margin: each(0, 0.1))
  expect finding.kept == [1, 4, 5, 7]
  expect finding.ties == [
    Tie { kept: [4, 5], suspects: [2, 3] },
    Tie { kept: [1], suspects: [0] },
    Tie { kept: [7], suspects: [6] },
  ]
}

test "a margin that's too small to matter leaves the ties as they were, and in the same order" {
  (rule, readings): (Rule, List<Reading>) = each(
    (:rising, yearly([2, 1, 3, 4, 0, 5, 7, 6])),
    (:rising, yearly([2, 1, 5, 6, 3, 4])),
    (:constant, yearly([5, 1, 9])),
  )

  expect check_field(rule, readings, margin: 0.1).ties == check_field(rule, readings).ties
}

test "no tie is two smaller ones joined" (plain: PlainRule, visits: Visits) {
  (rule, readings) = at_each_scale(plain, visits)
  finding = check_field(rule, readings)
  for tie in finding.ties {
    for rival in best_sets(rule, readings) {
      gained = rival.filter(at => not finding.kept.has(at))
      lost = finding.kept.filter(at => not rival.has(at))
      if gained.is_empty() or not Set.of(tie.suspects).has_all(Set.of(gained)) { continue }

      // If this is only part of the tie, the other part mustn't be a tie by itself.
      rest = finding.kept.filter(at => lost.has(at) or not tie.kept.has(at))
        + tie.suspects.filter(at => not gained.has(at))
      expect gained == tie.suspects or not best_sets(rule, readings).has(rest.sorted())
    }
  }
}

// Visits are too few, and too unevenly trusted, to have one tie inside another very often.
test "no tie only repeats suspects that another has" (plain: PlainRule, series: Series) {
  rule = Scale.whole.rule(plain)
  margin: Margin = each(0, 0.5, 1)
  ties = check_field(rule, daily(series.map(amount => Number(amount))), margin).ties
  groups = ties.map(tie => Set.of(tie.suspects))
  for group in groups { expect groups.count(other => other.has_all(group)) == 1 }
}

test "a steady drift, where every stretch ties, is reported in a few ties" {
  direction = each(1, -1)
  readings = daily(List.filled_by(1000, at => Number(at * direction)))
  finding = check_field(:advancing(Pace { amount: 0, per: day, slack: 99 }), readings)
  expect finding.kept.size == 100 and finding.suspects.all(suspect => suspect.is_tied)
  expect finding.ties.size == 9
}

test "with a margin, a steady drift is reported in a few ties under any rule" {
  rule: Rule = each(:constant, :rising, one_a_day, :advancing(Pace { amount: 0, per: day }))
  finding = check_field(rule, daily(List.filled_by(200, at => Number(-at))), margin: 9.5)
  expect finding.kept == List.filled_by(20, at => 180 + at) and tied(finding).all(is_so => is_so)
  expect finding.ties.size == 9
}

// The true history could cross from the old meter to the new one at any of their values.
test "a meter that's replaced, and counts the same values again, is one tie" {
  finding = check_field(:rising, daily(List.filled_by(1000, at => Number(at % 500))))
  expect finding.ties.size == 1
  expect finding.ties[0] == Tie {
    kept: List.filled_by(499, at => 500 + at),
    suspects: List.filled_by(499, at => 1 + at),
  }
}

test "with a margin, a meter that's replaced is still one tie" {
  finding = check_field(:rising, daily(List.filled_by(200, at => Number(at % 100))), margin: 1)
  expect finding.ties.size == 1
}

// Each rule is broken just where the count starts again.
test "however often a count restarts, its ties have at most two positions for each reading" (
  cycle: Cycle,
  size: u8,
) {
  (rule, step): (Rule, Int) = each(
    (:constant, 0),
    (:rising, 1),
    (:advancing(Pace { amount: 1, per: day }), 1),
    (:limited(Limits { least: 0, most: 2, per: day }), 1),
    (:limited(Limits { least: -2, most: 0, per: day }), -1),
    (:limited(Limits { most: 0, per: day }), -1),
  )

  counts = List.filled_by(size, at => if step == 0 { at / cycle } else { step * (at % cycle) })
  ties = check_field(rule, daily(counts.map(count => Number(count)))).ties
  expect ties.sum(tie => tie.kept.size + tie.suspects.size) <= 2 * counts.size
}

// A high stretch ties with a low one, and has so many readings to choose from at each step. A tie
// can keep one from every step, so the widest choice says how many it takes to name them all.
test "a stretch with choices inside it has only as many ties as its widest choice" (
  choices: Choices,
) {
  var counts = List<Int>()
  for step, width in choices {
    counts.append(List.filled_by(width, at => 100 * (step + 1) - at))
  }

  counts.append(List.filled_by(choices.size, at => at))
  (rule, numbers): (Rule, List<Int>) = each(
    (:rising, counts),
    (:limited(Limits { least: 0, most: 200, per: day }), counts),
    (:limited(Limits { most: 0, per: day }), counts.reversed()),
  )

  margin: Margin = each(0, 0.1)
  finding = check_field(rule, daily(numbers.map(number => Number(number))), margin)
  expect finding.kept.size == choices.size and tied(finding).all(is_so => is_so)
  expect finding.ties.size == choices.max()
}
