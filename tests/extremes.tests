// The largest values, margins and spans of time.

import repeat_visits { Limits, Number, Pace, Reading, Rule, age_in_years, check_field }
import ./support/builders { daily }
import ./support/checks { blamed, ranges }
import ./support/model { best_sets }

test "the furthest dates, largest values and steepest rates are compared exactly" {
  (least, most) = (Number.units(Int.min_value()), Number.units(Int.max_value()))
  (first, last) = (Moment.from_seconds(-576_460_752_303), Moment.from_seconds(576_460_752_303))
  readings = [
    Reading { at: first, value: :number(least), trust: most },
    Reading { at: last, value: :number(most), trust: most },
    Reading { at: last, value: :number(least), trust: most - 0.000001 },
  ]

  rule: Rule = each(
    :rising,
    :limited(Limits { least, most, per: 1us }),
    :limited(Limits { least: most, per: (last - first) }),
    :limited(Limits { per: last - first }),
    :advancing(Pace { amount: most, per: last - first, slack: most }),
  )

  finding = check_field(rule, readings)
  expect blamed(finding) == if rule is :advancing(_) { [1] } else { [2] }
  expect finding.ties == []
}

test "the largest margins and values are compared exactly" {
  (least, most) = (Number.units(Int.min_value()), Number.units(Int.max_value()))
  (first, last) = (Moment.from_seconds(-576_460_752_303), Moment.from_seconds(576_460_752_303))
  rule: Rule = each(
    :constant,
    :rising,
    age_in_years,
    :limited(Limits { least, most, per: 1us }),
    :limited(Limits { least: most, per: last - first }),
    :limited(Limits { most: least, per: last - first }),
    :advancing(Pace { amount: least, per: last - first, slack: most }),
  )

  readings = [
    Reading { at: each(first, last), value: :number(each(least, most)), trust: most },
    Reading { at: last, value: :number(most), margin: each(none, 0) },
    Reading { at: last, value: :number(least), trust: most },
  ]

  finding = check_field(rule, readings, margin: most)
  given = readings.map(reading => Reading { ..reading, margin: reading.margin else most })
  expect best_sets(rule, given).has(finding.kept)
  expect finding.suspects.all(suspect => not suspect.expected.includes(suspect.value))
}

test "a range that the margins take past the largest Number ends there" {
  most = Number.units(Int.max_value())
  var readings = daily([most, 0])
  readings[0].trust = 2
  expect ranges(check_field(:constant, readings, margin: 1)) == ["at least 9223372036852.775807"]
}
