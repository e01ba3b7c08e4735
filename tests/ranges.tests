// The range that a suspect should have fallen in.

import repeat_visits { Expected, Limits, Number, Pace, Rule, Value, check_field, year }
import ./support/builders { daily, yearly, yearly_labels }
import ./support/checks { expect_exact_ranges, ranges }
import ./support/samples { PlainRule, Visits, at_each_scale }

test "a range includes its ends, and nothing past them" {
  candidates: List<Value> = [
    :number(0.999999),
    :number(1),
    :number(2),
    :number(2.000001),
    :label("1"),
  ]
  (expected, included): (Expected, List<Bool>) = each(
    (:exactly(:number(1)), [false, true, false, false, false]),
    (:exactly(:label("1")), [false, false, false, false, true]),
    (:at_least(1), [false, true, true, true, false]),
    (:at_most(2), [true, true, true, false, false]),
    (:between(1, 2), [false, true, true, false, false]),
    (:no_number, [false, false, false, false, false]),
  )

  expect candidates.map(value => expected.includes(value)) == included
}

test "a rising suspect belongs between the readings that are kept around it" {
  expect ranges(check_field(:rising, yearly([10, 11.5, none, 120, 13, 14]))) == ["11.5 to 13"]
  expect ranges(check_field(:rising, yearly([99, 10, 11, 12, 1]))) == ["at most 10", "at least 12"]
  expect ranges(check_field(:rising, yearly([10, 10, 2, 10, 10]))) == ["10"]
}

test "a constant suspect should have had the value that's kept" {
  finding = check_field(:constant, yearly_labels(["oak", "ash", "oak"]))
  expect finding.suspects[0].expected == :exactly(:label("oak")) and ranges(finding) == ["oak"]
}

test "a range is rounded inward, so that every value in it fits" {
  rule = Rule.limited(Limits { least: -1, most: 1, per: 72h })
  expect ranges(check_field(rule, daily([0, 0, 9]))) == ["-0.333333 to 0.333333"]
}

test "an exact pace can call for a value that no Number has" {
  finding = check_field(:advancing(Pace { amount: 1, per: 72h }), daily([0, 7, 7, 1]))
  expect ranges(finding) == ["a value that a Number can't hold", "a value that a Number can't hold"]
}

test "a limit for a year allows a little less than that in 365 days" {
  finding = check_field(:limited(Limits { least: 0, most: 1, per: year }), yearly([none, 30, 31]))
  expect ranges(finding) == ["30 to 30.999336"]
}

test "a range has exactly the values that would fit" (plain: PlainRule, visits: Visits) {
  (rule, readings) = at_each_scale(plain, visits)
  expect_exact_ranges(rule, check_field(rule, readings), readings)
}
