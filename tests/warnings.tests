// The three answers that README.md warns of, each with what it advises.

import repeat_visits { Limits, Number, Rule, check_field, check_field_with_confirmed, day, year }
import ./support/builders { daily, yearly, yearly_labels }
import ./support/checks { blamed, ranges, tied }

test "a suspect that isn't tied has a range that goes by a tie, until that's settled" {
  readings = yearly_labels(["oak", "oak", "ash", "ash", "elm"])
  finding = check_field(:constant, readings)
  expect tied(finding) == [true, true, false] and ranges(finding) == ["ash", "ash", "ash"]

  settled = check_field_with_confirmed(:constant, readings, [0])
  expect settled.ties == [] and ranges(settled) == ["oak", "oak", "oak"]
}

test "a last reading that's far too high, or a first that's too low, takes a limit to catch" {
  (numbers, slip): (List<Number?>, Size) =
    each(([14.2, 14.5, 14.9, 152], 3), ([1.42, 14.5, 14.9, 15.2], 0))

  expect blamed(check_field(:rising, yearly(numbers))) == []
  rule = Rule.limited(Limits { least: 0, most: 1, per: year })
  expect blamed(check_field(rule, yearly(numbers))) == [slip]
}

test "a wrong date is reported as a wrong value, until the date is corrected" {
  var readings = daily([10, 11, 12, 13, 14])
  expect blamed(check_field(:rising, readings)) == []

  readings[2].at = readings[0].at - day * 100
  finding = check_field(:rising, readings)
  expect blamed(finding) == [2] and ranges(finding) == ["at most 10"] and finding.ties == []
}
