// Which of one field's readings are kept.

import repeat_visits { Limits, Reading, Rule, Suspect, check_field, day, year }
import ./support/builders { daily_labels, june, yearly, yearly_labels }
import ./support/checks { blamed }
import ./support/model { best_sets }
import ./support/samples { PlainRule, Visits, at_each_scale, with_and_without_margins }

type AnyReadings = List<Reading> where it.size <= 6

test "a spike is blamed, and not the readings after it" {
  finding = check_field(:rising, yearly([10, 11, 120, 13, 14]))
  expect finding.kept == [0, 1, 3, 4] and blamed(finding) == [2]
  expect finding.suspects[0].value == :number(120)
}

test "one trusted reading outweighs two doubtful ones" {
  var readings = yearly_labels(["ash", "oak", "ash"])
  expect blamed(check_field(:constant, readings)) == [1]
  readings[1].trust = 2.5
  expect blamed(check_field(:constant, readings)) == [0, 2]
}

test "a gap gives a limited field longer to change, and doesn't hide a fall" {
  rule = Rule.limited(Limits { least: 0, most: 1, per: day * 365 })
  finding = check_field(rule, yearly([10, none, none, 13]))
  expect finding.kept == [0, 3] and finding.missing == [1, 2] and blamed(finding) == []
  expect blamed(check_field(rule, yearly([10, 11, none, 9]))) == [3]
}

test "no readings, or only missing ones, leave nothing to blame" {
  rule: Rule = each(:constant, :rising)
  expect check_field(rule, []).kept == []
  finding = check_field(rule, yearly([none, none]))
  expect finding.kept == [] and blamed(finding) == [] and finding.missing == [0, 1]
}

test "an empty label is a value, and not a gap" {
  finding = check_field(:constant, daily_labels(["oak", "", ""]))
  expect finding.kept == [1, 2] and finding.missing == [] and finding.ties == []
  expect finding.suspects == [
    Suspect { position: 0, value: :label("oak"), expected: :exactly(:label("")), is_tied: false },
  ]
}

test "a day is the calendar's, and a year is the average of its 400-year cycle" {
  expect day * 365 == june(2022) - june(2021)
  expect year * 400 == june(2400) - june(2000)
}

test "what's kept is one of the best of all subsets" (plain: PlainRule, visits: Visits) {
  (rule, readings) = at_each_scale(plain, visits)
  finding = check_field(rule, readings)
  expect best_sets(rule, readings).has(finding.kept)
  expect (finding.kept + blamed(finding) + finding.missing).sorted()
    == List.filled_by(visits.size, at => at)
}

test "what's kept is one of the best, for any rule, dates and values" (
  rule: Rule,
  drawn: AnyReadings,
) {
  readings = with_and_without_margins(
    drawn.filter(reading => rule is :constant or reading.value is not some(:label(_)))
  )
  expect best_sets(rule, readings).has(check_field(rule, readings).kept)
}
