// Margins, of a field and of a single reading.

import repeat_visits {
  Margin, Number, Pace, Reading, Rule, Suspect, Tie, age_in_years, check_field, day,
}
import ./support/builders { daily, dated, one_a_day, yearly, yearly_labels }
import ./support/checks { blamed, ranges, tied }
import ./support/samples { Halves, PlainRule, Scale, Series, Visit, Visits }

fn diameters() -> List<Reading> {
  var readings = daily([20, 20.3, 20.1, 0, 2.06, 20.8])
  readings[3].value = none
  readings
}

test "a fall that's within two margins is kept, and a slip's range allows for them" {
  finding = check_field(:rising, diameters(), margin: 0.1)
  expect finding.kept == [0, 1, 2, 5] and finding.missing == [3] and finding.ties == []
  expect finding.suspects
    == [Suspect { position: 4, value: :number(2.06), expected: :between(20.1, 21), is_tied: false }]
}

test "with a smaller margin, or a reading's own margin of 0, that fall is a tie" {
  var readings = diameters()
  (margin, own): (Margin, Margin?) = each((0.099999, none), (0.1, 0))
  readings[1].margin = own
  finding = check_field(:rising, readings, margin)
  expect finding.kept == [0, 2, 5] and finding.ties == [Tie { kept: [2], suspects: [1] }]
}

test "margins don't add up from visit to visit" {
  finding = check_field(:rising, daily([10, 9.9, 9.8, 9.7]), margin: 0.1)
  expect finding.kept == [1, 2, 3] and finding.ties == [Tie { kept: [3], suspects: [0] }]
  expect ranges(finding) == ["at most 9.9"] and tied(finding) == [true]
}

test "a rough reading can't reconcile two that clash" {
  var readings = daily([15, 14, 15.2])
  readings[0].trust = 2
  readings[1].margin = 1
  expect check_field(:rising, readings, margin: 0.1).kept == [0, 1, 2]

  readings[2].value = :number(14.5)
  finding = check_field(:rising, readings, margin: 0.1)
  expect blamed(finding) == [2] and ranges(finding) == ["at least 14.8"] and finding.ties == []
}

test "a constant number has a range if it has a margin, and so does a label among numbers" {
  var readings = daily([170, 171, 170.4, 175, 0])
  readings[4].value = :label("tall")
  finding = check_field(:constant, readings, margin: 0.5)
  expect finding.kept == [0, 1, 2] and blamed(finding) == [3, 4]
  expect ranges(finding) == ["170 to 171", "170 to 171"]
}

test "labels are compared exactly, whatever the margin" {
  finding = check_field(:constant, yearly_labels(["oak", "oak", "ash"]), margin: 0.5)
  expect blamed(finding) == [2] and finding.suspects[0].expected == :exactly(:label("oak"))
}

test "a limited field's true values keep within its limits" {
  finding = check_field(one_a_day, daily([10, 11.4, 12.8, 13.4]), margin: 0.2)
  expect finding.kept == [0, 1, 3] and finding.ties == [Tie { kept: [0], suspects: [2] }]
  expect ranges(finding) == ["12 to 12.4"] and tied(finding) == [true]
}

test "readings at one moment may differ by their two margins together" {
  var readings = [dated(10, "2020-06-01"), dated(10.4, "2020-06-01")]
  expect check_field(one_a_day, readings, margin: 0.2).kept == [0, 1]

  readings[1].value = :number(10.5)
  finding = check_field(one_a_day, readings, margin: 0.2)
  expect blamed(finding) == [1] and ranges(finding) == ["9.6 to 10.4"] and tied(finding) == [true]
}

test "an advancing field may be off its pace by the slack and both margins" {
  rule = Rule.advancing(Pace { amount: 24, per: day, slack: 0.5 })
  var readings = daily([100, 125])
  readings[0].trust = 2
  expect check_field(rule, readings, margin: 0.25).kept == [0, 1]

  readings[1].value = :number(125.1)
  finding = check_field(rule, readings, margin: 0.25)
  expect blamed(finding) == [1] and ranges(finding) == ["123 to 125"]
}

test "an age's margin is rounded down to whole years" {
  var readings = yearly([30, 35, 32])
  readings[1].margin = 4
  expect check_field(age_in_years, readings).kept == [0, 1, 2]

  readings[1].margin = 3.9
  finding = check_field(age_in_years, readings)
  expect blamed(finding) == [1] and ranges(finding) == ["28 to 34"]
}

test "a field's margin goes to just the readings that have none of their own" (
  plain: PlainRule,
  visits: Visits,
  halves: Halves,
) {
  rule = Scale.labeled.rule(plain)
  given = visits.map(visit => Visit { ..visit, margin: visit.margin else halves })
  expect check_field(rule, Scale.labeled.readings(rule, visits), Margin(Number(0.5) * halves))
    == check_field(rule, Scale.labeled.readings(rule, given))
}

test "a margin of 0, or any margin on a missing reading, changes nothing" (
  plain: PlainRule,
  visits: Visits,
) {
  rule = Scale.labeled.rule(plain)
  exact = Scale.labeled.readings(rule, visits.map(visit => Visit { ..visit, margin: none }))
  zeroed = exact.map(reading => Reading {
    ..reading,
    margin: if reading.value is none { none } else { 0 },
  })

  expect check_field(rule, zeroed, margin: 5) == check_field(rule, exact)
}

// A margin of a millionth can't close a gap between whole numbers, so the two searches must agree.
test "with a tiny margin, a long series has the same suspects as with none" (
  plain: PlainRule,
  series: Series,
) {
  rule = Scale.whole.rule(plain)
  readings = daily(series.map(amount => Number(amount)))
  (exact, rough) = (check_field(rule, readings), check_field(rule, readings, margin: 0.000001))
  expect rough.kept == exact.kept and tied(rough) == tied(exact)
}
