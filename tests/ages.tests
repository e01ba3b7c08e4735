// Ages in whole years, and the looser rule of a pace of 1 a year.

import repeat_visits {
  Number, Pace, Reading, Rule, Suspect, Tie, age_in_years, check_field, day, year,
}
import time
import zone
import ./support/builders { dated, june, midnight, yearly }
import ./support/checks {
  blamed, expect_disputes_named, expect_latest_birth, expect_whole_ranges, ranges,
}
import ./support/model { best_sets }
import ./support/samples { AgeVisits, ages_in_each_era }

const yearly_pace: Rule = :advancing(Pace { amount: 1, per: year, slack: 1.01 })

test "an age that stands still, or jumps, is blamed" {
  expect blamed(check_field(age_in_years, yearly([30, 31, none, 33, 43, 35]))) == [4]
  expect blamed(check_field(age_in_years, yearly([30, 31, 32, 33, 32]))) == [4]
}

test "an age can't stand still for 369 days, or go up by two in 361" {
  (days, age): (Int, Number) = each((369, 30), (361, 32))
  first = Reading { at: june(2021), value: :number(30), trust: 2 }
  second = Reading { at: first.at + 24h * days, value: :number(age) }
  expect blamed(check_field(age_in_years, [first, second])) == [1]
}

test "on the eve of a birthday, an age that's too high by two is blamed" {
  first = Reading { at: june(2021), value: :number(30) }
  second = Reading { at: june(2022) - day, value: :number(32) }
  expect blamed(check_field(age_in_years, [first, second])) == [1]
  expect blamed(check_field(yearly_pace, [first, second])) == []
}

test "an age that goes down overnight is a tie, and the younger is kept" {
  finding = check_field(age_in_years, [dated(31, "2024-06-01"), dated(30, "2024-06-02")])
  expect finding.kept == [1] and finding.ties == [Tie { kept: [1], suspects: [0] }]
  expect finding.suspects
    == [Suspect { position: 0, value: :number(31), expected: :between(29, 30), is_tied: true }]
}

test "an age that's off by one is blamed" {
  finding = check_field(age_in_years, yearly([30, 30, 32, 33]))
  expect blamed(finding) == [1] and finding.ties == []
  expect finding.suspects[0].expected == :exactly(:number(31))
}

test "among six yearly visits, a slip of one either way is blamed wherever it is" {
  (at, slip) = (each(0..6), each(-1, 1))
  var readings = yearly([30, 31, 32, 33, 34, 35])
  readings[at].value = :number(Number(30 + at + slip))
  finding = check_field(age_in_years, readings)
  expect blamed(finding) == [at] and ranges(finding) == ["{30 + at}"] and finding.ties == []
}

test "an age can stay the same for a day less than a year" {
  first = dated(30, "2022-06-01")
  expect check_field(age_in_years, [first, dated(30, "2023-05-31")]).kept == [0, 1]
  finding = check_field(age_in_years, [first, dated(30, "2023-06-01", trust: 0.5)])
  expect blamed(finding) == [1] and finding.suspects[0].expected == :exactly(:number(31))
}

test "an age goes up at midnight, and not during a day" {
  overnight = [dated(30, "2023-06-01", time_of_day: 23h), dated(31, "2023-06-02", time_of_day: 1h)]
  expect check_field(age_in_years, overnight).kept == [0, 1]
  finding = check_field(age_in_years, [
    dated(30, "2023-06-01", time_of_day: 8h),
    dated(31, "2023-06-01", trust: 2, time_of_day: 17h),
  ])

  expect blamed(finding) == [0] and finding.suspects[0].expected == :exactly(:number(31))
}

// These visits are on each side of midnight at UTC+10, but on one date in UTC.
test "a local date is passed as midnight in UTC on that date" {
  local = zone.parse_posix("AEST-10") else panic("that's a zone")
  var readings = [
    dated(30, "2023-06-01", time_of_day: 13h),
    dated(31, "2023-06-01", time_of_day: 15h),
  ]
  expect check_field(age_in_years, readings).kept == [0]
  for edit reading in readings { reading.at = local.to_local(reading.at).date.start_of_day() }
  expect check_field(age_in_years, readings).kept == [0, 1]
}

test "a birthday on February 29 falls on March 1 in other years" {
  later = [dated(23, "2023-03-01"), dated(23, "2024-02-28"), dated(24, "2024-02-29")]
  expect check_field(age_in_years, [dated(22, "2023-02-28")] + later).kept == [0, 1, 2, 3]
  finding = check_field(age_in_years, [dated(23, "2023-02-28", trust: 0.5)] + later)
  expect blamed(finding) == [0] and finding.suspects[0].expected == :exactly(:number(22))
}

test "the birthday may be February 29 though the year of birth has none" {
  readings = [dated(22, "2024-02-28"), dated(23, "2024-02-29")]
  expect check_field(age_in_years, readings).kept == [0, 1]
}

test "an age with a fraction is rounded down to be judged, and reported as it was given" {
  finding = check_field(age_in_years, yearly([30, 31.5, none, 3.3, 34]))
  expect finding.kept == [0, 1, 4] and finding.missing == [2]
  expect finding.suspects == [
    Suspect { position: 3, value: :number(3.3), expected: :exactly(:number(33)), is_tied: false },
  ]
}

test "a negative age is rounded down too" {
  expect check_field(age_in_years, yearly([-1.5, -0.5, 0.5])).kept == [0, 1, 2]
  expect ranges(check_field(age_in_years, yearly([-2, 0, 0]))) == ["-1"]
}

test "an age's range leaves out whole ages that a Number can't hold" {
  (least, most) = (Number.units(Int.min_value()), Number.units(Int.max_value()))
  (age, date, range): (Number, Text, Text) = each(
    (most, "2020-06-02", "9223372036854"),
    (most, "2021-06-01", "a value that a Number can't hold"),
    (least, "2020-06-01", "a value that a Number can't hold"),
    (least, "2020-06-02", "-9223372036854"),
  )

  readings = [dated(age, "2020-06-01", trust: 2), dated(0, date)]
  expect ranges(check_field(age_in_years, readings)) == [range]
}

test "ages go by the calendar at the furthest moments too" {
  (first, last) = (Moment.from_seconds(-576_460_752_303), Moment.from_seconds(576_460_752_303))
  readings = [
    Reading { at: first, value: :number(0), trust: 2 },
    Reading { at: last, value: :number(9999) },
  ]

  expect ranges(check_field(age_in_years, readings)) == ["36534 to 36535"]
}

// The days on each side of a birthday are where a true age is furthest from the pace. These lives
// span 1900 and 2100, which have no leap day.
test "a true age is never blamed" {
  born = each(1896, 1897, 1999, 2000, 2096)
  (month, birthday) = each((1, 1), (2, 28), (2, 29), (3, 1), (12, 31))
  if time.Date.of(born, month, birthday) is none { return }
  var readings = List<Reading>()
  for age in 1..=125 {
    date = time.Date.of(born + age, month, birthday) else time.Date.of(born + age, 3, 1)
    midnight = (date else panic("March 1 comes every year")).start_of_day()
    readings.push(Reading { at: midnight - 1us, value: :number(Number(age - 1)) })
    readings.push(Reading { at: midnight, value: :number(Number(age)) })
  }

  expect blamed(check_field(age_in_years, readings)) == []
}

test "the ages that are kept are the best that one birth explains, and the youngest of those" (
  visits: AgeVisits,
) {
  readings = ages_in_each_era(visits)
  finding = check_field(age_in_years, readings)
  best = best_sets(age_in_years, readings)
  expect best.has(finding.kept)
  expect_disputes_named(finding, best, visits.size)
  expect_latest_birth(finding, best, readings)
}

test "an age's range has the whole ages that would fit, on any day of the year" (
  visits: AgeVisits,
) {
  readings = ages_in_each_era(visits)
  expect_whole_ranges(check_field(age_in_years, readings), readings)
}

test "a pace of 1 a year may be off by its slack of 1.01, and no more" {
  (age, is_blamed): (Number, Bool) =
    each((428.989999, true), (428.99, false), (431.01, false), (431.010001, true))

  finding = check_field(yearly_pace, [
    Reading { at: june(1600), value: :number(30), trust: 2 },
    Reading { at: june(2000), value: :number(age) },
  ])

  expect ranges(finding) == if is_blamed { ["428.99 to 431.01"] } else { [] }
}

test "a pace of 1 a year with slack keeps ages that are off by one, even if they've gone down" {
  expect check_field(yearly_pace, yearly([30, 30, 32, 33])).kept == [0, 1, 2, 3]
  expect check_field(yearly_pace, [dated(31, "2024-06-01"), dated(30, "2024-06-02")]).kept == [0, 1]
}
