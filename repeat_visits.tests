import random
import time
import zone
import ./tests/support/builders {
  daily, daily_labels, dated, june, one_a_day, yearly, yearly_labels,
}
import ./tests/support/checks {
  blamed, expect_disputes_named, expect_exact_ranges, expect_latest_birth, expect_unshuffled,
  expect_whole_ranges, ranges, tied,
}
import ./tests/support/model { best_sets }
import ./tests/support/samples {
  AgeVisits, Amount, Few, Halves, PlainRule, Scale, Visit, Visits, ages_in_each_era, at_each_scale,
  with_and_without_margins,
}

test "a spike is blamed, and not the readings after it" {
  finding = check_field(:rising, yearly([10, 11, 120, 13, 14]))
  expect finding.kept == [0, 1, 3, 4] and blamed(finding) == [2]
  expect finding.suspects[0].value == :number(120)
}

test "one trusted reading outweighs two doubtful ones" {
  var readings = yearly_labels(["ash", "oak", "ash"])
  expect blamed(check_field(:constant, readings)) == [1]
  readings[1].trust = 2.5
  expect blamed(check_field(:constant, readings)) == [0, 2]
}

test "a gap gives a limited field longer to change, and doesn't hide a fall" {
  rule = Rule.limited(Limits { least: 0, most: 1, per: day * 365 })
  finding = check_field(rule, yearly([10, none, none, 13]))
  expect finding.kept == [0, 3] and finding.missing == [1, 2] and blamed(finding) == []
  expect blamed(check_field(rule, yearly([10, 11, none, 9]))) == [3]
}

test "no readings, or only missing ones, leave nothing to blame" {
  rule: Rule = each(:constant, :rising)
  expect check_field(rule, []).kept == []
  finding = check_field(rule, yearly([none, none]))
  expect finding.kept == [] and blamed(finding) == [] and finding.missing == [0, 1]
}

test "a label is refused where the rule needs a number" {
  var readings = yearly([1, 2, 3])
  readings[1].value = :label("2")
  expect check_field(:rising, readings) fails NotANumber { position: 1 }
  expect "{NotANumber { position: 1 }}" == "reading 1 is a label, but its rule needs a number"
}

test "of several labels, the first in the list is named, and not the earliest" {
  rule: Rule = each(:rising, age_in_years, :limited(Limits { per: day }))
  var readings = yearly([none, 2, 3, 4, 5]).reversed()
  for at in [1, 3] { readings[at].value = :label("tall") }
  expect check_field(rule, readings) fails NotANumber { position: 1 }
}

test "what's kept is one of the best of all subsets" (plain: PlainRule, visits: Visits) {
  (rule, readings) = at_each_scale(plain, visits)
  finding = check_field(rule, readings)
  expect best_sets(rule, readings).has(finding.kept)
  expect (finding.kept + blamed(finding) + finding.missing).sorted()
    == List.filled_by(visits.size, at => at)
}

type AnyReadings = List<Reading> where it.size <= 6

test "what's kept is one of the best, for any rule, dates and values" (
  rule: Rule,
  drawn: AnyReadings,
) {
  readings = with_and_without_margins(
    drawn.filter(reading => rule is :constant or reading.value is not some(:label(_)))
  )
  expect best_sets(rule, readings).has(check_field(rule, readings).kept)
}

test "a range includes its ends, and nothing past them" {
  candidates: List<Value> = [
    :number(0.999999),
    :number(1),
    :number(2),
    :number(2.000001),
    :label("1"),
  ]
  (expected, included): (Expected, List<Bool>) = each(
    (:exactly(:number(1)), [false, true, false, false, false]),
    (:exactly(:label("1")), [false, false, false, false, true]),
    (:at_least(1), [false, true, true, true, false]),
    (:at_most(2), [true, true, true, false, false]),
    (:between(1, 2), [false, true, true, false, false]),
    (:no_number, [false, false, false, false, false]),
  )

  expect candidates.map(value => expected.includes(value)) == included
}

test "a rising suspect belongs between the readings that are kept around it" {
  expect ranges(check_field(:rising, yearly([10, 11.5, none, 120, 13, 14]))) == ["11.5 to 13"]
  expect ranges(check_field(:rising, yearly([99, 10, 11, 12, 1]))) == ["at most 10", "at least 12"]
  expect ranges(check_field(:rising, yearly([10, 10, 2, 10, 10]))) == ["10"]
}

test "a constant suspect should have had the value that's kept" {
  finding = check_field(:constant, yearly_labels(["oak", "ash", "oak"]))
  expect finding.suspects[0].expected == :exactly(:label("oak")) and ranges(finding) == ["oak"]
}

test "a range is rounded inward, so that every value in it fits" {
  rule = Rule.limited(Limits { least: -1, most: 1, per: 72h })
  expect ranges(check_field(rule, daily([0, 0, 9]))) == ["-0.333333 to 0.333333"]
}

test "an exact pace can call for a value that no Number has" {
  finding = check_field(:advancing(Pace { amount: 1, per: 72h }), daily([0, 7, 7, 1]))
  expect ranges(finding) == ["a value that a Number can't hold", "a value that a Number can't hold"]
}

test "a range has exactly the values that would fit" (plain: PlainRule, visits: Visits) {
  (rule, readings) = at_each_scale(plain, visits)
  expect_exact_ranges(rule, check_field(rule, readings), readings)
}

test "two readings that can't both be true, and are trusted alike, are a tie" {
  var readings = yearly([10, 12, 11, 13])
  finding = check_field(:rising, readings)
  expect finding.ties == [Tie { kept: [2], suspects: [1] }] and finding.suspects[0].is_tied

  readings[1].trust = 1.000001
  settled = check_field(:rising, readings)
  expect blamed(settled) == [2] and settled.ties == [] and not settled.suspects[0].is_tied
}

test "totals tie exactly, as floats wouldn't" {
  var readings = yearly_labels(["ash", "oak", "ash"])
  for at, trust in [Trust(0.1), 0.3, 0.2] { readings[at].trust = trust }
  expect check_field(:constant, readings).ties == [Tie { kept: [0, 2], suspects: [1] }]
}

test "each side of a three-way tie is reported" {
  finding = check_field(:constant, yearly_labels(["oak", "elm", "ash"]))
  expect finding.ties == [Tie { kept: [2], suspects: [1] }, Tie { kept: [2], suspects: [0] }]
}

test "a constant field's tie keeps the lower number, or else the first label in byte order" {
  ascending: List<Value> = [:number(-10), :number(2), :number(10)]
    + ["", "-20", "10", "2", "Oak", "ash", "oak", "oaks", "érable"].map(name => Value.label(name))

  higher = each(1..ascending.size)
  lower = each(0..higher)
  (first, second) = each((lower, higher), (higher, lower))
  finding = check_field(:constant, [
    Reading { at: june(2020), value: ascending[first] },
    Reading { at: june(2021), value: ascending[second] },
  ])

  expect finding.suspects.map(suspect => suspect.value) == [ascending[higher]]
}

test "with a rate, a tie keeps the value that's lower for its date, even if it's the larger" {
  rule: Rule = each(
    :advancing(Pace { amount: 5, per: day }),
    :limited(Limits { least: 5, per: day }),
    :limited(Limits { least: 5, most: 6, per: day }),
  )

  expect check_field(rule, daily([10, 11])).kept == [1]
  expect check_field(:limited(Limits { most: -5, per: day }), daily([11, 10])).kept == [0]
}

test "separate ties are reported apart, and a clear suspect is in neither" {
  finding = check_field(:rising, yearly([2, 1, 3, 4, 0, 5, 7, 6]))
  expect finding.ties == [Tie { kept: [1], suspects: [0] }, Tie { kept: [7], suspects: [6] }]
  expect finding.suspects.map(suspect => suspect.is_tied) == [true, false, true]
}

test "ties name just the readings that the best subsets dispute" (
  plain: PlainRule,
  visits: Visits,
) {
  (rule, readings) = at_each_scale(plain, visits)
  expect_disputes_named(check_field(rule, readings), best_sets(rule, readings), visits.size)
}

fn tree_fields() -> Map<Text, Rule> { Map.of_pairs([("species", :constant), ("height", :rising)]) }

fn tree(of_year: Int, species: Str, height: Number?, trust: Trust = 1) -> Observation {
  var values: Map<Text, Value> = Map.of_pairs([("species", :label(species))])
  if height is some(number) { values["height"] = :number(number) }
  Observation { at: june(of_year), values, trust }
}

test "each field is judged by itself" {
  findings = check(tree_fields(), [
    tree(2020, "oak", 10),
    tree(2021, "ash", 11),
    tree(2022, "oak", none),
    tree(2023, "oak", 1.2, trust: 0.5),
  ])

  expect findings.keys() == ["species", "height"]
  expect findings["species"].kept == [0, 2, 3] and blamed(findings["species"]) == [1]
  expect findings["height"].kept == [0, 1] and blamed(findings["height"]) == [3]
  expect findings["height"].missing == [2]
}

test "a duplicated observation counts twice" {
  visits = [tree(2020, "ash", none), tree(2021, "oak", none), tree(2021, "oak", none)]
  finding = check(tree_fields(), visits)["species"]
  expect blamed(finding) == [0] and finding.ties == []
}

test "a field that was never observed is missing throughout" {
  expect check(tree_fields(), [tree(2020, "oak", none)])["height"].missing == [0]
}

test "readings_of takes a misspelled field for one that was never observed" {
  expect check_field(:rising, readings_of([tree(2020, "oak", 10)], "hieght")).missing == [0]
}

test "a misspelled field is refused, and so is a label for a number" {
  var visits = [tree(2020, "oak", 10), tree(2021, "oak", none)]
  (field, reason, message): (Text, Reason, Text) = each(
    ("hieght", :no_rule, "observation 1 has the field hieght, which has no rule"),
    ("height", :not_a_number, "observation 1 has a label for height, which needs a number"),
  )

  visits[1].values[field] = :label("tall")
  expect check(tree_fields(), visits) fails BadValue { position: 1, .. }
  _ = check(tree_fields(), visits) catch problem {
    expect problem.reason == reason and "{problem}" == message
  }
}

// The heights' labels come before and after the misspelling, so neither reason can take priority.
test "of several bad values, one in the first observation that has any is named" {
  var visits = [2024, 2023, 2022, 2021].map(of_year => tree(of_year, "oak", 10))
  visits[3].values["height"] = :label("tall")
  visits[2].values["hieght"] = :number(10)
  expect check(tree_fields(), visits) fails BadValue {
    position: 2,
    field: "hieght",
    reason: :no_rule,
  }

  visits[1].values["height"] = :label("short")
  expect check(tree_fields(), visits) fails BadValue {
    position: 1,
    field: "height",
    reason: :not_a_number,
  }

  visits[0].values["girth"] = :number(3)
  visits[0].values["height"] = :label("short")
  expect check(tree_fields(), visits) fails BadValue { position: 0, .. }
}

test "an age that stands still, or jumps, is blamed" {
  expect blamed(check_field(age_in_years, yearly([30, 31, none, 33, 43, 35]))) == [4]
  expect blamed(check_field(age_in_years, yearly([30, 31, 32, 33, 32]))) == [4]
}

test "a day is the calendar's, and a year is the average of its 400-year cycle" {
  expect day * 365 == june(2022) - june(2021)
  expect year * 400 == june(2400) - june(2000)
}

const yearly_pace: Rule = :advancing(Pace { amount: 1, per: year, slack: 1.01 })

test "a pace of 1 a year may be off by its slack of 1.01, and no more" {
  (age, is_blamed): (Number, Bool) =
    each((428.989999, true), (428.99, false), (431.01, false), (431.010001, true))

  finding = check_field(yearly_pace, [
    Reading { at: june(1600), value: :number(30), trust: 2 },
    Reading { at: june(2000), value: :number(age) },
  ])

  expect ranges(finding) == if is_blamed { ["428.99 to 431.01"] } else { [] }
}

test "an age can't stand still for 369 days, or go up by two in 361" {
  (days, age): (Int, Number) = each((369, 30), (361, 32))
  first = Reading { at: june(2021), value: :number(30), trust: 2 }
  second = Reading { at: first.at + 24h * days, value: :number(age) }
  expect blamed(check_field(age_in_years, [first, second])) == [1]
}

test "on the eve of a birthday, an age that's too high by two is blamed" {
  first = Reading { at: june(2021), value: :number(30) }
  second = Reading { at: june(2022) - day, value: :number(32) }
  expect blamed(check_field(age_in_years, [first, second])) == [1]
  expect blamed(check_field(yearly_pace, [first, second])) == []
}

test "a pace of 1 a year with slack keeps ages that are off by one, even if they've gone down" {
  expect check_field(yearly_pace, yearly([30, 30, 32, 33])).kept == [0, 1, 2, 3]
  expect check_field(yearly_pace, [dated(31, "2024-06-01"), dated(30, "2024-06-02")]).kept == [0, 1]
}

test "an age that goes down overnight is a tie, and the younger is kept" {
  finding = check_field(age_in_years, [dated(31, "2024-06-01"), dated(30, "2024-06-02")])
  expect finding.kept == [1] and finding.ties == [Tie { kept: [1], suspects: [0] }]
  expect finding.suspects
    == [Suspect { position: 0, value: :number(31), expected: :between(29, 30), is_tied: true }]
}

test "an age that's off by one is blamed" {
  finding = check_field(age_in_years, yearly([30, 30, 32, 33]))
  expect blamed(finding) == [1] and finding.ties == []
  expect finding.suspects[0].expected == :exactly(:number(31))
}

test "among six yearly visits, a slip of one either way is blamed wherever it is" {
  (at, slip) = (each(0..6), each(-1, 1))
  var readings = yearly([30, 31, 32, 33, 34, 35])
  readings[at].value = :number(Number(30 + at + slip))
  finding = check_field(age_in_years, readings)
  expect blamed(finding) == [at] and ranges(finding) == ["{30 + at}"] and finding.ties == []
}

// These visits are on each side of midnight at UTC+10, but on one date in UTC.
test "a local date is passed as midnight in UTC on that date" {
  local = zone.parse_posix("AEST-10") else panic("that's a zone")
  var readings = [
    dated(30, "2023-06-01", time_of_day: 13h),
    dated(31, "2023-06-01", time_of_day: 15h),
  ]
  expect check_field(age_in_years, readings).kept == [0]
  for edit reading in readings { reading.at = local.to_local(reading.at).date.start_of_day() }
  expect check_field(age_in_years, readings).kept == [0, 1]
}

test "an age can stay the same for a day less than a year" {
  first = dated(30, "2022-06-01")
  expect check_field(age_in_years, [first, dated(30, "2023-05-31")]).kept == [0, 1]
  finding = check_field(age_in_years, [first, dated(30, "2023-06-01", trust: 0.5)])
  expect blamed(finding) == [1] and finding.suspects[0].expected == :exactly(:number(31))
}

test "an age goes up at midnight, and not during a day" {
  overnight = [dated(30, "2023-06-01", time_of_day: 23h), dated(31, "2023-06-02", time_of_day: 1h)]
  expect check_field(age_in_years, overnight).kept == [0, 1]
  finding = check_field(age_in_years, [
    dated(30, "2023-06-01", time_of_day: 8h),
    dated(31, "2023-06-01", trust: 2, time_of_day: 17h),
  ])

  expect blamed(finding) == [0] and finding.suspects[0].expected == :exactly(:number(31))
}

test "a birthday on February 29 falls on March 1 in other years" {
  later = [dated(23, "2023-03-01"), dated(23, "2024-02-28"), dated(24, "2024-02-29")]
  expect check_field(age_in_years, [dated(22, "2023-02-28")] + later).kept == [0, 1, 2, 3]
  finding = check_field(age_in_years, [dated(23, "2023-02-28", trust: 0.5)] + later)
  expect blamed(finding) == [0] and finding.suspects[0].expected == :exactly(:number(22))
}

test "the birthday may be February 29 though the year of birth has none" {
  readings = [dated(22, "2024-02-28"), dated(23, "2024-02-29")]
  expect check_field(age_in_years, readings).kept == [0, 1]
}

test "an age with a fraction is rounded down to be judged, and reported as it was given" {
  finding = check_field(age_in_years, yearly([30, 31.5, none, 3.3, 34]))
  expect finding.kept == [0, 1, 4] and finding.missing == [2]
  expect finding.suspects == [
    Suspect { position: 3, value: :number(3.3), expected: :exactly(:number(33)), is_tied: false },
  ]
}

test "a negative age is rounded down too" {
  expect check_field(age_in_years, yearly([-1.5, -0.5, 0.5])).kept == [0, 1, 2]
  expect ranges(check_field(age_in_years, yearly([-2, 0, 0]))) == ["-1"]
}

test "an age's range leaves out whole ages that a Number can't hold" {
  (least, most) = (Number.units(Int.min_value()), Number.units(Int.max_value()))
  (age, date, range): (Number, Text, Text) = each(
    (most, "2020-06-02", "9223372036854"),
    (most, "2021-06-01", "a value that a Number can't hold"),
    (least, "2020-06-01", "a value that a Number can't hold"),
    (least, "2020-06-02", "-9223372036854"),
  )

  readings = [dated(age, "2020-06-01", trust: 2), dated(0, date)]
  expect ranges(check_field(age_in_years, readings)) == [range]
}

test "ages go by the calendar at the furthest moments too" {
  (first, last) = (Moment.from_seconds(-576_460_752_303), Moment.from_seconds(576_460_752_303))
  readings = [
    Reading { at: first, value: :number(0), trust: 2 },
    Reading { at: last, value: :number(9999) },
  ]

  expect ranges(check_field(age_in_years, readings)) == ["36534 to 36535"]
}

test "the ages that are kept are the best that one birth explains, and the youngest of those" (
  visits: AgeVisits,
) {
  readings = ages_in_each_era(visits)
  finding = check_field(age_in_years, readings)
  best = best_sets(age_in_years, readings)
  expect best.has(finding.kept)
  expect_disputes_named(finding, best, visits.size)
  expect_latest_birth(finding, best, readings)
}

test "an age's range has the whole ages that would fit, on any day of the year" (
  visits: AgeVisits,
) {
  readings = ages_in_each_era(visits)
  expect_whole_ranges(check_field(age_in_years, readings), readings)
}

test "a limit for a year allows a little less than that in 365 days" {
  finding = check_field(:limited(Limits { least: 0, most: 1, per: year }), yearly([none, 30, 31]))
  expect ranges(finding) == ["30 to 30.999336"]
}

// The days on each side of a birthday are where a true age is furthest from the pace. These lives
// span 1900 and 2100, which have no leap day.
test "a true age is never blamed" {
  born = each(1896, 1897, 1999, 2000, 2096)
  (month, birthday) = each((1, 1), (2, 28), (2, 29), (3, 1), (12, 31))
  if time.Date.of(born, month, birthday) is none { return }
  var readings = List<Reading>()
  for age in 1..=125 {
    date = time.Date.of(born + age, month, birthday) else time.Date.of(born + age, 3, 1)
    midnight = (date else panic("March 1 comes every year")).start_of_day()
    readings.push(Reading { at: midnight - 1us, value: :number(Number(age - 1)) })
    readings.push(Reading { at: midnight, value: :number(Number(age)) })
  }

  expect blamed(check_field(age_in_years, readings)) == []
}

test "a missing reading changes nothing, whenever it's dated and however it's trusted" (
  plain: PlainRule,
  visits: Visits,
  gaps: List<(u8, Visit)>,
) {
  (rule, drawn) = at_each_scale(plain, visits + gaps.map(((_, gap)) => gap))
  readings = drawn[..visits.size]
  var padded = copy readings, moved_to = List.filled_by(visits.size, at => at)
  for index, (choice, _) in gaps {
    place = Int(choice) % (padded.size + 1)
    padded.insert(place, Reading { ..drawn[visits.size + index], value: none })
    for edit at in moved_to {
      if at >= place { at += 1 }
    }
  }

  before = check_field(rule, readings)
  after = check_field(rule, padded)
  expect after.kept == before.kept.map(at => moved_to[at])
  expect after.suspects
    == before.suspects.map(suspect => Suspect { ..suspect, position: moved_to[suspect.position] })
  expect after.ties == before.ties.map(tie => Tie {
    kept: tie.kept.map(at => moved_to[at]),
    suspects: tie.suspects.map(at => moved_to[at]),
  })
}

test "the order of the readings doesn't decide who's blamed, or which ties are reported" (
  plain: PlainRule,
  visits: Visits,
  seed: u64,
) {
  (rule, readings) = at_each_scale(plain, visits)
  var order = List.filled_by(visits.size, at => Size(at)), rng = random.new(seed)
  rng.shuffle(edit order)
  before = check_field(rule, readings)
  after = check_field(rule, order.map(at => readings[at]))
  expect_unshuffled(before, after, order)
}

test "no tie is two smaller ones joined" (plain: PlainRule, visits: Visits) {
  (rule, readings) = at_each_scale(plain, visits)
  finding = check_field(rule, readings)
  for tie in finding.ties {
    for rival in best_sets(rule, readings) {
      gained = rival.filter(at => not finding.kept.has(at))
      lost = finding.kept.filter(at => not rival.has(at))
      if gained.is_empty() or not Set.of(tie.suspects).has_all(Set.of(gained)) { continue }

      // If this is only part of the tie, the other part mustn't be a tie by itself.
      rest = finding.kept.filter(at => lost.has(at) or not tie.kept.has(at))
        + tie.suspects.filter(at => not gained.has(at))
      expect gained == tie.suspects or not best_sets(rule, readings).has(rest.sorted())
    }
  }
}

type Series = List<Amount> where it.size <= 40

// Visits are too few, and too unevenly trusted, to have one tie inside another very often.
test "no tie only repeats suspects that another has" (plain: PlainRule, series: Series) {
  rule = Scale.whole.rule(plain)
  margin: Margin = each(0, 0.5, 1)
  ties = check_field(rule, daily(series.map(amount => Number(amount))), margin).ties
  groups = ties.map(tie => Set.of(tie.suspects))
  for group in groups { expect groups.count(other => other.has_all(group)) == 1 }
}

test "the furthest dates, largest values and steepest rates are compared exactly" {
  (least, most) = (Number.units(Int.min_value()), Number.units(Int.max_value()))
  (first, last) = (Moment.from_seconds(-576_460_752_303), Moment.from_seconds(576_460_752_303))
  readings = [
    Reading { at: first, value: :number(least), trust: most },
    Reading { at: last, value: :number(most), trust: most },
    Reading { at: last, value: :number(least), trust: most - 0.000001 },
  ]

  rule: Rule = each(
    :rising,
    :limited(Limits { least, most, per: 1us }),
    :limited(Limits { least: most, per: (last - first) }),
    :limited(Limits { per: last - first }),
    :advancing(Pace { amount: most, per: last - first, slack: most }),
  )

  finding = check_field(rule, readings)
  expect blamed(finding) == if rule is :advancing(_) { [1] } else { [2] }
  expect finding.ties == []
}

test "a steady drift, where every stretch ties, is reported in a few ties" {
  direction = each(1, -1)
  readings = daily(List.filled_by(1000, at => Number(at * direction)))
  finding = check_field(:advancing(Pace { amount: 0, per: day, slack: 99 }), readings)
  expect finding.kept.size == 100 and finding.suspects.all(suspect => suspect.is_tied)
  expect finding.ties.size == 9
}

// The true history could cross from the old meter to the new one at any of their values.
test "a meter that's replaced, and counts the same values again, is one tie" {
  finding = check_field(:rising, daily(List.filled_by(1000, at => Number(at % 500))))
  expect finding.ties.size == 1
  expect finding.ties[0] == Tie {
    kept: List.filled_by(499, at => 500 + at),
    suspects: List.filled_by(499, at => 1 + at),
  }
}

type Cycle = Int where 1 <= it <= 60

// Each rule is broken just where the count starts again.
test "however often a count restarts, its ties have at most two positions for each reading" (
  cycle: Cycle,
  size: u8,
) {
  (rule, step): (Rule, Int) = each(
    (:constant, 0),
    (:rising, 1),
    (:advancing(Pace { amount: 1, per: day }), 1),
    (:limited(Limits { least: 0, most: 2, per: day }), 1),
    (:limited(Limits { least: -2, most: 0, per: day }), -1),
    (:limited(Limits { most: 0, per: day }), -1),
  )

  counts = List.filled_by(size, at => if step == 0 { at / cycle } else { step * (at % cycle) })
  ties = check_field(rule, daily(counts.map(count => Number(count)))).ties
  expect ties.sum(tie => tie.kept.size + tie.suspects.size) <= 2 * counts.size
}

type Choices = List<Few> where 1 <= it.size <= 12

// A high stretch ties with a low one, and has so many readings to choose from at each step. A tie
// can keep one from every step, so the widest choice says how many it takes to name them all.
test "a stretch with choices inside it has only as many ties as its widest choice" (
  choices: Choices,
) {
  var counts = List<Int>()
  for step, width in choices {
    counts.append(List.filled_by(width, at => 100 * (step + 1) - at))
  }

  counts.append(List.filled_by(choices.size, at => at))
  (rule, numbers): (Rule, List<Int>) = each(
    (:rising, counts),
    (:limited(Limits { least: 0, most: 200, per: day }), counts),
    (:limited(Limits { most: 0, per: day }), counts.reversed()),
  )

  margin: Margin = each(0, 0.1)
  finding = check_field(rule, daily(numbers.map(number => Number(number))), margin)
  expect finding.kept.size == choices.size and tied(finding).all(is_so => is_so)
  expect finding.ties.size == choices.max()
}

test "a trust, a slack or a period that's out of range can't be made" {
  expect Trust.of(0) is none and Trust.of(-1) is none and Trust.of(0.000001) is not none
  expect Slack.of(-0.000001) is none and Slack.of(0) is not none
  expect Period.of(0s) is none and Period.of(1us) is not none
}

fn diameters() -> List<Reading> {
  var readings = daily([20, 20.3, 20.1, 0, 2.06, 20.8])
  readings[3].value = none
  readings
}

test "a fall that's within two margins is kept, and a slip's range allows for them" {
  finding = check_field(:rising, diameters(), margin: 0.1)
  expect finding.kept == [0, 1, 2, 5] and finding.missing == [3] and finding.ties == []
  expect finding.suspects
    == [Suspect { position: 4, value: :number(2.06), expected: :between(20.1, 21), is_tied: false }]
}

test "with a smaller margin, or a reading's own margin of 0, that fall is a tie" {
  var readings = diameters()
  (margin, own): (Margin, Margin?) = each((0.099999, none), (0.1, 0))
  readings[1].margin = own
  finding = check_field(:rising, readings, margin)
  expect finding.kept == [0, 2, 5] and finding.ties == [Tie { kept: [2], suspects: [1] }]
}

test "margins don't add up from visit to visit" {
  finding = check_field(:rising, daily([10, 9.9, 9.8, 9.7]), margin: 0.1)
  expect finding.kept == [1, 2, 3] and finding.ties == [Tie { kept: [3], suspects: [0] }]
  expect ranges(finding) == ["at most 9.9"] and tied(finding) == [true]
}

test "a rough reading can't reconcile two that clash" {
  var readings = daily([15, 14, 15.2])
  readings[0].trust = 2
  readings[1].margin = 1
  expect check_field(:rising, readings, margin: 0.1).kept == [0, 1, 2]

  readings[2].value = :number(14.5)
  finding = check_field(:rising, readings, margin: 0.1)
  expect blamed(finding) == [2] and ranges(finding) == ["at least 14.8"] and finding.ties == []
}

test "a constant number has a range if it has a margin, and so does a label among numbers" {
  var readings = daily([170, 171, 170.4, 175, 0])
  readings[4].value = :label("tall")
  finding = check_field(:constant, readings, margin: 0.5)
  expect finding.kept == [0, 1, 2] and blamed(finding) == [3, 4]
  expect ranges(finding) == ["170 to 171", "170 to 171"]
}

test "labels are compared exactly, whatever the margin" {
  finding = check_field(:constant, yearly_labels(["oak", "oak", "ash"]), margin: 0.5)
  expect blamed(finding) == [2] and finding.suspects[0].expected == :exactly(:label("oak"))
}

test "a limited field's true values keep within its limits" {
  finding = check_field(one_a_day, daily([10, 11.4, 12.8, 13.4]), margin: 0.2)
  expect finding.kept == [0, 1, 3] and finding.ties == [Tie { kept: [0], suspects: [2] }]
  expect ranges(finding) == ["12 to 12.4"] and tied(finding) == [true]
}

test "readings at one moment may differ by their two margins together" {
  var readings = [dated(10, "2020-06-01"), dated(10.4, "2020-06-01")]
  expect check_field(one_a_day, readings, margin: 0.2).kept == [0, 1]

  readings[1].value = :number(10.5)
  finding = check_field(one_a_day, readings, margin: 0.2)
  expect blamed(finding) == [1] and ranges(finding) == ["9.6 to 10.4"] and tied(finding) == [true]
}

test "an advancing field may be off its pace by the slack and both margins" {
  rule = Rule.advancing(Pace { amount: 24, per: day, slack: 0.5 })
  var readings = daily([100, 125])
  readings[0].trust = 2
  expect check_field(rule, readings, margin: 0.25).kept == [0, 1]

  readings[1].value = :number(125.1)
  finding = check_field(rule, readings, margin: 0.25)
  expect blamed(finding) == [1] and ranges(finding) == ["123 to 125"]
}

test "an age's margin is rounded down to whole years" {
  var readings = yearly([30, 35, 32])
  readings[1].margin = 4
  expect check_field(age_in_years, readings).kept == [0, 1, 2]

  readings[1].margin = 3.9
  finding = check_field(age_in_years, readings)
  expect blamed(finding) == [1] and ranges(finding) == ["28 to 34"]
}

test "a negative margin can't be made" {
  expect Margin.of(-0.000001) is none and Margin.of(0) is not none
}

test "a field's margin goes to just the readings that have none of their own" (
  plain: PlainRule,
  visits: Visits,
  halves: Halves,
) {
  rule = Scale.labeled.rule(plain)
  given = visits.map(visit => Visit { ..visit, margin: visit.margin else halves })
  expect check_field(rule, Scale.labeled.readings(rule, visits), Margin(Number(0.5) * halves))
    == check_field(rule, Scale.labeled.readings(rule, given))
}

test "a margin of 0, or any margin on a missing reading, changes nothing" (
  plain: PlainRule,
  visits: Visits,
) {
  rule = Scale.labeled.rule(plain)
  exact = Scale.labeled.readings(rule, visits.map(visit => Visit { ..visit, margin: none }))
  zeroed = exact.map(reading => Reading {
    ..reading,
    margin: if reading.value is none { none } else { 0 },
  })

  expect check_field(rule, zeroed, margin: 5) == check_field(rule, exact)
}

test "each field has its own margin when they're checked together" {
  fields: Map<Text, Field> = Map.of_pairs([
    ("diameter", Field { rule: :rising, margin: 0.1 }),
    ("height", Field { rule: :rising }),
  ])

  findings = check_with_margins(fields, shrinking_tree())
  expect findings.keys() == ["diameter", "height"] and findings["diameter"].kept == [0, 1]
  expect blamed(findings["height"]) == [0] and tied(findings["height"]) == [true]
  expect ranges(findings["height"]) == ["at most 15.1"]
}

test "with margins too, a misspelled field is refused, and so is a label for a number" {
  fields: Map<Text, Field> = Map.of_pairs([
    ("species", Field { rule: :constant, margin: 1 }),
    ("height", Field { rule: :rising, margin: 1 }),
  ])

  var visits = [tree(2020, "oak", 10), tree(2021, "oak", none)]
  (field, reason): (Text, Reason) = each(("hieght", :no_rule), ("height", :not_a_number))
  visits[1].values[field] = :label("tall")
  expect check_with_margins(fields, visits) fails BadValue { position: 1, .. }
  _ = check_with_margins(fields, visits) catch problem {
    expect problem == BadValue { position: 1, field, reason }
  }
}

test "with a margin, a steady drift is reported in a few ties under any rule" {
  rule: Rule = each(:constant, :rising, one_a_day, :advancing(Pace { amount: 0, per: day }))
  finding = check_field(rule, daily(List.filled_by(200, at => Number(-at))), margin: 9.5)
  expect finding.kept == List.filled_by(20, at => 180 + at) and tied(finding).all(is_so => is_so)
  expect finding.ties.size == 9
}

test "with a margin, a meter that's replaced is still one tie" {
  finding = check_field(:rising, daily(List.filled_by(200, at => Number(at % 100))), margin: 1)
  expect finding.ties.size == 1
}

test "a margin that's too small to matter leaves the ties as they were, and in the same order" {
  (rule, readings): (Rule, List<Reading>) = each(
    (:rising, yearly([2, 1, 3, 4, 0, 5, 7, 6])),
    (:rising, yearly([2, 1, 5, 6, 3, 4])),
    (:constant, yearly([5, 1, 9])),
  )

  expect check_field(rule, readings, margin: 0.1).ties == check_field(rule, readings).ties
}

// A margin of a millionth can't close a gap between whole numbers, so the two searches must agree.
test "with a tiny margin, a long series has the same suspects as with none" (
  plain: PlainRule,
  series: Series,
) {
  rule = Scale.whole.rule(plain)
  readings = daily(series.map(amount => Number(amount)))
  (exact, rough) = (check_field(rule, readings), check_field(rule, readings, margin: 0.000001))
  expect rough.kept == exact.kept and tied(rough) == tied(exact)
}

test "the largest margins and values are compared exactly" {
  (least, most) = (Number.units(Int.min_value()), Number.units(Int.max_value()))
  (first, last) = (Moment.from_seconds(-576_460_752_303), Moment.from_seconds(576_460_752_303))
  rule: Rule = each(
    :constant,
    :rising,
    age_in_years,
    :limited(Limits { least, most, per: 1us }),
    :limited(Limits { least: most, per: last - first }),
    :limited(Limits { most: least, per: last - first }),
    :advancing(Pace { amount: least, per: last - first, slack: most }),
  )

  readings = [
    Reading { at: each(first, last), value: :number(each(least, most)), trust: most },
    Reading { at: last, value: :number(most), margin: each(none, 0) },
    Reading { at: last, value: :number(least), trust: most },
  ]

  finding = check_field(rule, readings, margin: most)
  given = readings.map(reading => Reading { ..reading, margin: reading.margin else most })
  expect best_sets(rule, given).has(finding.kept)
  expect finding.suspects.all(suspect => not suspect.expected.includes(suspect.value))
}

test "a range that the margins take past the largest Number ends there" {
  most = Number.units(Int.max_value())
  var readings = daily([most, 0])
  readings[0].trust = 2
  expect ranges(check_field(:constant, readings, margin: 1)) == ["at least 9223372036852.775807"]
}

test "a confirmed reading is kept, however much trust is against it" {
  var readings = daily([20, 25, 21, 22, 26])
  if each(false, true) {
    readings[1].trust = 0.000001
    for at in [2, 3] { readings[at].trust = Number.units(Int.max_value()) }
  }

  finding = check_field_with_confirmed(:rising, readings, [1])
  expect finding.kept == [0, 1, 4] and blamed(finding) == [2, 3] and finding.ties == []
  expect ranges(finding) == ["25 to 26", "25 to 26"]
}

test "confirming either side of a tie settles it" {
  (sure, other, range): (Size, Size, Text) = each((0, 1, "at least 15.3"), (1, 0, "at most 15.1"))
  finding = check_field_with_confirmed(:rising, daily([15.3, 15.1]), [sure])
  expect finding.kept == [sure] and blamed(finding) == [other] and ranges(finding) == [range]
  expect tied(finding) == [false] and finding.ties == []
}

test "only the explanations that keep a confirmed reading are ties" {
  finding = check_field_with_confirmed(:rising, daily([10, 30, 12, 13, 32, 31]), [1])
  expect finding.kept == [0, 1, 5] and blamed(finding) == [2, 3, 4]
  expect ranges(finding) == ["30 to 31", "30 to 31", "30 to 31"]
  expect tied(finding) == [false, false, true]
  expect finding.ties == [Tie { kept: [5], suspects: [4] }]
}

test "a label can be confirmed, and a missing reading that's confirmed is still missing" {
  var readings = daily([0, 0, 0, 0])
  for at, species in ["oak", "oak", "ash"] { readings[at].value = :label(species) }
  readings[3].value = none
  finding = check_field_with_confirmed(:constant, readings, [2, 3])
  expect finding.kept == [2] and finding.missing == [3] and blamed(finding) == [0, 1]
  expect finding.suspects.all(suspect => suspect.expected == :exactly(:label("ash")))
}

test "a confirmed reading still has its margin" {
  finding = check_field_with_confirmed(:rising, daily([20.3, 20.1, 20, 20]), [0], margin: 0.1)
  expect finding.kept == [0, 1] and blamed(finding) == [2, 3] and finding.ties == []
  expect ranges(finding) == ["at least 20.1", "at least 20.1"]
}

test "suspects between two confirmed readings have to fit with both" {
  finding = check_field_with_confirmed(one_a_day, daily([10, 14, 15, 16, 12]), [0, 4])
  expect finding.kept == [0, 4] and finding.ties == []
  expect ranges(finding) == ["10 to 11", "10 to 12", "11 to 12"]
}

test "a confirmed age decides the others" {
  finding = check_field_with_confirmed(age_in_years, yearly([30, 31, 40]), [2])
  expect blamed(finding) == [0, 1] and ranges(finding) == ["38", "39"] and finding.ties == []
}

test "confirmed readings that clash are refused, unless their margins reconcile them" {
  readings = daily([15, 15.3, 15.2, 15.1])
  expect check_field_with_confirmed(:rising, readings, [0, 1, 3]) fails CantConfirm.clash(1, 3)
  expect blamed(check_field_with_confirmed(:rising, readings, [0, 1, 3], margin: 0.1)) == []
  expect check_field_with_confirmed(
    :rising,
    readings,
    [1, 2, 3],
    margin: 0.099999,
  ) fails CantConfirm.clash(1, 3)
}

test "a label is refused before a position past the end, and that before a clash" {
  var readings = daily([2, 1, 3])
  expect check_field_with_confirmed(:rising, readings, [0, 1, 3]) fails CantConfirm.no_reading(3)
  readings[2].value = :label("tall")
  expect check_field_with_confirmed(:rising, readings, [0, 1, 3]) fails NotANumber { position: 2 }
}

// A test that calls this runs with one, two and three readings confirmed, which may repeat.
fn some_positions(picks: [u8; 3], size: Size) -> List<Size> {
  if size == 0 { return [] }
  picks[..each(1..=3)].map(pick => Int(pick) % size)
}

fn expect_like_model(rule: Rule, readings: [Reading], confirmed: [Size]) {
  best = best_sets(rule, readings, confirmed)
  finding = check_field_with_confirmed(rule, readings, confirmed) catch CantConfirm(problem) {
    :clash(first, second) = problem else panic("they're all in the list")
    expect best.is_empty() and confirmed.has(first) and confirmed.has(second)
    expect best_sets(rule, readings, [first, second]).is_empty()
    return
  }

  positions = List.filled_by(readings.size, at => Size(at))
  expect best.has(finding.kept)
  expect finding.missing == positions.filter(at => readings[at].value is none)
  expect blamed(finding) == positions.filter(at => not (finding.kept + finding.missing).has(at))
  expect_disputes_named(finding, best, readings.size)
  expect_exact_ranges(rule, finding, readings)
  if rule == age_in_years { expect_latest_birth(finding, best, readings) }
}

test "with readings confirmed, a finding is that of the subsets that keep them" (
  plain: PlainRule,
  visits: Visits,
  picks: [u8; 3],
) {
  (rule, readings) = at_each_scale(plain, visits)
  expect_like_model(rule, readings, some_positions(picks, visits.size))
}

test "with ages confirmed, a finding is that of the births that explain them" (
  visits: AgeVisits,
  picks: [u8; 3],
) {
  expect_like_model(age_in_years, ages_in_each_era(visits), some_positions(picks, visits.size))
}

test "confirming nothing, or only missing readings, changes nothing" (
  plain: PlainRule,
  visits: Visits,
) {
  (rule, readings) = at_each_scale(plain, visits)
  gaps = List.filled_by(visits.size, at => Size(at)).filter(at => readings[at].value is none)
  margin: Margin = each(0, 0.5)
  expect check_field_with_confirmed(rule, readings, each([], gaps), margin)
    == check_field(rule, readings, margin)
}

test "with readings confirmed, gaps, order and repeats don't change the finding" (
  plain: PlainRule,
  visits: Visits,
  seed: u64,
) {
  (rule, readings) = at_each_scale(plain, visits)
  positions = List.filled_by(visits.size, at => Size(at))
  var order = positions.filter(at => readings[at].value is not none), rng = random.new(seed)
  rng.shuffle(edit order)
  shuffled = order.map(at => readings[at])

  // These can be true together, and one of them would have been blamed if any was.
  first = blamed(check_field(rule, shuffled)).first_items(1)
  confirmed = first + check_field_with_confirmed(rule, shuffled, first).kept.first_items(1)
  after = check_field_with_confirmed(rule, shuffled, confirmed)
  gaps = positions.filter(at => readings[at].value is none)
  moved = confirmed.map(at => order[at])
  before = check_field_with_confirmed(rule, readings, gaps + moved.reversed() + moved)
  expect_unshuffled(before, after, order)
}

fn rising_fields(margin: Margin = 0) -> Map<Text, Field> {
  Map.of(["diameter", "height"], name => (Text(name), Field { rule: :rising, margin }))
}

fn shrinking_tree() -> List<Observation> {
  visits: List<(Int, Number, Number)> = [(0, 20.3, 15.3), (1, 20.1, 15.1)]
  visits.map(((days, diameter, height)) => Observation {
    at: june(2020) + day * days,
    values: Map.of_pairs([("diameter", :number(diameter)), ("height", :number(height))]),
  })
}

test "confirming one field of a visit leaves its other fields as they were" {
  confirmed = [Confirmation { position: 0, field: "diameter" }]
  findings = check_with_confirmed(rising_fields(), shrinking_tree(), confirmed)
  (diameter, height) = (findings["diameter"], findings["height"])
  expect blamed(diameter) == [1] and tied(diameter) == [false]
  expect ranges(diameter) == ["at least 20.3"]
  expect blamed(height) == [0] and tied(height) == [true] and ranges(height) == ["at most 15.1"]
}

test "fields that are checked together keep their margins, whether confirmed or not" {
  confirmed = [0, 1].map(position => Confirmation { position, field: "height" })
  findings = check_with_confirmed(rising_fields(0.1), shrinking_tree(), confirmed)
  expect findings["diameter"].kept == [0, 1] and findings["height"].kept == [0, 1]
}

test "confirming nothing, or a field that a visit left out, changes no field's finding" {
  var visits = shrinking_tree()
  visits.push(Observation { at: june(2021), values: Map.of_pairs([("height", :number(1))]) })
  confirmed: List<Confirmation> = each([], [Confirmation { position: 2, field: "diameter" }])
  fields = rising_fields(each(0, 0.1))
  expect check_with_confirmed(fields, visits, confirmed) == check_with_margins(fields, visits)
}

test "a confirmation that's misspelled, past the end or in a clash is refused, with its field" {
  (position, field, reason, message): (Size, Text, CantConfirm, Text) = each(
    (1, "hieght", :no_reading(1), "for the field hieght, there's no reading 1 to confirm"),
    (2, "height", :no_reading(2), "for the field height, there's no reading 2 to confirm"),
    (
      1,
      "height",
      :clash(0, 1),
      "for the field height, confirmed readings 0 and 1 can't both be true",
    ),
  )

  confirmed = [Confirmation { position: 0, field: "height" }, Confirmation { position, field }]
  expect check_with_confirmed(rising_fields(), shrinking_tree(), confirmed) fails BadConfirmation {
    ..,
  }

  _ = check_with_confirmed(
    rising_fields(),
    shrinking_tree(),
    confirmed,
  ) catch BadConfirmation(problem) {
    expect problem == BadConfirmation { field, reason } and "{problem}" == message
  }
}

test "a bad value is named first, then a misspelled confirmation, then the first field's" {
  var visits = shrinking_tree()
  var confirmed = ["height", "diameter"].map(field => Confirmation { position: 9, field })
  expect check_with_confirmed(rising_fields(), visits, confirmed) fails BadConfirmation {
    field: "diameter",
    ..,
  }

  confirmed.push(Confirmation { position: 0, field: "girth" })
  expect check_with_confirmed(rising_fields(), visits, confirmed) fails BadConfirmation {
    field: "girth",
    ..,
  }

  visits[1].values["height"] = :label("tall")
  expect check_with_confirmed(rising_fields(), visits, confirmed) fails BadValue {
    position: 1,
    field: "height",
    reason: :not_a_number,
  }
}

// The next three are the answers that README.md warns of, each with what it advises.
test "a suspect that isn't tied has a range that goes by a tie, until that's settled" {
  readings = yearly_labels(["oak", "oak", "ash", "ash", "elm"])
  finding = check_field(:constant, readings)
  expect tied(finding) == [true, true, false] and ranges(finding) == ["ash", "ash", "ash"]

  settled = check_field_with_confirmed(:constant, readings, [0])
  expect settled.ties == [] and ranges(settled) == ["oak", "oak", "oak"]
}

test "a last reading that's far too high, or a first that's too low, takes a limit to catch" {
  (numbers, slip): (List<Number?>, Size) =
    each(([14.2, 14.5, 14.9, 152], 3), ([1.42, 14.5, 14.9, 15.2], 0))

  expect blamed(check_field(:rising, yearly(numbers))) == []
  rule = Rule.limited(Limits { least: 0, most: 1, per: year })
  expect blamed(check_field(rule, yearly(numbers))) == [slip]
}

test "a wrong date is reported as a wrong value, until the date is corrected" {
  var readings = daily([10, 11, 12, 13, 14])
  expect blamed(check_field(:rising, readings)) == []

  readings[2].at = readings[0].at - day * 100
  finding = check_field(:rising, readings)
  expect blamed(finding) == [2] and ranges(finding) == ["at most 10"] and finding.ties == []
}

test "an empty label is a value, and not a gap" {
  finding = check_field(:constant, daily_labels(["oak", "", ""]))
  expect finding.kept == [1, 2] and finding.missing == [] and finding.ties == []
  expect finding.suspects == [
    Suspect { position: 0, value: :label("oak"), expected: :exactly(:label("")), is_tied: false },
  ]
}

test "two values at one moment are a tie, even if both have risen" {
  var readings = daily([10, 11, 12])
  readings[2].at = readings[1].at
  finding = check_field(:rising, readings)
  expect finding.kept == [0, 1] and finding.ties == [Tie { kept: [1], suspects: [2] }]
  expect finding.suspects
    == [Suspect { position: 2, value: :number(12), expected: :exactly(:number(11)), is_tied: true }]
}

test "a millionth of trust decides whether there's a tie" {
  var readings = daily([20, 10, 10, 10])
  for edit reading in readings[1..] { reading.trust = 0.333333 }
  short = check_field(:rising, readings)
  expect short.kept == [0] and blamed(short) == [1, 2, 3] and short.ties == []
  expect short.suspects.all(suspect => suspect.expected == :at_least(20))

  readings[3].trust = 0.333334
  even = check_field(:rising, readings)
  expect even.kept == [1, 2, 3] and even.ties == [Tie { kept: [1, 2, 3], suspects: [0] }]
  expect even.suspects
    == [Suspect { position: 0, value: :number(20), expected: :at_most(10), is_tied: true }]
}

test "a pace of 1 a year needs some slack to keep readings on one date of each year" {
  readings = yearly([30, 31, 32, 33])
  pace = Pace { amount: 1, per: year }
  finding = check_field(:advancing(pace), readings)
  expect finding.kept == [0] and tied(finding) == [true, true, true]
  expect ranges(finding).all(range => range == "a value that a Number can't hold")
  expect finding.ties == [1, 2, 3].map(at => Tie { kept: [0], suspects: [at] })
  expect check_field(:advancing(Pace { ..pace, slack: 0.002 }), readings).kept == [0, 1, 2, 3]
}

test "ties are listed with the most suspects first, and then from the lowest up" {
  finding = check_field(:rising, daily([2, 1, 5, 6, 3, 4, 8, 7]), margin: each(0, 0.1))
  expect finding.kept == [1, 4, 5, 7]
  expect finding.ties == [
    Tie { kept: [4, 5], suspects: [2, 3] },
    Tie { kept: [1], suspects: [0] },
    Tie { kept: [7], suspects: [6] },
  ]
}

test "a confirmed reading has its own margin, and the others have the field's" {
  var readings = daily([20, 25, 21.9, 21.8, 26])
  readings[1].margin = 3
  finding = check_field_with_confirmed(:rising, readings, [1], margin: 0.1)
  expect finding.kept == [0, 1, 2, 4] and finding.ties == []
  expect finding.suspects == [
    Suspect { position: 3, value: :number(21.8), expected: :between(21.9, 26.2), is_tied: false },
  ]
}

test "with no observations, each field has an empty finding, and nothing can be confirmed" {
  fields = Map.of(tree_fields().entry_list(), entry => (entry.key, Field { rule: entry.value }))
  findings = each(
    check(tree_fields(), []),
    check_with_margins(fields, []),
    check_with_confirmed(fields, [], []),
  )

  empty = Finding { kept: [], suspects: [], missing: [], ties: [] }
  expect findings.keys() == ["species", "height"] and findings.values() == [empty, empty]

  confirmed = [Confirmation { position: 0, field: "height" }]
  expect check_with_confirmed(fields, [], confirmed) fails BadConfirmation { .. }
  _ = check_with_confirmed(fields, [], confirmed) catch BadConfirmation(problem) {
    expect "{problem}" == "for the field height, there's no reading 0 to confirm"
  }
}
