// Confirming some of one field's readings.

import repeat_visits {
  CantConfirm, Margin, NotANumber, Number, Reading, Rule, Suspect, Tie, age_in_years, check_field,
  check_field_with_confirmed,
}
import ./support/builders { daily, one_a_day, yearly }
import ./support/checks {
  blamed, expect_disputes_named, expect_exact_ranges, expect_latest_birth, ranges, tied,
}
import ./support/model { best_sets }
import ./support/samples { AgeVisits, PlainRule, Visits, ages_in_each_era, at_each_scale }

// A test that calls this runs with one, two and three readings confirmed, which may repeat.
fn some_positions(picks: [u8; 3], size: Size) -> List<Size> {
  if size == 0 { return [] }
  picks[..each(1..=3)].map(pick => Int(pick) % size)
}

fn expect_like_model(rule: Rule, readings: [Reading], confirmed: [Size]) {
  best = best_sets(rule, readings, confirmed)
  finding = check_field_with_confirmed(rule, readings, confirmed) catch CantConfirm(problem) {
    :clash(first, second) = problem else panic("they're all in the list")
    expect best.is_empty() and confirmed.has(first) and confirmed.has(second)
    expect best_sets(rule, readings, [first, second]).is_empty()
    return
  }

  positions = List.filled_by(readings.size, at => Size(at))
  expect best.has(finding.kept)
  expect finding.missing == positions.filter(at => readings[at].value is none)
  expect blamed(finding) == positions.filter(at => not (finding.kept + finding.missing).has(at))
  expect_disputes_named(finding, best, readings.size)
  expect_exact_ranges(rule, finding, readings)
  if rule == age_in_years { expect_latest_birth(finding, best, readings) }
}

test "a confirmed reading is kept, however much trust is against it" {
  var readings = daily([20, 25, 21, 22, 26])
  if each(false, true) {
    readings[1].trust = 0.000001
    for at in [2, 3] { readings[at].trust = Number.units(Int.max_value()) }
  }

  finding = check_field_with_confirmed(:rising, readings, [1])
  expect finding.kept == [0, 1, 4] and blamed(finding) == [2, 3] and finding.ties == []
  expect ranges(finding) == ["25 to 26", "25 to 26"]
}

test "confirming either side of a tie settles it" {
  (sure, other, range): (Size, Size, Text) = each((0, 1, "at least 15.3"), (1, 0, "at most 15.1"))
  finding = check_field_with_confirmed(:rising, daily([15.3, 15.1]), [sure])
  expect finding.kept == [sure] and blamed(finding) == [other] and ranges(finding) == [range]
  expect tied(finding) == [false] and finding.ties == []
}

test "only the explanations that keep a confirmed reading are ties" {
  finding = check_field_with_confirmed(:rising, daily([10, 30, 12, 13, 32, 31]), [1])
  expect finding.kept == [0, 1, 5] and blamed(finding) == [2, 3, 4]
  expect ranges(finding) == ["30 to 31", "30 to 31", "30 to 31"]
  expect tied(finding) == [false, false, true]
  expect finding.ties == [Tie { kept: [5], suspects: [4] }]
}

test "a label can be confirmed, and a missing reading that's confirmed is still missing" {
  var readings = daily([0, 0, 0, 0])
  for at, species in ["oak", "oak", "ash"] { readings[at].value = :label(species) }
  readings[3].value = none
  finding = check_field_with_confirmed(:constant, readings, [2, 3])
  expect finding.kept == [2] and finding.missing == [3] and blamed(finding) == [0, 1]
  expect finding.suspects.all(suspect => suspect.expected == :exactly(:label("ash")))
}

test "a confirmed reading still has its margin" {
  finding = check_field_with_confirmed(:rising, daily([20.3, 20.1, 20, 20]), [0], margin: 0.1)
  expect finding.kept == [0, 1] and blamed(finding) == [2, 3] and finding.ties == []
  expect ranges(finding) == ["at least 20.1", "at least 20.1"]
}

test "a confirmed reading has its own margin, and the others have the field's" {
  var readings = daily([20, 25, 21.9, 21.8, 26])
  readings[1].margin = 3
  finding = check_field_with_confirmed(:rising, readings, [1], margin: 0.1)
  expect finding.kept == [0, 1, 2, 4] and finding.ties == []
  expect finding.suspects == [
    Suspect { position: 3, value: :number(21.8), expected: :between(21.9, 26.2), is_tied: false },
  ]
}

test "suspects between two confirmed readings have to fit with both" {
  finding = check_field_with_confirmed(one_a_day, daily([10, 14, 15, 16, 12]), [0, 4])
  expect finding.kept == [0, 4] and finding.ties == []
  expect ranges(finding) == ["10 to 11", "10 to 12", "11 to 12"]
}

test "a confirmed age decides the others" {
  finding = check_field_with_confirmed(age_in_years, yearly([30, 31, 40]), [2])
  expect blamed(finding) == [0, 1] and ranges(finding) == ["38", "39"] and finding.ties == []
}

test "confirmed readings that clash are refused, unless their margins reconcile them" {
  readings = daily([15, 15.3, 15.2, 15.1])
  expect check_field_with_confirmed(:rising, readings, [0, 1, 3]) fails CantConfirm.clash(1, 3)
  expect blamed(check_field_with_confirmed(:rising, readings, [0, 1, 3], margin: 0.1)) == []
  expect check_field_with_confirmed(
    :rising,
    readings,
    [1, 2, 3],
    margin: 0.099999,
  ) fails CantConfirm.clash(1, 3)
}

test "a label is refused before a position past the end, and that before a clash" {
  var readings = daily([2, 1, 3])
  expect check_field_with_confirmed(:rising, readings, [0, 1, 3]) fails CantConfirm.no_reading(3)
  readings[2].value = :label("tall")
  expect check_field_with_confirmed(:rising, readings, [0, 1, 3]) fails NotANumber { position: 2 }
}

test "with readings confirmed, a finding is that of the subsets that keep them" (
  plain: PlainRule,
  visits: Visits,
  picks: [u8; 3],
) {
  (rule, readings) = at_each_scale(plain, visits)
  expect_like_model(rule, readings, some_positions(picks, visits.size))
}

test "with ages confirmed, a finding is that of the births that explain them" (
  visits: AgeVisits,
  picks: [u8; 3],
) {
  expect_like_model(age_in_years, ages_in_each_era(visits), some_positions(picks, visits.size))
}

test "confirming nothing, or only missing readings, changes nothing" (
  plain: PlainRule,
  visits: Visits,
) {
  (rule, readings) = at_each_scale(plain, visits)
  gaps = List.filled_by(visits.size, at => Size(at)).filter(at => readings[at].value is none)
  margin: Margin = each(0, 0.5)
  expect check_field_with_confirmed(rule, readings, each([], gaps), margin)
    == check_field(rule, readings, margin)
}
