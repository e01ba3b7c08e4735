// Ways to read a Finding, and to compare one with the model or with another.

import repeat_visits { Finding, Number, Reading, Rule, Suspect, Tie, Value, age_in_years }
import ./model { can_hold, latest_birth }

pub fn blamed(finding: Finding) -> List<Size> { finding.suspects.map(suspect => suspect.position) }

pub fn ranges(finding: Finding) -> List<Text> {
  finding.suspects.map(suspect => "{suspect.expected}")
}

pub fn tied(finding: Finding) -> List<Bool> { finding.suspects.map(suspect => suspect.is_tied) }

pub fn expect_exact_ranges(rule: Rule, finding: Finding, readings: [Reading]) {
  if rule == age_in_years {
    expect_whole_ranges(finding, readings)
    return
  }

  for suspect in finding.suspects {
    ends: List<Number> = match suspect.expected {
      :exactly(:number(end)) | :at_least(end) | :at_most(end) => [end]
      :between(low, high) => [low, high]
      else => []
    }

    near_ends =
      ends.flat_map(end => [-1, 0, 1].filter_map(off => end.checked_add(Number.units(off))))
    numbers = near_ends + List.filled_by(41, n => Number(n - 20))
    kept = finding.kept.map(at => readings[at])
    for value in numbers.map(n => Value.number(n)) + readings.filter_map(each => each.value) {
      corrected = Reading { ..readings[suspect.position], value }
      expect suspect.expected.includes(value) == can_hold(rule, kept + [corrected])
    }
  }
}

// An age's range runs from the least to the greatest whole age that would fit. It takes a margin to
// make that more than two in a row.
pub fn expect_whole_ranges(finding: Finding, readings: [Reading]) {
  has_margin = readings.any(reading => (reading.margin else 0) >= 1)
  kept = finding.kept.map(at => readings[at])
  for suspect in finding.suspects {
    (low, high) = match suspect.expected {
      :exactly(:number(only)) => (only, only)
      :between(first, last) if last == first + 1 or has_margin => (first, last)
      else => panic("{suspect.expected} isn't one age, or two in a row")
    }

    expect low % 1 == 0 and high % 1 == 0
    for age in [low.checked_sub(1), low, high, high.checked_add(1)].filter_map(end => end) {
      corrected = Reading { ..readings[suspect.position], value: :number(age) }
      expect can_hold(age_in_years, kept + [corrected]) == (low <= age <= high)
    }
  }
}

pub fn expect_disputes_named(finding: Finding, best: [List<Size>], size: Size) {
  for tie in finding.ties {
    expect best.has((finding.kept.filter(at => not tie.kept.has(at)) + tie.suspects).sorted())
  }

  for at in 0..size {
    is_disputed = best.any(set => set.has(at)) and best.any(set => not set.has(at))
    expect finding.ties.any(tie => tie.kept.has(at) or tie.suspects.has(at)) == is_disputed
  }

  for suspect in finding.suspects {
    expect suspect.is_tied == best.any(set => set.has(suspect.position))
  }
}

// Of the best sets of ages, the one that's kept has the latest birth.
pub fn expect_latest_birth(finding: Finding, best: [List<Size>], readings: [Reading]) {
  if finding.kept.is_empty() { return }
  births = best.filter_map(set => latest_birth(set.map(at => readings[at])))
  expect latest_birth(finding.kept.map(at => readings[at])) == births.max()
}

// The second finding is of shuffled readings, and order has the position that each came from.
pub fn expect_unshuffled(before: Finding, after: Finding, order: [Size]) {
  moved_back =
    after.suspects.map(suspect => Suspect { ..suspect, position: order[suspect.position] })
  expect moved_back.sorted_by(suspect => suspect.position) == before.suspects
  expect before.ties == after.ties.map(tie => Tie {
    kept: tie.kept.map(at => order[at]).sorted(),
    suspects: tie.suspects.map(at => order[at]).sorted(),
  })
}
