// Laws that compare calls of the package, or say what a call must never do.

part confirmed, histories, proofs/histories, proofs/proved

import time
import ./births { ages_agree, days_in_year, latest_birth }
import ./calendar { day_of }
import ./repeat_visits {
  CantConfirm, Finding, Margin, Number, Reading, Rule, Suspect, Value, age_in_years, check_field,
  check_field_with_confirmed, with_margin,
}
import ./ties { names_differences }
import ./rules {
  agree, agreement_is_mutual, allows, best_leaves_no_room, can_be_kept, fits, is_ascending, is_best,
  is_consistent, is_in_range, is_lower, is_lower_in_clashes, keeps_confirmed, keeps_lower,
  margin_of, total_trust, whole,
}

// If all the values can be true, nothing is blamed, however many gaps there are between them.
pub proof fn clean_data_is_never_blamed(rule: Rule, readings: [Reading]) {
  require readings.size <= Size.max_items()
  require every a in readings {
    every b in readings { a.value is none or b.value is none or agree(rule, a, b) }
  }

  claim if check_field(rule, readings) returns finding { finding.suspects.is_empty() }
}

// A true age is never blamed, whenever the birth and the visits fall.
pub proof fn a_true_age_is_never_blamed(born: Birth, readings: [Reading]) {
  require readings.size <= Size.max_items()
  require every reading in readings { reading.value is none or explains(born, reading) }
  claim if check_field(age_in_years, readings) returns finding { finding.suspects.is_empty() }

  prove every a in readings {
    every b in readings { a.value is none or b.value is none or agree(:age, a, b) }
  } by {
    true_ages_agree(born, a, b)
  }

  clean_data_is_never_blamed(age_in_years, readings)
}

// One birth gives every age that's kept.
pub proof fn one_birth_explains_the_kept_ages(readings: [Reading]) {
  require readings.size <= Size.max_items()
  claim if check_field(age_in_years, readings) returns finding {
    any born: Birth { explains_all(born, readings, finding.kept) }
  }

  if check_field(age_in_years, readings) returns finding {
    some_birth_explains(readings, finding.kept)
  }
}

// No birth explains more trusted ages than those that are kept. If it explains other ages that are
// as trusted, the ties name every difference, and it's earlier than any birth that gives what's
// kept.
pub proof fn no_birth_explains_more(
  born: Birth,
  readings: [Reading],
  other: [Size],
  margin: Margin,
) {
  spec judged = with_margin(readings, margin)

  require readings.size <= Size.max_items() and other.size <= Size.max_items()
  require is_ascending(other) and explains_all(born, judged, other)

  claim if check_field(age_in_years, readings, margin) returns finding {
    total_trust(judged, other) <= total_trust(judged, finding.kept)
  }

  claim if check_field(age_in_years, readings, margin) returns finding
      and total_trust(judged, other) == total_trust(judged, finding.kept) {
    names_differences(finding.ties, finding.kept, other)
  }

  claim if check_field(age_in_years, readings, margin) returns finding
      and total_trust(judged, other) == total_trust(judged, finding.kept)
      and other.any(at => not finding.kept.has(at)) {
    every chosen: Birth {
      if explains_all(chosen, judged, finding.kept) { is_earlier(born, chosen) }
    }
  }

  true_ages_are_consistent(born, judged, other)
  if check_field(age_in_years, readings, margin) returns finding
      and total_trust(judged, other) == total_trust(judged, finding.kept) {
    prove is_best(:age, judged, other)
    if other.first_where(at => not finding.kept.has(at)) is some(gained) {
      best_leaves_no_room(:age, judged, finding.kept, gained)
      if finding.kept.first_where(at => not agree(:age, judged[at], judged[gained]))
          is some(clash) {
        // The two sets clash here, and the kept age is the lower, so its births are all later.
        prove is_lower(:age, judged[clash], judged[gained])
        prove every chosen: Birth {
          if explains(chosen, judged[clash]) { is_earlier(born, chosen) }
        } by {
          lower_is_younger(chosen, judged[clash], born, judged[gained])
        }
      }
    }
  }
}

// Without a margin of a year or more, a suspect's range has one age, or two in a row.
pub proof fn an_age_is_expected_within_a_year(readings: [Reading], first: Number, second: Number) {
  require readings.size <= Size.max_items() and every reading in readings { margin_of(reading) < 1 }
  claim if check_field(age_in_years, readings) returns finding {
    every suspect in finding.suspects {
      if suspect.expected.includes(:number(first)) and suspect.expected.includes(:number(second)) {
        second.units - first.units <= 1_000_000
      }
    }
  }

  if check_field(age_in_years, readings) returns finding {
    prove every suspect in finding.suspects {
      if suspect.expected.includes(:number(first)) and suspect.expected.includes(:number(second)) {
        second.units - first.units <= 1_000_000
      }
    } by {
      range_is_narrow(readings, finding.kept, readings[suspect.position], first, second)
    }
  }
}

// The birthday is any day of a leap year, whatever the year of birth.
pub data Birth { year: Int, month: time.Month, day: time.Day }
  where day <= time.days_in_month(2000, month)

spec fn is_earlier(a: Birth, b: Birth) -> Bool {
  (a.year, a.month, a.day) < (b.year, b.month, b.day)
}

spec fn explains_all(born: Birth, readings: [Reading], positions: [Size]) -> Bool {
  every at in positions { at < readings.size and explains(born, readings[at]) }
}

// Apart from any fractions, the reading is within its margin of the age on its date in UTC.
spec fn explains(born: Birth, reading: Reading) -> Bool {
  today = day_of(reading.at)
  has_had_birthday =
    today.month > born.month or (today.month == born.month and today.day >= born.day)
  age = today.year - born.year - if has_had_birthday { 0 } else { 1 }
  years = whole(margin_of(reading))
  reading.value is some(:number(number))
    and (age - years) * 1_000_000 <= number.units < (age + years + 1) * 1_000_000
}

// What's kept has no species that changes, and no tree that shrinks by more than two margins.
pub proof fn nothing_impossible_is_kept(
  rule: Rule,
  readings: [Reading],
  earlier: Size,
  later: Size,
) {
  require earlier < readings.size and later < readings.size <= Size.max_items()
  require readings[earlier].at <= readings[later].at
  claim if check_field(rule, readings) returns finding
      and finding.kept.has(earlier)
      and finding.kept.has(later) {
    error = margin_of(readings[earlier]).units + margin_of(readings[later]).units
    match (readings[earlier].value, readings[later].value) {
      (some(:number(first)), some(:number(second))) => (if rule is :constant {
        (second.units - first.units).abs() <= error
      }) and if rule is :rising { first.units - second.units <= error }
      (first, second) => rule is :constant and first == second
    }
  }
}

// A missing reading changes nothing about the others, wherever it's put in the list, whenever it's
// dated and however it's trusted.
pub proof fn a_gap_is_ignored(
  rule: Rule,
  readings: [Reading],
  padded: [Reading],
  gap: Size,
  margin: Margin,
) {
  require gap < padded.size <= Size.max_items() and padded[gap].value is none
  require readings == padded[..gap] + padded[gap + 1..]
  claim if check_field(rule, readings, margin) returns before
      and check_field(rule, padded, margin) returns after {
    every at in 0..readings.size {
      has_same_verdict(before, at, after, if at < gap { at } else { at + 1 })
    }
  }

  spec to = range_list(0, readings.size).map(at => Size(if at < gap { at } else { at + 1 }))
  spec back = range_list(0, padded.size).map(at => Size(if at <= gap { at } else { at - 1 }))
  gaps_and_order_are_ignored(rule, readings, padded, to, back, margin)
}

// If two lists have the same values, in any order and among any gaps, each gets the same verdict.
pub proof fn gaps_and_order_are_ignored(
  rule: Rule,
  first: [Reading],
  second: [Reading],
  to: [Size],
  back: [Size],
  margin: Margin,
) {
  require first.size <= Size.max_items() and second.size <= Size.max_items()
  require is_carried(first, second, to, back) and is_carried(second, first, back, to)
  claim if check_field(rule, first, margin) returns before
      and check_field(rule, second, margin) returns after {
    every at, reading in first {
      reading.value is none or has_same_verdict(before, at, after, to[at])
    }
  }

  spec one = with_margin(first, margin)
  spec two = with_margin(second, margin)
  prove is_carried(one, two, to, back) and is_carried(two, one, back, to)
  if check_field(rule, first, margin) returns before
      and check_field(rule, second, margin) returns after {
    prove every at in before.kept { after.kept.has(to[at]) } by {
      kept_stays_kept(rule, one, two, to, back, before.kept, after.kept, at)
    }

    prove every at in after.kept { before.kept.has(back[at]) } by {
      kept_stays_kept(rule, two, one, back, to, after.kept, before.kept, at)
    }

    prove every a in before.suspects {
      every b in after.suspects {
        if b.position == to[a.position] { are_alike(a, b) }
      }
    } by {
      if b.position == to[a.position] {
        tied_stays_tied(rule, one, two, to, back, a.position)
        tied_stays_tied(rule, two, one, back, to, b.position)
        same_values_fit(rule, one, two, to, back, before.kept, after.kept)
      }
    }
  }
}

// Each reading in the first list that has a value is also in the second, at the position that `to`
// gives, and `back` leads from there to where it was.
spec fn is_carried(first: [Reading], second: [Reading], to: [Size], back: [Size]) -> Bool {
  to.size == first.size and back.size == second.size and every at, reading in first {
    reading.value is none
      or (to[at] < second.size and second[to[at]] == reading and back[to[at]] == at)
  }
}

// Both are kept, or both are missing, or both are suspects with the same range, and tied alike.
spec fn has_same_verdict(before: Finding, at: Int, after: Finding, moved: Int) -> Bool {
  before.kept.any(kept => kept == at) == after.kept.any(kept => kept == moved)
    and before.missing.any(gap => gap == at) == after.missing.any(gap => gap == moved)
    and before.suspects.any(suspect => suspect.position == at)
      == after.suspects.any(suspect => suspect.position == moved)
    and every a in before.suspects {
      every b in after.suspects {
        if a.position == at and b.position == moved { are_alike(a, b) }
      }
    }
}

spec fn are_alike(a: Suspect, b: Suspect) -> Bool {
  a.value == b.value
    and a.is_tied == b.is_tied
    and every value: Value { a.expected.includes(value) == b.expected.includes(value) }
}
