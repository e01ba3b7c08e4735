// Laws that compare calls of the package, or say what a call must never do.

part proofs/proved

import time { Date }
import ./births { latest_birth }
import ./calendar { day_of }
import ./repeat_visits { Finding, Reading, Rule, Suspect, Value, age_in_years, check_field }
import ./rules {
  agree, best_leaves_no_room, can_be_kept, fits, is_best, is_consistent, is_lower,
  is_lower_in_clashes, keeps_lower, total_trust, whole,
}

// If all the values can be true, nothing is blamed, however many gaps there are between them.
pub proof fn clean_data_is_never_blamed(rule: Rule, readings: [Reading]) {
  require readings.size <= Size.max_items()
  require every a in readings {
    every b in readings { a.value is none or b.value is none or agree(rule, a, b) }
  }

  claim if check_field(rule, readings) returns finding { finding.suspects.is_empty() }
}

// A true age in whole years is never blamed, whenever the birthday and the visits fall.
pub proof fn a_true_age_is_never_blamed(born: Date, readings: [Reading]) {
  require readings.size <= Size.max_items()
  require every reading in readings { reading.value is none or is_true_age(born, reading) }
  claim if check_field(age_in_years, readings) returns finding { finding.suspects.is_empty() }

  prove every a in readings {
    every b in readings {
      a.value is none or b.value is none or agree(age_in_years, a, b)
    }
  } by {
    if a.value is not none and b.value is not none { true_ages_agree(born, a, b) }
  }

  clean_data_is_never_blamed(age_in_years, readings)
}

// The reading is dated in the years 0 to 9999, and has the age on that date in UTC.
spec fn is_true_age(born: Date, reading: Reading) -> Bool {
  today = time.date(reading.at)
  has_had_birthday =
    today.month > born.month or (today.month == born.month and today.day >= born.day)
  age = today.year - born.year - if has_had_birthday { 0 } else { 1 }
  0 <= reading.at.micros() - today.start_of_day().micros() < 24h.micros()
    and reading.value is some(:number(number))
    and number.units == age * 1_000_000
}

// One birth gives every age that's kept.
pub proof fn one_birth_explains_the_kept_ages(readings: [Reading]) {
  require readings.size <= Size.max_items()
  claim if check_field(age_in_years, readings) returns finding {
    any born: Birth { explains_all(born, readings, finding.kept) }
  }

  if check_field(age_in_years, readings) returns finding {
    some_birth_explains(readings, finding.kept)
  }
}

// The birthday is any day of a leap year, whatever the year of birth.
pub data Birth { year: Int, month: time.Month, day: time.Day }
  where day <= time.days_in_month(2000, month)

spec fn explains_all(born: Birth, readings: [Reading], positions: [Size]) -> Bool {
  every at in positions { at < readings.size and explains(born, readings[at]) }
}

// Apart from any fraction, the reading has the age on its date in UTC.
spec fn explains(born: Birth, reading: Reading) -> Bool {
  today = day_of(reading.at)
  has_had_birthday =
    today.month > born.month or (today.month == born.month and today.day >= born.day)
  age = today.year - born.year - if has_had_birthday { 0 } else { 1 }
  reading.value is some(:number(number)) and age * 1_000_000 <= number.units < (age + 1) * 1_000_000
}

// What's kept has no species that changes, and no tree that shrinks.
pub proof fn nothing_impossible_is_kept(
  rule: Rule,
  readings: [Reading],
  earlier: Size,
  later: Size,
) {
  require earlier < readings.size and later < readings.size <= Size.max_items()
  require readings[earlier].at <= readings[later].at
  claim if check_field(rule, readings) returns finding
      and finding.kept.has(earlier)
      and finding.kept.has(later) {
    (if rule is :constant { readings[earlier].value == readings[later].value })
      and if rule is :rising {
        readings[earlier].value is some(:number(first))
          and readings[later].value is some(:number(second))
          and first <= second
      }
  }
}

// A missing reading changes nothing about the others, wherever it's put in the list, whenever it's
// dated and however it's trusted.
pub proof fn a_gap_is_ignored(rule: Rule, readings: [Reading], padded: [Reading], gap: Size) {
  require gap < padded.size <= Size.max_items() and padded[gap].value is none
  require readings == padded[..gap] + padded[gap + 1..]
  claim if check_field(rule, readings) returns before and check_field(rule, padded) returns after {
    every at in 0..readings.size {
      has_same_verdict(before, at, after, if at < gap { at } else { at + 1 })
    }
  }

  spec to = range_list(0, readings.size).map(at => Size(if at < gap { at } else { at + 1 }))
  spec back = range_list(0, padded.size).map(at => Size(if at <= gap { at } else { at - 1 }))
  gaps_and_order_are_ignored(rule, readings, padded, to, back)
}

// If two lists have the same values, in any order and among any gaps, each gets the same verdict.
pub proof fn gaps_and_order_are_ignored(
  rule: Rule,
  first: [Reading],
  second: [Reading],
  to: [Size],
  back: [Size],
) {
  require first.size <= Size.max_items() and second.size <= Size.max_items()
  require is_carried(first, second, to, back) and is_carried(second, first, back, to)
  claim if check_field(rule, first) returns before and check_field(rule, second) returns after {
    every at, reading in first {
      reading.value is none or has_same_verdict(before, at, after, to[at])
    }
  }

  if check_field(rule, first) returns before and check_field(rule, second) returns after {
    prove every at in before.kept { after.kept.has(to[at]) } by {
      kept_stays_kept(rule, first, second, to, back, before.kept, after.kept, at)
    }

    prove every at in after.kept { before.kept.has(back[at]) } by {
      kept_stays_kept(rule, second, first, back, to, after.kept, before.kept, at)
    }

    prove every a in before.suspects {
      every b in after.suspects {
        if b.position == to[a.position] { are_alike(a, b) }
      }
    } by {
      if b.position == to[a.position] {
        tied_stays_tied(rule, first, second, to, back, a.position)
        tied_stays_tied(rule, second, first, back, to, b.position)
        same_values_fit(rule, first, second, to, back, before.kept, after.kept)
      }
    }
  }
}

// Each reading in the first list that has a value is also in the second, at the position that `to`
// gives, and `back` leads from there to where it was.
spec fn is_carried(first: [Reading], second: [Reading], to: [Size], back: [Size]) -> Bool {
  to.size == first.size and back.size == second.size and every at, reading in first {
    reading.value is none
      or (to[at] < second.size and second[to[at]] == reading and back[to[at]] == at)
  }
}

// Both are kept, or both are missing, or both are suspects with the same range, and tied alike.
spec fn has_same_verdict(before: Finding, at: Int, after: Finding, moved: Int) -> Bool {
  before.kept.any(kept => kept == at) == after.kept.any(kept => kept == moved)
    and before.missing.any(gap => gap == at) == after.missing.any(gap => gap == moved)
    and before.suspects.any(suspect => suspect.position == at)
      == after.suspects.any(suspect => suspect.position == moved)
    and every a in before.suspects {
      every b in after.suspects {
        if a.position == at and b.position == moved { are_alike(a, b) }
      }
    }
}

spec fn are_alike(a: Suspect, b: Suspect) -> Bool {
  a.value == b.value
    and a.is_tied == b.is_tied
    and every value: Value { a.expected.includes(value) == b.expected.includes(value) }
}
