// Laws that are only about ages. Those in histories.stet hold for ages too, whose history is a
// Birth.

part of proved

// If a birth explains other ages that are as trusted as those that are kept, it's earlier than any
// birth that gives what's kept.
pub proof fn a_tie_keeps_the_later_birth(
  born: Birth,
  readings: [Reading],
  other: [Size],
  margin: Margin,
) {
  spec judged = with_margin(readings, margin)

  require readings.size <= Size.max_items() and other.size <= Size.max_items()
  require is_ascending(other) and explains_all(born, judged, other)

  claim if check_field(age_in_years, readings, margin) returns finding
      and total_trust(judged, other) == total_trust(judged, finding.kept)
      and other.any(at => not finding.kept.has(at)) {
    every chosen: Birth {
      if explains_all(chosen, judged, finding.kept) { is_earlier(born, chosen) }
    }
  }

  true_ages_are_consistent(born, judged, other)
  if check_field(age_in_years, readings, margin) returns finding
      and total_trust(judged, other) == total_trust(judged, finding.kept) {
    prove is_best(:age, judged, other)
    if other.first_where(at => not finding.kept.has(at)) is some(gained) {
      best_leaves_no_room(:age, judged, finding.kept, gained)
      if finding.kept.first_where(at => not agree(:age, judged[at], judged[gained]))
          is some(clash) {
        // The two sets clash here, and the kept age is the lower, so its births are all later.
        prove is_lower(:age, judged[clash], judged[gained])
        prove every chosen: Birth {
          if explains(chosen, judged[clash]) { is_earlier(born, chosen) }
        } by {
          lower_is_younger(chosen, judged[clash], born, judged[gained])
        }
      }
    }
  }
}

// Without a margin of a year or more, a suspect's range has one age, or two in a row.
pub proof fn an_age_is_expected_within_a_year(readings: [Reading], first: Number, second: Number) {
  require readings.size <= Size.max_items() and every reading in readings { margin_of(reading) < 1 }
  claim if check_field(age_in_years, readings) returns finding {
    every suspect in finding.suspects {
      if suspect.expected.includes(:number(first)) and suspect.expected.includes(:number(second)) {
        second.units - first.units <= 1_000_000
      }
    }
  }

  if check_field(age_in_years, readings) returns finding {
    prove every suspect in finding.suspects {
      if suspect.expected.includes(:number(first)) and suspect.expected.includes(:number(second)) {
        second.units - first.units <= 1_000_000
      }
    } by {
      range_is_narrow(readings, finding.kept, readings[suspect.position], first, second)
    }
  }
}

// The birthday is any day of a leap year, whatever the year of birth.
pub data Birth { year: Int, month: time.Month, day: time.Day }
  where day <= time.days_in_month(2000, month)

spec fn is_earlier(a: Birth, b: Birth) -> Bool {
  (a.year, a.month, a.day) < (b.year, b.month, b.day)
}

spec fn explains_all(born: Birth, readings: [Reading], positions: [Size]) -> Bool {
  every at in positions { at < readings.size and explains(born, readings[at]) }
}

// Apart from any fractions, the reading is within its margin of the age on its date in UTC.
spec fn explains(born: Birth, reading: Reading) -> Bool {
  today = day_of(reading.at)
  has_had_birthday =
    today.month > born.month or (today.month == born.month and today.day >= born.day)
  age = today.year - born.year - if has_had_birthday { 0 } else { 1 }
  years = whole(margin_of(reading))
  reading.value is some(:number(number))
    and (age - years) * 1_000_000 <= number.units < (age + years + 1) * 1_000_000
}
