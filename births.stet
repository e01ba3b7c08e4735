// Works back from an age to the births that would give it, and forward from a birth to an age.
//
// A birth is a day's number, counted as if every month had 31 days. So a date is the same number of
// days on in each year, and an age allows one unbroken year of births. A birthday that a year
// doesn't have, such as February 29, comes just before the next day that it does.

import ./calendar { day_of }
import ./rules { Number, Reading, Rule, agree, is_lower }

pub const days_in_year = 12 * 31

// This has room for any age at any moment.
pub type BirthNumber = Int where -(1 << 53) <= it <= 1 << 53

// This age allows the birth that's returned, and the days_in_year - 1 before it.
pub fn latest_birth(age: Number, at: Moment) -> BirthNumber {
  day_number(at) - days_in_year * age.to_int(:floor)
}

pub fn age_at(birth: BirthNumber, at: Moment) -> Int {
  (day_number(at) - birth).floor_div(days_in_year)
}

// The date of this moment, numbered as a birth is.
pub fn day_number(at: Moment) -> Int {
  date = day_of(at)
  days_in_year * date.year + 31 * (date.month - 1) + date.day - 1
}

// Two ages agree when the births that they allow overlap. Each year of margin allows another year
// of births on each side. If they clash, the later birth is the lower.
pub proof fn ages_agree(a: Reading, b: Reading) {
  claim if a.value is some(:number(first)) and b.value is some(:number(second)) {
    gap = latest_birth(first, a.at) - latest_birth(second, b.at)
    reach = days_in_year * (1 + Rule.age.leeway(a) + Rule.age.leeway(b))
    agree(:age, a, b) == (gap.abs() < reach) and (gap < reach or is_lower(:age, a, b))
  }
}
