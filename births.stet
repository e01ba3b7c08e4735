// Works back from an age to the births that would give it, and forward from a birth to an age.
//
// A birth is a day's number, counted as if every month had 31 days. So a date is the same number of
// days on in each year, and an age allows one unbroken year of births. A birthday that a year
// doesn't have, such as February 29, comes just before the next day that it does.

import ./calendar { day_of }
import ./rules { Number }

pub const days_in_year = 12 * 31

// This age allows the birth that's returned, and the days_in_year - 1 before it.
pub fn latest_birth(age: Number, at: Moment) -> Int {
  day_number(at) - days_in_year * age.to_int(:floor)
}

pub fn age_at(birth: Int, at: Moment) -> Int { (day_number(at) - birth).floor_div(days_in_year) }

fn day_number(at: Moment) -> Int {
  date = day_of(at)
  days_in_year * date.year + 31 * (date.month - 1) + date.day - 1
}
