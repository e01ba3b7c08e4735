// The date of any moment. std's dates stop at the years 0 and 9999, and here the calendar carries
// on past them, with the same leap years.

import time

// A date in UTC.
pub data Day { year: Year, month: time.Month, day: time.Day }
  where day <= time.days_in_month(2000, month)

// Every Moment is in one of these.
pub type Year = Int where -20_000 <= it < 30_000

// The leap years repeat every 400 years, so each era of 10,000 has the dates of the years 0 to
// 9999.
const era_years = 10_000
const era_micros = 3_652_425 * 24h.micros()
const year_0_micros = -719_528 * 24h.micros()

pub fn day_of(at: Moment) -> Day {
  // Wherever std has a date for the moment, this is that date.
  spec plain = time.date(at)
  claim if 0 <= at.micros() - plain.start_of_day().micros() < 24h.micros() {
    result.year == plain.year and result.month == plain.month and result.day == plain.day
  }

  eras = (at.micros() - year_0_micros).floor_div(era_micros)
  date = time.date(Moment.epoch() + 1us * (at.micros() - eras * era_micros))
  Day { year: date.year + eras * era_years, month: date.month, day: date.day }
}
