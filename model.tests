// A slow, plain version of the package, which tries every subset. It shares no logic with the real
// code, or with the definitions that the claims use.

import time
import ./repeat_visits { Number, Period, Reading, Rule, age_in_years }

// Whether one true history could pass through all of these readings, which have values.
pub fn can_hold(rule: Rule, readings: [Reading]) -> Bool {
  if rule is :constant {
    return readings.all(reading => reading.value == readings[0].value)
  }

  if rule == age_in_years {
    return readings.is_empty() or latest_birth(readings) is not none
  }

  history = readings.map(reading => in_units(reading)).sorted()

  // Slack doesn't add up, so neighbors alone don't decide it.
  if rule is :advancing(pace) {
    starts = history.map(((time, value)) => value * pace.per.micros() - time * pace.amount.units)
    spread = (starts.max() else 0) - (starts.min() else 0)
    return spread <= i128(pace.slack.units) * pace.per.micros()
  }

  for next in 1..history.size {
    elapsed = history[next].0 - history[next - 1].0
    change = history[next].1 - history[next - 1].1
    if elapsed == 0 and change != 0 { return false }
    if rule is :rising and change < 0 { return false }
    :limited(limits) = rule else continue
    if limits.least is some(rate) and excess(change, elapsed, rate, limits.per) < 0 { return false }
    if limits.most is some(rate) and excess(change, elapsed, rate, limits.per) > 0 { return false }
  }

  true
}

// A reading's time in microseconds, and its number in millionths.
fn in_units(reading: Reading) -> (i128, i128) {
  some(:number(number)) = reading.value else panic("it has a number")
  (reading.at.micros(), number.units)
}

// This is positive if the change is faster than the rate, and negative if it's slower.
fn excess(change: i128, elapsed: i128, rate: Number, per: Period) -> i128 {
  change * per.micros() - elapsed * rate.units
}

// A year, a month and a day.
pub type Day = (Int, Int, Int)

// Every day of a leap year, as a month and a day.
const birthdays: List<(Int, Int)> = List
  .filled_by(12, at => at + 1)
  .flat_map(month => List.filled_by(time.days_in_month(2000, month), at => (month, at + 1)))

// The latest birth that gives all of these ages, if any does. There has to be at least one age.
pub fn latest_birth(readings: [Reading]) -> Day? {
  ages =
    readings.map(reading => (day_of(reading.at), Int(in_units(reading).1.floor_div(1_000_000))))
  ((first_year, _, _), first_age) = ages[0]
  for year in [first_year - first_age, first_year - first_age - 1] {
    for _, (month, day) in reverse birthdays {
      if ages.all(((today, age)) => age_on(today, (year, month, day)) == age) {
        return (year, month, day)
      }
    }
  }

  none
}

fn age_on(today: Day, born: Day) -> Int {
  year = today.0
  is_leap = year % 4 == 0 and (year % 100 != 0 or year % 400 == 0)
  (month, day) = if born.1 == 2 and born.2 == 29 and not is_leap {
    (3, 1)
  } else {
    (born.1, born.2)
  }

  if today >= (year, month, day) { year - born.0 } else { year - born.0 - 1 }
}

// The calendar repeats every 400 years, which are 146,097 days.
fn day_of(at: Moment) -> Day {
  days = at.micros().floor_div(24h.micros())
  date = time.date(Moment.epoch() + 24h * (days % 146_097))
  (date.year + 400 * (days / 146_097), date.month, date.day)
}

// Every set of positions that can all be true and has the most trust.
pub fn best_sets(rule: Rule, readings: [Reading]) -> List<List<Size>> {
  var subsets: List<List<Size>> = [[]]
  for at, reading in readings {
    if reading.value is not none { subsets.append(subsets.map(subset => subset + [at])) }
  }

  possible = subsets.filter(subset => can_hold(rule, subset.map(at => readings[at])))
  most = possible.map(subset => trust_of(readings, subset)).max()
  possible.filter(subset => trust_of(readings, subset) == most)
}

fn trust_of(readings: [Reading], positions: [Size]) -> i128 {
  positions.sum(at => i128(readings[at].trust.units))
}
