// A slow, plain version of the package, which tries every subset. It shares no logic with the real
// code, or with the definitions that the claims use.

import repeat_visits { Limits, Reading, Rule, age_in_years }
import time

// Whether one true history could pass within the margins of all these readings, which have values.
pub fn can_hold(rule: Rule, readings: [Reading]) -> Bool {
  if rule is :constant and readings.any(reading => reading.value is some(:label(_))) {
    return readings.all(reading => reading.value == readings[0].value)
  }

  if rule == age_in_years {
    return readings.is_empty() or latest_birth(readings) is not none
  }

  history = readings.map(reading => in_units(reading)).sorted()

  // Slack doesn't add up, so neighbors alone don't decide it.
  if rule is :advancing(pace) {
    period = pace.per.micros()
    return history.all(
      ((time, value, margin)) => history.all(
        ((other_time, other, other_margin)) => (value - other) * period
            - (time - other_time) * pace.amount.units
          <= (margin + other_margin + pace.slack.units) * period
      )
    )
  }

  limits = match rule {
    :limited(given) => given
    :rising => Limits { least: 0, per: 1us }
    else => Limits { least: 0, most: 0, per: 1us }
  }

  // This follows the least and the most that the true value can be, times the period.
  period = limits.per.micros()
  var low = -endless, high = endless
  for index, (time, value, margin) in history {
    elapsed = if index == 0 { 0 } else { time - history[index - 1].0 }
    if elapsed > 0 {
      low = if limits.least is some(rate) { low + elapsed * rate.units } else { -endless }
      high = if limits.most is some(rate) { high + elapsed * rate.units } else { endless }
    }

    low = max(low, (value - margin) * period)
    high = min(high, (value + margin) * period)
    if low > high { return false }
  }

  true
}

const endless: i128 = 1 << 126

// A reading's time in microseconds, and its number and margin in millionths.
fn in_units(reading: Reading) -> (i128, i128, i128) {
  some(:number(number)) = reading.value else panic("it has a number")
  (reading.at.micros(), number.units, (reading.margin else 0).units)
}

// A year, a month and a day.
pub type Day = (Int, Int, Int)

// Every day of a leap year, as a month and a day.
const birthdays: List<(Int, Int)> = List
  .filled_by(12, at => at + 1)
  .flat_map(month => List.filled_by(time.days_in_month(2000, month), at => (month, at + 1)))

// The latest birth that gives all of these ages to within their margins, if any does. There has to
// be at least one age.
pub fn latest_birth(readings: [Reading]) -> Day? {
  ages = readings.map(reading => {
    (_, age, margin) = in_units(reading)
    (day_of(reading.at), Int(age.floor_div(1_000_000)), Int(margin / 1_000_000))
  })

  // A birth in any later year makes one of them too young.
  last_year = ages.map(((today, age, margin)) => today.0 - (age - margin)).min() else 0
  for year in [last_year, last_year - 1] {
    for _, (month, day) in reverse birthdays {
      if ages.all(
        ((today, age, margin)) => (age_on(today, (year, month, day)) - age).abs() <= margin
      ) {
        return (year, month, day)
      }
    }
  }

  none
}

fn age_on(today: Day, born: Day) -> Int {
  year = today.0
  is_leap = year % 4 == 0 and (year % 100 != 0 or year % 400 == 0)
  (month, day) = if born.1 == 2 and born.2 == 29 and not is_leap {
    (3, 1)
  } else {
    (born.1, born.2)
  }

  if today >= (year, month, day) { year - born.0 } else { year - born.0 - 1 }
}

// The calendar repeats every 400 years, which are 146,097 days.
fn day_of(at: Moment) -> Day {
  days = at.micros().floor_div(24h.micros())
  date = time.date(Moment.epoch() + 24h * (days % 146_097))
  (date.year + 400 * (days / 146_097), date.month, date.day)
}

// Of the sets of positions that can all be true and keep what's confirmed, those with the most
// trust.
pub fn best_sets(rule: Rule, readings: [Reading], confirmed: [Size] = []) -> List<List<Size>> {
  var subsets: List<List<Size>> = [[]]
  for at, reading in readings {
    if reading.value is none { continue }
    larger = subsets.map(subset => subset + [at])
    if confirmed.has(at) { subsets = larger } else { subsets.append(larger) }
  }

  possible = subsets.filter(subset => can_hold(rule, subset.map(at => readings[at])))
  most = possible.map(subset => trust_of(readings, subset)).max()
  possible.filter(subset => trust_of(readings, subset) == most)
}

fn trust_of(readings: [Reading], positions: [Size]) -> i128 {
  positions.sum(at => i128(readings[at].trust.units))
}
