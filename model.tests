// A slow, plain version of the package, which tries every subset. It shares no logic with the real
// code, or with the definitions that the claims use.

import ./repeat_visits { Number, Period, Reading, Rule }

// Whether one true history could pass through all of these readings, which have values.
pub fn can_hold(rule: Rule, readings: [Reading]) -> Bool {
  if rule is :constant {
    return readings.all(reading => reading.value == readings[0].value)
  }

  history = readings.map(reading => in_units(reading)).sorted()

  // Slack doesn't add up, so neighbors alone don't decide it.
  if rule is :advancing(pace) {
    starts = history.map(((time, value)) => value * pace.per.micros() - time * pace.amount.units)
    spread = (starts.max() else 0) - (starts.min() else 0)
    return spread <= i128(pace.slack.units) * pace.per.micros()
  }

  for next in 1..history.size {
    elapsed = history[next].0 - history[next - 1].0
    change = history[next].1 - history[next - 1].1
    if elapsed == 0 and change != 0 { return false }
    if rule is :rising and change < 0 { return false }
    :limited(limits) = rule else continue
    if limits.least is some(rate) and excess(change, elapsed, rate, limits.per) < 0 { return false }
    if limits.most is some(rate) and excess(change, elapsed, rate, limits.per) > 0 { return false }
  }

  true
}

// A reading's time in microseconds, and its number in millionths.
fn in_units(reading: Reading) -> (i128, i128) {
  some(:number(number)) = reading.value else panic("it has a number")
  (reading.at.micros(), number.units)
}

// This is positive if the change is faster than the rate, and negative if it's slower.
fn excess(change: i128, elapsed: i128, rate: Number, per: Period) -> i128 {
  change * per.micros() - elapsed * rate.units
}

// Every set of positions that can all be true and has the most trust.
pub fn best_sets(rule: Rule, readings: [Reading]) -> List<List<Size>> {
  var subsets: List<List<Size>> = [[]]
  for at, reading in readings {
    if reading.value is not none { subsets.append(subsets.map(subset => subset + [at])) }
  }

  possible = subsets.filter(subset => can_hold(rule, subset.map(at => readings[at])))
  most = possible.map(subset => trust_of(readings, subset)).max()
  possible.filter(subset => trust_of(readings, subset) == most)
}

fn trust_of(readings: [Reading], positions: [Size]) -> i128 {
  positions.sum(at => i128(readings[at].trust.units))
}
