// A slow, plain version of the package, which tries every subset. It works in whole days and whole
// numbers, and shares no logic with the real code.

import ./repeat_visits { Limits, Number, Pace, Reading, Rule }

// The ranges are small, so that equal days, equal values and equal totals are all common.
pub type Day = Int where -2 <= it <= 4
pub type Amount = Int where -3 <= it <= 3
pub type Few = Int where 1 <= it <= 3

pub data Visit { day: Day, value: Amount?, trust: Few }
pub type Visits = List<Visit> where it.size <= 8

// Rates are for so many days.
pub type PlainRule =
  | constant
  | rising
  | advancing(Amount, Few, Few?)    // amount, days, slack
  | limited(Amount?, Amount?, Few)  // two limits in either order, days

pub fn PlainRule.real(self) -> Rule {
  match self {
    :constant => :constant
    :rising => :rising
    :advancing(amount, days, slack) =>
      :advancing(Pace { amount: Number(amount), per: 24h * days, slack: Number(slack else 0) })
    :limited(a, b, days) => {
      (least, most) = in_order(a, b)
      :limited(Limits {
        least: least.map(n => Number(n)),
        most: most.map(n => Number(n)),
        per: 24h * days,
      })
    }
  }
}

fn in_order(a: Int?, b: Int?) -> (Int?, Int?) {
  if a is some(first) and b is some(second) and first > second { (b, a) } else { (a, b) }
}

pub fn as_readings(visits: [Visit]) -> List<Reading> {
  visits.map(visit => Reading {
    at: Moment.epoch() + 24h * visit.day,
    value: visit.value.map(value => :number(Number(value))),
    trust: Number(visit.trust),
  })
}

// Whether one true history could pass through all of these days and values.
pub fn PlainRule.can_hold(self, seen: [(Int, Number)]) -> Bool {
  history = seen.sorted_by(((day, _)) => day)
  for next in 1..history.size {
    days = history[next].0 - history[next - 1].0
    change = history[next].1 - history[next - 1].1
    is_possible = match self {
      :constant => change == 0
      :rising => change == 0 or (days > 0 and change > 0)
      :advancing(_, _, _) => true  // Slack doesn't add up, so neighbors alone don't decide it.
      :limited(a, b, period) => {
        (least, most) = in_order(a, b)
        too_slow = least is some(limit) and change * period < Number(limit * days)
        too_fast = most is some(limit) and change * period > Number(limit * days)
        if days == 0 { change == 0 } else { not too_slow and not too_fast }
      }
    }

    if not is_possible { return false }
  }

  :advancing(amount, period, slack) = self else return true
  starts = history.map(((day, value)) => value * period - Number(amount * day))
  (starts.max() else 0) - (starts.min() else 0) <= Number((slack else 0) * period)
}

pub fn seen_at(visits: [Visit], positions: [Size]) -> List<(Int, Number)> {
  positions.map(at => (Int(visits[at].day), Number(visits[at].value else panic("it has a value"))))
}

// Every set of positions that can all be true and has the most trust.
pub fn best_sets(rule: PlainRule, visits: [Visit]) -> List<List<Size>> {
  var subsets: List<List<Size>> = [[]]
  for at, visit in visits {
    if visit.value is not none { subsets.append(subsets.map(subset => subset + [at])) }
  }

  possible = subsets.filter(subset => rule.can_hold(seen_at(visits, subset)))
  most = possible.map(subset => subset.sum(at => Int(visits[at].trust))).max()
  possible.filter(subset => subset.sum(at => Int(visits[at].trust)) == most)
}
