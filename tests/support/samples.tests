// Small fields for tests to generate. The ranges are narrow, so that equal times, equal values and
// equal totals are all common, and a Scale says what their steps stand for.

import repeat_visits { Limits, Margin, Number, Pace, Reading, Rule, Value, age_in_years }
import time

pub type Tick = Int where -2 <= it <= 4
pub type Amount = Int where -3 <= it <= 3
pub type Few = Int where 1 <= it <= 3
pub type Nudge = Int where -1 <= it <= 1
pub type Halves = Int where 0 <= it <= 4

// The nudges are to the time, the value and the trust. The margin is in halves of a step.
pub data Visit {
  tick: Tick,
  value: Amount?,
  trust: Few,
  nudges: [Nudge; 3] = [0, 0, 0],
  margin: Halves?,
}

pub type Visits = List<Visit> where it.size <= 8

// Longer than Visits, for a test that needs no model.
pub type Series = List<Amount> where it.size <= 40

// Rates are for so many ticks.
pub type PlainRule =
  | constant
  | rising
  | advancing(Amount, Few, Few?)    // amount, ticks, slack
  | limited(Amount?, Amount?, Few)  // two limits in either order, ticks
  | age

// A nudge is a microsecond or a millionth, which puts a reading just inside or outside a limit, and
// makes totals that almost tie. The vast scale spans nearly every Moment and Number.
pub table Scale | tick: Duration | step: Number      | is_nudged: Bool | has_labels: Bool {
  whole         | 24h            | 1                 | false           | false
  labeled       | 24h            | 1                 | false           | true
  nudged        | 24h            | 1                 | true            | false
  uneven        | 4_321_987us    | 0.370001          | false           | false
  finest        | 1us            | 0.000001          | false           | false
  vast          | 40_000_000h    | 3_000_000_000_000 | true            | false
}

pub fn Scale.rule(self, plain: PlainRule) -> Rule {
  match plain {
    :constant => :constant
    :rising => :rising
    :age => age_in_years
    :advancing(amount, ticks, slack) =>
      :advancing(Pace { amount: @step * amount, per: @tick * ticks, slack: @step * (slack else 0) })
    :limited(a, b, ticks) => {
      (least, most) = in_order(a, b)
      :limited(Limits {
        least: least.map(n => @step * n),
        most: most.map(n => @step * n),
        per: @tick * ticks,
      })
    }
  }
}

fn in_order(a: Int?, b: Int?) -> (Int?, Int?) {
  if a is some(first) and b is some(second) and first > second { (b, a) } else { (a, b) }
}

pub fn Scale.readings(self, rule: Rule, visits: [Visit]) -> List<Reading> {
  visits.map(visit => {
    [time, value, trust] = if @is_nudged { visit.nudges } else { [0, 0, 0] }
    Reading {
      at: Moment.epoch() + @tick * visit.tick + 1us * time,
      value: visit.value.map(amount => @value(rule, amount, value)),
      trust: @step * visit.trust + Number.units(trust),
      margin: visit.margin.map(halves => Margin(@step.div(2, :ceiling) * halves)),
    }
  })
}

const labels: List<Text> = ["0", "Oak", "oak"]

fn Scale.value(self, rule: Rule, amount: Amount, nudge: Int) -> Value {
  if @has_labels and rule is :constant and amount > 0 { return :label(labels[amount - 1]) }
  :number(@step * amount + Number.units(nudge))
}

// A test that calls this runs at each scale, with the visits' margins and without.
pub fn at_each_scale(plain: PlainRule, visits: [Visit]) -> (Rule, List<Reading>) {
  scale = each(Scale.all)
  rule = scale.rule(plain)
  (rule, with_and_without_margins(scale.readings(rule, visits)))
}

// Exact readings have searches of their own, which drawn margins would seldom reach.
pub fn with_and_without_margins(readings: [Reading]) -> List<Reading> {
  if each(true, false) { return readings }
  readings.map(reading => Reading { ..reading, margin: none })
}

// The days where a calendar is easiest to get wrong, and one that's ordinary.
pub table Occasion | month: Int | day: Int {
  new_year         | 1          | 1
  february_28      | 2          | 28
  leap_day         | 2          | 29
  march_1          | 3          | 1
  april_30         | 4          | 30
  may_1            | 5          | 1
  june_15          | 6          | 15
  new_years_eve    | 12         | 31
}

// The tick is the year. The age goes up with it, and is then off by the slip and a fraction.
pub data AgeVisit {
  tick: Tick,
  occasion: Occasion,
  is_late_in_day: Bool,
  slip: Nudge?,
  has_fraction: Bool,
  trust: Few,
  margin: Halves?,
}

pub type AgeVisits = List<AgeVisit> where it.size <= 8

// A test that calls this runs once around each of these years. 2100 has no leap day, and the last
// two run off the ends of the years 0 to 9999. The ages around 2100 are on both sides of 0. It
// runs with the visits' margins, which are in halves of a year, and without.
pub fn ages_in_each_era(visits: [AgeVisit]) -> List<Reading> {
  (cycles, year, age) = each((0, 2024, 30), (0, 2100, 0), (-5, 2000, 30), (20, 2000, 30))
  readings = visits.map(visit => {
    date = time.Date.of(year + visit.tick, visit.occasion.month, visit.occasion.day)
      else time.Date.of(year + visit.tick, 3, 1)
      else panic("March 1 comes every year")

    time_of_day = if visit.is_late_in_day { 24h - 1us } else { 0s }
    fraction: Number = if visit.has_fraction { 0.999999 } else { 0 }
    Reading {
      at: date.start_of_day() + 24h * 146_097 * cycles + time_of_day,
      value: visit.slip.map(slip => :number(Number(age + visit.tick + slip) + fraction)),
      trust: Number(visit.trust),
      margin: visit.margin.map(halves => Margin(Number(0.5) * halves)),
    }
  })

  with_and_without_margins(readings)
}
