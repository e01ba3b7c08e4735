// Works out where a value lies under its rule. Both a point and an extent start from here.
//
// Each coordinate says how far the value is ahead of one that has changed at a steady rate, so it
// goes up with the value. Some rules need one coordinate, and some need two:
// - A constant or advancing field lies on a line, by how far it's ahead of its pace. Readings agree
//   if they're no further apart than the slack. Labels go after all the numbers.
// - An age lies on a line too. It advances by 1 in each year of days, so x is how far back the
//   latest birth that it allows is. Ages that share a birth are less than a year apart.
// - A field with limits lies in a plane. x is how far it's ahead of the slowest change allowed, and
//   y is how far it's ahead of the fastest, so as time passes x can't fall and y can't rise. A
//   rising field's slowest change is 0, and it has no fastest.

part of placement

// A steady change of so much in each period. A coordinate is multiplied by the period, to keep it
// whole, so the period is also how far it moves when the value goes up by 1.
data Axis { change: Steady, period: Ticks } where period > 0

type Steady = i128 where -unlimited_rate <= it <= unlimited_rate

// A time, in microseconds or for an age in days.
type Ticks = Int where -(1 << 60) <= it <= 1 << 60

// A line has a width, which is how far apart two exact readings on it can be and still agree.
type Space = line(Axis, Coordinate) | plane(Axis, Axis)

// What it takes to place any of one field's values, which is worked out once for them all.
type Layout { rule: Rule, space: Space, labels: List<Str> }
  claim @space == space_for(@rule) and are_ascending(@labels)

// More than the difference of any two Numbers' units. A rate of this much in each microsecond
// stands in for a limit that isn't given, since only a change at a single moment exceeds it.
const unlimited_rate: i128 = 1 << 64

// This is above any number and its margin.
const first_label: i128 = 1 << 65

const rising_limits = Limits { least: 0, per: 1us }

fn Layout.new(rule: Rule, readings: [Reading]) -> Layout {
  proved require every reading in readings { rule.accepts(reading.value) }
  claim result.rule == rule and every reading in readings { result.can_place(reading.value) }

  labels = if rule is :constant { distinct_labels(readings) } else { List<Str>() }
  Layout { rule, space: space_for(rule), labels }
}

fn space_for(rule: Rule) -> Space {
  match rule {
    :constant => :line(Axis { change: 0, period: 1 }, 0)
    :advancing(pace) =>
      :line(axis_for(pace.amount, pace.per), i128(pace.slack.units) * pace.per.micros())
    :age => :line(Axis { change: 1, period: days_in_year }, days_in_year - 1)
    :rising => plane_for(rising_limits)
    :limited(limits) => plane_for(limits)
  }
}

fn plane_for(limits: Limits) -> Space {
  slowest = limits.least.map(least => axis_for(least, limits.per))
  fastest = limits.most.map(most => axis_for(most, limits.per))
  :plane(
    slowest else Axis { change: -unlimited_rate, period: 1 },
    fastest else Axis { change: unlimited_rate, period: 1 },
  )
}

fn axis_for(change: Number, per: Period) -> Axis {
  Axis { change: change.units, period: per.micros() }
}

// A line has no use for y, which is 0.
inline fn Layout.coordinates(self, value: Value, at: Moment) -> (Coordinate, Coordinate) {
  proved require @can_place(value)
  claim @is_at(value, at, result.0, result.1)

  // An age is in whole years and goes by days. Any other is in millionths and goes by microseconds.
  (amount, time): (Int, Ticks) = match value {
    :label(label) => return (first_label + (@labels.find(label) else never), 0)
    :number(age) if @rule is :age => (age.to_int(:floor), day_number(at))
    :number(number) => (number.units, at.micros())
  }

  match @space {
    :line(axis, _) => (axis.lead(amount, time), 0)
    :plane(across, up) => (across.lead(amount, time), up.lead(amount, time))
  }
}

fn Axis.lead(self, amount: Int, time: Ticks) -> Coordinate {
  i128(amount) * @period - @change * time
}

// They're sorted so that the way a tie is broken doesn't depend on the order of the readings.
fn distinct_labels(readings: [Reading]) -> List<Str> {
  claim are_ascending(result) and every reading in readings {
    if reading.value is some(:label(label)) { result.has(label) }
  }

  var labels =
    readings.filter_map(reading => if reading.value is some(:label(label)) { label } else { none })
  labels.sort()
  labels.dedup()
  labels
}
