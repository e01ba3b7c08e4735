// Short ways for a test to write out its readings. Each has a trust of 1 unless it's given another.

import repeat_visits { Limits, Number, Reading, Rule, Trust, day }
import time

pub const one_a_day: Rule = :limited(Limits { least: 0, most: 1, per: day })

pub fn midnight(date: Str) -> Moment {
  (time.Date.parse(date) else panic("that's a date")).start_of_day()
}

pub fn june(of_year: Int) -> Moment {
  (time.Date.of(of_year, 6, 1) else panic("that's a date")).start_of_day()
}

pub fn dated(number: Number, date: Str, trust: Trust = 1, time_of_day: Duration = 0s) -> Reading {
  Reading { at: midnight(date) + time_of_day, value: :number(number), trust }
}

// The days count from 1950, so that these moments are before the epoch.
pub fn on_day(days: Int, number: Number) -> Reading {
  Reading { at: june(1950) + 24h * days, value: :number(number) }
}

pub fn daily(numbers: [Number]) -> List<Reading> {
  List.filled_by(numbers.size, at => on_day(at, numbers[at]))
}

pub fn daily_labels(labels: [Str]) -> List<Reading> {
  List.filled_by(labels.size, at => Reading { ..on_day(at, 0), value: :label(labels[at]) })
}

// One reading a year, on June 1 from 2020.
pub fn yearly(numbers: [Number?]) -> List<Reading> {
  List.filled_by(numbers.size, at => Reading {
    at: june(2020 + at),
    value: numbers[at].map(number => :number(number)),
  })
}

pub fn yearly_labels(labels: [Str]) -> List<Reading> {
  List.filled_by(labels.size, at => Reading { at: june(2020 + at), value: :label(labels[at]) })
}
