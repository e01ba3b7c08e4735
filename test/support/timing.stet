// What the scripts share: one way to make a long field, to time a call, and to fail.

import repeat_visits { Number, Reading }
import tasks

// One reading an hour, from the start of 1970.
pub fn hourly(size: Size, value: fn(Int) -> Number) -> List<Reading> {
  List.filled_by(size, hours => Reading {
    at: Moment.epoch() + 1h * hours,
    value: :number(value(hours)),
  })
}

pub fn insist(is_so: Bool, otherwise: Str) {
  if not is_so { panic("{otherwise}") }
}

// Prints how long the work took. The limit is on the processor's time, so a busy machine doesn't
// fail the check.
pub fn in_time<T: Copy + Owned, E: Copy>(
  name: Str,
  limit: Duration,
  work: concurrent fn() -> T fails E,
) -> T {
  start = Clock.monotonic()
  limits = tasks.Limits { cpu: :total(limit) }
  answer = tasks.isolated(limits: limits, work) catch tasks.StopReport(report) {
    panic("{name}: no answer within {limit}: {report}")
  }

  Console.print("{name}: {Clock.monotonic() - start}")
  answer
}
