import ./tests/support/builders { midnight }

test "a day starts at midnight in UTC" {
  expect day_of(midnight("2024-03-01") - 1us) == Day { year: 2024, month: 2, day: 29 }
  expect day_of(midnight("1900-03-01") - 1us) == Day { year: 1900, month: 2, day: 28 }
  expect day_of(midnight("1900-03-01")) == Day { year: 1900, month: 3, day: 1 }
}

test "the calendar carries on before the year 0 and after 9999" {
  expect day_of(midnight("0000-01-01")) == Day { year: 0, month: 1, day: 1 }
  expect day_of(midnight("0000-01-01") - 1us) == Day { year: -1, month: 12, day: 31 }
  expect day_of(midnight("9999-12-31") + 24h - 1us) == Day { year: 9999, month: 12, day: 31 }
  expect day_of(midnight("9999-12-31") + 24h) == Day { year: 10_000, month: 1, day: 1 }
}

test "every moment has the date of one that's near 1970, some multiple of 400 years away" (
  at: Moment,
) {
  cycle = (24h * 146_097).micros()
  near = time.date(Moment.epoch() + 1us * (at.micros() % cycle))
  expect day_of(at)
    == Day { year: near.year + 400 * (at.micros() / cycle), month: near.month, day: near.day }
}
