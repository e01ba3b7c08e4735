# Reviews

## 2027-01-08, at 426be83
I found no wrong answer and no panic. I found one bug, which is about time.

### What I tried
All of it went through a separate program that added the package with `stet add`.
- 25,000 random fields of up to 12 readings, against a search of every subset that I wrote in Python. They had all five rules, margins, labels, gaps, equal moments, leap days and confirmations. What's kept, the ties, the ends of each range and when a call is refused all matched.
- Those and 25,000 more of up to 60 readings, shuffled, with gaps added and confirmations repeated. No Finding changed, and no tie was inside another. Checking fields together gave the same as checking one alone.
- README.md's samples, the demo, empty lists, odd labels, and the largest values, trusts and margins.
- Times for 14 shapes of series, with a margin and without, at 3,650 readings, and for most of them at 30,000. Times with confirmations were in line with README.md's.

### Bug: with a margin, a rising field of 30,000 readings can take minutes, even with no ties
Each input is `check_field(:rising, readings, margin)`, with one reading an hour for `i` in `0..30_000`. Values are in thousandths, `/` is whole division, and a varied trust is `Number.units(500_000 + (i * i * 7919) % 499_979)`.

| Series | Value | Trust | Margin | Suspects | Ties | Time | With a margin of 0 |
|-|-|-|-|-|-|-|-|
| A trunk that grows slowly, and swells and shrinks each day | `300_000 + i / 40 + 20 * (i % 24 - 12).abs()` | varied | 0.03 | 19,993 | 0 | 114 s | 0.7 s |
| A value that rises and falls in a long cycle | `50_000 + 100 * (i % 365 - 182).abs()` | varied | 0.3 | 28,670 | 0 | 132 s | 0.8 s |
| A meter that's replaced once | `1000 * i`, and from `i` = 12,000 on, `1000 * (i - 12_000)` | 1 | 0.03 | 11,999 | 1 | 78 s | 1.6 s |

A noisy sine wave of the same size, with a trust of 1 and a margin of 0.3, hadn't finished when I stopped it at 280 s. Without the margin it took 2 s. The times are from optimized builds, with three or four running at once on four cores.

**The right answer** is the same Finding in seconds. README.md says that the package is built for some tens of thousands of readings, and that 30,000 with margins take 0.8 s. The first series is three and a half years from an hourly logger, with the kind of margin that README.md advises. README.md does warn of suspects that are "tied, or nearly", and of a field that hardly changes, but the longest time that it gives for either is 16 s. That warning covers the meter, though it's only one tie. The first two have no tied suspect, so a user can't see it coming, or tell afterward why it was slow. At 3,750 readings, each of the three takes under 1.5 s.

### For the owner to decide
These aren't bugs, and all but the last are documented. Each could still mislead someone without warning.
- **A confirmation stays at its position when the list changes.** If a row that's added or sorted moves a slip into that position, the slip is confirmed. Rising 10, 110, 12, 13, 14 and 15, with position 1 confirmed, blames the last four, with no tie. Should a confirmation also give the date or value that it's meant for?
- **A row that's imported more than once outvotes good ones.** Rising 10, 11 and three copies of a 5 blames the 10 and the 11, with no tie.
- **A margin below 1 does nothing for an age.** 30.9 and 31 on one date, with a margin of 0.9, blames the 31 in a tie. So README.md's advice to add half the step for rounded values has no effect on ages in years.
- **A tie keeps a negative age.** A placeholder of -99, and 31 a year later, blames the 31, "expected -98". It's marked as tied.
- **A pace per `year` with no slack blames true yearly readings.** 30, 31, 32 and 33 on June 1 of 2020 to 2023, advancing by 1 a `year`, blames three in ties. Each is expected to be "a value that a Number can't hold", which doesn't point the user to the slack.
- **An empty label is a value, and not a gap.** A constant "oak", "" and "" blames the oak, with no tie. It would catch a caller who passes blank cells as labels.

## 2027-01-08, at 64acdb7
I found no wrong answer, no panic and no new kind of bug. The bug about time, above, is still there, and it's wider than that review says.

### What I tried
I used a separate program that added the package, and looked where the last review didn't.
- 1,050 fields of up to 2,000 readings, built from a known history with slips planted in it. They had every rule, one-sided limits, readings on the very edge of their margins, gaps and confirmations. Just the planted slips were blamed, with no tie.
- How ties are grouped, in 10,000 fields of up to 150 readings that had 19,195 ties. None was inside another, none was two unrelated ties joined, and those that didn't overlap could be applied together. With a field's margin, the largest came first.
- 2,000 fields of up to 300 readings, with their dates and values shifted and their trusts scaled up, with both dates and values negated, and with every undisputed reading that was kept confirmed. The same readings were in dispute each time. In the 1,180 that had a tie, confirming its suspects gave just that tie's explanation.
- Times for ten shapes of series at 30,000 readings, under every rule. With no margin, sorted or shuffled, the longest was 8 s. With margins, a million clean readings took about 1 s or less under each rule, where a rising or limited field kept changing.
- How the size of the ties grows, for 20 shapes of drift, restart and cycle.
- Trusts, margins and numbers that are out of range in a CSV file, which are refused by their line. Trusts, margins, periods and limits that are edited out of range, which panic in the caller, as README.md says.

### Bug, wider than was reported: margins can take a minute under other rules too, and one reading's margin is enough
Each input is `check_field`, with one reading an hour for `i` in `0..30_000`, and a trust of 1. The times are from an optimized build, run one at a time.

| Series | Rule | Value | Margin | Ties | Time | With no margin |
|-|-|-|-|-|-|-|
| A sensor that's recalibrated halfway | `:constant` | 100, and from `i` = 15,000 on, 90 | 0.3 | 1 | 75 s | 3 ms |
| A meter that's replaced once | `:rising` | `i`, and from `i` = 12,000 on, `i - 12_000` | None for the field, and `readings[2].margin = 2`, as in README.md's sample | 1, of one suspect | 61 s | 1.1 s |
| A clock that runs a little fast | Advancing by 24 a `day`, with a slack of 0.5 | `1.001 * i` | 0.3 | 27 | 35 s | 88 ms |

**The right answer** is the same Finding in seconds, for the reasons given above. The first has only two distinct values. In the second, 29,999 of the readings have no margin, and only one suspect is tied. README.md's warning about suspects that are "tied, or nearly" covers all three in kind, but the longest time that it gives is 16 s.

Limited fields and ages are slow too. With a margin, eight of my ten shapes hadn't finished when I stopped them at 12 s, both as ages and under a limit of 24 a `day` either way. So a fix should be timed under all five rules.

### For the owner to decide
These aren't bugs, but each could mislead someone without warning. Readings are a day apart, with a trust of 1.
- **A suspect that isn't tied can have a range that depends on a tie.** A constant "oak", "oak", "ash", "ash" and "elm" gives the elm as not tied, and "expected ash", though oak is just as likely. A program that corrects only the suspects that aren't tied would write "ash". NOTES.md warns of this only for tied suspects.
- **A misspelled field passes as clean when it's checked alone.** With heights of 20 and 2, `readings_of(visits, "hieght")` gives a Finding with no suspects. `check_field_with_confirmed` accepts a confirmation of it too, where `check_with_confirmed` would refuse the name. Only `missing` shows it.
- **A rising field never blames a last reading that's too high, or a first that's too low.** 14.2, 14.5, 14.9 and 152 are all kept. That follows from the rule, but the newest visit is the one that a user most wants checked, and README.md doesn't suggest `:limited` for it.
- **Two visits on one date can't show growth, if dates are passed as in README.md's sample.** Rising 10, and then 11 and 12 on one date, blames the 12 in a tie, "expected 11".
- **A wrong date is reported as a wrong value.** Rising 10, 11, 12, 13 and 14, with the 12 dated 100 days before the first, gives "expected at most 10", with no tie. Correcting the value would spoil a good one.
- **Labels that look the same can clash.** "hêtre" with its accent as one character, and twice with it as a combining mark, gives "is hêtre, expected hêtre", with no tie. "oak", "Oak" and "oak " keeps "Oak", in a tie.
- **Rounded trusts can hide a tie.** Rising 20 with a trust of 1, and then three 10s that each have a third, which is 0.333333, blames all three with no tie.
- **The ties can take gigabytes, within the size that the package is built for.** A rising field with no margin, whose value is `100_000 + (i ^ 1)` for `i` below 20,000 and `i - 20_000` from there to 30,000, returns 10,001 ties with 200 million positions. That took 2.5 GB and 7 s. README.md gives "over 1 GB for 40,000 readings", where I measured 3.3 GB. It needs two long stretches to tie exactly, and the worst that I saw from a natural shape, a daily cycle, was 6 million positions.
