# Reviews

## 2027-01-08, at 426be83
I found no wrong answer and no panic. I found one bug, which is about time.

### What I tried
All of it went through a separate program that added the package with `stet add`.
- 25,000 random fields of up to 12 readings, against a search of every subset that I wrote in Python. They had all five rules, margins, labels, gaps, equal moments, leap days and confirmations. What's kept, the ties, the ends of each range and when a call is refused all matched.
- Those and 25,000 more of up to 60 readings, shuffled, with gaps added and confirmations repeated. No Finding changed, and no tie was inside another. Checking fields together gave the same as checking one alone.
- README.md's samples, the demo, empty lists, odd labels, and the largest values, trusts and margins.
- Times for 14 shapes of series, with a margin and without, at 3,650 readings, and for most of them at 30,000. Times with confirmations were in line with README.md's.

### Bug: with a margin, a rising field of 30,000 readings can take minutes, even with no ties
Each input is `check_field(:rising, readings, margin)`, with one reading an hour for `i` in `0..30_000`. Values are in thousandths, `/` is whole division, and a varied trust is `Number.units(500_000 + (i * i * 7919) % 499_979)`.

| Series | Value | Trust | Margin | Suspects | Ties | Time | With a margin of 0 |
|-|-|-|-|-|-|-|-|
| A trunk that grows slowly, and swells and shrinks each day | `300_000 + i / 40 + 20 * (i % 24 - 12).abs()` | varied | 0.03 | 19,993 | 0 | 114 s | 0.7 s |
| A value that rises and falls in a long cycle | `50_000 + 100 * (i % 365 - 182).abs()` | varied | 0.3 | 28,670 | 0 | 132 s | 0.8 s |
| A meter that's replaced once | `1000 * i`, and from `i` = 12,000 on, `1000 * (i - 12_000)` | 1 | 0.03 | 11,999 | 1 | 78 s | 1.6 s |

A noisy sine wave of the same size, with a trust of 1 and a margin of 0.3, hadn't finished when I stopped it at 280 s. Without the margin it took 2 s. The times are from optimized builds, with three or four running at once on four cores.

**The right answer** is the same Finding in seconds. README.md says that the package is built for some tens of thousands of readings, and that 30,000 with margins take 0.8 s. The first series is three and a half years from an hourly logger, with the kind of margin that README.md advises. README.md does warn of suspects that are "tied, or nearly", and of a field that hardly changes, but the longest time that it gives for either is 16 s. That warning covers the meter, though it's only one tie. The first two have no tied suspect, so a user can't see it coming, or tell afterward why it was slow. At 3,750 readings, each of the three takes under 1.5 s.

### For the owner to decide
These aren't bugs, and all but the last are documented. Each could still mislead someone without warning.
- **A confirmation stays at its position when the list changes.** If a row that's added or sorted moves a slip into that position, the slip is confirmed. Rising 10, 110, 12, 13, 14 and 15, with position 1 confirmed, blames the last four, with no tie. Should a confirmation also give the date or value that it's meant for?
- **A row that's imported more than once outvotes good ones.** Rising 10, 11 and three copies of a 5 blames the 10 and the 11, with no tie.
- **A margin below 1 does nothing for an age.** 30.9 and 31 on one date, with a margin of 0.9, blames the 31 in a tie. So README.md's advice to add half the step for rounded values has no effect on ages in years.
- **A tie keeps a negative age.** A placeholder of -99, and 31 a year later, blames the 31, "expected -98". It's marked as tied.
- **A pace per `year` with no slack blames true yearly readings.** 30, 31, 32 and 33 on June 1 of 2020 to 2023, advancing by 1 a `year`, blames three in ties. Each is expected to be "a value that a Number can't hold", which doesn't point the user to the slack.
- **An empty label is a value, and not a gap.** A constant "oak", "" and "" blames the oak, with no tie. It would catch a caller who passes blank cells as labels.
