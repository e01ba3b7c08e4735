# repeat_visits
A tree that's measured every year shouldn't shrink, and its species shouldn't change. You tell this Stet package how each field can change, and give it one subject's dated observations with how much you trust each. For each field it keeps the most trusted set that can all be true. It returns the rest as suspects, with the range that each should have fallen in, and tells you where two explanations tie.

Add it to your program with `stet add DIR surveys/repeat_visits`, where DIR is this folder.

```stet
import surveys/repeat_visits { Number, Observation, Rule, Trust }
import time

fn visit(date: Str, species: Str, height: Number, trust: Trust = 1) -> Observation {
  Observation {
    at: (time.Date.parse(date) else panic("that's a date")).start_of_day(),
    values: Map.of_pairs([("species", :label(species)), ("height", :number(height))]),
    trust,
  }
}

fn main() {
  fields: Map<Text, Rule> = Map.of_pairs([("species", :constant), ("height", :rising)])
  visits = [
    visit("2021-06-01", "oak", 14.2),
    visit("2022-06-01", "ash", 41.5, trust: 0.5),
    visit("2023-06-01", "oak", 15.3),
    visit("2024-06-01", "oak", 15.1),
  ]

  for field, finding in repeat_visits.check(fields, visits) {
    for suspect in finding.suspects {
      Console.print("{field} {suspect.position} is {suspect.value}, expected {suspect.expected}")
    }

    for tie in finding.ties {
      Console.print("{field}: or blame {tie.kept} instead of {tie.suspects}")
    }
  }
}
```
```text
species 1 is ash, expected oak
height 1 is 41.5, expected 14.2 to 15.1
height 2 is 15.3, expected 14.2 to 15.1
height: or blame [3] instead of [2]
```

demo/main.stet checks a survey of several trees from a CSV file, with four kinds of rule. Build it with `stet build demo/main.stet -o tmp/demo`.

## Rules
| Rule | The value |
|-|-|
| `:constant` | Never changes. Only this rule takes labels as well as numbers. |
| `:rising` | Never falls. It may stay level. |
| `:advancing(Pace { amount: 24, per: day, slack: 0.5 })` | Keeps step with time. Any two readings may be off that pace by the slack, which is 0 if you leave it out. |
| `age_in_years` | Is an age in whole years, which goes up on each birthday. One year of birth and one birthday have to give every age, and you don't supply either. |
| `:limited(Limits { least: -0.5, most: 1, per: year })` | Changes no faster than this. A fall is negative, and either limit can be left out. |

Numbers and trust are exact decimals with six places, and trust is above 0. A period is any positive Duration. The package has `day`, and `year`, which is 365.2425 days. So a limit of 1 a `year` allows only 0.999336 in 365 days.

### Ages
- An age goes up at the start of the birthday, by the date in UTC, so ages on one date must be equal. The birthday may be February 29, whatever the year of birth. It falls on March 1 in years that have no such day.
- **To go by a local date,** pass midnight in UTC on that date. That's `date.start_of_day()` for a `time.Date`, as above, or `local.to_local(moment).date.start_of_day()` for a moment and a `zone.Zone`. Don't pass local midnight, which is on the day before in UTC if you're ahead of UTC.
- A fraction is rounded down to be judged, so 31.5 counts as 31, and -0.5 as -1. A suspect's value is reported as you gave it.
- A suspect's range runs from the least to the greatest whole age that would have fitted, so it's one age, or two in a row.
- In a tie the younger explanation is kept, which is the one with the later birth.
- Outside the years 0 to 9999 the calendar carries on, with the same leap years.

For a looser rule that lets an age be off by one, use `:advancing(Pace { amount: 1, per: year, slack: 1.01 })`.

## Calls
- `check(fields, observations)` returns a Finding for each field. Leave a field out of an observation if it wasn't observed. The call fails with `BadValue` if a field has no rule, or has a label where its rule needs a number.
- `check_field(rule, readings)` checks a single field, and fails with `NotANumber` for such a label. Use it if a visit's fields aren't all trusted alike. `readings_of(observations, field)` gives you readings to adjust. It can't tell a misspelled field from one that was never observed, and returns every reading as missing.

Observations can be in any order, and a Finding refers to them by their positions in your list.

| In a Finding | What it has |
|-|-|
| `kept` | The most trusted set that can all be true. |
| `suspects` | The others that have values. Each has its `position`, its `value`, the `expected` range that would have fitted with what's kept, and `is_tied`. |
| `missing` | Those with no value for this field. |
| `ties` | Equally good explanations. Each says that you could blame its `kept` and keep its `suspects` instead. |

**Look at `is_tied` before you discard a suspect.** If it's true, the data gives as much reason to blame something else. The ties name every observation that's in dispute, but don't list every combination.

The package is built for fields of up to some tens of thousands of readings. Time grows with the number of readings times the number of suspects, however they're trusted. One field with 10,000 readings takes about 10 ms if 1% are bad, and 0.3 s if half are. A million readings take 0.2 s if they're clean or have only a few suspects, but 45 s if 1% are bad. At worst the ties' size grows with the square of the readings too, as when two long stretches tie and one has many small ties of its own. That can take over 1 GB for 40,000 readings.

## What's proved
These hold for every input. rules.stet defines what each rule allows, and the claims are in repeat_visits.stet and proved.stet.
- The kept observations all have values, and every two of them satisfy the rule. No other such set has more trust. In particular, what's kept of a constant field never changes, and what's kept of a rising one never falls.
- An observation is listed as missing exactly when it has no value, and every other one that isn't kept is a suspect. Each is listed once, and in order. A suspect always clashes with a value that's kept, and if every two values agree, nothing is blamed.
- Adding or removing missing observations, or changing the order, doesn't change who's kept or blamed, even in a tie. Nor does it change a suspect's `is_tied`, or the values in its range. That `ties` groups them in the same way is only tested.
- A suspect's range includes exactly the values that would fit with all that's kept, and never its own. For an age, it includes exactly the values from the least to the greatest whole age that would fit, which are at most a year apart.
- Every tie is an equally good explanation that blames different observations. Wherever any equally good explanation differs from the chosen one, a tie names that observation. `is_tied` is true of just the suspects that such an explanation keeps.
- Wherever an equally good explanation clashes with what's kept, the kept value is the lower, as NOTES.md defines it.
- One birth explains all the ages that are kept, and no set of ages that one birth explains has more trust. If every age is true, none is blamed. If another birth explains ages that are as trusted, the ties name each visit that the two disagree about, and if it keeps a suspect, it's earlier than any birth that explains what's kept. Dates are those of `time.date` in the years 0 to 9999. Finding a date outside those is only tested.
- `check` gives each field the result of `check_field` on that field's own values.
- Both calls fail only for the reasons above, and always do for those. `NotANumber` names the first label. `BadValue` names a bad value in the first observation that has one, with the right reason.
- Neither call can panic or overflow, short of running out of memory, and both always end.

## What's only tested
- That those definitions mean what the table of rules says. Results are compared with a separate, plain version that tries every subset of up to 8 observations. It's given labels, times from a microsecond to thousands of years apart, and numbers from a millionth to trillions. For ages it tries all 366 birthdays, and is also given visits around leap days and New Year.
- How the disputed observations are grouped into ties: that unrelated ties are reported apart, that none is inside another, that they stay small when an advancing field drifts or a count restarts, and that gaps and order don't change them.
- That `Expected.includes`, which the claims about ranges use, takes in a range's ends and nothing past them.
- The exact lengths of `day` and `year`, and the dates of moments outside the years 0 to 9999.
- The text of values, ranges and failures.
- Speed. test/large.stet checks 10,000 readings with many suspects and a million with a few, with a limit that's only meant to catch a search that has become quadratic. The times themselves were measured by hand.

A trust of 0 or less, a negative slack, a period that isn't positive, and limits in the wrong order are checked where your program makes them, and panic there. For a trust that comes from outside, use `Trust.of(number)`, which returns none instead.
