# repeat_visits
A tree that's measured every year shouldn't shrink, and its species shouldn't change. You tell this Stet package how each field can change, and give it one subject's dated observations with how much you trust each. For each field it keeps the most trusted set that can all be true. It returns the rest as suspects, with the range that each should have fallen in, and tells you where two explanations tie.

Add it to your program with `stet add DIR surveys/repeat_visits`, where DIR is this folder.

```stet
import surveys/repeat_visits { Number, Observation, Rule, Trust }
import time

fn visit(date: Str, species: Str, height: Number, trust: Trust = 1) -> Observation {
  Observation {
    at: (time.Date.parse(date) else panic("that's a date")).start_of_day(),
    values: Map.of_pairs([("species", :label(species)), ("height", :number(height))]),
    trust,
  }
}

fn main() {
  fields: Map<Text, Rule> = Map.of_pairs([("species", :constant), ("height", :rising)])
  visits = [
    visit("2021-06-01", "oak", 14.2),
    visit("2022-06-01", "ash", 41.5, trust: 0.5),
    visit("2023-06-01", "oak", 15.3),
    visit("2024-06-01", "oak", 15.1),
  ]

  for field, finding in repeat_visits.check(fields, visits) {
    for suspect in finding.suspects {
      Console.print("{field} {suspect.position} is {suspect.value}, expected {suspect.expected}")
    }

    for tie in finding.ties {
      Console.print("{field}: or blame {tie.kept} instead of {tie.suspects}")
    }
  }
}
```
```text
species 1 is ash, expected oak
height 1 is 41.5, expected 14.2 to 15.1
height 2 is 15.3, expected 14.2 to 15.1
height: or blame [3] instead of [2]
```

demo/main.stet checks a survey of several trees from a CSV file, with all four kinds of rule. Build it with `stet build demo/main.stet -o tmp/demo`.

## Rules
| Rule | The value |
|-|-|
| `:constant` | Never changes. Only this rule takes labels as well as numbers. |
| `:rising` | Never falls. It may stay level. |
| `:advancing(Pace { amount: 24, per: day, slack: 0.5 })` | Keeps step with time. Any two readings may be off that pace by the slack, which is 0 if you leave it out. |
| `age_in_years` | Is an age in whole years. This is an advancing rule with just over a year of slack, so an age that's off by one may pass. |
| `:limited(Limits { least: -0.5, most: 1, per: year })` | Changes no faster than this. A fall is negative, and either limit can be left out. |

Numbers and trust are exact decimals with six places, and trust is above 0. A period is any positive Duration. The package has `day`, and `year`, which is 365.2425 days.

## Calls
- `check(fields, observations)` returns a Finding for each field. Leave a field out of an observation if it wasn't observed. The call fails with `BadValue` if a field has no rule, or has a label where its rule needs a number.
- `check_field(rule, readings)` checks a single field, and fails with `NotANumber` for such a label. Use it if a visit's fields aren't all trusted alike. `readings_of(observations, field)` gives you readings to adjust.

Observations can be in any order, and a Finding refers to them by their positions in your list.

| In a Finding | What it has |
|-|-|
| `kept` | The most trusted set that can all be true. |
| `suspects` | The others that have values. Each has its `position`, its `value`, the `expected` range that would have fitted with what's kept, and `is_tied`. |
| `missing` | Those with no value for this field. |
| `ties` | Equally good explanations. Each says that you could blame its `kept` and keep its `suspects` instead. |

**Look at `is_tied` before you discard a suspect.** If it's true, the data gives as much reason to blame something else. The ties name every observation that's in dispute, but don't list every combination.

Time grows with the number of readings times the number of suspects, and at worst time and the size of the ties grow with the square of the readings. One field with 10,000 readings takes about 10 ms if 1% are bad, and 0.3 s if half are. A million clean readings take 0.2 s.

## What's proved
These hold for every input. rules.stet defines what each rule allows, and the claims are in repeat_visits.stet.
- The kept observations all have values, and every two of them satisfy the rule. No other such set has more trust.
- An observation is listed as missing exactly when it has no value, and every other one that isn't kept is a suspect. A suspect always clashes with a value that's kept, so a gap is never the reason.
- A suspect's range includes exactly the values that would fit with all that's kept, and never its own.
- Every tie is an equally good explanation that blames different observations. Wherever any equally good explanation differs from the chosen one, a tie names that observation, and `is_tied` is true of just the suspects that a tie names.
- `check` gives each field the result of `check_field` on that field's own values. Both calls fail only for the reasons above, and always do for those.
- Neither call can panic or overflow, short of running out of memory, and `check_field` always ends.

## What's only tested
- That those definitions mean what the table of rules says. Results are compared with a separate, plain version that tries every subset of up to 8 observations.
- That adding missing observations changes nothing else, and that the order of the observations doesn't change who's blamed.
- Which side of a tie is kept, that unrelated ties are reported apart, and that suspects and missing observations are listed once each and in order.
- That `age_in_years` never blames a true age, which position and reason a failure gives, and the text of values, ranges and failures.

A trust of 0 or less, a negative slack, a period that isn't positive, and limits in the wrong order are checked where your program makes them, and panic there. For a trust that comes from outside, use `Trust.of(number)`, which returns none instead.
