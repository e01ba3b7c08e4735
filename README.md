# repeat_visits
A tree that's measured every year shouldn't shrink, and its species shouldn't change. You tell this Stet package how each field can change, and give it one subject's dated observations with how much you trust each. For each field it keeps the most trusted set that can all be true. It returns the rest as suspects, with the range that each should have fallen in, and tells you where two explanations tie.

Add it to your program with `stet add DIR surveys/repeat_visits`, where DIR is this folder.

```stet
import surveys/repeat_visits { Number, Observation, Rule, Trust }
import time

fn visit(date: Str, species: Str, height: Number, trust: Trust = 1) -> Observation {
  Observation {
    at: (time.Date.parse(date) else panic("that's a date")).start_of_day(),
    values: Map.of_pairs([("species", :label(species)), ("height", :number(height))]),
    trust,
  }
}

fn main() {
  fields: Map<Text, Rule> = Map.of_pairs([("species", :constant), ("height", :rising)])
  visits = [
    visit("2021-06-01", "oak", 14.2),
    visit("2022-06-01", "ash", 41.5, trust: 0.5),
    visit("2023-06-01", "oak", 15.3),
    visit("2024-06-01", "oak", 15.1),
  ]

  for field, finding in repeat_visits.check(fields, visits) {
    for suspect in finding.suspects {
      Console.print("{field} {suspect.position} is {suspect.value}, expected {suspect.expected}")
    }

    for tie in finding.ties {
      Console.print("{field}: or blame {tie.kept} instead of {tie.suspects}")
    }
  }
}
```
```text
species 1 is ash, expected oak
height 1 is 41.5, expected 14.2 to 15.1
height 2 is 15.3, expected 14.2 to 15.1
height: or blame [3] instead of [2]
```

demo/main.stet checks a survey of several trees from a CSV file, with four kinds of rule. Build it with `stet build demo/main.stet -o tmp/demo`.

## Rules
| Rule | The value |
|-|-|
| `:constant` | Never changes. Only this rule takes labels as well as numbers. |
| `:rising` | Never falls. It may stay level. |
| `:advancing(Pace { amount: 24, per: day, slack: 0.5 })` | Keeps step with time. Any two readings may be off that pace by the slack, which is 0 if you leave it out. |
| `age_in_years` | Is an age in whole years, which goes up on each birthday. One year of birth and one birthday have to give every age, and you don't supply either. |
| `:limited(Limits { least: -0.5, most: 1, per: year })` | Changes no faster than this. A fall is negative, and either limit can be left out. |

Numbers and trust are exact decimals with six places, and trust is above 0. A period is any positive Duration. The package has `day`, and `year`, which is 365.2425 days. So a limit of 1 a `year` allows only 0.999336 in 365 days.

### Ages
- An age goes up at the start of the birthday, by the date in UTC, so without margins, ages on one date must be equal. The birthday may be February 29, whatever the year of birth. It falls on March 1 in years that have no such day.
- **To go by a local date,** pass midnight in UTC on that date. That's `date.start_of_day()` for a `time.Date`, as above, or `local.to_local(moment).date.start_of_day()` for a moment and a `zone.Zone`. Don't pass local midnight, which is on the day before in UTC if you're ahead of UTC.
- A fraction is rounded down to be judged, so 31.5 counts as 31, and -0.5 as -1. A suspect's value is reported as you gave it.
- A suspect's range runs from the least to the greatest whole age that would have fitted, so without margins it's one age, or two in a row.
- In a tie the younger explanation is kept, which is the one with the later birth.
- Outside the years 0 to 9999 the calendar carries on, with the same leap years.

For a looser rule that lets an age be off by one, use `:advancing(Pace { amount: 1, per: year, slack: 1.01 })`.

## Margins
No tape is exact, but without a margin the smallest fall counts as impossible. A margin is how far a recorded number may be from the truth, either way, in the field's own units. It's an exact decimal, it works under any rule, and it's 0 unless you give one.

```stet
import surveys/repeat_visits { Field }

fields: Map<Text, Field> = Map.of_pairs([
  ("species", Field { rule: :constant }),
  ("diameter", Field { rule: :rising, margin: 0.3 }),
])

findings = repeat_visits.check_with_margins(fields, visits)
```

When you check one field alone, a reading can have its own margin in place of the field's, whether wider, narrower or 0.

```stet
var readings = repeat_visits.readings_of(visits, "diameter")
readings[2].margin = 2  // This one was guessed by eye.
finding = repeat_visits.check_field(:rising, readings, margin: 0.3)
```

Readings can all be true when one true history keeps the rule exactly, and passes within the margin of each, ends included. So margins don't add up from visit to visit, and a rough reading can't reconcile two that clash.

| Rule | With margins |
|-|-|
| Constant | One true number is within every margin. Labels are still compared exactly. |
| Rising or limited | The true value never falls, or keeps within the limits. Readings at one moment may differ by their two margins together. |
| Advancing | Any two readings may be off the pace by the slack plus both their margins. |
| Ages | The age and its margin are each rounded down to whole years, so 35 with a margin of 4.5 fits a true age from 31 to 39. |

A suspect's range has the recorded values that would have fitted, allowing for its own margin as well as the others'. A margin doesn't change a reading's trust, and has no effect on a missing reading.

### Choosing one
- **Start at about twice the standard deviation** of your measuring error, which you can find by measuring some subjects twice. For a tape that's good to 0.15 cm, that's 0.3. In a simulated constant field with ten visits, a margin of one standard deviation blamed 20% of the good readings, two blamed 1.3%, and three blamed fewer than 1 in 10,000.
- Go nearer three for a long series that hardly changes, where more readings have the chance to clash.
- Don't go wider than you need. A fall of up to two margins is never noticed, even if it's a real slip.
- If values were rounded, add half of the step that they were rounded to.
- Use a margin for how precise a reading is, and trust for how likely it is to be a blunder. A rough reading may deserve a wider margin and less trust.

## Confirming a reading
If you look into a suspect and it proves right, confirm it by its position and its field. Say that a photograph bears out the height of 15.3 in the first example.

```stet
import surveys/repeat_visits { Confirmation, Field }

fields: Map<Text, Field> = Map.of_pairs([
  ("species", Field { rule: :constant }),
  ("height", Field { rule: :rising }),
])

confirmed = [Confirmation { position: 2, field: "height" }]
findings = repeat_visits.check_with_confirmed(fields, visits, confirmed)
```
```text
species 1 is ash, expected oak
height 1 is 41.5, expected 14.2 to 15.3
height 3 is 15.1, expected at least 15.3
```

When you check one field alone, give just the positions.

```stet
readings = repeat_visits.readings_of(visits, "height")
finding = repeat_visits.check_field_with_confirmed(:rising, readings, [2], margin: 0.05)
```

- A confirmed reading is kept, however much trust is against it. Of the explanations that keep all that you've confirmed, the most trusted is chosen, and only those count as ties. So confirming either side of a tie settles it.
- It still has its margin, and the other fields of its visit aren't affected. Confirming a missing reading changes nothing.
- **If two confirmed readings can't both be true, the call fails,** and names them: "for the field height, confirmed readings 2 and 3 can't both be true". Take back one of them, or widen a margin.
- A position is an index in the list that you pass. If that list changes from run to run, keep the mark with your own record of the visit, and work out the positions each time.

## Calls
- `check(fields, observations)` returns a Finding for each field. Leave a field out of an observation if it wasn't observed. The call fails with `BadValue` if a field has no rule, or has a label where its rule needs a number.
- `check_with_margins(fields, observations)` does the same, and takes a `Field { rule, margin }` for each name.
- `check_field(rule, readings, margin: 0)` checks a single field, and fails with `NotANumber` for such a label. Use it if a visit's fields aren't all trusted alike, or if readings have their own margins. `readings_of(observations, field)` gives you readings to adjust. It can't tell a misspelled field from one that was never observed, and returns every reading as missing.
- `check_field_with_confirmed(rule, readings, confirmed, margin: 0)` is `check_field` with the positions that you've confirmed. It can also fail with `CantConfirm`, which is `:clash(first, second)`, or `:no_reading(position)` for one that's past the end of the list.
- `check_with_confirmed(fields, observations, confirmed)` is `check_with_margins` with a list of `Confirmation { position, field }`. It can also fail with `BadConfirmation { field, reason }`, whose reason is a `CantConfirm`. That's `:no_reading` for a field that has no rule, too.

Observations can be in any order, and a Finding refers to them by their positions in your list.

| In a Finding | What it has |
|-|-|
| `kept` | The most trusted set that can all be true, and has any readings that you've confirmed. |
| `suspects` | The others that have values. Each has its `position`, its `value`, the `expected` range that would have fitted with what's kept, and `is_tied`. |
| `missing` | Those with no value for this field. |
| `ties` | Equally good explanations. Each says that you could blame its `kept` and keep its `suspects` instead. |

**Look at `is_tied` before you discard a suspect.** If it's true, the data gives as much reason to blame something else. The ties name every observation that's in dispute, but don't list every combination.

## Answers that can mislead
These follow from the rules, and nothing in a Finding marks them.

- **A suspect that isn't tied can have a range that depends on a tie.** Constant "oak", "oak", "ash", "ash" and "elm" gives the elm as not tied, and "expected ash", though oak is just as likely. `is_tied` only says whether the suspect could be right, and every range goes by the explanation that was chosen. So don't write in an expected value while the field has any `ties`. Settle them first, by confirming a reading or changing a trust, and check again.
- **A rising field never blames a last reading that's too high,** or a first that's too low. Rising 14.2, 14.5, 14.9 and 152 are all kept, since nothing limits a rise. To have the newest visit checked, limit the rate, as in `:limited(Limits { least: 0, most: 1, per: year })`, which blames the 152.
- **A wrong date is reported as a wrong value.** Dates are taken as true. Rising 10, 11, 12, 13 and 14, with the 12 dated 100 days before the first, gives "expected at most 10", though the 12 is right. So check a suspect's date against your records before you change its value, above all if several fields of one visit are suspects. If the date is wrong, correct that and check again.

## Costs
The package is built for fields of up to some tens of thousands of readings. Time grows with the number of readings times the number of suspects, however they're trusted. One field with 10,000 readings takes about 10 ms if 1% are bad, and 0.3 s if half are. A million readings take 0.2 s if they're clean or have only a few suspects, but 45 s if 1% are bad.

A field with margins uses another search, which costs about the same. 100,000 subjects with ten visits each take about 0.3 s for each field, and ten years of daily readings with a tenth of them bad take about 10 ms. Under any rule, 30,000 readings take about 2 s at most, however many are suspects, if they have no more than a few dozen ties.

Thousands of ties that have nothing to do with each other add little: 30,000 readings in 15,000 swapped pairs take about 1 s, with a margin or without. But **thousands of ties that exclude each other are costly,** as when a field that should rise falls at every reading. These times are for 30,000 readings.
- **With a margin, each such tie takes a search of its own,** of 1 to 6 ms. A steady fall with 2,727 ties takes 2 s, and one with 29,999 takes 21 s, or 2 s with no margin. The worst that we measured is 60 s, for the field below.
- **Each tie lists its whole swap, so at worst their size grows with the square of the readings.** That happens when two long stretches tie, and one has thousands of readings that all clash with each other. No two of those can be in one tie, so no short list names them all. Two stretches of 10,000, with 10,000 such readings, give 10,000 ties and 200 million positions. That takes 2.6 GB, and 6 s with no margin. If its choices are only between two or three readings at a time, a stretch takes only two or three ties.

Confirming adds little, however many readings you confirm: a field of a million, nearly all confirmed, takes under 0.5 s. The suspects that it makes cost as much as any others. So a confirmed reading that clashes with half the rest takes 0.1 s among 10,000, and 12 s among 100,000.

## What's proved
These hold for every input to all five calls that check readings, unless a rule says otherwise. rules.stet defines what each rule allows, and the claims are in repeat_visits.stet, proved.stet, histories.stet and confirmed.stet.

A *history* is what could really have happened under the rule: one birth, one label, or a true value at each reading's moment. It *explains* a reading if it's within that reading's margin. An age and its margin are both rounded down first, so a margin below 1 does nothing for an age. An *explanation* is a set of readings that one history explains, and it has to include any that you've confirmed.

**What's kept**
- One history explains all that's kept, and no other explanation has more trust.
- If one history explains every reading, none is blamed. So if every age is true, none is.
- Every two kept readings satisfy the rule, to within their margins. So a constant field never changes, and a rising one never falls, by more than the two margins together.
- Each observation is listed once, as kept, suspect or missing, and each list is in order of position. It's missing exactly when it has no value.
- With nothing confirmed, reordering the observations, or adding or removing missing ones, doesn't change who's kept, blamed or tied, or the values in a range.

**Suspects**
- A suspect always clashes with a reading that's kept.
- Its range has exactly the values that would fit with all that's kept, and never its own.
- An age's range is the exception: it runs from the least to the greatest whole age that would fit. With no margins and nothing confirmed, those are proved to be at most a year apart.

**Ties**
- Every tie is an equally trusted explanation that blames different observations.
- If an equally trusted explanation disagrees with the chosen one about an observation, a tie names that observation.
- `is_tied` is true of just the suspects that an equally trusted explanation keeps.
- Where the two sides of a tie clash, the lower value is kept. For ages, or a rule with a rate, that means lower for its date, so it may be the larger number. Numbers count as lower than labels, which go in byte order.
- With nothing confirmed, a tie between ages keeps the later birth.

**Confirmations**
- A confirmed reading that has a value is kept. It's never a suspect, and no tie offers to blame it.
- If you confirm nothing, or only missing readings, you get the very same Finding as from the call that takes no confirmations.
- Confirmations are refused exactly when one is past the end of the list, one names a field that has no rule, or two clash. The reason that's given is true. Readings that one history explains can always be confirmed together.

**Calls**
- Checking fields together gives each the same Finding as checking it alone, with its own values, margin and confirmations.
- A call fails only for the reasons under Calls above, and always fails if one applies. `NotANumber` names the first label in the list. `BadValue` names a bad value in the first observation that has one, with the right reason.
- The date that an age is judged on is that of `time.date`, in the years 0 to 9999.
- No call can panic or overflow, even with the largest margins, short of running out of memory. Each always ends, but how soon isn't proved.

## What's only tested
- That the definitions in rules.stet mean what the table of rules says. Results are compared with a separate, plain version that tries every subset of up to 8 observations. It's run with margins and without, and given labels, times from a microsecond to thousands of years apart, and numbers from a millionth to trillions. For ages it tries all 366 birthdays, and is also given visits around leap days and New Year.
- How the disputed observations are grouped into ties: that unrelated ties are reported apart, that none is inside another, that they're few when a field drifts, a count restarts or a tied stretch has choices inside it, the order that they're listed in, and that gaps and order don't change them.
- That margins of 0 give the very same Finding as none, down to how its ties are grouped, and that a field's margin gives the same one as putting that margin on each reading.
- With readings confirmed: that gaps and order don't change the Finding, and nor does confirming a reading twice, or a missing one along with others. That the lower ages in a tie are those of the later birth. Which refusal is named when several apply. Findings are compared with the plain version here too, with up to three readings confirmed.
- That `Expected.includes`, which the claims about ranges use, takes in a range's ends and nothing past them.
- The exact lengths of `day` and `year`, and the dates of moments outside the years 0 to 9999.
- The text of values, ranges and failures.
- Speed. test/large.stet checks 10,000 readings with many suspects and a million with a few, and with margins, ten years of daily readings and 100,000 subjects. It also checks a million with nearly all of them confirmed. It has a limit that's only meant to catch a search that has become quadratic. test/long_series.sh checks that each of about 40 fields of 30,000 readings takes under 10 s, with margins, under every rule. The times themselves were measured by hand.

A trust of 0 or less, a negative slack or margin, a period that isn't positive, and limits in the wrong order are checked where your program makes them, and panic there. For a trust that comes from outside, use `Trust.of(number)`, which returns none instead, as `Margin.of(number)` does for a margin.
