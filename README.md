# repeat_visits
This Stet package finds the mistakes in repeated observations of one subject. A tree that's measured every year shouldn't shrink, and its species shouldn't change, so if the records say otherwise, some of them are wrong.

You say how each field can change, and pass in the dated observations with how much you trust each one. For each field, the package keeps the most trusted set of observations that can all be true. It returns the rest as suspects, with the range that each should have fallen in, and it tells you where two explanations tie.

## A first example
Add the package to your program with `stet add DIR surveys/repeat_visits`, where DIR is this folder. Then put this in your main file, and run it with `stet run`.

```stet
import surveys/repeat_visits { Finding, Number, Observation, Rule, Trust }
import time

fn visit(date: Str, species: Str, height: Number, trust: Trust = 1) -> Observation {
  Observation {
    at: (time.Date.parse(date) else panic("that's a date")).start_of_day(),
    values: Map.of_pairs([("species", :label(species)), ("height", :number(height))]),
    trust,
  }
}

fn visits() -> List<Observation> {
  [
    visit("2021-06-01", "oak", 14.2),
    visit("2022-06-01", "ash", 41.5, trust: 0.5),
    visit("2023-06-01", "oak", 15.3),
    visit("2024-06-01", "oak", 15.1),
  ]
}

fn show(field: Str, finding: Finding) {
  for suspect in finding.suspects {
    Console.print("{field} {suspect.position} is {suspect.value}, expected {suspect.expected}")
    if suspect.is_tied { Console.print("  but it may be right") }
  }

  for tie in finding.ties {
    Console.print("{field}: or blame {tie.kept} instead of {tie.suspects}")
  }
}

fn main() {
  fields: Map<Text, Rule> = Map.of_pairs([("species", :constant), ("height", :rising)])
  for field, finding in repeat_visits.check(fields, visits()) { show(field, finding) }
}
```
```text
species 1 is ash, expected oak
height 1 is 41.5, expected 14.2 to 15.1
height 2 is 15.3, expected 14.2 to 15.1
  but it may be right
height: or blame [3] instead of [2]
```

The second visit is blamed in both fields. The last two heights can't both be true either, but they're trusted alike, so that's a tie.

Each later sample takes the place of this `main`. For a larger example, demo/main.stet checks a survey of several trees from a CSV file, and you can run it here with `stet run demo/main.stet`.

## What a Finding holds
You get one Finding for each field. It refers to observations by their positions in your list, which count from 0. The list can be in any order.

| In a Finding | What it has |
|-|-|
| `kept` | The most trusted set of observations that can all be true. |
| `suspects` | The others that have values. Each has its `position`, its `value`, the `expected` range that would have fitted with what's kept, and `is_tied`. |
| `missing` | The observations that have no value for this field. They never count against the others. |
| `ties` | Equally good explanations. Each says that you could blame its `kept` and keep its `suspects` instead. |

**Look at `is_tied` before you discard a suspect.** If it's true, the data gives as much reason to blame something else. The ties name every observation that's in dispute, but they don't list every combination.

## Rules
Each field has one of these rules.

| Rule | The value |
|-|-|
| `:constant` | Never changes. Only this rule takes labels as well as numbers. |
| `:rising` | Never falls. It may stay level. |
| `:advancing(Pace { amount: 24, per: day, slack: 0.5 })` | Keeps step with time. Any two readings may be off that pace by the slack, which is 0 if you leave it out. |
| `age_in_years` | Is an age in whole years, which goes up on each birthday. One year of birth and one birthday have to give every age, and you don't supply either. |
| `:limited(Limits { least: -0.5, most: 1, per: year })` | Changes no faster than this. A fall is negative, and either limit can be left out. |

Numbers and trust are exact decimals with six places, and trust is above 0. A period is any positive Duration. The package has `day`, and `year`, which is 365.2425 days. So a limit of 1 a `year` allows only 0.999336 in 365 days.

### Ages
- An age goes up at the start of the birthday, by the date in UTC, so without margins, ages on one date must be equal. The birthday may be February 29, whatever the year of birth. It falls on March 1 in years that have no such day.
- **To go by a local date,** pass midnight in UTC on that date. That's `date.start_of_day()` for a `time.Date`, as above, or `local.to_local(moment).date.start_of_day()` for a moment and a `zone.Zone`. Don't pass local midnight, which is on the day before in UTC if you're ahead of UTC.
- A fraction is rounded down to be judged, so 31.5 counts as 31, and -0.5 as -1. A suspect's value is reported as you gave it.
- A suspect's range runs from the least to the greatest whole age that would have fitted, so without margins it's one age, or two in a row.
- In a tie the younger explanation is kept, which is the one with the later birth.
- Outside the years 0 to 9999 the calendar carries on, with the same leap years.

For a looser rule that lets an age be off by one, use `:advancing(Pace { amount: 1, per: year, slack: 1.01 })`.

## Answers that can mislead
These follow from the rules, and nothing in a Finding marks them.

- **A suspect that isn't tied can have a range that depends on a tie.** Constant "oak", "oak", "ash", "ash" and "elm" gives the elm as not tied, and "expected ash", though oak is just as likely. `is_tied` only says whether the suspect could be right, and every range goes by the explanation that was chosen. So don't write in an expected value while the field has any `ties`. Settle them first, by confirming a reading or changing a trust, and check again.
- **A rising field never blames a last reading that's too high,** or a first that's too low. Rising 14.2, 14.5, 14.9 and 152 are all kept, since nothing limits a rise. To have the newest visit checked, limit the rate, as in `:limited(Limits { least: 0, most: 1, per: year })`, which blames the 152.
- **A wrong date is reported as a wrong value.** Dates are taken as true. Rising 10, 11, 12, 13 and 14, with the 12 dated 100 days before the first, gives "expected at most 10", though the 12 is right. So check a suspect's date against your records before you change its value, above all if several fields of one visit are suspects. If the date is wrong, correct that and check again.

## Margins
No tape is exact, but without a margin the smallest fall counts as impossible. A margin is how far a recorded number may be from the truth, either way, in the field's own units. It's an exact decimal, it works under any rule, and it's 0 unless you give one.

With a margin of 0.1, the heights of 15.3 and 15.1 could both be a true 15.2, so the tie is gone.

```stet
fn main() {
  fields: Map<Text, repeat_visits.Field> = Map.of_pairs([
    ("species", repeat_visits.Field { rule: :constant }),
    ("height", repeat_visits.Field { rule: :rising, margin: 0.1 }),
  ])

  findings = repeat_visits.check_with_margins(fields, visits())
  for field, finding in findings { show(field, finding) }
}
```
```text
species 1 is ash, expected oak
height 1 is 41.5, expected 14 to 15.3
```

A *reading* is one field of one observation. When you check one field alone, a reading can have its own margin in place of the field's, whether that's wider, narrower or 0.

```stet
fn main() {
  var readings = repeat_visits.readings_of(visits(), "height")
  readings[3].margin = 2  // This one was guessed by eye.
  show("height", repeat_visits.check_field(:rising, readings, margin: 0.1))
}
```
```text
height 1 is 41.5, expected 14 to 15.5
```

Readings can all be true when one true history keeps the rule exactly, and passes within the margin of each, ends included. So margins don't add up from visit to visit, and a rough reading can't reconcile two that clash.

| Rule | With margins |
|-|-|
| Constant | One true number is within every margin. Labels are still compared exactly. |
| Rising or limited | The true value never falls, or keeps within the limits. Readings at one moment may differ by their two margins together. |
| Advancing | Any two readings may be off the pace by the slack plus both their margins. |
| Ages | The age and its margin are each rounded down to whole years, so 35 with a margin of 4.5 fits a true age from 31 to 39. |

A suspect's range has the recorded values that would have fitted, allowing for its own margin as well as the others'. A margin doesn't change a reading's trust, and has no effect on a missing reading.

### Choosing one
- **Start at about twice the standard deviation** of your measuring error, which you can find by measuring some subjects twice. For a tape that's good to 0.15 cm, that's 0.3. In a simulated constant field with ten visits, a margin of one standard deviation blamed 20% of the good readings, two blamed 1.3%, and three blamed fewer than 1 in 10,000.
- Go nearer three for a long series that hardly changes, where more readings have the chance to clash.
- Don't go wider than you need. A fall of up to two margins is never noticed, even if it's a real slip.
- If values were rounded, add half of the step that they were rounded to.
- Use a margin for how precise a reading is, and trust for how likely it is to be a blunder. A rough reading may deserve a wider margin and less trust.

## Confirming a reading
If you look into a suspect and it proves right, confirm it by its position and its field. Say that a photograph bears out the height of 15.3 in the first example.

```stet
fn main() {
  fields: Map<Text, repeat_visits.Field> = Map.of_pairs([
    ("species", repeat_visits.Field { rule: :constant }),
    ("height", repeat_visits.Field { rule: :rising }),
  ])

  confirmed = [repeat_visits.Confirmation { position: 2, field: "height" }]
  findings = repeat_visits.check_with_confirmed(fields, visits(), confirmed)
  for field, finding in findings { show(field, finding) }
}
```
```text
species 1 is ash, expected oak
height 1 is 41.5, expected 14.2 to 15.3
height 3 is 15.1, expected at least 15.3
```

When you check one field alone, give just the positions.

```stet
fn main() {
  readings = repeat_visits.readings_of(visits(), "height")
  show("height", repeat_visits.check_field_with_confirmed(:rising, readings, [2]))
}
```
```text
height 1 is 41.5, expected 14.2 to 15.3
height 3 is 15.1, expected at least 15.3
```

- A confirmed reading is kept, however much trust is against it. Of the explanations that keep all that you've confirmed, the most trusted is chosen, and only those count as ties. So confirming either side of a tie settles it.
- It still has its margin, and the other fields of its visit aren't affected. Confirming a missing reading changes nothing, and confirming a reading twice is the same as once.
- **If two confirmed readings can't both be true, the call fails,** and names them: "for the field height, confirmed readings 2 and 3 can't both be true". Take back one of them, or widen a margin.
- A position is an index in the list that you pass. If that list changes from run to run, keep the mark with your own record of the visit, and work out the positions each time.

## Calls
- `check(fields, observations)` returns a Finding for each field. Leave a field out of an observation if it wasn't observed. The call fails with `BadValue` if a field has no rule, or has a label where its rule needs a number.
- `check_with_margins(fields, observations)` does the same, and takes a `Field { rule, margin }` for each name.
- `check_field(rule, readings, margin: 0)` checks a single field, and fails with `NotANumber` for such a label. Use it if a visit's fields aren't all trusted alike, or if readings have their own margins. `readings_of(observations, field)` gives you readings to adjust. It can't tell a misspelled field from one that was never observed, and returns every reading as missing.
- `check_field_with_confirmed(rule, readings, confirmed, margin: 0)` is `check_field` with the positions that you've confirmed. It can also fail with `CantConfirm`, which is `:clash(first, second)`, or `:no_reading(position)` for one that's past the end of the list.
- `check_with_confirmed(fields, observations, confirmed)` is `check_with_margins` with a list of `Confirmation { position, field }`. It can also fail with `BadConfirmation { field, reason }`, whose reason is a `CantConfirm`. That's `:no_reading` for a field that has no rule, too.

A trust of 0 or less, a negative slack or margin, a period that isn't positive, and limits in the wrong order are checked where your program makes them, and panic there. For a number that comes from outside, use `Trust.of(number)` or `Margin.of(number)`, which return none instead.

## Costs
**A field of up to 30,000 readings is safe,** if it has no more than a few dozen ties. It takes about 2 s at most, under any rule, with margins or without, however many readings are suspects or confirmed. A field of ten visits takes a few microseconds at most. A much longer field is quick too if it has few suspects, and a million such readings take about a second at most, and 0.6 GB.

Three kinds of field are costly. The table has the worst that we've measured for each.

| The field | For example | Time | Memory |
|-|-|-|-|
| It's very long and has many suspects, since time grows with the readings times the suspects. A confirmation that clashes with much of the field has the same effect. | A million readings, of which 1% are bad. | 45 s | 0.3 GB |
| It has thousands of ties that exclude each other. With a margin, each takes a search of its own. | 30,000 readings that should rise, and fall every time. | 21 s with a margin, and 3 s without | 20 MB |
| Two long stretches tie, and one has thousands of readings that all clash with each other. Each of those needs a tie of its own, which lists both stretches. | Two stretches of 10,000 readings, and 10,000 more that clash. | 60 s with a margin, and 8 s without | 2.6 GB |

Ties that have nothing to do with each other cost little, even if there are thousands.

## What's proved
The compiler proves that what's kept can all be true, that nothing else which can has more trust, that each range fits with what's kept, and that the ties are real and name every observation that's in dispute. The full list is below. It holds for every input to all five calls that check readings, except where a line says otherwise.

It uses two terms. A *history* is what could really have happened under the rule: one birth, one label, or a true value at each reading's moment. It *explains* the readings whose margins it passes within, where an age and its margin are both rounded down first. An *explanation* is a set of readings that one history explains, and that has all those that you've confirmed.

**What's kept**
- What's kept is an explanation, and no other has more trust. So if one history explains every reading, none is blamed.
- Every two kept readings satisfy the rule, to within their two margins together.
- Each observation is listed once, in order of position, as kept, suspect or missing. It's missing exactly when it has no value.
- With nothing confirmed, neither the order of the observations nor any missing ones change who's kept, blamed or tied, or the values in a range.

**Suspects**
- A suspect clashes with a reading that's kept.
- Its range has exactly the values that would fit with all that's kept, and never its own.
- An age's range instead runs from the least to the greatest whole age that would fit. With no margins and nothing confirmed, those are at most a year apart.

**Ties**
- Every tie is an equally trusted explanation that blames different observations.
- If an equally trusted explanation disagrees with the chosen one about an observation, a tie names that observation.
- `is_tied` is true of just the suspects that an equally trusted explanation keeps.
- Where the two sides of a tie clash, the lower value is kept. For an age or a rule with a rate, that means lower for its date, so it may be the larger number. Numbers count as lower than labels, which go in byte order.
- With nothing confirmed, a tie between ages keeps the later birth.

**Confirmations**
- A confirmed reading that has a value is kept, and no tie offers to blame it.
- Confirming nothing, or only missing readings, gives the very same Finding as the call that takes no confirmations.
- Confirmations are refused exactly when one is past the end of the list, one names a field that has no rule, or two clash, and the reason that's given is true. Readings that one history explains can always be confirmed together.

**Calls**
- Checking fields together gives each the same Finding as checking it alone.
- A call fails exactly when one of the reasons under Calls applies. `NotANumber` names the first label in the list. `BadValue` names a bad value in the first observation that has one, with the right reason.
- An age is judged on the date that `time.date` gives, in the years 0 to 9999.
- Every call ends, and none can panic or overflow, short of running out of memory.

To read the claims themselves, start with those on each call in repeat_visits.stet. promises.stet defines their terms, rules.stet defines what each rule allows, and laws/ has the claims about histories and about several calls.

## What's only tested
- **The meaning of the rules.** The proofs take the definitions in rules.stet as given. To check those against the table of rules, results are compared with a separate, plain version that tries every subset of up to 8 observations, and all 366 birthdays. It's given margins, labels, up to three confirmations, leap days, and extreme times and numbers.
- **How ties are grouped and ordered.** Tests check that unrelated ties are listed apart, that none is inside another, and that there are few in a drift, a count that restarts or a stretch with choices inside it. They also check the order of the ties, and that gaps and the order of the list don't change them.
- **Margins that should change nothing.** Margins of 0 give the very same Finding as none, and a field's margin gives the same one as putting that margin on each reading.
- **The rest about confirmations.** Gaps, order, repeats and a missing reading that's confirmed along with others don't change the Finding. A tie between ages still keeps the later birth. The tests also check which refusal is named when several apply.
- **Small helpers.** These are `Expected.includes`, which the claims about ranges rely on, the lengths of `day` and `year`, dates outside the years 0 to 9999, and the text of values, ranges and failures.
- **Speed.** test/long_series.sh holds about 40 fields of 30,000 readings to 10 s each. test/large.stet checks up to a million readings, with a loose limit that only catches a search that has become quadratic. The figures under Costs were measured by hand.
- **This page's samples.** test/readme.sh runs each one, and compares what it prints.

To check it all, run `stet prove --thorough`, and then `stet test --thorough --scripts`.
