# Notes

## Open questions
SPEC.md doesn't settle these. Each has the answer that the package gives today.
- **Does a measurement get a margin of error?** Only in an advancing field, which needs one for ages in whole years. Elsewhere a value is taken as exact, so the smallest fall breaks a rising field's rule.
- **May a rising field stay level?** Yes. "Shouldn't shrink" is read as "never falls".
- **Can two different values at the same moment both be true?** No, apart from an advancing field's slack. Two visits on one day need their times of day if the value could change between them.
- **Can trust be zero?** No. Keeping such an observation and blaming it would always tie.
- **Should ages go by the calendar?** They don't. `age_in_years` is a pace with slack, so it keeps some ages that no birthday explains: 31 and then 30 a day later, or 30, 30, 32 and 33 on the same date each year. Catching those would take a fifth kind of rule, which looks for one birthday that fits them all.
- **Is a `year` in a rate a calendar year?** No, it's always 365.2425 days. So a tree that may grow 1 a year, and grows exactly 1 from one June 1 to the next, breaks its rule unless there was a leap day.
- **How many readings can one field have?** The package is built for up to some tens of thousands, or more if few are bad. README.md has the times. Far more would need each suspect's range and tie to be found without going through all that's kept.
- **Does each tie have to be a whole swap?** Yes, and that's why ties can repeat readings, and at worst fill memory. Listing only the groups of disputed observations would always be small, but wouldn't say what to keep instead.

## Rules that must always hold
1. The observations that are kept can all be true together.
2. No other set of observations that can all be true has more trust in total.
3. A missing observation is never a suspect, and never changes which others are, even in a tie.
4. If an equally good explanation blames different observations, I'm told. Every tie that I'm told of is real.
5. A suspect's expected range has exactly the values that would have fitted with what's kept.
6. Every observation is accounted for, as kept, suspect or missing, and a bad value in one field doesn't count against another field.

## Other rules
- Labels are compared exactly, so "Oak" isn't "oak", and the label "5" isn't the number 5.
- Two observations that are identical both count, so a duplicated row doubles its trust.
- A suspect's range is worked out from what's kept, and not from the other suspects. Two suspects that are each corrected within range may still clash with each other.
- A tied suspect's range goes by the explanation that was chosen.
- In a tie the lower values are kept: lower for their dates if the rule has a rate, and numbers before labels, which go in byte order. The order of the observations doesn't affect who's blamed, or which ties are reported.
- A tie isn't listed if a larger one has all its suspects. So a meter that's replaced, and counts the same values again, is one tie, though part of that swap may be just as good.
- Ties may overlap, as when three values are equally trusted. Each is an alternative to what's kept, so applying two that overlap may break the rule.
- If several values can't be checked, the failure names one in the first observation that has any. That's the first in the list, and not the earliest.
