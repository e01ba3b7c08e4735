# Notes

## Open questions
None.

## Rules that must always hold
1. The observations that are kept can all be true together.
2. No other set of observations that can all be true has more trust in total.
3. A missing observation is never a suspect, and never changes which others are, even in a tie.
4. If an equally good explanation blames different observations, I'm told. Every tie that I'm told of is real.
5. A suspect's expected range has exactly the values that would have fitted with what's kept. For an age, it runs from the least to the greatest whole age that would have.
6. Every observation is accounted for, as kept, suspect or missing, and a bad value in one field doesn't count against another field.
7. One birthday explains all the ages that are kept, and no set of ages that one birthday explains has more trust.
8. If every age is true, none is blamed.
9. If an equally trusted set of ages points to a different birthday and blames different visits, I'm told.

## Other rules
- Outside an advancing field's slack, a measurement is exact, so the smallest fall breaks a rising field's rule, and two different values at the same moment clash. Ages are rounded down first.
- Labels are compared exactly, so "Oak" isn't "oak", and the label "5" isn't the number 5.
- Two observations that are identical both count, so a duplicated row doubles its trust.
- A suspect's range is worked out from what's kept, and not from the other suspects. Two suspects that are each corrected within range may still clash with each other.
- An age's range leaves out a whole age that's too far from 0 for a Number to hold.
- A tied suspect's range goes by the explanation that was chosen.
- In a tie the lower values are kept: lower for their dates if the rule has a rate or is for ages, and numbers before labels, which go in byte order. The order of the observations doesn't affect who's blamed, or which ties are reported.
- A tie isn't listed if a larger one has all its suspects. So a meter that's replaced, and counts the same values again, is one tie, though part of that swap may be just as good.
- Ties may overlap, as when three values are equally trusted. Each is an alternative to what's kept, so applying two that overlap may break the rule.
- If several values can't be checked, the failure names one in the first observation that has any. That's the first in the list, and not the earliest.
