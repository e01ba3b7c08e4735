# Notes

## Open questions
None.

## Rules that must always hold
1. The observations that are kept can all be true together: one true history keeps the rule exactly, and passes within the margin of each, ends included.
2. No other set of observations that can all be true, and has all that I've confirmed, has more trust in total.
3. A missing observation is never a suspect, and never changes which others are, even in a tie.
4. If an equally good explanation blames different observations, I'm told. Every tie that I'm told of is real. Only explanations that keep what I've confirmed count.
5. A suspect's expected range has exactly the recorded values that would have fitted with what's kept, allowing for its own margin as well as theirs. For an age, it runs from the least to the greatest whole age that would have.
6. Every observation is accounted for, as kept, suspect or missing, and a bad value in one field doesn't count against another field.
7. One birthday explains all the ages that are kept, to within their margins, and no set of ages that one birthday explains, and that has all that I've confirmed, has more trust.
8. If every reading is within its margin of one history that keeps the rule, none is blamed. So if every age is true, none is.
9. If an equally trusted set of ages, with all that I've confirmed, points to a different birthday and blames different visits, I'm told.
10. Margins of 0 give exactly the answers that no margins do.
11. Nothing panics, even with the largest margins and values.
12. I never get a confirmed reading back as a suspect, and no tie offers to blame one.
13. With nothing confirmed, the answers are exactly those of the calls that take no confirmations.
14. A field of 30,000 readings with no more than a few dozen ties is answered within 10 seconds, under any rule, with margins or without, however many suspects it has.

## Other rules
- Outside its margin and an advancing field's slack, a measurement is exact. So a fall of more than two readings' margins together breaks a rising field's rule, and values at the same moment that differ by more than that clash. Ages and their margins are each rounded down first.
- A reading's own margin replaces the field's, whether it's wider, narrower or 0. A margin doesn't change a reading's trust.
- A margin on a missing reading or a label changes nothing about who's blamed, or which ties are reported. But if a label is a suspect among numbers, its range allows for its margin.
- A true value may be one that a Number can't hold. A range only has those that it can.
- Labels are compared exactly, so "Oak" isn't "oak", and the label "5" isn't the number 5.
- Two observations that are identical both count, so a duplicated row doubles its trust.
- A suspect's range is worked out from what's kept, and not from the other suspects. Two suspects that are each corrected within range may still clash with each other.
- An age's range leaves out a whole age that's too far from 0 for a Number to hold.
- In a tie the lower values are kept: lower for their dates if the rule has a rate or is for ages, and numbers before labels, which go in byte order. The order of the observations doesn't affect who's blamed, or which ties are reported.
- A tie isn't listed if a larger one has all its suspects. So a meter that's replaced, and counts the same values again, is one tie, though part of that swap may be just as good.
- Ties are listed with the most suspects first, and then from the lowest up. Each is a whole swap, and unrelated ones are listed apart. Where ties would overlap, as in a drift or a stretch with choices inside it, a few that name every disputed reading are listed. With margins, that may be more than the fewest that would do.
- Ties may overlap, as when three values are equally trusted. Each is an alternative to what's kept, so applying two that overlap may break the rule.
- If several values can't be checked, the failure names one in the first observation that has any. That's the first in the list, and not the earliest.
- Two confirmed readings that clash fail the whole call, even when fields are checked together. Readings are confirmed by position, through calls of their own, so the other calls have no new way to fail.
- Confirming a position that's past the end of the list, or a field that has no rule, is refused, since the reading that was meant would go unconfirmed. Confirming a reading twice is the same as once.
- If several things are wrong, a value that can't be checked is named first, then a confirmed field that has no rule, and then the first field whose confirmations are refused. Within a field, a position past the end comes before a clash. The clash that's named is of the first confirmation that has one, with the first that it clashes with.
