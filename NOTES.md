# Notes

## Open questions
None.

## Rules that must always hold
1. The observations that are kept can all be true together: one true history keeps the rule exactly, and passes within the margin of each, ends included. For ages, that history is one birth.
2. No other set of observations that can all be true, and has all that I've confirmed, has more trust in total. So if one history explains every reading, none is blamed.
3. A missing observation is never a suspect, and never changes which others are, even in a tie.
4. If an equally good explanation blames different observations, I'm told. Every tie that I'm told of is real. Only explanations that keep what I've confirmed count.
5. A suspect's expected range has exactly the recorded values that would have fitted with what's kept, allowing for its own margin as well as theirs. For an age, it runs from the least to the greatest whole age that would have.
6. Every observation is accounted for, as kept, suspect or missing, and a bad value in one field doesn't count against another field.
7. I never get a confirmed reading back as a suspect, and no tie offers to blame one.
8. The calls agree with each other. A margin of 0 gives exactly the answer that no margin does, and confirming nothing gives exactly that of a call that takes no confirmations.
9. Nothing panics, even with the largest margins and values.
10. A field of 30,000 readings with no more than a few dozen ties is answered within 10 seconds, under any rule, with margins or without, however many suspects it has.

## Other rules
- "Oak" isn't "oak", and the label "5" isn't the number 5. An empty label is a value, and not a gap.
- Two observations that are identical both count, so a duplicated row doubles its trust.
- A margin on a label changes nothing about who's blamed, or which ties are reported. But if a label is a suspect among numbers, its range allows for its margin.
- A true value may be one that a Number can't hold, but a range only has those that it can. So an age's range leaves out a whole age that's too far from 0.
- A suspect's range takes no account of the other suspects. Two that are each corrected within range may still clash with each other.
- Ties are listed with the most suspects first, and then from the lowest up. One isn't listed if a larger one has all its suspects. So a meter that's replaced, and counts the same values again, is one tie, though part of that swap may be just as good.
- Ties may overlap, as when three values are equally trusted, and applying two that overlap may break the rule. In a drift, or a stretch with choices inside it, a few that name every disputed reading are listed. With margins, that may be more than the fewest that would do.
- If several things are wrong, a value that can't be checked is named first, going by the order of the list and not by date. Next is a confirmed field that has no rule, and then the first field whose confirmations are refused. Within a field, a position past the end comes before a clash. The clash that's named is of the first confirmation that has one, with the first that it clashes with.
