# Reviews

## 2027-01-07, after "Pay small claims in full"
**No bug was found.**

### For the owner to decide
The program does each of these as NOTES.md says, but each could hurt a user.

1. **A small-claims limit gets many ordinary funds refused.** This is the open question in NOTES.md. The ticket lists no such refusal, but its answer would break SPEC.md's rule that a larger claim never receives less.
   - The ticket's own claims of 20, 100, 200 and 300, with a limit of 25, fail with `less_than_a_small_claim` at every supply from 20 to 379 by equal losses, to 139 in proportion, and to 79 by the other two rules. So it isn't only claims just over the limit that cause it.
   - Take 200 random funds, each with 200 claims from 1 to 10,000, a limit of 500 and half of the total to give. `divide_whole_with_limit` refused all 200 by equal losses, 198 in proportion, 198 by the contested garment and none by equal awards.
2. **More supply can turn a whole division with a limit into a refusal.** In proportion, claims of 1, 2, 5 and 5 with a limit of 1 get 1, 1, 1 and 1 from a supply of 4, but a supply of 5 is refused. A fund that has tried a division can't count on it once more money comes in.
3. **Small whole rounds can leave a large claim far behind its award.** In proportion, take one claim of 200 and a hundred claims of 2. One division of 100 gives the large claim 50. Ten whole rounds of 10 give it 24 in all, and a hundred rounds of 1 give it 10. Each round is rounded as it should be, but the others' spare units all come out of its share. It matters where a unit is large, such as a sack, and there are more claimants than units in a round.

Whole awards that fall by a unit as the supply grows, and equal claims that end up a unit apart, are as NOTES.md describes. The owner has already settled both.

### What was tried
Everything was called from a separate program that had added the package with `stet add`.
- **Answers.** Every division, round, wait, catch-up, comparison, stage and breakpoint, under all four rules, matched a new model in Python's exact fractions on 20,000 generated cases. So did the refusals, printed fractions and `to_float`. The cases had up to 14 claims, with many ties, zeros, half-paid claims and amounts up to the largest Int. Supplies were put at and beside breakpoints, limits at and beside claims, and some inputs were negative or overpaid.
- **Speed.** On a million claims in eight shapes, such as random, all equal, descending and all near the largest Int, a division took at most 0.8 s with or without a limit. A round took at most 0.4 s, and `compare`, `waits` and `catch_up` 1.6 s. Dividing a supply with 13,000 digits above and below the line among 100 claims took under a second, and the awards added up.
- **The README.** Its three examples print what they say, and a position outside the list panics.
