# Reviews

## 2027-01-07, after "Pay small claims in full"
**No bug was found.**

### For the owner to decide
The program does each of these as NOTES.md says, but each could hurt a user.

1. **A small-claims limit gets many ordinary funds refused.** This is the open question in NOTES.md. The ticket lists no such refusal, but its answer would break SPEC.md's rule that a larger claim never receives less.
   - The ticket's own claims of 20, 100, 200 and 300, with a limit of 25, fail with `less_than_a_small_claim` at every supply from 20 to 379 by equal losses, to 139 in proportion, and to 79 by the other two rules. So it isn't only claims just over the limit that cause it.
   - Take 200 random funds, each with 200 claims from 1 to 10,000, a limit of 500 and half of the total to give. `divide_whole_with_limit` refused all 200 by equal losses, 198 in proportion, 198 by the contested garment and none by equal awards.
2. **More supply can turn a whole division with a limit into a refusal.** In proportion, claims of 1, 2, 5 and 5 with a limit of 1 get 1, 1, 1 and 1 from a supply of 4, but a supply of 5 is refused. A fund that has tried a division can't count on it once more money comes in.
3. **Small whole rounds can leave a large claim far behind its award.** In proportion, take one claim of 200 and a hundred claims of 2. One division of 100 gives the large claim 50. Ten whole rounds of 10 give it 24 in all, and a hundred rounds of 1 give it 10. Each round is rounded as it should be, but the others' spare units all come out of its share. It matters where a unit is large, such as a sack, and there are more claimants than units in a round.

Whole awards that fall by a unit as the supply grows, and equal claims that end up a unit apart, are as NOTES.md describes. The owner has already settled both.

### What was tried
Everything was called from a separate program that had added the package with `stet add`.
- **Answers.** Every division, round, wait, catch-up, comparison, stage and breakpoint, under all four rules, matched a new model in Python's exact fractions on 20,000 generated cases. So did the refusals, printed fractions and `to_float`. The cases had up to 14 claims, with many ties, zeros, half-paid claims and amounts up to the largest Int. Supplies were put at and beside breakpoints, limits at and beside claims, and some inputs were negative or overpaid.
- **Speed.** On a million claims in eight shapes, such as random, all equal, descending and all near the largest Int, a division took at most 0.8 s with or without a limit. A round took at most 0.4 s, and `compare`, `waits` and `catch_up` 1.6 s. Dividing a supply with 13,000 digits above and below the line among 100 claims took under a second, and the awards added up.
- **The README.** Its three examples print what they say, and a position outside the list panics.

## 2027-01-07, a second review of the same code
**No bug was found.**

### For the owner to decide
Both of these follow the rules for rounds in NOTES.md. They come from rounding up a claim that the contested garment is holding at half.

4. **Item 3 is worse by the contested garment.** Take one claim of 200 and a hundred claims of 1. One division of 100 gives the large claim 50. Two whole rounds of 50 give it 26 in all, ten rounds of 10 give it 6, and a hundred rounds of 1 give it 1, while 99 of the others are paid in full. By equal awards and equal losses, whole rounds gave just what one division does, in 3,000 random funds each.
5. **One spare unit can make `catch_up` ask for nearly all that's owed.** By the contested garment, `divide_whole` pays claims of 10,001, 1,000,000 and 1,000,000 with 5,001, 47,500 and 47,500 from a supply of 100,001. `catch_up` then says 1,895,000, of the 1,910,000 that's owed, only because the first claim is half a unit ahead. So a fund that has paid just what the package said can look far out of line, even if its unit is a cent.

### What was tried
This review looked where the first didn't. Each call came from a separate program, and the first three groups matched a new Python model in native, JavaScript and Wasm builds.
- **Funds over time.** 300 funds each paid 12 whole rounds, with late claims, raised and lowered claims and changes of rule in between. The exact and whole payments, waits and catch-up were compared at every round.
- **Longer lists.** 1,200 exact and whole divisions with a limit, of 15 to 2,100 claims with many ties.
- **Fractions at their edges.** 11,708 values were printed and converted. They included the smallest and largest Ints above and below the line, powers of ten up to 330 digits, values beside a tie between two floats, and those at which a float overflows or runs down to 0. Awards were also taken at 1,500 supplies a tiny fraction from a breakpoint.
- **Speed.** Breakpoints, everyone's stages, waits, whole divisions and printing grew about in step from 100,000 to 4 million claims, and none took 2 s. 100,000 rounds among 20 claims took under 0.3 s. Adding up 30,000 waits with unlike denominators took 0.9 s.
- **As a dependency.** A caller can't alter a fraction or a schedule's claims, and 64 tasks sharing a schedule got the same answers as one. `stet prove deps` passed, and so did the release of a program that says `must not panic`. A caller can't print a whole `Comparison`, use `<` on fractions or encode them as JSON, but the README doesn't promise those.
