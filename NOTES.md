# Notes

## What must always hold
1. A division pays out exactly the supply or the total claimed, whichever is less. A round pays out exactly the new money or all that's still owed, whichever is less.
2. Nobody gets more than they claimed, or less than nothing, so a round never takes money back.
3. A larger claim never receives less, or loses less, than a smaller one. That holds exactly and in whole units, with or without a limit, and for the totals after any number of whole rounds from nothing with the same claims and rule. Equal claims get equal exact awards.
4. More money never lowers anyone's exact award or exact payment, and never turns a division that was accepted into a refusal.
5. The awards are those of the rule that was picked. A limit changes that only by paying each small claim in full, never in part, and giving no other claim less than the largest of them. So if no claim is small, or the limit is 0, it changes no exact or whole award.
6. A claimant's treatment changes at the supply levels that they're told, and nowhere else.
7. An exact payment is above 0 exactly when the new money is more than the claimant's wait.
8. A whole round never pays anyone more than they're due while paying someone else less than they're due.
9. After one whole division by the contested garment, catching up takes no more than a unit for each claimant.

## Other rules
SPEC.md and README.md give the rest.

### Spare units
- If remainders tie, a spare unit goes to the smaller claim where the rule is equalizing losses, and otherwise to the larger. If the claims tie too, it goes to the earlier.
- The contested garment counts as equalizing losses once the supply is more than half of the total claimed.
- With a limit, spare units go as they do in a division of the other claims' level among those claims alone. So the contested garment's half is half of the other claims' total.
- In a whole round that covers what's due, spare units go by the remainders and ties of the one division of all the money, passing over anyone who already has their exact award or more.
- In one that doesn't, they go as in a division, with the lowest level at which the stopped payments add up to the new money as the supply.

### Stages
- Another claimant's change of treatment can alter how fast an award grows, but doesn't count as a change of this claimant's treatment.
- A claim of 0 counts as paid in full at every supply, so it has no wait either.
- At the very supply where a stage starts, the award is the whole claim for `paid_in_full`, half of the claim for `half_claim` and for the contested garment's `equal_loss`, and otherwise 0.
- A stage that would have no length is left out. So a largest claim has no `nothing` or `half_claim` stage.
- With no claims there are no awards, and the only breakpoint is 0.

### Refusals
- A call gives the first of its refusals that applies, and names the first position that's at fault. Empty lists are valid.
- For a division, the order is: a negative claim; a negative supply; a negative limit; a supply that doesn't cover the small claims; a supply that can't also bring every other claim up to the largest of them.
- That last refusal names the first claim that would get less than a small one if the others shared what's left by the rule alone. An exact division goes by their exact shares and a whole one by their whole shares, so the two can name different claims.
- For a round, a wait or catching up, the order is: a negative claim; a different number of amounts paid than of claims; an amount paid that's negative or more than its claim; negative new money.
