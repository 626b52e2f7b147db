# Notes

## What must always hold
1. The awards add up exactly to the supply or the total claimed, whichever is less.
2. Nobody gets more than they claimed, or less than nothing.
3. A larger claim never receives less, or loses less, than a smaller one. So equal claims get equal exact awards.
4. More supply never lowers anyone's exact award.
5. The awards are those of the rule that I picked. With a small-claims limit, that goes for the claims that aren't small, except that none gets less than the largest small claim.
6. My treatment changes at the supply levels that I'm told, and nowhere else.
7. A round, exact or whole, never takes money back or brings anyone past their claim. It pays out exactly the new money or all that's still owed, whichever is less.
8. More new money never lowers my exact payment, which is above 0 exactly when the new money is more than my wait.
9. After any number of whole-unit rounds from nothing, with the same claims and rule, a larger claim has never received less in total, or lost less, than a smaller one.
10. With a small-claims limit, a small claim is never paid only in part, whichever rule I pick.
11. If no claim is small, or the limit is 0, the exact and whole awards are those of a division without a limit.
12. With a limit, a larger claim never receives less than a smaller one, and if one supply is accepted, so is every larger one. Both hold exactly and in whole units.
13. A whole round never pays anyone more than they're due while paying someone else less than they're due.
14. After one whole division by the contested garment, catching up takes no more than a unit for each claimant.

## Other rules
- Claims and the supply are whole numbers of the caller's smallest unit, such as cents or kilograms. Awards and supply levels are exact fractions of that unit.
- A claimant's treatment is the part of the rule that sets their award: they get nothing, the equal award, half of their claim, their claim less the equal loss, a proportion, or all of it. Another claimant's change of treatment can alter how fast their award grows, but doesn't count as a change of theirs.
- For one supply, a comparison gives each claimant's award under every rule, what they gain by a change of rule, and which rules are best and worst for them.
- Whole awards are rounded together, so they keep rules 1 and 2, and rule 3 between different claims. Equal claims can end up a unit apart.
- A one-off division in whole units may fall as the supply grows. By the contested-garment rule, claims of 1, 3 and 9 are paid 0, 2 and 4 from a supply of 6, but 1, 1 and 5 from 7.
- A spare unit goes to the largest remainder. If remainders tie, it goes to the smaller claim where the rule is equalizing losses, and otherwise to the larger. The contested-garment rule counts as equalizing losses once the supply is more than half of the total claimed. If the claims tie too, it goes to the earlier.
- A claim of 0 counts as paid in full at every supply.
- A stage that would have no length is left out. So a largest claim has no `nothing` or `half_claim` stage.
- With no claims there are no awards, and the only breakpoint is 0.
- If a claim and the supply are both negative, the refusal names the claim.

### Small claims
- A claim is small if it's no more than the limit, which is in whole units. Small claims are paid in full.
- Each other claim gets the greater of the largest small claim and its exact award at one supply, divided by the rule among those other claims alone. That supply is the lowest at which the awards add up as rule 1 says.
- Whole awards round those, and spare units go as they do in a division of that supply. So the contested garment's half is half of the other claims' total.
- The refusal is the first of these that applies: a negative claim; a negative supply; a negative limit; a supply that doesn't cover the small claims; a supply that can't also bring every other claim up to the largest of them. An empty list is valid.
- That last refusal names the first claim that would get less than a small one if the others shared what's left by the rule alone. An exact division goes by their exact shares and a whole one by their whole shares, so the two can name different claims.

### Rounds
- A round starts from the claims as they now stand, the whole units that each claimant has been paid, and the new money in whole units. Earlier payments needn't have followed any rule, and a late claim is one that has been paid 0.
- After an exact round, each claimant's exact total is the greater of what they had been paid and their exact award at one supply, the round's level. That's the lowest supply at which the payments add up as rule 7 says.
- In a whole round, a claimant is due their exact award in one division of all the money, old and new, rounded down, less what they've been paid. If that's negative, they're due nothing.
- If the new money covers all that's due, it's paid. Spare units then go as in that one division, with its remainders and ties, passing over anyone who already has their exact award or more.
- If it doesn't, everyone is topped up at one level, but each payment stops at what's due. The level is the lowest at which those payments add up to the new money. They're rounded as in a division, with that level as the supply.
- If nothing has been paid, a round's exact and whole payments are a division's exact and whole awards.
- A wait is the most new money, as an exact amount, at which a claimant's exact payment is still 0. Someone who is paid in full has none, and that includes a claim of 0.
- Catching up takes the least new money, as an exact amount of 0 or more, at which one division of all the money, old and new, awards everyone at least what they've been paid. By the contested garment, someone who has been paid half of an odd claim, rounded up, needs an award of only half that claim. That includes a claim of 1 that's paid in full.
- The refusal is the first of these that applies: a negative claim; a different number of amounts paid than of claims; the first position whose amount paid is negative or more than its claim; negative new money. Two empty lists are valid.
