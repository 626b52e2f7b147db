# Notes

## Open questions about the spec
- **What is an amount?** The spec doesn't say. Claims and the supply are whole numbers of the caller's smallest unit, such as cents or kilograms. Awards and supply levels are exact fractions of that unit.
- **What is a claimant's "treatment"?** It's taken to be the part of the rule that sets their award: they get nothing, the equal award, half of their claim, their claim less the equal loss, a proportion, or all of it. Another claimant's change of treatment can alter how fast their award grows, but doesn't count as a change of theirs.
- **What does a comparison between rules show?** For one supply, it gives each claimant's award under every rule, what they gain by a change of rule, and which rules are best and worst for them.
- **Should awards be payable?** The spec only asks for exact awards, but nobody can pay a third of a cent, and rounding each award by itself breaks rule 1. So `divide_whole` rounds them together. It keeps rules 1 and 2, and rule 3 between different claims. Equal claims can end up a unit apart, and more supply can lower a rounded award by a unit.
- **May more supply lower a payment?** It does, because the spare units go to the largest remainders. By the contested-garment rule, claims of 1, 3 and 9 are paid 0, 2 and 4 from a supply of 6, but 1, 1 and 5 from 7. So a fund that pays in installments could have to take a unit back. The alternative is to hand out the units one at a time, so that no payment ever falls, but then they wouldn't always go to the largest remainders.

## What must always hold
1. The awards add up exactly to the supply or the total claimed, whichever is less.
2. Nobody gets more than they claimed, or less than nothing.
3. A larger claim never receives less, or loses less, than a smaller one. So equal claims get equal exact awards.
4. More supply never lowers anyone's exact award.
5. The awards are those of the rule that I picked.
6. My treatment changes at the supply levels that I'm told, and nowhere else.

## Other rules
- A spare unit goes to the largest remainder. If remainders tie, it goes to the smaller claim where the rule is equalizing losses, and otherwise to the larger. The contested-garment rule counts as equalizing losses once the supply is more than half of the total claimed. If the claims tie too, it goes to the earlier.
- A claim of 0 counts as paid in full at every supply.
- A stage that would have no length is left out. So a largest claim has no `nothing` or `half_claim` stage.
- With no claims there are no awards, and the only breakpoint is 0.
- If a claim and the supply are both negative, the refusal names the claim.
