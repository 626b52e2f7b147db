# shortfall
A Stet package that divides a supply among claims that add up to more than there is, as in a relief fund or a short harvest. It gives exact awards under four rules, compares the rules, and finds the supply levels at which each claimant's treatment changes. It can also pay small claims in full first, and pay in rounds without ever taking money back.

Add it with `stet add DIR you/shortfall`, where DIR is this folder.

```stet
import you/shortfall { Schedule }

fn main() {
  claims = [100, 200, 300]
  Console.print("{shortfall.divide(claims, 200, :contested_garment)}")  // [50, 75, 75]
  Console.print("{shortfall.divide(claims, 200, :proportional)}")       // [100/3, 200/3, 100]
  Console.print("{shortfall.divide_whole(claims, 200, :proportional)}") // [33, 67, 100]

  smallest = shortfall.compare(claims, 200)[0]
  Console.print("{smallest.best_rules()}")                              // [equal_awards]
  Console.print("{smallest.gain(:proportional, :contested_garment)}")   // 50/3

  schedule = Schedule.new(claims, :contested_garment)
  Console.print("{schedule.breakpoints()}")  // [0, 150, 250, 300, 350, 450, 600]

  // [equal_award from 0, half_claim from 150, equal_loss from 450, paid_in_full from 600]
  Console.print("{schedule.stages(0)}")
}
```

demo/main.stet is a longer program, which prints these as tables.

## The rules
| Rule | Awards | 200 among 100, 200 and 300 |
|-|-|-|
| `:equal_awards` | Everyone gets the same, but no more than their claim. | 200/3 each |
| `:equal_losses` | Everyone loses the same, but no more than their claim. | 0, 50, 150 |
| `:proportional` | Everyone gets the same fraction of their claim. | 100/3, 200/3, 100 |
| `:contested_garment` | Awards are equal up to half of each claim, and losses are equal beyond that. | 50, 75, 75 |

## The calls
Claims and the supply are Ints in your smallest unit, such as cents, and the claims' total may be more than an Int holds. Results are in the order of the claims, and a claimant is a position in that list. A negative claim or supply fails with a `Refusal`, and a position outside the list panics, as an index does. Dividing among a million claimants takes about a second or less.

| Call | What it returns |
|-|-|
| `divide(claims, supply, rule)` | Each exact award, as a `Fraction`. |
| `divide_whole(claims, supply, rule)` | The awards in whole units, with the same total. The largest remainders are rounded up, so equal claims can end up a unit apart, and more supply can lower an award by a unit. |
| `compare(claims, supply)` | A `Comparison` for each claimant, with `award(rule)`, `gain(from, to)`, `best_rules()` and `worst_rules()`. |
| `Schedule.new(claims, rule)` | A schedule, which answers the calls below for any supply. |
| `schedule.breakpoints()` | 0, and each supply at which anyone's treatment changes. Between two of them, every award moves in a straight line. |
| `schedule.stages(claimant)` | Each `treatment` that the claimant gets, and the supply `from` which it applies. It's `:nothing`, `:equal_award`, `:half_claim`, `:equal_loss`, `:proportion` or `:paid_in_full`, and its `description` says that in words. |
| `schedule.awards_at(supply)`, `schedule.award_at(claimant, supply)` | All the exact awards, or one, at a supply that's a `Fraction`, such as a breakpoint. |
| `schedule.whole_awards_at(supply)` | What `divide_whole` does. |

Make a `Fraction` with `Fraction.from_int(n)` or `Fraction.of(numerator, denominator)`, which is none if the denominator is 0. A fraction prints as `200/3`, and has `==`, `compare`, `add`, `sub`, `is_whole`, `to_int`, `to_float`, `numerator` and `denominator`.

## Paying small claims in full
A claim is small if it's no more than a limit that you give. Small claims are paid in full, and the others share what's left by the rule, except that none of them gets less than the largest small claim. Comparisons, schedules and rounds don't take a limit.

```stet
import you/shortfall

fn main() {
  // Without a limit, equal losses would give the claim of 20 nothing.
  claims = [20, 100, 200, 300]
  exact = shortfall.divide_with_limit(claims, 421, 25, :equal_losses)
  Console.print("{exact}")  // [20, 101/3, 401/3, 701/3]

  units = shortfall.divide_whole_with_limit(claims, 421, 25, :equal_losses)
  Console.print("{units}")  // [20, 34, 134, 233]

  // Here equal losses would give the claim of 100 nothing, so it's brought up to 20.
  less = shortfall.divide_with_limit(claims, 300, 25, :equal_losses)
  Console.print("{less}")  // [20, 20, 80, 180]
}
```

Each claim that isn't small gets the greater of the largest small claim and its exact award at one supply, divided by the rule among those claims alone. That supply is the lowest at which the awards add up.

| Call | What it returns |
|-|-|
| `divide_with_limit(claims, supply, limit, rule)` | Each exact award, as a `Fraction`. |
| `divide_whole_with_limit(claims, supply, limit, rule)` | The awards in whole units, with the same total. They're rounded as `divide_whole` would round a division of that supply. |

These take about as long as `divide` and `divide_whole`, and fail with the first `Refusal` that applies: `:negative_claim(position)`, `:negative_supply`, `:negative_limit`, `:small_claims_not_covered` and `:less_than_a_small_claim(position)`.

The last is there because **a larger claim never receives less than a smaller one, even with a limit.** It comes only when the supply can't pay the small claims and bring every other claim up to the largest of them, which takes 80 above. It names the first claim that would get less than a small one if the others shared what's left by the rule alone, exactly or in whole units as the call does.

## Paying in rounds
When money and late claims come in over time, dividing everything afresh can call for money back. A round never does. Give it the claims as they now stand, the whole units that each has been paid so far, and the new money.

```stet
import you/shortfall

fn main() {
  var claims: List<Int> = [100, 200]
  var paid = shortfall.pay_round_whole(claims, [0, 0], 150, :proportional)
  Console.print("{paid}")  // [50, 100]

  // A late claim is one that has been paid 0.
  claims.push(300)
  paid.push(0)
  Console.print("{shortfall.catch_up(claims, paid, :proportional)}")  // 150
  if shortfall.waits(claims, paid, :proportional)[0] is some(wait) {
    Console.print("The first claimant gets none of the next {wait}.")  // 150
  }

  Console.print("{shortfall.pay_round(claims, paid, 250, :proportional)}")  // [50/3, 100/3, 200]
  payments = shortfall.pay_round_whole(claims, paid, 250, :proportional)
  Console.print("{payments}")  // [17, 33, 200]

  for claimant, payment in payments { paid[claimant] += payment }
  Console.print("{paid}")  // [67, 133, 200], which is where the next round starts
}
```

Those who are behind catch up first. After an exact round, each claimant's total is the greater of what they had been paid and their exact award at one supply, the round's *level*. That's the lowest supply at which the payments add up to the new money, or to all that's still owed if that's less. Earlier payments needn't have followed this rule, or any.

A whole round goes by what each claimant is *due*. That's their exact award in one division of all the money, old and new, rounded down, less what they've been paid, or nothing if they have that already.
- If the new money covers all that's due, that's paid. Spare units go as in that one division, passing over anyone who already has their exact award.
- If it doesn't, everyone is topped up at one level, but no further than what they're due. Those payments are rounded as `divide_whole` rounds, with the lowest such level as the supply.

So whole payments needn't be the exact round's, rounded. And since spare units are never taken back, **a total can still fall more than a unit behind its one-off award.** By the contested garment, whole rounds of 10 and 2 among claims of 1, 1, 1, 3, 3 and 7 give the last one 5, where one division of 12 awards it 37/6.

| Call | What it returns |
|-|-|
| `pay_round(claims, paid, new_money, rule)` | Each exact payment, as a `Fraction`. |
| `pay_round_whole(claims, paid, new_money, rule)` | The payments in whole units, with the same total. What's due comes first. |
| `waits(claims, paid, rule)` | For each claimant, the most new money at which their exact payment is still 0, as a `Fraction`. It's none for someone who is paid in full. |
| `catch_up(claims, paid, rule)` | The least new money, as a `Fraction`, at which one division of all the money, old and new, awards everyone at least what they've been paid. It's never negative. |

These fail with the first `Refusal` that applies: `:negative_claim(position)`, `:wrong_number_paid`, `:negative_paid(position)` or `:overpaid(position)` for the first amount paid that's below 0 or above its claim, and `:negative_new_money`. The amounts paid may add up to more than an Int holds. For a million claimants, a round or `catch_up` takes about a second or less, and `waits` one or two.

`catch_up` overlooks one kind of spare unit. By the contested garment, someone who has been paid half of an odd claim, rounded up, needs an award of only half that claim. **Other spare units can still add to it,** since the amounts paid don't show which units were spare. In proportion, `divide_whole` pays claims of 100, 200 and 300 with 33, 67 and 100, and catching up then takes 1. It takes far more if a tiny claim was rounded up: claims of 1 and 1,000 that are paid 1 and 599 take all 401 that's owed.

## What's proved
These hold under every rule, for all claims, supplies, limits, amounts paid and new money that a call accepts. The last group says which it refuses.

**Awards without a limit**
- The awards add up exactly to the supply or the total claimed, whichever is less. None is negative or exceeds its claim.
- A larger claim never receives less or loses less than a smaller one, and equal claims get equal exact awards.
- More supply never lowers anyone's exact award.
- The exact awards are those of the rule that was picked.
- A whole award is less than a unit from the exact one. Whole awards also add up, stay within their claims, and never have a larger claim receive or lose less.
- The awards that are rounded up have the largest remainders, with ties broken as NOTES.md says.

**Stages and breakpoints**
- A claimant's stages start at 0 and end in full payment. Each starts later than the one before, and has a different treatment.
- At every supply between a stage's start and the next, the claimant's award is what that stage's treatment says.
- At the very supply where a stage starts, the award is the whole claim if the stage is `paid_in_full`. It's half of the claim for `half_claim` and for the contested garment's `equal_loss`, and 0 for any other.
- The breakpoints start at 0 and rise. After 0, they're exactly the supplies at which someone's stage starts.
- From one breakpoint to the next, both included, every exact award moves in a straight line. It does so after the last one too.

**Comparisons**
- A comparison holds each claim, and what `divide` awards it under each rule. A gain is the exact difference between two of those awards.
- The best rules are exactly those that award the most, and the worst those that award the least. Neither list is ever empty.

**Awards with a small-claims limit**
- Every small claim is paid in full, exactly and in whole units.
- Each other claim gets the greater of the largest small claim and its exact award among the others alone, at any supply at which those add up to what's left.
- A whole award is less than a unit from the exact one, and those that are rounded up have the largest remainders. Ties are broken as in a division. The contested garment counts as equalizing losses if the supply is more than it takes to pay the small claims, and give each of the others the greater of the largest small claim and half of its own.
- If no claim is small, or the limit is 0, the awards are those of `divide` and `divide_whole`. A limit like that causes no refusal, unless it's negative.
- The exact and whole awards add up to the supply or the total claimed, whichever is less, and stay within their claims. More supply never lowers an exact award.
- A larger claim never receives less or loses less than a smaller one, exactly or in whole units.
- If one supply is accepted, so is every larger one, exactly and in whole units.

**Rounds**
- A round, exact or whole, never takes money back or brings anyone past their claim. It pays out exactly the new money or all that's still owed, whichever is less.
- The exact payments top everyone up to their award at the level, or at any other supply whose top-ups come to what the round pays out. Whoever already has that award gets nothing.
- More new money never lowers an exact payment, which is above 0 exactly when the new money is more than the claimant's wait.
- A wait is exact, even where it's a fraction. It's none exactly when the claimant is paid in full.
- `catch_up` is exact, and never negative. It's the least new money at which dividing all the money, old and new, would award everyone at least what they've been paid, or just half of an odd claim as above.
- After one whole division by the contested garment, `catch_up` is no more than the number of claimants.
- A whole round never pays anyone more than they're due while paying someone else less than they're due.
- If the new money covers what's due, everyone gets that, and at most one unit more. The spare units go by the remainders and ties of the one division, and never to someone who has their exact award already.
- If it doesn't, each payment is less than a unit from its top-up, stopped at what's due, at any level where those add up to the new money. The largest remainders are rounded up, and ties are broken as in a division. The contested garment counts as equalizing losses if the new money is more than the stopped top-ups to half of each claim.
- After any number of whole rounds from nothing, with the same claims, a larger claim has never received less in total, or lost less, than a smaller one.
- If nothing has been paid, the exact and whole payments are those of `divide` and `divide_whole`.

**Fractions**
- A fraction is always in lowest terms, and two are `==` exactly when their values are equal.
- `from_int`, `of`, `add`, `sub`, `compare`, `is_whole` and `to_int` are exact.

**Refusals and panics**
- A division without a limit, a comparison or a schedule's call is refused exactly when a claim or the supply is negative. The refusal names the first negative claim, if there is one, and otherwise the supply.
- The two divisions with a limit and the four calls about rounds are refused exactly when one of their refusals applies, and give the first.
- No call panics, unless it's given a position outside the list of claims, which is checked at run time. Only `stet release` proves this one, and `stet prove` doesn't.
- `divide`, `divide_whole`, `compare`, the divisions with a limit, a schedule's calls and those about rounds always finish.

promises.stet, limit_promises.stet and round_promises.stet define most of these terms, and proved.stet has the laws that relate several calls. The proofs assume that memory doesn't run out, and rely on the claims of Stet's `big` and standard libraries, which are proved separately.

## What's only tested
- How a fraction, a stage, a treatment and a refusal print, and `to_float`.
- That the calls are fast enough for many claimants. test/large.stet runs them on 100,000, and test/large_small_claims.stet and test/large_rounds.stet run those about limits and rounds on a million.

A claim can be wrong too. So the tests compare awards, spare units, comparisons, stages and breakpoints with a model that hands out the supply drop by drop, for up to four claims of a few units each, and awards with the Talmud's own examples. They compare divisions with a limit with a model that takes the small claims out of the list and puts them back. For those, and for rounds, waits and catching up, the model follows its own awards to find the lowest level.
