# shortfall
A Stet package that divides a supply among claims that add up to more than there is, as in a relief fund or a short harvest. It gives exact awards under four rules, compares the rules, and finds the supply levels at which each claimant's treatment changes.

Add it with `stet add DIR you/shortfall`, where DIR is this folder.

```stet
import you/shortfall { Schedule }

fn main() {
  claims = [100, 200, 300]
  Console.print("{shortfall.divide(claims, 200, :contested_garment)}")  // [50, 75, 75]
  Console.print("{shortfall.divide(claims, 200, :proportional)}")       // [100/3, 200/3, 100]
  Console.print("{shortfall.divide_whole(claims, 200, :proportional)}") // [33, 67, 100]

  smallest = shortfall.compare(claims, 200)[0]
  Console.print("{smallest.best_rules()}")                              // [equal_awards]
  Console.print("{smallest.gain(:proportional, :contested_garment)}")   // 50/3

  schedule = Schedule.new(claims, :contested_garment)
  Console.print("{schedule.breakpoints()}")  // [0, 150, 250, 300, 350, 450, 600]

  // [equal_award from 0, half_claim from 150, equal_loss from 450, paid_in_full from 600]
  Console.print("{schedule.stages(0)}")
}
```

demo/main.stet is a longer program, which prints these as tables.

## The rules
| Rule | Awards | 200 among 100, 200 and 300 |
|-|-|-|
| `:equal_awards` | Everyone gets the same, but no more than their claim. | 200/3 each |
| `:equal_losses` | Everyone loses the same, but no more than their claim. | 0, 50, 150 |
| `:proportional` | Everyone gets the same fraction of their claim. | 100/3, 200/3, 100 |
| `:contested_garment` | Awards are equal up to half of each claim, and losses are equal beyond that. | 50, 75, 75 |

## The calls
Claims and the supply are Ints in your smallest unit, such as cents, and the claims' total may be more than an Int holds. Results are in the order of the claims, and a claimant is a position in that list. A negative claim or supply fails with a `Refusal`, and a position outside the list panics, as an index does. Dividing among a million claimants takes about a second or less.

| Call | What it returns |
|-|-|
| `divide(claims, supply, rule)` | Each exact award, as a `Fraction`. |
| `divide_whole(claims, supply, rule)` | The awards in whole units, with the same total. The largest remainders are rounded up, so equal claims can end up a unit apart, and more supply can lower an award by a unit. |
| `compare(claims, supply)` | A `Comparison` for each claimant, with `award(rule)`, `gain(from, to)`, `best_rules()` and `worst_rules()`. |
| `Schedule.new(claims, rule)` | A schedule, which answers the calls below for any supply. |
| `schedule.breakpoints()` | 0, and each supply at which anyone's treatment changes. Between two of them, every award moves in a straight line. |
| `schedule.stages(claimant)` | Each `treatment` that the claimant gets, and the supply `from` which it applies. It's `:nothing`, `:equal_award`, `:half_claim`, `:equal_loss`, `:proportion` or `:paid_in_full`, and its `description` says that in words. |
| `schedule.awards_at(supply)`, `schedule.award_at(claimant, supply)` | All the exact awards, or one, at a supply that's a `Fraction`, such as a breakpoint. |
| `schedule.whole_awards_at(supply)` | What `divide_whole` does. |

Make a `Fraction` with `Fraction.from_int(n)` or `Fraction.of(numerator, denominator)`, which is none if the denominator is 0. A fraction prints as `200/3`, and has `==`, `compare`, `add`, `sub`, `is_whole`, `to_int`, `to_float`, `numerator` and `denominator`.

## What's proved
These hold for all claims and supplies, under every rule.

**Awards**
- The awards add up exactly to the supply or the total claimed, whichever is less. None is negative or exceeds its claim.
- A larger claim never receives less or loses less than a smaller one, and equal claims get equal exact awards.
- More supply never lowers anyone's exact award.
- The exact awards are those of the rule that was picked.
- A whole award is less than a unit from the exact one. Whole awards also add up, stay within their claims, and never have a larger claim receive or lose less.
- The awards that are rounded up have the largest remainders, with ties broken as NOTES.md says.

**Stages and breakpoints**
- A claimant's stages start at 0 and end in full payment, and each has a later start and a different treatment than the one before. At every supply between a stage's start and the next, the award shows that stage's treatment.
- At the very supply where a stage starts, the award is the whole claim if the stage is `paid_in_full`. It's half of the claim for `half_claim` and for the contested garment's `equal_loss`, and 0 for any other.
- The breakpoints start at 0 and rise. They hold the start of every claimant's every stage, and nothing else but 0.
- From one breakpoint to the next, both included, every exact award moves in a straight line. It does so after the last one too.

**Comparisons**
- A comparison holds each claim, and what `divide` awards it under each rule. A gain is the exact difference between two of those awards.
- The best rules are exactly those that award the most, and the worst those that award the least. Neither list is ever empty.

**Fractions**
- A fraction is always in lowest terms, and two are `==` exactly when their values are equal.
- `from_int`, `of`, `add`, `sub`, `compare`, `is_whole` and `to_int` are exact.

**Refusals and panics**
- A call is refused exactly when a claim or the supply is negative. The refusal names the first negative claim, if there is one.
- No call panics, unless it's given a position outside the list of claims, which is checked at run time.
- `divide`, `divide_whole`, `compare` and a schedule's calls always finish.

promises.stet defines most of these terms, and proved.stet has the laws that relate several calls. The proofs assume that memory doesn't run out, and rely on the claims of Stet's `big` and standard libraries, which are proved separately.

## What's only tested
- How a fraction, a stage, a treatment and a refusal print, and `to_float`.
- That the calls are fast enough for many claimants. test/large.stet runs them on 100,000.

A claim can be wrong too. So the tests compare awards, spare units, comparisons, stages and breakpoints with a model that hands out the supply drop by drop, for up to four small claims, and awards with the Talmud's own examples.
