# shortfall
A Stet package that divides a supply among claims that add up to more than there is, as in a relief fund or a short harvest. It gives exact awards under four rules, compares the rules, and finds the supply levels at which each claimant's treatment changes.

Add it with `stet add DIR you/shortfall`, where DIR is this folder.

```stet
import you/shortfall { Schedule }

fn main() {
  claims = [100, 200, 300]
  Console.print("{shortfall.divide(claims, 200, :contested_garment)}")  // [50, 75, 75]
  Console.print("{shortfall.divide(claims, 200, :proportional)}")       // [100/3, 200/3, 100]
  Console.print("{shortfall.divide_whole(claims, 200, :proportional)}") // [33, 67, 100]

  smallest = shortfall.compare(claims, 200)[0]
  Console.print("{smallest.best_rules()}")                              // [equal_awards]
  Console.print("{smallest.gain(:proportional, :contested_garment)}")   // 50/3

  schedule = Schedule.new(claims, :contested_garment)
  Console.print("{schedule.breakpoints()}")  // [0, 150, 250, 300, 350, 450, 600]

  // [equal_award from 0, half_claim from 150, equal_loss from 450, paid_in_full from 600]
  Console.print("{schedule.stages(0)}")
}
```

demo/main.stet is a longer program, which prints these as tables.

## The rules
| Rule | Awards | 200 among 100, 200 and 300 |
|-|-|-|
| `:equal_awards` | Everyone gets the same, but no more than their claim. | 200/3 each |
| `:equal_losses` | Everyone loses the same, but no more than their claim. | 0, 50, 150 |
| `:proportional` | Everyone gets the same fraction of their claim. | 100/3, 200/3, 100 |
| `:contested_garment` | Awards are equal up to half of each claim, and losses are equal beyond that. | 50, 75, 75 |

## The calls
Claims and the supply are Ints in your smallest unit, such as cents, and the claims' total may be more than an Int holds. Results are in the order of the claims, and a claimant is a position in that list. A negative claim or supply fails with a `Refusal`, and a position outside the list panics, as an index does. Dividing among a million claimants takes about a second or less.

| Call | What it returns |
|-|-|
| `divide(claims, supply, rule)` | Each exact award, as a `Fraction`. |
| `divide_whole(claims, supply, rule)` | The awards in whole units, with the same total. The largest remainders are rounded up, so equal claims can end up a unit apart, and more supply can lower an award by a unit. |
| `compare(claims, supply)` | A `Comparison` for each claimant, with `award(rule)`, `gain(from, to)`, `best_rules()` and `worst_rules()`. |
| `Schedule.new(claims, rule)` | A schedule, which answers the calls below for any supply. |
| `schedule.breakpoints()` | 0, and each supply at which anyone's treatment changes. Between two of them, every award moves in a straight line. |
| `schedule.stages(claimant)` | Each `treatment` that the claimant gets, and the supply `from` which it applies. It's `:nothing`, `:equal_award`, `:half_claim`, `:equal_loss`, `:proportion` or `:paid_in_full`. |
| `schedule.awards_at(supply)`, `schedule.award_at(claimant, supply)` | All the exact awards, or one, at a supply that's a `Fraction`, such as a breakpoint. |
| `schedule.whole_awards_at(supply)` | What `divide_whole` does. |

Make a `Fraction` with `Fraction.from_int(n)` or `Fraction.of(numerator, denominator)`. It prints as `200/3`, and has `==`, `compare`, `add`, `sub`, `is_whole`, `to_int`, `to_float`, `numerator` and `denominator`.

## What's proved
For all claims and supplies, under every rule:
- A division is refused only if a claim or the supply is negative.
- The awards add up exactly to the supply or the total claimed, whichever is less. None is negative or exceeds its claim.
- A larger claim never receives less or loses less than a smaller one, and equal claims get equal exact awards.
- More supply never lowers anyone's exact award.
- The exact awards are those of the rule that was picked.
- A whole award is less than a unit from the exact one. Whole awards also add up, stay within their claims, and never have a larger claim receive or lose less.
- A claimant's stages start at 0 and end in full payment, and each has a later start and a different treatment than the one before. At every supply between a stage's start and the next, the award shows that stage's treatment.

promises.stet defines these terms, and proved.stet has the laws that compare two calls. The proofs cover calls that return. Reducing a fraction uses a greatest common divisor from a library, which is checked on every call to divide exactly. That this check, and a few others on the size of a number, never panic is only tested.

## What's only tested
- The list of breakpoints, and that awards move in straight lines between them.
- The comparisons between rules.
- Which awards get rounded up.
- That a fraction is in lowest terms, which `==` relies on, and how it prints and converts.

The tests also compare awards and stages with a model that hands out the supply drop by drop, and with the Talmud's own examples. test/large.stet runs each call on 100,000 claimants.
