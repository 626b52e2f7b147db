# shortfall
This Stet package divides a supply among claims that add up to more than there is, as in a relief fund or a short harvest. It gives exact awards under four rules, compares the rules, and shows how each award changes as the supply grows. It can also pay small claims in full first, or pay in rounds.

## Making a division
Add the package with `stet add DIR you/shortfall`, where DIR is this folder. Then give it the claims, the supply and a rule.

```stet
import you/shortfall { Schedule }

fn main() {
  claims = [100, 200, 300]
  Console.print("{shortfall.divide(claims, 200, :contested_garment)}")  // [50, 75, 75]
  Console.print("{shortfall.divide(claims, 200, :proportional)}")       // [100/3, 200/3, 100]
  Console.print("{shortfall.divide_whole(claims, 200, :proportional)}") // [33, 67, 100]

  smallest = shortfall.compare(claims, 200)[0]
  Console.print("{smallest.best_rules()}")                              // [equal_awards]
  Console.print("{smallest.gain(:proportional, :contested_garment)}")   // 50/3

  schedule = Schedule.new(claims, :contested_garment)
  Console.print("{schedule.breakpoints()}")  // [0, 150, 250, 300, 350, 450, 600]

  // [equal_award from 0, half_claim from 150, equal_loss from 450, paid_in_full from 600]
  Console.print("{schedule.stages(0)}")
}
```

| Rule | What it awards | 200 among 100, 200 and 300 |
|-|-|-|
| `:equal_awards` | Everyone gets the same, but no more than their claim. | 200/3 each |
| `:equal_losses` | Everyone loses the same, but no more than their claim. | 0, 50, 150 |
| `:proportional` | Everyone gets the same fraction of their claim. | 100/3, 200/3, 100 |
| `:contested_garment` | Awards are equal up to half of each claim, and losses are equal beyond that. | 50, 75, 75 |

Claims and the supply are Ints in your smallest unit, such as cents, and the claims may add up to more than an Int holds. Results come in the order of the claims, and a claimant is a position in that list. A negative claim or supply fails with a `Refusal`.

`divide` returns exact awards, each as a `Fraction`. You can make one with `Fraction.from_int(n)` or `Fraction.of(numerator, denominator)`, and `stet doc` lists its methods.

`divide_whole` is for units that can't be split. It rounds the awards down and gives the spare units to the largest remainders, so equal claims can end up a unit apart. **A whole award can fall as the supply grows.** By the contested garment, claims of 1, 3 and 9 get 0, 2 and 4 from a supply of 6, but 1, 1 and 5 from 7.

`compare` returns a `Comparison` for each claimant, which has `award(rule)`, `gain(from, to)`, `best_rules()` and `worst_rules()`.

A `Schedule` follows one rule over every supply. Its `stages(claimant)` tell you from which supply each *treatment* applies. That's the part of the rule that sets the award: `:nothing`, `:equal_award`, `:half_claim`, `:equal_loss`, `:proportion` or `:paid_in_full`. Its `breakpoints()` are 0 and the supplies at which anyone's stage starts. It also has `awards_at(supply)` and `award_at(claimant, supply)`, whose supply is a `Fraction`, and `whole_awards_at(supply)`.

demo/main.stet prints comparisons and schedules as tables. NOTES.md has the finer points, such as how ties are broken and which refusal comes first.

## What's proved
These hold under every rule, for all claims and supplies.
- The awards, exact or whole, add up to the supply or the total claimed, whichever is less. None is negative or exceeds its claim.
- A larger claim never receives less or loses less than a smaller one, and equal claims get equal exact awards.
- The exact awards follow the rule that you picked, and more supply never lowers one.
- A whole award is less than a unit from the exact one, and the spare units go to the right claims.
- A comparison holds what `divide` awards, and its gains and its best and worst rules are exact.
- A claimant's stages start at 0, change the treatment each time and end in full payment. Inside a stage the award is what its treatment says, and at its start the award is as NOTES.md says.
- The breakpoints rise from 0 and are exactly the stages' starts, and every exact award moves in a straight line from one to the next.
- Fractions are always in lowest terms, and their sums, differences and comparisons are exact.
- Every call on claims, including those below, finishes. It's refused exactly when one of its refusals applies, and gives the first that does.
- No call panics, unless it's given a position outside the list of claims. `stet release` proves this one, and `stet prove` doesn't.

The proofs assume that memory doesn't run out, and rely on the claims of Stet's own libraries. Some claims about whole units also suppose that the matching exact division returns. proved.stet says where to find the claim behind each rule.

## What's only tested
Printing, `Fraction.to_float` and speed are only tested. For a million claimants, a division or a round takes about a second or less, and the waits take one or two. The scripts in test/ run the calls on 100,000 claimants or more.

A claim can be wrong too. So the tests also compare the answers with slow, plain models on small cases, and with the Talmud's own examples.

## Paying small claims in full
`divide_with_limit` and `divide_whole_with_limit` also take a limit, in whole units. A claim is small if it's no more than the limit, and small claims are paid in full. Each other claim gets the greater of the largest small claim and its award at one supply, the *level*, divided by the rule among those other claims alone. The level is the lowest supply at which the awards add up.

```stet
import you/shortfall

fn main() {
  // Without a limit, equal losses would give the claim of 20 nothing.
  claims = [20, 100, 200, 300]
  units = shortfall.divide_whole_with_limit(claims, 421, 25, :equal_losses)
  Console.print("{units}")  // [20, 34, 134, 233]

  // Here it would give the claim of 100 nothing, so that one is brought up to 20.
  exact = shortfall.divide_with_limit(claims, 300, 25, :equal_losses)
  Console.print("{exact}")  // [20, 20, 80, 180]
}
```

A negative limit is refused. So is a supply that can't pay the small claims and bring every other claim up to the largest of them, which takes 80 above.

It's proved that the awards follow this description, and that the promises above about totals, bounds, order, more supply and rounding still hold. It's also proved that a limit changes nothing if it's 0 or no claim is small, and that if one supply is accepted, so is every larger one.

## Paying in rounds
When money and late claims come in over time, dividing everything afresh can call for money back. A round avoids that. Give it the claims as they now stand, the whole units that each has been paid, and the new money. Earlier payments needn't have followed any rule, but one that's negative or more than its claim is refused, and so is negative new money.

```stet
import you/shortfall

fn main() {
  // The first two were paid from 150 in proportion. A late claim is one that has been paid 0.
  (claims, paid) = ([100, 200, 300], [50, 100, 0])
  Console.print("{shortfall.pay_round(claims, paid, 250, :proportional)}")  // [50/3, 100/3, 200]
  Console.print("{shortfall.pay_round_whole(claims, paid, 250, :proportional)}")  // [17, 33, 200]

  Console.print("{shortfall.catch_up(claims, paid, :proportional)}")  // 150
  if shortfall.waits(claims, paid, :proportional)[0] is some(wait) {
    Console.print("{wait}")  // 150
  }
}
```

`pay_round` pays exact amounts, and those who are behind catch up first. It tops everyone up to their award at one level, which is the lowest supply at which the payments add up. Whoever has that award already gets nothing.

`pay_round_whole` goes by what each claimant is *due*. That's whatever they lack of their award, rounded down, in one division of all the money, old and new. If the new money covers all that's due, that's paid before any spare unit. If it doesn't, everyone is topped up at one level, but each payment stops at what's due.

Spare units are never taken back, so **a total can fall more than a unit behind its award in one division.** By the contested garment, whole rounds of 10 and 2 among claims of 1, 1, 1, 3, 3 and 7 give the last one 5, where one division of 12 awards it 37/6.

`waits` returns, for each claimant, the most new money at which their exact payment is still 0. It's none for someone who is paid in full.

`catch_up` returns the least new money, 0 or more, at which one division of all the money awards everyone at least what they've been paid. By the contested garment, someone who has been paid half of an odd claim, rounded up, needs an award of only that half, even if the claim is 1. **Other spare units can add to catching up,** since the amounts paid don't show which units were spare. In proportion, `divide_whole` pays claims of 1 and 1,000 with 1 and 599 from 600, and catching up then takes all 401 that's owed.

It's proved that these four calls follow their descriptions, and that these hold too.
- A round never takes money back or brings anyone past their claim. It pays out the new money or all that's still owed, whichever is less.
- More new money never lowers an exact payment.
- If nothing has been paid, a round gives just what a division does.
- After any number of whole rounds from nothing, with the same claims and rule, a larger claim has never received less in total, or lost less, than a smaller one.
- After one whole division by the contested garment, catching up takes no more than a unit for each claimant.

With a limit, and in a whole round that doesn't cover what's due, the contested garment's ties are proved to change direction once the money is more than it takes to reach the half claims. That this is just where the level passes half of the total, as NOTES.md puts it, is only tested.
