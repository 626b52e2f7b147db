// Runs each call on many claimants, whose claims add up to far more than an Int holds. A call that
// took time in proportion to the square of their number wouldn't finish.

import random
import shortfall { Fraction, Rule, Schedule }
import ./checks { check }

const count = 100_000

fn main() {
  var rng = random.new(1)
  claims = List.filled_by(count, _ => rng.below(1 << 50) + 1)
  supply = Int.max_value()

  for rule in Rule.all {
    var paid = Fraction.from_int(0)
    for award in shortfall.divide(claims, supply, rule) { paid = paid.add(award) }
    check(paid.to_int() == supply, "the exact awards add up")
    check(shortfall.divide_whole(claims, supply, rule).sum() == supply, "the whole ones add up")

    schedule = Schedule.new(claims, rule)
    total = schedule.breakpoints().last() else panic("0 is always a breakpoint")
    for claimant, claimed in claims {
      last = schedule.stages(claimant).last() else panic("everyone has a stage")
      check(last.from.compare(total) <= 0, "nobody waits past the last breakpoint")
      check(schedule.award_at(claimant, last.from).to_int() == claimed, "the last stage pays all")
    }
  }

  check(shortfall.compare(claims, supply).size == count, "everyone is compared")
}
