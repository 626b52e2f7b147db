// Pays a round to a million claimants, whose claims and amounts paid each add up to far more than
// an Int holds. A call that took time in proportion to the square of their number wouldn't finish.

import random
import shortfall { Fraction, Rule }
import ./checks { check }

const count = 1_000_000

fn main() {
  var rng = random.new(1)
  claims = List.filled_by(count, _ => rng.below(1 << 50) + 1)
  paid = claims.map(claimed => rng.below(claimed))
  new_money = Int.max_value()

  for rule in Rule.all {
    units = shortfall.pay_round_whole(claims, paid, new_money, rule)
    check(units.sum() == new_money, "the whole payments add up")

    waits = shortfall.waits(claims, paid, rule)
    catch_up = shortfall.catch_up(claims, paid, rule)
    for i, payment in shortfall.pay_round(claims, paid, new_money, rule) {
      wait = waits[i] else panic("nobody has been paid in full")
      is_over = Fraction.from_int(new_money).compare(wait) > 0
      check((payment.numerator.sign() > 0) == is_over, "a payment starts when the wait is over")
      check(0 <= units[i] <= claims[i] - paid[i], "a payment stays within what's owed")
      if 2 * paid[i] != claims[i] and paid[i] > 0 {
        check(wait.compare(catch_up) <= 0, "catching up ends the wait of whoever was ahead")
      }
    }

    pay_twice(claims, rule)
  }
}

// The amounts paid above are far out of line, so no round there covers what's due. These ones do.
fn pay_twice(claims: [Int], rule: Rule) {
  half = Int.max_value() / 2
  first = shortfall.pay_round_whole(claims, claims.map(_ => 0), half, rule)
  if rule == :contested_garment {
    behind = shortfall.catch_up(claims, first, rule)
    check(behind.compare(Fraction.from_int(count)) <= 0, "a division leaves little to catch up")
  }

  second = shortfall.pay_round_whole(claims, first, half, rule)
  for i, award in shortfall.divide_whole(claims, 2 * half, rule) {
    check((first[i] + second[i] - award).abs() <= 1, "two rounds come close to one division")
  }
}
