// Divides among a million claimants with a small-claims limit. About half of the claims are small,
// and the others add up to far more than an Int holds. A call that took time in proportion to the
// square of their number wouldn't finish.

import random
import shortfall { Fraction, Rule }
import ./checks { check }

const count = 1_000_000
const limit = 1_000_000

fn main() {
  var rng = random.new(1)

  // The large claims are close together, so that equal losses leaves each more than the limit.
  claims = List.filled_by(count, _ => if rng.below(2) == 0 {
    rng.below(limit + 1)
  } else {
    (1 << 50) + rng.below(1 << 40)
  })

  supply = Int.max_value()
  others = claims.filter(claimed => claimed > limit)
  left = supply - claims.filter(claimed => claimed <= limit).sum()

  for rule in Rule.all {
    awards = shortfall.divide_with_limit(claims, supply, limit, rule)
    units = shortfall.divide_whole_with_limit(claims, supply, limit, rule)
    check(units.sum() == supply, "the whole awards add up")

    shares = shortfall.divide(others, left, rule)
    whole_shares = shortfall.divide_whole(others, left, rule)
    var next = 0
    for i, claimed in claims {
      if claimed <= limit {
        check(
          awards[i] == Fraction.from_int(claimed) and units[i] == claimed,
          "small ones are paid",
        )
      } else {
        check(awards[i] == shares[next] and units[i] == whole_shares[next], "the others share")
        next += 1
      }
    }
  }

  bring_many_up()
}

// These claims are spread out, so equal losses alone would leave most of them with nothing.
fn bring_many_up() {
  var rng = random.new(2)
  claims = [limit] + List.filled_by(count - 1, _ => rng.below(100 * limit))
  needed = claims.sum(claimed => min(claimed, limit))

  for rule in Rule.all {
    awards = shortfall.divide_with_limit(claims, 3 * needed, limit, rule)
    units = shortfall.divide_whole_with_limit(claims, 3 * needed, limit, rule)
    check(units.sum() == 3 * needed, "the whole awards add up")
    for i, claimed in claims {
      least = min(claimed, limit)
      check(
        units[i] >= least and awards[i].compare(Fraction.from_int(least)) >= 0,
        "nobody gets less than a small claim",
      )
    }

    check(is_refused(claims, needed - 1, rule), "a unit too little is refused")
  }
}

fn is_refused(claims: [Int], supply: Int, rule: Rule) -> Bool {
  _ = shortfall.divide_whole_with_limit(claims, supply, limit, rule) catch refusal {
    return refusal is :less_than_a_small_claim(_)
  }

  false
}
