// Why leaving the small claims in the list as claims of 0 is the same as taking them out. The
// others' shares, spread out with a 0 for each small claim, keep all of the promises, and those
// leave just one way to divide a supply and one way to round it.

import ../fraction { Fraction }
import ../limit_promises { others, place }
import ../promises {
  Payment, Share, add_up, follow, is_rounding, share, spare_units_go_in_order, stay_within, total,
  whole,
}
import ../proved
import ../rules { Rule }
import ../small_claims { are_set_aside, places_line_up }
import ./first_round
import ./growth
import ./scaled

// Whether the claims that aren't small get these shares, in order.
pub spec fn are_spread<T: Exact>(claims: [Int], limit: Int, shares: [T], awards: [T]) -> Bool {
  awards.size == claims.size and every i in 0..claims.size {
    if claims[i] > limit {
      place(claims, limit, i) < shares.size
        and identical(awards[i], shares[place(claims, limit, i)])
    }
  }
}

pub proof fn change_no_award(
  rule: Rule,
  claims: [Int],
  limit: Int,
  rest: [Int],
  left: Int,
  shares: [Fraction],
  awards: [Fraction],
) {
  large = others(claims, limit)

  require are_set_aside(claims, limit, rest)
  require add_up(large, whole(left), shares),
    stay_within(large, shares),
    follow(rule, large, shares)
  require add_up(rest, whole(left), awards), stay_within(rest, awards), follow(rule, rest, awards)

  claim are_spread(claims, limit, shares, awards)

  places_line_up(claims, limit)
  rest_adds_up(claims, limit, rest)
  same = spread(claims, limit, shares, awards)

  same_total(claims, limit, shares, same)
  scaled.equals_is_transitive(total(same), total(shares), whole(min(left, rest.sum())))
  prove every i in 0..rest.size { share(rest, same, i).is_within() }
  prove every i in 0..rest.size {
    every j in 0..rest.size { share(rest, same, i).follows(rule, share(rest, same, j)) }
  } by {
    // Every rule lets a claim of 0 get nothing, whatever anyone else gets.
    zero_follows(rule, share(rest, same, i), share(rest, same, j))
    if claims[i] > limit and claims[j] > limit {
      prove share(large, shares, place(claims, limit, i))
        .follows(rule, share(large, shares, place(claims, limit, j)))
    }
  }

  growth.awards_grow(rule, rest, whole(left), whole(left), same, awards)
  growth.awards_grow(rule, rest, whole(left), whole(left), awards, same)
  prove every i in 0..rest.size { awards[i] == same[i] } by {
    proved.fractions_are_equal_when_their_values_are(awards[i], same[i])
  }
}

pub proof fn change_no_rounding(
  rule: Rule,
  claims: [Int],
  limit: Int,
  rest: [Int],
  left: Int,
  shares: [Fraction],
  awards: [Fraction],
  whole_shares: [Int],
  whole_awards: [Int],
) {
  large = others(claims, limit)

  require are_set_aside(claims, limit, rest), stay_within(rest, awards)
  require are_spread(claims, limit, shares, awards)
  require spare_units_go_in_order(rule, large, left, shares, whole_shares)
  require spare_units_go_in_order(rule, rest, left, awards, whole_awards)
  require every i in 0..large.size { is_rounding(whole_shares[i], shares[i].value()) }
  require every i in 0..rest.size { is_rounding(whole_awards[i], awards[i].value()) }
  require whole_shares.sum() == min(left, large.sum()), whole_awards.sum() == min(left, rest.sum())

  claim are_spread(claims, limit, whole_shares, whole_awards)

  places_line_up(claims, limit)
  rest_adds_up(claims, limit, rest)
  favors_smaller = promises.equalizes_losses(rule, rest, left)
  same = spread(claims, limit, whole_shares, rest)
  same_sum(claims, limit, whole_shares, same)

  prove every i in 0..rest.size {
    every j in 0..rest.size {
      payment(rest, awards, same, i).waits_its_turn(payment(rest, awards, same, j), favors_smaller)
    }
  } by {
    if claims[i] > limit and claims[j] > limit {
      prove payment(large, shares, whole_shares, place(claims, limit, i)).waits_its_turn(
        payment(large, shares, whole_shares, place(claims, limit, j)),
        favors_smaller,
      )
    }
  }

  first_round.there_is_one_rounding(rest, awards, favors_smaller, same, whole_awards)
}

spec fn payment(claims: [Int], exact: [Fraction], units: [Int], at: Int) -> Payment {
  require 0 <= at < claims.size, exact.size == claims.size, units.size == claims.size

  Payment { claimant: at, claimed: claims[at], exact: exact[at].value(), paid: units[at] }
}

// The shares at the other claims' positions, with what `filler` has at those of the small ones.
spec fn spread<T: Exact>(claims: [Int], limit: Int, shares: [T], filler: [T]) -> [T] {
  require shares.size == others(claims, limit).size, filler.size == claims.size
  claim are_spread(claims, limit, shares, result)
  claim every i in 0..claims.size {
    if claims[i] <= limit { identical(result[i], filler[i]) }
  }

  range_list(0, claims.size).map(i => if claims[i] > limit {
    shares.get(place(claims, limit, i)) else filler[i]
  } else {
    filler[i]
  })
}

proof fn rest_adds_up(claims: [Int], limit: Int, rest: [Int]) {
  require are_set_aside(claims, limit, rest)
  claim rest.sum() == others(claims, limit).sum()

  if claims.size > 0 {
    rest_adds_up(claims[..claims.size - 1], limit, rest[..claims.size - 1])
  }
}

proof fn same_sum(claims: [Int], limit: Int, shares: [Int], awards: [Int]) {
  require are_spread(claims, limit, shares, awards), shares.size == others(claims, limit).size
  require every i in 0..claims.size {
    if claims[i] <= limit { awards[i] == 0 }
  }

  claim awards.sum() == shares.sum()

  if claims.size > 0 {
    last = claims.size - 1
    same_sum(claims[..last], limit, shares[..place(claims, limit, last)], awards[..last])
  }
}

proof fn same_total(claims: [Int], limit: Int, shares: [Fraction], awards: [Fraction]) {
  require are_spread(claims, limit, shares, awards), shares.size == others(claims, limit).size
  require every i in 0..claims.size {
    if claims[i] <= limit { awards[i].value().top == 0 }
  }

  claim total(awards).equals(total(shares))

  if claims.size > 0 {
    last = claims.size - 1
    same_total(claims[..last], limit, shares[..place(claims, limit, last)], awards[..last])
  }
}

proof fn zero_follows(rule: Rule, a: Share, b: Share) {
  require a.award.bottom > 0, b.award.bottom > 0, a.is_within(), b.is_within()
  claim if a.claimed == 0 or b.claimed == 0 { a.follows(rule, b) }
}
