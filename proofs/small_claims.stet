// Why a division of the rest still keeps the promises once the small claims are put back.

part of small_claims

pub proof fn awards_keep_the_promises(
  claims: [Int],
  supply: Int,
  limit: Int,
  rest: Rest,
  shares: [Fraction],
  awards: [Fraction],
) {
  require limit_promises.are_valid(claims, supply, limit), are_set_aside(claims, limit, rest.claims)
  require rest.supply == supply - small_total(claims, limit)
  require promises.add_up(rest.claims, whole(rest.supply), shares)
  require promises.stay_within(rest.claims, shares), promises.keep_order(rest.claims, shares)
  require are_put_back(claims, limit, shares, awards)
  claim limit_promises.pay_small_claims(claims, limit, awards)
  claim promises.add_up(claims, whole(supply), awards)
  claim promises.stay_within(claims, awards) and promises.keep_order(claims, awards)

  the_rest_is_the_difference(claims, limit, rest.claims)
  total_grows_by_the_small_claims(claims, limit, shares, awards)
  scaled.same_sum(
    total(shares),
    min(rest.supply, rest.claims.sum()),
    whole(small_total(claims, limit)),
    small_total(claims, limit),
    1,
  )
  scaled.equals_is_transitive(
    total(awards),
    total(shares).plus(whole(small_total(claims, limit))),
    whole(min(supply, claims.sum())),
  )

  prove every i in 0..claims.size {
    every j in 0..claims.size {
      share(claims, awards, i).is_in_order_with(share(claims, awards, j))
    }
  } by {
    prove share(rest.claims, shares, i).is_in_order_with(share(rest.claims, shares, j))
  }
}

pub proof fn whole_awards_keep_the_promises(
  claims: [Int],
  supply: Int,
  limit: Int,
  rest: Rest,
  shares: [Int],
  awards: [Int],
) {
  require limit_promises.are_valid(claims, supply, limit), are_set_aside(claims, limit, rest.claims)
  require rest.supply == supply - small_total(claims, limit)
  require shares.sum() == min(rest.supply, rest.claims.sum())
  require promises.whole_awards_are_fair(rest.claims, shares)
  require whole_are_put_back(claims, limit, shares, awards)
  claim limit_promises.whole_pay_small_claims(claims, limit, awards)
  claim awards.sum() == min(supply, claims.sum())
  claim promises.whole_awards_are_fair(claims, awards)

  the_rest_is_the_difference(claims, limit, rest.claims)
}

proof fn the_rest_is_the_difference(claims: [Int], limit: Int, rest: [Int]) {
  require are_set_aside(claims, limit, rest)
  claim rest.sum() == claims.sum() - small_total(claims, limit)
}

proof fn total_grows_by_the_small_claims(
  claims: [Int],
  limit: Int,
  before: [Fraction],
  after: [Fraction],
) {
  require before.size == claims.size, after.size == claims.size
  require every i in 0..claims.size {
    if claims[i] <= limit {
      before[i].value().top == 0 and after[i].value() == whole(claims[i])
    } else {
      after[i] == before[i]
    }
  }

  claim total(after).equals(total(before).plus(whole(small_total(claims, limit))))

  if claims.size > 0 {
    last = claims.size - 1
    total_grows_by_the_small_claims(claims[..last], limit, before[..last], after[..last])
    gaps_add_up(
      total(before[..last]),
      total(after[..last]),
      small_total(claims[..last], limit),
      before[last].value(),
      after[last].value(),
      if claims[last] <= limit { claims[last] } else { 0 },
    )
  }
}

proof fn gaps_add_up(a: Ratio, next_a: Ratio, x: Int, b: Ratio, next_b: Ratio, y: Int) {
  require next_a.equals(a.plus(whole(x))), next_b.equals(b.plus(whole(y)))
  claim next_a.plus(next_b).equals(a.plus(b).plus(whole(x + y)))
}

pub proof fn awards_still_grow(
  claims: [Int],
  limit: Int,
  shares: [Fraction],
  next_shares: [Fraction],
  awards: [Fraction],
  next_awards: [Fraction],
) {
  require are_put_back(claims, limit, shares, awards)
  require are_put_back(claims, limit, next_shares, next_awards)
  require promises.never_fall(shares, next_shares)
  claim promises.never_fall(awards, next_awards)
}
