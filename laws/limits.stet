// Laws about divisions with a small-claims limit.

part of proved

pub proof fn the_others_get_a_small_claim_or_their_share_of_one_supply(
  claims: [Int],
  supply: Int,
  limit: Int,
  others: Schedule,
  level: Fraction,
) {
  rule = others.rule

  require others.claims == limit_promises.others(claims, limit)

  claim if divide_with_limit(claims, supply, limit, rule) returns awards
      and others.awards_at(level) returns shares {
    limit_promises.go_by(claims, supply, limit, shares, awards)
  }

  if divide_with_limit(claims, supply, limit, rule) returns awards
      and others.awards_at(level) returns shares
      and set_aside(claims, supply, limit) returns rest
      and raise_the_others(claims, limit, rest.supply) returns some(start)
      and topping_up.solve(start.accounts, [], start.left, rule) returns round {
    a_formula_explains(others, level)
    prove every formula: Formula {
      if explains(formula, others, level.value(), shares) {
        limit_promises.go_by(claims, supply, limit, shares, awards)
      }
    } by {
      small_claims.awards_go_by_the_shares(
        rule, claims, supply, limit, start, formula, shares, round, awards,
      )
    }
  }
}

pub proof fn a_limit_without_small_claims_changes_nothing(
  claims: [Int],
  supply: Int,
  limit: Int,
  rule: Rule,
) {
  require limit == 0 or (limit > 0 and every claimed in claims { claimed > limit })
  claim if divide(claims, supply, rule) returns awards {
    divide_with_limit(claims, supply, limit, rule) == awards
  }

  claim if divide_whole(claims, supply, rule) returns awards {
    divide_whole_with_limit(claims, supply, limit, rule) == awards
  }

  if divide_whole(claims, supply, rule) returns _ {
    small_claims.nobody_is_raised(rule, claims, supply, limit)
    no_small_claim_changes_no_rounding(claims, supply, limit, rule)
  }

  if divide(claims, supply, rule) returns awards {
    small_claims.nobody_is_raised(rule, claims, supply, limit)
    if divide_with_limit(claims, supply, limit, rule) returns same
        and set_aside(claims, supply, limit) returns rest
        and raise_the_others(claims, limit, rest.supply) returns some(start)
        and topping_up.solve(start.accounts, [], start.left, rule) returns formula {
      rounding.first_top_ups_are_awards(formula, claims, start.accounts)
      formulas.awards_follow(formula, rule, claims, same)
      growth.awards_grow(rule, claims, whole(supply), whole(supply), same, awards)
      growth.awards_grow(rule, claims, whole(supply), whole(supply), awards, same)
      prove every i in 0..claims.size { same[i] == awards[i] } by {
        fractions_are_equal_when_their_values_are(same[i], awards[i])
      }
    }
  }
}

pub proof fn more_supply_never_lowers_an_award_with_a_limit(
  claims: [Int],
  less: Int,
  more: Int,
  limit: Int,
  rule: Rule,
) {
  require less <= more
  claim if divide_with_limit(claims, less, limit, rule) returns before
      and divide_with_limit(claims, more, limit, rule) returns after {
    never_fall(before, after)
  }

  if divide_with_limit(claims, less, limit, rule) returns before
      and divide_with_limit(claims, more, limit, rule) returns after
      and set_aside(claims, less, limit) returns less_rest
      and set_aside(claims, more, limit) returns more_rest
      and raise_the_others(claims, limit, less_rest.supply) returns some(a)
      and raise_the_others(claims, limit, more_rest.supply) returns some(b)
      and topping_up.solve(a.accounts, [], a.left, rule) returns first
      and topping_up.solve(b.accounts, [], b.left, rule) returns second {
    prove a.accounts == b.accounts
    scaling_keeps_order(
      account.payable(a.accounts, a.left),
      account.payable(a.accounts, b.left),
      first.scale() * second.scale(),
    )
    small_claims.totals_grow(rule, a.accounts, first, second, before, after)
  }
}

pub proof fn more_supply_is_never_refused(
  claims: [Int],
  less: Int,
  more: Int,
  limit: Int,
  rule: Rule,
) {
  require less <= more
  claim if divide_with_limit(claims, less, limit, rule) returns _ {
    not (divide_with_limit(claims, more, limit, rule) fails _)
  }

  claim if divide_whole_with_limit(claims, less, limit, rule) returns _ {
    not (divide_whole_with_limit(claims, more, limit, rule) fails _)
  }
}

pub proof fn a_refusal_names_the_first_short_claim(
  claims: [Int],
  supply: Int,
  limit: Int,
  rule: Rule,
  others: [Int],
  left: Int,
) {
  require others == limit_promises.others(claims, limit),
    left == supply - small_total(claims, limit)
  claim if divide_with_limit(claims, supply, limit, rule) fails :less_than_a_small_claim(at)
      and divide(others, left, rule) returns shares {
    is_first_short(claims, limit, shares.map(award => award.value()), at)
  }

  if set_aside(claims, supply, limit) returns rest
      and divide(rest.claims, left, rule) returns awards
      and divide(others, left, rule) returns shares {
    zero_claims.change_no_award(rule, claims, limit, rest.claims, left, shares, awards)

    // So the code finds an award short just where the others' own division is.
    prove every i in 0..claims.size {
      limit_promises.is_short(claims, limit, shares.map(award => award.value()), i)
        == small_claims.is_short(claims, limit, awards, i)
    }

    if supply < least_total(claims, limit) {
      small_claims.someone_is_short(claims, supply, limit, rest, awards)
    }
  }
}

// The proof goes by way of the exact divisions, so it supposes that they return too. Their own
// claims show that they aren't refused here.
pub proof fn a_whole_refusal_names_the_first_short_claim(
  claims: [Int],
  supply: Int,
  limit: Int,
  rule: Rule,
  others: [Int],
  left: Int,
) {
  require others == limit_promises.others(claims, limit),
    left == supply - small_total(claims, limit)
  claim if divide_whole_with_limit(claims, supply, limit, rule) fails :less_than_a_small_claim(at)
      and divide_whole(others, left, rule) returns shares
      and divide(others, left, rule) returns _
      and set_aside(claims, supply, limit) returns rest
      and divide(rest.claims, left, rule) returns _ {
    is_first_short(claims, limit, shares.map(award => whole(award)), at)
  }

  if set_aside(claims, supply, limit) returns rest
      and divide(rest.claims, left, rule) returns awards
      and divide(others, left, rule) returns shares
      and divide_whole(rest.claims, left, rule) returns whole_awards
      and divide_whole(others, left, rule) returns whole_shares {
    zero_claims.change_no_award(rule, claims, limit, rest.claims, left, shares, awards)
    zero_claims.change_no_rounding(
      rule, claims, limit, rest.claims, left, shares, awards, whole_shares, whole_awards,
    )

    prove every i in 0..claims.size {
      limit_promises.is_short(claims, limit, whole_shares.map(award => whole(award)), i)
        == (claims[i] > limit and limit_promises.falls_short(claims, limit, whole(whole_awards[i])))
    }

    a_whole_refusal_goes_by_the_rest(claims, supply, limit, rule)
  }
}
