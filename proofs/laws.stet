// Steps that the laws in laws/ take through the package's public calls. They promise nothing to a
// caller.

part of proved

proof fn a_division_explains_a_whole_round(
  schedule: Schedule,
  paid: [Int],
  new_money: Int,
  all_money: Fraction,
) {
  (claims, rule) = (schedule.claims, schedule.rule)

  require all_money.value().equals(whole(paid.sum() + new_money))

  claim if schedule.awards_at(all_money) returns awards
      and pay_round_whole(claims, paid, new_money, rule) returns units
      and open_accounts(claims, paid) returns accounts {
    any division: Formula {
      are_paid(division, accounts, new_money, rule, units) and division.gives(claims, awards)
    }
  }

  if schedule.awards_at(all_money) returns awards
      and pay_round_whole(claims, paid, new_money, rule) returns units
      and open_accounts(claims, paid) returns accounts {
    a_formula_explains(schedule, all_money)
    prove any division: Formula { are_paid(division, accounts, new_money, rule, units) }
    prove every division: Formula, formula: Formula {
      if are_paid(division, accounts, new_money, rule, units)
          and explains(formula, schedule, all_money.value(), awards) {
        division.gives(claims, awards)
      }
    } by {
      dues.division_gives_the_awards(
        division,
        formula,
        claims,
        paid,
        accounts,
        new_money,
        rule,
        all_money.value(),
        awards,
      )
    }
  }
}

proof fn a_whole_refusal_goes_by_the_rest(claims: [Int], supply: Int, limit: Int, rule: Rule) {
  claim if divide_whole_with_limit(claims, supply, limit, rule) fails :less_than_a_small_claim(at)
      and set_aside(claims, supply, limit) returns rest
      and divide_whole(rest.claims, rest.supply, rule) returns units {
    0 <= at < claims.size and every i in 0..=at {
      (i == at)
        == (claims[i] > limit and limit_promises.falls_short(claims, limit, whole(units[i])))
    }
  }

  if supply < least_total(claims, limit)
      and set_aside(claims, supply, limit) returns rest
      and divide_whole(rest.claims, rest.supply, rule) returns units {
    shares = units.map(Fraction.from_int)
    small_claims.whole_shares_add_up(units, shares)
    small_claims.someone_is_short(claims, supply, limit, rest, shares)
  }
}

// Both divisions round a formula's awards, and the two formulas cost the same.
proof fn no_small_claim_changes_no_rounding(claims: [Int], supply: Int, limit: Int, rule: Rule) {
  require limit >= 0, every claimed in claims { claimed == 0 or claimed > limit }
  claim if divide_whole(claims, supply, rule) returns rounded
      and divide_whole_with_limit(claims, supply, limit, rule) returns awards {
    awards == rounded
  }

  small_claims.nobody_is_raised(rule, claims, supply, limit)
  if divide_whole(claims, supply, rule) returns rounded
      and divide_whole_with_limit(claims, supply, limit, rule) returns awards
      and Schedule.new(claims, rule) returns schedule
      and set_aside(claims, supply, limit) returns rest
      and raise_the_others(claims, limit, rest.supply) returns some(start)
      and start.whole_top_ups(rule) returns units
      and topping_up.solve(start.accounts, [], start.left, rule) returns level {
    accounts = start.accounts
    favors_smaller = promises.equalizes_losses(rule, claims, supply)
    prove every i, each in accounts { each.claimed == claims[i] and each.paid == 0 }
    prove small_claims.are_added(accounts, units, awards)
    prove awards == units
    small_claims.start_adds_up(claims, supply, limit, start)
    prove first_round.is_rounded_to(level, accounts, favors_smaller, units)
    prove top_ups.cost_of(level, accounts).equals(whole(min(supply, claims.sum())))
    prove accounts == unpaid_accounts(schedule)
    prove any formula: Formula { explains_whole(formula, schedule, supply, rounded) }
    prove every formula: Formula {
      if explains_whole(formula, schedule, supply, rounded) { units == rounded }
    } by {
      rounding.first_top_ups_are_awards(formula, claims, accounts)
      scaled.equals_is_transitive(
        top_ups.cost_of(level, accounts),
        whole(min(supply, claims.sum())),
        top_ups.cost_of(formula, accounts),
      )
      first_round.the_same_cost_is_rounded_alike(
        rule, accounts, favors_smaller, level, units, formula, rounded,
      )
    }
  }
}
