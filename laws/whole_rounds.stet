// Laws about rounds in whole units.

part of proved

// All the money can be more than an Int holds, so it takes a schedule to divide it.
pub proof fn a_whole_round_puts_what_is_due_first(
  schedule: Schedule,
  paid: [Int],
  new_money: Int,
  all_money: Fraction,
) {
  require all_money.value().equals(whole(paid.sum() + new_money))
  claim if schedule.awards_at(all_money) returns awards
      and pay_round_whole(schedule.claims, paid, new_money, schedule.rule) returns units {
    round_promises.put_dues_first(paid, awards, units)
  }

  (claims, rule) = (schedule.claims, schedule.rule)
  if schedule.awards_at(all_money) returns awards
      and pay_round_whole(claims, paid, new_money, rule) returns units
      and open_accounts(claims, paid) returns accounts {
    a_division_explains_a_whole_round(schedule, paid, new_money, all_money)
    prove every division: Formula {
      if are_paid(division, accounts, new_money, rule, units) and division.gives(claims, awards) {
        round_promises.put_dues_first(paid, awards, units)
      }
    } by {
      dues.dues_come_first(division, claims, paid, accounts, new_money, rule, awards, units)
    }
  }
}

// A top-up that's rounded down is what's due, and someone who has their award has no remainder.
pub proof fn enough_for_what_is_due_is_rounded_as_one_division(
  schedule: Schedule,
  paid: [Int],
  new_money: Int,
  all_money: Fraction,
) {
  (claims, rule) = (schedule.claims, schedule.rule)
  favors_smaller = promises.equalizes_losses(rule, claims, paid.sum() + new_money)

  require all_money.value().equals(whole(paid.sum() + new_money))

  claim if schedule.awards_at(all_money) returns awards
      and pay_round_whole(claims, paid, new_money, rule) returns units
      and total_due(paid, awards) <= new_money {
    are_rounded(claims, round_promises.top_ups(paid, awards), units, favors_smaller)
  }

  if schedule.awards_at(all_money) returns awards
      and pay_round_whole(claims, paid, new_money, rule) returns units
      and total_due(paid, awards) <= new_money
      and open_accounts(claims, paid) returns accounts {
    a_division_explains_a_whole_round(schedule, paid, new_money, all_money)
    prove every division: Formula {
      if are_paid(division, accounts, new_money, rule, units) and division.gives(claims, awards) {
        are_rounded(claims, round_promises.top_ups(paid, awards), units, favors_smaller)
      }
    } by {
      dues.enough_is_rounded(division, claims, paid, accounts, new_money, rule, awards, units)
    }
  }
}

pub proof fn less_than_is_due_tops_everyone_up_to_one_level(
  schedule: Schedule,
  paid: [Int],
  new_money: Int,
  all_money: Fraction,
  level: Fraction,
) {
  (claims, rule) = (schedule.claims, schedule.rule)

  require all_money.value().equals(whole(paid.sum() + new_money))

  claim if schedule.awards_at(all_money) returns awards
      and schedule.awards_at(level) returns shares
      and pay_round_whole(claims, paid, new_money, rule) returns units
      and new_money < total_due(paid, awards)
      and stopped_cost(paid, awards, shares).equals(whole(new_money)) {
    favors_smaller = round_promises.equalizes_losses(rule, claims, paid, awards, new_money)
    are_rounded(claims, stopped_top_ups(paid, awards, shares), units, favors_smaller)
  }

  if schedule.awards_at(all_money) returns awards
      and schedule.awards_at(level) returns shares
      and pay_round_whole(claims, paid, new_money, rule) returns units
      and new_money < total_due(paid, awards)
      and stopped_cost(paid, awards, shares).equals(whole(new_money))
      and open_accounts(claims, paid) returns accounts {
    favors_smaller = round_promises.equalizes_losses(rule, claims, paid, awards, new_money)
    a_division_explains_a_whole_round(schedule, paid, new_money, all_money)
    a_formula_explains(schedule, level)
    prove every division: Formula, formula: Formula {
      if are_paid(division, accounts, new_money, rule, units)
          and division.gives(claims, awards)
          and explains(formula, schedule, level.value(), shares) {
        are_rounded(claims, stopped_top_ups(paid, awards, shares), units, favors_smaller)
      }
    } by {
      dues.too_little_is_rounded(
        division, formula, claims, paid, accounts, new_money, rule, awards, shares, units,
      )
    }
  }
}

pub proof fn a_first_whole_round_is_a_whole_division(
  claims: [Int],
  paid: [Int],
  supply: Int,
  rule: Rule,
) {
  require is_nothing(paid)
  claim if pay_round_whole(claims, paid, supply, rule) returns units
      and divide_whole(claims, supply, rule) returns rounded
      and divide(claims, supply, rule) returns _ {
    units == rounded
  }

  if pay_round_whole(claims, paid, supply, rule) returns units
      and divide_whole(claims, supply, rule) returns rounded
      and divide(claims, supply, rule) returns exact
      and Schedule.new(claims, rule) returns schedule
      and open_accounts(claims, paid) returns accounts {
    first_round.nothing_adds_up(claims, paid)
    a_division_explains_a_whole_round(schedule, paid, supply, Fraction.from_int(supply))
    prove every division: Formula {
      if are_paid(division, accounts, supply, rule, units) and division.gives(claims, exact) {
        every i in 0..claims.size { promises.is_rounding(units[i], exact[i].value()) }
          and promises.spare_units_go_in_order(rule, claims, supply, exact, units)
      }
    } by {
      dues.first_payments_are_rounded_awards(
        division, claims, paid, accounts, supply, rule, exact, units,
      )
    }

    first_round.there_is_one_rounding(
      claims,
      exact,
      promises.equalizes_losses(rule, claims, supply),
      units,
      rounded,
    )
  }
}

// Pays a round in whole units for each amount, from nothing, and returns what everyone has
// received. This law is an ordinary function, which nothing calls, because it's about any number of
// rounds. A lemma's claim can only name a fixed number of calls, and a recursive spec function
// can't suppose that its calls of real code return. A loop can make them all.
pub fn whole_rounds_keep_the_claims_in_order(
  claims: [Int],
  amounts: [Int],
  rule: Rule,
) -> List<Int> {
  require every claimed in claims { claimed >= 0 }
  claim if succeeds { promises.whole_awards_are_fair(claims, result) }

  var paid = List.filled(claims.size, 0)
  for new_money in amounts {
    // Having been paid nothing is in order, and each round keeps the order that it finds.
    invariant promises.whole_awards_are_fair(claims, paid)

    payments = pay_round_whole(claims, paid, new_money, rule)
    paid = List.filled_by(claims.size, i => paid[i] + payments[i])
  }

  paid
}
