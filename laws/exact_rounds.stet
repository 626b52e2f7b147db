// Laws about exact rounds, and the waits that go with them.

part of proved

pub proof fn a_round_tops_everyone_up_to_one_supply(
  schedule: Schedule,
  paid: [Int],
  new_money: Int,
  supply: Fraction,
) {
  claims = schedule.claims
  rule = schedule.rule

  claim if schedule.awards_at(supply) returns awards
      and pay_round(claims, paid, new_money, rule) returns payments {
    go_by(paid, awards, payments)
  }

  if schedule.awards_at(supply) returns awards
      and pay_round(claims, paid, new_money, rule) returns payments
      and open_accounts(claims, paid) returns accounts
      and topping_up.solve(accounts, [], new_money, rule) returns round {
    a_formula_explains(schedule, supply)
    prove every formula: Formula {
      if explains(formula, schedule, supply.value(), awards) { go_by(paid, awards, payments) }
    } by {
      top_ups.payments_go_by_the_awards(
        rule, claims, paid, accounts, formula, awards, round, payments,
      )
    }
  }
}

pub proof fn a_first_round_is_a_division(claims: [Int], paid: [Int], supply: Int, rule: Rule) {
  require is_nothing(paid)
  claim if pay_round(claims, paid, supply, rule) returns payments
      and divide(claims, supply, rule) returns awards {
    payments == awards
  }

  if pay_round(claims, paid, supply, rule) returns payments
      and divide(claims, supply, rule) returns awards
      and Schedule.new(claims, rule) returns schedule {
    a_round_tops_everyone_up_to_one_supply(schedule, paid, supply, Fraction.from_int(supply))
    first_round.payments_are_the_awards(claims, paid, supply, awards, payments)
    prove every i in 0..claims.size { payments[i] == awards[i] } by {
      fractions_are_equal_when_their_values_are(payments[i], awards[i])
    }
  }
}

pub proof fn more_new_money_never_lowers_a_payment(
  claims: [Int],
  paid: [Int],
  less: Int,
  more: Int,
  rule: Rule,
) {
  require less <= more
  claim if pay_round(claims, paid, less, rule) returns before
      and pay_round(claims, paid, more, rule) returns after {
    never_fall(before, after)
  }

  if pay_round(claims, paid, less, rule) returns before
      and pay_round(claims, paid, more, rule) returns after
      and open_accounts(claims, paid) returns accounts
      and topping_up.solve(accounts, [], less, rule) returns first
      and topping_up.solve(accounts, [], more, rule) returns second {
    scaling_keeps_order(
      account.payable(accounts, less),
      account.payable(accounts, more),
      first.scale() * second.scale(),
    )
    top_ups.payments_grow(rule, accounts, first, second, before, after)
  }
}

pub proof fn a_payment_starts_when_the_wait_is_over(
  claims: [Int],
  paid: [Int],
  new_money: Int,
  rule: Rule,
  claimant: Int,
) {
  require 0 <= claimant < claims.size
  claim if pay_round(claims, paid, new_money, rule) returns payments
      and waits(claims, paid, rule) returns amounts {
    (payments[claimant].value().top > 0)
      == (amounts[claimant] is some(wait) and not whole(new_money).is_at_most(wait.value()))
  }

  if pay_round(claims, paid, new_money, rule) returns payments
      and waits(claims, paid, rule) returns amounts
      and open_accounts(claims, paid) returns accounts
      and topping_up.solve(accounts, [], new_money, rule) returns formula
      and amounts[claimant] is some(wait) {
    payable = whole(account.payable(accounts, new_money))
    waiting.cost_shows_the_wait(formula, rule, accounts, amounts, claimant, payable)
    scaled.is_transitive(payable, whole(new_money), wait.value())
    top_ups.same_comparison(
      payments[claimant].value(),
      accounts[claimant].top_up(formula),
      whole(0),
      whole(0),
    )
  }
}

// New money is whole, so it takes a supply to pin a wait down to the exact fraction.
pub proof fn a_wait_is_exact(schedule: Schedule, paid: [Int], claimant: Int, supply: Fraction) {
  claims = schedule.claims
  rule = schedule.rule

  require 0 <= claimant < claims.size

  claim if schedule.awards_at(supply) returns awards
      and waits(claims, paid, rule) returns amounts
      and amounts[claimant] is some(wait) {
    awards[claimant].value().is_at_most(whole(paid[claimant]))
      == cost(paid, awards).is_at_most(wait.value())
  }

  if schedule.awards_at(supply) returns awards
      and waits(claims, paid, rule) returns amounts
      and open_accounts(claims, paid) returns accounts
      and amounts[claimant] is some(wait) {
    award = awards[claimant].value()
    a_formula_explains(schedule, supply)
    prove every formula: Formula {
      if explains(formula, schedule, supply.value(), awards) {
        award.is_at_most(whole(paid[claimant])) == cost(paid, awards).is_at_most(wait.value())
      }
    } by {
      top_ups.same_cost(formula, claims, paid, accounts, awards)
      waiting.cost_shows_the_wait(formula, rule, accounts, amounts, claimant, cost(paid, awards))
      top_ups.same_comparison(
        award,
        formula.value(claims[claimant]),
        whole(paid[claimant]),
        whole(paid[claimant]),
      )
    }
  }
}
