// Laws that compare two calls of the package. This file is only here for its proofs.

import ./account { open_accounts }
import ./catching_up { is_enough }
import ./dues { are_paid }
import ./gcd
import ./limit_promises { is_first_short, least_total, small_total }
import ./promises {
  Share, are_in_line, foretell, has_none_between, is_listed, never_fall, opening_award, point,
  starts_a_stage, whole,
}
import ./proofs/first_round
import ./proofs/formulas
import ./proofs/growth
import ./proofs/lines
import ./proofs/scaled
import ./proofs/top_ups
import ./proofs/zero_claims
import ./round_promises {
  are_rounded, cost, cover, go_by, is_nothing, stopped_cost, stopped_top_ups, total_due,
}
import ./rounding
import ./rules { Formula }
import ./schedule { a_formula_explains, award_is_on_its_line, explains, line_from }
import ./shortfall {
  Fraction, Ratio, Rule, Schedule, Stage, catch_up, divide, divide_whole, divide_whole_with_limit,
  divide_with_limit, pay_round, pay_round_whole, waits,
}
import ./small_claims { raise_the_others, set_aside }
import ./topping_up
import ./waiting

pub proof fn more_supply_never_lowers_an_award(claims: [Int], less: Int, more: Int, rule: Rule) {
  require less <= more
  claim if divide(claims, less, rule) returns before and divide(claims, more, rule) returns after {
    never_fall(before, after)
  }

  if divide(claims, less, rule) returns before and divide(claims, more, rule) returns after {
    growth.awards_grow(rule, claims, whole(less), whole(more), before, after)
  }
}

pub proof fn a_schedule_never_falls(schedule: Schedule, less: Fraction, more: Fraction) {
  require less.value().is_at_most(more.value())
  claim if schedule.awards_at(less) returns before and schedule.awards_at(more) returns after {
    never_fall(before, after)
  }

  if schedule.awards_at(less) returns before and schedule.awards_at(more) returns after {
    growth.awards_grow(schedule.rule, schedule.claims, less.value(), more.value(), before, after)
  }
}

pub proof fn the_stages_describe_the_awards(schedule: Schedule, claimant: Int, supply: Fraction) {
  require 0 <= claimant < schedule.claims.size
  claim if schedule.award_at(claimant, supply) returns award
      and schedule.stages(claimant) returns stages {
    part = Share { claimed: schedule.claims[claimant], award: award.value() }
    foretell(stages, supply.value(), part.treatment(schedule.rule))
  }
}

pub proof fn a_stage_opens_with_its_award(schedule: Schedule, claimant: Int, stage: Stage) {
  require 0 <= claimant < schedule.claims.size
  claim if schedule.stages(claimant) returns stages and stages.has(stage) {
    stage.from.value().top >= 0
      and if schedule.award_at(claimant, stage.from) returns award {
        award.value()
          .equals(opening_award(schedule.rule, schedule.claims[claimant], stage.treatment))
      }
  }
}

pub proof fn every_stage_starts_at_a_breakpoint(
  schedule: Schedule,
  claimant: Int,
  supply: Fraction,
) {
  require 0 <= claimant < schedule.claims.size
  claim if schedule.stages(claimant) returns stages and schedule.breakpoints() returns breakpoints {
    if starts_a_stage(stages, supply.value()) { is_listed(breakpoints, supply.value()) }
  }
}

pub proof fn every_breakpoint_starts_a_stage(schedule: Schedule, supply: Fraction) {
  claim if schedule.breakpoints() returns breakpoints and is_listed(breakpoints, supply.value()) {
    supply.value().top == 0 or any claimant in 0..schedule.claims.size {
      if schedule.stages(claimant) returns stages { starts_a_stage(stages, supply.value()) }
    }
  }
}

// `less` and `more` can be two neighboring breakpoints, or any supplies from one to the other.
pub proof fn awards_move_in_straight_lines(
  schedule: Schedule,
  claimant: Int,
  less: Fraction,
  between: Fraction,
  more: Fraction,
) {
  require 0 <= claimant < schedule.claims.size
  require less.value().is_at_most(between.value()), between.value().is_at_most(more.value())
  claim if schedule.breakpoints() returns breakpoints
      and has_none_between(breakpoints, less.value(), more.value())
      and schedule.award_at(claimant, less) returns first
      and schedule.award_at(claimant, between) returns second
      and schedule.award_at(claimant, more) returns third {
    are_in_line(point(less, first), point(between, second), point(more, third))
  }

  if schedule.breakpoints() returns breakpoints
      and has_none_between(breakpoints, less.value(), more.value())
      and schedule.award_at(claimant, less) returns first
      and schedule.award_at(claimant, between) returns second
      and schedule.award_at(claimant, more) returns third {
    from = less.value()
    scaled.is_transitive(from, between.value(), more.value())

    award_is_on_its_line(schedule, claimant, from, less)
    award_is_on_its_line(schedule, claimant, from, between)
    award_is_on_its_line(schedule, claimant, from, more)
    lines.points_are_in_line(
      line_from(schedule, claimant, from),
      point(less, first),
      point(between, second),
      point(more, third),
    )
  }
}

pub proof fn a_round_tops_everyone_up_to_one_supply(
  schedule: Schedule,
  paid: [Int],
  new_money: Int,
  supply: Fraction,
) {
  claims = schedule.claims
  rule = schedule.rule

  claim if schedule.awards_at(supply) returns awards
      and pay_round(claims, paid, new_money, rule) returns payments {
    go_by(paid, awards, payments)
  }

  if schedule.awards_at(supply) returns awards
      and pay_round(claims, paid, new_money, rule) returns payments
      and open_accounts(claims, paid) returns accounts
      and topping_up.solve(accounts, [], new_money, rule) returns round {
    a_formula_explains(schedule, supply)
    prove every formula: Formula {
      if explains(formula, schedule, supply.value(), awards) { go_by(paid, awards, payments) }
    } by {
      top_ups.payments_go_by_the_awards(
        rule, claims, paid, accounts, formula, awards, round, payments,
      )
    }
  }
}

pub proof fn more_new_money_never_lowers_a_payment(
  claims: [Int],
  paid: [Int],
  less: Int,
  more: Int,
  rule: Rule,
) {
  require less <= more
  claim if pay_round(claims, paid, less, rule) returns before
      and pay_round(claims, paid, more, rule) returns after {
    never_fall(before, after)
  }

  if pay_round(claims, paid, less, rule) returns before
      and pay_round(claims, paid, more, rule) returns after
      and open_accounts(claims, paid) returns accounts
      and topping_up.solve(accounts, [], less, rule) returns first
      and topping_up.solve(accounts, [], more, rule) returns second {
    scaling_keeps_order(
      account.payable(accounts, less),
      account.payable(accounts, more),
      first.scale() * second.scale(),
    )
    top_ups.payments_grow(rule, accounts, first, second, before, after)
  }
}

pub proof fn a_payment_starts_when_the_wait_is_over(
  claims: [Int],
  paid: [Int],
  new_money: Int,
  rule: Rule,
  claimant: Int,
) {
  require 0 <= claimant < claims.size
  claim if pay_round(claims, paid, new_money, rule) returns payments
      and waits(claims, paid, rule) returns amounts {
    (payments[claimant].value().top > 0)
      == (amounts[claimant] is some(wait) and not whole(new_money).is_at_most(wait.value()))
  }

  if pay_round(claims, paid, new_money, rule) returns payments
      and waits(claims, paid, rule) returns amounts
      and open_accounts(claims, paid) returns accounts
      and topping_up.solve(accounts, [], new_money, rule) returns formula
      and amounts[claimant] is some(wait) {
    payable = whole(account.payable(accounts, new_money))
    waiting.cost_shows_the_wait(formula, rule, accounts, amounts, claimant, payable)
    scaled.is_transitive(payable, whole(new_money), wait.value())
    top_ups.same_comparison(
      payments[claimant].value(),
      accounts[claimant].top_up(formula),
      whole(0),
      whole(0),
    )
  }
}

// New money is whole, so it takes a supply to pin a wait down to the exact fraction.
pub proof fn a_wait_is_exact(schedule: Schedule, paid: [Int], claimant: Int, supply: Fraction) {
  claims = schedule.claims
  rule = schedule.rule

  require 0 <= claimant < claims.size

  claim if schedule.awards_at(supply) returns awards
      and waits(claims, paid, rule) returns amounts
      and amounts[claimant] is some(wait) {
    awards[claimant].value().is_at_most(whole(paid[claimant]))
      == cost(paid, awards).is_at_most(wait.value())
  }

  if schedule.awards_at(supply) returns awards
      and waits(claims, paid, rule) returns amounts
      and open_accounts(claims, paid) returns accounts
      and amounts[claimant] is some(wait) {
    award = awards[claimant].value()
    a_formula_explains(schedule, supply)
    prove every formula: Formula {
      if explains(formula, schedule, supply.value(), awards) {
        award.is_at_most(whole(paid[claimant])) == cost(paid, awards).is_at_most(wait.value())
      }
    } by {
      top_ups.same_cost(formula, claims, paid, accounts, awards)
      waiting.cost_shows_the_wait(formula, rule, accounts, amounts, claimant, cost(paid, awards))
      top_ups.same_comparison(
        award,
        formula.value(claims[claimant]),
        whole(paid[claimant]),
        whole(paid[claimant]),
      )
    }
  }
}

pub proof fn catching_up_takes_just_enough(schedule: Schedule, paid: [Int], supply: Fraction) {
  claims = schedule.claims
  rule = schedule.rule
  new_money = supply.value().minus(whole(paid.sum()))

  claim if schedule.awards_at(supply) returns awards
      and catch_up(claims, paid, rule) returns needed {
    (new_money.top >= 0 and cover(rule, claims, paid, awards))
      == needed.value().is_at_most(new_money)
  }

  if schedule.awards_at(supply) returns awards
      and catch_up(claims, paid, rule) returns needed
      and open_accounts(claims, paid) returns accounts {
    account.accounts_add_up(claims, paid, accounts)
    prove needed.value().is_at_most(new_money)
      == is_enough(accounts, rule, accounts.size, supply.value())
    a_formula_explains(schedule, supply)
    prove every formula: Formula {
      if explains(formula, schedule, supply.value(), awards) {
        (new_money.top >= 0 and cover(rule, claims, paid, awards))
          == is_enough(accounts, rule, accounts.size, supply.value())
      }
    } by {
      catching_up.supply_shows_who_has_caught_up(
        formula,
        rule,
        claims,
        paid,
        accounts,
        supply.value(),
        awards,
      )
    }
  }
}

// The proof goes by way of the exact division, so it supposes that this returns too.
pub proof fn a_whole_division_leaves_little_to_catch_up(claims: [Int], supply: Int) {
  claim if divide_whole(claims, supply, :contested_garment) returns paid
      and divide(claims, supply, :contested_garment) returns _
      and catch_up(claims, paid, :contested_garment) returns needed {
    needed.value().is_at_most(whole(claims.size))
  }

  rule = Rule.contested_garment
  if divide_whole(claims, supply, rule) returns paid
      and divide(claims, supply, rule) returns awards
      and catch_up(claims, paid, rule) returns needed
      and Schedule.new(claims, rule) returns schedule
      and open_accounts(claims, paid) returns accounts {
    enough = whole(paid.sum() + claims.size)
    account.accounts_add_up(claims, paid, accounts)
    a_formula_explains(schedule, Fraction.from_int(supply))
    prove every formula: Formula {
      if explains(formula, schedule, whole(supply), awards) {
        is_enough(accounts, rule, accounts.size, enough)
      }
    } by {
      catching_up.a_unit_each_is_enough(formula, claims, paid, accounts, awards)
    }

    prove is_enough(accounts, rule, accounts.size, enough)
    prove needed.value().is_at_most(enough.minus(whole(paid.sum())))
  }
}

// All the money can be more than an Int holds, so it takes a schedule to divide it.
pub proof fn a_whole_round_puts_what_is_due_first(
  schedule: Schedule,
  paid: [Int],
  new_money: Int,
  all_money: Fraction,
) {
  require all_money.value().equals(whole(paid.sum() + new_money))
  claim if schedule.awards_at(all_money) returns awards
      and pay_round_whole(schedule.claims, paid, new_money, schedule.rule) returns units {
    round_promises.put_dues_first(paid, awards, units)
  }

  (claims, rule) = (schedule.claims, schedule.rule)
  if schedule.awards_at(all_money) returns awards
      and pay_round_whole(claims, paid, new_money, rule) returns units
      and open_accounts(claims, paid) returns accounts {
    a_division_explains_a_whole_round(schedule, paid, new_money, all_money)
    prove every division: Formula {
      if are_paid(division, accounts, new_money, rule, units) and division.gives(claims, awards) {
        round_promises.put_dues_first(paid, awards, units)
      }
    } by {
      dues.dues_come_first(division, claims, paid, accounts, new_money, rule, awards, units)
    }
  }
}

// A top-up that's rounded down is what's due, and someone who has their award has no remainder.
pub proof fn enough_for_what_is_due_is_rounded_as_one_division(
  schedule: Schedule,
  paid: [Int],
  new_money: Int,
  all_money: Fraction,
) {
  (claims, rule) = (schedule.claims, schedule.rule)
  favors_smaller = promises.equalizes_losses(rule, claims, paid.sum() + new_money)

  require all_money.value().equals(whole(paid.sum() + new_money))

  claim if schedule.awards_at(all_money) returns awards
      and pay_round_whole(claims, paid, new_money, rule) returns units
      and total_due(paid, awards) <= new_money {
    are_rounded(claims, round_promises.top_ups(paid, awards), units, favors_smaller)
  }

  if schedule.awards_at(all_money) returns awards
      and pay_round_whole(claims, paid, new_money, rule) returns units
      and total_due(paid, awards) <= new_money
      and open_accounts(claims, paid) returns accounts {
    a_division_explains_a_whole_round(schedule, paid, new_money, all_money)
    prove every division: Formula {
      if are_paid(division, accounts, new_money, rule, units) and division.gives(claims, awards) {
        are_rounded(claims, round_promises.top_ups(paid, awards), units, favors_smaller)
      }
    } by {
      dues.enough_is_rounded(division, claims, paid, accounts, new_money, rule, awards, units)
    }
  }
}

pub proof fn less_than_is_due_tops_everyone_up_to_one_level(
  schedule: Schedule,
  paid: [Int],
  new_money: Int,
  all_money: Fraction,
  level: Fraction,
) {
  (claims, rule) = (schedule.claims, schedule.rule)

  require all_money.value().equals(whole(paid.sum() + new_money))

  claim if schedule.awards_at(all_money) returns awards
      and schedule.awards_at(level) returns shares
      and pay_round_whole(claims, paid, new_money, rule) returns units
      and new_money < total_due(paid, awards)
      and stopped_cost(paid, awards, shares).equals(whole(new_money)) {
    favors_smaller = round_promises.equalizes_losses(rule, claims, paid, awards, new_money)
    are_rounded(claims, stopped_top_ups(paid, awards, shares), units, favors_smaller)
  }

  if schedule.awards_at(all_money) returns awards
      and schedule.awards_at(level) returns shares
      and pay_round_whole(claims, paid, new_money, rule) returns units
      and new_money < total_due(paid, awards)
      and stopped_cost(paid, awards, shares).equals(whole(new_money))
      and open_accounts(claims, paid) returns accounts {
    favors_smaller = round_promises.equalizes_losses(rule, claims, paid, awards, new_money)
    a_division_explains_a_whole_round(schedule, paid, new_money, all_money)
    a_formula_explains(schedule, level)
    prove every division: Formula, formula: Formula {
      if are_paid(division, accounts, new_money, rule, units)
          and division.gives(claims, awards)
          and explains(formula, schedule, level.value(), shares) {
        are_rounded(claims, stopped_top_ups(paid, awards, shares), units, favors_smaller)
      }
    } by {
      dues.too_little_is_rounded(
        division, formula, claims, paid, accounts, new_money, rule, awards, shares, units,
      )
    }
  }
}

proof fn a_division_explains_a_whole_round(
  schedule: Schedule,
  paid: [Int],
  new_money: Int,
  all_money: Fraction,
) {
  (claims, rule) = (schedule.claims, schedule.rule)

  require all_money.value().equals(whole(paid.sum() + new_money))

  claim if schedule.awards_at(all_money) returns awards
      and pay_round_whole(claims, paid, new_money, rule) returns units
      and open_accounts(claims, paid) returns accounts {
    any division: Formula {
      are_paid(division, accounts, new_money, rule, units) and division.gives(claims, awards)
    }
  }

  if schedule.awards_at(all_money) returns awards
      and pay_round_whole(claims, paid, new_money, rule) returns units
      and open_accounts(claims, paid) returns accounts {
    a_formula_explains(schedule, all_money)
    prove any division: Formula { are_paid(division, accounts, new_money, rule, units) }
    prove every division: Formula, formula: Formula {
      if are_paid(division, accounts, new_money, rule, units)
          and explains(formula, schedule, all_money.value(), awards) {
        division.gives(claims, awards)
      }
    } by {
      dues.division_gives_the_awards(
        division,
        formula,
        claims,
        paid,
        accounts,
        new_money,
        rule,
        all_money.value(),
        awards,
      )
    }
  }
}

// Pays a round in whole units for each amount, from nothing, and returns what everyone has
// received.
pub fn whole_rounds_keep_the_claims_in_order(
  claims: [Int],
  amounts: [Int],
  rule: Rule,
) -> List<Int> {
  require every claimed in claims { claimed >= 0 }
  claim if succeeds { promises.whole_awards_are_fair(claims, result) }

  var paid = List.filled(claims.size, 0)
  for new_money in amounts {
    // Having been paid nothing is in order, and each round keeps the order that it finds.
    invariant promises.whole_awards_are_fair(claims, paid)

    payments = pay_round_whole(claims, paid, new_money, rule)
    paid = List.filled_by(claims.size, i => paid[i] + payments[i])
  }

  paid
}

pub proof fn a_first_round_is_a_division(claims: [Int], paid: [Int], supply: Int, rule: Rule) {
  require is_nothing(paid)
  claim if pay_round(claims, paid, supply, rule) returns payments
      and divide(claims, supply, rule) returns awards {
    payments == awards
  }

  if pay_round(claims, paid, supply, rule) returns payments
      and divide(claims, supply, rule) returns awards
      and Schedule.new(claims, rule) returns schedule {
    a_round_tops_everyone_up_to_one_supply(schedule, paid, supply, Fraction.from_int(supply))
    first_round.payments_are_the_awards(claims, paid, supply, awards, payments)
    prove every i in 0..claims.size { payments[i] == awards[i] } by {
      fractions_are_equal_when_their_values_are(payments[i], awards[i])
    }
  }
}

pub proof fn a_first_whole_round_is_a_whole_division(
  claims: [Int],
  paid: [Int],
  supply: Int,
  rule: Rule,
) {
  require is_nothing(paid)
  claim if pay_round_whole(claims, paid, supply, rule) returns units
      and divide_whole(claims, supply, rule) returns rounded
      and divide(claims, supply, rule) returns _ {
    units == rounded
  }

  if pay_round_whole(claims, paid, supply, rule) returns units
      and divide_whole(claims, supply, rule) returns rounded
      and divide(claims, supply, rule) returns exact
      and Schedule.new(claims, rule) returns schedule
      and open_accounts(claims, paid) returns accounts {
    first_round.nothing_adds_up(claims, paid)
    a_division_explains_a_whole_round(schedule, paid, supply, Fraction.from_int(supply))
    prove every division: Formula {
      if are_paid(division, accounts, supply, rule, units) and division.gives(claims, exact) {
        every i in 0..claims.size { promises.is_rounding(units[i], exact[i].value()) }
          and promises.spare_units_go_in_order(rule, claims, supply, exact, units)
      }
    } by {
      dues.first_payments_are_rounded_awards(
        division, claims, paid, accounts, supply, rule, exact, units,
      )
    }

    first_round.there_is_one_rounding(
      claims,
      exact,
      promises.equalizes_losses(rule, claims, supply),
      units,
      rounded,
    )
  }
}

pub proof fn the_others_get_a_small_claim_or_their_share_of_one_supply(
  claims: [Int],
  supply: Int,
  limit: Int,
  others: Schedule,
  level: Fraction,
) {
  rule = others.rule

  require others.claims == limit_promises.others(claims, limit)

  claim if divide_with_limit(claims, supply, limit, rule) returns awards
      and others.awards_at(level) returns shares {
    limit_promises.go_by(claims, supply, limit, shares, awards)
  }

  if divide_with_limit(claims, supply, limit, rule) returns awards
      and others.awards_at(level) returns shares
      and set_aside(claims, supply, limit) returns rest
      and raise_the_others(claims, limit, rest.supply) returns some(start)
      and topping_up.solve(start.accounts, [], start.left, rule) returns round {
    a_formula_explains(others, level)
    prove every formula: Formula {
      if explains(formula, others, level.value(), shares) {
        limit_promises.go_by(claims, supply, limit, shares, awards)
      }
    } by {
      small_claims.awards_go_by_the_shares(
        rule, claims, supply, limit, start, formula, shares, round, awards,
      )
    }
  }
}

pub proof fn a_refusal_names_the_first_short_claim(
  claims: [Int],
  supply: Int,
  limit: Int,
  rule: Rule,
  others: [Int],
  left: Int,
) {
  require others == limit_promises.others(claims, limit),
    left == supply - small_total(claims, limit)
  claim if divide_with_limit(claims, supply, limit, rule) fails :less_than_a_small_claim(at)
      and divide(others, left, rule) returns shares {
    is_first_short(claims, limit, shares.map(award => award.value()), at)
  }

  if set_aside(claims, supply, limit) returns rest
      and divide(rest.claims, left, rule) returns awards
      and divide(others, left, rule) returns shares {
    zero_claims.change_no_award(rule, claims, limit, rest.claims, left, shares, awards)

    // So the code finds an award short just where the others' own division is.
    prove every i in 0..claims.size {
      limit_promises.is_short(claims, limit, shares.map(award => award.value()), i)
        == small_claims.is_short(claims, limit, awards, i)
    }

    if supply < least_total(claims, limit) {
      small_claims.someone_is_short(claims, supply, limit, rest, awards)
    }
  }
}

// The proof goes by way of the exact divisions, so it supposes that they return too. Their own
// claims show that they aren't refused here.
pub proof fn a_whole_refusal_names_the_first_short_claim(
  claims: [Int],
  supply: Int,
  limit: Int,
  rule: Rule,
  others: [Int],
  left: Int,
) {
  require others == limit_promises.others(claims, limit),
    left == supply - small_total(claims, limit)
  claim if divide_whole_with_limit(claims, supply, limit, rule) fails :less_than_a_small_claim(at)
      and divide_whole(others, left, rule) returns shares
      and divide(others, left, rule) returns _
      and set_aside(claims, supply, limit) returns rest
      and divide(rest.claims, left, rule) returns _ {
    is_first_short(claims, limit, shares.map(award => whole(award)), at)
  }

  if set_aside(claims, supply, limit) returns rest
      and divide(rest.claims, left, rule) returns awards
      and divide(others, left, rule) returns shares
      and divide_whole(rest.claims, left, rule) returns whole_awards
      and divide_whole(others, left, rule) returns whole_shares {
    zero_claims.change_no_award(rule, claims, limit, rest.claims, left, shares, awards)
    zero_claims.change_no_rounding(
      rule, claims, limit, rest.claims, left, shares, awards, whole_shares, whole_awards,
    )

    prove every i in 0..claims.size {
      limit_promises.is_short(claims, limit, whole_shares.map(award => whole(award)), i)
        == (claims[i] > limit and limit_promises.falls_short(claims, limit, whole(whole_awards[i])))
    }

    a_whole_refusal_goes_by_the_rest(claims, supply, limit, rule)
  }
}

proof fn a_whole_refusal_goes_by_the_rest(claims: [Int], supply: Int, limit: Int, rule: Rule) {
  claim if divide_whole_with_limit(claims, supply, limit, rule) fails :less_than_a_small_claim(at)
      and set_aside(claims, supply, limit) returns rest
      and divide_whole(rest.claims, rest.supply, rule) returns units {
    0 <= at < claims.size and every i in 0..=at {
      (i == at)
        == (claims[i] > limit and limit_promises.falls_short(claims, limit, whole(units[i])))
    }
  }

  if supply < least_total(claims, limit)
      and set_aside(claims, supply, limit) returns rest
      and divide_whole(rest.claims, rest.supply, rule) returns units {
    shares = units.map(Fraction.from_int)
    small_claims.whole_shares_add_up(units, shares)
    small_claims.someone_is_short(claims, supply, limit, rest, shares)
  }
}

pub proof fn a_limit_without_small_claims_changes_nothing(
  claims: [Int],
  supply: Int,
  limit: Int,
  rule: Rule,
) {
  require limit == 0 or (limit > 0 and every claimed in claims { claimed > limit })
  claim if divide(claims, supply, rule) returns awards {
    divide_with_limit(claims, supply, limit, rule) == awards
  }

  claim if divide_whole(claims, supply, rule) returns awards
      and divide(claims, supply, rule) returns _
      and divide_with_limit(claims, supply, limit, rule) returns _ {
    divide_whole_with_limit(claims, supply, limit, rule) == awards
  }

  if divide(claims, supply, rule) returns awards {
    small_claims.nobody_is_raised(rule, claims, supply, limit)
    if divide_with_limit(claims, supply, limit, rule) returns same
        and set_aside(claims, supply, limit) returns rest
        and raise_the_others(claims, limit, rest.supply) returns some(start)
        and topping_up.solve(start.accounts, [], start.left, rule) returns formula {
      rounding.first_top_ups_are_awards(formula, claims, start.accounts)
      formulas.awards_follow(formula, rule, claims, same)
      growth.awards_grow(rule, claims, whole(supply), whole(supply), same, awards)
      growth.awards_grow(rule, claims, whole(supply), whole(supply), awards, same)
      prove every i in 0..claims.size { same[i] == awards[i] } by {
        fractions_are_equal_when_their_values_are(same[i], awards[i])
      }

      prove same == awards
      if divide_whole(claims, supply, rule) returns rounded
          and divide_whole_with_limit(claims, supply, limit, rule) returns units {
        favors_smaller = promises.equalizes_losses(rule, claims, supply)
        first_round.there_is_one_rounding(claims, awards, favors_smaller, units, rounded)
      }
    }
  }
}

pub proof fn more_supply_is_never_refused(
  claims: [Int],
  less: Int,
  more: Int,
  limit: Int,
  rule: Rule,
) {
  require less <= more
  claim if divide_with_limit(claims, less, limit, rule) returns _ {
    not (divide_with_limit(claims, more, limit, rule) fails _)
  }

  claim if divide_whole_with_limit(claims, less, limit, rule) returns _ {
    not (divide_whole_with_limit(claims, more, limit, rule) fails _)
  }
}

pub proof fn more_supply_never_lowers_an_award_with_a_limit(
  claims: [Int],
  less: Int,
  more: Int,
  limit: Int,
  rule: Rule,
) {
  require less <= more
  claim if divide_with_limit(claims, less, limit, rule) returns before
      and divide_with_limit(claims, more, limit, rule) returns after {
    never_fall(before, after)
  }

  if divide_with_limit(claims, less, limit, rule) returns before
      and divide_with_limit(claims, more, limit, rule) returns after
      and set_aside(claims, less, limit) returns less_rest
      and set_aside(claims, more, limit) returns more_rest
      and raise_the_others(claims, limit, less_rest.supply) returns some(a)
      and raise_the_others(claims, limit, more_rest.supply) returns some(b)
      and topping_up.solve(a.accounts, [], a.left, rule) returns first
      and topping_up.solve(b.accounts, [], b.left, rule) returns second {
    prove a.accounts == b.accounts
    scaling_keeps_order(
      account.payable(a.accounts, a.left),
      account.payable(a.accounts, b.left),
      first.scale() * second.scale(),
    )
    small_claims.totals_grow(rule, a.accounts, first, second, before, after)
  }
}

pub proof fn a_fraction_is_in_lowest_terms(fraction: Fraction, same: Ratio) {
  require same.bottom > 0, same.equals(fraction.value())
  claim 0 < fraction.value().bottom <= same.bottom

  gcd.has_the_least_denominator(
    fraction.value().top,
    fraction.value().bottom,
    same.top,
    same.bottom,
  )
}

pub proof fn fractions_are_equal_when_their_values_are(a: Fraction, b: Fraction) {
  claim (a == b) == a.value().equals(b.value())

  a.numerator.equals_by_value(b.numerator)
  a.denominator.equals_by_value(b.denominator)

  // Neither denominator is greater than the other.
  if a.value().equals(b.value()) {
    a_fraction_is_in_lowest_terms(a, b.value())
    a_fraction_is_in_lowest_terms(b, a.value())
  }
}
