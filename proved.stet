// Laws that compare two calls of the package. This file is only here for its proofs.

import ./gcd
import ./promises {
  Share, are_in_line, foretell, has_none_between, is_listed, never_fall, opening_award, point,
  starts_a_stage, whole,
}
import ./proofs/growth
import ./proofs/lines
import ./proofs/scaled
import ./proofs/top_ups
import ./round_promises { go_by }
import ./rounds { open_accounts }
import ./rules { Formula }
import ./schedule { a_formula_explains, award_is_on_its_line, explains, line_from }
import ./shortfall { Fraction, Ratio, Rule, Schedule, Stage, divide, pay_round }

pub proof fn more_supply_never_lowers_an_award(claims: [Int], less: Int, more: Int, rule: Rule) {
  require less <= more
  claim if divide(claims, less, rule) returns before and divide(claims, more, rule) returns after {
    never_fall(before, after)
  }

  if divide(claims, less, rule) returns before and divide(claims, more, rule) returns after {
    growth.awards_grow(rule, claims, whole(less), whole(more), before, after)
  }
}

pub proof fn a_schedule_never_falls(schedule: Schedule, less: Fraction, more: Fraction) {
  require less.value().is_at_most(more.value())
  claim if schedule.awards_at(less) returns before and schedule.awards_at(more) returns after {
    never_fall(before, after)
  }

  if schedule.awards_at(less) returns before and schedule.awards_at(more) returns after {
    growth.awards_grow(schedule.rule, schedule.claims, less.value(), more.value(), before, after)
  }
}

pub proof fn the_stages_describe_the_awards(schedule: Schedule, claimant: Int, supply: Fraction) {
  require 0 <= claimant < schedule.claims.size
  claim if schedule.award_at(claimant, supply) returns award
      and schedule.stages(claimant) returns stages {
    part = Share { claimed: schedule.claims[claimant], award: award.value() }
    foretell(stages, supply.value(), part.treatment(schedule.rule))
  }
}

pub proof fn a_stage_opens_with_its_award(schedule: Schedule, claimant: Int, stage: Stage) {
  require 0 <= claimant < schedule.claims.size
  claim if schedule.stages(claimant) returns stages and stages.has(stage) {
    stage.from.value().top >= 0
      and if schedule.award_at(claimant, stage.from) returns award {
        award.value()
          .equals(opening_award(schedule.rule, schedule.claims[claimant], stage.treatment))
      }
  }
}

pub proof fn every_stage_starts_at_a_breakpoint(
  schedule: Schedule,
  claimant: Int,
  supply: Fraction,
) {
  require 0 <= claimant < schedule.claims.size
  claim if schedule.stages(claimant) returns stages and schedule.breakpoints() returns breakpoints {
    if starts_a_stage(stages, supply.value()) { is_listed(breakpoints, supply.value()) }
  }
}

pub proof fn every_breakpoint_starts_a_stage(schedule: Schedule, supply: Fraction) {
  claim if schedule.breakpoints() returns breakpoints and is_listed(breakpoints, supply.value()) {
    supply.value().top == 0 or any claimant in 0..schedule.claims.size {
      if schedule.stages(claimant) returns stages { starts_a_stage(stages, supply.value()) }
    }
  }
}

// `less` and `more` can be two neighboring breakpoints, or any supplies from one to the other.
pub proof fn awards_move_in_straight_lines(
  schedule: Schedule,
  claimant: Int,
  less: Fraction,
  between: Fraction,
  more: Fraction,
) {
  require 0 <= claimant < schedule.claims.size
  require less.value().is_at_most(between.value()), between.value().is_at_most(more.value())
  claim if schedule.breakpoints() returns breakpoints
      and has_none_between(breakpoints, less.value(), more.value())
      and schedule.award_at(claimant, less) returns first
      and schedule.award_at(claimant, between) returns second
      and schedule.award_at(claimant, more) returns third {
    are_in_line(point(less, first), point(between, second), point(more, third))
  }

  if schedule.breakpoints() returns breakpoints
      and has_none_between(breakpoints, less.value(), more.value())
      and schedule.award_at(claimant, less) returns first
      and schedule.award_at(claimant, between) returns second
      and schedule.award_at(claimant, more) returns third {
    from = less.value()
    scaled.is_transitive(from, between.value(), more.value())

    award_is_on_its_line(schedule, claimant, from, less)
    award_is_on_its_line(schedule, claimant, from, between)
    award_is_on_its_line(schedule, claimant, from, more)
    lines.points_are_in_line(
      line_from(schedule, claimant, from),
      point(less, first),
      point(between, second),
      point(more, third),
    )
  }
}

pub proof fn a_round_tops_everyone_up_to_one_supply(
  schedule: Schedule,
  paid: [Int],
  new_money: Int,
  supply: Fraction,
) {
  claims = schedule.claims
  rule = schedule.rule

  claim if schedule.awards_at(supply) returns awards
      and pay_round(claims, paid, new_money, rule) returns payments {
    go_by(paid, awards, payments)
  }

  if schedule.awards_at(supply) returns awards
      and pay_round(claims, paid, new_money, rule) returns payments
      and open_accounts(claims, paid) returns accounts
      and rounds.solve(accounts, new_money, rule) returns round {
    a_formula_explains(schedule, supply)
    prove every formula: Formula {
      if explains(formula, schedule, supply.value(), awards) { go_by(paid, awards, payments) }
    } by {
      top_ups.payments_go_by_the_awards(
        rule, claims, paid, accounts, formula, awards, round, payments,
      )
    }
  }
}

pub proof fn more_new_money_never_lowers_a_payment(
  claims: [Int],
  paid: [Int],
  less: Int,
  more: Int,
  rule: Rule,
) {
  require less <= more
  claim if pay_round(claims, paid, less, rule) returns before
      and pay_round(claims, paid, more, rule) returns after {
    never_fall(before, after)
  }

  if pay_round(claims, paid, less, rule) returns before
      and pay_round(claims, paid, more, rule) returns after
      and open_accounts(claims, paid) returns accounts
      and rounds.solve(accounts, less, rule) returns first
      and rounds.solve(accounts, more, rule) returns second {
    scaling_keeps_order(
      rounds.payable(accounts, less),
      rounds.payable(accounts, more),
      first.scale() * second.scale(),
    )
    top_ups.payments_grow(rule, accounts, first, second, before, after)
  }
}

pub proof fn a_fraction_is_in_lowest_terms(fraction: Fraction, same: Ratio) {
  require same.bottom > 0, same.equals(fraction.value())
  claim 0 < fraction.value().bottom <= same.bottom

  gcd.has_the_least_denominator(
    fraction.value().top,
    fraction.value().bottom,
    same.top,
    same.bottom,
  )
}

pub proof fn fractions_are_equal_when_their_values_are(a: Fraction, b: Fraction) {
  claim (a == b) == a.value().equals(b.value())

  a.numerator.equals_by_value(b.numerator)
  a.denominator.equals_by_value(b.denominator)

  // Neither denominator is greater than the other.
  if a.value().equals(b.value()) {
    a_fraction_is_in_lowest_terms(a, b.value())
    a_fraction_is_in_lowest_terms(b, a.value())
  }
}
