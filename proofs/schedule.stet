// Carries the lemmas about straight lines over to a schedule's own calls.

part of schedule

// The line that a claimant's award follows, from this supply to the next breakpoint.
pub spec fn line_from(schedule: Schedule, claimant: Int, from: Ratio) -> Line {
  require 0 <= claimant < schedule.claims.size

  lines.line_from(schedule.ladder.rungs, schedule.rule, schedule.claims[claimant], from)
}

pub proof fn award_is_on_its_line(schedule: Schedule, claimant: Int, from: Ratio, to: Fraction) {
  require 0 <= claimant < schedule.claims.size
  require from.top >= 0, from.bottom > 0, from.is_at_most(to.value())
  claim if schedule.breakpoints() returns breakpoints
      and promises.has_none_between(breakpoints, from, to.value())
      and schedule.award_at(claimant, to) returns award {
    lines.is_on(line_from(schedule, claimant, from), promises.point(to, award))
  }

  rungs = schedule.ladder.rungs
  claimed = schedule.claims[claimant]
  if schedule.breakpoints() returns breakpoints
      and promises.has_none_between(breakpoints, from, to.value())
      and schedule.award_at(claimant, to) returns award
      and schedule.formula_at(to) returns formula {
    all_are_steady(rungs, schedule.rule, breakpoints, from, to.value())
    lines.award_is_on_its_line(formula, rungs, schedule.rule, claimed, from, to.value())
    scaled.equals_is_transitive(
      award.value(),
      formula.value(claimed),
      line_from(schedule, claimant, from).at(to.value()),
    )
  }
}

proof fn all_are_steady(
  claims: [Int],
  rule: Rule,
  breakpoints: [Fraction],
  from: Ratio,
  to: Ratio,
) {
  require from.top >= 0,
    from.bottom > 0,
    to.bottom > 0,
    promises.has_none_between(breakpoints, from, to)
  require every supply: Ratio {
    if supply.bottom > 0 {
      promises.is_listed(breakpoints, supply) == stages.is_breakpoint(claims, rule, supply)
    }
  }

  claim every claimed in claims { lines.is_steady(claims, rule, claimed, from, to) }

  prove every supply: Ratio {
    if supply.bottom > 0 and promises.is_listed(breakpoints, supply) {
      lines.is_outside(supply, from, to)
    }
  }
}

// Whether these are the formula's awards, and it's the one by which the schedule divides the
// supply.
pub spec fn explains(
  formula: Formula,
  schedule: Schedule,
  supply: Ratio,
  awards: [Fraction],
) -> Bool {
  formula.suits(schedule.rule)
    and formula.gives(schedule.claims, awards)
    and formula.hands_out(schedule.claims, supply)
    and (formula.shape == :in_full) == promises.whole(schedule.claims.sum()).is_at_most(supply)
}

pub proof fn a_formula_explains(schedule: Schedule, supply: Fraction) {
  claim if schedule.awards_at(supply) returns awards {
    any formula: Formula { explains(formula, schedule, supply.value(), awards) }
  }

  if schedule.awards_at(supply) returns awards and schedule.formula_at(supply) returns formula {
    prove schedule.ladder.rungs.sum() == schedule.claims.sum()
    prove explains(formula, schedule, supply.value(), awards)
  }
}

pub spec fn unpaid_accounts(schedule: Schedule) -> [Account] {
  schedule.claims.map(claimed => Account { claimed, paid: 0 })
}

// Whether the schedule divides the supply by this formula, and these whole awards round it.
pub spec fn explains_whole(
  formula: Formula,
  schedule: Schedule,
  supply: Int,
  awards: [Int],
) -> Bool {
  (claims, rule) = (schedule.claims, schedule.rule)
  favors_smaller = promises.equalizes_losses(rule, claims, supply)
  formula.suits(rule)
    and formula.scaled_total(claims) == min(supply, claims.sum()) * formula.scale()
    and first_round.is_rounded_to(formula, unpaid_accounts(schedule), favors_smaller, awards)
}
