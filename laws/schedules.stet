// Laws about how the awards change as the supply grows, and about the stages and breakpoints that
// describe that.

part of proved

pub proof fn more_supply_never_lowers_an_award(claims: [Int], less: Int, more: Int, rule: Rule) {
  require less <= more
  claim if divide(claims, less, rule) returns before and divide(claims, more, rule) returns after {
    never_fall(before, after)
  }

  if divide(claims, less, rule) returns before and divide(claims, more, rule) returns after {
    growth.awards_grow(rule, claims, whole(less), whole(more), before, after)
  }
}

// The same goes for supplies that aren't whole.
pub proof fn a_schedule_never_falls(schedule: Schedule, less: Fraction, more: Fraction) {
  require less.value().is_at_most(more.value())
  claim if schedule.awards_at(less) returns before and schedule.awards_at(more) returns after {
    never_fall(before, after)
  }

  if schedule.awards_at(less) returns before and schedule.awards_at(more) returns after {
    growth.awards_grow(schedule.rule, schedule.claims, less.value(), more.value(), before, after)
  }
}

pub proof fn the_stages_describe_the_awards(schedule: Schedule, claimant: Int, supply: Fraction) {
  require 0 <= claimant < schedule.claims.size
  claim if schedule.award_at(claimant, supply) returns award
      and schedule.stages(claimant) returns stages {
    part = Share { claimed: schedule.claims[claimant], award: award.value() }
    foretell(stages, supply.value(), part.treatment(schedule.rule))
  }
}

pub proof fn a_stage_opens_with_its_award(schedule: Schedule, claimant: Int, stage: Stage) {
  require 0 <= claimant < schedule.claims.size
  claim if schedule.stages(claimant) returns stages and stages.has(stage) {
    stage.from.value().top >= 0
      and if schedule.award_at(claimant, stage.from) returns award {
        award.value()
          .equals(opening_award(schedule.rule, schedule.claims[claimant], stage.treatment))
      }
  }
}

pub proof fn every_stage_starts_at_a_breakpoint(
  schedule: Schedule,
  claimant: Int,
  supply: Fraction,
) {
  require 0 <= claimant < schedule.claims.size
  claim if schedule.stages(claimant) returns stages and schedule.breakpoints() returns breakpoints {
    if starts_a_stage(stages, supply.value()) { is_listed(breakpoints, supply.value()) }
  }
}

pub proof fn every_breakpoint_starts_a_stage(schedule: Schedule, supply: Fraction) {
  claim if schedule.breakpoints() returns breakpoints and is_listed(breakpoints, supply.value()) {
    supply.value().top == 0 or any claimant in 0..schedule.claims.size {
      if schedule.stages(claimant) returns stages { starts_a_stage(stages, supply.value()) }
    }
  }
}

// `less` and `more` can be two neighboring breakpoints, or any supplies from one to the other.
pub proof fn awards_move_in_straight_lines(
  schedule: Schedule,
  claimant: Int,
  less: Fraction,
  between: Fraction,
  more: Fraction,
) {
  require 0 <= claimant < schedule.claims.size
  require less.value().is_at_most(between.value()), between.value().is_at_most(more.value())
  claim if schedule.breakpoints() returns breakpoints
      and has_none_between(breakpoints, less.value(), more.value())
      and schedule.award_at(claimant, less) returns first
      and schedule.award_at(claimant, between) returns second
      and schedule.award_at(claimant, more) returns third {
    are_in_line(point(less, first), point(between, second), point(more, third))
  }

  if schedule.breakpoints() returns breakpoints
      and has_none_between(breakpoints, less.value(), more.value())
      and schedule.award_at(claimant, less) returns first
      and schedule.award_at(claimant, between) returns second
      and schedule.award_at(claimant, more) returns third {
    from = less.value()
    scaled.is_transitive(from, between.value(), more.value())

    award_is_on_its_line(schedule, claimant, from, less)
    award_is_on_its_line(schedule, claimant, from, between)
    award_is_on_its_line(schedule, claimant, from, more)
    lines.points_are_in_line(
      line_from(schedule, claimant, from),
      point(less, first),
      point(between, second),
      point(more, third),
    )
  }
}
