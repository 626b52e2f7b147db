// How one rule treats one set of claims, at every supply.

part proofs/schedule

import ./account { Account }
import ./fraction { Fraction, Ratio }
import ./ladder { Ladder }
import ./promises { Share }
import ./proofs/first_round
import ./proofs/formulas
import ./proofs/lines
import ./proofs/scaled
import ./proofs/treatments
import ./proofs/vessels { Line }
import ./refusal { Refusal }
import ./rounding
import ./rules { Formula, Rule }
import ./stages { Stage, stages_of, treatment_at }

// A claimant is named by the position of their claim, from 0.
pub type Schedule { pub readonly claims: List<Int>, pub readonly rule: Rule, ladder: Ladder }
  claim is_permutation(@ladder.rungs, @claims)
  claim every claimed in @claims { claimed >= 0 }

pub fn Schedule.new(claims: [Int], rule: Rule) -> Schedule fails Refusal {
  claim terminates
  claim fails == claims.any(claimed => claimed < 0)
  claim if fails :negative_claim(at) { promises.is_first_negative(claims, at) }
  claim if fails Refusal(refusal) { refusal is :negative_claim(_) }
  claim if succeeds { result.claims == claims and result.rule == rule }

  if claims.find_where(claimed => claimed < 0) is some(at) { fail :negative_claim(at) }
  Schedule { claims, rule, ladder: Ladder.new(claims) }
}

// Returns each claim's exact award at this supply, which needn't be whole.
pub fn Schedule.awards_at(self, supply: Fraction) -> List<Fraction> fails Refusal {
  claim terminates
  claim fails == (supply.value().top < 0)
  claim if fails Refusal(refusal) { refusal == :negative_supply }
  claim if succeeds { promises.add_up(@claims, supply.value(), result) }
  claim if succeeds { promises.stay_within(@claims, result) }
  claim if succeeds { promises.keep_order(@claims, result) }
  claim if succeeds { promises.follow(@rule, @claims, result) }

  formula = @formula_at(supply)
  awards = formula.awards(@claims)
  proof formulas.awards_add_up(formula, @claims, supply.value(), awards)
  proof formulas.awards_are_fair(formula, @claims, awards)
  proof formulas.awards_follow(formula, @rule, @claims, awards)
  awards
}

// Returns one claimant's exact award, without working out the others.
pub fn Schedule.award_at(self, claimant: Int, supply: Fraction) -> Fraction fails Refusal {
  require 0 <= claimant < @claims.size
  claim terminates
  claim fails == (supply.value().top < 0)
  claim if fails Refusal(refusal) { refusal == :negative_supply }
  claim if succeeds and @awards_at(supply) returns awards { result == awards[claimant] }
  claim if succeeds {
    Share { claimed: @claims[claimant], award: result.value() }.treatment(@rule)
      == treatment_at(@ladder.rungs, @rule, @claims[claimant], supply.value())
  }

  claim if succeeds {
    Share { claimed: @claims[claimant], award: result.value() }.is_within()
  }

  claim if succeeds and supply.value().top == 0 { result.value().top == 0 }

  formula = @formula_at(supply)
  award = formula.award(@claims[claimant])
  proof treatments.award_shows_its_treatment(formula, @rule, @ladder.rungs, supply.value(), Share {
    claimed: @claims[claimant],
    award: award.value(),
  })

  proof formulas.award_is_covered(formula, @claims, claimant, supply.value(), award.value())

  award
}

// Returns each claim's award in whole units, rounded up or down so that they keep their total.
pub fn Schedule.whole_awards_at(self, supply: Int) -> List<Int> fails Refusal {
  claim terminates
  claim fails == (supply < 0)
  claim if fails Refusal(refusal) { refusal == :negative_supply }
  claim if succeeds { result.sum() == min(supply, @claims.sum()) }
  claim if succeeds { promises.whole_awards_are_fair(@claims, result) }
  claim if succeeds and @awards_at(Fraction.from_int(supply)) returns exact {
    every i in 0..@claims.size { promises.is_rounding(result[i], exact[i].value()) }
  }

  claim if succeeds and @awards_at(Fraction.from_int(supply)) returns exact {
    promises.spare_units_go_in_order(@rule, @claims, supply, exact, result)
  }

  claim if succeeds {
    any formula: Formula { explains_whole(formula, self, supply, result) }
  }

  formula = @formula_at(Fraction.from_int(supply))
  accounts = @claims.map(account.unpaid)
  prove accounts == unpaid_accounts(self)
  proof rounding.first_top_ups_are_awards(formula, @claims, accounts)
  payable = Int(min(i128(supply), @ladder.total()))
  prove payable == min(supply, @claims.sum())
  prove formula.scaled_total(@claims) == payable * formula.scale()
  awards = rounding.round(formula, accounts, [], payable)
  prove explains_whole(formula, self, supply, awards)
  proof rounding.first_awards_are_fair(formula, @claims, accounts, awards)
  proof if @awards_at(Fraction.from_int(supply)) returns exact {
    favors_smaller = promises.equalizes_losses(@rule, @claims, supply)
    prove formula.gives(@claims, exact)
    rounding.awards_are_rounded(formula, favors_smaller, @claims, accounts, exact, awards)
  }

  awards
}

// Returns the stages that a claimant goes through as the supply grows. The first is from 0, each
// has a different treatment from the one before, and in the last they're paid in full.
pub fn Schedule.stages(self, claimant: Int) -> List<Stage> {
  require 0 <= claimant < @claims.size
  claim terminates
  claim promises.progress(result)
  claim every supply: Ratio {
    if supply.bottom > 0 {
      promises.foretell(
        result,
        supply,
        treatment_at(@ladder.rungs, @rule, @claims[claimant], supply),
      )
    }
  }

  claim every stage in result {
    stages.opens(@ladder.rungs, @rule, @claims[claimant], stage.from.value(), stage.treatment)
  }

  claim every supply: Ratio {
    if supply.bottom > 0 {
      promises.starts_a_stage(result, supply)
        == stages.is_stage_start(@ladder.rungs, @rule, @claims[claimant], supply)
    }
  }

  stages_of(@ladder, @rule, @claims[claimant])
}

// Returns 0, and then each supply at which anyone's treatment changes, up to the total claimed.
// Between one and the next, every award moves in a straight line.
pub fn Schedule.breakpoints(self) -> List<Fraction> {
  claim terminates
  claim promises.rise_from_zero(result)
  claim every supply: Ratio {
    if supply.bottom > 0 {
      promises.is_listed(result, supply) == stages.is_breakpoint(@ladder.rungs, @rule, supply)
    }
  }

  stages.breakpoints(@ladder, @rule)
}

fn Schedule.formula_at(self, supply: Fraction) -> Formula fails Refusal {
  claim fails == (supply.value().top < 0)
  claim if fails Refusal(refusal) { refusal == :negative_supply }
  claim if succeeds {
    result.suits(@rule) and result.hands_out(@claims, supply.value())
  }

  claim if succeeds { result.hands_out(@ladder.rungs, supply.value()) }
  claim if succeeds { result.suits_half(@claims.sum(), supply.value()) }
  claim if succeeds and supply.value().bottom == 1 { result.scale() <= i128.max_value() }
  claim if succeeds {
    (result.shape == :in_full)
      == (supply.value().top >= @ladder.rungs.sum() * supply.value().bottom)
  }

  if supply.compare(Fraction.from_int(0)) < 0 { fail :negative_supply }
  rules.solve(@ladder, @rule, supply)
}
