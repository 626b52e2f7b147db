// Divides a supply among claims that add up to more than there is.
//
// Claims and the supply are whole numbers of your smallest unit, such as cents. Awards are exact
// fractions of that unit, and are listed in the same order as the claims.

pub module

must only panic explicitly

import ./fraction
import ./ladder { Ladder }
import ./promises { whole }
import ./proofs/formulas
import ./rules

pub type Rule = rules.Rule
pub type Fraction = fraction.Fraction

// A fraction as claims see it. Code has no use for it.
pub type Ratio = fraction.Ratio

// negative_claim holds the position of the first claim that's below zero.
pub type Refusal = negative_claim(Int) | negative_supply

Refusal is Shown {
  fn text(self) -> Text {
    match self {
      :negative_claim(at) => "the claim at position {at} is negative"
      :negative_supply => "the supply is negative"
    }
  }
}

// Returns each claim's exact award.
pub fn divide(claims: [Int], supply: Int, rule: Rule) -> List<Fraction> fails Refusal {
  claim fails == (supply < 0 or claims.any(claimed => claimed < 0))
  claim if succeeds { promises.add_up(claims, whole(supply), result) }
  claim if succeeds { promises.follow(rule, claims, result) }
  claim if succeeds {
    promises.stay_within(claims, result) and promises.keep_order(claims, result)
  }

  ladder = checked_ladder(claims)
  formula = rules.solve(ladder, rule, checked_supply(supply))
  awards = formula.awards(claims)
  proof permutation_sum(ladder.rungs, claims, claimed => formula.scaled_award(claimed))
  proof formulas.awards_add_up(formula, claims, whole(supply), awards)
  proof formulas.awards_are_fair(formula, claims, awards)
  proof formulas.awards_follow(formula, rule, claims, awards)
  awards
}

fn checked_ladder(claims: [Int]) -> Ladder fails Refusal {
  if claims.find_where(claimed => claimed < 0) is some(at) { fail :negative_claim(at) }
  Ladder.new(claims)
}

fn checked_supply(supply: Int) -> Fraction fails Refusal {
  if supply < 0 { fail :negative_supply }
  Fraction.from_int(supply)
}
