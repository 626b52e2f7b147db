// Why an award shows the treatment that its stage names. It comes down to this: the level is below
// a claim exactly when the amount that's shared is too little to fill that claim.

import ../fraction { Ratio }
import ../ladder { held }
import ../promises { Share, whole }
import ../rules { Formula, Rule, total_by_shape }
import ../stages { treatment_at }
import ./scaled { same_landmarks, same_order }

pub proof fn award_shows_its_treatment(
  formula: Formula,
  rule: Rule,
  claims: [Int],
  supply: Ratio,
  part: Share,
) {
  require supply.bottom > 0, every claimed in claims { claimed >= 0 }
  require formula.suits(rule), formula.hands_out(claims, supply)
  require (formula.shape == :in_full) == (supply.top >= claims.sum() * supply.bottom)
  require claims.has(part.claimed),
    part.award.bottom > 0,
    part.award.equals(formula.value(part.claimed))
  claim part.treatment(rule) == treatment_at(claims, rule, part.claimed, supply)

  top = formula.level.top.value()
  bottom = formula.level.bottom.value()
  missing = claims.sum() * supply.bottom - supply.top
  same_landmarks(part, formula.scaled_award(part.claimed), formula.scale())
  same_order(part.award, formula.scaled_award(part.claimed), whole(0), 0, formula.scale())
  total_by_shape(formula, claims)
  if formula.shape == :capped_award {
    level_shows_amount(claims, part.claimed, top, bottom, supply.top, supply.bottom)
  } else if formula.shape == :capped_loss {
    level_shows_amount(claims, part.claimed, top, bottom, missing, supply.bottom)
  } else if formula.shape == :half_capped_award {
    level_shows_amount(claims, part.claimed, top, bottom, 2 * supply.top, supply.bottom)
  } else if formula.shape == :half_capped_loss {
    level_shows_amount(claims, part.claimed, top, bottom, 2 * missing, supply.bottom)
  } else if formula.shape == :proportion {
    prove top < bottom
  }
}

// The amount, amount / parts, reaches the level top / bottom.
pub proof fn level_shows_amount(
  claims: [Int],
  claimed: Int,
  top: Int,
  bottom: Int,
  amount: Int,
  parts: Int,
) {
  require claims.has(claimed), every each in claims { each >= 0 }
  require top >= 0, bottom > 0, parts > 0, held(claims, top, bottom) * parts == amount * bottom
  claim (top < claimed * bottom) == (amount < held(claims, claimed, 1) * parts)
  claim if amount > 0 { top > 0 }
  claim amount <= claims.sum() * parts and held(claims, claimed, 1) * parts <= claims.sum() * parts

  held_grows(claims, claimed, top, bottom)
  scaling_keeps_order(held(claims, top, bottom), held(claims, claimed, 1) * bottom, parts)
}

proof fn held_grows(claims: [Int], height: Int, top: Int, bottom: Int) {
  at_level = held(claims, top, bottom)
  at_height = held(claims, height, 1) * bottom

  require bottom > 0

  claim at_level <= claims.sum() * bottom and held(claims, height, 1) <= claims.sum()
  claim if top <= 0 { at_level <= 0 }
  claim if top >= height * bottom { at_level >= at_height } else { at_level <= at_height }
  claim if top < height * bottom and claims.has(height) { at_level < at_height }

  if claims.size > 0 { held_grows(claims[..claims.size - 1], height, top, bottom) }
}
