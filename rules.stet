// The four rules. At a given supply, each comes down to one formula from a claim to its award.

import big { Integer }
import ./fraction { Fraction, Ratio, ratio }
import ./ladder { Ladder, Level, held }

// - equal_awards: everyone gets the same, except that nobody gets more than their claim.
// - equal_losses: everyone loses the same, except that nobody loses more than their claim.
// - proportional: everyone gets the same fraction of their claim.
// - contested_garment: awards are equal up to half of each claim, and losses are equal beyond that.
pub type Rule = equal_awards | equal_losses | proportional | contested_garment

// What a claim of c is awarded at a level:
pub type Shape =
  | in_full            // c
  | proportion         // c * level
  | capped_award       // min(c, level)
  | capped_loss        // c - min(c, level)
  | half_capped_award  // min(c, level) / 2
  | half_capped_loss   // c - min(c, level) / 2

pub type Formula { pub readonly shape: Shape, pub readonly level: Level }
  claim @level.top.value() >= 0 and @level.bottom.value() > 0
  claim if @shape == :proportion { @level.top.value() <= @level.bottom.value() }

pub fn Formula.new(shape: Shape, take level: Level) -> Formula {
  proved require level.top.value() >= 0 and level.bottom.value() > 0
  proved require if shape == :proportion { level.top.value() <= level.bottom.value() }
  claim result.shape == shape and result.level == old level

  Formula { shape, level }
}

// Returns the formula by which the rule divides this supply.
pub fn solve(claims: Ladder, rule: Rule, supply: Fraction) -> Formula {
  proved require supply.value().top >= 0
  claim result.suits(rule) and result.hands_out(claims.rungs, supply.value())
  claim (result.shape == :in_full)
    == (supply.value().top >= claims.rungs.sum() * supply.value().bottom)
  claim result.suits_half(claims.rungs.sum(), supply.value())
  claim if supply.value().bottom == 1 { result.scale() <= i128.max_value() }

  // These three amounts are counted in parts of a unit, so that they're whole.
  parts = supply.denominator
  available = supply.numerator
  total = Integer.from_i128(claims.total()).mul(parts)
  missing = total.sub(available)

  (shape, level): (Shape, Level) = match rule {
    _ if missing.sign() <= 0 => (:in_full, Level { top: Integer.from_int(0), bottom: parts })
    :equal_awards => (:capped_award, claims.level(available, parts))
    :equal_losses => (:capped_loss, claims.level(missing, parts))
    :proportional => (:proportion, Level { top: available, bottom: total })

    // To share an amount among the half claims, share twice as much among the claims and halve it.
    :contested_garment => if available.compare(missing) <= 0 {
      (:half_capped_award, claims.level(available.mul_int(2), parts))
    } else {
      (:half_capped_loss, claims.level(missing.mul_int(2), parts))
    }
  }

  formula = Formula { shape, level }
  proof total_by_shape(formula, claims.rungs)
  formula
}

pub fn Formula.awards(self, claims: [Int]) -> List<Fraction> {
  claim @gives(claims, result)

  claims.map(claimed => @award(claimed))
}

pub fn Formula.award(self, claimed: Int) -> Fraction {
  claim result.value().equals(@value(claimed))

  fraction.reduced(@numerator(claimed), @denominator())
}

pub fn Formula.rounded_down(self, claimed: Int) -> Int {
  proved require claimed >= 0
  claim result * @scale() <= @scaled_award(claimed) < (result + 1) * @scale()
  claim 0 <= result <= claimed

  division = @numerator(claimed).div_rem_floor(@denominator()) else panic("a denominator isn't 0")
  division.quotient.to_int() else panic("an award is at most its claim")
}

// Returns the award for a claim, times the denominator.
pub fn Formula.numerator(self, claimed: Int) -> Integer {
  claim result.value() == @scaled_award(claimed)

  whole = @level.bottom.mul_int(claimed)
  capped = if whole.compare(@level.top) <= 0 { whole } else { @level.top }
  match @shape {
    :in_full => whole
    :proportion => @level.top.mul_int(claimed)
    :capped_award | :half_capped_award => capped
    :capped_loss => whole.sub(capped)
    :half_capped_loss => whole.mul_int(2).sub(capped)
  }
}

// Returns a denominator that all of the formula's awards have in common.
pub fn Formula.denominator(self) -> Integer {
  claim result.value() == @scale() and @scale() > 0

  @level.bottom.mul_int(if @shape is :half_capped_award | :half_capped_loss { 2 } else { 1 })
}

// Claims are written in terms of these definitions, which are never compiled.

pub spec fn Formula.suits(self, rule: Rule) -> Bool {
  match @shape {
    :in_full => true
    :proportion => rule == :proportional
    :capped_award => rule == :equal_awards
    :capped_loss => rule == :equal_losses
    :half_capped_award | :half_capped_loss => rule == :contested_garment
  }
}

// Whether the contested-garment rule equalizes awards up to half of the total, and losses past it.
pub spec fn Formula.suits_half(self, total: Int, supply: Ratio) -> Bool {
  match @shape {
    :half_capped_award => 2 * supply.top <= total * supply.bottom
    :half_capped_loss => 2 * supply.top > total * supply.bottom
    else => true
  }
}

pub spec fn Formula.caps_losses(self) -> Bool { @shape is :capped_loss | :half_capped_loss }

pub spec fn Formula.scale(self) -> Int {
  bottom = @level.bottom.value()
  if @shape is :half_capped_award | :half_capped_loss { 2 * bottom } else { bottom }
}

pub spec fn Formula.scaled_award(self, claimed: Int) -> Int {
  whole = claimed * @level.bottom.value()
  capped = min(whole, @level.top.value())
  match @shape {
    :in_full => whole
    :proportion => claimed * @level.top.value()
    :capped_award | :half_capped_award => capped
    :capped_loss => whole - capped
    :half_capped_loss => 2 * whole - capped
  }
}

pub spec fn Formula.value(self, claimed: Int) -> Ratio { ratio(@scaled_award(claimed), @scale()) }

pub spec fn Formula.gives(self, claims: [Int], awards: [Fraction]) -> Bool {
  awards.size == claims.size
    and every i in 0..claims.size { awards[i].value().equals(@value(claims[i])) }
}

pub spec fn Formula.scaled_total(self, claims: [Int]) -> Int {
  claims.sum(claimed => @scaled_award(claimed))
}

// Whether the awards add up to the supply or the total claimed, whichever is less.
pub spec fn Formula.hands_out(self, claims: [Int], supply: Ratio) -> Bool {
  @scaled_total(claims) * supply.bottom == min(supply.top, claims.sum() * supply.bottom) * @scale()
}

pub proof fn total_by_shape(formula: Formula, claims: [Int]) {
  top = formula.level.top.value()
  bottom = formula.level.bottom.value()

  claim formula.scaled_total(claims) == match formula.shape {
    :in_full => claims.sum() * bottom
    :proportion => claims.sum() * top
    :capped_award | :half_capped_award => held(claims, top, bottom)
    :capped_loss => claims.sum() * bottom - held(claims, top, bottom)
    :half_capped_loss => 2 * claims.sum() * bottom - held(claims, top, bottom)
  }

  if claims.size > 0 { total_by_shape(formula, claims[..claims.size - 1]) }
}
