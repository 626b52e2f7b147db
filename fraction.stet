// Exact fractions of any size.

part proofs/fraction

import big { Integer }
import ./gcd

// A fraction in lowest terms, so `==` compares values. It prints as "200/3", or as "50" if it's
// whole.
pub type Fraction { pub readonly numerator: Integer, pub readonly denominator: Integer }
  claim @denominator.value() > 0
  claim gcd.are_coprime(@numerator.value(), @denominator.value())

Fraction is Equal

Fraction is Shown {
  fn text(self) -> Text {
    if @is_whole() { "{@numerator}" } else { "{@numerator}/{@denominator}" }
  }
}

pub fn Fraction.from_int(whole: Int) -> Fraction {
  claim result.value().top == whole and result.value().bottom == 1

  Fraction { numerator: Integer.from_int(whole), denominator: Integer.from_int(1) }
}

// Returns numerator / denominator, or none if the denominator is 0.
pub fn Fraction.of(numerator: Int, denominator: Int) -> Fraction? {
  claim (result is none) == (denominator == 0)
  claim if result is some(fraction) { fraction.value().equals(ratio(numerator, denominator)) }

  if denominator == 0 { return none }
  top = Integer.from_int(numerator).mul_int(denominator.sign())
  reduced(top, Integer.from_int(denominator).abs())
}

pub fn from_i128(whole: i128) -> Fraction {
  claim result.value().top == whole and result.value().bottom == 1

  Fraction { numerator: Integer.from_i128(whole), denominator: Integer.from_int(1) }
}

// Returns numerator / denominator in lowest terms.
pub fn reduced(numerator: Integer, denominator: Integer) -> Fraction {
  proved require denominator.value() > 0
  claim result.value().equals(ratio(numerator.value(), denominator.value()))

  canceled(numerator, denominator, gcd.of(numerator, denominator))
}

fn canceled(numerator: Integer, denominator: Integer, common: Integer) -> Fraction {
  proved require denominator.value() > 0
  proved require common.value() == gcd.gcd(gcd.magnitude(numerator.value()), denominator.value())
  claim result.value().equals(ratio(numerator.value(), denominator.value()))

  proof gcd.divides_both(gcd.magnitude(numerator.value()), denominator.value())
  top = exact_quotient(numerator, common)
  bottom = exact_quotient(denominator, common)
  proof gcd.leaves_lowest_terms(numerator.value(), denominator.value(), top.value(), bottom.value())
  Fraction { numerator: top, denominator: bottom }
}

fn exact_quotient(multiple: Integer, divisor: Integer) -> Integer {
  proved require divisor.value() > 0 and gcd.magnitude(multiple.value()) % divisor.value() == 0
  claim result.value() * divisor.value() == multiple.value()

  if divisor.to_int() == 1 { return multiple }
  division = multiple.div_rem_floor(divisor) else panic("a common divisor isn't 0")
  division.quotient
}

pub fn Fraction.add(self, other: Fraction) -> Fraction {
  claim result.value().equals(@value().plus(other.value()))

  // Only a factor that the denominators share can cancel, so this never needs the gcd of their
  // product, which is slow to find for large numbers.
  shared = gcd.of(@denominator, other.denominator)
  proof gcd.divides_both(@value().bottom, other.value().bottom)
  mine = exact_quotient(@denominator, shared)
  theirs = exact_quotient(other.denominator, shared)
  top = @numerator.mul(theirs).add(other.numerator.mul(mine))
  proof only_shared_factors_cancel(@value(), other.value(), mine.value(), theirs.value())
  canceled(top, mine.mul(other.denominator), gcd.of(top, shared))
}

pub fn Fraction.sub(self, other: Fraction) -> Fraction {
  claim result.value().equals(@value().minus(other.value()))

  @add(Fraction { numerator: other.numerator.neg(), denominator: other.denominator })
}

// Returns -1, 0 or 1, as this fraction is less than, equal to or greater than the other.
pub fn Fraction.compare(self, other: Fraction) -> Int {
  claim -1 <= result <= 1
  claim (result <= 0) == @value().is_at_most(other.value())
  claim (result >= 0) == other.value().is_at_most(@value())

  @numerator.mul(other.denominator).compare(other.numerator.mul(@denominator))
}

pub fn Fraction.is_whole(self) -> Bool {
  claim result == (@value().top % @value().bottom == 0)

  proof is_whole_over_one(@value())
  @denominator.to_int() == 1
}

// Returns none if the fraction isn't whole, or doesn't fit in an Int.
pub fn Fraction.to_int(self) -> Int? {
  claim every n: Int { (result == n) == @value().equals(ratio(n, 1)) }

  if @is_whole() { @numerator.to_int() } else { none }
}

// Returns the nearest F64, or none if that would be infinite.
pub fn Fraction.to_float(self) -> F64? { @numerator.divide_to_float(@denominator) }

// Claims are written in terms of these definitions, which are never compiled.

// The number top / bottom, which needn't be in lowest terms. Comparisons need a positive bottom.
pub spec data Ratio { top: Int, bottom: Int }

pub spec fn ratio(top: Int, bottom: Int) -> Ratio { Ratio { top, bottom } }

pub spec fn Fraction.value(self) -> Ratio { ratio(@numerator.value(), @denominator.value()) }

pub spec fn Ratio.equals(self, other: Ratio) -> Bool { @top * other.bottom == other.top * @bottom }

pub spec fn Ratio.is_at_most(self, other: Ratio) -> Bool {
  @top * other.bottom <= other.top * @bottom
}

pub spec fn Ratio.plus(self, other: Ratio) -> Ratio {
  ratio(@top * other.bottom + other.top * @bottom, @bottom * other.bottom)
}

pub spec fn Ratio.minus(self, other: Ratio) -> Ratio {
  ratio(@top * other.bottom - other.top * @bottom, @bottom * other.bottom)
}

pub spec fn Ratio.times(self, factor: Int) -> Ratio { ratio(@top * factor, @bottom) }

pub spec fn Ratio.multiplied_by(self, other: Ratio) -> Ratio {
  ratio(@top * other.top, @bottom * other.bottom)
}
