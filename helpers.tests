import ./fraction { Fraction }
import ./model
import ./rules { Rule }

pub fn over(numerator: Int, denominator: Int) -> Fraction {
  Fraction.of(numerator, denominator) else panic("the denominator isn't 0")
}

// Returns the model's awards as fractions.
pub fn modeled(claims: [Int], drops: Int, rule: Rule) -> List<Fraction> {
  model.awards(claims, drops, rule).map(((top, bottom)) => over(top, bottom))
}
