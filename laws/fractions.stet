// Laws about fractions.

part of proved

pub proof fn a_fraction_is_in_lowest_terms(fraction: Fraction, same: Ratio) {
  require same.bottom > 0, same.equals(fraction.value())
  claim 0 < fraction.value().bottom <= same.bottom

  gcd.has_the_least_denominator(
    fraction.value().top,
    fraction.value().bottom,
    same.top,
    same.bottom,
  )
}

pub proof fn fractions_are_equal_when_their_values_are(a: Fraction, b: Fraction) {
  claim (a == b) == a.value().equals(b.value())

  a.numerator.equals_by_value(b.numerator)
  a.denominator.equals_by_value(b.denominator)

  // Neither denominator is greater than the other.
  if a.value().equals(b.value()) {
    a_fraction_is_in_lowest_terms(a, b.value())
    a_fraction_is_in_lowest_terms(b, a.value())
  }
}
