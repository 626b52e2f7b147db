// Why a sum is exact and in lowest terms, and why a whole number's denominator is 1. In a sum,
// `mine` and `theirs` are the two denominators without the factor that they share.

part of fraction

proof fn only_shared_factors_cancel(a: Ratio, b: Ratio, mine: Int, theirs: Int) {
  shared = gcd.gcd(a.bottom, b.bottom)
  top = a.top * theirs + b.top * mine

  require a.bottom > 0, b.bottom > 0, a.bottom == mine * shared, b.bottom == theirs * shared
  require gcd.are_coprime(a.top, a.bottom), gcd.are_coprime(b.top, b.bottom)

  claim mine * b.bottom > 0
  claim gcd.gcd(gcd.magnitude(top), mine * b.bottom) == gcd.gcd(gcd.magnitude(top), shared)

  gcd.leaves_lowest_terms(a.bottom, b.bottom, mine, theirs)
  gcd.sum_is_coprime(a.top, b.top, mine, theirs, shared)
  gcd.sum_is_coprime(b.top, a.top, theirs, mine, shared)

  // The sum's denominator is mine * theirs * shared, and the first two don't cancel at all.
  gcd.ignores_coprime_factor(gcd.magnitude(top), mine, b.bottom)
  gcd.ignores_coprime_factor(gcd.magnitude(top), theirs, shared)
}

proof fn is_whole_over_one(value: Ratio) {
  require value.bottom > 0, gcd.are_coprime(value.top, value.bottom)
  claim (value.top % value.bottom == 0) == (value.bottom == 1)
  claim every n: Int {
    if value.equals(ratio(n, 1)) { value.bottom == 1 }
  }
}
