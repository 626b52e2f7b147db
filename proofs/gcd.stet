// What the greatest common divisor is, and which steps leave it alone.

part of gcd

spec fn Steps.can_be_undone(self) -> Bool { magnitude(@p * @s - @q * @r) == 1 }

pub proof fn divides_both(a: Int, b: Int) {
  common = gcd(a, b)

  require a >= 0, b >= 0, a > 0 or b > 0

  claim common > 0 and a == a / common * common and b == b / common * common

  decreases b

  if b > 0 {
    divides_both(b, a % b)
    division_is_unique(a, common, a / b * (b / common) + a % b / common, 0)
  }
}

pub proof fn scales(a: Int, b: Int, factor: Int) {
  require a >= 0, b >= 0, factor > 0
  claim gcd(a * factor, b * factor) == gcd(a, b) * factor
  decreases b

  if b > 0 { scales(b, a % b, factor) }
}

// No common divisor of a and b is greater than their gcd.
proof fn is_greatest(a: Int, b: Int, divisor: Int, x: Int, y: Int) {
  require divisor > 0, a == x * divisor, b == y * divisor, a >= 0, b >= 0, a > 0 or b > 0
  claim gcd(a, b) >= divisor

  divides_both(x, y)
  scales(x, y, divisor)
}

// What std claims of Int.gcd leaves only one answer.
proof fn is_the_gcd(a: Int, b: Int, found: Int) {
  require a >= 0, b >= 0, 0 <= found <= max(a, b)
  require if a > 0 or b > 0 {
    found > 0
      and a % found == 0
      and b % found == 0
      and (gcd(a, b) <= 0 or a % gcd(a, b) != 0 or b % gcd(a, b) != 0 or found % gcd(a, b) == 0)
  }

  claim found == gcd(a, b)

  if a > 0 or b > 0 {
    divides_both(a, b)
    is_greatest(a, b, found, a / found, b / found)
  }
}

proof fn steps_keep_the_gcd(p: Int, q: Int, r: Int, s: Int, a: Int, b: Int, x: Int, y: Int) {
  sign = p * s - q * r

  require sign == 1 or sign == -1, a >= 0, b >= 0, x == a * s - b * q, y == b * p - a * r

  claim gcd(magnitude(x), magnitude(y)) == gcd(a, b)

  (signed_a, signed_b) = if sign > 0 { (a, b) } else { (-a, -b) }
  prove signed_a == x * p + y * q and signed_b == x * r + y * s
  if x != 0 or y != 0 {
    sums_share_divisors(a, b, x, y, s, -q, -r, p)
    sums_share_divisors(x, y, signed_a, signed_b, p, q, r, s)
  }
}

// Whatever divides a and b also divides any sum of their multiples.
proof fn sums_share_divisors(a: Int, b: Int, x: Int, y: Int, p: Int, q: Int, r: Int, s: Int) {
  common = gcd(magnitude(a), magnitude(b))

  require x == a * p + b * q, y == a * r + b * s, x != 0 or y != 0

  claim gcd(magnitude(x), magnitude(y)) >= common

  divides_both(magnitude(a), magnitude(b))
  u = if a < 0 { -(-a / common) } else { a / common }
  v = if b < 0 { -(-b / common) } else { b / common }
  prove a == u * common and b == v * common
  is_greatest(
    magnitude(x),
    magnitude(y),
    common,
    if x < 0 { -(u * p + v * q) } else { u * p + v * q },
    if y < 0 { -(u * r + v * s) } else { u * r + v * s },
  )
}

pub proof fn leaves_lowest_terms(numerator: Int, denominator: Int, top: Int, bottom: Int) {
  common = gcd(magnitude(numerator), denominator)

  require denominator > 0, numerator == top * common, denominator == bottom * common

  claim bottom > 0 and are_coprime(top, bottom) and top * denominator == numerator * bottom

  divides_both(magnitude(numerator), denominator)
  prove magnitude(numerator) == magnitude(top) * common
  scales(magnitude(top), bottom, common)
}

// If a / b is in lowest terms, any other way to write it has a multiple of b as its denominator.
pub proof fn has_the_least_denominator(a: Int, b: Int, c: Int, d: Int) {
  require b > 0, d > 0, are_coprime(a, b), a * d == c * b
  claim b <= d

  scales(magnitude(a), b, d)
  is_greatest(magnitude(a) * d, b * d, b, magnitude(c), d)
}

pub proof fn is_symmetric(a: Int, b: Int) {
  require a > 0, b > 0
  claim gcd(a, b) == gcd(b, a)
}

pub proof fn ignores_coprime_factor(a: Int, factor: Int, b: Int) {
  require a >= 0, factor > 0, b > 0, gcd(a, factor) == 1
  claim gcd(a, factor * b) == gcd(a, b)

  // A divisor of a and factor * b also divides gcd(a * b, factor * b), which is b.
  common = gcd(a, factor * b)
  divides_both(a, factor * b)
  (x, y) = (a / common, factor * b / common)
  scales(a, factor, b)
  scales(x * b, y, common)
  is_greatest(a, b, common, x, gcd(x * b, y))
  sums_share_divisors(a, b, a, factor * b, 1, 0, 0, factor)
}

pub proof fn sum_is_coprime(a: Int, b: Int, mine: Int, theirs: Int, shared: Int) {
  require mine > 0, theirs > 0, shared > 0, gcd(mine, theirs) == 1, are_coprime(a, mine * shared)
  claim are_coprime(a * theirs + b * mine, mine)

  sums_share_divisors(a, mine, a, mine * shared, 1, 0, 0, shared)
  divides_both(magnitude(a), mine)
  if a != 0 {
    is_symmetric(magnitude(a), mine)
    ignores_coprime_factor(mine, magnitude(a), theirs)
  }

  sums_share_divisors(a * theirs + b * mine, mine, a * theirs, mine, 1, -b, 0, 1)
}
