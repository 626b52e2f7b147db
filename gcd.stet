// The greatest common divisor of two numbers of any size. The `big` library has one too, but it's
// only tested, and both a Fraction's `==` and its freedom from panics depend on the answer.

part proofs/gcd

import big { Integer }

// Euclid's algorithm, with Lehmer's shortcut for numbers that don't fit in an i128.
pub fn of(first: Integer, second: Integer) -> Integer {
  claim result.value() == gcd(magnitude(first.value()), magnitude(second.value()))
  claim terminates

  // Nearly every award is this small, and needs no copies.
  if first.to_i128() is some(x) and second.to_i128() is some(y) and x >= 0 and y >= 0 {
    return Integer.from_i128(of_small(x, y))
  }

  var a = first.abs(), b = second.abs()
  loop {
    invariant a.value() >= 0 and b.value() >= 0
    invariant gcd(a.value(), b.value()) == gcd(magnitude(first.value()), magnitude(second.value()))
    decreases b.value()

    if a.to_i128() is some(x) and b.to_i128() is some(y) {
      return Integer.from_i128(of_small(x, y))
    }

    if shortcut(a, b) is some((next_a, next_b)) {
      a = next_a
      b = next_b
    } else {
      division = a.div_rem_floor(b) else return a
      proof division_is_unique(
        a.value(),
        b.value(),
        division.quotient.value(),
        division.remainder.value(),
      )
      a = b
      b = division.remainder
    }
  }
}

fn of_small(first: i128, second: i128) -> i128 {
  proved require first >= 0 and second >= 0
  claim result == gcd(first, second)

  var a = first, b = second
  while b > 0 {
    // Taking a remainder never changes the gcd.
    invariant a >= 0 and b >= 0 and gcd(a, b) == gcd(first, second)
    decreases b

    (a, b) = (b, a % b)
    if a <= Int.max_value() {
      common = Int(a).gcd(Int(b))
      proof is_the_gcd(a, b, common)
      return common
    }
  }

  a
}

// Returns a pair with the same gcd and a smaller second number, or none if it finds no such pair.
// The leading digits of two numbers nearly always decide Euclid's next several steps. A wrong guess
// only costs time, since steps that can be undone never change the gcd.
fn shortcut(a: Integer, b: Integer) -> (Integer, Integer)? {
  proved require a.value() >= 0 and b.value() >= 0
  claim if result is some((x, y)) {
    x.value() >= 0
      and 0 <= y.value() < b.value()
      and gcd(x.value(), y.value()) == gcd(a.value(), b.value())
  }

  steps = try guess_steps(a, b)
  x = a.mul_int(steps.s).sub(b.mul_int(steps.q))
  y = b.mul_int(steps.p).sub(a.mul_int(steps.r))
  proof steps_keep_the_gcd(
    steps.p,
    steps.q,
    steps.r,
    steps.s,
    a.value(),
    b.value(),
    x.value(),
    y.value(),
  )
  next = (x.abs(), y.abs())
  if next.1.compare(b) < 0 { next } else { none }
}

// Some steps that lead from (a, b) to (x, y), where a = p * x + q * y and b = r * x + s * y.
data Steps { p: Int, q: Int, r: Int, s: Int }

fn guess_steps(a: Integer, b: Integer) -> Steps? {
  claim if result is some(steps) { steps.can_be_undone() }

  dropped = try Size.of(a.magnitude.bit_length() - 63)
  euclid_steps(try a.shr(dropped).to_int(), try b.shr(dropped).to_int())
}

// Runs Euclid's algorithm until only half of an Int's digits are left, as the rest would depend on
// the digits that were dropped. Returns none if that allows no step.
fn euclid_steps(a: Int, b: Int) -> Steps? {
  claim if result is some(steps) { steps.can_be_undone() }

  if a < b or b < 1 << 32 { return none }
  var x = a, y = b, steps = Steps { p: 1, q: 0, r: 0, s: 1 }
  while y >= 1 << 32 {
    invariant x >= 0 and y >= 0 and steps.p >= 0 and steps.q >= 0 and steps.r >= 0 and steps.s >= 0
    invariant a == steps.p * x + steps.q * y and b == steps.r * x + steps.s * y
    invariant steps.can_be_undone()
    decreases y

    times = x / y
    (x, y) = (y, x % y)
    steps = Steps {
      p: steps.p * times + steps.q,
      q: steps.p,
      r: steps.r * times + steps.s,
      s: steps.r,
    }
  }

  steps
}

// Claims are written in terms of these definitions, which are never compiled.

// The greatest common divisor of two numbers that aren't negative.
pub spec fn gcd(a: Int, b: Int) -> Int {
  decreases max(b, 0)

  if a < 0 or b <= 0 { a } else { gcd(b, a % b) }
}

pub spec fn magnitude(n: Int) -> Int { max(n, -n) }

pub spec fn are_coprime(a: Int, b: Int) -> Bool { gcd(magnitude(a), magnitude(b)) == 1 }
