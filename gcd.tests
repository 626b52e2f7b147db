fn number(limbs: [u64]) -> Integer { big.Nat.from_limbs(limbs).to_integer() }

test "it agrees with the library's gcd, at any size" (
  a: List<u64>,
  b: List<u64>,
  factor: List<u64>,
) {
  first = number(a).mul(number(factor))
  second = number(b).mul(number(factor))
  expected = first.magnitude.gcd(second.magnitude).to_integer()
  expect of(first, second) == expected
  expect of(first.neg(), second) == expected and of(first, second.neg()) == expected
}

// These take Euclid's algorithm the most steps for their size, and cross each size where it
// changes its method.
test "neighboring Fibonacci numbers have nothing in common" {
  factor = Integer.from_int(each(1, 6, Int.max_value()))
  var smaller = Integer.from_int(0), larger = Integer.from_int(1)
  for _ in 0..400 {
    expect of(smaller.mul(factor), larger.mul(factor)) == factor
    expect of(larger.mul(factor), smaller.mul(factor)) == factor
    (smaller, larger) = (larger, smaller.add(larger))
  }
}

// The proof would hold for a shortcut that never helped.
test "the shortcut takes off about half of an Int's digits" {
  larger = Integer.from_int(3).pow(200)
  (_, next) = shortcut(larger, Integer.from_int(5).pow(136)) else panic("there's a shortcut")
  expect next.magnitude.bit_length() <= larger.magnitude.bit_length() - 30
}
