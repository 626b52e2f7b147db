import ./helpers { over }

test "a fraction prints in lowest terms, with its sign in front" {
  expect "{over(400, 6)}" == "200/3"
  expect "{over(3, -6)} {over(-3, -6)}" == "-1/2 1/2"
  expect "{over(100, 2)} {over(0, -7)}" == "50 0"
  expect Fraction.of(1, 0) is none
}

test "equal values are ==, however they were written" (top: i32, bottom: i32, factor: i16) {
  if bottom == 0 or factor == 0 { return }
  expect over(Int(top) * factor, Int(bottom) * factor) == over(top, bottom)
}

test "sums and comparisons are exact" {
  expect over(1, 3).add(over(1, 6)) == over(1, 2)
  expect over(1, 3).sub(over(1, 2)) == over(-1, 6)
  expect over(1, 3).compare(over(1, 2)) == -1
  expect over(2, 6).compare(over(1, 3)) == 0
  expect over(-1, 3).compare(over(-1, 2)) == 1
}

test "subtracting undoes adding" (a: Int, b: Int, c: Int, d: Int) {
  if b == 0 or d == 0 { return }
  expect over(a, b).add(over(c, d)).sub(over(c, d)) == over(a, b)
}

test "a long sum is what the textbook formula gives" (terms: List<(Int, Int)>) {
  var sum = over(0, 1)
  for (top, bottom) in terms {
    term = Fraction.of(top, bottom) else continue
    numerator = sum.numerator.mul(term.denominator).add(term.numerator.mul(sum.denominator))
    expected = reduced(numerator, sum.denominator.mul(term.denominator))
    sum = sum.add(term)
    expect sum == expected
  }
}

test "a fraction can outgrow an Int" {
  large = over(Int.min_value(), -1)
  expect "{large}" == "9223372036854775808"
  expect large.is_whole() and large.to_int() is none
}

test "only a whole number converts to an Int, and any fraction to a float" {
  expect over(6, 3).to_int() == 2
  expect over(7, 2).to_int() is none
  expect over(7, 2).to_float() == 3.5
}

test "a fraction converts to a float even if its parts are too large for one" {
  huge = Integer.from_int(10).pow(400)
  expect reduced(huge.add_int(1), huge.mul_int(-4)).to_float() == -0.25
  expect reduced(huge, Integer.from_int(3)).to_float() is none
}
