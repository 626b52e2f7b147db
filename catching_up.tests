import ./helpers { over }
import ./shortfall { catch_up, divide_whole }

test "a spare unit on half of an odd claim takes nothing to catch up with" {
  claims = [10_001, 1_000_000, 1_000_000]
  paid = divide_whole(claims, 100_001, :contested_garment)
  expect paid == [5_001, 47_500, 47_500]
  expect catch_up(claims, paid, :contested_garment) == over(0, 1)
  expect catch_up([1, 3, 9], [0, 2, 4], :contested_garment) == over(0, 1)
}

test "that half unit counts toward what a late claim lacks" {
  claims = [10_001, 1_000_000, 1_000_000, 50_000]
  expect catch_up(claims, [5_001, 47_500, 47_500, 0], :contested_garment) == over(49_999, 2)
}

test "any other unit still has to be caught up with" {
  claims = [10_001, 1_000_000, 1_000_000]
  expect catch_up(claims, [5_002, 47_500, 47_500], :contested_garment) == over(1_895_002, 1)
  expect catch_up([100, 200, 300], [33, 67, 100], :proportional) == over(1, 1)

  expect divide_whole([1, 1000], 600, :proportional) == [1, 599]
  expect catch_up([1, 1000], [1, 599], :proportional) == over(401, 1)
}

test "a claim of 1 that's paid in full counts as a half that's rounded up" {
  expect catch_up([1, 100], [1, 10], :contested_garment) == over(0, 1)
  expect catch_up([1, 100], [1, 0], :contested_garment) == over(0, 1)
  expect catch_up([1, 100], [1, 0], :equal_losses) == over(100, 1)
}

fn expect_little_to_catch_up(claims: [Int], supply: Int) {
  paid = divide_whole(claims, supply, :contested_garment)
  expect catch_up(claims, paid, :contested_garment).compare(over(claims.size, 1)) <= 0
}

test "a whole division leaves at most a unit each to catch up" (sizes: [u8; 5]) {
  claims = sizes.map(size => Int(size))
  for supply in 0..=claims.sum() + 1 { expect_little_to_catch_up(claims, supply) }
}

type Amount = Int where it >= 0

test "a whole division leaves little to catch up at any size" (
  sizes: List<Amount>,
  supply: Amount,
) {
  expect_little_to_catch_up(sizes.map(size => Int(size)), supply)
}
