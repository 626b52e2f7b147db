import ./helpers { over }
import ./shortfall { catch_up, divide_whole }

test "a spare unit on half of an odd claim takes nothing to catch up with" {
  claims = [10_001, 1_000_000, 1_000_000]
  paid = divide_whole(claims, 100_001, :contested_garment)
  expect paid == [5_001, 47_500, 47_500]
  expect catch_up(claims, paid, :contested_garment) == over(0, 1)
  expect catch_up([1, 3, 9], [0, 2, 4], :contested_garment) == over(0, 1)
}

test "that half unit counts toward what a late claim lacks" {
  claims = [10_001, 1_000_000, 1_000_000, 50_000]
  expect catch_up(claims, [5_001, 47_500, 47_500, 0], :contested_garment) == over(49_999, 2)
}

test "any other unit still has to be caught up with" {
  claims = [10_001, 1_000_000, 1_000_000]
  expect catch_up(claims, [5_002, 47_500, 47_500], :contested_garment) == over(1_895_002, 1)
  expect catch_up([100, 200, 300], [33, 67, 100], :proportional) == over(1, 1)
}
