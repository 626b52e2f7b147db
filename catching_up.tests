import ./helpers { Amount, from_pairs, over }
import ./round_model { World }
import ./shortfall { Schedule, catch_up, divide_whole }

test "a spare unit on half of an odd claim takes nothing to catch up with" {
  claims = [10_001, 1_000_000, 1_000_000]
  paid = divide_whole(claims, 100_001, :contested_garment)
  expect paid == [5_001, 47_500, 47_500]
  expect catch_up(claims, paid, :contested_garment) == over(0, 1)
  expect catch_up([1, 3, 9], [0, 2, 4], :contested_garment) == over(0, 1)
}

test "that half unit counts toward what a late claim lacks" {
  claims = [10_001, 1_000_000, 1_000_000, 50_000]
  expect catch_up(claims, [5_001, 47_500, 47_500, 0], :contested_garment) == over(49_999, 2)
}

test "any other unit still has to be caught up with" {
  claims = [10_001, 1_000_000, 1_000_000]
  expect catch_up(claims, [5_002, 47_500, 47_500], :contested_garment) == over(1_895_002, 1)
  expect catch_up([100, 200, 300], [33, 67, 100], :proportional) == over(1, 1)

  expect divide_whole([1, 1000], 600, :proportional) == [1, 599]
  expect catch_up([1, 1000], [1, 599], :proportional) == over(401, 1)
}

test "a claim of 1 that's paid in full counts as a half that's rounded up" {
  expect catch_up([1, 100], [1, 10], :contested_garment) == over(0, 1)
  expect catch_up([1, 100], [1, 0], :contested_garment) == over(0, 1)
  expect catch_up([1, 100], [1, 0], :equal_losses) == over(100, 1)
}

// Dividing all the money afresh awards everyone what they need once the fund has caught up, and
// doesn't just before.
fn expect_least_catch_up(claims: [Int], paid: [Int], rule: Rule) {
  needed = catch_up(claims, paid, rule)
  expect needed.compare(over(0, 1)) >= 0

  var supply = needed
  for amount in paid { supply = supply.add(over(amount, 1)) }

  needs = List.filled_by(claims.size, i => {
    is_rounded_half = claims[i] % 2 == 1 and paid[i] == claims[i] / 2 + 1
    if rule == :contested_garment and is_rounded_half {
      over(claims[i], 2)
    } else {
      over(paid[i], 1)
    }
  })

  schedule = Schedule.new(claims, rule)
  expect not falls_short(schedule.awards_at(supply), needs)
  if needed != over(0, 1) {
    expect falls_short(schedule.awards_at(supply.sub(over(1, Int.max_value()))), needs)
  }
}

fn falls_short(awards: [Fraction], needs: [Fraction]) -> Bool {
  for i, award in awards {
    if award.compare(needs[i]) < 0 { return true }
  }

  false
}

test "catching up takes just enough at any size" (pairs: List<(Amount, Amount)>, rule: Rule) {
  World { claims, paid } = from_pairs(pairs, n => Int(n))
  expect_least_catch_up(claims, paid, rule)
}

test "catching up takes just enough when amounts paid are as large as claims" {
  most = Int.max_value()
  paid = [most, most - 1, most / 2 + 1, most / 2, each(0, most - 2)]
  expect_least_catch_up([most; 5], paid, each(Rule.all))
}

fn expect_little_to_catch_up(claims: [Int], supply: Int) {
  paid = divide_whole(claims, supply, :contested_garment)
  expect catch_up(claims, paid, :contested_garment).compare(over(claims.size, 1)) <= 0
}

test "a whole division leaves at most a unit each to catch up" (sizes: [u8; 5]) {
  claims = sizes.map(size => Int(size))
  for supply in 0..=claims.sum() + 1 { expect_little_to_catch_up(claims, supply) }
}

test "a whole division leaves little to catch up at any size" (
  sizes: List<Amount>,
  supply: Amount,
) {
  expect_little_to_catch_up(sizes.map(size => Int(size)), supply)
}
