import ./helpers { Amount, from_pairs, over, totals_after_rounds }
import ./round_model { World }
import ./rules { Rule }
import ./shortfall { Schedule, pay_round_whole }

test "small rounds give a large claim what one division would" {
  (small, rule): (Int, Rule) = each((1, :contested_garment), (2, :proportional))
  step = each(100, 50, 10, 1)
  claims = [200] + List.filled(100, small)
  totals = totals_after_rounds(claims, List.filled(100 / step, step), rule)
  expect totals[totals.size - 1][0] == 50
}

test "what's due is paid before any spare unit" {
  rule = Rule.contested_garment
  expect pay_round_whole([20, 1, 1, 1, 1], [1, 1, 1, 0, 0], 2, rule) == [2, 0, 0, 0, 0]
  expect pay_round_whole([3, 5, 20], [0, 0, 15], 4, rule) == [2, 2, 0]
}

test "a spare unit passes over anyone who has their exact award already" {
  expect pay_round_whole([1, 1, 1, 20, 20, 20], [1, 0, 0, 0, 0, 0], 4, :contested_garment)
    == [0, 1, 0, 1, 1, 1]
}

test "money that doesn't cover what's due tops everyone up, but no further than that" {
  // The claimants are due 5, 7, 0 and 0.
  expect pay_round_whole([21, 12, 1, 10], [11, 0, 0, 7], 11, :contested_garment) == [4, 7, 0, 0]

  // Here they're due 0, 38 and 58.
  expect pay_round_whole([100, 200, 300], [80, 20, 0], 75, :equal_awards) == [0, 27, 48]
}

test "a total can still fall more than a unit behind, since spare units aren't taken back" {
  claims = [1, 1, 1, 3, 3, 7]
  expect totals_after_rounds(claims, [10, 2], :contested_garment)[1] == [1, 1, 1, 2, 2, 5]
  expect shortfall.divide(claims, 12, :contested_garment)[5] == over(37, 6)
}

test "all the money can be more than an Int holds" {
  (most, rule) = (Int.max_value(), each(Rule.all))
  expect pay_round_whole([most; 4], [most, most, 0, 0], 5, rule) == [0, 0, 3, 2]
  expect pay_round_whole([most; 4], [most - 2; 4], 5, rule) == [2, 1, 1, 1]
  expect pay_round_whole([most; 3], [most, most, 0], most, rule) == [0, 0, most]
}

// Checks a whole round against one division of all the money, with no model.
fn expect_dues_first(claims: [Int], paid: [Int], new_money: Int, rule: Rule) {
  var all_money = over(new_money, 1)
  for amount in paid { all_money = all_money.add(over(amount, 1)) }

  awards = Schedule.new(claims, rule).awards_at(all_money)
  var is_anyone_over = false, is_anyone_under = false
  for i, units in pay_round_whole(claims, paid, new_money, rule) {
    ahead = over(paid[i] + units, 1).sub(awards[i])
    if units > 0 and ahead.compare(over(0, 1)) > 0 { is_anyone_over = true }
    if ahead.compare(over(-1, 1)) <= 0 { is_anyone_under = true }
    expect units == 0 or ahead.compare(over(1, 1)) < 0
  }

  expect not (is_anyone_over and is_anyone_under)
}

type Small = Int where 0 <= it <= 9

test "nobody gets more than is due while another gets less" (
  pairs: [(Small, Small); 6],
  rule: Rule,
) {
  World { claims, paid } = from_pairs(pairs, n => Int(n))
  for new_money in 0..=claims.sum() - paid.sum() + 1 {
    expect_dues_first(claims, paid, new_money, rule)
  }
}

test "what's due comes first at any size" (
  pairs: List<(Amount, Amount)>,
  money: Amount,
  rule: Rule,
) {
  World { claims, paid } = from_pairs(pairs, n => Int(n))
  expect_dues_first(claims, paid, money, rule)
}
