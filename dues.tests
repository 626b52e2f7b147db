import ./rules { Rule }
import ./shortfall { pay_round_whole }

// Returns what everyone has after paying these amounts in whole rounds, from nothing.
fn after_rounds(claims: [Int], amounts: [Int], rule: Rule) -> List<Int> {
  var paid = claims.map(_ => 0)
  for new_money in amounts {
    for i, units in pay_round_whole(claims, paid, new_money, rule) { paid[i] += units }
  }

  paid
}

test "small rounds give a large claim what one division would" {
  (small, rule): (Int, Rule) = each((1, :contested_garment), (2, :proportional))
  step = each(100, 50, 10, 1)
  claims = [200] + List.filled(100, small)
  expect after_rounds(claims, List.filled(100 / step, step), rule)[0] == 50
}

test "what's due is paid before any spare unit" {
  rule = Rule.contested_garment
  expect pay_round_whole([20, 1, 1, 1, 1], [1, 1, 1, 0, 0], 2, rule) == [2, 0, 0, 0, 0]
  expect pay_round_whole([3, 5, 20], [0, 0, 15], 4, rule) == [2, 2, 0]
}

test "a spare unit passes over anyone who has their exact award already" {
  expect pay_round_whole([1, 1, 1, 20, 20, 20], [1, 0, 0, 0, 0, 0], 4, :contested_garment)
    == [0, 1, 0, 1, 1, 1]
}

test "money that doesn't cover what's due tops everyone up, but no further than that" {
  // The claimants are due 5, 7, 0 and 0.
  expect pay_round_whole([21, 12, 1, 10], [11, 0, 0, 7], 11, :contested_garment) == [4, 7, 0, 0]

  // Here they're due 0, 38 and 58.
  expect pay_round_whole([100, 200, 300], [80, 20, 0], 75, :equal_awards) == [0, 27, 48]
}
