import big { Integer }
import ./helpers { Amount, over }
import ./ladder { Level }
import ./model
import ./shortfall { Rule, divide, divide_whole }

test "the spare units go to the largest remainders" {
  expect divide_whole([100, 200, 300], 200, :proportional) == [33, 67, 100]
  expect divide_whole([100, 200, 300], 200, :contested_garment) == [50, 75, 75]
}

test "a tie is broken so that a larger claim neither receives nor loses less" {
  expect divide_whole([100, 200, 300], 200, :equal_awards) == [66, 67, 67]
  expect divide_whole([300, 200, 100], 599, :equal_losses) == [299, 200, 100]
  expect divide_whole([300, 200, 100], 599, :contested_garment) == [299, 200, 100]
}

test "the contested-garment rule favors the smaller claim only past half of the total" {
  expect divide_whole([1, 3], 2, :contested_garment) == [0, 2]
  expect divide_whole([1, 3, 9], 6, :contested_garment) == [0, 2, 4]
  expect divide_whole([1, 3, 9], 7, :contested_garment) == [1, 1, 5]
}

test "between equal claims, the earlier gets the spare unit" {
  expect divide_whole([5, 5, 5], 4, each(Rule.all)) == [2, 1, 1]
}

// This is the Alabama paradox, and it's why only exact awards are promised never to fall.
test "more supply can lower a rounded award" {
  expect divide_whole([6, 6, 2], 10, :proportional) == [4, 4, 2]
  expect divide_whole([6, 6, 2], 11, :proportional) == [5, 5, 1]
}

// Awards everyone a third of their claim.
fn a_third() -> Formula {
  Formula.new(:proportion, Level { top: Integer.from_int(1), bottom: Integer.from_int(3) })
}

fn paid_so_far(claims: [Int], paid: [Int]) -> List<Account> {
  List.filled_by(claims.size, i => Account { claimed: claims[i], paid: paid[i] })
}

test "with too little for the top-ups, the smallest remainders go without" {
  accounts = paid_so_far([4, 5, 8, 20], [0, 0, 0, 7])
  expect round(a_third(), accounts, [], 4) == [1, 1, 2, 0]
  expect round(a_third(), accounts, [], 5) == [1, 1, 3, 0]
}

test "a top-up that has reached its stop gets no spare unit" {
  expect round(a_third(), paid_so_far([4, 5, 8], [0, 0, 1]), [4, 5, 1], 4) == [1, 2, 1]
}

test "rounding refuses what a division does" {
  expect divide_whole([5, -1], 3, :proportional) fails :negative_claim(1)
  expect divide_whole([], -1, :proportional) fails :negative_supply
}

fn expect_fair_rounding(claims: [Int], supply: Int, rule: Rule) {
  awards = divide_whole(claims, supply, rule)
  expect awards.size == claims.size

  var total: i128 = 0
  for i, exact in divide(claims, supply, rule) {
    total += claims[i]
    error = over(awards[i], 1).sub(exact)
    expect error.compare(over(-1, 1)) > 0 and error.compare(over(1, 1)) < 0
    expect 0 <= awards[i] <= claims[i]
    for j, larger in claims {
      if larger > claims[i] {
        expect awards[j] >= awards[i] and larger - awards[j] >= claims[i] - awards[i]
      }
    }
  }

  expect i128(awards.sum()) == min(i128(supply), total)
}

test "every small division is rounded fairly" {
  rule = each(Rule.all)
  for claims in model.small_worlds() {
    for supply in 0..=claims.sum() + 1 { expect_fair_rounding(claims, supply, rule) }
  }
}

test "every small division gives the spare units to those that the model does" {
  rule = each(Rule.all)
  for claims in model.small_worlds() {
    for supply in 0..=claims.sum() + 1 {
      expect divide_whole(claims, supply, rule) == model.whole_awards(claims, supply, rule)
    }
  }
}

test "rounding is fair at any size" (sizes: List<Amount>, supply: Amount, rule: Rule) {
  expect_fair_rounding(sizes.map(size => Int(size)), supply, rule)
}

test "the largest amounts are rounded fairly" {
  most = Int.max_value()
  expect_fair_rounding([most, most - 1, most, 1], each(1, most - 1, most), each(Rule.all))
  expect_fair_rounding([most, 1], most, each(Rule.all))
}
