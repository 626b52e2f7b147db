import ./helpers { Amount, from_pairs, over, totals_after_rounds, waits_text }
import ./model
import ./round_model { Fund, World }
import ./shortfall { divide, divide_whole, pay_round, pay_round_whole }

fn exact(claims: [Int], paid: [Int], new_money: Int, rule: Rule) -> Text {
  "{pay_round(claims, paid, new_money, rule)}"
}

// The package doesn't return a round's level, so this is the model's.
fn level(claims: [Int], paid: [Int], new_money: Int, rule: Rule) -> Fraction {
  round = Fund.new(World { claims, paid }, rule).round(new_money)
  over(round.level, round.bottom)
}

test "a late claim catches up first, and then shares with the others" {
  (claims, paid) = ([100, 200, 300], [50, 100, 0])
  expect exact(claims, paid, 60, :proportional) == "[0, 0, 60]"
  expect pay_round_whole(claims, paid, 60, :proportional) == [0, 0, 60]
  expect exact(claims, paid, 250, :proportional) == "[50/3, 100/3, 200]"
  expect pay_round_whole(claims, paid, 250, :proportional) == [17, 33, 200]
  expect waits_text(claims, paid, :proportional) == "150, 150, 0"
  expect shortfall.catch_up(claims, paid, :proportional) == over(150, 1)
}

test "a round takes back no unit where a new division would" {
  (claims, paid) = ([1, 3, 9], [0, 2, 4])
  expect level(claims, paid, 1, :contested_garment) == over(13, 2)
  expect exact(claims, paid, 1, :contested_garment) == "[1/2, 0, 1/2]"
  expect pay_round_whole(claims, paid, 1, :contested_garment) == [0, 0, 1]
  expect waits_text(claims, paid, :contested_garment) == "0, 9/2, 1/2"
  expect shortfall.catch_up(claims, paid, :contested_garment) == over(0, 1)
}

test "by equal awards, those who have the least catch up first" {
  (claims, paid) = ([100, 200, 300], [80, 20, 0])
  expect exact(claims, paid, 75, :equal_awards) == "[0, 55/2, 95/2]"
  expect pay_round_whole(claims, paid, 75, :equal_awards) == [0, 27, 48]
  expect waits_text(claims, paid, :equal_awards) == "140, 20, 0"
  expect shortfall.catch_up(claims, paid, :equal_awards) == over(140, 1)
}

test "by equal losses, those who are owed the most catch up first" {
  (claims, paid) = ([100, 200, 300], [50, 75, 75])
  expect exact(claims, paid, 151, :equal_losses) == "[0, 51/2, 251/2]"
  expect pay_round_whole(claims, paid, 151, :equal_losses) == [0, 26, 125]
  expect waits_text(claims, paid, :equal_losses) == "250, 100, 0"
  expect shortfall.catch_up(claims, paid, :equal_losses) == over(250, 1)
}

test "where many supplies give the same totals, the level is the lowest" {
  (claims, paid) = ([3, 5, 20], [0, 0, 15])
  expect level(claims, paid, 4, :contested_garment) == over(13, 2)
  expect exact(claims, paid, 4, :contested_garment) == "[3/2, 5/2, 0]"
  expect pay_round_whole(claims, paid, 4, :contested_garment) == [2, 2, 0]
  expect waits_text(claims, paid, :contested_garment) == "0, 0, 4"
  expect shortfall.catch_up(claims, paid, :contested_garment) == over(4, 1)
}

test "in proportion, a whole round that doesn't cover what's due stops at it" {
  // The claimants are due 0, 0, 6 and 8.
  (claims, paid) = ([3, 4, 20, 27], [0, 4, 0, 0])
  expect exact(claims, paid, 13, :proportional) == "[39/50, 0, 26/5, 351/50]"
  expect pay_round_whole(claims, paid, 13, :proportional) == [0, 0, 6, 7]
}

test "by the contested garment, a whole round stops at what's due past half of the total too" {
  // The claimants are due 0, 2, 0 and 9.
  (claims, paid) = ([5, 5, 11, 18], [5, 0, 11, 6])
  expect exact(claims, paid, 8, :contested_garment) == "[0, 5/2, 0, 11/2]"
  expect pay_round_whole(claims, paid, 8, :contested_garment) == [0, 2, 0, 6]
  expect waits_text(claims, paid, :contested_garment) == "none, 0, none, 5/2"
  expect shortfall.catch_up(claims, paid, :contested_garment) == over(17, 1)
}

test "a fund can change its rule between rounds" {
  claims = [100, 200, 300]
  paid = divide_whole(claims, 200, :equal_awards)
  expect paid == [66, 67, 67]
  expect exact(claims, paid, 101, :equal_losses) == "[0, 1/2, 201/2]"
  expect pay_round_whole(claims, paid, 101, :equal_losses) == [0, 1, 100]
  expect waits_text(claims, paid, :equal_losses) == "298, 100, 0"
  expect shortfall.catch_up(claims, paid, :equal_losses) == over(298, 1)
}

test "a round pays no more than is owed" {
  (claims, paid) = ([100, 200, 300], [100, 150, 290])
  expect exact(claims, paid, 1000, :proportional) == "[0, 50, 10]"
  expect pay_round_whole(claims, paid, 1000, :proportional) == [0, 50, 10]
  expect exact(claims, paid, 0, :proportional) == "[0, 0, 0]"
  expect pay_round_whole(claims, paid, 0, :proportional) == [0, 0, 0]
  expect waits_text(claims, paid, :proportional) == "none, 0, 130/3"
  expect shortfall.catch_up(claims, paid, :proportional) == over(60, 1)
}

test "with nothing paid, a round is a division" {
  (claims, paid) = ([100, 200, 300], [0, 0, 0])
  expect exact(claims, paid, 200, :equal_losses) == "[0, 50, 150]"
  expect pay_round_whole(claims, paid, 200, :equal_losses) == [0, 50, 150]
  expect waits_text(claims, paid, :equal_losses) == "300, 100, 0"
  expect shortfall.catch_up(claims, paid, :equal_losses) == over(0, 1)
}

test "two empty lists are valid" {
  rule = each(Rule.all)
  expect exact([], [], each(0, 5), rule) == "[]"
  expect pay_round_whole([], [], each(0, 5), rule).is_empty()
  expect shortfall.waits([], [], rule).is_empty()
  expect shortfall.catch_up([], [], rule) == over(0, 1)
}

fn expect_refused(claims: [Int], paid: [Int], expected: Refusal) {
  rule = each(Rule.all)
  expect pay_round(claims, paid, -1, rule) fails Refusal(refusal) and refusal == expected
  expect pay_round_whole(claims, paid, -1, rule) fails Refusal(refusal) and refusal == expected
  if expected != :negative_new_money {
    expect shortfall.waits(claims, paid, rule) fails Refusal(refusal) and refusal == expected
    expect shortfall.catch_up(claims, paid, rule) fails Refusal(refusal) and refusal == expected
  }
}

test "a round is refused for the first thing that's wrong" {
  (claims, paid, expected): (List<Int>, List<Int>, Refusal) = each(
    ([5, -1], [9], :negative_claim(1)),
    ([5, 7], [9], :wrong_number_paid),
    ([], [0], :wrong_number_paid),
    ([5, 7], [6, -1], :overpaid(0)),
    ([5, 7], [5, -1], :negative_paid(1)),
    ([5, 7], [Int.min_value(), 8], :negative_paid(0)),
    ([5, 7], [5, 0], :negative_new_money),
    ([], [], :negative_new_money),
  )

  expect_refused(claims, paid, expected)
}

test "a round's refusals say what's wrong" {
  expect "{Refusal.wrong_number_paid}" == "the number of amounts paid isn't the number of claims"
  expect "{Refusal.negative_paid(1)}" == "the amount paid at position 1 is negative"
  expect "{Refusal.overpaid(0)}" == "the amount paid at position 0 is more than its claim"
  expect "{Refusal.negative_new_money}" == "the new money is negative"
}

fn from_specks(specks: Int) -> Fraction { over(specks, round_model.specks_per_unit) }

fn expect_as_modeled(world: World, rule: Rule) {
  World { claims, paid } = world
  fund = Fund.new(world, rule)
  for new_money in 0..=claims.sum() - paid.sum() + 1 {
    round = fund.round(new_money)
    expect pay_round(claims, paid, new_money, rule)
      == round.payments.map(top => over(top, round.bottom))
    expect pay_round_whole(claims, paid, new_money, rule) == fund.whole_payments(new_money)
  }

  expect shortfall.waits(claims, paid, rule)
    == List.filled_by(claims.size, i => fund.wait(i).map(from_specks))
  expect shortfall.catch_up(claims, paid, rule) == from_specks(fund.catch_up())
}

test "every small fund matches the model" {
  rule = each(Rule.all)
  for world in round_model.small_worlds() { expect_as_modeled(world, rule) }
}

type Small = Int where 0 <= it <= 6

test "a fund with four claimants matches the model" (pairs: [(Small, Small); 4], rule: Rule) {
  expect_as_modeled(from_pairs(pairs, n => Int(n)), rule)
}

// Checks what has to hold of any round, with no model.
fn expect_sound(claims: [Int], paid: [Int], new_money: Int, rule: Rule) {
  payments = pay_round(claims, paid, new_money, rule)
  with_less = pay_round(claims, paid, new_money / 2, rule)
  units = pay_round_whole(claims, paid, new_money, rule)
  waiting = shortfall.waits(claims, paid, rule)
  money = over(new_money, 1)

  var total = over(0, 1), total_owed = over(0, 1)
  for i, payment in payments {
    owed = over(claims[i] - paid[i], 1)
    total = total.add(payment)
    total_owed = total_owed.add(owed)
    expect with_less[i].compare(over(0, 1)) >= 0 and payment.compare(with_less[i]) >= 0
    expect payment.compare(owed) <= 0
    expect 0 <= units[i] <= claims[i] - paid[i]

    expect (waiting[i] is none) == (paid[i] == claims[i])
    expect (payment != over(0, 1)) == (waiting[i] is some(wait) and money.compare(wait) > 0)
  }

  expect total == if money.compare(total_owed) < 0 { money } else { total_owed }
  expect total == over(units.sum(), 1)
}

test "a round is sound at any size" (pairs: List<(Amount, Amount)>, new_money: Amount, rule: Rule) {
  World { claims, paid } = from_pairs(pairs, n => Int(n))
  expect_sound(claims, paid, new_money, rule)
}

test "amounts paid can be as large as claims" {
  most = Int.max_value()
  paid = [most, most - 1, most / 2 + 1, most / 2, each(0, most - 2)]
  expect_sound([most; 5], paid, each(1, most - 1, most), each(Rule.all))
}

test "a first round is a division at any size" (sizes: List<Amount>, supply: Amount, rule: Rule) {
  claims = sizes.map(size => Int(size))
  nothing = claims.map(_ => 0)
  expect pay_round(claims, nothing, supply, rule) == divide(claims, supply, rule)
  expect pay_round_whole(claims, nothing, supply, rule) == divide_whole(claims, supply, rule)
}

test "every small first round is a division" {
  rule = each(Rule.all)
  for claims in model.small_worlds() {
    nothing = claims.map(_ => 0)
    for supply in 0..=claims.sum() + 1 {
      expect pay_round(claims, nothing, supply, rule) == divide(claims, supply, rule)
      expect pay_round_whole(claims, nothing, supply, rule) == divide_whole(claims, supply, rule)
    }
  }
}

fn expect_rounds_keep_order(claims: [Int], installments: [Int], rule: Rule) {
  for paid in totals_after_rounds(claims, installments, rule) {
    for i, claimed in claims {
      for j, larger in claims {
        if larger > claimed {
          expect paid[j] >= paid[i] and larger - paid[j] >= claimed - paid[i]
        }
      }
    }
  }
}

test "a fund that pays a few units at a time keeps the claims in order" {
  (rule, step) = (each(Rule.all), each(1, 2, 3))
  for claims in model.small_worlds() {
    expect_rounds_keep_order(claims, List.filled(claims.sum(), step), rule)
  }
}

test "any rounds keep the claims in order" (sizes: [u8; 8], amounts: [u8; 12], rule: Rule) {
  expect_rounds_keep_order(sizes.map(size => Int(size)), amounts.map(amount => Int(amount)), rule)
}
