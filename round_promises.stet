// What a round has to satisfy, stated about the claims, the amounts paid and the payments alone. As
// in promises.stet, these definitions share nothing with the code that works the payments out.

import ./fraction { Fraction, Ratio, ratio }
import ./promises { Payment, is_first_negative, is_rounding, lesser, total, whole }
import ./refusal { Refusal }
import ./rules { Rule }

// Whether each claim has an amount paid, which is neither negative nor more than the claim.
pub spec fn are_valid(claims: [Int], paid: [Int]) -> Bool {
  paid.size == claims.size and are_valid_before(claims, paid, claims.size)
}

pub spec fn are_valid_before(claims: [Int], paid: [Int], end: Int) -> Bool {
  end <= claims.size and end <= paid.size and every i in 0..end { 0 <= paid[i] <= claims[i] }
}

// Whether nothing comes before this refusal, and it names the right position if it names one.
pub spec fn comes_first(claims: [Int], paid: [Int], refusal: Refusal) -> Bool {
  none_negative = every claimed in claims { claimed >= 0 }
  match refusal {
    :negative_claim(at) => is_first_negative(claims, at)
    :negative_supply => false
    :wrong_number_paid => none_negative and paid.size != claims.size
    :negative_paid(at) => none_negative and is_next(claims, paid, at) and paid[at] < 0
    :overpaid(at) => none_negative and is_next(claims, paid, at) and paid[at] > claims[at]
    :negative_new_money => are_valid(claims, paid)
    :negative_limit | :small_claims_not_covered | :less_than_a_small_claim(_) => false
  }
}

spec fn is_next(claims: [Int], paid: [Int], at: Int) -> Bool {
  paid.size == claims.size and 0 <= at < claims.size and are_valid_before(claims, paid, at)
}

// The new money or all that's still owed, whichever is less.
pub spec fn payable(claims: [Int], paid: [Int], new_money: Int) -> Int {
  min(new_money, claims.sum() - paid.sum())
}

// Whether each claimant has a payment, which takes nothing back and doesn't pass their claim.
pub spec fn stay_within(claims: [Int], paid: [Int], payments: [Fraction]) -> Bool {
  paid.size == claims.size and payments.size == claims.size and every i in 0..claims.size {
    whole(0).is_at_most(payments[i].value())
      and payments[i].value().is_at_most(whole(claims[i] - paid[i]))
  }
}

pub spec fn whole_stay_within(claims: [Int], paid: [Int], payments: [Int]) -> Bool {
  paid.size == claims.size
    and payments.size == claims.size
    and every i in 0..claims.size { 0 <= payments[i] <= claims[i] - paid[i] }
}

// Whether a larger claim that had neither received nor lost less still hasn't after the payments.
pub spec fn keep_order(claims: [Int], paid: [Int], payments: [Int]) -> Bool {
  paid.size == claims.size and payments.size == claims.size and every i in 0..claims.size {
    every j in 0..claims.size {
      gap = claims[j] - claims[i]
      if gap > 0 and 0 <= paid[j] - paid[i] <= gap {
        0 <= (paid[j] + payments[j]) - (paid[i] + payments[i]) <= gap
      }
    }
  }
}

// What someone is due, if this is their exact award in one division of all the money, old and new.
pub spec fn due(paid: Int, award: Fraction) -> Int {
  max(award.value().top / award.value().bottom - paid, 0)
}

// Whether nobody is paid more than they're due while someone else is paid less.
pub spec fn put_dues_first(paid: [Int], awards: [Fraction], payments: [Int]) -> Bool {
  awards.size == paid.size and payments.size == paid.size and every i in 0..paid.size {
    every j in 0..paid.size {
      payments[i] <= due(paid[i], awards[i]) or payments[j] >= due(paid[j], awards[j])
    }
  }
}

pub spec fn total_due(paid: [Int], awards: [Fraction]) -> Int {
  if paid.size == 0 or awards.size != paid.size { return 0 }
  last = paid.size - 1
  total_due(paid[..last], awards[..last]) + due(paid[last], awards[last])
}

pub spec fn top_ups(paid: [Int], awards: [Fraction]) -> [Ratio] {
  require awards.size == paid.size

  range_list(0, paid.size).map(i => top_up(paid[i], awards[i]))
}

// What it takes to bring someone up to their share of a level, if that stops at what they're due.
pub spec fn stopped_top_up(paid: Int, award: Fraction, share: Fraction) -> Ratio {
  lesser(top_up(paid, share), whole(due(paid, award)))
}

pub spec fn stopped_top_ups(paid: [Int], awards: [Fraction], shares: [Fraction]) -> [Ratio] {
  require awards.size == paid.size, shares.size == paid.size

  range_list(0, paid.size).map(i => stopped_top_up(paid[i], awards[i], shares[i]))
}

pub spec fn stopped_cost(paid: [Int], awards: [Fraction], shares: [Fraction]) -> Ratio {
  claim result.bottom > 0

  if paid.size == 0 or awards.size != paid.size or shares.size != paid.size { return whole(0) }
  last = paid.size - 1
  stopped_cost(paid[..last], awards[..last], shares[..last])
    .plus(stopped_top_up(paid[last], awards[last], shares[last]))
}

// Half of the total claimed awards everyone half of their claim. So the contested garment's lowest
// level is past that exactly when the new money is more than the stopped top-ups to those halves.
pub spec fn equalizes_losses(
  rule: Rule,
  claims: [Int],
  paid: [Int],
  awards: [Fraction],
  new_money: Int,
) -> Bool {
  rule == :equal_losses
    or (rule == :contested_garment and 2 * new_money > due_up_to_half(claims, paid, awards))
}

// What's due to the claimants without taking them past half of their claims, in half units.
pub spec fn due_up_to_half(claims: [Int], paid: [Int], awards: [Fraction]) -> Int {
  if claims.size == 0 or paid.size != claims.size or awards.size != claims.size { return 0 }
  last = claims.size - 1
  due_up_to_half(claims[..last], paid[..last], awards[..last])
    + min(max(claims[last] - 2 * paid[last], 0), 2 * due(paid[last], awards[last]))
}

// Whether each payment is its exact amount rounded up or down, and everyone who was rounded up has
// a better right to a spare unit than anyone who wasn't.
pub spec fn are_rounded(
  claims: [Int],
  exact: [Ratio],
  payments: [Int],
  favors_smaller: Bool,
) -> Bool {
  exact.size == claims.size and payments.size == claims.size and every i in 0..claims.size {
    is_rounding(payments[i], exact[i]) and every j in 0..claims.size {
      mine = Payment { claimant: i, claimed: claims[i], exact: exact[i], paid: payments[i] }
      theirs = Payment { claimant: j, claimed: claims[j], exact: exact[j], paid: payments[j] }
      mine.waits_its_turn(theirs, favors_smaller)
    }
  }
}

pub spec fn is_nothing(paid: [Int]) -> Bool {
  every amount in paid { amount == 0 }
}

// What it takes to bring someone up to an award. It's nothing if they've been paid as much already.
pub spec fn top_up(paid: Int, award: Fraction) -> Ratio {
  if award.value().is_at_most(whole(paid)) { whole(0) } else { award.value().minus(whole(paid)) }
}

// The new money that it takes to bring everyone up to their award.
pub spec fn cost(paid: [Int], awards: [Fraction]) -> Ratio {
  claim result.bottom > 0

  if paid.size == 0 or awards.size != paid.size { return whole(0) }
  last = paid.size - 1
  cost(paid[..last], awards[..last]).plus(top_up(paid[last], awards[last]))
}

// Whether every payment reaches its award if all of them add up to enough for that, and none passes
// it if they add up to no more. So if they add up to just the cost, they're exactly the top-ups.
pub spec fn go_by(paid: [Int], awards: [Fraction], payments: [Fraction]) -> Bool {
  awards.size == paid.size and payments.size == paid.size and every i in 0..paid.size {
    compare_alike(
      cost(paid, awards),
      total(payments),
      top_up(paid[i], awards[i]),
      payments[i].value(),
    )
  }
}

// Whether c is at most d if a is at most b, and the other way around.
pub spec fn compare_alike(a: Ratio, b: Ratio, c: Ratio, d: Ratio) -> Bool {
  (not a.is_at_most(b) or c.is_at_most(d)) and (not b.is_at_most(a) or d.is_at_most(c))
}

// The award that someone needs for the fund to have caught up with them.
pub spec fn needed_award(rule: Rule, claimed: Int, paid: Int) -> Ratio {
  if rule == :contested_garment and 2 * paid == claimed + 1 {
    ratio(claimed, 2)
  } else {
    whole(paid)
  }
}

pub spec fn cover(rule: Rule, claims: [Int], paid: [Int], awards: [Fraction]) -> Bool {
  paid.size == claims.size and awards.size == claims.size and every i in 0..claims.size {
    needed_award(rule, claims[i], paid[i]).is_at_most(awards[i].value())
  }
}
