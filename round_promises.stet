// What a round has to satisfy, stated about the claims, the amounts paid and the payments alone. As
// in promises.stet, these definitions share nothing with the code that works the payments out.

import ./fraction { Fraction, Ratio }
import ./promises { is_first_negative, total, whole }
import ./schedule { Refusal }

// Whether each claim has an amount paid, which is neither negative nor more than the claim.
pub spec fn are_valid(claims: [Int], paid: [Int]) -> Bool {
  paid.size == claims.size and are_valid_before(claims, paid, claims.size)
}

pub spec fn are_valid_before(claims: [Int], paid: [Int], end: Int) -> Bool {
  end <= claims.size and end <= paid.size and every i in 0..end { 0 <= paid[i] <= claims[i] }
}

// Whether nothing comes before this refusal, and it names the right position if it names one.
pub spec fn comes_first(claims: [Int], paid: [Int], refusal: Refusal) -> Bool {
  none_negative = every claimed in claims { claimed >= 0 }
  match refusal {
    :negative_claim(at) => is_first_negative(claims, at)
    :negative_supply => false
    :wrong_number_paid => none_negative and paid.size != claims.size
    :negative_paid(at) => none_negative and is_next(claims, paid, at) and paid[at] < 0
    :overpaid(at) => none_negative and is_next(claims, paid, at) and paid[at] > claims[at]
    :negative_new_money => are_valid(claims, paid)
    :negative_limit | :small_claims_not_covered | :less_than_a_small_claim(_) => false
  }
}

spec fn is_next(claims: [Int], paid: [Int], at: Int) -> Bool {
  paid.size == claims.size and 0 <= at < claims.size and are_valid_before(claims, paid, at)
}

// The new money or all that's still owed, whichever is less.
pub spec fn payable(claims: [Int], paid: [Int], new_money: Int) -> Int {
  min(new_money, claims.sum() - paid.sum())
}

// Whether each claimant has a payment, which takes nothing back and doesn't pass their claim.
pub spec fn stay_within(claims: [Int], paid: [Int], payments: [Fraction]) -> Bool {
  paid.size == claims.size and payments.size == claims.size and every i in 0..claims.size {
    whole(0).is_at_most(payments[i].value())
      and payments[i].value().is_at_most(whole(claims[i] - paid[i]))
  }
}

pub spec fn whole_stay_within(claims: [Int], paid: [Int], payments: [Int]) -> Bool {
  paid.size == claims.size
    and payments.size == claims.size
    and every i in 0..claims.size { 0 <= payments[i] <= claims[i] - paid[i] }
}

// Whether a larger claim that had neither received nor lost less still hasn't after the payments.
pub spec fn keep_order(claims: [Int], paid: [Int], payments: [Int]) -> Bool {
  paid.size == claims.size and payments.size == claims.size and every i in 0..claims.size {
    every j in 0..claims.size {
      gap = claims[j] - claims[i]
      if gap > 0 and 0 <= paid[j] - paid[i] <= gap {
        0 <= (paid[j] + payments[j]) - (paid[i] + payments[i]) <= gap
      }
    }
  }
}

// What someone is due, if this is their exact award in one division of all the money, old and new.
pub spec fn due(paid: Int, award: Fraction) -> Int {
  max(award.value().top / award.value().bottom - paid, 0)
}

// Whether nobody is paid more than they're due while someone else is paid less.
pub spec fn put_dues_first(paid: [Int], awards: [Fraction], payments: [Int]) -> Bool {
  awards.size == paid.size and payments.size == paid.size and every i in 0..paid.size {
    every j in 0..paid.size {
      payments[i] <= due(paid[i], awards[i]) or payments[j] >= due(paid[j], awards[j])
    }
  }
}

pub spec fn is_nothing(paid: [Int]) -> Bool {
  every amount in paid { amount == 0 }
}

// What it takes to bring someone up to an award. It's nothing if they've been paid as much already.
pub spec fn top_up(paid: Int, award: Fraction) -> Ratio {
  if award.value().is_at_most(whole(paid)) { whole(0) } else { award.value().minus(whole(paid)) }
}

// The new money that it takes to bring everyone up to their award.
pub spec fn cost(paid: [Int], awards: [Fraction]) -> Ratio {
  claim result.bottom > 0

  if paid.size == 0 or awards.size != paid.size { return whole(0) }
  last = paid.size - 1
  cost(paid[..last], awards[..last]).plus(top_up(paid[last], awards[last]))
}

// Whether every payment reaches its award if all of them add up to enough for that, and none passes
// it if they add up to no more. So if they add up to just the cost, they're exactly the top-ups.
pub spec fn go_by(paid: [Int], awards: [Fraction], payments: [Fraction]) -> Bool {
  awards.size == paid.size and payments.size == paid.size and every i in 0..paid.size {
    compare_alike(
      cost(paid, awards),
      total(payments),
      top_up(paid[i], awards[i]),
      payments[i].value(),
    )
  }
}

// Whether c is at most d if a is at most b, and the other way around.
pub spec fn compare_alike(a: Ratio, b: Ratio, c: Ratio, d: Ratio) -> Bool {
  (not a.is_at_most(b) or c.is_at_most(d)) and (not b.is_at_most(a) or d.is_at_most(c))
}

// Whether nobody has been paid more than their award.
pub spec fn cover(paid: [Int], awards: [Fraction]) -> Bool {
  awards.size == paid.size
    and every i in 0..paid.size { whole(paid[i]).is_at_most(awards[i].value()) }
}
