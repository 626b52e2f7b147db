// What a division with a small-claims limit has to satisfy. As in promises.stet, these definitions
// share nothing with the code that works the awards out.

import ./fraction { Fraction, Ratio }
import ./promises { is_first_negative, whole }
import ./schedule { Refusal }

pub spec fn small_total(claims: [Int], limit: Int) -> Int {
  claims.sum(claimed => if claimed <= limit { claimed } else { 0 })
}

// The largest small claim, or 0 if there's none.
pub spec fn largest_small(claims: [Int], limit: Int) -> Int {
  claim result == 0 or (0 < result <= limit and claims.has(result))
  claim every claimed in claims { claimed > limit or claimed <= result }

  last = claims.last() else return 0
  before = largest_small(claims[..claims.size - 1], limit)
  if last <= limit { max(before, last) } else { before }
}

// What it takes to pay the small claims, and bring every other claim up to the largest of them.
pub spec fn least_total(claims: [Int], limit: Int) -> Int {
  least = largest_small(claims, limit)
  claims.sum(claimed => if claimed <= limit { claimed } else { least })
}

// Whether nothing is negative, and the supply covers the small claims.
pub spec fn are_valid(claims: [Int], supply: Int, limit: Int) -> Bool {
  none_negative = every claimed in claims { claimed >= 0 }
  none_negative and supply >= 0 and limit >= 0 and small_total(claims, limit) <= supply
}

// Whether there's any way to pay the small claims and give no larger claim less.
pub spec fn can_be_divided(claims: [Int], supply: Int, limit: Int) -> Bool {
  are_valid(claims, supply, limit) and least_total(claims, limit) <= supply
}

// Whether nothing comes before this refusal. All but the last are also shown to apply.
pub spec fn comes_first(claims: [Int], supply: Int, limit: Int, refusal: Refusal) -> Bool {
  none_negative = every claimed in claims { claimed >= 0 }
  match refusal {
    :negative_claim(at) => is_first_negative(claims, at)
    :negative_supply => none_negative and supply < 0
    :negative_limit => none_negative and supply >= 0 and limit < 0
    :small_claims_not_covered =>
      none_negative and limit >= 0 and 0 <= supply < small_total(claims, limit)
    :less_than_a_small_claim(_) => are_valid(claims, supply, limit)
    :wrong_number_paid | :negative_paid(_) | :overpaid(_) | :negative_new_money => false
  }
}

pub spec fn pay_small_claims(claims: [Int], limit: Int, awards: [Fraction]) -> Bool {
  awards.size == claims.size and every i in 0..claims.size {
    if claims[i] <= limit { awards[i].value().equals(whole(claims[i])) }
  }
}

pub spec fn whole_pay_small_claims(claims: [Int], limit: Int, awards: [Int]) -> Bool {
  awards.size == claims.size and every i in 0..claims.size {
    if claims[i] <= limit { awards[i] == claims[i] }
  }
}

// Whether an award is less than one of the small claims.
pub spec fn falls_short(claims: [Int], limit: Int, award: Ratio) -> Bool {
  any claimed in claims { claimed <= limit and not whole(claimed).is_at_most(award) }
}

// The claims that aren't small.
pub spec fn others(claims: [Int], limit: Int) -> [Int] { claims.filter(claimed => claimed > limit) }

// Where the claim at this position comes among the others, if it's one of them.
pub spec fn place(claims: [Int], limit: Int, at: Int) -> Int {
  require 0 <= at <= claims.size

  others(claims[..at], limit).size
}

// Whether the claims that aren't small get these shares, in order.
pub spec fn pay_the_others<T: Exact>(claims: [Int], limit: Int, shares: [T], awards: [T]) -> Bool {
  awards.size == claims.size and every i in 0..claims.size {
    if claims[i] > limit {
      place(claims, limit, i) < shares.size
        and identical(awards[i], shares[place(claims, limit, i)])
    }
  }
}

// Whether the claim at this position isn't small, and its share is less than one that is.
pub spec fn is_short(claims: [Int], limit: Int, shares: [Ratio], at: Int) -> Bool {
  0 <= at < claims.size
    and claims[at] > limit
    and place(claims, limit, at) < shares.size
    and falls_short(claims, limit, shares[place(claims, limit, at)])
}

pub spec fn none_is_short(claims: [Int], limit: Int, shares: [Ratio], end: Int) -> Bool {
  every i in 0..end { not is_short(claims, limit, shares, i) }
}

pub spec fn is_first_short(claims: [Int], limit: Int, shares: [Ratio], at: Int) -> Bool {
  is_short(claims, limit, shares, at) and none_is_short(claims, limit, shares, at)
}
