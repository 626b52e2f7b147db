// What a division with a small-claims limit has to satisfy. As in promises.stet, these definitions
// share nothing with the code that works the awards out.

import ./fraction { Fraction, Ratio }
import ./promises { is_first_negative, whole }
import ./refusal { Refusal }
import ./round_promises { compare_alike }
import ./rules { Rule }

pub spec fn small_total(claims: [Int], limit: Int) -> Int {
  claims.sum(claimed => if claimed <= limit { claimed } else { 0 })
}

// The largest small claim, or 0 if there's none.
pub spec fn largest_small(claims: [Int], limit: Int) -> Int {
  claim result == 0 or (0 < result <= limit and claims.has(result))
  claim every claimed in claims { claimed > limit or claimed <= result }

  last = claims.last() else return 0
  before = largest_small(claims[..claims.size - 1], limit)
  if last <= limit { max(before, last) } else { before }
}

// A small claim is paid in full, and no other gets less than the largest of them.
pub spec fn least_award(claims: [Int], limit: Int, claimed: Int) -> Int {
  if claimed <= limit { claimed } else { largest_small(claims, limit) }
}

pub spec fn least_total(claims: [Int], limit: Int) -> Int {
  claims.sum(claimed => least_award(claims, limit, claimed))
}

// Whether nothing is negative, and the supply covers the small claims.
pub spec fn are_valid(claims: [Int], supply: Int, limit: Int) -> Bool {
  none_negative = every claimed in claims { claimed >= 0 }
  none_negative and supply >= 0 and limit >= 0 and small_total(claims, limit) <= supply
}

// Whether there's any way to pay the small claims and give no larger claim less.
pub spec fn can_be_divided(claims: [Int], supply: Int, limit: Int) -> Bool {
  are_valid(claims, supply, limit) and least_total(claims, limit) <= supply
}

// Whether nothing comes before this refusal, and it applies.
pub spec fn comes_first(claims: [Int], supply: Int, limit: Int, refusal: Refusal) -> Bool {
  none_negative = every claimed in claims { claimed >= 0 }
  match refusal {
    :negative_claim(at) => is_first_negative(claims, at)
    :negative_supply => none_negative and supply < 0
    :negative_limit => none_negative and supply >= 0 and limit < 0
    :small_claims_not_covered =>
      none_negative and limit >= 0 and 0 <= supply < small_total(claims, limit)
    :less_than_a_small_claim(_) =>
      are_valid(claims, supply, limit) and supply < least_total(claims, limit)
    :wrong_number_paid | :negative_paid(_) | :overpaid(_) | :negative_new_money => false
  }
}

pub spec fn pay_small_claims(claims: [Int], limit: Int, awards: [Fraction]) -> Bool {
  awards.size == claims.size and every i in 0..claims.size {
    if claims[i] <= limit { awards[i].value().equals(whole(claims[i])) }
  }
}

pub spec fn whole_pay_small_claims(claims: [Int], limit: Int, awards: [Int]) -> Bool {
  awards.size == claims.size and every i in 0..claims.size {
    if claims[i] <= limit { awards[i] == claims[i] }
  }
}

// Whether an award is less than one of the small claims.
pub spec fn falls_short(claims: [Int], limit: Int, award: Ratio) -> Bool {
  any claimed in claims { claimed <= limit and not whole(claimed).is_at_most(award) }
}

// The claims that aren't small.
pub spec fn others(claims: [Int], limit: Int) -> [Int] { claims.filter(claimed => claimed > limit) }

// Where the claim at this position comes among the others, if it's one of them.
pub spec fn place(claims: [Int], limit: Int, at: Int) -> Int {
  require 0 <= at <= claims.size

  others(claims[..at], limit).size
}

pub spec fn raised(share: Ratio, least: Int) -> Ratio {
  if share.is_at_most(whole(least)) { whole(least) } else { share }
}

pub spec fn raised_total(shares: [Fraction], least: Int) -> Ratio {
  claim result.bottom > 0

  last = shares.last() else return whole(0)
  raised_total(shares[..shares.size - 1], least).plus(raised(last.value(), least))
}

// `shares` are the other claims' awards at some supply, and each is raised to the largest small
// claim. This says that everyone gets at least their raised share if what's left is enough for
// that, and at most that if it's no more. So if it's just enough, those are exactly the awards.
pub spec fn go_by(
  claims: [Int],
  supply: Int,
  limit: Int,
  shares: [Fraction],
  awards: [Fraction],
) -> Bool {
  least = largest_small(claims, limit)
  left = min(supply, claims.sum()) - small_total(claims, limit)
  awards.size == claims.size and every i in 0..claims.size {
    if claims[i] > limit {
      place(claims, limit, i) < shares.size
        and compare_alike(
          raised_total(shares, least),
          whole(left),
          raised(shares[place(claims, limit, i)].value(), least),
          awards[i].value(),
        )
    }
  }
}

// The other claims are divided at more than half of their total exactly when the supply is more
// than it takes to give everyone the greater of their least award and half of their claim.
pub spec fn equalizes_losses(rule: Rule, claims: [Int], supply: Int, limit: Int) -> Bool {
  halves = claims.sum(claimed => max(2 * least_award(claims, limit, claimed), claimed))
  rule == :equal_losses or (rule == :contested_garment and 2 * supply > halves)
}

// Whether the claim at this position isn't small, and its share is less than one that is.
pub spec fn is_short(claims: [Int], limit: Int, shares: [Ratio], at: Int) -> Bool {
  0 <= at < claims.size
    and claims[at] > limit
    and place(claims, limit, at) < shares.size
    and falls_short(claims, limit, shares[place(claims, limit, at)])
}

pub spec fn none_is_short(claims: [Int], limit: Int, shares: [Ratio], end: Int) -> Bool {
  every i in 0..end { not is_short(claims, limit, shares, i) }
}

pub spec fn is_first_short(claims: [Int], limit: Int, shares: [Ratio], at: Int) -> Bool {
  is_short(claims, limit, shares, at) and none_is_short(claims, limit, shares, at)
}
