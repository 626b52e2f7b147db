// Sets the small claims aside before a division, and puts them back afterward, paid in full.

part proofs/small_claims

import ./fraction { Fraction, Ratio }
import ./limit_promises { falls_short, small_total }
import ./promises { Share, share, total, whole }
import ./proofs/scaled
import ./schedule { Refusal }

// What's left to divide. A small claim keeps its position as a claim of 0, which gets nothing and
// makes no difference to the others.
pub data Rest { claims: List<Int>, supply: Int }

pub fn set_aside(claims: [Int], supply: Int, limit: Int) -> Rest fails Refusal {
  claim fails == not limit_promises.are_valid(claims, supply, limit)
  claim if fails Refusal(refusal) {
    limit_promises.comes_first(claims, supply, limit, refusal)
      and refusal is not :less_than_a_small_claim(_)
  }

  claim if succeeds { are_set_aside(claims, limit, result.claims) }
  claim if succeeds { result.supply == supply - small_total(claims, limit) }

  if claims.find_where(claimed => claimed < 0) is some(at) { fail :negative_claim(at) }
  if supply < 0 { fail :negative_supply }
  if limit < 0 { fail :negative_limit }

  // The small claims may add up to more than an Int holds, so they're taken off one at a time.
  var left = supply
  for claimed in claims {
    if claimed > limit { continue }
    if claimed > left { fail :small_claims_not_covered }
    left -= claimed
  }

  Rest { claims: claims.map(claimed => if claimed > limit { claimed } else { 0 }), supply: left }
}

// Takes the awards of the rest, and returns everyone's. A larger claim never receives less than a
// smaller one, so this refuses if one of the rest falls short of a small claim.
pub fn put_back(claims: [Int], limit: Int, take shares: List<Fraction>) -> List<Fraction>
    fails Refusal {
  proved require shares.size == claims.size, every award in shares { award.value().top >= 0 }
  claim if succeeds { are_put_back(claims, limit, old shares, result) }
  claim if fails Refusal(refusal) {
    refusal is :less_than_a_small_claim(at)
      and 0 <= at < claims.size
      and claims[at] > limit
      and falls_short(claims, limit, (old shares)[at].value())
      and every i in 0..at {
        claims[i] <= limit or not falls_short(claims, limit, (old shares)[i].value())
      }
  }

  least = Fraction.from_int(largest_small(claims, limit))
  var awards = shares
  for at, claimed in claims {
    invariant every i in at..claims.size { awards[i] == (old shares)[i] }
    invariant every i in 0..at {
      is_put_back(claims, limit, claims[i], (old shares)[i], awards[i])
    }

    if claimed <= limit {
      awards[at] = Fraction.from_int(claimed)
    } else if awards[at].compare(least) < 0 {
      fail :less_than_a_small_claim(at)
    }
  }

  awards
}

pub fn put_back_whole(claims: [Int], limit: Int, take shares: List<Int>) -> List<Int>
    fails Refusal {
  proved require shares.size == claims.size, every award in shares { award >= 0 }
  claim if succeeds { whole_are_put_back(claims, limit, old shares, result) }
  claim if fails Refusal(refusal) {
    refusal is :less_than_a_small_claim(at)
      and 0 <= at < claims.size
      and claims[at] > limit
      and falls_short(claims, limit, whole((old shares)[at]))
      and every i in 0..at {
        claims[i] <= limit or not falls_short(claims, limit, whole((old shares)[i]))
      }
  }

  least = largest_small(claims, limit)
  var awards = shares
  for at, claimed in claims {
    if claimed <= limit {
      awards[at] = claimed
    } else if awards[at] < least {
      fail :less_than_a_small_claim(at)
    }
  }

  awards
}

// Returns 0 if no claim is small.
fn largest_small(claims: [Int], limit: Int) -> Int {
  claim result == 0 or (result <= limit and claims.has(result))
  claim every claimed in claims { claimed > limit or claimed <= result }

  var largest = 0
  for claimed in claims {
    if claimed <= limit { largest = max(largest, claimed) }
  }

  largest
}

// Claims are written in terms of these definitions, which are never compiled.

pub spec fn are_set_aside(claims: [Int], limit: Int, rest: [Int]) -> Bool {
  rest.size == claims.size and every i in 0..claims.size {
    rest[i] == if claims[i] <= limit { 0 } else { claims[i] }
  }
}

pub spec fn are_put_back(
  claims: [Int],
  limit: Int,
  shares: [Fraction],
  awards: [Fraction],
) -> Bool {
  shares.size == claims.size
    and awards.size == claims.size
    and every i in 0..claims.size { is_put_back(claims, limit, claims[i], shares[i], awards[i]) }
}

pub spec fn is_put_back(
  claims: [Int],
  limit: Int,
  claimed: Int,
  before: Fraction,
  after: Fraction,
) -> Bool {
  if claimed <= limit { return after.value() == whole(claimed) }
  after == before and not falls_short(claims, limit, before.value())
}

pub spec fn whole_are_put_back(claims: [Int], limit: Int, shares: [Int], awards: [Int]) -> Bool {
  shares.size == claims.size and awards.size == claims.size and every i in 0..claims.size {
    whole_is_put_back(claims, limit, claims[i], shares[i], awards[i])
  }
}

pub spec fn whole_is_put_back(
  claims: [Int],
  limit: Int,
  claimed: Int,
  before: Int,
  after: Int,
) -> Bool {
  if claimed <= limit { return after == claimed }
  after == before and not falls_short(claims, limit, whole(before))
}
