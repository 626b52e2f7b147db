// Sets the small claims aside before a division, and puts them back afterward, paid in full.

import ./fraction { Fraction }
import ./schedule { Refusal }

// What's left to divide. A small claim keeps its position as a claim of 0, which gets nothing and
// makes no difference to the others.
pub data Rest { claims: List<Int>, supply: Int }

pub fn set_aside(claims: [Int], supply: Int, limit: Int) -> Rest fails Refusal {
  if claims.find_where(claimed => claimed < 0) is some(at) { fail :negative_claim(at) }
  if supply < 0 { fail :negative_supply }
  if limit < 0 { fail :negative_limit }

  // The small claims may add up to more than an Int holds, so they're taken off one at a time.
  var left = supply
  for claimed in claims {
    if claimed > limit { continue }
    if claimed > left { fail :small_claims_not_covered }
    left -= claimed
  }

  Rest { claims: claims.map(claimed => if claimed > limit { claimed } else { 0 }), supply: left }
}

// Takes the awards of the rest, and returns everyone's. A larger claim never receives less than a
// smaller one, so this refuses if one of the rest falls short of a small claim.
pub fn put_back(claims: [Int], limit: Int, take shares: List<Fraction>) -> List<Fraction>
    fails Refusal {
  least = Fraction.from_int(largest_small(claims, limit))
  var awards = shares
  for at, claimed in claims {
    if claimed <= limit {
      awards[at] = Fraction.from_int(claimed)
    } else if awards[at].compare(least) < 0 {
      fail :less_than_a_small_claim(at)
    }
  }

  awards
}

pub fn put_back_whole(claims: [Int], limit: Int, take shares: List<Int>) -> List<Int>
    fails Refusal {
  least = largest_small(claims, limit)
  var awards = shares
  for at, claimed in claims {
    if claimed <= limit {
      awards[at] = claimed
    } else if awards[at] < least {
      fail :less_than_a_small_claim(at)
    }
  }

  awards
}

// Returns 0 if no claim is small.
fn largest_small(claims: [Int], limit: Int) -> Int {
  var largest = 0
  for claimed in claims {
    if claimed <= limit { largest = max(largest, claimed) }
  }

  largest
}
