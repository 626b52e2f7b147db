// Pays the small claims in full, and brings every other claim up to the largest of them. From
// there, a division is a round: it tops up everyone whom the rule awards more than they have.

part proofs/small_claims

import ./account { Account, payable, scaled_cost, short_of_half, sum_claimed, sum_paid, total_owed }
import ./fraction { Fraction, Ratio, ratio }
import ./limit_promises {
  falls_short, least_award, least_total, place, raised, raised_total, small_total,
}
import ./promises { Payment, Share, share, total, whole }
import ./proofs/growth
import ./proofs/scaled
import ./proofs/top_ups { cost_of }
import ./refusal { Refusal }
import ./round_promises { compare_alike }
import ./rounding
import ./rules { Formula, Rule }
import ./topping_up

// What's left once the small claims are paid. A small claim keeps its position as a claim of 0,
// which gets nothing and makes no difference to the others.
pub data Rest { claims: List<Int>, supply: Int }

pub fn set_aside(claims: [Int], supply: Int, limit: Int) -> Rest fails Refusal {
  claim fails == not limit_promises.are_valid(claims, supply, limit)
  claim if fails Refusal(refusal) {
    limit_promises.comes_first(claims, supply, limit, refusal)
      and refusal is not :less_than_a_small_claim(_)
  }

  claim if succeeds { are_set_aside(claims, limit, result.claims) }
  claim if succeeds { result.supply == supply - small_total(claims, limit) }

  if claims.find_where(claimed => claimed < 0) is some(at) { fail :negative_claim(at) }
  if supply < 0 { fail :negative_supply }
  if limit < 0 { fail :negative_limit }

  // The small claims may add up to more than an Int holds, so they're taken off one at a time.
  var left = supply
  for claimed in claims {
    if claimed > limit { continue }
    if claimed > left { fail :small_claims_not_covered }
    left -= claimed
  }

  Rest { claims: claims.map(claimed => if claimed > limit { claimed } else { 0 }), supply: left }
}

// The least that each claim may receive, as its amount paid, and the supply that's left after that.
pub data Start { accounts: List<Account>, left: Int } where left >= 0

// `left` is what's left once the small claims are paid. Returns none if that isn't enough.
pub fn raise_the_others(claims: [Int], limit: Int, left: Int) -> Start? {
  spec supply = left + small_total(claims, limit)

  proved require every claimed in claims { claimed >= 0 }
  claim (result is none) == (supply < least_total(claims, limit))
  claim if result is some(start) { is_start(claims, supply, limit, start) }

  least = largest_small(claims, limit)
  cost = i128(least) * claims.count(claimed => claimed > limit)
  proof raising_costs(claims, limit, least)
  if cost > left { return none }

  accounts = claims.map(claimed => Account { claimed, paid: min(claimed, least) })
  Start { accounts, left: Int(left - cost) }
}

pub fn Start.awards(self, rule: Rule) -> List<Fraction> {
  claim if topping_up.solve(@accounts, [], @left, rule) returns formula {
    are_totals(formula, @accounts, result)
  }

  formula = topping_up.solve(@accounts, [], @left, rule)
  @accounts.map(account => topped_up(formula, account))
}

pub fn Start.whole_awards(self, rule: Rule) -> List<Int> {
  claim if @whole_top_ups(rule) returns units { are_added(@accounts, units, result) }

  units = @whole_top_ups(rule)
  List.filled_by(units.size, i => @accounts[i].paid + units[i])
}

// Returns the exact top-ups, each rounded up or down.
pub fn Start.whole_top_ups(self, rule: Rule) -> List<Int> {
  claim result.sum() == payable(@accounts, @left)
  claim if topping_up.solve(@accounts, [], @left, rule) returns formula {
    rounding.are_rounded(formula, @accounts, [], result)
  }

  formula = topping_up.solve(@accounts, [], @left, rule)
  rounding.round(formula, @accounts, [], Int(min(i128(@left), total_owed(@accounts))))
}

fn topped_up(formula: Formula, account: Account) -> Fraction {
  claim result.value().equals(total_after(formula, account))

  (award, scale) = (formula.numerator(account.claimed), formula.denominator())
  if award.compare(scale.mul_int(account.paid)) > 0 {
    fraction.reduced(award, scale)
  } else {
    Fraction.from_int(account.paid)
  }
}

// Returns the claim that a refusal names. `shares` are the rule's awards for the rest, with nobody
// brought up to a small claim.
pub fn first_short(claims: [Int], limit: Int, shares: [Fraction]) -> Int {
  proved require shares.size == claims.size, every award in shares { award.value().top >= 0 }
  proved require any i in 0..claims.size { is_short(claims, limit, shares, i) }
  claim is_short(claims, limit, shares, result)
  claim every i in 0..result { not is_short(claims, limit, shares, i) }

  least = Fraction.from_int(largest_small(claims, limit))
  for at, claimed in claims {
    if claimed > limit and shares[at].compare(least) < 0 { return at }
  }

  panic("shares that are all enough would add up to enough")
}

// Returns 0 if no claim is small.
fn largest_small(claims: [Int], limit: Int) -> Int {
  claim result == limit_promises.largest_small(claims, limit)

  var largest = 0
  for claimed in claims {
    if claimed <= limit { largest = max(largest, claimed) }
  }

  largest
}

// Claims are written in terms of these definitions, which are never compiled.

pub spec fn are_set_aside(claims: [Int], limit: Int, rest: [Int]) -> Bool {
  rest.size == claims.size and every i in 0..claims.size {
    rest[i] == if claims[i] <= limit { 0 } else { claims[i] }
  }
}

pub spec fn is_start(claims: [Int], supply: Int, limit: Int, start: Start) -> Bool {
  start.left == supply - least_total(claims, limit)
    and start.accounts.size == claims.size
    and every i in 0..claims.size {
      start.accounts[i].claimed == claims[i]
        and start.accounts[i].paid == least_award(claims, limit, claims[i])
    }
}

spec fn total_after(formula: Formula, account: Account) -> Ratio {
  ratio(account.paid * formula.scale() + account.scaled_top_up(formula), formula.scale())
}

pub spec fn are_totals(formula: Formula, accounts: [Account], awards: [Fraction]) -> Bool {
  awards.size == accounts.size
    and every i in 0..accounts.size { awards[i].value().equals(total_after(formula, accounts[i])) }
}

pub spec fn are_added(accounts: [Account], units: [Int], awards: [Int]) -> Bool {
  units.size == accounts.size
    and awards.size == accounts.size
    and every i in 0..accounts.size { awards[i] == accounts[i].paid + units[i] }
}

pub spec fn is_short(claims: [Int], limit: Int, shares: [Fraction], at: Int) -> Bool {
  shares.size == claims.size
    and 0 <= at < claims.size
    and claims[at] > limit
    and falls_short(claims, limit, shares[at].value())
}
