// Divides a supply among claims that add up to more than there is.
//
// Claims and the supply are whole numbers of your smallest unit, such as cents. Awards are exact
// fractions of that unit, and are listed in the same order as the claims.

pub module

must not panic

import ./account { open_accounts }
import ./catching_up
import ./comparison
import ./dues
import ./fraction
import ./limit_promises
import ./promises { whole }
import ./refusal
import ./round_promises
import ./rounds
import ./rules
import ./schedule
import ./small_claims
import ./stages
import ./waiting

pub type Comparison = comparison.Comparison
pub type Fraction = fraction.Fraction
pub type Refusal = refusal.Refusal
pub type Rule = rules.Rule
pub type Schedule = schedule.Schedule
pub type Stage = stages.Stage
pub type Treatment = stages.Treatment

// A fraction as claims see it. Code has no use for it.
pub type Ratio = fraction.Ratio

// Returns each claim's exact award.
pub fn divide(claims: [Int], supply: Int, rule: Rule) -> List<Fraction> fails Refusal {
  claim terminates
  claim fails == (supply < 0 or claims.any(claimed => claimed < 0))
  claim if fails Refusal(refusal) { refusal is :negative_claim(_) | :negative_supply }
  claim if fails :negative_claim(at) { promises.is_first_negative(claims, at) }
  claim if fails :negative_supply {
    every claimed in claims { claimed >= 0 }
  }

  claim if succeeds { promises.add_up(claims, whole(supply), result) }
  claim if succeeds { promises.stay_within(claims, result) }
  claim if succeeds { promises.keep_order(claims, result) }
  claim if succeeds { promises.follow(rule, claims, result) }

  Schedule.new(claims, rule).awards_at(Fraction.from_int(supply))
}

// Returns each claim's award in whole units, for when a unit can't be split. Each is its exact
// award rounded up or down. Unlike an exact award, it can drop by a unit when the supply grows.
pub fn divide_whole(claims: [Int], supply: Int, rule: Rule) -> List<Int> fails Refusal {
  claim terminates
  claim fails == (supply < 0 or claims.any(claimed => claimed < 0))
  claim if fails Refusal(refusal) { refusal is :negative_claim(_) | :negative_supply }
  claim if fails :negative_claim(at) { promises.is_first_negative(claims, at) }
  claim if fails :negative_supply {
    every claimed in claims { claimed >= 0 }
  }

  claim if succeeds { result.sum() == min(supply, claims.sum()) }
  claim if succeeds { promises.whole_awards_are_fair(claims, result) }
  claim if succeeds and divide(claims, supply, rule) returns exact {
    every i in 0..claims.size { promises.is_rounding(result[i], exact[i].value()) }
      and promises.spare_units_go_in_order(rule, claims, supply, exact, result)
  }

  Schedule.new(claims, rule).whole_awards_at(supply)
}

// Returns each claim's exact award, when those that are no more than the limit are paid in full and
// the others share what's left. Each of those gets at least as much as the largest small claim, and
// the division is refused if the supply isn't enough for that.
pub fn divide_with_limit(claims: [Int], supply: Int, limit: Int, rule: Rule) -> List<Fraction>
    fails Refusal {
  claim terminates
  claim fails == not limit_promises.can_be_divided(claims, supply, limit)
  claim if fails Refusal(refusal) { limit_promises.comes_first(claims, supply, limit, refusal) }
  claim if succeeds { limit_promises.pay_small_claims(claims, limit, result) }
  claim if succeeds { promises.add_up(claims, whole(supply), result) }
  claim if succeeds { promises.stay_within(claims, result) }
  claim if succeeds { promises.keep_order(claims, result) }

  rest = small_claims.set_aside(claims, supply, limit)
  start = small_claims.raise_the_others(claims, limit, rest.supply) else {
    // The refusal names the first claim that the rule alone would give less than a small one, and
    // it takes a division by the rule alone to find that claim.
    shares = divide(rest.claims, rest.supply, rule)
    proof small_claims.someone_is_short(claims, supply, limit, rest, shares)
    fail :less_than_a_small_claim(small_claims.first_short(claims, limit, shares))
  }

  awards = start.awards(rule)
  proof small_claims.awards_keep_the_promises(claims, supply, limit, start, rule, awards)
  awards
}

// Does the same in whole units. Each is its exact award rounded up or down.
pub fn divide_whole_with_limit(claims: [Int], supply: Int, limit: Int, rule: Rule) -> List<Int>
    fails Refusal {
  claim terminates
  claim fails == not limit_promises.can_be_divided(claims, supply, limit)
  claim if fails Refusal(refusal) { limit_promises.comes_first(claims, supply, limit, refusal) }
  claim if succeeds { limit_promises.whole_pay_small_claims(claims, limit, result) }
  claim if succeeds { result.sum() == min(supply, claims.sum()) }
  claim if succeeds { promises.whole_awards_are_fair(claims, result) }
  claim if succeeds and divide_with_limit(claims, supply, limit, rule) returns exact {
    favors_smaller = limit_promises.equalizes_losses(rule, claims, supply, limit)
    every i in 0..claims.size { promises.is_rounding(result[i], exact[i].value()) }
      and promises.take_turns(claims, exact, result, favors_smaller)
  }

  rest = small_claims.set_aside(claims, supply, limit)
  start = small_claims.raise_the_others(claims, limit, rest.supply) else {
    // As above, this division only finds the claim to name. Here that goes by the whole shares,
    // where a spare unit can lift a claim that's short of a small one by its exact share.
    units = divide_whole(rest.claims, rest.supply, rule)
    shares = units.map(Fraction.from_int)
    proof small_claims.whole_shares_add_up(units, shares)
    proof small_claims.someone_is_short(claims, supply, limit, rest, shares)
    fail :less_than_a_small_claim(small_claims.first_short(claims, limit, shares))
  }

  awards = start.whole_awards(rule)
  proof small_claims.whole_awards_keep_the_promises(claims, supply, limit, start, rule, awards)
  prove if divide_with_limit(claims, supply, limit, rule) returns exact {
    start.awards(rule) == exact
  }

  awards
}

// Returns each claim's exact award under every rule.
pub fn compare(claims: [Int], supply: Int) -> List<Comparison> fails Refusal {
  claim terminates
  claim fails == (supply < 0 or claims.any(claimed => claimed < 0))
  claim if fails Refusal(refusal) { refusal is :negative_claim(_) | :negative_supply }
  claim if fails :negative_claim(at) { promises.is_first_negative(claims, at) }
  claim if fails :negative_supply {
    every claimed in claims { claimed >= 0 }
  }

  claim if succeeds { result.map(row => row.claimed) == claims }
  claim every rule: Rule {
    if succeeds and divide(claims, supply, rule) returns awards {
      result.map(row => row.award(rule)) == awards
    }
  }

  comparison.compare(claims, Fraction.from_int(supply))
}

// Returns each claimant's exact payment in the next round, given the whole units that they've been
// paid so far. Those who are behind what the rule awards catch up first, and nobody pays back.
pub fn pay_round(claims: [Int], paid: [Int], new_money: Int, rule: Rule) -> List<Fraction>
    fails Refusal {
  claim terminates
  claim fails == (new_money < 0 or not round_promises.are_valid(claims, paid))
  claim if fails Refusal(refusal) { round_promises.comes_first(claims, paid, refusal) }
  claim if succeeds {
    promises.total(result).equals(whole(round_promises.payable(claims, paid, new_money)))
  }

  claim if succeeds { round_promises.stay_within(claims, paid, result) }

  accounts = open_accounts(claims, paid)
  payments = rounds.payments(accounts, new_money, rule)
  proof rounds.payments_keep_the_promises(claims, paid, accounts, new_money, rule, payments)
  payments
}

// Returns the next round's payments in whole units. Each claimant is due what they lack of their
// award, rounded down, in one division of all the money, and that comes before any spare unit.
pub fn pay_round_whole(claims: [Int], paid: [Int], new_money: Int, rule: Rule) -> List<Int>
    fails Refusal {
  claim terminates
  claim fails == (new_money < 0 or not round_promises.are_valid(claims, paid))
  claim if fails Refusal(refusal) { round_promises.comes_first(claims, paid, refusal) }
  claim if succeeds {
    result.sum() == round_promises.payable(claims, paid, new_money)
  }

  claim if succeeds { round_promises.whole_stay_within(claims, paid, result) }
  claim if succeeds { round_promises.keep_order(claims, paid, result) }

  accounts = open_accounts(claims, paid)
  units = dues.payments(accounts, new_money, rule)
  proof dues.payments_keep_the_promises(claims, paid, accounts, new_money, rule, units)
  units
}

// Returns each claimant's wait, which is the most new money at which their exact payment is
// still 0. It's none for someone who is paid in full.
pub fn waits(claims: [Int], paid: [Int], rule: Rule) -> List<Fraction?> fails Refusal {
  claim terminates
  claim fails == not round_promises.are_valid(claims, paid)
  claim if fails Refusal(refusal) { round_promises.comes_first(claims, paid, refusal) }
  claim if succeeds {
    result.size == claims.size
      and every i in 0..claims.size { (result[i] is none) == (paid[i] == claims[i]) }
  }

  waiting.waits(open_accounts(claims, paid), rule)
}

// Returns the least new money at which one division of all the money, old and new, awards everyone
// at least what they've been paid. By the contested garment, someone who has been paid half of an
// odd claim, rounded up, only needs an award of that half.
pub fn catch_up(claims: [Int], paid: [Int], rule: Rule) -> Fraction fails Refusal {
  claim terminates
  claim fails == not round_promises.are_valid(claims, paid)
  claim if fails Refusal(refusal) { round_promises.comes_first(claims, paid, refusal) }
  claim if succeeds { result.value().top >= 0 }

  catching_up.new_money(open_accounts(claims, paid), rule)
}
