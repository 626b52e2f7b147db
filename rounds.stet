// Pays new money to claimants who have been paid something already. A round comes down to one of
// the rule's formulas, and tops up everyone whom it awards more than they have.

part proofs/rounds, proofs/break_evens

import big { Integer }
import ./account {
  Account, accounts_add_up, are_opened, are_top_ups, claims_of, payable, scaled_cost, short_of_half,
  sum_owed, sums_are_bounded, total_owed,
}
import ./band { Band }
import ./fraction { Fraction, Ratio, ratio }
import ./halves { Parts, from_parts, in_parts }
import ./ladder { Ladder, Level, held }
import ./lineup { Lineup, Mark, lack }
import ./promises { whole }
import ./proofs/scaled
import ./proofs/top_ups { cost_of, excess, excess_keeps_order, same_comparison, sums_compare }
import ./refusal { Refusal }
import ./round_promises
import ./rounding
import ./rules { Formula, Rule, Shape }

pub fn payments(accounts: [Account], new_money: Int, rule: Rule) -> List<Fraction> fails Refusal {
  claim fails == (new_money < 0)
  claim if fails Refusal(refusal) { refusal == :negative_new_money }
  claim if succeeds and solve(accounts, new_money, rule) returns formula {
    are_top_ups(formula, accounts, result)
  }

  formula = solve(accounts, new_money, rule)
  accounts.map(account => payment(formula, account))
}

// Returns the exact payments, each rounded up or down.
pub fn rounded_payments(accounts: [Account], new_money: Int, rule: Rule) -> List<Int>
    fails Refusal {
  claim fails == (new_money < 0)
  claim if fails Refusal(refusal) { refusal == :negative_new_money }
  claim if succeeds { result.sum() == payable(accounts, new_money) }
  claim if succeeds and solve(accounts, new_money, rule) returns formula {
    rounding.are_rounded(formula, accounts, [], result)
  }

  formula = solve(accounts, new_money, rule)
  rounding.round(formula, accounts, [], Int(min(i128(new_money), total_owed(accounts))))
}

pub fn waits(accounts: [Account], rule: Rule) -> List<Fraction?> {
  claim are_waits(accounts, rule, result)

  amounts = break_evens(accounts, rule)
  List.filled_by(accounts.size, i => if accounts[i].owed() > 0 { amounts[i] } else { none })
}

// Returns, for each account, the most new money at which the rule awards just what it has been
// paid. That's only meaningful if something is still owed.
fn break_evens(accounts: [Account], rule: Rule) -> List<Fraction> {
  claim result.size == accounts.size
  claim every i in 0..accounts.size {
    accounts[i].claimed == 0 or result[i].value().equals(break_even(accounts, rule, accounts[i]))
  } by {
    break_even_by_rule(accounts, rule, accounts[i])
  }

  owed = total_owed(accounts)
  match rule {
    :equal_awards => {
      band = gains(accounts, 1)
      accounts.map(account => even_in_gains(band, 1, account))
    }
    :equal_losses => {
      ladder = losses(accounts, 1)
      accounts.map(account => even_in_losses(ladder, 1, owed, account))
    }
    :proportional => {
      line = Lineup.new(accounts.map(paid_mark))
      accounts.map(account => even_in_proportion(line, account))
    }
    :contested_garment => {
      band = gains(accounts, 2)
      ladder = losses(accounts, 2)
      accounts.map(account => if is_in_first_half(account) {
        even_in_gains(band, 2, account)
      } else {
        even_in_losses(ladder, 2, owed, account)
      })
    }
  }
}

fn even_in_gains(band: Band, parts: Parts, account: Account) -> Fraction {
  claim result.value()
    .equals(ratio(band.holds(min(account.paid * parts, account.claimed), 1), parts))

  from_parts(band.amount_at(in_parts(account.paid, parts, account.claimed)), parts)
}

// `owed` is the total that's owed before the round.
fn even_in_losses(ladder: Ladder, parts: Parts, owed: i128, account: Account) -> Fraction {
  spec depth = min(account.owed() * parts, account.claimed)

  proved require 0 <= owed <= 1 << 120
  claim result.value().equals(ratio(owed * parts - held(ladder.rungs, depth, 1), parts))

  from_parts(
    owed * parts - ladder.amount_at(in_parts(account.owed(), parts, account.claimed)),
    parts,
  )
}

fn even_in_proportion(line: Lineup, account: Account) -> Fraction {
  claim account.claimed == 0
    or result.value()
      .equals(ratio(lack(line.marks, account.paid, account.claimed), account.claimed))

  if account.claimed == 0 { return Fraction.from_int(0) }
  fraction.reduced(line.scaled_amount_at(paid_mark(account)), Integer.from_int(account.claimed))
}

// A claim that's exactly half paid only moves on once losses are equalized.
fn is_in_first_half(account: Account) -> Bool { account.paid < account.owed() }

fn payment(formula: Formula, account: Account) -> Fraction {
  claim result.value().equals(account.top_up(formula))

  scale = formula.denominator()
  short = formula.numerator(account.claimed).sub(scale.mul_int(account.paid))
  if short.sign() > 0 { fraction.reduced(short, scale) } else { Fraction.from_int(0) }
}

// Returns a formula whose top-ups add up to the new money, or to all that's owed if that's less.
pub fn solve(accounts: [Account], new_money: Int, rule: Rule) -> Formula fails Refusal {
  claim fails == (new_money < 0)
  claim if fails Refusal(refusal) { refusal == :negative_new_money }
  claim if succeeds { result.suits(rule) and result.scale() <= i128.max_value() }
  claim if succeeds {
    scaled_cost(result, accounts) == payable(accounts, new_money) * result.scale()
  }

  claim if succeeds and rule == :contested_garment and result.shape != :in_full {
    result.caps_losses() == (2 * new_money > short_of_half(accounts))
  }

  if new_money < 0 { fail :negative_new_money }

  one = Integer.from_int(1)
  missing = total_owed(accounts) - new_money
  proof sums_are_bounded(accounts)
  (shape, level): (Shape, Level) = match rule {
    _ if missing <= 0 => (:in_full, Level { top: Integer.from_int(0), bottom: one })
    :equal_awards => (:capped_award, gains(accounts, 1).level(new_money))
    :equal_losses => (:capped_loss, losses(accounts, 1).level(Integer.from_i128(missing), one))
    :proportional => (:proportion, lineup.level(accounts.map(paid_mark), [], new_money))
    :contested_garment => {
      // Money that just fills the half claims can stand for a range of supplies. The level is the
      // lowest of them, so it isn't past half of the total, and ties go to the larger claim.
      first_halves = gains(accounts, 2)
      halves = 2 * i128(new_money)
      if halves <= first_halves.total() {
        (:half_capped_award, first_halves.level(halves))
      } else {
        (:half_capped_loss, losses(accounts, 2).level(Integer.from_i128(2 * missing), one))
      }
    }
  }

  formula = Formula.new(shape, level)
  proof level_takes_the_money(formula, accounts, new_money)
  formula
}

// The vessels that hold the payments while awards are equalized.
fn gains(accounts: [Account], parts: Parts) -> Band {
  claim is_permutation(result.floors.rungs, floors_of(accounts, parts))
  claim is_permutation(result.ceilings.rungs, claims_of(accounts))
  claim every height: Int {
    result.holds(height, 1) == gained(accounts, parts, height, 1)
  } by {
    bands_hold(accounts, parts, height, 1)
  }

  claim result.ceilings.rungs.sum() - result.floors.rungs.sum()
    == if parts == 1 { sum_owed(accounts) } else { short_of_half(accounts) }

  proof vessels_add_up(accounts, parts)
  Band.new(floors(accounts, parts), accounts.map(account => account.claimed))
}

// The vessels that hold what's still owed after the round, while losses are equalized.
fn losses(accounts: [Account], parts: Parts) -> Ladder {
  claim is_permutation(result.rungs, depths_of(accounts, parts))
  claim every height: Int {
    sum_owed(accounts) * parts - held(result.rungs, height, 1)
      == recovered(accounts, parts, height, 1)
  } by {
    depths_hold(accounts, parts, height, 1)
  }

  claim result.rungs.sum()
    == if parts == 1 {
      sum_owed(accounts)
    } else {
      2 * sum_owed(accounts) - short_of_half(accounts)
    }

  proof vessels_add_up(accounts, parts)
  Ladder.new(depths(accounts, parts))
}

pub fn paid_mark(account: Account) -> Mark {
  Mark { claimed: account.claimed, units: account.paid }
}

// Returns how much of each claim's vessel is filled by what has been paid.
pub fn floors(accounts: [Account], parts: Parts) -> List<Int> {
  claim result == floors_of(accounts, parts)

  accounts.map(account => in_parts(account.paid, parts, account.claimed))
}

// Returns how much of each is filled by what's owed.
pub fn depths(accounts: [Account], parts: Parts) -> List<Int> {
  claim result == depths_of(accounts, parts)

  accounts.map(account => in_parts(account.owed(), parts, account.claimed))
}
