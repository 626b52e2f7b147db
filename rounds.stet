// Pays new money to claimants who have been paid something already. A round comes down to one of
// the rule's formulas, and tops up everyone whom it awards more than they have.

part proofs/rounds, proofs/break_evens

import big { Integer }
import ./account {
  Account, accounts_add_up, are_opened, are_top_ups, scaled_cost, sum_owed, total_owed,
}
import ./band { Band }
import ./fraction { Fraction, Ratio, ratio }
import ./halves { Parts, from_parts, in_parts }
import ./lineup { Lineup, Mark, lack }
import ./promises { whole }
import ./proofs/scaled
import ./proofs/top_ups { cost_of, excess, excess_keeps_order, same_comparison, sums_compare }
import ./refusal { Refusal }
import ./round_promises
import ./rules { Formula, Rule }
import ./topping_up { gained, gains, losses, marks_of, paid_marks, recovered }

pub fn payments(accounts: [Account], new_money: Int, rule: Rule) -> List<Fraction> fails Refusal {
  claim fails == (new_money < 0)
  claim if fails Refusal(refusal) { refusal == :negative_new_money }
  claim if succeeds and topping_up.solve(accounts, [], new_money, rule) returns formula {
    are_top_ups(formula, accounts, result)
  }

  if new_money < 0 { fail :negative_new_money }

  formula = topping_up.solve(accounts, [], new_money, rule)
  accounts.map(account => payment(formula, account))
}

pub fn waits(accounts: [Account], rule: Rule) -> List<Fraction?> {
  claim are_waits(accounts, rule, result)

  amounts = break_evens(accounts, rule)
  List.filled_by(accounts.size, i => if accounts[i].owed() > 0 { amounts[i] } else { none })
}

// Returns, for each account, the most new money at which the rule awards just what it has been
// paid. That's only meaningful if something is still owed.
fn break_evens(accounts: [Account], rule: Rule) -> List<Fraction> {
  claim result.size == accounts.size
  claim every i in 0..accounts.size {
    accounts[i].claimed == 0 or result[i].value().equals(break_even(accounts, rule, accounts[i]))
  } by {
    break_even_by_rule(accounts, rule, accounts[i])
  }

  owed = total_owed(accounts)
  match rule {
    :equal_awards => {
      band = gains(accounts, [], 1)
      accounts.map(account => even_in_gains(band, 1, account))
    }
    :equal_losses => {
      unfilled = losses(accounts, [], 1)
      accounts.map(account => even_in_losses(unfilled, 1, owed, account))
    }
    :proportional => {
      line = Lineup.new(paid_marks(accounts))
      accounts.map(account => even_in_proportion(line, account))
    }
    :contested_garment => {
      band = gains(accounts, [], 2)
      unfilled = losses(accounts, [], 2)
      accounts.map(account => if is_in_first_half(account) {
        even_in_gains(band, 2, account)
      } else {
        even_in_losses(unfilled, 2, owed, account)
      })
    }
  }
}

fn even_in_gains(band: Band, parts: Parts, account: Account) -> Fraction {
  claim result.value()
    .equals(ratio(band.holds(min(account.paid * parts, account.claimed), 1), parts))

  from_parts(band.amount_at(in_parts(account.paid, parts, account.claimed)), parts)
}

// `owed` is the total that's owed before the round.
fn even_in_losses(unfilled: Band, parts: Parts, owed: i128, account: Account) -> Fraction {
  spec depth = min(account.owed() * parts, account.claimed)

  proved require 0 <= owed <= 1 << 120
  claim result.value().equals(ratio(owed * parts - unfilled.holds(depth, 1), parts))

  from_parts(
    owed * parts - unfilled.amount_at(in_parts(account.owed(), parts, account.claimed)),
    parts,
  )
}

fn even_in_proportion(line: Lineup, account: Account) -> Fraction {
  claim account.claimed == 0
    or result.value()
      .equals(ratio(lack(line.marks, account.paid, account.claimed), account.claimed))

  if account.claimed == 0 { return Fraction.from_int(0) }
  fraction.reduced(
    line.scaled_amount_at(Mark { claimed: account.claimed, units: account.paid }),
    Integer.from_int(account.claimed),
  )
}

// A claim that's exactly half paid only moves on once losses are equalized.
fn is_in_first_half(account: Account) -> Bool { account.paid < account.owed() }

fn payment(formula: Formula, account: Account) -> Fraction {
  claim result.value().equals(account.top_up(formula))

  scale = formula.denominator()
  short = formula.numerator(account.claimed).sub(scale.mul_int(account.paid))
  if short.sign() > 0 { fraction.reduced(short, scale) } else { Fraction.from_int(0) }
}
