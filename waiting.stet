// Finds each claimant's wait, which is the most new money at which their exact payment is still 0.
// That's what it takes to top everyone else up to the last level that awards them what they have.

part proofs/waiting

import big { Integer }
import ./account { Account, sum_owed, total_owed }
import ./band { Band }
import ./fraction { Fraction, Ratio, ratio }
import ./halves { Parts, from_parts, in_parts }
import ./lineup { Lineup, Mark, lack }
import ./promises { whole }
import ./proofs/pegs { Peg }
import ./proofs/top_ups { cost_of, sums_compare }
import ./rules { Formula, Rule }
import ./topping_up { gained, gains, losses, marks_of, paid_marks, recovered }

// Someone who is paid in full has no wait.
pub fn waits(accounts: [Account], rule: Rule) -> List<Fraction?> {
  claim are_waits(accounts, rule, result)

  owed = total_owed(accounts)
  amounts = match rule {
    :equal_awards => {
      band = gains(accounts, [], 1)
      accounts.map(account => wait_in_gains(band, 1, account))
    }
    :equal_losses => {
      band = losses(accounts, [], 1)
      accounts.map(account => wait_in_losses(band, 1, owed, account))
    }
    :proportional => {
      line = Lineup.new(paid_marks(accounts))
      accounts.map(account => wait_in_proportion(line, account))
    }
    :contested_garment => {
      (first_halves, second_halves) = (gains(accounts, [], 2), losses(accounts, [], 2))

      // A claim that's exactly half paid only moves on once losses are equalized.
      accounts.map(account => if account.paid < account.owed() {
        wait_in_gains(first_halves, 2, account)
      } else {
        wait_in_losses(second_halves, 2, owed, account)
      })
    }
  }

  prove every i in 0..accounts.size { is_wait(accounts, rule, accounts[i], amounts[i]) } by {
    wait_by_rule(accounts, rule, accounts[i])
  }

  amounts
}

fn wait_in_gains(band: Band, parts: Parts, account: Account) -> Fraction? {
  spec height = min(account.paid * parts, account.claimed)

  claim waits_for(account, ratio(band.holds(height, 1), parts), result)

  if account.owed() == 0 { return none }
  from_parts(band.amount_at(in_parts(account.paid, parts, account.claimed)), parts)
}

// `owed` is the total that's owed before the round.
fn wait_in_losses(band: Band, parts: Parts, owed: i128, account: Account) -> Fraction? {
  spec depth = min(account.owed() * parts, account.claimed)

  proved require 0 <= owed <= 1 << 120
  claim waits_for(account, ratio(owed * parts - band.holds(depth, 1), parts), result)

  if account.owed() == 0 { return none }
  from_parts(owed * parts - band.amount_at(in_parts(account.owed(), parts, account.claimed)), parts)
}

fn wait_in_proportion(line: Lineup, account: Account) -> Fraction? {
  spec amount = ratio(lack(line.marks, account.paid, account.claimed), account.claimed)

  claim waits_for(account, amount, result)

  if account.owed() == 0 { return none }
  mark = Mark { claimed: account.claimed, units: account.paid }
  fraction.reduced(line.scaled_amount_at(mark), Integer.from_int(account.claimed))
}

// Claims are written in terms of these definitions, which are never compiled.

pub spec fn are_waits(accounts: [Account], rule: Rule, amounts: [Fraction?]) -> Bool {
  amounts.size == accounts.size
    and every i in 0..accounts.size { is_wait(accounts, rule, accounts[i], amounts[i]) }
}

spec fn is_wait(accounts: [Account], rule: Rule, mine: Account, wait: Fraction?) -> Bool {
  waits_for(mine, wait_of(accounts, rule, mine), wait)
}

// Whether the wait is this amount, or else there's none and nothing is owed.
spec fn waits_for(account: Account, amount: Ratio, wait: Fraction?) -> Bool {
  if wait is some(found) {
    account.owed() > 0 and found.value().equals(amount)
  } else {
    account.owed() == 0
  }
}
