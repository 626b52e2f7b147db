// Shares an amount in proportion to the claims, among claimants who already have something. Those
// who have been paid the least fraction of their claim are first in line, and the others join them
// as that fraction, the level, rises to their own.

import big { Integer }
import ./account { Account }
import ./ladder { Level }

// The accounts in that order, without any claims of 0. claimed[k] and paid[k] are the totals of the
// first k of them.
pub type Lineup { accounts: List<Account>, claimed: List<i128>, paid: List<i128> }

pub fn Lineup.new(accounts: [Account]) -> Lineup {
  var line = accounts.filter(account => account.claimed > 0)
  line.sort_with(is_behind)

  var claimed: List<i128> = [0], paid: List<i128> = [0]
  for at, account in line {
    claimed.push(claimed[at] + account.claimed)
    paid.push(paid[at] + account.paid)
  }

  Lineup { accounts: line, claimed, paid }
}

// Returns the amount that brings the level up to this account's, times the account's claim.
pub fn Lineup.scaled_amount_at(self, account: Account) -> Integer {
  behind = @accounts.partition_point(other => is_behind(other, account))
  due = Integer.from_i128(@claimed[behind]).mul_int(account.paid)
  due.sub(Integer.from_i128(@paid[behind]).mul_int(account.claimed))
}

// Returns the level that the amount reaches, which has to be less than all that's owed.
pub fn Lineup.level(self, amount: Int) -> Level {
  reached = @accounts.partition_point(account => @reaches(amount, account))
  Level {
    top: Integer.from_i128(@paid[reached] + amount),
    bottom: Integer.from_i128(@claimed[reached]),
  }
}

fn Lineup.reaches(self, amount: Int, account: Account) -> Bool {
  @scaled_amount_at(account).compare(Integer.from_i128(i128(amount) * account.claimed)) <= 0
}

// Whether a has been paid a smaller fraction of its claim than b.
fn is_behind(a: Account, b: Account) -> Bool { i128(a.paid) * b.claimed < i128(b.paid) * a.claimed }
