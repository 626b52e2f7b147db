// Shares an amount in proportion to the claims, among claimants who already have something. Those
// who have been paid the least fraction of their claim are first in line, and the others join them
// as that fraction, the level, rises to their own. Anyone who has a stop drops out again there.

part proofs/lineup

import big { Integer }
import ./account { Account, are_stops, sum_claimed, sum_paid, sums_are_bounded }
import ./fraction { Ratio, ratio }
import ./ladder { Level }
import ./proofs/scaled

// The accounts in that order, without any claims of 0. claimed[k] and paid[k] are the totals of the
// first k of them.
pub type Lineup { pub readonly accounts: List<Account>, claimed: List<i128>, paid: List<i128> }
  claim every account in @accounts { account.claimed > 0 }
  claim @accounts.sorted(is_behind)
  claim @claimed.size == @accounts.size + 1 and @paid.size == @accounts.size + 1
  claim every k in 0..@claimed.size { @claimed[k] == sum_claimed(@accounts[..k]) }
  claim every k in 0..@paid.size { @paid[k] == sum_paid(@accounts[..k]) }

pub fn Lineup.new(accounts: [Account]) -> Lineup {
  claim is_permutation(result.accounts, accounts.filter(account => account.claimed > 0))
  claim every top: Int, bottom: Int {
    lack(result.accounts, top, bottom) == lack(accounts, top, bottom)
  } by {
    empty_claims_count_for_nothing(accounts, top, bottom)
  }

  var line = accounts.filter(account => account.claimed > 0)
  proof can_be_sorted(line)
  line.sort_with(is_behind)

  var claimed: List<i128> = [0], paid: List<i128> = [0]
  for at, account in line {
    invariant claimed.size == at + 1 and paid.size == at + 1
    invariant every k in 0..claimed.size { claimed[k] == sum_claimed(line[..k]) }
    invariant every k in 0..paid.size { paid[k] == sum_paid(line[..k]) }

    proof sums_are_bounded(line[..at])
    claimed.push(claimed[at] + account.claimed)
    paid.push(paid[at] + account.paid)
  }

  Lineup { accounts: line, claimed, paid }
}

// Returns the amount that brings the level up to this account's, times the account's claim.
pub fn Lineup.scaled_amount_at(self, account: Account) -> Integer {
  proved require account.claimed > 0
  claim result.value() == lack(@accounts, account.paid, account.claimed)
  claim never panics

  behind = @accounts.partition_point(other => is_behind(other, account))
  proof lack_of_the_first(@accounts, behind, account.paid, account.claimed)
  due = Integer.from_i128(@claimed[behind]).mul_int(account.paid)
  due.sub(Integer.from_i128(@paid[behind]).mul_int(account.claimed))
}

// Returns the level that the amount reaches, if nobody is topped up past their stop. The amount has
// to be less than all that there's room for.
pub fn level(accounts: [Account], stops: [Account], amount: Int) -> Level {
  proved require are_stops(accounts, stops)
  proved require 0 <= amount < room(accounts, stops, 1, 1)
  claim 0 <= result.top.value() <= result.bottom.value() and 0 < result.bottom.value() <= 1 << 120
  claim room(accounts, stops, result.top.value(), result.bottom.value())
    == amount * result.bottom.value()

  // An account takes its share once the level has reached it, until the level reaches its stop.
  (starting, stopping) = (Lineup.new(accounts), Lineup.new(stops))
  started = count_reached(starting, stopping, amount, starting)
  stopped = count_reached(starting, stopping, amount, stopping)
  proof those_between_share_it(
    accounts, stops, starting.accounts, started, stopping.accounts, stopped, amount,
  )
  proof sums_are_bounded(starting.accounts[..started])
  proof sums_are_bounded(stopping.accounts[..stopped])
  Level {
    top: Integer.from_i128(starting.paid[started] - stopping.paid[stopped] + amount),
    bottom: Integer.from_i128(starting.claimed[started] - stopping.claimed[stopped]),
  }
}

// Returns how many of the line's accounts the amount brings the level up to.
fn count_reached(starting: Lineup, stopping: Lineup, amount: Int, line: Lineup) -> Int {
  claim is_cut(starting.accounts, stopping.accounts, amount, line.accounts, result)

  count = line.accounts.partition_point(account => reaches(starting, stopping, amount, account))

  // The proof only needs to know about the two accounts on either side of the cut.
  prove count == 0 or reaches(starting, stopping, amount, line.accounts[count - 1])
  prove count == line.accounts.size or not reaches(starting, stopping, amount, line.accounts[count])
  count
}

fn reaches(starting: Lineup, stopping: Lineup, amount: Int, account: Account) -> Bool {
  proved require account.claimed > 0
  claim result == is_reached(starting.accounts, stopping.accounts, amount, account)
  claim never panics

  needed = starting.scaled_amount_at(account).sub(stopping.scaled_amount_at(account))
  needed.compare(Integer.from_i128(i128(amount) * account.claimed)) <= 0
}

// Whether a has been paid a smaller fraction of its claim than b.
fn is_behind(a: Account, b: Account) -> Bool { i128(a.paid) * b.claimed < i128(b.paid) * a.claimed }

// What it takes to bring everyone up to the fraction top / bottom of their claim, times bottom.
pub spec fn lack(accounts: [Account], top: Int, bottom: Int) -> Int {
  accounts.sum(account => max(account.claimed * top - account.paid * bottom, 0))
}

// The same, if nobody is brought past their stop.
pub spec fn room(accounts: [Account], stops: [Account], top: Int, bottom: Int) -> Int {
  lack(accounts, top, bottom) - lack(stops, top, bottom)
}
