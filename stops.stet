// A stop is the most that a top-up may pay one account. A list of stops has one for each account,
// or else it's `[]`, and then each top-up only stops at what's owed.

import ./account { Account, scaled_cost, short_of_half, sum_owed, total_owed }
import ./fraction { Ratio, ratio }
import ./rules { Formula }

// Returns the most that a top-up may pay the account at this position.
pub fn stop_for(accounts: [Account], stops: [Int], at: Int) -> Int {
  proved require 0 <= at < accounts.size
  claim result == stop_at(accounts, stops, at)

  stops.get(at) else accounts[at].owed()
}

// Returns the most that the top-ups may pay in all.
pub fn total_room(accounts: [Account], stops: [Int]) -> i128 {
  proved require are_stops(accounts, stops)
  claim result == sum_room(accounts, stops) and 0 <= result <= 1 << 120

  if stops.is_empty() { return total_owed(accounts) }

  var total: i128 = 0
  for at, stop in stops {
    invariant total == stops[..at].sum() and 0 <= total <= at * Int.max_value()

    total += stop
  }

  total
}

// Claims are written in terms of these definitions, which are never compiled.

pub spec fn are_stops(accounts: [Account], stops: [Int]) -> Bool {
  (stops.size == 0 or stops.size == accounts.size)
    and every i in 0..stops.size { 0 <= stops[i] <= accounts[i].owed() }
}

pub spec fn stop_at(accounts: [Account], stops: [Int], at: Int) -> Int {
  require 0 <= at < accounts.size

  if at < stops.size { stops[at] } else { accounts[at].owed() }
}

pub spec fn sum_room(accounts: [Account], stops: [Int]) -> Int {
  if stops.size == 0 { sum_owed(accounts) } else { stops.sum() }
}

// The account's top-up to the formula's award, cut off at its stop.
pub spec fn top_up_to(formula: Formula, account: Account, stop: Int) -> Ratio {
  claim if stop == account.owed() { result == account.top_up(formula) }

  ratio(min(account.scaled_top_up(formula), stop * formula.scale()), formula.scale())
}

// What all of those top-ups come to, times the formula's scale.
pub spec fn scaled_cost_up_to(formula: Formula, accounts: [Account], stops: [Int]) -> Int {
  if stops.size == 0 or stops.size != accounts.size { return scaled_cost(formula, accounts) }
  last = stops.size - 1
  scaled_cost_up_to(formula, accounts[..last], stops[..last])
    + top_up_to(formula, accounts[last], stops[last]).top
}

// How much of the room is below half of each claim, in half units.
pub spec fn room_below_half(accounts: [Account], stops: [Int]) -> Int {
  if stops.size == 0 or stops.size != accounts.size { return short_of_half(accounts) }
  last = stops.size - 1
  room_below_half(accounts[..last], stops[..last])
    + min(max(accounts[last].claimed - 2 * accounts[last].paid, 0), 2 * stops[last])
}
