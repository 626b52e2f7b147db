// One claimant's standing with a fund that pays in rounds.

import ./fraction { Fraction, Ratio, ratio }
import ./rules { Formula }

pub data Account { claimed: Int, paid: Int } where 0 <= paid <= claimed

pub fn Account.owed(self) -> Int { @claimed - @paid }

pub fn unpaid(claimed: Int) -> Account {
  proved require claimed >= 0

  Account { claimed, paid: 0 }
}

// Claims are written in terms of these definitions, which are never compiled.

// What it takes to bring the account up to the formula's award, times the formula's scale.
pub spec fn Account.scaled_top_up(self, formula: Formula) -> Int {
  max(formula.scaled_award(@claimed) - @paid * formula.scale(), 0)
}

pub spec fn Account.top_up(self, formula: Formula) -> Ratio {
  ratio(@scaled_top_up(formula), formula.scale())
}

pub spec fn scaled_cost(formula: Formula, accounts: [Account]) -> Int {
  accounts.sum(account => account.scaled_top_up(formula))
}

pub spec fn are_top_ups(formula: Formula, accounts: [Account], payments: [Fraction]) -> Bool {
  payments.size == accounts.size
    and every i in 0..accounts.size { payments[i].value().equals(accounts[i].top_up(formula)) }
}

// Whether each stop is the account at its position, as it stands when its top-up has to stop.
// Accounts that are past the end of the stops have none.
pub spec fn are_stops(accounts: [Account], stops: [Account]) -> Bool {
  stops.size <= accounts.size and every i in 0..stops.size {
    stops[i].claimed == accounts[i].claimed and stops[i].paid >= accounts[i].paid
  }
}

pub spec fn Account.top_up_to(self, stop: Account, formula: Formula) -> Ratio {
  ratio(@scaled_top_up(formula) - stop.scaled_top_up(formula), formula.scale())
}

pub spec fn sum_claimed(accounts: [Account]) -> Int { accounts.sum(account => account.claimed) }

pub spec fn sum_paid(accounts: [Account]) -> Int { accounts.sum(account => account.paid) }

pub proof fn sums_are_bounded(accounts: [Account]) {
  claim 0 <= sum_paid(accounts) <= sum_claimed(accounts) <= accounts.size * Int.max_value()
}
