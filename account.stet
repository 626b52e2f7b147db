// One claimant's standing with a fund that pays in rounds.

import ./fraction { Ratio, ratio }
import ./rules { Formula }

pub data Account { claimed: Int, paid: Int } where 0 <= paid <= claimed

pub fn Account.owed(self) -> Int { @claimed - @paid }

pub fn unpaid(claimed: Int) -> Account {
  proved require claimed >= 0

  Account { claimed, paid: 0 }
}

// Claims are written in terms of these definitions, which are never compiled.

// What the account has after a round by this formula, times the formula's scale.
pub spec fn Account.scaled_total(self, formula: Formula) -> Int {
  max(@paid * formula.scale(), formula.scaled_award(@claimed))
}

pub spec fn Account.total(self, formula: Formula) -> Ratio {
  ratio(@scaled_total(formula), formula.scale())
}

pub spec fn scaled_totals(formula: Formula, accounts: [Account]) -> Int {
  accounts.sum(account => account.scaled_total(formula))
}

pub spec fn sum_claimed(accounts: [Account]) -> Int { accounts.sum(account => account.claimed) }

pub spec fn sum_paid(accounts: [Account]) -> Int { accounts.sum(account => account.paid) }

pub proof fn sums_are_bounded(accounts: [Account]) {
  claim 0 <= sum_paid(accounts) <= sum_claimed(accounts) <= accounts.size * Int.max_value()
}
