// One claimant's standing with a fund that pays in rounds.

import ./fraction { Fraction, Ratio, ratio }
import ./refusal { Refusal }
import ./round_promises
import ./rules { Formula }

pub data Account { claimed: Int, paid: Int } where 0 <= paid <= claimed

pub fn Account.owed(self) -> Int { @claimed - @paid }

pub fn unpaid(claimed: Int) -> Account {
  proved require claimed >= 0

  Account { claimed, paid: 0 }
}

// Pairs each claim with what it has been paid.
pub fn open_accounts(claims: [Int], paid: [Int]) -> List<Account> fails Refusal {
  claim fails == not round_promises.are_valid(claims, paid)
  claim if fails Refusal(refusal) { round_promises.comes_first(claims, paid, refusal) }
  claim if succeeds { are_opened(claims, paid, result) }

  if claims.find_where(claimed => claimed < 0) is some(at) { fail :negative_claim(at) }
  if paid.size != claims.size { fail :wrong_number_paid }

  var accounts = List<Account>()
  for at, claimed in claims {
    if paid[at] < 0 { fail :negative_paid(at) }
    if paid[at] > claimed { fail :overpaid(at) }
    accounts.push(Account { claimed, paid: paid[at] })
  }

  accounts
}

pub fn total_owed(accounts: [Account]) -> i128 {
  claim result == sum_owed(accounts) and 0 <= result <= 1 << 120

  var total: i128 = 0
  for at, account in accounts {
    invariant total == sum_owed(accounts[..at]) and 0 <= total <= at * Int.max_value()

    total += account.owed()
  }

  total
}

// Claims are written in terms of these definitions, which are never compiled.

pub spec fn are_opened(claims: [Int], paid: [Int], accounts: [Account]) -> Bool {
  accounts.size == claims.size and accounts.size == paid.size and every i in 0..accounts.size {
    accounts[i].claimed == claims[i] and accounts[i].paid == paid[i]
  }
}

pub spec fn claims_of(accounts: [Account]) -> [Int] { accounts.map(account => account.claimed) }

// What it takes to bring the account up to the formula's award, times the formula's scale.
pub spec fn Account.scaled_top_up(self, formula: Formula) -> Int {
  max(formula.scaled_award(@claimed) - @paid * formula.scale(), 0)
}

pub spec fn Account.top_up(self, formula: Formula) -> Ratio {
  ratio(@scaled_top_up(formula), formula.scale())
}

pub spec fn scaled_cost(formula: Formula, accounts: [Account]) -> Int {
  accounts.sum(account => account.scaled_top_up(formula))
}

pub spec fn are_top_ups(formula: Formula, accounts: [Account], payments: [Fraction]) -> Bool {
  payments.size == accounts.size
    and every i in 0..accounts.size { payments[i].value().equals(accounts[i].top_up(formula)) }
}

pub spec fn sum_claimed(accounts: [Account]) -> Int { accounts.sum(account => account.claimed) }

pub spec fn sum_paid(accounts: [Account]) -> Int { accounts.sum(account => account.paid) }

pub spec fn sum_owed(accounts: [Account]) -> Int { sum_claimed(accounts) - sum_paid(accounts) }

pub spec fn payable(accounts: [Account], new_money: Int) -> Int {
  min(new_money, sum_owed(accounts))
}

// What it takes to bring everyone up to half of their claim, in half units.
pub spec fn short_of_half(accounts: [Account]) -> Int {
  accounts.sum(account => max(account.claimed - 2 * account.paid, 0))
}

pub proof fn sums_are_bounded(accounts: [Account]) {
  claim 0 <= sum_paid(accounts) <= sum_claimed(accounts) <= accounts.size * Int.max_value()
}

pub proof fn accounts_add_up(claims: [Int], paid: [Int], accounts: [Account]) {
  require are_opened(claims, paid, accounts)
  claim sum_claimed(accounts) == claims.sum() and sum_paid(accounts) == paid.sum()

  if accounts.size > 0 {
    last = accounts.size - 1
    accounts_add_up(claims[..last], paid[..last], accounts[..last])
  }
}
