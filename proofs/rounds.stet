// Why a round's formula costs just what there is to pay, and why its top-ups keep the promises.

part of rounds

pub spec fn floors_of(accounts: [Account], parts: Int) -> [Int] {
  accounts.map(account => min(account.paid * parts, account.claimed))
}

pub spec fn depths_of(accounts: [Account], parts: Int) -> [Int] {
  accounts.map(account => min(account.owed() * parts, account.claimed))
}

pub spec fn starts_of(accounts: [Account]) -> [Mark] {
  accounts.map(account => Mark { claimed: account.claimed, units: account.paid })
}

// What the accounts are paid if awards are capped at top / bottom, times bottom and parts.
spec fn gained(accounts: [Account], parts: Int, top: Int, bottom: Int) -> Int {
  accounts.sum(
    account => max(min(account.claimed * bottom, top) - account.paid * parts * bottom, 0)
  )
}

// The same, if losses are capped.
spec fn recovered(accounts: [Account], parts: Int, top: Int, bottom: Int) -> Int {
  accounts.sum(
    account => max(account.owed() * parts * bottom - min(account.claimed * bottom, top), 0)
  )
}

pub proof fn vessels_add_up(accounts: [Account], parts: Int) {
  require parts == 1 or parts == 2
  claim claims_of(accounts).sum() - floors_of(accounts, parts).sum()
    == if parts == 1 { sum_owed(accounts) } else { short_of_half(accounts) }
  claim depths_of(accounts, parts).sum()
    == if parts == 1 {
      sum_owed(accounts)
    } else {
      2 * sum_owed(accounts) - short_of_half(accounts)
    }

  if accounts.size > 0 { vessels_add_up(accounts[..accounts.size - 1], parts) }
}

// Each rule finds the level at which its own structure holds the money, or what's missing after it.
proof fn level_takes_the_money(formula: Formula, accounts: [Account], new_money: Int) {
  top = formula.level.top.value()
  bottom = formula.level.bottom.value()
  missing = sum_owed(accounts) - new_money
  ceilings = held(claims_of(accounts), top, bottom)

  require (formula.shape == :in_full) == (missing <= 0)
  require if formula.shape == :proportion {
    lack(starts_of(accounts), top, bottom) == new_money * bottom
  }

  require if formula.shape == :capped_award {
    ceilings - held(floors_of(accounts, 1), top, bottom) == new_money * bottom
  }

  require if formula.shape == :half_capped_award {
    ceilings - held(floors_of(accounts, 2), top, bottom) == 2 * new_money * bottom
  }

  require if formula.shape == :capped_loss {
    held(depths_of(accounts, 1), top, bottom) == missing * bottom
  }

  require if formula.shape == :half_capped_loss {
    held(depths_of(accounts, 2), top, bottom) == 2 * missing * bottom
  }

  claim scaled_cost(formula, accounts) == payable(accounts, new_money) * formula.scale()

  cost_by_shape(formula, accounts)
  bands_hold(accounts, 1, top, bottom)
  bands_hold(accounts, 2, top, bottom)
  depths_hold(accounts, 1, top, bottom)
  depths_hold(accounts, 2, top, bottom)
}

spec fn bands_match(accounts: [Account], parts: Int, top: Int, bottom: Int) -> Bool {
  held(claims_of(accounts), top, bottom) - held(floors_of(accounts, parts), top, bottom)
    == gained(accounts, parts, top, bottom)
}

spec fn depths_match(accounts: [Account], parts: Int, top: Int, bottom: Int) -> Bool {
  sum_owed(accounts) * parts * bottom - held(depths_of(accounts, parts), top, bottom)
    == recovered(accounts, parts, top, bottom)
}

pub proof fn bands_hold(accounts: [Account], parts: Int, top: Int, bottom: Int) {
  require bottom > 0
  claim bands_match(accounts, parts, top, bottom)

  if accounts.size > 0 {
    last = accounts[accounts.size - 1]
    bands_hold(accounts[..accounts.size - 1], parts, top, bottom)
    scaled.smaller_scales(last.paid * parts, last.claimed, bottom)
  }
}

pub proof fn depths_hold(accounts: [Account], parts: Int, top: Int, bottom: Int) {
  require bottom > 0
  claim depths_match(accounts, parts, top, bottom)

  if accounts.size > 0 {
    rest = accounts[..accounts.size - 1]
    last = accounts[accounts.size - 1]
    depths_hold(rest, parts, top, bottom)
    prove sum_owed(accounts) == sum_owed(rest) + last.owed()
    prove held(depths_of(accounts, parts), top, bottom)
      == held(depths_of(rest, parts), top, bottom)
        + min(min(last.owed() * parts, last.claimed) * bottom, top)
  }
}

pub proof fn cost_by_shape(formula: Formula, accounts: [Account]) {
  top = formula.level.top.value()
  bottom = formula.level.bottom.value()

  claim scaled_cost(formula, accounts) == match formula.shape {
    :in_full => sum_owed(accounts) * bottom
    :proportion => lack(starts_of(accounts), top, bottom)
    :capped_award => gained(accounts, 1, top, bottom)
    :half_capped_award => gained(accounts, 2, top, bottom)
    :capped_loss => recovered(accounts, 1, top, bottom)
    :half_capped_loss => recovered(accounts, 2, top, bottom)
  }

  if accounts.size > 0 { cost_by_shape(formula, accounts[..accounts.size - 1]) }
}

pub proof fn payments_keep_the_promises(
  claims: [Int],
  paid: [Int],
  accounts: [Account],
  new_money: Int,
  rule: Rule,
  exact: [Fraction],
) {
  amount = round_promises.payable(claims, paid, new_money)

  require are_opened(claims, paid, accounts)

  claim if solve(accounts, new_money, rule) returns formula
      and are_top_ups(formula, accounts, exact) {
    promises.total(exact).equals(whole(amount)) and round_promises.stay_within(claims, paid, exact)
  }

  if solve(accounts, new_money, rule) returns formula and are_top_ups(formula, accounts, exact) {
    accounts_add_up(claims, paid, accounts)
    top_ups.total_is_the_cost(formula, accounts, exact)
    cost = ratio(scaled_cost(formula, accounts), formula.scale())
    scaled.equals_is_transitive(promises.total(exact), cost, whole(amount))
    prove every i in 0..claims.size {
      whole(0).is_at_most(exact[i].value())
        and exact[i].value().is_at_most(whole(claims[i] - paid[i]))
    } by {
      top_up_is_within(formula, accounts[i], exact[i])
    }
  }
}

proof fn top_up_is_within(formula: Formula, account: Account, payment: Fraction) {
  require payment.value().equals(account.top_up(formula))
  claim whole(0).is_at_most(payment.value()) and payment.value().is_at_most(whole(account.owed()))

  scale = formula.scale()
  mine = account.scaled_top_up(formula)
  prove mine <= account.owed() * scale
}
