// Why a whole round can pay just the new money, and why what it pays keeps the promises.

part of dues

// The division's top-ups cost at least what there is to pay, since some may have more already.
proof fn dues_add_up(division: Formula, accounts: [Account], new_money: Int, rule: Rule) {
  stops = stops_of(division, accounts)

  require divides_all(division, accounts, new_money, rule)

  claim are_stops(accounts, stops)
  claim sum_owed(accounts) - sum_owed(stops) == whole_cost(division, accounts)
  claim scaled_cost(division, accounts) >= payable(accounts, new_money) * division.scale()

  top_ups_add_up(division, accounts)
}

proof fn top_ups_add_up(division: Formula, accounts: [Account]) {
  claim sum_owed(accounts) - sum_owed(stops_of(division, accounts))
    == whole_cost(division, accounts)
  claim ceilings_of(accounts).sum() == sum_claimed(accounts)
  claim scaled_cost(division, accounts)
    >= division.scaled_total(ceilings_of(accounts)) - sum_paid(accounts) * division.scale()
  claim whole_cost(division, accounts) * division.scale() <= scaled_cost(division, accounts)

  if accounts.size > 0 { top_ups_add_up(division, accounts[..accounts.size - 1]) }
}

spec fn gains_hold(
  accounts: [Account],
  stops: [Account],
  parts: Int,
  top: Int,
  bottom: Int,
) -> Int {
  held(floors_of(stops, parts), top, bottom) - held(floors_of(accounts, parts), top, bottom)
}

spec fn losses_hold(
  accounts: [Account],
  stops: [Account],
  parts: Int,
  top: Int,
  bottom: Int,
) -> Int {
  held(depths_of(accounts, parts), top, bottom) - held(depths_of(stops, parts), top, bottom)
}

proof fn level_takes_the_money(
  formula: Formula,
  accounts: [Account],
  stops: [Account],
  new_money: Int,
) {
  top = formula.level.top.value()
  bottom = formula.level.bottom.value()
  missing = sum_owed(accounts) - sum_owed(stops) - new_money
  parts = if formula.shape is :half_capped_award | :half_capped_loss { 2 } else { 1 }

  require stops.size == accounts.size, are_stops(accounts, stops)
  require match formula.shape {
    :in_full => false
    :proportion => room(accounts, stops, top, bottom) == new_money * bottom
    :capped_award => gains_hold(accounts, stops, 1, top, bottom) == new_money * bottom
    :half_capped_award => gains_hold(accounts, stops, 2, top, bottom) == 2 * new_money * bottom
    :capped_loss => losses_hold(accounts, stops, 1, top, bottom) == missing * bottom
    :half_capped_loss => losses_hold(accounts, stops, 2, top, bottom) == 2 * missing * bottom
  }

  claim scaled_cost(formula, accounts) - scaled_cost(formula, stops) == new_money * formula.scale()

  prove ceilings_of(stops) == ceilings_of(accounts)
  rounds.cost_by_shape(formula, accounts)
  rounds.cost_by_shape(formula, stops)
  rounds.bands_hold(accounts, parts, top, bottom)
  rounds.bands_hold(stops, parts, top, bottom)
  rounds.depths_hold(accounts, parts, top, bottom)
  rounds.depths_hold(stops, parts, top, bottom)
}

proof fn vessels_add_up(accounts: [Account], stops: [Account], parts: Int) {
  gained = floors_of(stops, parts).sum() - floors_of(accounts, parts).sum()
  lost = depths_of(accounts, parts).sum() - depths_of(stops, parts).sum()
  dues = sum_owed(accounts) - sum_owed(stops)

  require stops.size == accounts.size, are_stops(accounts, stops), parts == 1 or parts == 2

  claim gained == if parts == 1 { dues } else { short_of_half(accounts) - short_of_half(stops) }
  claim lost == if parts == 1 { dues } else { 2 * dues - gained }

  prove ceilings_of(stops) == ceilings_of(accounts)
  rounds.vessels_add_up(accounts, parts)
  rounds.vessels_add_up(stops, parts)
}

pub proof fn payments_keep_the_promises(
  claims: [Int],
  paid: [Int],
  accounts: [Account],
  new_money: Int,
  rule: Rule,
  units: [Int],
) {
  require are_opened(claims, paid, accounts)
  require any division: Formula { are_paid(division, accounts, new_money, rule, units) }
  claim payable(accounts, new_money) == round_promises.payable(claims, paid, new_money)
  claim round_promises.whole_stay_within(claims, paid, units)
  claim round_promises.keep_order(claims, paid, units)

  rounds.accounts_add_up(claims, paid, accounts)
  prove every division: Formula {
    if are_paid(division, accounts, new_money, rule, units) { are_fair(accounts, units) }
  } by {
    payments_are_fair(division, accounts, new_money, rule, units)
  }
}

spec fn are_fair(accounts: [Account], units: [Int]) -> Bool {
  rounding.keep_order(accounts, units)
    and every i in 0..accounts.size { 0 <= units[i] <= accounts[i].owed() }
}

proof fn payments_are_fair(
  division: Formula,
  accounts: [Account],
  new_money: Int,
  rule: Rule,
  units: [Int],
) {
  require are_paid(division, accounts, new_money, rule, units)
  claim are_fair(accounts, units)

  prove every i in 0..accounts.size {
    every j in 0..accounts.size {
      if rounding.is_in_order(accounts[i], accounts[j]) {
        rounding.is_in_order(stop_of(division, accounts[i]), stop_of(division, accounts[j]))
      }
    }
  } by {
    stops_are_in_order(division, accounts[i], accounts[j])
  }
}

// Awards that are in order still are once they're rounded down.
proof fn stops_are_in_order(division: Formula, a: Account, b: Account) {
  (stop_a, stop_b) = (stop_of(division, a), stop_of(division, b))

  require rounding.is_in_order(a, b)

  claim rounding.is_in_order(stop_a, stop_b)

  scale = division.scale()
  rounding.awards_are_in_order(division, a.claimed, b.claimed)
  scaling_keeps_order(stop_a.paid, stop_b.paid + 1, scale)
  scaling_keeps_order(stop_b.owed(), stop_a.owed() - 1, scale)
}

// `formula` is a schedule's, and gives its awards of all the money. So the round's own does too.
pub proof fn division_gives_the_awards(
  division: Formula,
  formula: Formula,
  claims: [Int],
  paid: [Int],
  accounts: [Account],
  new_money: Int,
  rule: Rule,
  all_money: Ratio,
  awards: [Fraction],
) {
  require are_opened(claims, paid, accounts), divides_all(division, accounts, new_money, rule)
  require all_money.bottom > 0, all_money.equals(whole(paid.sum() + new_money))
  require formula.suits(rule), formula.gives(claims, awards), formula.hands_out(claims, all_money)
  claim division.gives(claims, awards)

  rounds.accounts_add_up(claims, paid, accounts)
  prove ceilings_of(accounts) == claims
  unpaid = accounts.map(account => Account { ..account, paid: 0 })
  rounding.first_top_ups_are_awards(division, claims, unpaid)
  rounding.first_top_ups_are_awards(formula, claims, unpaid)
  supply_is_the_total(
    top_ups.cost_of(formula, unpaid),
    all_money,
    paid.sum() + new_money,
    claims.sum(),
  )
  scaled.equals_is_transitive(
    top_ups.cost_of(division, unpaid),
    whole(min(paid.sum() + new_money, claims.sum())),
    top_ups.cost_of(formula, unpaid),
  )
  prove every i in 0..claims.size { awards[i].value().equals(division.value(claims[i])) } by {
    top_ups.cost_decides(rule, unpaid, division, formula, i)
    top_ups.cost_decides(rule, unpaid, formula, division, i)
    scaled.equals_is_transitive(
      awards[i].value(),
      formula.value(claims[i]),
      division.value(claims[i]),
    )
  }
}

proof fn supply_is_the_total(total: Ratio, supply: Ratio, amount: Int, claimed: Int) {
  require supply.bottom > 0, supply.equals(whole(amount))
  require total.top * supply.bottom == min(supply.top, claimed * supply.bottom) * total.bottom
  claim total.equals(whole(min(amount, claimed)))

  scaling_keeps_order(amount, claimed, supply.bottom)
  scaling_keeps_order(total.top, min(amount, claimed) * total.bottom, supply.bottom)
}

proof fn due_is_the_whole_top_up(division: Formula, account: Account, award: Fraction) {
  require award.value().equals(division.value(account.claimed))
  claim due(account.paid, award) == whole_top_up(division, account)

  (scale, top) = (division.scale(), division.scaled_award(account.claimed))
  prove top >= 0 and award.value().top >= 0
  units = award.value().top / award.value().bottom
  scaled.same_order(award.value(), top, whole(units), units * scale, scale)
  scaled.same_order(award.value(), top, whole(units + 1), (units + 1) * scale, scale)
}

proof fn rounding_reaches_the_due(division: Formula, account: Account, units: Int) {
  require promises.is_rounding(units, account.top_up(division))
  claim units >= whole_top_up(division, account)
}

pub proof fn dues_come_first(
  division: Formula,
  claims: [Int],
  paid: [Int],
  accounts: [Account],
  new_money: Int,
  rule: Rule,
  awards: [Fraction],
  units: [Int],
) {
  require are_opened(claims, paid, accounts), division.gives(claims, awards)
  require are_paid(division, accounts, new_money, rule, units)
  claim round_promises.put_dues_first(paid, awards, units)

  prove every i in 0..claims.size {
    due(paid[i], awards[i]) == whole_top_up(division, accounts[i])
  } by {
    due_is_the_whole_top_up(division, accounts[i], awards[i])
  }

  if whole_cost(division, accounts) <= new_money {
    prove every i in 0..claims.size { units[i] >= whole_top_up(division, accounts[i]) } by {
      rounding_reaches_the_due(division, accounts[i], units[i])
    }
  } else {
    prove every i in 0..claims.size { units[i] <= whole_top_up(division, accounts[i]) }
  }
}

// With nothing paid, the money always covers what's due.
pub proof fn first_payments_are_rounded_awards(
  division: Formula,
  claims: [Int],
  paid: [Int],
  accounts: [Account],
  supply: Int,
  rule: Rule,
  awards: [Fraction],
  units: [Int],
) {
  require are_opened(claims, paid, accounts), round_promises.is_nothing(paid), paid.sum() == 0
  require division.gives(claims, awards), are_paid(division, accounts, supply, rule, units)
  claim every i in 0..claims.size { promises.is_rounding(units[i], awards[i].value()) }
  claim promises.spare_units_go_in_order(rule, claims, supply, awards, units)

  rounds.accounts_add_up(claims, paid, accounts)
  prove ceilings_of(accounts) == claims
  rounding.first_top_ups_are_awards(division, claims, accounts)
  top_ups_add_up(division, accounts)
  scaling_keeps_order(whole_cost(division, accounts), min(supply, claims.sum()), division.scale())
  favors_smaller = promises.equalizes_losses(rule, claims, supply)
  rounding.awards_are_rounded(division, favors_smaller, claims, accounts, awards, units)
}
