// Why a whole round can pay just the new money, and why what it pays keeps the promises.

part of dues

// The division's top-ups cost at least what there is to pay, since some may have more already.
proof fn dues_add_up(division: Formula, accounts: [Account], new_money: Int, rule: Rule) {
  stops = dues_of(division, accounts)

  require divides_all(division, accounts, new_money, rule)

  claim are_stops(accounts, stops)
  claim sum_room(accounts, stops) == whole_cost(division, accounts)
  claim scaled_cost(division, accounts) >= payable(accounts, new_money) * division.scale()

  top_ups_add_up(division, accounts)
  prove division.scaled_total(claims_of(accounts))
    == (sum_paid(accounts) + payable(accounts, new_money)) * division.scale()
}

proof fn top_ups_add_up(division: Formula, accounts: [Account]) {
  claim dues_of(division, accounts).sum() == whole_cost(division, accounts)
  claim claims_of(accounts).sum() == sum_claimed(accounts)
  claim scaled_cost(division, accounts)
    >= division.scaled_total(claims_of(accounts)) - sum_paid(accounts) * division.scale()
  claim whole_cost(division, accounts) * division.scale() <= scaled_cost(division, accounts)

  if accounts.size > 0 { top_ups_add_up(division, accounts[..accounts.size - 1]) }
}

pub proof fn payments_keep_the_promises(
  claims: [Int],
  paid: [Int],
  accounts: [Account],
  new_money: Int,
  rule: Rule,
  units: [Int],
) {
  require are_opened(claims, paid, accounts)
  require any division: Formula { are_paid(division, accounts, new_money, rule, units) }
  claim payable(accounts, new_money) == round_promises.payable(claims, paid, new_money)
  claim round_promises.whole_stay_within(claims, paid, units)
  claim round_promises.keep_order(claims, paid, units)

  prove every division: Formula {
    if are_paid(division, accounts, new_money, rule, units) { are_fair(accounts, units) }
  } by {
    payments_are_fair(division, accounts, new_money, rule, units)
  }
}

spec fn are_fair(accounts: [Account], units: [Int]) -> Bool {
  rounding.keep_order(accounts, [], units)
    and every i in 0..accounts.size { 0 <= units[i] <= accounts[i].owed() }
}

proof fn payments_are_fair(
  division: Formula,
  accounts: [Account],
  new_money: Int,
  rule: Rule,
  units: [Int],
) {
  require are_paid(division, accounts, new_money, rule, units)
  claim are_fair(accounts, units)

  prove every a in accounts {
    every b in accounts {
      if rounding.is_in_order(a, 0, b, 0) {
        rounding.is_in_order(a, whole_top_up(division, a), b, whole_top_up(division, b))
      }
    }
  } by {
    dues_are_in_order(division, a, b)
  }
}

// Awards that are in order still are once they're rounded down.
proof fn dues_are_in_order(division: Formula, a: Account, b: Account) {
  (due_a, due_b) = (whole_top_up(division, a), whole_top_up(division, b))

  require rounding.is_in_order(a, 0, b, 0)

  claim rounding.is_in_order(a, due_a, b, due_b)

  scale = division.scale()
  rounding.awards_are_in_order(division, a.claimed, b.claimed)
  scaling_keeps_order(b.owed() - due_b, a.owed() - due_a - 1, scale)
}

// `formula` is a schedule's, and gives its awards of all the money. So the round's own does too.
pub proof fn division_gives_the_awards(
  division: Formula,
  formula: Formula,
  claims: [Int],
  paid: [Int],
  accounts: [Account],
  new_money: Int,
  rule: Rule,
  all_money: Ratio,
  awards: [Fraction],
) {
  require are_opened(claims, paid, accounts), divides_all(division, accounts, new_money, rule)
  require all_money.bottom > 0, all_money.equals(whole(paid.sum() + new_money))
  require formula.suits(rule), formula.gives(claims, awards), formula.hands_out(claims, all_money)
  claim division.gives(claims, awards)

  accounts_add_up(claims, paid, accounts)
  prove claims_of(accounts) == claims
  unpaid = accounts.map(account => Account { ..account, paid: 0 })
  rounding.first_top_ups_are_awards(division, claims, unpaid)
  rounding.first_top_ups_are_awards(formula, claims, unpaid)
  supply_is_the_total(
    top_ups.cost_of(formula, unpaid),
    all_money,
    paid.sum() + new_money,
    claims.sum(),
  )
  scaled.equals_is_transitive(
    top_ups.cost_of(division, unpaid),
    whole(min(paid.sum() + new_money, claims.sum())),
    top_ups.cost_of(formula, unpaid),
  )
  prove every i in 0..claims.size { awards[i].value().equals(division.value(claims[i])) } by {
    top_ups.cost_decides(rule, unpaid, division, formula, i)
    top_ups.cost_decides(rule, unpaid, formula, division, i)
    scaled.equals_is_transitive(
      awards[i].value(),
      formula.value(claims[i]),
      division.value(claims[i]),
    )
  }
}

proof fn supply_is_the_total(total: Ratio, supply: Ratio, amount: Int, claimed: Int) {
  require supply.bottom > 0, supply.equals(whole(amount))
  require total.top * supply.bottom == min(supply.top, claimed * supply.bottom) * total.bottom
  claim total.equals(whole(min(amount, claimed)))
}

proof fn due_is_the_whole_top_up(division: Formula, account: Account, award: Fraction) {
  require award.value().equals(division.value(account.claimed))
  claim due(account.paid, award) == whole_top_up(division, account)

  (scale, top) = (division.scale(), division.scaled_award(account.claimed))
  prove top >= 0 and award.value().top >= 0
  units = award.value().top / award.value().bottom
  scaled.same_order(award.value(), top, whole(units), units * scale, scale)
  scaled.same_order(award.value(), top, whole(units + 1), (units + 1) * scale, scale)
}

proof fn rounding_reaches_the_due(division: Formula, account: Account, units: Int) {
  require promises.is_rounding(units, account.top_up(division))
  claim units >= whole_top_up(division, account)
}

pub proof fn dues_come_first(
  division: Formula,
  claims: [Int],
  paid: [Int],
  accounts: [Account],
  new_money: Int,
  rule: Rule,
  awards: [Fraction],
  units: [Int],
) {
  require are_opened(claims, paid, accounts), division.gives(claims, awards)
  require are_paid(division, accounts, new_money, rule, units)
  claim round_promises.put_dues_first(paid, awards, units)

  prove every i in 0..claims.size {
    due(paid[i], awards[i]) == whole_top_up(division, accounts[i])
  } by {
    due_is_the_whole_top_up(division, accounts[i], awards[i])
  }

  if whole_cost(division, accounts) <= new_money {
    prove every i in 0..claims.size { units[i] >= whole_top_up(division, accounts[i]) } by {
      rounding_reaches_the_due(division, accounts[i], units[i])
    }
  } else {
    prove every i in 0..claims.size { units[i] <= whole_top_up(division, accounts[i]) }
  }
}

// With nothing paid, the money always covers what's due.
pub proof fn first_payments_are_rounded_awards(
  division: Formula,
  claims: [Int],
  paid: [Int],
  accounts: [Account],
  supply: Int,
  rule: Rule,
  awards: [Fraction],
  units: [Int],
) {
  require are_opened(claims, paid, accounts), round_promises.is_nothing(paid), paid.sum() == 0
  require division.gives(claims, awards), are_paid(division, accounts, supply, rule, units)
  claim every i in 0..claims.size { promises.is_rounding(units[i], awards[i].value()) }
  claim promises.spare_units_go_in_order(rule, claims, supply, awards, units)

  accounts_add_up(claims, paid, accounts)
  prove claims_of(accounts) == claims
  rounding.first_top_ups_are_awards(division, claims, accounts)
  top_ups_add_up(division, accounts)
  scaling_keeps_order(whole_cost(division, accounts), min(supply, claims.sum()), division.scale())
  favors_smaller = promises.equalizes_losses(rule, claims, supply)
  rounding.awards_are_rounded(division, favors_smaller, claims, accounts, awards, units)
}

proof fn dues_are_the_same(
  division: Formula,
  claims: [Int],
  paid: [Int],
  accounts: [Account],
  awards: [Fraction],
) {
  require are_opened(claims, paid, accounts), division.gives(claims, awards)
  claim total_due(paid, awards) == whole_cost(division, accounts)
  claim round_promises.due_up_to_half(claims, paid, awards)
    == room_below_half(accounts, dues_of(division, accounts))

  if claims.size > 0 {
    last = claims.size - 1
    dues_are_the_same(division, claims[..last], paid[..last], accounts[..last], awards[..last])
    due_is_the_whole_top_up(division, accounts[last], awards[last])
  }
}

pub proof fn enough_is_rounded(
  division: Formula,
  claims: [Int],
  paid: [Int],
  accounts: [Account],
  new_money: Int,
  rule: Rule,
  awards: [Fraction],
  units: [Int],
) {
  favors_smaller = promises.equalizes_losses(rule, claims, paid.sum() + new_money)

  require are_opened(claims, paid, accounts), division.gives(claims, awards)
  require are_paid(division, accounts, new_money, rule, units), total_due(paid, awards) <= new_money

  claim round_promises.are_rounded(
    claims,
    round_promises.top_ups(paid, awards),
    units,
    favors_smaller,
  )

  accounts_add_up(claims, paid, accounts)
  dues_are_the_same(division, claims, paid, accounts, awards)
  prove claims == claims_of(accounts)
  rounding.top_ups_are_rounded(division, claims, accounts, units, favors_smaller)
  exact = round_promises.top_ups(paid, awards)
  same = accounts.map(account => account.top_up(division))
  prove every i in 0..claims.size { is_same(exact[i], same[i], division.scale()) } by {
    top_ups.same_top_up(division, accounts[i], awards[i])
  }

  rounding.rounding_carries_over(claims, exact, same, division.scale(), units, favors_smaller)
}

// `formula` gives the shares of a level whose stopped top-ups add up to the new money.
pub proof fn too_little_is_rounded(
  division: Formula,
  formula: Formula,
  claims: [Int],
  paid: [Int],
  accounts: [Account],
  new_money: Int,
  rule: Rule,
  awards: [Fraction],
  shares: [Fraction],
  units: [Int],
) {
  favors_smaller = round_promises.equalizes_losses(rule, claims, paid, awards, new_money)

  require are_opened(claims, paid, accounts), division.gives(claims, awards)
  require are_paid(division, accounts, new_money, rule, units), new_money < total_due(paid, awards)
  require formula.suits(rule), formula.gives(claims, shares)
  require stopped_cost(paid, awards, shares).equals(whole(new_money))

  claim round_promises.are_rounded(
    claims,
    round_promises.stopped_top_ups(paid, awards, shares),
    units,
    favors_smaller,
  )

  stops = dues_of(division, accounts)
  exact = round_promises.stopped_top_ups(paid, awards, shares)
  dues_are_the_same(division, claims, paid, accounts, awards)
  prove every i in 0..claims.size {
    is_same(
      stopped_top_up(paid[i], awards[i], shares[i]),
      top_up_to(formula, accounts[i], stops[i]),
      formula.scale(),
    )
  } by {
    due_is_the_whole_top_up(division, accounts[i], awards[i])
    same_stopped_top_up(formula, accounts[i], stops[i], awards[i], shares[i])
  }

  same_stopped_cost(formula, paid, accounts, stops, awards, shares)
  scaled.equals_is_transitive(
    cost_up_to(formula, accounts, stops),
    stopped_cost(paid, awards, shares),
    whole(new_money),
  )
  prove every level: Formula {
    if takes_the_money(level, accounts, stops, new_money, rule)
        and rounding.are_rounded(level, accounts, stops, units) {
      round_promises.are_rounded(claims, exact, units, favors_smaller)
    }
  } by {
    any_such_level_will_do(
      rule, formula, level, claims, paid, accounts, stops, new_money, exact, units,
    )
  }
}

spec fn cost_up_to(formula: Formula, accounts: [Account], stops: [Int]) -> Ratio {
  ratio(scaled_cost_up_to(formula, accounts, stops), formula.scale())
}

proof fn same_stopped_top_up(
  formula: Formula,
  account: Account,
  stop: Int,
  award: Fraction,
  share: Fraction,
) {
  require stop == due(account.paid, award), share.value().equals(formula.value(account.claimed))
  claim is_same(
    stopped_top_up(account.paid, award, share),
    top_up_to(formula, account, stop),
    formula.scale(),
  )

  top_ups.same_top_up(formula, account, share)
}

proof fn same_stopped_cost(
  formula: Formula,
  paid: [Int],
  accounts: [Account],
  stops: [Int],
  awards: [Fraction],
  shares: [Fraction],
) {
  require accounts.size == paid.size,
    stops.size == paid.size,
    awards.size == paid.size,
    shares.size == paid.size
  require every i in 0..paid.size {
    stopped_top_up(paid[i], awards[i], shares[i]).equals(top_up_to(formula, accounts[i], stops[i]))
  }

  claim stopped_cost(paid, awards, shares).equals(cost_up_to(formula, accounts, stops))

  if paid.size > 0 {
    last = paid.size - 1
    same_stopped_cost(
      formula,
      paid[..last],
      accounts[..last],
      stops[..last],
      awards[..last],
      shares[..last],
    )
    scaled.same_sum(
      stopped_cost(paid[..last], awards[..last], shares[..last]),
      cost_up_to(formula, accounts[..last], stops[..last]).top,
      stopped_top_up(paid[last], awards[last], shares[last]),
      top_up_to(formula, accounts[last], stops[last]).top,
      formula.scale(),
    )
  }
}

proof fn any_such_level_will_do(
  rule: Rule,
  formula: Formula,
  level: Formula,
  claims: [Int],
  paid: [Int],
  accounts: [Account],
  stops: [Int],
  new_money: Int,
  exact: [Ratio],
  units: [Int],
) {
  require are_opened(claims, paid, accounts), are_stops(accounts, stops)
  require exact.size == claims.size, stops.size == claims.size
  require formula.suits(rule), cost_up_to(formula, accounts, stops).equals(whole(new_money))
  require level.suits(rule), cost_up_to(level, accounts, stops).equals(whole(new_money))
  require rounding.are_rounded(level, accounts, stops, units)
  require every i in 0..claims.size {
    is_same(exact[i], top_up_to(formula, accounts[i], stops[i]), formula.scale())
  }

  claim round_promises.are_rounded(claims, exact, units, level.caps_losses())

  same = range_list(0, claims.size).map(i => top_up_to(level, accounts[i], stops[i]))
  prove every i in 0..claims.size { same[i] == top_up_to(level, accounts[i], stops[i]) }
  prove every i in 0..claims.size { is_same(exact[i], same[i], level.scale()) } by {
    stopped_cost_decides(rule, accounts, stops, formula, level, i)
    stopped_cost_decides(rule, accounts, stops, level, formula, i)
  }

  rounding.rounding_carries_over(claims, exact, same, level.scale(), units, level.caps_losses())
}

// As without stops, a formula that costs more tops everyone up at least as far.
proof fn stopped_cost_decides(
  rule: Rule,
  accounts: [Account],
  stops: [Int],
  less: Formula,
  more: Formula,
  at: Int,
) {
  require stops.size == accounts.size, are_stops(accounts, stops), 0 <= at < accounts.size
  require less.suits(rule), more.suits(rule)
  require cost_up_to(less, accounts, stops).is_at_most(cost_up_to(more, accounts, stops))
  claim stays_or_rises(less, more, accounts[at], stops[at])

  if not stays_or_rises(less, more, accounts[at], stops[at]) {
    stopping_keeps_order(less, more, accounts[at], stops[at])
    prove every i in 0..accounts.size { stays_or_rises(more, less, accounts[i], stops[i]) } by {
      top_ups.awards_move_together(rule, more, less, accounts[at].claimed, accounts[i].claimed)
    }

    stopped_costs_compare(more, less, accounts, stops, at)
  }
}

spec fn stays_or_rises(from: Formula, to: Formula, account: Account, stop: Int) -> Bool {
  top_up_to(from, account, stop).is_at_most(top_up_to(to, account, stop))
}

proof fn stopping_keeps_order(from: Formula, to: Formula, account: Account, stop: Int) {
  require stop >= 0
  claim if from.value(account.claimed).is_at_most(to.value(account.claimed)) {
    stays_or_rises(from, to, account, stop)
  }

  (a, b) = (from.value(account.claimed), to.value(account.claimed))
  clamping_keeps_order(a, b, account.paid, account.paid + stop)
}

// How much of the stretch from low to high an award covers.
spec fn clamped(award: Ratio, low: Int, high: Int) -> Ratio {
  ratio(top_ups.excess(award, low).top - top_ups.excess(award, high).top, award.bottom)
}

proof fn clamping_keeps_order(a: Ratio, b: Ratio, low: Int, high: Int) {
  require a.bottom > 0, b.bottom > 0, low <= high
  claim if a.is_at_most(b) { clamped(a, low, high).is_at_most(clamped(b, low, high)) }

  scaling_keeps_order(low, high, a.bottom * b.bottom)
  excess_scales(a, low, b.bottom)
  excess_scales(a, high, b.bottom)
}

proof fn excess_scales(award: Ratio, paid: Int, factor: Int) {
  require factor > 0
  claim top_ups.excess(award, paid).top * factor
    == max(award.top * factor - paid * (award.bottom * factor), 0)
}

proof fn stopped_costs_compare(
  from: Formula,
  to: Formula,
  accounts: [Account],
  stops: [Int],
  at: Int,
) {
  (before, after) = (cost_up_to(from, accounts, stops), cost_up_to(to, accounts, stops))

  require stops.size == accounts.size
  require every i in 0..accounts.size { stays_or_rises(from, to, accounts[i], stops[i]) }

  claim before.is_at_most(after)
  claim if 0 <= at < accounts.size and after.is_at_most(before) {
    stays_or_rises(to, from, accounts[at], stops[at])
  }

  if accounts.size > 0 {
    last = accounts.size - 1
    stopped_costs_compare(from, to, accounts[..last], stops[..last], at)
    totals_compare(
      cost_up_to(from, accounts[..last], stops[..last]),
      top_up_to(from, accounts[last], stops[last]),
      before,
      cost_up_to(to, accounts[..last], stops[..last]),
      top_up_to(to, accounts[last], stops[last]),
      after,
    )
  }
}

proof fn totals_compare(a: Ratio, b: Ratio, before: Ratio, c: Ratio, d: Ratio, after: Ratio) {
  require a.bottom == b.bottom, before == ratio(a.top + b.top, a.bottom), a.is_at_most(c)
  require c.bottom == d.bottom, after == ratio(c.top + d.top, c.bottom), b.is_at_most(d)
  claim before.is_at_most(after)
  claim if after.is_at_most(before) { c.is_at_most(a) and d.is_at_most(b) }
}
