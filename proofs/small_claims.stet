// Why topping up from the least awards keeps the promises, and why a refusal has a claim to name.

part of small_claims

proof fn raising_costs(claims: [Int], limit: Int, least: Int) {
  claim claims.sum(claimed => if claimed <= limit { claimed } else { least })
    == small_total(claims, limit) + least * claims.count(claimed => claimed > limit)

  if claims.size > 0 { raising_costs(claims[..claims.size - 1], limit, least) }
}

spec fn start_from(claims: [Int], limit: Int, least: Int, accounts: [Account]) -> Bool {
  accounts.size == claims.size and every i in 0..claims.size {
    accounts[i].claimed == claims[i]
      and accounts[i].paid == if claims[i] <= limit { claims[i] } else { least }
  }
}

proof fn accounts_add_up(claims: [Int], limit: Int, least: Int, accounts: [Account]) {
  require start_from(claims, limit, least, accounts)
  claim sum_claimed(accounts) == claims.sum()
  claim sum_paid(accounts) == claims.sum(claimed => if claimed <= limit { claimed } else { least })
  claim 2 * sum_paid(accounts) + short_of_half(accounts)
    == claims.sum(claimed => max(2 * (if claimed <= limit { claimed } else { least }), claimed))

  if claims.size > 0 {
    last = claims.size - 1
    accounts_add_up(claims[..last], limit, least, accounts[..last])
  }
}

pub proof fn start_adds_up(claims: [Int], supply: Int, limit: Int, start: Start) {
  require is_start(claims, supply, limit, start)
  claim sum_paid(start.accounts) == least_total(claims, limit)
  claim least_total(claims, limit) + payable(start.accounts, start.left)
    == min(supply, claims.sum())
  claim limit_promises.equalizes_losses(:contested_garment, claims, supply, limit)
    == (2 * start.left > short_of_half(start.accounts))

  accounts_add_up(claims, limit, limit_promises.largest_small(claims, limit), start.accounts)
}

// Whether a larger claim has neither been paid less nor is owed less.
spec fn are_in_order(a: Account, b: Account) -> Bool {
  if a.claimed <= b.claimed { a.paid <= b.paid and a.owed() <= b.owed() } else { true }
}

proof fn start_is_in_order(claims: [Int], supply: Int, limit: Int, start: Start) {
  require is_start(claims, supply, limit, start), limit >= 0
  claim every i in 0..claims.size {
    every j in 0..claims.size { are_in_order(start.accounts[i], start.accounts[j]) }
  }
}

pub proof fn awards_keep_the_promises(
  claims: [Int],
  supply: Int,
  limit: Int,
  start: Start,
  rule: Rule,
  awards: [Fraction],
) {
  accounts = start.accounts

  require is_start(claims, supply, limit, start), limit >= 0

  claim if topping_up.solve(accounts, [], start.left, rule) returns formula
      and are_totals(formula, accounts, awards) {
    limit_promises.pay_small_claims(claims, limit, awards)
      and promises.add_up(claims, whole(supply), awards)
      and promises.stay_within(claims, awards)
      and promises.keep_order(claims, awards)
  }

  if topping_up.solve(accounts, [], start.left, rule) returns formula
      and are_totals(formula, accounts, awards) {
    start_adds_up(claims, supply, limit, start)
    totals_add_up(formula, accounts, awards)
    scale = formula.scale()
    scaled.equals_is_transitive(
      total(awards),
      ratio(sum_paid(accounts) * scale + scaled_cost(formula, accounts), scale),
      whole(min(supply, claims.sum())),
    )

    prove every i in 0..claims.size {
      share(claims, awards, i).is_within()
        and (claims[i] > limit or awards[i].value().equals(whole(claims[i])))
    } by {
      total_is_within(formula, accounts[i], awards[i].value())
    }

    prove every i in 0..claims.size {
      every j in 0..claims.size {
        share(claims, awards, i).is_in_order_with(share(claims, awards, j))
      }
    } by {
      totals_are_in_order(formula, accounts[i], awards[i].value(), accounts[j], awards[j].value())
    }
  }
}

proof fn totals_add_up(formula: Formula, accounts: [Account], awards: [Fraction]) {
  scale = formula.scale()

  require are_totals(formula, accounts, awards)

  claim total(awards)
    .equals(ratio(sum_paid(accounts) * scale + scaled_cost(formula, accounts), scale))

  if accounts.size > 0 {
    last = accounts.size - 1
    totals_add_up(formula, accounts[..last], awards[..last])
    scaled.same_sum(
      total(awards[..last]),
      sum_paid(accounts[..last]) * scale + scaled_cost(formula, accounts[..last]),
      awards[last].value(),
      total_after(formula, accounts[last]).top,
      scale,
    )
  }
}

proof fn total_is_within(formula: Formula, account: Account, award: Ratio) {
  require award.bottom > 0, award.equals(total_after(formula, account))
  claim Share { claimed: account.claimed, award }.is_within()
  claim account.owed() > 0 or award.equals(whole(account.claimed))

  scaling_keeps_order(account.paid, account.claimed, formula.scale())
}

proof fn totals_are_in_order(formula: Formula, a: Account, to_a: Ratio, b: Account, to_b: Ratio) {
  mine = Share { claimed: a.claimed, award: to_a }
  theirs = Share { claimed: b.claimed, award: to_b }

  require are_in_order(a, b)
  require to_a.bottom > 0, to_a.equals(total_after(formula, a))
  require to_b.bottom > 0, to_b.equals(total_after(formula, b))

  claim mine.is_in_order_with(theirs)

  if a.claimed > b.claimed { return }

  scale = formula.scale()
  (x, y) = (total_after(formula, a).top, total_after(formula, b).top)
  if a.claimed < b.claimed { rounding.awards_are_in_order(formula, a.claimed, b.claimed) }
  scaling_keeps_order(a.paid, b.paid, scale)
  scaling_keeps_order(a.owed(), b.owed(), scale)
  scaled.same_order(to_a, x, to_b, y, scale)
  scaled.same_order(mine.loss(), a.claimed * scale - x, theirs.loss(), b.claimed * scale - y, scale)
}

pub proof fn whole_awards_keep_the_promises(
  claims: [Int],
  supply: Int,
  limit: Int,
  start: Start,
  rule: Rule,
  awards: [Int],
) {
  accounts = start.accounts
  favors_smaller = limit_promises.equalizes_losses(rule, claims, supply, limit)

  require is_start(claims, supply, limit, start), limit >= 0

  claim if topping_up.solve(accounts, [], start.left, rule) returns _
      and start.whole_top_ups(rule) returns units
      and are_added(accounts, units, awards) {
    limit_promises.whole_pay_small_claims(claims, limit, awards)
      and awards.sum() == min(supply, claims.sum())
      and promises.whole_awards_are_fair(claims, awards)
      and if start.awards(rule) returns exact {
        every i in 0..claims.size { promises.is_rounding(awards[i], exact[i].value()) }
          and promises.take_turns(claims, exact, awards, favors_smaller)
      }
  }

  if topping_up.solve(accounts, [], start.left, rule) returns formula
      and start.whole_top_ups(rule) returns units
      and are_added(accounts, units, awards) {
    start_adds_up(claims, supply, limit, start)
    start_is_in_order(claims, supply, limit, start)
    whole_totals_add_up(accounts, units, awards)
    if start.awards(rule) returns exact {
      totals_are_rounded(formula, favors_smaller, claims, accounts, units, exact, awards)
    }
  }
}

proof fn whole_totals_add_up(accounts: [Account], units: [Int], awards: [Int]) {
  require are_added(accounts, units, awards)
  claim awards.sum() == sum_paid(accounts) + units.sum()

  if accounts.size > 0 {
    last = accounts.size - 1
    whole_totals_add_up(accounts[..last], units[..last], awards[..last])
  }
}

// Amounts paid are whole, so the totals have the same remainders as the top-ups.
proof fn totals_are_rounded(
  formula: Formula,
  favors_smaller: Bool,
  claims: [Int],
  accounts: [Account],
  units: [Int],
  exact: [Fraction],
  awards: [Int],
) {
  require formula.shape == :in_full or favors_smaller == formula.caps_losses()
  require rounding.are_rounded(formula, accounts, [], units)
  require are_totals(formula, accounts, exact), are_added(accounts, units, awards)
  require claims.size == accounts.size,
    every i in 0..claims.size { claims[i] == accounts[i].claimed }
  claim every i in 0..claims.size { promises.is_rounding(awards[i], exact[i].value()) }
  claim promises.take_turns(claims, exact, awards, favors_smaller)

  prove every i in 0..claims.size { promises.is_rounding(awards[i], exact[i].value()) } by {
    total_is_rounded(formula, accounts[i], units[i], exact[i].value())
  }

  prove every i in 0..claims.size {
    every j in 0..claims.size {
      mine = Payment { claimant: i, claimed: claims[i], exact: exact[i].value(), paid: awards[i] }
      theirs = Payment { claimant: j, claimed: claims[j], exact: exact[j].value(), paid: awards[j] }
      mine.waits_its_turn(theirs, favors_smaller)
    }
  } by {
    totals_wait_their_turn(
      formula,
      accounts[i],
      Payment { claimant: i, claimed: claims[i], exact: exact[i].value(), paid: awards[i] },
      accounts[j],
      Payment { claimant: j, claimed: claims[j], exact: exact[j].value(), paid: awards[j] },
      favors_smaller,
    )
  }
}

proof fn total_is_rounded(formula: Formula, account: Account, units: Int, exact: Ratio) {
  require exact.bottom > 0, exact.equals(total_after(formula, account))
  require promises.is_rounding(units, account.top_up(formula))
  claim promises.is_rounding(account.paid + units, exact)

  scale = formula.scale()
  (x, award) = (total_after(formula, account).top, account.paid + units)
  scaled.same_order(exact, x, whole(award - 1), (award - 1) * scale, scale)
  scaled.same_order(exact, x, whole(award + 1), (award + 1) * scale, scale)
}

proof fn totals_wait_their_turn(
  formula: Formula,
  my_account: Account,
  a: Payment,
  their_account: Account,
  b: Payment,
  favors_smaller: Bool,
) {
  mine = Payment { ..a, exact: total_after(formula, my_account) }
  theirs = Payment { ..b, exact: total_after(formula, their_account) }
  my_top_up = Payment { ..a, exact: my_account.top_up(formula), paid: a.paid - my_account.paid }
  their_top_up = Payment {
    ..b,
    exact: their_account.top_up(formula),
    paid: b.paid - their_account.paid,
  }

  require a.exact.bottom > 0, a.exact.equals(mine.exact), a.claimed == my_account.claimed
  require b.exact.bottom > 0, b.exact.equals(theirs.exact), b.claimed == their_account.claimed
  require a.paid <= a.claimed
  require formula.shape == :in_full or favors_smaller == formula.caps_losses()
  require my_top_up.waits_its_turn(their_top_up, formula.caps_losses())

  claim a.waits_its_turn(b, favors_smaller)

  scale = formula.scale()
  turns_go_by_remainders(my_top_up, their_top_up, scale, formula.caps_losses())
  turns_go_by_remainders(mine, theirs, scale, favors_smaller)
  rounding.same_turns(mine, a, theirs, b, scale, favors_smaller)
}

proof fn turns_go_by_remainders(a: Payment, b: Payment, scale: Int, favors_smaller: Bool) {
  x = a.exact.top - (a.paid - 1) * scale
  y = b.exact.top - b.paid * scale
  wins_a_tie = if a.claimed == b.claimed {
    a.claimant < b.claimant
  } else {
    (a.claimed < b.claimed) == favors_smaller
  }

  require scale > 0, a.exact.bottom == scale, b.exact.bottom == scale

  claim a.waits_its_turn(b, favors_smaller)
    == (x >= scale or y < 0 or x > y or (x == y and wins_a_tie))
}

pub proof fn whole_shares_add_up(units: [Int], shares: [Fraction]) {
  require shares.size == units.size,
    every i in 0..units.size { shares[i].value() == whole(units[i]) }
  claim total(shares) == whole(units.sum())

  if units.size > 0 {
    whole_shares_add_up(units[..units.size - 1], shares[..units.size - 1])
  }
}

// If nobody were short, the shares would add up to more than is left.
pub proof fn someone_is_short(
  claims: [Int],
  supply: Int,
  limit: Int,
  rest: Rest,
  shares: [Fraction],
) {
  require rest.supply == supply - small_total(claims, limit), supply < least_total(claims, limit)
  require promises.add_up(rest.claims, whole(rest.supply), shares)
  require shares.size == claims.size, every award in shares { award.value().top >= 0 }
  claim any i in 0..claims.size { is_short(claims, limit, shares, i) }

  if every i in 0..claims.size { not is_short(claims, limit, shares, i) } {
    least = limit_promises.largest_small(claims, limit)
    raising_costs(claims, limit, least)
    enough_adds_up(claims, limit, least, shares)
    scaled.is_transitive(
      whole(least * claims.count(claimed => claimed > limit)),
      total(shares),
      whole(min(rest.supply, rest.claims.sum())),
    )
  }
}

proof fn enough_adds_up(claims: [Int], limit: Int, least: Int, shares: [Fraction]) {
  require shares.size == claims.size,
    every i in 0..claims.size {
      whole(if claims[i] > limit { least } else { 0 }).is_at_most(shares[i].value())
    }

  claim whole(least * claims.count(claimed => claimed > limit)).is_at_most(total(shares))

  if claims.size > 0 {
    last = claims.size - 1
    enough_adds_up(claims[..last], limit, least, shares[..last])
    growth.sums_keep_order(
      whole(least * claims[..last].count(claimed => claimed > limit)),
      whole(if claims[last] > limit { least } else { 0 }),
      total(shares[..last]),
      shares[last].value(),
    )
  }
}

// A formula that costs more leaves nobody with less.
pub proof fn totals_grow(
  rule: Rule,
  accounts: [Account],
  less: Formula,
  more: Formula,
  before: [Fraction],
  after: [Fraction],
) {
  require less.suits(rule), more.suits(rule)
  require are_totals(less, accounts, before), are_totals(more, accounts, after)
  require cost_of(less, accounts).is_at_most(cost_of(more, accounts))
  claim promises.never_fall(before, after)

  prove every i in 0..accounts.size { before[i].value().is_at_most(after[i].value()) } by {
    top_ups.cost_decides(rule, accounts, less, more, i)
    totals_compare(less, more, accounts[i], before[i].value(), after[i].value())
  }
}

proof fn totals_compare(one: Formula, other: Formula, account: Account, a: Ratio, b: Ratio) {
  require a.bottom > 0, a.equals(total_after(one, account))
  require b.bottom > 0, b.equals(total_after(other, account))
  claim a.is_at_most(b) == account.top_up(one).is_at_most(account.top_up(other))
  claim b.is_at_most(a) == account.top_up(other).is_at_most(account.top_up(one))

  top_ups.same_comparison(a, total_after(one, account), b, total_after(other, account))
}

// `division` gives the other claims' shares of some supply, and `round` gives the awards.
pub proof fn awards_go_by_the_shares(
  rule: Rule,
  claims: [Int],
  supply: Int,
  limit: Int,
  start: Start,
  division: Formula,
  shares: [Fraction],
  round: Formula,
  awards: [Fraction],
) {
  accounts = start.accounts

  require is_start(claims, supply, limit, start), division.suits(rule), round.suits(rule)
  require division.gives(limit_promises.others(claims, limit), shares)
  require are_totals(round, accounts, awards)
  require scaled_cost(round, accounts) == payable(accounts, start.left) * round.scale()

  claim limit_promises.go_by(claims, supply, limit, shares, awards)

  least = limit_promises.largest_small(claims, limit)
  left = whole(min(supply, claims.sum()) - small_total(claims, limit))
  start_adds_up(claims, supply, limit, start)
  places_line_up(claims, limit)
  raised_shares_add_up(division, claims, limit, least, accounts, shares)
  small_claims_cost_nothing(division, claims, limit, least, accounts)
  costs_compare(
    raised_total(shares, least),
    cost_of(division, accounts),
    left,
    cost_of(round, accounts),
    sum_paid(accounts) - small_total(claims, limit),
  )

  prove every i in 0..claims.size {
    if claims[i] > limit {
      place(claims, limit, i) < shares.size
        and compare_alike(
          raised_total(shares, least),
          left,
          raised(shares[place(claims, limit, i)].value(), least),
          awards[i].value(),
        )
    }
  } by {
    mine = shares[place(claims, limit, i)].value()
    top_ups.cost_decides(rule, accounts, division, round, i)
    top_ups.cost_decides(rule, accounts, round, division, i)
    raised_share_is_a_total(division, accounts[i], mine)
    totals_compare(division, round, accounts[i], raised(mine, least), awards[i].value())
  }
}

proof fn costs_compare(a: Ratio, cost_a: Ratio, b: Ratio, cost_b: Ratio, paid: Int) {
  require a.bottom > 0, cost_a.bottom > 0, a.equals(cost_a.plus(whole(paid)))
  require b.bottom > 0, cost_b.bottom > 0, b.equals(cost_b.plus(whole(paid)))
  claim a.is_at_most(b) == cost_a.is_at_most(cost_b)
  claim b.is_at_most(a) == cost_b.is_at_most(cost_a)

  top_ups.same_comparison(a, cost_a.plus(whole(paid)), b, cost_b.plus(whole(paid)))
}

proof fn raised_share_is_a_total(formula: Formula, account: Account, award: Ratio) {
  require award.bottom > 0, award.equals(formula.value(account.claimed))
  claim raised(award, account.paid).equals(total_after(formula, account))

  scale = formula.scale()
  x = formula.scaled_award(account.claimed)
  scaled.same_order(award, x, whole(account.paid), account.paid * scale, scale)
}

proof fn raised_shares_add_up(
  formula: Formula,
  claims: [Int],
  limit: Int,
  least: Int,
  accounts: [Account],
  shares: [Fraction],
) {
  scale = formula.scale()

  require start_from(claims, limit, least, accounts)
  require formula.gives(limit_promises.others(claims, limit), shares)

  claim raised_total(shares, least).equals(ratio(others_total(formula, limit, accounts), scale))

  if claims.size == 0 { return }

  last = claims.size - 1
  earlier = shares[..place(claims, limit, last)]
  raised_shares_add_up(formula, claims[..last], limit, least, accounts[..last], earlier)
  if claims[last] > limit {
    mine = shares[shares.size - 1].value()
    raised_share_is_a_total(formula, accounts[last], mine)
    scaled.same_sum(
      raised_total(earlier, least),
      others_total(formula, limit, accounts[..last]),
      raised(mine, least),
      total_after(formula, accounts[last]).top,
      scale,
    )
  }
}

// What the claims that aren't small have after the formula's top-ups, times its scale.
spec fn others_total(formula: Formula, limit: Int, accounts: [Account]) -> Int {
  accounts.sum(account => if account.claimed > limit {
    total_after(formula, account).top
  } else {
    0
  })
}

proof fn small_claims_cost_nothing(
  formula: Formula,
  claims: [Int],
  limit: Int,
  least: Int,
  accounts: [Account],
) {
  require start_from(claims, limit, least, accounts)
  claim others_total(formula, limit, accounts)
    == scaled_cost(formula, accounts)
      + (sum_paid(accounts) - small_total(claims, limit)) * formula.scale()

  if claims.size > 0 {
    last = claims.size - 1
    small_claims_cost_nothing(formula, claims[..last], limit, least, accounts[..last])
    prove claims[last] > limit or accounts[last].scaled_top_up(formula) == 0
  }
}

pub proof fn places_line_up(claims: [Int], limit: Int) {
  large = limit_promises.others(claims, limit)

  claim every i in 0..claims.size {
    if claims[i] > limit {
      place(claims, limit, i) < large.size and large[place(claims, limit, i)] == claims[i]
    }
  }

  claim every i in 0..claims.size {
    every j in 0..claims.size {
      if i < j and claims[i] > limit { place(claims, limit, i) < place(claims, limit, j) }
    }
  }

  if claims.size > 0 { places_line_up(claims[..claims.size - 1], limit) }
}

pub proof fn nobody_is_raised(rule: Rule, claims: [Int], supply: Int, limit: Int) {
  require limit >= 0, every claimed in claims { claimed == 0 or claimed > limit }
  claim every claimed in claims { least_award(claims, limit, claimed) == 0 }
  claim small_total(claims, limit) == 0 and least_total(claims, limit) == 0
  claim limit_promises.equalizes_losses(rule, claims, supply, limit)
    == promises.equalizes_losses(rule, claims, supply)
}
