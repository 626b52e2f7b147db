// Why a formula that costs more tops everyone up at least as far. No rule lets two awards move in
// opposite directions, so if anyone's top-up were less, nobody's would be more.

import ../account { Account, are_opened, are_top_ups, scaled_cost }
import ../fraction { Fraction, Ratio, ratio }
import ../promises { Share, never_fall, total, whole }
import ../round_promises { compare_alike, cost, go_by, top_up }
import ../rules { Formula, Rule }
import ./formulas { share_is_within, shares_follow }
import ./growth
import ./scaled

pub spec fn cost_of(formula: Formula, accounts: [Account]) -> Ratio {
  ratio(scaled_cost(formula, accounts), formula.scale())
}

pub proof fn total_is_the_cost(formula: Formula, accounts: [Account], payments: [Fraction]) {
  require are_top_ups(formula, accounts, payments)
  claim total(payments).equals(ratio(scaled_cost(formula, accounts), formula.scale()))

  if accounts.size > 0 {
    last = accounts.size - 1
    total_is_the_cost(formula, accounts[..last], payments[..last])
    scaled.same_sum(
      total(payments[..last]),
      scaled_cost(formula, accounts[..last]),
      payments[last].value(),
      accounts[last].scaled_top_up(formula),
      formula.scale(),
    )
  }
}

// A round for more money pays nobody less.
pub proof fn payments_grow(
  rule: Rule,
  accounts: [Account],
  less: Formula,
  more: Formula,
  before: [Fraction],
  after: [Fraction],
) {
  require less.suits(rule), more.suits(rule)
  require are_top_ups(less, accounts, before), are_top_ups(more, accounts, after)
  require cost_of(less, accounts).is_at_most(cost_of(more, accounts))
  claim never_fall(before, after)

  prove every i in 0..accounts.size { before[i].value().is_at_most(after[i].value()) } by {
    cost_decides(rule, accounts, less, more, i)
  }
}

// `division` gives some supply's awards, and `round` gives a round's payments.
pub proof fn payments_go_by_the_awards(
  rule: Rule,
  claims: [Int],
  paid: [Int],
  accounts: [Account],
  division: Formula,
  awards: [Fraction],
  round: Formula,
  payments: [Fraction],
) {
  require are_opened(claims, paid, accounts), division.suits(rule), round.suits(rule)
  require division.gives(claims, awards), are_top_ups(round, accounts, payments)
  claim go_by(paid, awards, payments)

  same_cost(division, claims, paid, accounts, awards)
  total_is_the_cost(round, accounts, payments)
  same_comparison(
    cost(paid, awards),
    cost_of(division, accounts),
    total(payments),
    cost_of(round, accounts),
  )
  prove every i in 0..paid.size {
    compare_alike(
      cost(paid, awards),
      total(payments),
      top_up(paid[i], awards[i]),
      payments[i].value(),
    )
  } by {
    cost_decides(rule, accounts, division, round, i)
    cost_decides(rule, accounts, round, division, i)
    same_top_up(division, accounts[i], awards[i])
    same_comparison(
      top_up(paid[i], awards[i]),
      accounts[i].top_up(division),
      payments[i].value(),
      accounts[i].top_up(round),
    )
  }
}

pub proof fn cost_decides(rule: Rule, accounts: [Account], less: Formula, more: Formula, at: Int) {
  require 0 <= at < accounts.size, less.suits(rule), more.suits(rule)
  claim if cost_of(less, accounts).is_at_most(cost_of(more, accounts)) {
    accounts[at].top_up(less).is_at_most(accounts[at].top_up(more))
  }

  mine = accounts[at]
  if not mine.top_up(less).is_at_most(mine.top_up(more)) {
    prove every other in accounts { other.top_up(more).is_at_most(other.top_up(less)) } by {
      move_together(rule, more, less, mine, other)
    }

    sums_compare(
      accounts,
      account => account.scaled_top_up(more),
      more.scale(),
      account => account.scaled_top_up(less),
      less.scale(),
      mine,
    )
  }
}

// If my top-up rises from one formula to the other, theirs doesn't fall.
proof fn move_together(rule: Rule, from: Formula, to: Formula, mine: Account, theirs: Account) {
  require from.suits(rule), to.suits(rule), not mine.top_up(to).is_at_most(mine.top_up(from))
  claim theirs.top_up(from).is_at_most(theirs.top_up(to))

  excess_keeps_order(to.value(mine.claimed), from.value(mine.claimed), mine.paid)
  awards_move_together(rule, from, to, mine.claimed, theirs.claimed)
  excess_keeps_order(from.value(theirs.claimed), to.value(theirs.claimed), theirs.paid)
}

pub proof fn awards_move_together(rule: Rule, from: Formula, to: Formula, mine: Int, theirs: Int) {
  require from.suits(rule), to.suits(rule), mine >= 0, theirs >= 0
  require not to.value(mine).is_at_most(from.value(mine))
  claim from.value(theirs).is_at_most(to.value(theirs))

  a = Share { claimed: mine, award: from.value(mine) }
  b = Share { claimed: mine, award: to.value(mine) }
  c = Share { claimed: theirs, award: from.value(theirs) }
  d = Share { claimed: theirs, award: to.value(theirs) }
  share_is_within(to, b)
  share_is_within(to, d)
  shares_follow(from, rule, a, c)
  growth.move_together(rule, c, d, a, b)
}

pub spec fn excess(award: Ratio, paid: Int) -> Ratio {
  ratio(max(award.top - paid * award.bottom, 0), award.bottom)
}

pub proof fn excess_keeps_order(a: Ratio, b: Ratio, paid: Int) {
  require a.bottom > 0, b.bottom > 0
  claim if a.is_at_most(b) { excess(a, paid).is_at_most(excess(b, paid)) }
}

// If no term f / f_scale is more than g / g_scale, then nor is the sum, and it's less if one is.
pub proof fn sums_compare(
  accounts: [Account],
  f: fn(Account) -> Int,
  f_scale: Int,
  g: fn(Account) -> Int,
  g_scale: Int,
  one: Account,
) {
  require every account in accounts { f(account) * g_scale <= g(account) * f_scale }
  claim accounts.sum(f) * g_scale <= accounts.sum(g) * f_scale
  claim if accounts.has(one) and f(one) * g_scale < g(one) * f_scale {
    accounts.sum(f) * g_scale < accounts.sum(g) * f_scale
  }

  if accounts.size > 0 {
    sums_compare(accounts[..accounts.size - 1], f, f_scale, g, g_scale, one)
  }
}

// How two numbers compare doesn't depend on how they're written.
pub proof fn same_comparison(a: Ratio, same_as_a: Ratio, b: Ratio, same_as_b: Ratio) {
  require a.bottom > 0, same_as_a.bottom > 0, b.bottom > 0, same_as_b.bottom > 0
  require a.equals(same_as_a), b.equals(same_as_b)
  claim a.is_at_most(b) == same_as_a.is_at_most(same_as_b)
  claim b.is_at_most(a) == same_as_b.is_at_most(same_as_a)
}

pub proof fn same_top_up(formula: Formula, account: Account, award: Fraction) {
  require award.value().equals(formula.value(account.claimed))
  claim top_up(account.paid, award).equals(account.top_up(formula))

  scale = formula.scale()
  scaled.same_order(
    award.value(),
    formula.scaled_award(account.claimed),
    whole(account.paid),
    account.paid * scale,
    scale,
  )
}

pub proof fn same_cost(
  formula: Formula,
  claims: [Int],
  paid: [Int],
  accounts: [Account],
  awards: [Fraction],
) {
  require are_opened(claims, paid, accounts), formula.gives(claims, awards)
  claim cost(paid, awards).equals(cost_of(formula, accounts))

  if accounts.size > 0 {
    last = accounts.size - 1
    same_cost(formula, claims[..last], paid[..last], accounts[..last], awards[..last])
    same_top_up(formula, accounts[last], awards[last])
    scaled.same_sum(
      cost(paid[..last], awards[..last]),
      scaled_cost(formula, accounts[..last]),
      top_up(paid[last], awards[last]),
      accounts[last].scaled_top_up(formula),
      formula.scale(),
    )
  }
}
