// Why a break-even is the new money at which an award passes what's been paid. Pegging one claim's
// award to what it has been paid fixes every other award, and a formula is past that point for all
// of them or for none.

part of rounds

spec fn peg_scale(rule: Rule, mine: Account) -> Int {
  match rule {
    :equal_awards | :equal_losses => 1
    :proportional => mine.claimed
    :contested_garment => 2
  }
}

// What a claim is awarded when my award is just what I've been paid.
spec fn pegged(rule: Rule, end: End, mine: Account, claimed: Int) -> Ratio {
  top = match rule {
    :equal_awards => min(claimed, mine.paid)
    :equal_losses => claimed - min(claimed, mine.owed())
    :proportional => claimed * mine.paid
    :contested_garment if is_in_first_half(mine, end) => min(claimed, 2 * mine.paid)
    :contested_garment => 2 * claimed - min(claimed, 2 * mine.owed())
  }

  ratio(top, peg_scale(rule, mine))
}

spec fn pegged_top_up(rule: Rule, end: End, mine: Account, other: Account) -> Int {
  excess(pegged(rule, end, mine, other.claimed), other.paid).top
}

spec fn break_even(accounts: [Account], rule: Rule, end: End, mine: Account) -> Ratio {
  ratio(accounts.sum(other => pegged_top_up(rule, end, mine, other)), peg_scale(rule, mine))
}

pub spec fn are_waits(accounts: [Account], rule: Rule, amounts: [Fraction?]) -> Bool {
  amounts.size == accounts.size and every i in 0..accounts.size {
    if amounts[i] is some(wait) {
      accounts[i].owed() > 0 and wait.value().equals(break_even(accounts, rule, :last, accounts[i]))
    } else {
      accounts[i].owed() == 0
    }
  }
}

// Whether this is the greatest first break-even among the first `count` accounts, or 0 if none of
// those has been paid.
pub spec fn is_last_to_break_even(
  accounts: [Account],
  rule: Rule,
  count: Int,
  most: Ratio,
) -> Bool {
  count <= accounts.size
    and most.top >= 0
    and most.bottom > 0
    and (every i in 0..count {
      accounts[i].paid == 0 or break_even(accounts, rule, :first, accounts[i]).is_at_most(most)
    })
    and (most.top == 0 or any i in 0..count {
      accounts[i].paid > 0 and most.equals(break_even(accounts, rule, :first, accounts[i]))
    })
}

proof fn keeps_the_most(accounts: [Account], rule: Rule, at: Int, most: Ratio, next: Ratio) {
  require 0 <= at < accounts.size, is_last_to_break_even(accounts, rule, at, most), next.bottom > 0
  require accounts[at].claimed == 0 or next.equals(break_even(accounts, rule, :first, accounts[at]))
  claim if accounts[at].paid > 0 and not next.is_at_most(most) {
    is_last_to_break_even(accounts, rule, at + 1, next)
  } else {
    is_last_to_break_even(accounts, rule, at + 1, most)
  }
}

proof fn break_even_by_rule(accounts: [Account], rule: Rule, end: End, mine: Account) {
  claim break_even(accounts, rule, end, mine).top == match rule {
    :equal_awards => gained(accounts, 1, mine.paid, 1)
    :equal_losses => recovered(accounts, 1, mine.owed(), 1)
    :proportional => lack(accounts, mine.paid, mine.claimed)
    :contested_garment if is_in_first_half(mine, end) => gained(accounts, 2, 2 * mine.paid, 1)
    :contested_garment => recovered(accounts, 2, 2 * mine.owed(), 1)
  }

  if accounts.size > 0 {
    break_even_by_rule(accounts[..accounts.size - 1], rule, end, mine)
  }
}

// Whether my award has reached what I've been paid, for the first end, or passed it, for the last.
spec fn is_past(formula: Formula, end: End, mine: Account) -> Bool {
  ahead = formula.scaled_award(mine.claimed) - mine.paid * formula.scale()
  if end == :first { ahead >= 0 } else { ahead > 0 }
}

spec fn is_meaningful(end: End, mine: Account) -> Bool {
  if end == :first { mine.paid > 0 } else { mine.owed() > 0 }
}

proof fn awards_pass_together(formula: Formula, rule: Rule, end: End, mine: Account, claimed: Int) {
  peg = pegged(rule, end, mine, claimed)

  require formula.suits(rule), is_meaningful(end, mine), claimed >= 0

  claim if is_past(formula, end, mine) {
    peg.is_at_most(formula.value(claimed))
  } else {
    formula.value(claimed).is_at_most(peg)
  }

  top = formula.level.top.value()
  bottom = formula.level.bottom.value()
  if rule == :proportional {
    scaling_keeps_order(mine.paid * bottom, mine.claimed * top, claimed)
    scaling_keeps_order(mine.paid, mine.claimed, bottom)
  } else {
    scaling_keeps_order(mine.paid, mine.claimed, bottom)
    scaling_keeps_order(2 * mine.paid, mine.claimed, bottom)
    smaller_scales(claimed, mine.paid, bottom)
    smaller_scales(claimed, mine.owed(), bottom)
    smaller_scales(claimed, 2 * mine.paid, bottom)
    smaller_scales(claimed, 2 * mine.owed(), bottom)
  }
}

proof fn cost_shows_who_is_past(
  formula: Formula,
  rule: Rule,
  accounts: [Account],
  end: End,
  mine: Account,
) {
  even = break_even(accounts, rule, end, mine)
  cost = cost_of(formula, accounts)

  require accounts.has(mine), formula.suits(rule), is_meaningful(end, mine)

  claim if is_past(formula, end, mine) { even.is_at_most(cost) } else { cost.is_at_most(even) }
  claim if is_past(formula, :last, mine) { not cost.is_at_most(even) }

  if is_past(formula, end, mine) {
    prove every other in accounts {
      pegged_top_up(rule, end, mine, other) * cost.bottom
        <= other.scaled_top_up(formula) * even.bottom
    } by {
      awards_pass_together(formula, rule, end, mine, other.claimed)
      excess_keeps_order(
        pegged(rule, end, mine, other.claimed),
        formula.value(other.claimed),
        other.paid,
      )
    }

    prove pegged_top_up(rule, end, mine, mine) == 0
    sums_compare(
      accounts,
      other => pegged_top_up(rule, end, mine, other),
      even.bottom,
      other => other.scaled_top_up(formula),
      cost.bottom,
      mine,
    )
  } else {
    prove every other in accounts {
      other.scaled_top_up(formula) * even.bottom
        <= pegged_top_up(rule, end, mine, other) * cost.bottom
    } by {
      awards_pass_together(formula, rule, end, mine, other.claimed)
      excess_keeps_order(
        formula.value(other.claimed),
        pegged(rule, end, mine, other.claimed),
        other.paid,
      )
    }

    sums_compare(
      accounts,
      other => other.scaled_top_up(formula),
      cost.bottom,
      other => pegged_top_up(rule, end, mine, other),
      even.bottom,
      mine,
    )
  }
}

// `cost` is the formula's, however it's written.
pub proof fn cost_shows_the_wait(
  formula: Formula,
  rule: Rule,
  accounts: [Account],
  amounts: [Fraction?],
  at: Int,
  cost: Ratio,
) {
  require 0 <= at < accounts.size, formula.suits(rule), are_waits(accounts, rule, amounts)
  require cost.bottom > 0, cost.equals(cost_of(formula, accounts))
  claim if amounts[at] is some(wait) {
    cost.is_at_most(wait.value()) == (accounts[at].scaled_top_up(formula) == 0)
      and not whole(sum_owed(accounts)).is_at_most(wait.value())
  }

  if amounts[at] is some(wait) {
    cost_shows_who_is_past(formula, rule, accounts, :last, accounts[at])
    a_wait_ends_in_time(accounts, rule, accounts[at])
  }
}

// Paying all that's owed takes more than anyone's wait.
proof fn a_wait_ends_in_time(accounts: [Account], rule: Rule, mine: Account) {
  require accounts.has(mine), mine.owed() > 0
  claim not whole(sum_owed(accounts)).is_at_most(break_even(accounts, rule, :last, mine))

  scale = peg_scale(rule, mine)

  sums_compare(
    accounts,
    other => pegged_top_up(rule, :last, mine, other),
    scale,
    other => other.owed(),
    1,
    mine,
  )
}

spec fn covers_all(formula: Formula, accounts: [Account]) -> Bool {
  every account in accounts { is_past(formula, :first, account) }
}

// The top-ups only cost more than the awards less what's been paid if someone has been paid more.
proof fn cost_shows_any_excess(formula: Formula, claims: [Int], paid: [Int], accounts: [Account]) {
  unpaid = formula.scaled_total(claims) - paid.sum() * formula.scale()

  require are_opened(claims, paid, accounts)

  claim scaled_cost(formula, accounts) >= max(unpaid, 0)
  claim covers_all(formula, accounts) == (scaled_cost(formula, accounts) == unpaid)

  if accounts.size > 0 {
    last = accounts.size - 1
    cost_shows_any_excess(formula, claims[..last], paid[..last], accounts[..last])
  }
}

// `awarded` is the awards' total, over the same denominator as the cost.
proof fn cost_against_supply(cost: Ratio, awarded: Int, claimed: Int, paid: Int, supply: Ratio) {
  unpaid = awarded - paid * cost.bottom
  spare = supply.minus(whole(paid))

  require cost.bottom > 0, supply.bottom > 0
  require awarded * supply.bottom == min(supply.top, claimed * supply.bottom) * cost.bottom

  claim if cost.top == unpaid { cost.is_at_most(spare) }
  claim if cost.top > unpaid and not whole(claimed).is_at_most(supply) {
    not cost.is_at_most(spare)
  }
}

pub proof fn supply_shows_who_has_caught_up(
  formula: Formula,
  rule: Rule,
  claims: [Int],
  paid: [Int],
  accounts: [Account],
  supply: Ratio,
  awards: [Fraction],
  needed: Ratio,
) {
  require are_opened(claims, paid, accounts),
    is_last_to_break_even(accounts, rule, accounts.size, needed)
  require supply.bottom > 0,
    formula.suits(rule),
    formula.gives(claims, awards),
    formula.hands_out(claims, supply)
  require (formula.shape == :in_full) == whole(claims.sum()).is_at_most(supply)
  claim round_promises.cover(paid, awards) == needed.is_at_most(supply.minus(whole(paid.sum())))

  scale = formula.scale()
  cost = cost_of(formula, accounts)
  spare = supply.minus(whole(paid.sum()))
  prove every i in 0..paid.size {
    whole(paid[i]).is_at_most(awards[i].value()) == is_past(formula, :first, accounts[i])
  } by {
    scaled.same_order(
      awards[i].value(),
      formula.scaled_award(claims[i]),
      whole(paid[i]),
      paid[i] * scale,
      scale,
    )
  }

  cost_shows_any_excess(formula, claims, paid, accounts)
  cost_against_supply(cost, formula.scaled_total(claims), claims.sum(), paid.sum(), supply)
  if accounts.find_where(account => not is_past(formula, :first, account)) is some(at) {
    prove formula.scaled_award(claims[at]) >= 0
    prove formula.shape != :in_full and not cost.is_at_most(spare)
    cost_shows_who_is_past(formula, rule, accounts, :first, accounts[at])
    scaled.is_transitive(cost, break_even(accounts, rule, :first, accounts[at]), needed)
  } else {
    prove every i in 0..accounts.size {
      if accounts[i].paid > 0 and needed.equals(break_even(accounts, rule, :first, accounts[i])) {
        needed.is_at_most(cost)
      }
    } by {
      cost_shows_who_is_past(formula, rule, accounts, :first, accounts[i])
    }
  }
}
