// Why a wait is the new money at which an award passes what's been paid. Pegging one claim's
// award to what it has been paid fixes every other award, and a formula is past that point for all
// of them or for none.

part of waiting

pub spec fn peg_scale(rule: Rule, mine: Account) -> Int {
  match rule {
    :equal_awards | :equal_losses => 1
    :proportional => mine.claimed
    :contested_garment => 2
  }
}

// What a claim is awarded when my award is just what I've been paid.
spec fn pegged(rule: Rule, mine: Account, claimed: Int) -> Ratio {
  top = match rule {
    :equal_awards => min(claimed, mine.paid)
    :equal_losses => claimed - min(claimed, mine.owed())
    :proportional => claimed * mine.paid
    :contested_garment if mine.paid < mine.owed() => min(claimed, 2 * mine.paid)
    :contested_garment => 2 * claimed - min(claimed, 2 * mine.owed())
  }

  ratio(top, peg_scale(rule, mine))
}

spec fn pegged_top_up(rule: Rule, mine: Account, other: Account) -> Int {
  excess(pegged(rule, mine, other.claimed), other.paid).top
}

spec fn wait_of(accounts: [Account], rule: Rule, mine: Account) -> Ratio {
  ratio(accounts.sum(other => pegged_top_up(rule, mine, other)), peg_scale(rule, mine))
}

proof fn wait_by_rule(accounts: [Account], rule: Rule, mine: Account) {
  claim wait_of(accounts, rule, mine).top == match rule {
    :equal_awards => gained(accounts, 1, mine.paid, 1)
    :equal_losses => recovered(accounts, 1, mine.owed(), 1)
    :proportional => lack(marks_of(accounts), mine.paid, mine.claimed)
    :contested_garment if mine.paid < mine.owed() => gained(accounts, 2, 2 * mine.paid, 1)
    :contested_garment => recovered(accounts, 2, 2 * mine.owed(), 1)
  }

  if accounts.size > 0 { wait_by_rule(accounts[..accounts.size - 1], rule, mine) }
}

// Whether my award has passed what I've been paid.
spec fn is_past(formula: Formula, mine: Account) -> Bool {
  formula.scaled_award(mine.claimed) > mine.paid * formula.scale()
}

proof fn awards_pass_together(formula: Formula, rule: Rule, mine: Account, claimed: Int) {
  peg = pegged(rule, mine, claimed)

  require formula.suits(rule), mine.owed() > 0, claimed >= 0

  claim if is_past(formula, mine) {
    peg.is_at_most(formula.value(claimed))
  } else {
    formula.value(claimed).is_at_most(peg)
  }

  top = formula.level.top.value()
  bottom = formula.level.bottom.value()
  if rule == :proportional {
    scaling_keeps_order(mine.paid * bottom, mine.claimed * top, claimed)
  } else {
    scaling_keeps_order(mine.paid, mine.claimed, bottom)
    scaled.smaller_scales(claimed, mine.owed(), bottom)
    scaled.smaller_scales(claimed, 2 * mine.paid, bottom)
    scaled.smaller_scales(claimed, 2 * mine.owed(), bottom)
  }
}

proof fn cost_shows_who_is_past(formula: Formula, rule: Rule, accounts: [Account], mine: Account) {
  wait = wait_of(accounts, rule, mine)
  cost = cost_of(formula, accounts)

  require accounts.has(mine), formula.suits(rule), mine.owed() > 0

  claim is_past(formula, mine) == not cost.is_at_most(wait)

  if is_past(formula, mine) {
    prove every other in accounts {
      pegged_top_up(rule, mine, other) * cost.bottom <= other.scaled_top_up(formula) * wait.bottom
    } by {
      awards_pass_together(formula, rule, mine, other.claimed)
      excess_keeps_order(
        pegged(rule, mine, other.claimed),
        formula.value(other.claimed),
        other.paid,
      )
    }

    prove pegged_top_up(rule, mine, mine) == 0
    sums_compare(
      accounts,
      other => pegged_top_up(rule, mine, other),
      wait.bottom,
      other => other.scaled_top_up(formula),
      cost.bottom,
      mine,
    )
  } else {
    prove every other in accounts {
      other.scaled_top_up(formula) * wait.bottom <= pegged_top_up(rule, mine, other) * cost.bottom
    } by {
      awards_pass_together(formula, rule, mine, other.claimed)
      excess_keeps_order(
        formula.value(other.claimed),
        pegged(rule, mine, other.claimed),
        other.paid,
      )
    }

    sums_compare(
      accounts,
      other => other.scaled_top_up(formula),
      cost.bottom,
      other => pegged_top_up(rule, mine, other),
      wait.bottom,
      mine,
    )
  }
}

// `cost` is the formula's, however it's written.
pub proof fn cost_shows_the_wait(
  formula: Formula,
  rule: Rule,
  accounts: [Account],
  amounts: [Fraction?],
  at: Int,
  cost: Ratio,
) {
  require 0 <= at < accounts.size, formula.suits(rule), are_waits(accounts, rule, amounts)
  require cost.bottom > 0, cost.equals(cost_of(formula, accounts))
  claim if amounts[at] is some(wait) {
    cost.is_at_most(wait.value()) == (accounts[at].scaled_top_up(formula) == 0)
      and not whole(sum_owed(accounts)).is_at_most(wait.value())
  }

  if amounts[at] is some(wait) {
    cost_shows_who_is_past(formula, rule, accounts, accounts[at])
    a_wait_ends_in_time(accounts, rule, accounts[at])
  }
}

// Paying all that's owed takes more than anyone's wait.
proof fn a_wait_ends_in_time(accounts: [Account], rule: Rule, mine: Account) {
  require accounts.has(mine), mine.owed() > 0
  claim not whole(sum_owed(accounts)).is_at_most(wait_of(accounts, rule, mine))

  scale = peg_scale(rule, mine)

  sums_compare(
    accounts,
    other => pegged_top_up(rule, mine, other),
    scale,
    other => other.owed(),
    1,
    mine,
  )
}
