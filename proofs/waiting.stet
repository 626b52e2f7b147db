// Why a wait is the new money at which an award passes what's been paid. pegs.stet has the main
// argument.

part of waiting

spec fn peg_for(rule: Rule, mine: Account) -> Peg { Peg { purpose: :wait, rule, mine } }

spec fn wait_of(accounts: [Account], rule: Rule, mine: Account) -> Ratio {
  peg_for(rule, mine).money(accounts)
}

proof fn wait_by_rule(accounts: [Account], rule: Rule, mine: Account) {
  claim wait_of(accounts, rule, mine).top == match rule {
    :equal_awards => gained(accounts, 1, mine.paid, 1)
    :equal_losses => recovered(accounts, 1, mine.owed(), 1)
    :proportional => lack(marks_of(accounts), mine.paid, mine.claimed)
    :contested_garment if mine.paid < mine.owed() => gained(accounts, 2, 2 * mine.paid, 1)
    :contested_garment => recovered(accounts, 2, 2 * mine.owed(), 1)
  }

  if accounts.size > 0 { wait_by_rule(accounts[..accounts.size - 1], rule, mine) }
}

proof fn cost_shows_who_still_waits(
  formula: Formula,
  rule: Rule,
  accounts: [Account],
  mine: Account,
) {
  require accounts.has(mine), formula.suits(rule), mine.owed() > 0
  claim (mine.scaled_top_up(formula) == 0)
    == cost_of(formula, accounts).is_at_most(wait_of(accounts, rule, mine))

  peg = peg_for(rule, mine)
  pegs.a_wait_pegs_what_was_paid(peg)
  pegs.money_shows_who_has_passed(formula, peg, accounts)
  prove peg.money_for(formula, accounts) == cost_of(formula, accounts)
  scaling_keeps_order(formula.scaled_award(mine.claimed), mine.paid * formula.scale(), peg.scale())
  prove peg.is_passed_by(formula) == (mine.scaled_top_up(formula) > 0)
}

// `cost` is the formula's, however it's written.
pub proof fn cost_shows_the_wait(
  formula: Formula,
  rule: Rule,
  accounts: [Account],
  amounts: [Fraction?],
  at: Int,
  cost: Ratio,
) {
  require 0 <= at < accounts.size, formula.suits(rule), are_waits(accounts, rule, amounts)
  require cost.bottom > 0, cost.equals(cost_of(formula, accounts))
  claim if amounts[at] is some(wait) {
    cost.is_at_most(wait.value()) == (accounts[at].scaled_top_up(formula) == 0)
      and not whole(sum_owed(accounts)).is_at_most(wait.value())
  }

  if amounts[at] is some(wait) {
    cost_shows_who_still_waits(formula, rule, accounts, accounts[at])
    a_wait_ends_in_time(accounts, rule, accounts[at])
  }
}

// Paying all that's owed takes more than anyone's wait.
proof fn a_wait_ends_in_time(accounts: [Account], rule: Rule, mine: Account) {
  require accounts.has(mine), mine.owed() > 0
  claim not whole(sum_owed(accounts)).is_at_most(wait_of(accounts, rule, mine))

  peg = peg_for(rule, mine)
  sums_compare(
    accounts,
    other => peg.counted(other, peg.award(other.claimed)),
    peg.scale(),
    other => other.owed(),
    1,
    mine,
  )
}
