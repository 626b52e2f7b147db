// The argument behind both waits and catching up. Pegging one claim's award fixes every other
// award, and a formula is past that point for all of them or for none. So the money that a formula
// takes shows whether that one award has passed its peg.
//
// Both peg my award at what I've been paid. They differ where an award stands still over a range of
// supplies, since a wait lasts to the end of that range and catching up is done at its start:
//
//   I've been paid            My wait ends when                 I'm caught up with when
//   nothing                   my award starts to grow           the supply is 0
//   half of my claim          my award grows past half          my award reaches half
//   an odd half, rounded up   my award grows past that          my award reaches half
//   all of my claim           (there's no wait)                 my award reaches my claim
//
// The two middle rows are about the contested garment. A wait also counts only new money, where
// catching up counts the whole supply.

import ../account { Account }
import ../fraction { Ratio, ratio }
import ../rules { Formula, Rule }
import ./scaled { smaller_scales }
import ./top_ups { excess, excess_keeps_order, sums_compare }

pub spec type Purpose = wait | catch_up

pub spec data Peg { purpose: Purpose, rule: Rule, mine: Account }

pub spec fn Peg.applies(self) -> Bool { @purpose == :catch_up or @mine.owed() > 0 }

pub spec fn Peg.is_at_no_supply(self) -> Bool { @purpose == :catch_up and @mine.paid == 0 }

// Whether the contested garment is still equalizing awards at the peg.
pub spec fn Peg.is_in_first_half(self) -> Bool {
  match @purpose {
    :wait => @mine.paid < @mine.owed()
    :catch_up => @mine.paid - 1 <= @mine.owed()
  }
}

// Whether an amount has passed what it is at the peg. For catching up, it's enough to reach that.
pub spec fn Peg.is_passed(self, pegged: Ratio, amount: Ratio) -> Bool {
  match @purpose {
    :wait => not amount.is_at_most(pegged)
    :catch_up => pegged.is_at_most(amount)
  }
}

// How much of the money goes to this account's award, times that award's denominator.
pub spec fn Peg.counted(self, account: Account, award: Ratio) -> Int {
  match @purpose {
    :wait => excess(award, account.paid).top
    :catch_up => award.top
  }
}

pub spec fn Peg.scale(self) -> Int {
  claim result > 0

  match @rule {
    :equal_awards | :equal_losses => 1
    :proportional => max(@mine.claimed, 1)
    :contested_garment => 2
  }
}

// What a claim is awarded at the peg.
pub spec fn Peg.award(self, claimed: Int) -> Ratio {
  mine = @mine
  top = match @rule {
    _ if @is_at_no_supply() => 0
    :equal_awards => min(claimed, mine.paid)
    :equal_losses => claimed - min(claimed, mine.owed())
    :proportional => claimed * mine.paid
    :contested_garment if @is_in_first_half() => min(claimed, min(2 * mine.paid, mine.claimed))
    :contested_garment => 2 * claimed - min(claimed, 2 * mine.owed())
  }

  ratio(top, @scale())
}

// The money that it takes to reach the peg.
pub spec fn Peg.money(self, accounts: [Account]) -> Ratio {
  ratio(accounts.sum(other => @counted(other, @award(other.claimed))), @scale())
}

// The money that it takes to reach the formula's awards, counted in the same way.
pub spec fn Peg.money_for(self, formula: Formula, accounts: [Account]) -> Ratio {
  ratio(accounts.sum(other => @counted(other, formula.value(other.claimed))), formula.scale())
}

pub spec fn Peg.is_passed_by(self, formula: Formula) -> Bool {
  @is_passed(@award(@mine.claimed), formula.value(@mine.claimed))
}

pub proof fn money_shows_who_has_passed(formula: Formula, peg: Peg, accounts: [Account]) {
  require accounts.has(peg.mine), peg.applies(), formula.suits(peg.rule)
  claim peg.is_passed_by(formula)
    == peg.is_passed(peg.money(accounts), peg.money_for(formula, accounts))

  // Everyone's money is on the same side of the peg, and my own decides whether the sums can tie.
  my_own_money_shows_it(formula, peg)
  if peg.is_passed_by(formula) {
    prove every other in accounts {
      peg.counted(other, peg.award(other.claimed)) * formula.scale()
        <= peg.counted(other, formula.value(other.claimed)) * peg.scale()
    } by {
      awards_pass_together(formula, peg, other.claimed)
      excess_keeps_order(peg.award(other.claimed), formula.value(other.claimed), other.paid)
    }

    sums_compare(
      accounts,
      other => peg.counted(other, peg.award(other.claimed)),
      peg.scale(),
      other => peg.counted(other, formula.value(other.claimed)),
      formula.scale(),
      peg.mine,
    )
  } else {
    prove every other in accounts {
      peg.counted(other, formula.value(other.claimed)) * peg.scale()
        <= peg.counted(other, peg.award(other.claimed)) * formula.scale()
    } by {
      awards_pass_together(formula, peg, other.claimed)
      excess_keeps_order(formula.value(other.claimed), peg.award(other.claimed), other.paid)
    }

    sums_compare(
      accounts,
      other => peg.counted(other, formula.value(other.claimed)),
      formula.scale(),
      other => peg.counted(other, peg.award(other.claimed)),
      peg.scale(),
      peg.mine,
    )
  }
}

proof fn my_own_money_shows_it(formula: Formula, peg: Peg) {
  pegged = ratio(peg.counted(peg.mine, peg.award(peg.mine.claimed)), peg.scale())
  amount = ratio(peg.counted(peg.mine, formula.value(peg.mine.claimed)), formula.scale())

  require peg.applies()

  claim peg.is_passed_by(formula) == peg.is_passed(pegged, amount)

  if peg.purpose == :wait { a_wait_pegs_what_was_paid(peg) }
}

pub proof fn a_wait_pegs_what_was_paid(peg: Peg) {
  require peg.purpose == :wait, peg.applies()
  claim peg.award(peg.mine.claimed).top == peg.mine.paid * peg.scale()
}

proof fn awards_pass_together(formula: Formula, peg: Peg, claimed: Int) {
  require formula.suits(peg.rule), peg.applies(), claimed >= 0
  claim if peg.is_passed_by(formula) {
    peg.award(claimed).is_at_most(formula.value(claimed))
  } else {
    formula.value(claimed).is_at_most(peg.award(claimed))
  }

  mine = peg.mine
  (top, bottom) = (formula.level.top.value(), formula.level.bottom.value())
  scaling_keeps_order(mine.paid, mine.claimed, bottom)
  if peg.rule == :proportional {
    scaling_keeps_order(mine.paid * bottom, mine.claimed * top, mine.claimed)
    scaling_keeps_order(mine.paid * bottom, mine.claimed * top, claimed)
  } else {
    scaling_keeps_order(2 * mine.paid, mine.claimed, bottom)
    scaling_keeps_order(2 * mine.paid, mine.claimed + 1, bottom)
    smaller_scales(claimed, mine.paid, bottom)
    smaller_scales(claimed, mine.owed(), bottom)
    smaller_scales(claimed, 2 * mine.paid, bottom)
    smaller_scales(claimed, 2 * mine.owed(), bottom)
  }
}
