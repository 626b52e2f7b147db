// Why a supply awards a claim what it needs exactly when it's at least the one that was found.
// pegs.stet has the main argument.

part of catching_up

spec fn peg_for(rule: Rule, mine: Account) -> Peg { Peg { purpose: :catch_up, rule, mine } }

// The supply at which my award first reaches what I need.
spec fn pegged_supply(accounts: [Account], rule: Rule, mine: Account) -> Ratio {
  peg_for(rule, mine).money(accounts)
}

// The same, in terms of what a ladder holds.
spec fn supply_from(claims: [Int], rule: Rule, mine: Account) -> Ratio {
  peg = peg_for(rule, mine)
  top = match rule {
    _ if peg.is_at_no_supply() => 0
    :equal_awards => held(claims, mine.paid, 1)
    :equal_losses => claims.sum() - held(claims, mine.owed(), 1)
    :proportional => claims.sum() * mine.paid
    :contested_garment if peg.is_in_first_half() =>
      held(claims, min(2 * mine.paid, mine.claimed), 1)
    :contested_garment => 2 * claims.sum() - held(claims, 2 * mine.owed(), 1)
  }

  ratio(top, peg.scale())
}

proof fn supply_by_rule(accounts: [Account], rungs: [Int], rule: Rule, mine: Account) {
  require is_permutation(rungs, claims_of(accounts))
  claim supply_from(rungs, rule, mine) == pegged_supply(accounts, rule, mine)

  pegs_add_up(accounts, rule, mine)
}

proof fn pegs_add_up(accounts: [Account], rule: Rule, mine: Account) {
  claim supply_from(claims_of(accounts), rule, mine) == pegged_supply(accounts, rule, mine)

  if accounts.size > 0 { pegs_add_up(accounts[..accounts.size - 1], rule, mine) }
}

spec fn is_least_enough(accounts: [Account], rule: Rule, count: Int, most: Ratio) -> Bool {
  whole(sum_paid(accounts)).is_at_most(most) and every supply: Ratio {
    if supply.bottom > 0 {
      most.is_at_most(supply) == is_enough(accounts, rule, count, supply)
    }
  }
}

proof fn keeps_the_most(accounts: [Account], rule: Rule, at: Int, most: Ratio, next: Ratio) {
  greater = if next.is_at_most(most) { most } else { next }

  require 0 <= at < accounts.size, is_least_enough(accounts, rule, at, most), most.bottom > 0
  require next.bottom > 0, next.equals(pegged_supply(accounts, rule, accounts[at]))

  claim is_least_enough(accounts, rule, at + 1, greater)

  prove every supply: Ratio {
    if supply.bottom > 0 {
      greater.is_at_most(supply) == is_enough(accounts, rule, at + 1, supply)
    }
  } by {
    same_comparison(next, pegged_supply(accounts, rule, accounts[at]), supply, supply)
  }
}

proof fn difference_is_least_enough(accounts: [Account], rule: Rule, most: Ratio, amount: Ratio) {
  paid = sum_paid(accounts)

  require is_least_enough(accounts, rule, accounts.size, most), most.bottom > 0
  require amount.bottom > 0, amount.equals(most.minus(whole(paid)))

  claim amount.top >= 0
  claim every supply: Ratio {
    if supply.bottom > 0 {
      amount.is_at_most(supply.minus(whole(paid)))
        == is_enough(accounts, rule, accounts.size, supply)
    }
  }
}

spec fn is_met(formula: Formula, rule: Rule, mine: Account) -> Bool {
  needed_award(rule, mine.claimed, mine.paid).is_at_most(formula.value(mine.claimed))
}

proof fn my_peg_is_what_i_need(formula: Formula, rule: Rule, mine: Account) {
  peg = peg_for(rule, mine)

  claim is_met(formula, rule, mine) == peg.is_passed_by(formula)
  claim if formula.shape == :in_full { is_met(formula, rule, mine) }

  (needed, award) = (needed_award(rule, mine.claimed, mine.paid), formula.value(mine.claimed))
  same_comparison(needed, peg.award(mine.claimed), award, award)
}

spec fn total_of(formula: Formula, accounts: [Account]) -> Ratio {
  ratio(accounts.sum(account => formula.scaled_award(account.claimed)), formula.scale())
}

proof fn total_shows_who_is_met(formula: Formula, rule: Rule, accounts: [Account], mine: Account) {
  require accounts.has(mine), formula.suits(rule)
  claim is_met(formula, rule, mine)
    == pegged_supply(accounts, rule, mine).is_at_most(total_of(formula, accounts))

  peg = peg_for(rule, mine)
  my_peg_is_what_i_need(formula, rule, mine)
  pegs.money_shows_who_has_passed(formula, peg, accounts)
  prove peg.money_for(formula, accounts) == total_of(formula, accounts)
}

proof fn awards_add_up(formula: Formula, claims: [Int], paid: [Int], accounts: [Account]) {
  require are_opened(claims, paid, accounts)
  claim total_of(formula, accounts).top == formula.scaled_total(claims)

  if claims.size > 0 {
    last = claims.size - 1
    awards_add_up(formula, claims[..last], paid[..last], accounts[..last])
  }
}

proof fn total_is_the_supply(total: Ratio, supply: Ratio, claimed: Int) {
  require supply.bottom > 0, total.bottom > 0
  require total.top * supply.bottom == min(supply.top, claimed * supply.bottom) * total.bottom
  claim total.is_at_most(supply)
  claim whole(claimed).is_at_most(supply) or supply.is_at_most(total)
}

pub proof fn supply_shows_who_has_caught_up(
  formula: Formula,
  rule: Rule,
  claims: [Int],
  paid: [Int],
  accounts: [Account],
  supply: Ratio,
  awards: [Fraction],
) {
  require are_opened(claims, paid, accounts), supply.bottom > 0
  require formula.suits(rule), formula.gives(claims, awards), formula.hands_out(claims, supply)
  require (formula.shape == :in_full) == whole(claims.sum()).is_at_most(supply)
  claim is_enough(accounts, rule, accounts.size, supply)
    == (whole(paid.sum()).is_at_most(supply) and round_promises.cover(rule, claims, paid, awards))

  total = total_of(formula, accounts)
  total_is_the_supply(total, supply, claims.sum())
  prove every i in 0..claims.size {
    needed_award(rule, claims[i], paid[i]).is_at_most(awards[i].value())
      == pegged_supply(accounts, rule, accounts[i]).is_at_most(supply)
  } by {
    need = needed_award(rule, claims[i], paid[i])
    same_comparison(need, need, awards[i].value(), formula.value(claims[i]))
    my_peg_is_what_i_need(formula, rule, accounts[i])
    total_shows_who_is_met(formula, rule, accounts, accounts[i])
  }
}

// If I was rounded up by less than a unit, then meeting my need raises nobody's award by more.
proof fn a_peg_is_within_a_unit(formula: Formula, mine: Account, claimed: Int) {
  rule = Rule.contested_garment
  scale = formula.scale()

  require formula.suits(rule), claimed >= 0
  require (mine.paid - 1) * scale < formula.scaled_award(mine.claimed)

  claim peg_for(rule, mine).award(claimed).top * scale
    <= (formula.scaled_award(claimed) + scale) * 2

  bottom = formula.level.bottom.value()
  scaling_keeps_order(2 * mine.paid, mine.claimed + 2, bottom)
  scaled.smaller_scales(claimed, 2 * mine.paid, bottom)
}

proof fn pegs_are_within_a_unit_each(formula: Formula, accounts: [Account], mine: Account) {
  rule = Rule.contested_garment
  total = total_of(formula, accounts)

  require formula.suits(rule),
    (mine.paid - 1) * formula.scale() < formula.scaled_award(mine.claimed)

  claim pegged_supply(accounts, rule, mine)
    .is_at_most(ratio(total.top + accounts.size * total.bottom, total.bottom))

  if accounts.size > 0 {
    last = accounts.size - 1
    pegs_are_within_a_unit_each(formula, accounts[..last], mine)
    a_peg_is_within_a_unit(formula, mine, accounts[last].claimed)
  }
}

// `paid` are the formula's awards, rounded so that they keep their total.
pub proof fn a_unit_each_is_enough(
  formula: Formula,
  claims: [Int],
  paid: [Int],
  accounts: [Account],
  awards: [Fraction],
) {
  rule = Rule.contested_garment
  supply = whole(paid.sum() + claims.size)

  require are_opened(claims, paid, accounts), formula.suits(rule), formula.gives(claims, awards)
  require formula.scaled_total(claims) == paid.sum() * formula.scale()
  require every i in 0..claims.size { promises.is_rounding(paid[i], awards[i].value()) }

  claim is_enough(accounts, rule, accounts.size, supply)

  scale = formula.scale()
  awards_add_up(formula, claims, paid, accounts)
  prove every i in 0..claims.size {
    pegged_supply(accounts, rule, accounts[i]).is_at_most(supply)
  } by {
    scaled.same_order(
      awards[i].value(),
      formula.scaled_award(claims[i]),
      whole(paid[i] - 1),
      (paid[i] - 1) * scale,
      scale,
    )
    pegs_are_within_a_unit_each(formula, accounts, accounts[i])
    scaled.is_transitive(
      pegged_supply(accounts, rule, accounts[i]),
      ratio(supply.top * scale, scale),
      supply,
    )
  }
}
