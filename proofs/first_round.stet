// Why a round with nothing paid is a division. Its top-ups are the awards, and the promises leave
// just one way to round those. The same goes for a limit that makes no claim above 0 small.

import ../account { Account, claims_of }
import ../fraction { Fraction, Ratio }
import ../promises { Payment, is_rounding, take_turns, total, whole }
import ../round_promises { are_rounded, cost, go_by, is_nothing, payable, top_up }
import ../rounding { is_same }
import ../rules { Formula, Rule }
import ./scaled
import ./top_ups { cost_decides, cost_of }

pub proof fn nothing_adds_up(claims: [Int], paid: [Int]) {
  require round_promises.are_valid(claims, paid), is_nothing(paid)
  claim paid.sum() == 0

  if claims.size > 0 {
    nothing_adds_up(claims[..claims.size - 1], paid[..claims.size - 1])
  }
}

pub proof fn payments_are_the_awards(
  claims: [Int],
  paid: [Int],
  supply: Int,
  awards: [Fraction],
  payments: [Fraction],
) {
  require round_promises.are_valid(claims, paid), is_nothing(paid), go_by(paid, awards, payments)
  require promises.add_up(claims, whole(supply), awards), promises.stay_within(claims, awards)
  require total(payments).equals(whole(payable(claims, paid, supply)))
  claim every i in 0..claims.size { payments[i].value().equals(awards[i].value()) }

  amount = whole(min(supply, claims.sum()))
  nothing_adds_up(claims, paid)
  cost_is_the_total(paid, awards)
  scaled.equals_is_transitive(cost(paid, awards), amount, total(payments))
}

proof fn cost_is_the_total(paid: [Int], awards: [Fraction]) {
  require paid.size == awards.size,
    is_nothing(paid),
    every award in awards { award.value().top >= 0 }
  claim cost(paid, awards).equals(total(awards))

  if paid.size > 0 {
    last = paid.size - 1
    cost_is_the_total(paid[..last], awards[..last])
    sums_are_equal(
      cost(paid[..last], awards[..last]),
      total(awards[..last]),
      top_up(paid[last], awards[last]),
      awards[last].value(),
    )
  }
}

proof fn sums_are_equal(a: Ratio, same_as_a: Ratio, b: Ratio, same_as_b: Ratio) {
  require a.equals(same_as_a), b.equals(same_as_b)
  claim a.plus(b).equals(same_as_a.plus(same_as_b))
}

pub proof fn there_is_one_rounding(
  claims: [Int],
  exact: [Fraction],
  favors_smaller: Bool,
  a: [Int],
  b: [Int],
) {
  require take_turns(claims, exact, a, favors_smaller), take_turns(claims, exact, b, favors_smaller)
  require every i in 0..claims.size {
    is_rounding(a[i], exact[i].value()) and is_rounding(b[i], exact[i].value())
  }

  require a.sum() == b.sum()
  claim a == b

  roundings_agree(claims, exact.map(award => award.value()), favors_smaller, a, b)
}

// Whether the units are the formula's top-ups, rounded with ties going as `favors_smaller` says.
pub spec fn is_rounded_to(
  formula: Formula,
  accounts: [Account],
  favors_smaller: Bool,
  units: [Int],
) -> Bool {
  rounding.are_rounded(formula, accounts, [], units)
    and (formula.shape == :in_full or formula.caps_losses() == favors_smaller)
}

// Two formulas that cost the same give the same top-ups, so they're rounded alike too. This needs
// no call that returns the exact amounts.
pub proof fn the_same_cost_is_rounded_alike(
  rule: Rule,
  accounts: [Account],
  favors_smaller: Bool,
  one: Formula,
  a: [Int],
  other: Formula,
  b: [Int],
) {
  require one.suits(rule), is_rounded_to(one, accounts, favors_smaller, a)
  require other.suits(rule), is_rounded_to(other, accounts, favors_smaller, b)
  require cost_of(one, accounts).equals(cost_of(other, accounts)), a.sum() == b.sum()
  claim a == b

  claims = claims_of(accounts)
  exact = accounts.map(account => account.top_up(one))
  same = accounts.map(account => account.top_up(other))
  rounding.top_ups_are_rounded(one, claims, accounts, a, favors_smaller)

  // `b` rounds the other formula's top-ups, which are the same amounts over another denominator.
  rounding.top_ups_are_rounded(other, claims, accounts, b, favors_smaller)
  prove every i in 0..claims.size { is_same(exact[i], same[i], other.scale()) } by {
    cost_decides(rule, accounts, one, other, i)
    cost_decides(rule, accounts, other, one, i)
  }

  rounding.rounding_carries_over(claims, exact, same, other.scale(), b, favors_smaller)
  roundings_agree(claims, exact, favors_smaller, a, b)
}

// If two roundings with the same sum differed, each would put a different claimant ahead of the
// other.
proof fn roundings_agree(claims: [Int], exact: [Ratio], favors_smaller: Bool, a: [Int], b: [Int]) {
  require are_rounded(claims, exact, a, favors_smaller),
    are_rounded(claims, exact, b, favors_smaller)
  require a.sum() == b.sum(), every amount in exact { amount.bottom > 0 }
  claim a == b

  prove every i in 0..claims.size {
    every j in 0..claims.size { a[i] <= b[i] or b[j] <= a[j] }
  } by {
    turns_agree(
      Payment { claimant: i, claimed: claims[i], exact: exact[i], paid: a[i] },
      Payment { claimant: j, claimed: claims[j], exact: exact[j], paid: a[j] },
      Payment { claimant: i, claimed: claims[i], exact: exact[i], paid: b[i] },
      Payment { claimant: j, claimed: claims[j], exact: exact[j], paid: b[j] },
      favors_smaller,
    )
  }
}

proof fn turns_agree(
  mine: Payment,
  theirs: Payment,
  my_other: Payment,
  their_other: Payment,
  favors_smaller: Bool,
) {
  require my_other == Payment { ..mine, paid: my_other.paid }, mine.exact.bottom > 0
  require their_other == Payment { ..theirs, paid: their_other.paid }, theirs.exact.bottom > 0
  require is_rounding(mine.paid, mine.exact), is_rounding(my_other.paid, mine.exact)
  require is_rounding(theirs.paid, theirs.exact), is_rounding(their_other.paid, theirs.exact)
  require mine.waits_its_turn(theirs, favors_smaller),
    their_other.waits_its_turn(my_other, favors_smaller)
  claim mine.paid <= my_other.paid or their_other.paid <= theirs.paid
}
