// Why a round with nothing paid is a division. Its top-ups are the awards, and the promises leave
// just one way to round those.

import ../fraction { Fraction, Ratio }
import ../promises { Payment, is_rounding, take_turns, total, whole }
import ../round_promises { cost, go_by, is_nothing, payable, top_up }
import ./scaled

pub proof fn nothing_adds_up(claims: [Int], paid: [Int]) {
  require round_promises.are_valid(claims, paid), is_nothing(paid)
  claim paid.sum() == 0

  if claims.size > 0 {
    nothing_adds_up(claims[..claims.size - 1], paid[..claims.size - 1])
  }
}

pub proof fn payments_are_the_awards(
  claims: [Int],
  paid: [Int],
  supply: Int,
  awards: [Fraction],
  payments: [Fraction],
) {
  require round_promises.are_valid(claims, paid), is_nothing(paid), go_by(paid, awards, payments)
  require promises.add_up(claims, whole(supply), awards), promises.stay_within(claims, awards)
  require total(payments).equals(whole(payable(claims, paid, supply)))
  claim every i in 0..claims.size { payments[i].value().equals(awards[i].value()) }

  amount = whole(min(supply, claims.sum()))
  nothing_adds_up(claims, paid)
  cost_is_the_total(paid, awards)
  scaled.equals_is_transitive(cost(paid, awards), amount, total(payments))
}

proof fn cost_is_the_total(paid: [Int], awards: [Fraction]) {
  require paid.size == awards.size,
    is_nothing(paid),
    every award in awards { award.value().top >= 0 }
  claim cost(paid, awards).equals(total(awards))

  if paid.size > 0 {
    last = paid.size - 1
    cost_is_the_total(paid[..last], awards[..last])
    sums_are_equal(
      cost(paid[..last], awards[..last]),
      total(awards[..last]),
      top_up(paid[last], awards[last]),
      awards[last].value(),
    )
  }
}

proof fn sums_are_equal(a: Ratio, same_as_a: Ratio, b: Ratio, same_as_b: Ratio) {
  require a.equals(same_as_a), b.equals(same_as_b)
  claim a.plus(b).equals(same_as_a.plus(same_as_b))
}

// If two roundings with the same sum differed, each would put a different claimant ahead of the
// other.
pub proof fn there_is_one_rounding(
  claims: [Int],
  exact: [Fraction],
  favors_smaller: Bool,
  a: [Int],
  b: [Int],
) {
  require take_turns(claims, exact, a, favors_smaller), take_turns(claims, exact, b, favors_smaller)
  require every i in 0..claims.size {
    is_rounding(a[i], exact[i].value()) and is_rounding(b[i], exact[i].value())
  }

  require a.sum() == b.sum()
  claim a == b

  prove every i in 0..claims.size {
    every j in 0..claims.size { a[i] <= b[i] or b[j] <= a[j] }
  } by {
    turns_agree(
      Payment { claimant: i, claimed: claims[i], exact: exact[i].value(), paid: a[i] },
      Payment { claimant: j, claimed: claims[j], exact: exact[j].value(), paid: a[j] },
      Payment { claimant: i, claimed: claims[i], exact: exact[i].value(), paid: b[i] },
      Payment { claimant: j, claimed: claims[j], exact: exact[j].value(), paid: b[j] },
      favors_smaller,
    )
  }
}

proof fn turns_agree(
  mine: Payment,
  theirs: Payment,
  my_other: Payment,
  their_other: Payment,
  favors_smaller: Bool,
) {
  require my_other == Payment { ..mine, paid: my_other.paid }, mine.exact.bottom > 0
  require their_other == Payment { ..theirs, paid: their_other.paid }, theirs.exact.bottom > 0
  require is_rounding(mine.paid, mine.exact), is_rounding(my_other.paid, mine.exact)
  require is_rounding(theirs.paid, theirs.exact), is_rounding(their_other.paid, theirs.exact)
  require mine.waits_its_turn(theirs, favors_smaller),
    their_other.waits_its_turn(my_other, favors_smaller)
  claim mine.paid <= my_other.paid or their_other.paid <= theirs.paid
}
