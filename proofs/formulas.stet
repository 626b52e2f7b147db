// Why the awards that a formula gives keep the promises. Each lemma argues about whole numbers, the
// awards times their common denominator, and then carries that over to the fractions.

import ../fraction { Fraction, Ratio, ratio }
import ../promises { Share, share, total, whole }
import ../rules { Formula, Rule }
import ./scaled { equals_is_transitive, same_order, same_shares, same_sum }

pub proof fn awards_add_up(formula: Formula, claims: [Int], supply: Ratio, awards: [Fraction]) {
  require formula.gives(claims, awards), formula.hands_out(claims, supply), supply.bottom > 0
  claim promises.add_up(claims, supply, awards)

  total_is_scaled_total(formula, claims, awards)
  sum = ratio(formula.scaled_total(claims), formula.scale())
  equals_is_transitive(total(awards), sum, promises.lesser(supply, whole(claims.sum())))
}

pub proof fn awards_are_fair(formula: Formula, claims: [Int], awards: [Fraction]) {
  require formula.gives(claims, awards), every claimed in claims { claimed >= 0 }
  claim promises.stay_within(claims, awards) and promises.keep_order(claims, awards)

  prove every i in 0..claims.size { share(claims, awards, i).is_within() } by {
    share_is_within(formula, share(claims, awards, i))
  }

  prove every i in 0..claims.size {
    every j in 0..claims.size {
      share(claims, awards, i).is_in_order_with(share(claims, awards, j))
    }
  } by {
    shares_are_in_order(formula, share(claims, awards, i), share(claims, awards, j))
  }
}

pub proof fn awards_follow(formula: Formula, rule: Rule, claims: [Int], awards: [Fraction]) {
  require formula.gives(claims, awards),
    formula.suits(rule),
    every claimed in claims { claimed >= 0 }
  claim promises.follow(rule, claims, awards)

  prove every i in 0..claims.size {
    every j in 0..claims.size {
      share(claims, awards, i).follows(rule, share(claims, awards, j))
    }
  } by {
    shares_follow(formula, rule, share(claims, awards, i), share(claims, awards, j))
  }
}

// One award is within its claim, and it's nothing if there's no supply.
pub proof fn award_is_covered(
  formula: Formula,
  claims: [Int],
  at: Int,
  supply: Ratio,
  award: Ratio,
) {
  require 0 <= at < claims.size, every claimed in claims { claimed >= 0 }
  require formula.hands_out(claims, supply), supply.bottom > 0
  require award.bottom > 0, award.equals(formula.value(claims[at]))
  claim Share { claimed: claims[at], award }.is_within()
  claim if supply.top == 0 { award.top == 0 }

  share_is_within(formula, Share { claimed: claims[at], award })
  prove every claimed in claims { formula.scaled_award(claimed) >= 0 }
  prove formula.scaled_award(claims[at]) <= formula.scaled_total(claims)
}

pub spec fn comes_from(formula: Formula, part: Share) -> Bool {
  part.claimed >= 0 and part.award.bottom > 0 and part.award.equals(formula.value(part.claimed))
}

pub proof fn share_is_within(formula: Formula, part: Share) {
  require comes_from(formula, part)
  claim part.is_within()
}

proof fn shares_are_in_order(formula: Formula, a: Share, b: Share) {
  require comes_from(formula, a), comes_from(formula, b)
  claim a.is_in_order_with(b)

  x = formula.scaled_award(a.claimed)
  y = formula.scaled_award(b.claimed)
  scale = formula.scale()
  prove if a.claimed <= b.claimed { x <= y and a.claimed * scale - x <= b.claimed * scale - y }
  same_order(a.award, x, b.award, y, scale)
  same_order(a.loss(), a.claimed * scale - x, b.loss(), b.claimed * scale - y, scale)
}

pub proof fn shares_follow(formula: Formula, rule: Rule, a: Share, b: Share) {
  require formula.suits(rule), comes_from(formula, a), comes_from(formula, b)
  claim a.follows(rule, b)

  x = formula.scaled_award(a.claimed)
  y = formula.scaled_award(b.claimed)
  scale = formula.scale()
  same_shares(rule, a, x, b, y, scale)
}

proof fn total_is_scaled_total(formula: Formula, claims: [Int], awards: [Fraction]) {
  require formula.gives(claims, awards)
  claim total(awards).equals(ratio(formula.scaled_total(claims), formula.scale()))

  if claims.size > 0 {
    last = claims.size - 1
    total_is_scaled_total(formula, claims[..last], awards[..last])
    same_sum(
      total(awards[..last]),
      formula.scaled_total(claims[..last]),
      awards[last].value(),
      formula.scaled_award(claims[last]),
      formula.scale(),
    )
  }
}
