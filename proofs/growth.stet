// Why more supply never lowers an award. If one award fell, another would have to rise to make up
// the total, and no rule lets two awards move in opposite directions. The argument uses only the
// promises, so it also shows that they leave just one way to divide each supply.

import ../fraction { Fraction, Ratio, ratio }
import ../promises { Share, add_up, follow, lesser, never_fall, share, stay_within, total, whole }
import ../rules { Rule }
import ./scaled { is_transitive }

pub proof fn awards_grow(
  rule: Rule,
  claims: [Int],
  less: Ratio,
  more: Ratio,
  before: [Fraction],
  after: [Fraction],
) {
  require less.bottom > 0, more.bottom > 0, less.is_at_most(more)
  require add_up(claims, less, before), stay_within(claims, before), follow(rule, claims, before)
  require add_up(claims, more, after), stay_within(claims, after), follow(rule, claims, after)
  claim never_fall(before, after)

  if range_list(0, claims.size).first_where(j => not after[j].value().is_at_most(before[j].value()))
      is some(j) {
    prove every i in 0..claims.size { before[i].value().is_at_most(after[i].value()) } by {
      move_together(
        rule,
        share(claims, before, i),
        share(claims, after, i),
        share(claims, before, j),
        share(claims, after, j),
      )
    }
  } else {
    prove every j in 0..claims.size { after[j].value().is_at_most(before[j].value()) } by {
      prove range_list(0, claims.size)[j] == j
    }

    claimed = whole(claims.sum())
    is_transitive(less, more, claimed)
    is_transitive(total(before), lesser(less, claimed), lesser(more, claimed))
    is_transitive(total(before), lesser(more, claimed), total(after))
    total_shows_any_fall(before, after)
  }
}

// If their award rises, mine doesn't fall.
pub proof fn move_together(
  rule: Rule,
  mine: Share,
  my_next: Share,
  theirs: Share,
  their_next: Share,
) {
  require mine.claimed == my_next.claimed, theirs.claimed == their_next.claimed
  require mine.award.bottom > 0, my_next.award.bottom > 0
  require theirs.award.bottom > 0, their_next.award.bottom > 0
  require mine.is_within(), my_next.is_within(), theirs.is_within(), their_next.is_within()
  require mine.follows(rule, theirs), theirs.follows(rule, mine)
  require my_next.follows(rule, their_next), their_next.follows(rule, my_next)
  require not their_next.award.is_at_most(theirs.award)
  claim mine.award.is_at_most(my_next.award)

  // Over a common denominator, the four awards are whole numbers.
  scale = mine.award.bottom * my_next.award.bottom * theirs.award.bottom * their_next.award.bottom
  a = mine.award.top * my_next.award.bottom * theirs.award.bottom * their_next.award.bottom
  b = mine.award.bottom * my_next.award.top * theirs.award.bottom * their_next.award.bottom
  c = mine.award.bottom * my_next.award.bottom * theirs.award.top * their_next.award.bottom
  d = mine.award.bottom * my_next.award.bottom * theirs.award.bottom * their_next.award.top
  scaled.same_shares(rule, mine, a, theirs, c, scale)
  scaled.same_shares(rule, theirs, c, mine, a, scale)
  scaled.same_shares(rule, my_next, b, their_next, d, scale)
  scaled.same_shares(rule, their_next, d, my_next, b, scale)
  scaled_move_together(rule, mine.claimed * scale, a, b, theirs.claimed * scale, c, d)
}

proof fn scaled_move_together(
  rule: Rule,
  my_claim: Int,
  mine: Int,
  my_next: Int,
  their_claim: Int,
  theirs: Int,
  their_next: Int,
) {
  require 0 <= mine <= my_claim, 0 <= my_next <= my_claim, 0 <= theirs < their_next <= their_claim
  require scaled.follows(rule, my_claim, mine, their_claim, theirs)
  require scaled.follows(rule, their_claim, theirs, my_claim, mine)
  require scaled.follows(rule, my_claim, my_next, their_claim, their_next)
  require scaled.follows(rule, their_claim, their_next, my_claim, my_next)
  claim mine <= my_next
}

// If no award rises, the total falls unless they all stay the same.
proof fn total_shows_any_fall(before: [Fraction], after: [Fraction]) {
  require never_fall(after, before)
  claim total(after).is_at_most(total(before))
  claim if total(before).is_at_most(total(after)) { never_fall(before, after) }

  if before.size > 0 {
    last = before.size - 1
    total_shows_any_fall(before[..last], after[..last])
    sums_keep_order(
      total(after[..last]),
      after[last].value(),
      total(before[..last]),
      before[last].value(),
    )
  }
}

pub proof fn sums_keep_order(a: Ratio, b: Ratio, c: Ratio, d: Ratio) {
  require a.bottom > 0, b.bottom > 0, c.bottom > 0, d.bottom > 0, a.is_at_most(c), b.is_at_most(d)
  claim a.plus(b).is_at_most(c.plus(d))
  claim if c.plus(d).is_at_most(a.plus(b)) { c.is_at_most(a) and d.is_at_most(b) }

  scaling_keeps_order(a.top * c.bottom, c.top * a.bottom, b.bottom * d.bottom)
  scaling_keeps_order(b.top * d.bottom, d.top * b.bottom, a.bottom * c.bottom)
}
