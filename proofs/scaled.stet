// Fractions over a common denominator, the scale, behave as their numerators do. These lemmas let
// the other proofs argue about whole numbers.

import ../fraction { Ratio, ratio }
import ../promises { Share, whole }
import ../rules { Rule }

// Share.follows, for claims and awards that are all multiplied by the scale.
pub spec fn follows(rule: Rule, my_claim: Int, mine: Int, their_claim: Int, theirs: Int) -> Bool {
  my_loss = my_claim - mine
  their_loss = their_claim - theirs
  match rule {
    :equal_awards => my_claim <= mine or theirs <= mine
    :equal_losses => my_claim <= my_loss or their_loss <= my_loss
    :proportional => mine * their_claim == theirs * my_claim
    :contested_garment => (my_claim <= 2 * mine or (theirs <= mine and 2 * theirs <= their_claim))
      and (my_claim <= 2 * my_loss or (their_loss <= my_loss and 2 * their_loss <= their_claim))
  }
}

pub proof fn same_shares(rule: Rule, a: Share, x: Int, b: Share, y: Int, scale: Int) {
  require a.award.bottom > 0, b.award.bottom > 0, scale > 0
  require a.award.equals(ratio(x, scale)), b.award.equals(ratio(y, scale))
  claim a.is_within() == (0 <= x <= a.claimed * scale)
  claim a.follows(rule, b) == follows(rule, a.claimed * scale, x, b.claimed * scale, y)

  same_order(a.award, x, whole(0), 0, scale)
  same_order(a.award, x, whole(a.claimed), a.claimed * scale, scale)
  if rule == :proportional {
    same_order(
      a.award.times(b.claimed),
      x * b.claimed,
      b.award.times(a.claimed),
      y * a.claimed,
      scale,
    )
    scaling_keeps_order(x * b.claimed, y * a.claimed, scale)
  } else {
    same_order(a.award, x, b.award, y, scale)
    same_order(a.loss(), a.claimed * scale - x, b.loss(), b.claimed * scale - y, scale)
    same_landmarks(a, x, scale)
  }
}

// If an award is x / scale, then x tells whether it, or the loss, reaches half or all of the claim.
pub proof fn same_landmarks(part: Share, x: Int, scale: Int) {
  half = ratio(part.claimed, 2)
  full = part.claimed * scale

  require part.award.bottom > 0, scale > 0, part.award.equals(ratio(x, scale))

  claim whole(part.claimed).is_at_most(part.award) == (full <= x)
  claim whole(part.claimed).is_at_most(part.loss()) == (x <= 0)
  claim half.is_at_most(part.award) == (full <= 2 * x)
  claim part.award.is_at_most(half) == (2 * x <= full)
  claim half.is_at_most(part.loss()) == (2 * x <= full)
  claim part.loss().is_at_most(half) == (full <= 2 * x)
}

// If a is x / scale and b is y / scale, then they compare as x and y do.
pub proof fn same_order(a: Ratio, x: Int, b: Ratio, y: Int, scale: Int) {
  require a.bottom > 0, b.bottom > 0, scale > 0
  require a.equals(ratio(x, scale)), b.equals(ratio(y, scale))
  claim a.is_at_most(b) == (x <= y) and b.is_at_most(a) == (y <= x)
}

pub proof fn same_sum(a: Ratio, x: Int, b: Ratio, y: Int, scale: Int) {
  require a.equals(ratio(x, scale)), b.equals(ratio(y, scale))
  claim a.plus(b).equals(ratio(x + y, scale))
}

pub proof fn is_transitive(a: Ratio, b: Ratio, c: Ratio) {
  require a.bottom > 0, b.bottom > 0, c.bottom > 0
  claim if a.is_at_most(b) and b.is_at_most(c) { a.is_at_most(c) }
}

pub proof fn equals_is_transitive(a: Ratio, b: Ratio, c: Ratio) {
  require b.bottom > 0, a.equals(b), b.equals(c)
  claim a.equals(c)
}

pub proof fn smaller_scales(a: Int, b: Int, factor: Int) {
  require factor > 0
  claim min(a, b) * factor == min(a * factor, b * factor)
}
