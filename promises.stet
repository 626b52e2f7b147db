// What a division has to satisfy, stated about the claims and the awards alone. These definitions
// are only for claims, and share nothing with the code that works the awards out.

import ./fraction { Fraction, Ratio, ratio }
import ./rules { Rule }
import ./stages { Stage, Treatment }

// Whether the claim at this position is negative, and no earlier one is.
pub spec fn is_first_negative(claims: [Int], at: Int) -> Bool {
  0 <= at < claims.size and claims[at] < 0 and every i in 0..at { claims[i] >= 0 }
}

// Whether the awards add up to the supply or the total claimed, whichever is less.
pub spec fn add_up(claims: [Int], supply: Ratio, awards: [Fraction]) -> Bool {
  total(awards)
    .equals(if supply.is_at_most(whole(claims.sum())) { supply } else { whole(claims.sum()) })
}

// Whether each claim has an award, which is neither negative nor more than the claim.
pub spec fn stay_within(claims: [Int], awards: [Fraction]) -> Bool {
  awards.size == claims.size and every i in 0..claims.size { share(claims, awards, i).is_within() }
}

// Whether no claim receives less, or loses less, than one that's no larger.
pub spec fn keep_order(claims: [Int], awards: [Fraction]) -> Bool {
  awards.size == claims.size and every i in 0..claims.size {
    every j in 0..claims.size {
      share(claims, awards, i).is_in_order_with(share(claims, awards, j))
    }
  }
}

// Whether the awards are equalized, or in proportion, as the rule says.
pub spec fn follow(rule: Rule, claims: [Int], awards: [Fraction]) -> Bool {
  awards.size == claims.size and every i in 0..claims.size {
    every j in 0..claims.size {
      share(claims, awards, i).follows(rule, share(claims, awards, j))
    }
  }
}

// Whether everyone gets at least as much afterward as they did before.
pub spec fn never_fall(before: [Fraction], after: [Fraction]) -> Bool {
  before.size == after.size
    and every i in 0..before.size { before[i].value().is_at_most(after[i].value()) }
}

// Whether the stages start at 0, rise, change the treatment each time and end with full payment.
pub spec fn progress(stages: [Stage]) -> Bool {
  stages.size > 0
    and stages[0].from.value().equals(whole(0))
    and stages[stages.size - 1].treatment == :paid_in_full
    and every k in 1..stages.size {
      not stages[k].from.value().is_at_most(stages[k - 1].from.value())
        and stages[k].treatment != stages[k - 1].treatment
    }
}

// Whether a stage that has this supply strictly inside it names this treatment.
pub spec fn foretell(stages: [Stage], supply: Ratio, treatment: Treatment) -> Bool {
  every k in 0..stages.size {
    supply.is_at_most(stages[k].from.value())
      or (k + 1 < stages.size and stages[k + 1].from.value().is_at_most(supply))
      or stages[k].treatment == treatment
  }
}

// Whether the supplies start at 0, and each is more than the one before.
pub spec fn rise_from_zero(supplies: [Fraction]) -> Bool {
  supplies.size > 0
    and supplies[0].value().equals(whole(0))
    and every k in 1..supplies.size { not supplies[k].value().is_at_most(supplies[k - 1].value()) }
}

pub spec fn is_listed(supplies: [Fraction], supply: Ratio) -> Bool {
  any listed in supplies { listed.value().equals(supply) }
}

pub spec fn starts_a_stage(stages: [Stage], supply: Ratio) -> Bool {
  any stage in stages { stage.from.value().equals(supply) }
}

// Whether none of the supplies is strictly between these two.
pub spec fn has_none_between(supplies: [Fraction], less: Ratio, more: Ratio) -> Bool {
  every listed in supplies {
    listed.value().is_at_most(less) or more.is_at_most(listed.value())
  }
}

// A claim's award at the very supply where a stage with this treatment starts.
pub spec fn opening_award(rule: Rule, claimed: Int, treatment: Treatment) -> Ratio {
  match treatment {
    :nothing | :equal_award | :proportion => whole(0)
    :half_claim => ratio(claimed, 2)
    :equal_loss => if rule == :contested_garment { ratio(claimed, 2) } else { whole(0) }
    :paid_in_full => whole(claimed)
  }
}

// Whether a whole award is less than a unit from the exact one.
pub spec fn is_rounding(award: Int, exact: Ratio) -> Bool {
  not exact.is_at_most(whole(award - 1)) and not whole(award + 1).is_at_most(exact)
}

// Whether whole awards stay within their claims, and a larger claim never receives or loses less.
pub spec fn whole_awards_are_fair(claims: [Int], awards: [Int]) -> Bool {
  awards.size == claims.size and every i in 0..claims.size {
    0 <= awards[i] <= claims[i] and every j in 0..claims.size {
      if claims[i] < claims[j] {
        awards[i] <= awards[j] and claims[i] - awards[i] <= claims[j] - awards[j]
      }
    }
  }
}

// Whether everyone who was rounded up has a better right to a spare unit than anyone who wasn't.
pub spec fn spare_units_go_in_order(
  rule: Rule,
  claims: [Int],
  supply: Int,
  exact: [Fraction],
  awards: [Int],
) -> Bool {
  take_turns(claims, exact, awards, equalizes_losses(rule, claims, supply))
}

pub spec fn equalizes_losses(rule: Rule, claims: [Int], supply: Int) -> Bool {
  rule == :equal_losses or (rule == :contested_garment and 2 * supply > claims.sum())
}

pub spec fn take_turns(
  claims: [Int],
  exact: [Fraction],
  awards: [Int],
  favors_smaller: Bool,
) -> Bool {
  exact.size == claims.size and awards.size == claims.size and every i in 0..claims.size {
    every j in 0..claims.size {
      mine = Payment { claimant: i, claimed: claims[i], exact: exact[i].value(), paid: awards[i] }
      theirs = Payment { claimant: j, claimed: claims[j], exact: exact[j].value(), paid: awards[j] }
      mine.waits_its_turn(theirs, favors_smaller)
    }
  }
}

pub spec fn whole(amount: Int) -> Ratio { ratio(amount, 1) }

pub spec fn lesser(a: Ratio, b: Ratio) -> Ratio {
  if a.is_at_most(b) { a } else { b }
}

pub spec fn total(awards: [Fraction]) -> Ratio {
  claim result.bottom > 0

  last = awards.last() else return whole(0)
  total(awards[..awards.size - 1]).plus(last.value())
}

// One claimant's part in a division.
pub spec data Share { claimed: Int, award: Ratio }

pub spec fn share(claims: [Int], awards: [Fraction], at: Int) -> Share {
  require 0 <= at < claims.size, awards.size == claims.size

  Share { claimed: claims[at], award: awards[at].value() }
}

pub spec fn Share.loss(self) -> Ratio { whole(@claimed).minus(@award) }

pub spec fn Share.is_within(self) -> Bool {
  whole(0).is_at_most(@award) and @award.is_at_most(whole(@claimed))
}

pub spec fn Share.is_in_order_with(self, other: Share) -> Bool {
  if @claimed <= other.claimed {
    @award.is_at_most(other.award) and @loss().is_at_most(other.loss())
  } else {
    true
  }
}

// What this claimant may expect under a rule, when they look at any other.
pub spec fn Share.follows(self, rule: Rule, other: Share) -> Bool {
  half = ratio(@claimed, 2)
  others_half = ratio(other.claimed, 2)
  match rule {
    // Unless I'm paid in full, nobody gets more than I do.
    :equal_awards => whole(@claimed).is_at_most(@award) or other.award.is_at_most(@award)

    // Unless I lose everything, nobody loses more than I do.
    :equal_losses => whole(@claimed).is_at_most(@loss()) or other.loss().is_at_most(@loss())

    // We both get the same fraction of our claims.
    :proportional => @award.times(other.claimed).equals(other.award.times(@claimed))

    // While I get less than half, nobody gets more than I do, or more than their own half. The same
    // goes for losses.
    :contested_garment => (half.is_at_most(@award)
        or (other.award.is_at_most(@award) and other.award.is_at_most(others_half)))
      and (half.is_at_most(@loss())
        or (other.loss().is_at_most(@loss()) and other.loss().is_at_most(others_half)))
  }
}

// The treatment that an award shows.
pub spec fn Share.treatment(self, rule: Rule) -> Treatment {
  if whole(@claimed).is_at_most(@award) { return :paid_in_full }
  match rule {
    :equal_awards => :equal_award
    :equal_losses if @award.is_at_most(whole(0)) => :nothing
    :equal_losses => :equal_loss
    :proportional => :proportion
    :contested_garment if not ratio(@claimed, 2).is_at_most(@award) => :equal_award
    :contested_garment if @award.is_at_most(ratio(@claimed, 2)) => :half_claim
    :contested_garment => :equal_loss
  }
}

// One claimant's exact award, and the whole units that they're paid for it.
pub spec data Payment { claimant: Int, claimed: Int, exact: Ratio, paid: Int }

pub spec fn Payment.is_rounded_up(self) -> Bool { not whole(@paid).is_at_most(@exact) }

// If I'm rounded up and they aren't, my remainder is larger, or else the tie goes to me.
pub spec fn Payment.waits_its_turn(self, other: Payment, favors_smaller: Bool) -> Bool {
  if not @is_rounded_up() or other.is_rounded_up() { return true }

  mine = @exact.minus(whole(@paid - 1))
  theirs = other.exact.minus(whole(other.paid))
  if not mine.equals(theirs) { return theirs.is_at_most(mine) }
  if @claimed != other.claimed { return (@claimed < other.claimed) == favors_smaller }
  @claimant < other.claimant
}

// A point on the graph of one claimant's award.
pub spec data Point { supply: Ratio, award: Ratio }

pub spec fn point(supply: Fraction, award: Fraction) -> Point {
  Point { supply: supply.value(), award: award.value() }
}

// Whether the award grows at the same rate from a to b as it does from a to c.
pub spec fn are_in_line(a: Point, b: Point, c: Point) -> Bool {
  b.award.minus(a.award)
    .multiplied_by(c.supply.minus(a.supply))
    .equals(c.award.minus(a.award).multiplied_by(b.supply.minus(a.supply)))
}
