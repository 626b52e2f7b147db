// A slow, plain version of dividing with a small-claims limit, written from the rules in README.md
// and NOTES.md. It takes the small claims out of the list, and puts them back at the end.

import ./helpers { modeled, over }
import ./model
import ./round_model { Fund, World }
import ./shortfall { Fraction, Refusal, Rule }

pub type Units = exact | whole
pub type Outcome = awarded(List<Fraction>) | refused(Refusal)

pub type Division {
  claims: List<Int>,
  limit: Int,
  rule: Rule,
  small_total: Int,
  largest_small: Int,
  others: List<Int>,

  // This follows the other claims' awards alone, and lets none be less than the largest small one.
  fund: Fund,
}

pub fn Division.new(claims: [Int], limit: Int, rule: Rule) -> Division {
  small = claims.filter(claimed => claimed <= limit)
  others = claims.filter(claimed => claimed > limit)
  largest_small = small.max() else 0
  fund = Fund.new(World { claims: others, paid: others.map(_ => largest_small) }, rule)
  Division { claims, limit, rule, small_total: small.sum(), largest_small, others, fund }
}

pub fn Division.outcome(self, supply: Int, units: Units) -> Outcome {
  // The small claims are paid in full.
  if supply < @small_total { return :refused(:small_claims_not_covered) }

  // Every other claim is brought up to the largest of them.
  left = supply - @small_total - @largest_small * @others.size
  if left < 0 {
    at = @first_short(@by_the_rule_alone(supply, units)) else panic("there's too little for all")
    return :refused(:less_than_a_small_claim(at))
  }

  // What's left tops those others up to their awards at one level.
  round = @fund.round(left)
  top_ups = match units {
    :exact => round.payments.map(top => over(top, round.bottom))
    :whole => @fund.rounded_payments(left).map(Fraction.from_int)
  }

  :awarded(@with_small_claims(top_ups.map(top_up => top_up.add(over(@largest_small, 1)))))
}

// Returns the awards if nobody were brought up to a small claim. The supply has to cover those.
pub fn Division.by_the_rule_alone(self, supply: Int, units: Units) -> List<Fraction> {
  left = supply - @small_total
  @with_small_claims(match units {
    :exact => modeled(@others, left * model.drops_per_unit, @rule)
    :whole => model.whole_awards(@others, left, @rule).map(Fraction.from_int)
  })
}

// Returns the first claim that isn't small, and is awarded less than one that is.
pub fn Division.first_short(self, awards: [Fraction]) -> Int? {
  for at, award in awards {
    if @claims[at] > @limit and award.compare(over(@largest_small, 1)) < 0 { return at }
  }

  none
}

// Puts the small claims back among the others' shares, each paid in full.
fn Division.with_small_claims(self, take shares: List<Fraction>) -> List<Fraction> {
  for at, claimed in @claims {
    if claimed <= @limit { shares.insert(at, over(claimed, 1)) }
  }

  shares
}
