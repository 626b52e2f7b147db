// How the four rules compare for each claimant, at one supply.

import ./fraction { Fraction }
import ./rules { Rule }
import ./schedule { Refusal, Schedule }

// One claim, and its exact award under each rule.
pub data Comparison {
  claimed: Int,
  equal_awards: Fraction,
  equal_losses: Fraction,
  proportional: Fraction,
  contested_garment: Fraction,
}

pub fn compare(claims: [Int], supply: Fraction) -> List<Comparison> fails Refusal {
  equal_awards = Schedule.new(claims, :equal_awards).awards_at(supply)
  equal_losses = Schedule.new(claims, :equal_losses).awards_at(supply)
  proportional = Schedule.new(claims, :proportional).awards_at(supply)
  contested_garment = Schedule.new(claims, :contested_garment).awards_at(supply)
  List.filled_by(claims.size, i => Comparison {
    claimed: claims[i],
    equal_awards: equal_awards[i],
    equal_losses: equal_losses[i],
    proportional: proportional[i],
    contested_garment: contested_garment[i],
  })
}

pub fn Comparison.award(self, rule: Rule) -> Fraction {
  match rule {
    :equal_awards => @equal_awards
    :equal_losses => @equal_losses
    :proportional => @proportional
    :contested_garment => @contested_garment
  }
}

// Returns what the claimant gains if one rule is replaced by another. It's negative for a loss.
pub fn Comparison.gain(self, from: Rule, to: Rule) -> Fraction { @award(to).sub(@award(from)) }

// Returns the rules that award the most. There are several if they tie.
pub fn Comparison.best_rules(self) -> List<Rule> {
  Rule.all.filter(rule => Rule.all.all(other => @award(rule).compare(@award(other)) >= 0))
}

// Returns the rules that award the least. There are several if they tie.
pub fn Comparison.worst_rules(self) -> List<Rule> {
  Rule.all.filter(rule => Rule.all.all(other => @award(rule).compare(@award(other)) <= 0))
}
