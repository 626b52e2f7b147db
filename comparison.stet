// How the four rules compare for each claimant, at one supply.

part proofs/comparison

import ./fraction { Fraction }
import ./refusal { Refusal }
import ./rules { Rule }
import ./schedule { Schedule }

// One claim, and its exact award under each rule.
pub data Comparison {
  claimed: Int,
  equal_awards: Fraction,
  equal_losses: Fraction,
  proportional: Fraction,
  contested_garment: Fraction,
}

pub fn compare(claims: [Int], supply: Fraction) -> List<Comparison> fails Refusal {
  equal_awards = Schedule.new(claims, :equal_awards).awards_at(supply)
  equal_losses = Schedule.new(claims, :equal_losses).awards_at(supply)
  proportional = Schedule.new(claims, :proportional).awards_at(supply)
  contested_garment = Schedule.new(claims, :contested_garment).awards_at(supply)
  List.filled_by(claims.size, i => Comparison {
    claimed: claims[i],
    equal_awards: equal_awards[i],
    equal_losses: equal_losses[i],
    proportional: proportional[i],
    contested_garment: contested_garment[i],
  })
}

pub fn Comparison.award(self, rule: Rule) -> Fraction {
  // The fields are public, so each has to hold what its name says.
  claim if rule == :equal_awards { result == @equal_awards }
  claim if rule == :equal_losses { result == @equal_losses }
  claim if rule == :proportional { result == @proportional }
  claim if rule == :contested_garment { result == @contested_garment }

  match rule {
    :equal_awards => @equal_awards
    :equal_losses => @equal_losses
    :proportional => @proportional
    :contested_garment => @contested_garment
  }
}

// Returns what the claimant gains if one rule is replaced by another. It's negative for a loss.
pub fn Comparison.gain(self, from: Rule, to: Rule) -> Fraction {
  claim result.value().equals(@award(to).value().minus(@award(from).value()))

  @award(to).sub(@award(from))
}

// Returns the rules that award the most. There are several if they tie.
pub fn Comparison.best_rules(self) -> List<Rule> {
  claim result == Rule.all.filter(rule => @is_best(rule))
  claim result.size > 0 by { some_rule_is_best_and_some_worst(self) }

  Rule.all.filter(rule => @is_unbeaten(rule, 1))
}

// Returns the rules that award the least. There are several if they tie.
pub fn Comparison.worst_rules(self) -> List<Rule> {
  claim result == Rule.all.filter(rule => @is_worst(rule))
  claim result.size > 0 by { some_rule_is_best_and_some_worst(self) }

  Rule.all.filter(rule => @is_unbeaten(rule, -1))
}

// Whether no rule's award is past this one's in the direction, which is 1 for more or -1 for less.
fn Comparison.is_unbeaten(self, rule: Rule, direction: Int) -> Bool {
  claim if direction == 1 { result == @is_best(rule) }
  claim if direction == -1 { result == @is_worst(rule) }

  Rule.all.all(other => @award(other).compare(@award(rule)) != direction)
}

// Claims are written in terms of these definitions, which are never compiled.

pub spec fn Comparison.is_best(self, rule: Rule) -> Bool {
  every other: Rule { @is_no_better(other, rule) }
}

pub spec fn Comparison.is_worst(self, rule: Rule) -> Bool {
  every other: Rule { @is_no_better(rule, other) }
}

pub spec fn Comparison.is_no_better(self, rule: Rule, other: Rule) -> Bool {
  @award(rule).value().is_at_most(@award(other).value())
}
