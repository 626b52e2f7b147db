import ./fraction { Fraction }
import ./model
import ./round_model { World }
import ./rules { Rule }
import ./shortfall { pay_round_whole }

// A claim, an amount paid or a supply of any size that a call accepts.
pub type Amount = Int where it >= 0

pub fn over(numerator: Int, denominator: Int) -> Fraction {
  Fraction.of(numerator, denominator) else panic("the denominator isn't 0")
}

// Returns the model's awards as fractions.
pub fn modeled(claims: [Int], drops: Int, rule: Rule) -> List<Fraction> {
  model.awards(claims, drops, rule).map(((top, bottom)) => over(top, bottom))
}

// The greater of each drawn pair is a claim, and the lesser is what it has been paid. Each test
// draws from a range of its own, so it says how to make an Int of that.
pub fn from_pairs<T: Plain>(pairs: [(T, T)], to_int: fn(T) -> Int) -> World {
  World {
    claims: pairs.map(((a, b)) => max(to_int(a), to_int(b))),
    paid: pairs.map(((a, b)) => min(to_int(a), to_int(b))),
  }
}

// Pays these amounts in whole rounds, from nothing, and returns everyone's totals after each round.
pub fn totals_after_rounds(claims: [Int], amounts: [Int], rule: Rule) -> List<List<Int>> {
  var paid = claims.map(_ => 0), totals = List<List<Int>>()
  for new_money in amounts {
    for i, units in pay_round_whole(claims, paid, new_money, rule) { paid[i] += units }
    totals.push(paid)
  }

  totals
}

pub fn waits_text(claims: [Int], paid: [Int], rule: Rule) -> Text {
  shortfall.waits(claims, paid, rule)
    .map(wait => wait.map(amount => "{amount}") else "none")
    .join(", ")
}
