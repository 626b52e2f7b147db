// Rounds exact awards to whole units by the largest remainder method. Each is rounded down, and the
// units that are left go to those who were rounded down the most.

part proofs/rounding

import ./fraction { Fraction }
import ./promises { Payment, whole }
import ./proofs/scaled
import ./rules { Formula, Rule }

// An exact award, as whole units and a remainder over the awards' common denominator.
data Part { claimant: Int, units: Int, remainder: i128, priority: Int }

// Returns the formula's awards in whole units. The exact ones have to add up to `payable`.
pub fn round(formula: Formula, claims: [Int], payable: Int) -> List<Int> {
  proved require every claimed in claims { claimed >= 0 }
  proved require formula.scaled_total(claims) == payable * formula.scale()
  proved require formula.scale() <= i128.max_value()
  claim result.sum() == payable
  claim result.size == claims.size
  claim every i in 0..claims.size { promises.is_rounding(result[i], formula.value(claims[i])) }
  claim promises.whole_awards_are_fair(claims, result)
  claim are_served_in_order(formula, claims, result)

  if claims.is_empty() { return [] }

  var parts = List<Part>(), spare: i128 = payable
  for claimant, claimed in claims {
    // Each claim so far has its part, and `spare` is what their whole units leave over.
    invariant are_split(formula, claims[..claimant], parts)
    invariant spare == payable - parts.sum(part => part.units)

    part = split(formula, claimant, claimed)
    spare -= part.units
    parts.push(part)
  }

  proof remainders_make_the_spare_units(formula, claims, parts, spare)
  var queue = copy parts
  queue.sort_with(goes_before)
  proof queue_is_served(parts, queue, spare, formula.scale())
  first_without = queue[Int(spare)]

  // An award with a remainder is less than its claim, so one more unit can't overflow.
  prove every at, part in parts { part.remainder == 0 or part.units < claims[at] } by {
    has_room_to_round_up(formula, claims[at], part)
  }

  awards =
    parts.map(part => if goes_before(part, first_without) { part.units + 1 } else { part.units })
  proof rounding_keeps_the_total(parts, first_without, awards)
  proof rounding_is_fair(formula, claims, parts, first_without, awards)
  proof rounding_follows_the_queue(formula, claims, parts, first_without, awards)
  awards
}

fn split(formula: Formula, claimant: Int, claimed: Int) -> Part {
  proved require claimed >= 0 and formula.scale() <= i128.max_value()
  claim result.claimant == claimant and is_split(formula, claimed, result)

  division = formula.numerator(claimed).div_rem_floor(formula.denominator())
    else panic("a denominator isn't 0")

  // Where awards are equal, a spare unit has to go to the larger claim, or it would receive less.
  // Where losses are equal it has to go to the smaller, or that one would lose more.
  favors_smaller = formula.shape is :capped_loss | :half_capped_loss
  Part {
    claimant,
    units: division.quotient.to_int() else panic("an award is at most its claim"),
    remainder: division.remainder.to_i128() else panic("a whole supply's denominator is small"),
    priority: if favors_smaller { -claimed } else { claimed },
  }
}

fn goes_before(a: Part, b: Part) -> Bool {
  if a.remainder != b.remainder { return a.remainder > b.remainder }
  if a.priority != b.priority { return a.priority > b.priority }
  a.claimant < b.claimant
}

// promises.spare_units_go_in_order, for a formula's awards.
pub spec fn are_served_in_order(formula: Formula, claims: [Int], awards: [Int]) -> Bool {
  awards.size == claims.size and every i in 0..claims.size {
    every j in 0..claims.size {
      payment(formula, i, claims[i], awards[i])
        .waits_its_turn(payment(formula, j, claims[j], awards[j]), formula.caps_losses())
    }
  }
}

pub spec fn payment(formula: Formula, claimant: Int, claimed: Int, paid: Int) -> Payment {
  Payment { claimant, claimed, exact: formula.value(claimed), paid }
}
