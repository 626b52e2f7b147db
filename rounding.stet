// Rounds exact awards to whole units by the largest remainder method. Each is rounded down, and the
// units that are left go to those who were rounded down the most. In a round, someone who has been
// paid more than their award gets nothing, and has no remainder.

part proofs/rounding

import ./account { Account, are_top_ups, scaled_cost }
import ./fraction { Fraction }
import ./promises { Payment, whole }
import ./proofs/scaled
import ./rules { Formula, Rule }

// An exact top-up, as whole units and a remainder over the awards' common denominator.
data Part { claimant: Int, units: Int, remainder: i128, priority: Int }

// Returns what each account lacks of the formula's award, in whole units. The exact top-ups have to
// add up to `payable`.
pub fn round(formula: Formula, accounts: [Account], payable: Int) -> List<Int> {
  proved require scaled_cost(formula, accounts) == payable * formula.scale()
  proved require formula.scale() <= i128.max_value()
  claim result.sum() == payable
  claim are_rounded(formula, accounts, result)

  if accounts.is_empty() { return [] }

  var parts = List<Part>(), spare: i128 = payable
  for claimant, account in accounts {
    // Each account so far has its part, and `spare` is what their whole units leave over.
    invariant are_split(formula, accounts[..claimant], parts)
    invariant spare == payable - parts.sum(part => part.units)

    part = split(formula, claimant, account)
    spare -= part.units
    parts.push(part)
  }

  proof remainders_make_the_spare_units(formula, accounts, parts, spare)
  var queue = copy parts
  queue.sort_with(goes_before)
  proof queue_is_served(parts, queue, spare, formula.scale())
  first_without = queue[Int(spare)]

  // A top-up with a remainder is less than what's owed, so one more unit can't overflow.
  prove every at, part in parts { part.remainder == 0 or part.units < accounts[at].owed() } by {
    has_room_to_round_up(formula, accounts[at], part)
  }

  awards =
    parts.map(part => if goes_before(part, first_without) { part.units + 1 } else { part.units })
  proof rounding_keeps_the_total(parts, first_without, awards)
  proof rounding_is_fair(formula, accounts, parts, first_without, awards)
  proof rounding_follows_the_queue(formula, accounts, parts, first_without, awards)
  awards
}

fn split(formula: Formula, claimant: Int, account: Account) -> Part {
  proved require formula.scale() <= i128.max_value()
  claim result.claimant == claimant and is_split(formula, account, result)

  Account { claimed, paid } = account
  division = formula.numerator(claimed).div_rem_floor(formula.denominator())
    else panic("a denominator isn't 0")

  // Where awards are equal, a spare unit has to go to the larger claim, or it would receive less.
  // Where losses are equal it has to go to the smaller, or that one would lose more.
  favors_smaller = formula.shape is :capped_loss | :half_capped_loss
  priority = if favors_smaller { -claimed } else { claimed }

  units = division.quotient.to_int() else panic("an award is at most its claim")
  if units < paid { return Part { claimant, units: 0, remainder: 0, priority } }

  Part {
    claimant,
    units: units - paid,
    remainder: division.remainder.to_i128() else panic("a whole supply's denominator is small"),
    priority,
  }
}

fn goes_before(a: Part, b: Part) -> Bool {
  if a.remainder != b.remainder { return a.remainder > b.remainder }
  if a.priority != b.priority { return a.priority > b.priority }
  a.claimant < b.claimant
}

// Whether the awards are the formula's top-ups, each rounded up or down as it should be.
pub spec fn are_rounded(formula: Formula, accounts: [Account], awards: [Int]) -> Bool {
  keep_order(accounts, awards)
    and are_served_in_order(formula, accounts, awards)
    and every i in 0..accounts.size {
      0 <= awards[i] <= accounts[i].owed()
        and promises.is_rounding(awards[i], accounts[i].top_up(formula))
    }
}

// Whether a larger claim that had neither received nor lost less still hasn't after the awards.
pub spec fn keep_order(accounts: [Account], awards: [Int]) -> Bool {
  awards.size == accounts.size and every i in 0..accounts.size {
    every j in 0..accounts.size {
      stay_in_order(accounts[i], awards[i], accounts[j], awards[j])
    }
  }
}

pub spec fn stay_in_order(a: Account, to_a: Int, b: Account, to_b: Int) -> Bool {
  if a.claimed < b.claimed and a.paid <= b.paid and a.owed() <= b.owed() {
    a.paid + to_a <= b.paid + to_b and a.owed() - to_a <= b.owed() - to_b
  } else {
    true
  }
}

// promises.spare_units_go_in_order, for a formula's top-ups.
pub spec fn are_served_in_order(formula: Formula, accounts: [Account], awards: [Int]) -> Bool {
  awards.size == accounts.size and every i in 0..accounts.size {
    every j in 0..accounts.size {
      payment(formula, i, accounts[i], awards[i])
        .waits_its_turn(payment(formula, j, accounts[j], awards[j]), formula.caps_losses())
    }
  }
}

pub spec fn payment(formula: Formula, claimant: Int, account: Account, paid: Int) -> Payment {
  Payment { claimant, claimed: account.claimed, exact: account.top_up(formula), paid }
}
