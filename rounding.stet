// Rounds exact awards to whole units by the largest remainder method. Each is rounded down, and the
// units that are left go to those who were rounded down the most. In a round, someone who has been
// paid more than their award gets nothing, and has no remainder. Nor has a top-up at its stop.

part proofs/rounding

import ./account { Account, are_top_ups, claims_of, scaled_cost }
import ./fraction { Fraction, Ratio }
import ./promises { Payment, whole }
import ./proofs/scaled
import ./round_promises
import ./rules { Formula }
import ./stops { are_stops, scaled_cost_up_to, stop_at, stop_for, top_up_to }

// An exact top-up, as whole units and a remainder over the awards' common denominator.
data Part { claimant: Int, units: Int, remainder: i128, priority: Int }

// Returns the accounts' top-ups to the formula's awards, in whole units that add up to `payable`.
// The exact top-ups have to add up to that too. Without stops, they may add up to more, so long as
// their whole units don't.
pub fn round(formula: Formula, accounts: [Account], stops: [Int], payable: Int) -> List<Int> {
  proved require are_stops(accounts, stops), can_be_rounded(formula, accounts, stops, payable)
  proved require formula.scale() <= i128.max_value()
  claim result.sum() == payable
  claim are_rounded(formula, accounts, stops, result)

  parts =
    List.filled_by(accounts.size, i => split(formula, i, accounts[i], stop_for(accounts, stops, i)))
  proof splits_can_be_handed_out(formula, accounts, stops, parts, payable)
  awards = hand_out(parts, payable)
  proof splits_are_rounded(formula, accounts, stops, parts, awards)
  awards
}

// Returns each part's whole units, and one more for as many as it takes to add up to `payable`.
fn hand_out(parts: [Part], payable: Int) -> List<Int> {
  proved require can_be_handed_out(parts, payable)
  claim result.sum() == payable
  claim any first_without: Part { are_handed_out(parts, first_without, result) }

  if parts.is_empty() { return [] }

  var spare: i128 = payable
  for at, part in parts {
    invariant spare == payable - parts[..at].sum(each => each.units)

    spare -= part.units
  }

  var queue = copy parts
  queue.sort_with(goes_before)
  proof queue_is_served(parts, queue, spare)
  first_without = queue[Int(spare)]

  awards =
    parts.map(part => if goes_before(part, first_without) { part.units + 1 } else { part.units })
  proof rounding_keeps_the_total(parts, first_without, awards)
  awards
}

fn split(formula: Formula, claimant: Int, account: Account, stop: Int) -> Part {
  proved require stop >= 0, formula.scale() <= i128.max_value()
  claim result.claimant == claimant and is_split(formula, account, stop, result)

  Account { claimed, paid } = account
  division = formula.numerator(claimed).div_rem_floor(formula.denominator())
    else panic("a denominator isn't 0")

  // Where awards are equal, a spare unit has to go to the larger claim, or it would receive less.
  // Where losses are equal it has to go to the smaller, or that one would lose more.
  favors_smaller = formula.shape is :capped_loss | :half_capped_loss
  priority = if favors_smaller { -claimed } else { claimed }

  units = division.quotient.to_int() else panic("an award is at most its claim")
  if units < paid { return Part { claimant, units: 0, remainder: 0, priority } }
  if units - paid >= stop {
    return Part { claimant, units: stop, remainder: 0, priority }
  }

  Part {
    claimant,
    units: units - paid,
    remainder: division.remainder.to_i128() else panic("a whole supply's denominator is small"),
    priority,
  }
}

fn goes_before(a: Part, b: Part) -> Bool {
  if a.remainder != b.remainder { return a.remainder > b.remainder }
  if a.priority != b.priority { return a.priority > b.priority }
  a.claimant < b.claimant
}

// Claims are written in terms of these definitions, which are never compiled.

pub spec fn can_be_rounded(
  formula: Formula,
  accounts: [Account],
  stops: [Int],
  payable: Int,
) -> Bool {
  surplus = scaled_cost_up_to(formula, accounts, stops) - payable * formula.scale()
  surplus == 0 or (surplus > 0 and stops.size == 0 and whole_cost(formula, accounts) <= payable)
}

pub spec fn whole_top_up(formula: Formula, account: Account) -> Int {
  claim 0 <= result <= account.owed()
  claim result * formula.scale() <= account.scaled_top_up(formula) < (result + 1) * formula.scale()

  account.scaled_top_up(formula) / formula.scale()
}

pub spec fn whole_cost(formula: Formula, accounts: [Account]) -> Int {
  accounts.sum(account => whole_top_up(formula, account))
}

// Whether the awards are the formula's top-ups, each rounded up or down as it should be.
pub spec fn are_rounded(
  formula: Formula,
  accounts: [Account],
  stops: [Int],
  awards: [Int],
) -> Bool {
  keep_order(accounts, stops, awards)
    and are_served_in_order(formula, accounts, stops, awards)
    and every i in 0..accounts.size {
      stop = stop_at(accounts, stops, i)
      0 <= awards[i] <= stop
        and promises.is_rounding(awards[i], top_up_to(formula, accounts[i], stop))
    }
}

// Whether b has the larger claim, and has neither received nor lost less after these payments.
pub spec fn is_in_order(a: Account, to_a: Int, b: Account, to_b: Int) -> Bool {
  a.claimed < b.claimed and a.paid + to_a <= b.paid + to_b and a.owed() - to_a <= b.owed() - to_b
}

// Whether two claims that were in order, and would be at their stops, are after the awards too.
pub spec fn keep_order(accounts: [Account], stops: [Int], awards: [Int]) -> Bool {
  awards.size == accounts.size and every i, a in accounts {
    every j, b in accounts {
      if is_in_order(a, 0, b, 0)
          and is_in_order(a, stop_at(accounts, stops, i), b, stop_at(accounts, stops, j)) {
        is_in_order(a, awards[i], b, awards[j])
      }
    }
  }
}

// promises.spare_units_go_in_order, for a formula's top-ups.
pub spec fn are_served_in_order(
  formula: Formula,
  accounts: [Account],
  stops: [Int],
  awards: [Int],
) -> Bool {
  awards.size == accounts.size and every i in 0..accounts.size {
    every j in 0..accounts.size {
      mine = payment(formula, i, accounts[i], stop_at(accounts, stops, i), awards[i])
      theirs = payment(formula, j, accounts[j], stop_at(accounts, stops, j), awards[j])
      mine.waits_its_turn(theirs, formula.caps_losses())
    }
  }
}

pub spec fn payment(
  formula: Formula,
  claimant: Int,
  account: Account,
  stop: Int,
  paid: Int,
) -> Payment {
  Payment { claimant, claimed: account.claimed, exact: top_up_to(formula, account, stop), paid }
}
