// Rounds exact awards to whole units by the largest remainder method. Each is rounded down, and the
// units that are left go to those who were rounded down the most. In a round, someone who has been
// paid more than their award gets nothing, and has no remainder.

part proofs/rounding

import ./account { Account, are_stops, are_top_ups, scaled_cost }
import ./fraction { Fraction }
import ./promises { Payment, whole }
import ./proofs/scaled
import ./rules { Formula, Rule }

// An exact top-up, as whole units and a remainder over the awards' common denominator.
data Part { claimant: Int, units: Int, remainder: i128, priority: Int }

// Returns what each account lacks of the formula's award, in whole units that add up to `payable`.
// The exact top-ups have to add up to that too, or to more so long as their whole units don't.
pub fn round(formula: Formula, accounts: [Account], payable: Int) -> List<Int> {
  proved require can_be_rounded(formula, accounts, payable)
  proved require formula.scale() <= i128.max_value()
  claim result.sum() == payable
  claim are_rounded(formula, accounts, result)

  parts = List.filled_by(accounts.size, i => split(formula, i, accounts[i]))
  proof splits_can_be_handed_out(formula, accounts, parts, payable)
  awards = hand_out(parts, payable)
  proof splits_are_rounded(formula, accounts, parts, awards)
  awards
}

// Does the same, except that nobody is brought past their stop.
pub fn round_up_to(
  formula: Formula,
  accounts: [Account],
  stops: [Account],
  payable: Int,
) -> List<Int> {
  proved require stops.size == accounts.size, are_stops(accounts, stops)
  proved require scaled_cost(formula, accounts) - scaled_cost(formula, stops)
    == payable * formula.scale()
  proved require formula.scale() <= i128.max_value()
  claim result.sum() == payable
  claim are_rounded_up_to(formula, accounts, stops, result)

  parts = List.filled_by(accounts.size, i => split_up_to(formula, i, accounts[i], stops[i]))
  proof stopped_splits_can_be_handed_out(formula, accounts, stops, parts, payable)
  awards = hand_out(parts, payable)
  proof stopped_splits_are_rounded(formula, accounts, stops, parts, awards)
  awards
}

// Returns each part's whole units, and one more for as many as it takes to add up to `payable`.
fn hand_out(parts: [Part], payable: Int) -> List<Int> {
  proved require can_be_handed_out(parts, payable)
  claim result.sum() == payable
  claim any first_without: Part { are_handed_out(parts, first_without, result) }

  if parts.is_empty() { return [] }

  var spare: i128 = payable
  for at, part in parts {
    invariant spare == payable - parts[..at].sum(each => each.units)

    spare -= part.units
  }

  var queue = copy parts
  queue.sort_with(goes_before)
  proof queue_is_served(parts, queue, spare)
  first_without = queue[Int(spare)]

  awards =
    parts.map(part => if goes_before(part, first_without) { part.units + 1 } else { part.units })
  proof rounding_keeps_the_total(parts, first_without, awards)
  awards
}

fn split_up_to(formula: Formula, claimant: Int, account: Account, stop: Account) -> Part {
  proved require formula.scale() <= i128.max_value()
  claim result.claimant == claimant and is_split_up_to(formula, account, stop, result)

  part = split(formula, claimant, account)
  most = stop.paid - account.paid
  if part.units < most { part } else { Part { ..part, units: most, remainder: 0 } }
}

fn split(formula: Formula, claimant: Int, account: Account) -> Part {
  proved require formula.scale() <= i128.max_value()
  claim result.claimant == claimant and is_split(formula, account, result)

  Account { claimed, paid } = account
  division = formula.numerator(claimed).div_rem_floor(formula.denominator())
    else panic("a denominator isn't 0")

  // Where awards are equal, a spare unit has to go to the larger claim, or it would receive less.
  // Where losses are equal it has to go to the smaller, or that one would lose more.
  favors_smaller = formula.shape is :capped_loss | :half_capped_loss
  priority = if favors_smaller { -claimed } else { claimed }

  units = division.quotient.to_int() else panic("an award is at most its claim")
  if units < paid { return Part { claimant, units: 0, remainder: 0, priority } }

  Part {
    claimant,
    units: units - paid,
    remainder: division.remainder.to_i128() else panic("a whole supply's denominator is small"),
    priority,
  }
}

fn goes_before(a: Part, b: Part) -> Bool {
  if a.remainder != b.remainder { return a.remainder > b.remainder }
  if a.priority != b.priority { return a.priority > b.priority }
  a.claimant < b.claimant
}

pub spec fn can_be_rounded(formula: Formula, accounts: [Account], payable: Int) -> Bool {
  surplus = scaled_cost(formula, accounts) - payable * formula.scale()
  surplus == 0 or (surplus > 0 and whole_cost(formula, accounts) <= payable)
}

pub spec fn whole_top_up(formula: Formula, account: Account) -> Int {
  claim 0 <= result <= account.owed()
  claim result * formula.scale() <= account.scaled_top_up(formula) < (result + 1) * formula.scale()

  account.scaled_top_up(formula) / formula.scale()
}

pub spec fn whole_cost(formula: Formula, accounts: [Account]) -> Int {
  accounts.sum(account => whole_top_up(formula, account))
}

// Whether the awards are the formula's top-ups, each rounded up or down as it should be.
pub spec fn are_rounded(formula: Formula, accounts: [Account], awards: [Int]) -> Bool {
  keep_order(accounts, awards)
    and are_served_in_order(formula, accounts, awards)
    and every i in 0..accounts.size {
      0 <= awards[i] <= accounts[i].owed()
        and promises.is_rounding(awards[i], accounts[i].top_up(formula))
    }
}

// The same, with stops. The claims can only stay in order if their stops are.
pub spec fn are_rounded_up_to(
  formula: Formula,
  accounts: [Account],
  stops: [Account],
  awards: [Int],
) -> Bool {
  stops.size == accounts.size and awards.size == accounts.size and every i in 0..accounts.size {
    mine = payment_up_to(formula, i, accounts[i], stops[i], awards[i])
    0 <= awards[i] <= stops[i].paid - accounts[i].paid
      and promises.is_rounding(awards[i], mine.exact)
      and every j in 0..accounts.size {
        theirs = payment_up_to(formula, j, accounts[j], stops[j], awards[j])
        mine.waits_its_turn(theirs, formula.caps_losses())
          and (not is_in_order(stops[i], stops[j])
            or stay_in_order(accounts[i], awards[i], accounts[j], awards[j]))
      }
  }
}

// Whether b has the larger claim, and has neither received nor lost less.
pub spec fn is_in_order(a: Account, b: Account) -> Bool {
  a.claimed < b.claimed and a.paid <= b.paid and a.owed() <= b.owed()
}

// Whether a larger claim that had neither received nor lost less still hasn't after the awards.
pub spec fn keep_order(accounts: [Account], awards: [Int]) -> Bool {
  awards.size == accounts.size and every i in 0..accounts.size {
    every j in 0..accounts.size {
      stay_in_order(accounts[i], awards[i], accounts[j], awards[j])
    }
  }
}

pub spec fn stay_in_order(a: Account, to_a: Int, b: Account, to_b: Int) -> Bool {
  if is_in_order(a, b) {
    a.paid + to_a <= b.paid + to_b and a.owed() - to_a <= b.owed() - to_b
  } else {
    true
  }
}

// promises.spare_units_go_in_order, for a formula's top-ups.
pub spec fn are_served_in_order(formula: Formula, accounts: [Account], awards: [Int]) -> Bool {
  awards.size == accounts.size and every i in 0..accounts.size {
    every j in 0..accounts.size {
      payment(formula, i, accounts[i], awards[i])
        .waits_its_turn(payment(formula, j, accounts[j], awards[j]), formula.caps_losses())
    }
  }
}

pub spec fn payment(formula: Formula, claimant: Int, account: Account, paid: Int) -> Payment {
  Payment { claimant, claimed: account.claimed, exact: account.top_up(formula), paid }
}

pub spec fn payment_up_to(
  formula: Formula,
  claimant: Int,
  account: Account,
  stop: Account,
  paid: Int,
) -> Payment {
  Payment { claimant, claimed: account.claimed, exact: account.top_up_to(stop, formula), paid }
}
