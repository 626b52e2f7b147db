// Rounds exact awards to whole units by the largest remainder method. Each is rounded down, and the
// units that are left go to those who were rounded down the most. In a round, someone who has been
// paid more than their award keeps what they have, and has no remainder.

part proofs/rounding

import ./account { Account, scaled_totals, unpaid }
import ./fraction { Fraction }
import ./promises { Payment, whole }
import ./proofs/scaled
import ./rules { Formula, Rule }

// An exact total, as whole units and a remainder over the awards' common denominator.
data Part { claimant: Int, units: Int, remainder: i128, priority: Int }

// Returns each account's total in whole units. The exact total is the formula's award, or what's
// been paid if that's more, and those have to add up to `sum`.
pub fn round(formula: Formula, accounts: [Account], sum: i128) -> List<Int> {
  proved require scaled_totals(formula, accounts) == sum * formula.scale()
  proved require formula.scale() <= i128.max_value()
  claim result.sum() == sum
  claim result.size == accounts.size
  claim every i in 0..accounts.size {
    accounts[i].paid <= result[i] <= accounts[i].claimed
      and promises.is_rounding(result[i], accounts[i].total(formula))
  }

  claim if are_in_order(accounts, accounts.map(account => account.paid)) {
    are_in_order(accounts, result)
  }

  claim are_served_in_order(formula, accounts, result)

  if accounts.is_empty() { return [] }

  var parts = List<Part>(), spare = sum
  for claimant, account in accounts {
    // Each account so far has its part, and `spare` is what their whole units leave over.
    invariant are_split(formula, accounts[..claimant], parts)
    invariant spare == sum - parts.sum(part => part.units)

    part = split(formula, claimant, account)
    spare -= part.units
    parts.push(part)
  }

  proof remainders_make_the_spare_units(formula, accounts, parts, spare)
  var queue = copy parts
  queue.sort_with(goes_before)
  proof queue_is_served(parts, queue, spare, formula.scale())
  first_without = queue[Int(spare)]

  // A total with a remainder is less than its claim, so one more unit can't overflow.
  prove every at, part in parts { part.remainder == 0 or part.units < accounts[at].claimed } by {
    has_room_to_round_up(formula, accounts[at], part)
  }

  totals =
    parts.map(part => if goes_before(part, first_without) { part.units + 1 } else { part.units })
  proof rounding_keeps_the_total(parts, first_without, totals)
  proof rounding_is_fair(formula, accounts, parts, first_without, totals)
  proof rounding_follows_the_queue(formula, accounts, parts, first_without, totals)
  totals
}

fn split(formula: Formula, claimant: Int, account: Account) -> Part {
  proved require formula.scale() <= i128.max_value()
  claim result.claimant == claimant and is_split(formula, account, result)

  Account { claimed, paid } = account
  division = formula.numerator(claimed).div_rem_floor(formula.denominator())
    else panic("a denominator isn't 0")

  // Where awards are equal, a spare unit has to go to the larger claim, or it would receive less.
  // Where losses are equal it has to go to the smaller, or that one would lose more.
  favors_smaller = formula.shape is :capped_loss | :half_capped_loss
  priority = if favors_smaller { -claimed } else { claimed }

  units = division.quotient.to_int() else panic("an award is at most its claim")
  if units < paid {
    return Part { claimant, units: paid, remainder: 0, priority }
  }

  Part {
    claimant,
    units,
    remainder: division.remainder.to_i128() else panic("a whole supply's denominator is small"),
    priority,
  }
}

fn goes_before(a: Part, b: Part) -> Bool {
  if a.remainder != b.remainder { return a.remainder > b.remainder }
  if a.priority != b.priority { return a.priority > b.priority }
  a.claimant < b.claimant
}

// Whether a larger claim's amount is never less than a smaller one's, or further short of it.
pub spec fn are_in_order(accounts: [Account], amounts: [Int]) -> Bool {
  amounts.size == accounts.size and every i in 0..accounts.size {
    every j in 0..accounts.size {
      if accounts[i].claimed < accounts[j].claimed {
        amounts[i] <= amounts[j]
          and accounts[i].claimed - amounts[i] <= accounts[j].claimed - amounts[j]
      }
    }
  }
}

// promises.spare_units_go_in_order, for a formula's totals.
pub spec fn are_served_in_order(formula: Formula, accounts: [Account], totals: [Int]) -> Bool {
  totals.size == accounts.size and every i in 0..accounts.size {
    every j in 0..accounts.size {
      payment(formula, i, accounts[i], totals[i])
        .waits_its_turn(payment(formula, j, accounts[j], totals[j]), formula.caps_losses())
    }
  }
}

pub spec fn payment(formula: Formula, claimant: Int, account: Account, paid: Int) -> Payment {
  Payment { claimant, claimed: account.claimed, exact: account.total(formula), paid }
}
