// Pays new money to claimants who have been paid something already. A round comes down to one of
// the rule's formulas, and tops up everyone whom it awards more than they have.

import big { Integer }
import ./account { Account }
import ./band { Band }
import ./fraction { Fraction }
import ./ladder { Ladder, Level }
import ./lineup { Lineup }
import ./rounding
import ./rules { Formula, Rule }
import ./schedule { Refusal }

// Pairs each claim with what it has been paid.
pub fn open_accounts(claims: [Int], paid: [Int]) -> List<Account> fails Refusal {
  if claims.find_where(claimed => claimed < 0) is some(at) { fail :negative_claim(at) }
  if paid.size != claims.size { fail :wrong_number_paid }

  var accounts = List<Account>()
  for at, claimed in claims {
    if paid[at] < 0 { fail :negative_paid(at) }
    if paid[at] > claimed { fail :overpaid(at) }
    accounts.push(Account { claimed, paid: paid[at] })
  }

  accounts
}

pub fn payments(accounts: [Account], new_money: Int, rule: Rule) -> List<Fraction> fails Refusal {
  formula = solve(accounts, new_money, rule)
  accounts.map(account => payment(formula, account))
}

pub fn whole_payments(accounts: [Account], new_money: Int, rule: Rule) -> List<Int> fails Refusal {
  formula = solve(accounts, new_money, rule)
  rounding.round(formula, accounts, Int(min(i128(new_money), total_owed(accounts))))
}

pub fn waits(accounts: [Account], rule: Rule) -> List<Fraction?> {
  amounts = break_evens(accounts, rule, :last)
  List.filled_by(accounts.size, i => if accounts[i].owed() > 0 { amounts[i] } else { none })
}

// The totals are those of one division as soon as nobody has been paid more than their award.
pub fn catch_up(accounts: [Account], rule: Rule) -> Fraction {
  var most = Fraction.from_int(0)
  for i, amount in break_evens(accounts, rule, :first) {
    if accounts[i].paid > 0 and amount.compare(most) > 0 { most = amount }
  }

  most
}

// An award can stand still as the supply grows, so a break-even is at one end of a range.
type End = first | last

// Returns, for each account, the new money at which the rule awards just what it has been paid. The
// first is only meaningful if something has been paid, and the last if something is still owed.
fn break_evens(accounts: [Account], rule: Rule, end: End) -> List<Fraction> {
  owed = total_owed(accounts)
  match rule {
    :equal_awards => {
      band = gains(accounts, 1)
      accounts.map(account => from_parts(band.amount_at(account.paid), 1))
    }
    :equal_losses => {
      ladder = losses(accounts, 1)
      accounts.map(account => from_parts(owed - ladder.amount_at(account.owed()), 1))
    }
    :proportional => {
      lineup = Lineup.new(accounts)
      accounts.map(account => if account.claimed == 0 {
        Fraction.from_int(0)
      } else {
        fraction.reduced(lineup.scaled_amount_at(account), Integer.from_int(account.claimed))
      })
    }
    :contested_garment => {
      (band, ladder) = (gains(accounts, 2), losses(accounts, 2))
      accounts.map(account => if is_in_first_half(account, end) {
        from_parts(band.amount_at(2 * account.paid), 2)
      } else {
        from_parts(2 * owed - ladder.amount_at(2 * account.owed()), 2)
      })
    }
  }
}

// A claim that's exactly half paid gets there while awards are equalized, and moves on while losses
// are.
fn is_in_first_half(account: Account, end: End) -> Bool {
  account.paid < account.owed() or (account.paid == account.owed() and end == :first)
}

fn payment(formula: Formula, account: Account) -> Fraction {
  scale = formula.denominator()
  lack = formula.numerator(account.claimed).sub(scale.mul_int(account.paid))
  if lack.sign() > 0 { fraction.reduced(lack, scale) } else { Fraction.from_int(0) }
}

// Returns a formula whose top-ups add up to the new money, or to all that's owed if that's less.
fn solve(accounts: [Account], new_money: Int, rule: Rule) -> Formula fails Refusal {
  if new_money < 0 { fail :negative_new_money }

  one = Integer.from_int(1)
  missing = total_owed(accounts) - new_money
  if missing <= 0 {
    return Formula.new(:in_full, Level { top: Integer.from_int(0), bottom: one })
  }

  match rule {
    :equal_awards => Formula.new(:capped_award, gains(accounts, 1).level(new_money))
    :equal_losses =>
      Formula.new(:capped_loss, losses(accounts, 1).level(Integer.from_i128(missing), one))
    :proportional => Formula.new(:proportion, Lineup.new(accounts).level(new_money))
    :contested_garment => {
      // Money that just fills the half claims could stand for a range of supplies. The level is the
      // lowest of them, so it isn't past half of the total, and a spare unit goes to a larger
      // claim.
      first_halves = gains(accounts, 2)
      halves = 2 * i128(new_money)
      if halves <= first_halves.total() {
        Formula.new(:half_capped_award, first_halves.level(halves))
      } else {
        level = losses(accounts, 2).level(Integer.from_i128(2 * missing), one)
        Formula.new(:half_capped_loss, level)
      }
    }
  }
}

// The vessels that hold the payments while awards are equalized. Amounts are counted in parts of a
// unit, so with 2 parts a vessel as tall as a claim stands for half of it.
fn gains(accounts: [Account], parts: Int) -> Band {
  floors = accounts.map(account => in_parts(account.paid, parts, account.claimed))
  Band.new(floors, accounts.map(account => account.claimed))
}

// The vessels that hold what's still owed after the round, while losses are equalized.
fn losses(accounts: [Account], parts: Int) -> Ladder {
  Ladder.new(accounts.map(account => in_parts(account.owed(), parts, account.claimed)))
}

// Returns how much of a vessel of this height the amount fills.
fn in_parts(amount: Int, parts: Int, height: Int) -> Int {
  Int(min(i128(amount) * parts, i128(height)))
}

fn from_parts(amount: i128, parts: Int) -> Fraction {
  fraction.reduced(Integer.from_i128(amount), Integer.from_int(parts))
}

fn total_owed(accounts: [Account]) -> i128 { accounts.sum(account => i128(account.owed())) }
