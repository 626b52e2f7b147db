// Finds the new money at which one division of all the money would take nothing back.

part proofs/catching_up

import big { Integer }
import ./account { Account, are_opened, claims_of, sum_paid, total_owed }
import ./fraction { Fraction, Ratio, ratio }
import ./halves { from_parts, in_parts }
import ./ladder { Ladder, held }
import ./promises { whole }
import ./proofs/pegs { Peg }
import ./proofs/scaled
import ./proofs/top_ups { same_comparison }
import ./round_promises { needed_award }
import ./rules { Formula, Rule }

pub fn new_money(accounts: [Account], rule: Rule) -> Fraction {
  claim result.value().top >= 0
  claim every supply: Ratio {
    if supply.bottom > 0 {
      result.value().is_at_most(supply.minus(whole(sum_paid(accounts))))
        == is_enough(accounts, rule, accounts.size, supply)
    }
  }

  claims = Ladder.new(accounts.map(account => account.claimed))
  paid = fraction.from_i128(claims.total() - total_owed(accounts))
  var most = paid
  for at, account in accounts {
    // `most` is the lowest supply that covers what's been paid, and meets every need so far.
    invariant is_least_enough(accounts, rule, at, most.value())

    needed = supply_for(claims, rule, account)
    proof supply_by_rule(accounts, claims.rungs, rule, account)
    proof keeps_the_most(accounts, rule, at, most.value(), needed.value())
    if needed.compare(most) > 0 { most = needed }
  }

  amount = most.sub(paid)
  proof difference_is_least_enough(accounts, rule, most.value(), amount.value())
  amount
}

// Returns the lowest supply at which the rule awards the account as much as it needs.
fn supply_for(claims: Ladder, rule: Rule, account: Account) -> Fraction {
  claim result.value().equals(supply_from(claims.rungs, rule, account))

  Account { claimed, paid } = account
  total = claims.total()
  match rule {
    _ if paid == 0 => Fraction.from_int(0)
    :equal_awards => fraction.from_i128(claims.amount_at(paid))
    :equal_losses => fraction.from_i128(total - claims.amount_at(account.owed()))
    :proportional =>
      fraction.reduced(Integer.from_i128(total).mul_int(paid), Integer.from_int(claimed))

    // An award stands still at half of its claim, perhaps until nearly everything is paid. So half
    // of an odd claim that has been rounded up only needs an award of that half.
    :contested_garment if paid - 1 <= account.owed() =>
      from_parts(claims.amount_at(in_parts(paid, 2, claimed)), 2)
    :contested_garment => from_parts(2 * total - claims.amount_at(2 * account.owed()), 2)
  }
}

// Claims are written in terms of these definitions, which are never compiled.

// Whether the supply is at least all that's been paid, and all that the first `count` accounts
// need.
pub spec fn is_enough(accounts: [Account], rule: Rule, count: Int, supply: Ratio) -> Bool {
  count <= accounts.size and whole(sum_paid(accounts)).is_at_most(supply) and every i in 0..count {
    pegged_supply(accounts, rule, accounts[i]).is_at_most(supply)
  }
}
