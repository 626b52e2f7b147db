// Pays a round in whole units. What each claimant is due, by one division of all the money, comes
// before any spare unit. Otherwise the same claimant could pay for the others' in every round.

part proofs/dues

import ./account {
  Account, accounts_add_up, are_opened, claims_of, payable, scaled_cost, sum_claimed, sum_paid,
  total_owed,
}
import ./fraction { Fraction, Ratio, ratio }
import ./ladder { Ladder }
import ./promises { whole }
import ./proofs/scaled
import ./proofs/top_ups
import ./refusal { Refusal }
import ./round_promises { due, stopped_cost, stopped_top_up, total_due }
import ./rounding { is_same, whole_cost, whole_top_up }
import ./rules { Formula, Rule }
import ./stops { are_stops, room_below_half, scaled_cost_up_to, sum_room, top_up_to, total_room }
import ./topping_up { takes_the_money }

pub fn payments(accounts: [Account], new_money: Int, rule: Rule) -> List<Int> fails Refusal {
  claim fails == (new_money < 0)
  claim if fails Refusal(refusal) { refusal == :negative_new_money }
  claim if succeeds { result.sum() == payable(accounts, new_money) }
  claim if succeeds {
    any division: Formula { are_paid(division, accounts, new_money, rule, result) }
  }

  if new_money < 0 { fail :negative_new_money }

  division = divide_all(accounts, new_money, rule)
  dues = accounts.map(account => amount_due(division, account))
  prove dues == dues_of(division, accounts)
  proof dues_add_up(division, accounts, new_money, rule)
  if total_room(accounts, dues) <= new_money {
    // Rounded down, the division's top-ups are just what's due.
    rounding.round(division, accounts, [], Int(min(i128(new_money), total_owed(accounts))))
  } else {
    level = topping_up.solve(accounts, dues, new_money, rule)
    rounding.round(level, accounts, dues, new_money)
  }
}

// Returns the formula by which the rule divides all the money, old and new.
fn divide_all(accounts: [Account], new_money: Int, rule: Rule) -> Formula {
  proved require new_money >= 0
  claim divides_all(result, accounts, new_money, rule) and result.scale() <= i128.max_value()

  claims = Ladder.new(accounts.map(account => account.claimed))
  prove claims.rungs.sum() == sum_claimed(accounts) == claims_of(accounts).sum()
  all_money = claims.total() - total_owed(accounts) + new_money
  rules.solve(claims, rule, fraction.from_i128(all_money))
}

fn amount_due(division: Formula, account: Account) -> Int {
  claim result == whole_top_up(division, account)

  max(division.rounded_down(account.claimed) - account.paid, 0)
}

// Claims are written in terms of these definitions, which are never compiled.

spec fn divides_all(formula: Formula, accounts: [Account], new_money: Int, rule: Rule) -> Bool {
  all_money = whole(sum_paid(accounts) + new_money)
  formula.suits(rule)
    and formula.hands_out(claims_of(accounts), all_money)
    and formula.suits_half(sum_claimed(accounts), all_money)
}

spec fn dues_of(division: Formula, accounts: [Account]) -> [Int] {
  accounts.map(account => whole_top_up(division, account))
}

// Whether `division` divides all the money, and the payments go by what that makes everyone due.
pub spec fn are_paid(
  division: Formula,
  accounts: [Account],
  new_money: Int,
  rule: Rule,
  units: [Int],
) -> Bool {
  stops = dues_of(division, accounts)
  divides_all(division, accounts, new_money, rule)
    and if whole_cost(division, accounts) <= new_money {
      rounding.are_rounded(division, accounts, [], units)
    } else {
      any level: Formula {
        takes_the_money(level, accounts, stops, new_money, rule)
          and rounding.are_rounded(level, accounts, stops, units)
      }
    }
}
