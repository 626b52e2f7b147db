// Pays a round in whole units. What each claimant is due, by one division of all the money, comes
// before any spare unit. Otherwise the same claimant could pay for the others' in every round.

part proofs/dues

import ./account {
  Account, accounts_add_up, are_opened, claims_of, payable, scaled_cost, short_of_half, sum_claimed,
  sum_owed, sum_paid, total_owed,
}
import ./band { Band }
import ./fraction { Fraction, Ratio, ratio }
import ./halves { Parts }
import ./ladder { Ladder, Level, held }
import ./lineup { room }
import ./promises { Payment, whole }
import ./proofs/scaled
import ./proofs/top_ups
import ./refusal { Refusal }
import ./round_promises { due, stopped_cost, stopped_top_up, total_due }
import ./rounding { whole_cost, whole_top_up }
import ./rounds { depths, depths_of, floors, floors_of, paid_mark, starts_of }
import ./rules { Formula, Rule, Shape }
import ./stops { are_stops, room_below_half, scaled_cost_up_to, sum_room, top_up_to, total_room }

pub fn payments(accounts: [Account], new_money: Int, rule: Rule) -> List<Int> fails Refusal {
  claim fails == (new_money < 0)
  claim if fails Refusal(refusal) { refusal == :negative_new_money }
  claim if succeeds { result.sum() == payable(accounts, new_money) }
  claim if succeeds {
    any division: Formula { are_paid(division, accounts, new_money, rule, result) }
  }

  if new_money < 0 { fail :negative_new_money }

  division = divide_all(accounts, new_money, rule)
  dues = accounts.map(account => amount_due(division, account))
  prove dues == dues_of(division, accounts)
  proof dues_add_up(division, accounts, new_money, rule)
  if total_room(accounts, dues) <= new_money {
    // Rounded down, the division's top-ups are just what's due.
    rounding.round(division, accounts, [], Int(min(i128(new_money), total_owed(accounts))))
  } else {
    rounding.round(solve(accounts, dues, new_money, rule), accounts, dues, new_money)
  }
}

// Returns the formula by which the rule divides all the money, old and new.
fn divide_all(accounts: [Account], new_money: Int, rule: Rule) -> Formula {
  proved require new_money >= 0
  claim divides_all(result, accounts, new_money, rule) and result.scale() <= i128.max_value()

  claims = Ladder.new(accounts.map(account => account.claimed))
  prove claims.rungs.sum() == sum_claimed(accounts) == claims_of(accounts).sum()
  all_money = claims.total() - total_owed(accounts) + new_money
  rules.solve(claims, rule, fraction.from_i128(all_money))
}

fn amount_due(division: Formula, account: Account) -> Int {
  claim result == whole_top_up(division, account)

  max(division.rounded_down(account.claimed) - account.paid, 0)
}

// Returns a formula whose top-ups add up to the new money, if nobody is brought past their stop.
fn solve(accounts: [Account], dues: [Int], new_money: Int, rule: Rule) -> Formula {
  proved require dues.size == accounts.size, are_stops(accounts, dues), 0 <= new_money < dues.sum()
  claim takes_the_money(result, accounts, dues, new_money, rule)
  claim result.scale() <= i128.max_value()

  stops =
    List.filled_by(dues.size, i => Account { ..accounts[i], paid: accounts[i].paid + dues[i] })
  missing = total_owed(accounts) - total_owed(stops) - new_money
  proof vessels_add_up(accounts, stops, 1)
  proof vessels_add_up(accounts, stops, 2)
  (shape, level): (Shape, Level) = match rule {
    :equal_awards => (:capped_award, gains(accounts, stops, 1).level(new_money))
    :equal_losses => (:capped_loss, losses(accounts, stops, 1).level(missing))
    :proportional =>
      (:proportion, lineup.level(accounts.map(paid_mark), stops.map(paid_mark), new_money))
    :contested_garment => {
      // As in an exact round, the level is only past half of the total if it has to be.
      first_halves = gains(accounts, stops, 2)
      halves = 2 * i128(new_money)
      if halves <= first_halves.total() {
        (:half_capped_award, first_halves.level(halves))
      } else {
        (:half_capped_loss, losses(accounts, stops, 2).level(2 * missing))
      }
    }
  }

  formula = Formula.new(shape, level)
  proof level_takes_the_money(formula, accounts, stops, new_money)
  formula
}

// The vessels that hold the payments while awards are equalized.
fn gains(accounts: [Account], stops: [Account], parts: Parts) -> Band {
  claim is_permutation(result.floors.rungs, floors_of(accounts, parts))
  claim is_permutation(result.ceilings.rungs, floors_of(stops, parts))
  claim every level: Level {
    (top, bottom) = (level.top.value(), level.bottom.value())
    result.holds(top, bottom) == gains_hold(accounts, stops, parts, top, bottom)
  }

  Band.new(floors(accounts, parts), floors(stops, parts))
}

// The vessels that hold what's still due after the round, while losses are equalized.
fn losses(accounts: [Account], stops: [Account], parts: Parts) -> Band {
  claim is_permutation(result.floors.rungs, depths_of(stops, parts))
  claim is_permutation(result.ceilings.rungs, depths_of(accounts, parts))
  claim every level: Level {
    (top, bottom) = (level.top.value(), level.bottom.value())
    result.holds(top, bottom) == losses_hold(accounts, stops, parts, top, bottom)
  }

  Band.new(depths(stops, parts), depths(accounts, parts))
}

// Claims are written in terms of these definitions, which are never compiled.

spec fn divides_all(formula: Formula, accounts: [Account], new_money: Int, rule: Rule) -> Bool {
  all_money = whole(sum_paid(accounts) + new_money)
  formula.suits(rule)
    and formula.hands_out(claims_of(accounts), all_money)
    and formula.suits_half(sum_claimed(accounts), all_money)
}

spec fn dues_of(division: Formula, accounts: [Account]) -> [Int] {
  accounts.map(account => whole_top_up(division, account))
}

spec fn takes_the_money(
  formula: Formula,
  accounts: [Account],
  stops: [Int],
  new_money: Int,
  rule: Rule,
) -> Bool {
  is_past_half = 2 * new_money > room_below_half(accounts, stops)
  formula.suits(rule)
    and formula.caps_losses()
      == (rule == :equal_losses or (rule == :contested_garment and is_past_half))
    and scaled_cost_up_to(formula, accounts, stops) == new_money * formula.scale()
}

// Whether `division` divides all the money, and the payments go by what that makes everyone due.
pub spec fn are_paid(
  division: Formula,
  accounts: [Account],
  new_money: Int,
  rule: Rule,
  units: [Int],
) -> Bool {
  stops = dues_of(division, accounts)
  divides_all(division, accounts, new_money, rule)
    and if whole_cost(division, accounts) <= new_money {
      rounding.are_rounded(division, accounts, [], units)
    } else {
      any level: Formula {
        takes_the_money(level, accounts, stops, new_money, rule)
          and rounding.are_rounded(level, accounts, stops, units)
      }
    }
}
