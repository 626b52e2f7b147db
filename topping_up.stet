// Tops accounts up to their awards at one level, and finds the level at which that takes just the
// money that there is. Exact rounds, whole rounds and divisions with a limit all come down to this.

part proofs/topping_up

import big { Integer }
import ./account { Account, claims_of, payable, scaled_cost, short_of_half, sum_owed }
import ./band { Band }
import ./halves { Parts, in_parts }
import ./ladder { Level, held }
import ./lineup { Mark, lack }
import ./proofs/scaled
import ./rules { Formula, Rule, Shape }
import ./stops { are_stops, room_below_half, scaled_cost_up_to, sum_room, total_room }

// Returns a formula whose top-ups add up to the money, or to all that there's room for if that's
// less. No top-up goes past its stop. For no stops, pass `[]`.
pub fn solve(accounts: [Account], stops: [Int], money: Int, rule: Rule) -> Formula {
  proved require are_stops(accounts, stops), money >= 0
  claim takes_the_money(result, accounts, stops, money, rule) and result.scale() <= i128.max_value()
  claim if stops.size == 0 {
    scaled_cost(result, accounts) == payable(accounts, money) * result.scale()
  }

  missing = total_room(accounts, stops) - money
  proof vessels_add_up(accounts, stops)
  (shape, level): (Shape, Level) = match rule {
    _ if missing <= 0 => (:in_full, Level { top: Integer.from_int(0), bottom: Integer.from_int(1) })
    :equal_awards => (:capped_award, gains(accounts, stops, 1).level(money))
    :equal_losses => (:capped_loss, losses(accounts, stops, 1).level(missing))
    :proportional =>
      (:proportion, lineup.level(paid_marks(accounts), stop_marks(accounts, stops), money))
    :contested_garment => {
      // Money that just fills the half claims can stand for a range of supplies. The level is the
      // lowest of them, so it isn't past half of the total, and ties go to the larger claim.
      first_halves = gains(accounts, stops, 2)
      halves = 2 * i128(money)
      if halves <= first_halves.total() {
        (:half_capped_award, first_halves.level(halves))
      } else {
        (:half_capped_loss, losses(accounts, stops, 2).level(2 * missing))
      }
    }
  }

  formula = Formula.new(shape, level)
  proof level_takes_the_money(formula, accounts, stops, money)
  formula
}

// The vessels that hold the top-ups while awards are equalized.
pub fn gains(accounts: [Account], stops: [Int], parts: Parts) -> Band {
  proved require are_stops(accounts, stops)
  claim is_permutation(result.floors.rungs, floors_of(accounts, parts))
  claim is_permutation(result.ceilings.rungs, ceilings_of(accounts, stops, parts))
  claim every level: Level {
    (top, bottom) = (level.top.value(), level.bottom.value())
    result.holds(top, bottom) == gains_hold(accounts, stops, parts, top, bottom)
  }

  claim every height: Int {
    stops.size > 0 or result.holds(height, 1) == gained(accounts, parts, height, 1)
  }

  floors = accounts.map(account => in_parts(account.paid, parts, account.claimed))
  ceilings = if stops.is_empty() {
    accounts.map(account => account.claimed)
  } else {
    List.filled_by(
      stops.size,
      i => in_parts(accounts[i].paid + stops[i], parts, accounts[i].claimed),
    )
  }

  prove floors == floors_of(accounts, parts) and ceilings == ceilings_of(accounts, stops, parts)
  Band.new(floors, ceilings)
}

// The vessels that hold the room that the top-ups leave unfilled, while losses are equalized.
pub fn losses(accounts: [Account], stops: [Int], parts: Parts) -> Band {
  proved require are_stops(accounts, stops)
  claim is_permutation(result.floors.rungs, depths_of(after_stops(accounts, stops), parts))
  claim is_permutation(result.ceilings.rungs, depths_of(accounts, parts))
  claim every level: Level {
    (top, bottom) = (level.top.value(), level.bottom.value())
    result.holds(top, bottom) == losses_hold(accounts, stops, parts, top, bottom)
  }

  claim every height: Int {
    stops.size > 0
      or sum_owed(accounts) * parts - result.holds(height, 1)
        == recovered(accounts, parts, height, 1)
  } by {
    depths_hold(accounts, parts, height, 1)
  }

  floors = List.filled_by(stops.size, i => {
    in_parts(accounts[i].owed() - stops[i], parts, accounts[i].claimed)
  })

  ceilings = accounts.map(account => in_parts(account.owed(), parts, account.claimed))
  prove floors == depths_of(after_stops(accounts, stops), parts)
  Band.new(floors, ceilings)
}

// The levels at which the top-ups start, in proportion.
pub fn paid_marks(accounts: [Account]) -> List<Mark> {
  claim result == marks_of(accounts)

  accounts.map(account => Mark { claimed: account.claimed, units: account.paid })
}

fn stop_marks(accounts: [Account], stops: [Int]) -> List<Mark> {
  proved require are_stops(accounts, stops)
  claim result == marks_of(after_stops(accounts, stops))

  List.filled_by(stops.size, i => Mark {
    claimed: accounts[i].claimed,
    units: accounts[i].paid + stops[i],
  })
}

// Claims are written in terms of these definitions, which are never compiled.

// Whether the formula is one of the rule's, and its top-ups come to the money or fill all the room.
pub spec fn takes_the_money(
  formula: Formula,
  accounts: [Account],
  stops: [Int],
  money: Int,
  rule: Rule,
) -> Bool {
  room = sum_room(accounts, stops)
  is_past_half = 2 * money > room_below_half(accounts, stops)
  equalizes_losses = rule == :equal_losses or (rule == :contested_garment and is_past_half)
  formula.suits(rule)
    and scaled_cost_up_to(formula, accounts, stops) == min(money, room) * formula.scale()
    and (formula.shape == :in_full) == (money >= room)
    and (formula.shape == :in_full or formula.caps_losses() == equalizes_losses)
}
