// Shares an amount equally among claimants who already have something. These are the ladder's
// vessels with raised floors: each takes no water until the level has passed its floor.

import big { Integer }
import ./ladder { Ladder, Level }

// A vessel holds what it would without a floor, less what its floor displaces. So it doesn't matter
// which floor goes with which ceiling.
pub type Band { floors: Ladder, ceilings: Ladder }

// Each floor has to be no higher than its ceiling.
pub fn Band.new(floors: [Int], ceilings: [Int]) -> Band {
  proved require every floor in floors { floor >= 0 }
  proved require every ceiling in ceilings { ceiling >= 0 }

  Band { floors: Ladder.new(floors), ceilings: Ladder.new(ceilings) }
}

// Returns the amount that fills every vessel.
pub fn Band.total(self) -> i128 { @ceilings.total() - @floors.total() }

// Returns the amount that brings the level up to this height.
pub fn Band.amount_at(self, height: Int) -> i128 {
  proved require height >= 0

  @ceilings.amount_at(height) - @floors.amount_at(height)
}

// Returns the lowest level that takes this amount, which can't be more than the total.
pub fn Band.level(self, amount: i128) -> Level {
  if amount == 0 {
    return Level { top: Integer.from_int(0), bottom: Integer.from_int(1) }
  }

  var low = 0, high = Int.max_value()
  while high - low > 1 {
    decreases high - low

    middle = low + (high - low) / 2
    if @amount_at(middle) < amount { low = middle } else { high = middle }
  }

  // Floors and ceilings are whole, so the same vessels are filling all the way from low to high.
  below = @amount_at(low)
  filling = Integer.from_i128(@amount_at(high) - below)
  Level { top: filling.mul_int(low).add(Integer.from_i128(amount - below)), bottom: filling }
}
