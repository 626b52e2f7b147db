// Shares an amount equally among claimants who already have something. These are the ladder's
// vessels with raised floors: each takes no water until the level has passed its floor.

import big { Integer }
import ./ladder { Ladder, Level, held }

// A vessel holds what it would without a floor, less what its floor displaces. So it doesn't matter
// which floor goes with which ceiling.
pub type Band { pub readonly floors: Ladder, pub readonly ceilings: Ladder }

// Each floor has to be no higher than its ceiling. With no floors at all, each vessel starts at 0.
pub fn Band.new(floors: [Int], ceilings: [Int]) -> Band {
  proved require every floor in floors { floor >= 0 }
  proved require every ceiling in ceilings { ceiling >= 0 }
  claim is_permutation(result.floors.rungs, floors)
  claim is_permutation(result.ceilings.rungs, ceilings)

  Band { floors: Ladder.new(floors), ceilings: Ladder.new(ceilings) }
}

// Returns the amount that fills every vessel.
pub fn Band.total(self) -> i128 {
  claim result == @ceilings.rungs.sum() - @floors.rungs.sum()

  @ceilings.total() - @floors.total()
}

// Returns the amount that brings the level up to this height.
pub fn Band.amount_at(self, height: Int) -> i128 {
  proved require height >= 0
  claim result == @holds(height, 1) and -(1 << 120) <= result <= 1 << 120

  proof sum_bounds(@floors.rungs, rung => rung, 0, Int.max_value())
  proof sum_bounds(@ceilings.rungs, rung => rung, 0, Int.max_value())
  @ceilings.amount_at(height) - @floors.amount_at(height)
}

// Returns the lowest level that takes this amount, which can't be more than the total.
pub fn Band.level(self, amount: i128) -> Level {
  proved require 0 <= amount <= @ceilings.rungs.sum() - @floors.rungs.sum()
  claim result.top.value() >= 0 and 0 < result.bottom.value() <= 1 << 121
  claim @holds(result.top.value(), result.bottom.value()) == amount * result.bottom.value()

  if amount == 0 {
    return Level { top: Integer.from_int(0), bottom: Integer.from_int(1) }
  }

  // Without floors it's just a ladder, which finds its level in fewer steps.
  if @floors.rungs.is_empty() {
    return @ceilings.level(Integer.from_i128(amount), Integer.from_int(1))
  }

  var low = 0, high = Int.max_value()
  while high - low > 1 {
    invariant 0 <= low < high and @holds(low, 1) < amount <= @holds(high, 1)
    decreases high - low

    middle = low + (high - low) / 2
    if @amount_at(middle) < amount { low = middle } else { high = middle }
  }

  // Floors and ceilings are whole, so the same vessels are filling all the way from low to high.
  below = @amount_at(low)
  filling = Integer.from_i128(@amount_at(high) - below)
  proof held_between_heights(@floors.rungs, low, amount - below, filling.value())
  proof held_between_heights(@ceilings.rungs, low, amount - below, filling.value())
  Level { top: filling.mul_int(low).add(Integer.from_i128(amount - below)), bottom: filling }
}

// What the vessels hold at the level top / bottom, times bottom.
pub spec fn Band.holds(self, top: Int, bottom: Int) -> Int {
  held(@ceilings.rungs, top, bottom) - held(@floors.rungs, top, bottom)
}

// What's held is a straight line from one whole height to the next.
proof fn held_between_heights(rungs: [Int], low: Int, part: Int, parts: Int) {
  require 0 <= part <= parts
  claim held(rungs, parts * low + part, parts)
    == held(rungs, low, 1) * parts + (held(rungs, low + 1, 1) - held(rungs, low, 1)) * part

  if rungs.size > 0 {
    held_between_heights(rungs[..rungs.size - 1], low, part, parts)
  }
}
