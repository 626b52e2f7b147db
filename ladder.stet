// Shares an amount equally, except that nobody gets more than their claim. Think of water that's
// poured into connected vessels, each as tall as one claim: it stands at the same level in all
// those that aren't full. Three of the four rules come down to finding that level.

import big { Integer }

// The claims from smallest to largest. running[k] is the total of the first k of them.
pub type Ladder { pub readonly rungs: List<Int>, running: List<i128> }
  claim every rung in @rungs { rung >= 0 }
  claim @rungs.sorted((a, b) => a < b)
  claim @running.size == @rungs.size + 1
  claim every k in 0..@running.size { @running[k] == @rungs[..k].sum() }

// The height top / bottom, which needn't be in lowest terms.
pub data Level { top: Integer, bottom: Integer }

pub fn Ladder.new(claims: [Int]) -> Ladder {
  proved require every claimed in claims { claimed >= 0 }
  claim is_permutation(result.rungs, claims)

  rungs = claims.sorted()
  var running = List<i128>(), total: i128 = 0
  running.reserve(rungs.size + 1)
  running.push(0)
  for at, rung in rungs {
    invariant total == rungs[..at].sum() and running.size == at + 1

    total += rung
    running.push(total)
  }

  Ladder { rungs, running }
}

pub fn Ladder.total(self) -> i128 {
  claim result == @rungs.sum()
  claim 0 <= result <= 1 << 120

  proof sum_bounds(@rungs, rung => rung, 0, Int.max_value())
  @running[@rungs.size]
}

// Returns the amount that brings the level up to this height.
pub fn Ladder.amount_at(self, height: Int) -> i128 {
  claim result == held(@rungs, height, 1)
  claim if height >= 0 { 0 <= result <= @rungs.sum() }
  claim never panics

  full = @rungs.partition_point(rung => rung < height)
  proof held_in_two_parts(@rungs, full, height, 1)
  proof sum_bounds(@rungs[..full], rung => rung, 0, Int.max_value())
  @running[full] + i128(height) * (@rungs.size - full)
}

// Returns the level that the amount top / bottom reaches.
pub fn Ladder.level(self, top: Integer, bottom: Integer) -> Level {
  proved require @rungs.size > 0 and bottom.value() > 0
  proved require 0 <= top.value() <= @rungs.sum() * bottom.value()
  claim result.top.value() >= 0 and 0 < result.bottom.value() <= @rungs.size * bottom.value()
  claim held(@rungs, result.top.value(), result.bottom.value()) * bottom.value()
    == top.value() * result.bottom.value()

  units = top.div_rem_floor(bottom)?.quotient.to_i128() else panic("the amount fits in the claims")

  // The largest claim is never counted as full, so there's always someone to share what's left.
  smaller = @rungs[..@rungs.size - 1]
  full = smaller.partition_point(rung => @amount_at(rung) <= units)
  prove full == 0 or @amount_at(smaller[full - 1]) <= units
  prove full == smaller.size or @amount_at(smaller[full]) > units
  left = top.sub(Integer.from_i128(@running[full]).mul(bottom))
  proof rest_is_shared_equally(@rungs, full, top.value(), bottom.value())
  Level { top: left, bottom: bottom.mul_int(@rungs.size - full) }
}

// What the vessels hold at the level top / bottom, times bottom.
pub spec fn held(claims: [Int], top: Int, bottom: Int) -> Int {
  claims.sum(claimed => min(claimed * bottom, top))
}

proof fn held_in_two_parts(rungs: [Int], full: Int, top: Int, bottom: Int) {
  require 0 <= full <= rungs.size
  require every rung in rungs[..full] { rung * bottom <= top }
  require every rung in rungs[full..] { rung * bottom >= top }
  claim held(rungs, top, bottom) == rungs[..full].sum() * bottom + top * (rungs.size - full)

  sum_scaled(rungs[..full], bottom, rung => rung, rung => min(rung * bottom, top))
  sum_bounds(rungs[full..], rung => min(rung * bottom, top), top, top)
}

// If the amount top / bottom fills the first few vessels and overflows none of the others, then
// those others share what's left equally.
proof fn rest_is_shared_equally(rungs: [Int], full: Int, top: Int, bottom: Int) {
  left = top - rungs[..full].sum() * bottom
  divisor = bottom * (rungs.size - full)

  require 0 <= full < rungs.size, bottom > 0, 0 <= top <= rungs.sum() * bottom
  require rungs.sorted((a, b) => a < b), every rung in rungs { rung >= 0 }
  require full == 0 or held(rungs, rungs[full - 1], 1) * bottom <= top
  require full == rungs.size - 1 or held(rungs, rungs[full], 1) * bottom >= top

  claim left >= 0 and divisor > 0
  claim held(rungs, left, divisor) * bottom == top * divisor

  if full > 0 { held_in_two_parts(rungs, full, rungs[full - 1], 1) }
  held_in_two_parts(rungs, full, rungs[full], 1)

  // The new level is no higher than the first vessel that isn't full.
  prove left <= rungs[full] * divisor
  held_in_two_parts(rungs, full, left, divisor)
}
