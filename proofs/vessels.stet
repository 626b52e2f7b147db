// While no vessel of the ladder becomes full, what each one holds is a straight line in the amount
// that's poured: a full one holds its claim, and the others share the rest equally.

import ../fraction { Ratio, ratio }
import ../ladder { held }
import ./treatments { level_shows_amount }

// The value (offset + slope * x) / divisor, for each x.
pub spec data Line { offset: Int, slope: Int, divisor: Int }

pub spec fn Line.at(self, x: Ratio) -> Ratio {
  ratio(@offset * x.bottom + @slope * x.top, @divisor * x.bottom)
}

// Whether pouring the amount `mark` fills this claim's vessel.
pub spec fn is_full(claims: [Int], claimed: Int, mark: Ratio) -> Bool {
  held(claims, claimed, 1) * mark.bottom <= mark.top
}

// Whether the amount fills the vessels that the mark does, and overflows none of the others.
pub spec fn fills_the_same(claims: [Int], mark: Ratio, amount: Ratio) -> Bool {
  every claimed in claims {
    filling = held(claims, claimed, 1) * amount.bottom
    if is_full(claims, claimed, mark) { filling <= amount.top } else { amount.top <= filling }
  }
}

// What a claim's vessel holds, for each amount that fills the same vessels as the mark.
pub spec fn contents(claims: [Int], claimed: Int, mark: Ratio) -> Line {
  if is_full(claims, claimed, mark) { return Line { offset: claimed, slope: 0, divisor: 1 } }
  Line {
    offset: -claims.sum(each => if is_full(claims, each, mark) { each } else { 0 }),
    slope: 1,
    divisor: claims.count(each => not is_full(claims, each, mark)),
  }
}

pub proof fn contents_follow_the_line(
  claims: [Int],
  claimed: Int,
  mark: Ratio,
  amount: Ratio,
  level: Ratio,
) {
  line = contents(claims, claimed, mark)
  mine = min(claimed * level.bottom, level.top)

  require claims.has(claimed), every each in claims { each >= 0 }
  require level.top >= 0, level.bottom > 0, amount.bottom > 0
  require held(claims, level.top, level.bottom) * amount.bottom == amount.top * level.bottom
  require fills_the_same(claims, mark, amount)

  claim line.divisor > 0 and ratio(mine, level.bottom).equals(line.at(amount))

  if is_full(claims, claimed, mark) {
    level_shows_amount(claims, claimed, level.top, level.bottom, amount.top, amount.bottom)
  } else {
    prove every each in claims {
      min(each * level.bottom, level.top)
        == if is_full(claims, each, mark) { each * level.bottom } else { mine }
    } by {
      level_shows_amount(claims, each, level.top, level.bottom, amount.top, amount.bottom)
      holds_the_most(claims, claimed, each, amount, level)
      holds_the_most(claims, each, claimed, amount, level)
    }

    full_and_rising(claims, claims, mark, level, mine)
  }
}

// No vessel holds more than one that hasn't overflowed.
proof fn holds_the_most(claims: [Int], claimed: Int, other: Int, amount: Ratio, level: Ratio) {
  require claims.has(other), level.bottom > 0, amount.bottom > 0
  require held(claims, level.top, level.bottom) * amount.bottom == amount.top * level.bottom
  claim if amount.top <= held(claims, claimed, 1) * amount.bottom {
    min(other * level.bottom, level.top) <= min(claimed * level.bottom, level.top)
  }

  held_past(claims, claimed, other, level)
}

// It takes more to raise the level past a height than to reach it, if some vessel is taller.
proof fn held_past(claims: [Int], height: Int, other: Int, level: Ratio) {
  at_level = held(claims, level.top, level.bottom)
  at_height = held(claims, height, 1) * level.bottom

  require level.bottom > 0

  claim if level.top > height * level.bottom {
    at_level >= at_height and if other > height and claims.has(other) { at_level > at_height }
  }

  if claims.size > 0 { held_past(claims[..claims.size - 1], height, other, level) }
}

// Adds up some of the vessels, when each is full or else holds the same.
proof fn full_and_rising(claims: [Int], vessels: [Int], mark: Ratio, level: Ratio, same: Int) {
  require every each in vessels {
    min(each * level.bottom, level.top)
      == if is_full(claims, each, mark) { each * level.bottom } else { same }
  }

  claim held(vessels, level.top, level.bottom)
    == vessels.sum(each => if is_full(claims, each, mark) { each } else { 0 }) * level.bottom
      + vessels.count(each => not is_full(claims, each, mark)) * same

  if vessels.size > 0 {
    full_and_rising(claims, vessels[..vessels.size - 1], mark, level, same)
  }
}
