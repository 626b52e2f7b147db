// The contested garment equalizes halves of claims, so it counts in half units, where the other
// rules count in whole ones. These helpers let the same code do both.

import big { Integer }
import ./fraction { Fraction, ratio }

// Amounts are counted in this many parts of a unit. With 2, a vessel that's as tall as a claim
// stands for half of it.
pub type Parts = Int where 1 <= it <= 2

// Returns how much of a vessel of this height the amount fills.
pub fn in_parts(amount: Int, parts: Parts, height: Int) -> Int {
  proved require amount >= 0
  claim result == min(amount * parts, height)

  Int(min(i128(amount) * parts, i128(height)))
}

pub fn from_parts(amount: i128, parts: Parts) -> Fraction {
  claim result.value().equals(ratio(amount, parts))

  fraction.reduced(Integer.from_i128(amount), Integer.from_int(parts))
}
