// Shares an amount in proportion to the claims, among claimants who already have something. Those
// who have been paid the least fraction of their claim are first in line, and the others join them
// as that fraction, the level, rises to their own. Anyone who has a stop drops out again there.

part proofs/lineup

import big { Integer }
import ./fraction { Ratio, ratio }
import ./ladder { Level }
import ./proofs/scaled

// The level at which a claim holds this many units. One mark says where a claimant joins the
// others, and another where they drop out.
pub data Mark { claimed: Int, units: Int } where 0 <= units <= claimed

// Marks from the lowest level to the highest, without any claims of 0. claimed[k] and units[k] are
// the totals of the first k of them.
pub type Lineup { pub readonly marks: List<Mark>, claimed: List<i128>, units: List<i128> }
  claim every mark in @marks { mark.claimed > 0 }
  claim @marks.sorted(is_behind)
  claim @claimed.size == @marks.size + 1 and @units.size == @marks.size + 1
  claim every k in 0..@claimed.size { @claimed[k] == sum_claimed(@marks[..k]) }
  claim every k in 0..@units.size { @units[k] == sum_units(@marks[..k]) }

pub fn Lineup.new(take marks: List<Mark>) -> Lineup {
  claim is_permutation(result.marks, (old marks).filter(mark => mark.claimed > 0))
  claim every top: Int, bottom: Int {
    lack(result.marks, top, bottom) == lack(old marks, top, bottom)
  } by {
    empty_claims_count_for_nothing(old marks, top, bottom)
  }

  var line = marks
  line.retain(mark => mark.claimed > 0)
  proof can_be_sorted(line)
  line.sort_with(is_behind)

  var claimed: List<i128> = [0], units: List<i128> = [0]
  for at, mark in line {
    invariant claimed.size == at + 1 and units.size == at + 1
    invariant every k in 0..claimed.size { claimed[k] == sum_claimed(line[..k]) }
    invariant every k in 0..units.size { units[k] == sum_units(line[..k]) }

    proof sums_are_bounded(line[..at])
    claimed.push(claimed[at] + mark.claimed)
    units.push(units[at] + mark.units)
  }

  Lineup { marks: line, claimed, units }
}

// Returns the amount that brings the level up to this mark, times the mark's claim.
pub fn Lineup.scaled_amount_at(self, mark: Mark) -> Integer {
  proved require mark.claimed > 0
  claim result.value() == lack(@marks, mark.units, mark.claimed)
  claim never panics

  behind = @marks.partition_point(other => is_behind(other, mark))
  proof lack_of_the_first(@marks, behind, mark.units, mark.claimed)
  at_level = Integer.from_i128(@claimed[behind]).mul_int(mark.units)
  at_level.sub(Integer.from_i128(@units[behind]).mul_int(mark.claimed))
}

// Returns the level that the amount reaches, if everyone is topped up from their start to their
// stop, or to their claim if `stops` is empty. The amount has to be less than there's room for.
pub fn level(take starts: List<Mark>, take stops: List<Mark>, amount: Int) -> Level {
  proved require come_after(starts, stops)
  proved require 0 <= amount < room(starts, stops, 1, 1)
  claim 0 <= result.top.value() <= result.bottom.value() and 0 < result.bottom.value() <= 1 << 120
  claim room(old starts, old stops, result.top.value(), result.bottom.value())
    == amount * result.bottom.value()

  // A claimant takes a share once the level has reached their start, until it reaches their stop.
  (starting, stopping) = (Lineup.new(starts), Lineup.new(stops))
  started = count_reached(starting, stopping, amount, starting)
  stopped = count_reached(starting, stopping, amount, stopping)
  proof those_between_share_it(
    old starts,
    old stops,
    starting.marks,
    started,
    stopping.marks,
    stopped,
    amount,
  )
  proof sums_are_bounded(starting.marks[..started])
  proof sums_are_bounded(stopping.marks[..stopped])
  Level {
    top: Integer.from_i128(starting.units[started] - stopping.units[stopped] + amount),
    bottom: Integer.from_i128(starting.claimed[started] - stopping.claimed[stopped]),
  }
}

// Returns how many of the line's marks the amount brings the level up to.
fn count_reached(starting: Lineup, stopping: Lineup, amount: Int, line: Lineup) -> Int {
  claim is_cut(starting.marks, stopping.marks, amount, line.marks, result)

  count = line.marks.partition_point(mark => reaches(starting, stopping, amount, mark))

  // The proof only needs to know about the two marks on either side of the cut.
  prove count == 0 or reaches(starting, stopping, amount, line.marks[count - 1])

  // This is the one after it.
  prove count == line.marks.size or not reaches(starting, stopping, amount, line.marks[count])
  count
}

fn reaches(starting: Lineup, stopping: Lineup, amount: Int, mark: Mark) -> Bool {
  proved require mark.claimed > 0
  claim result == is_reached(starting.marks, stopping.marks, amount, mark)
  claim never panics

  needed = starting.scaled_amount_at(mark).sub(stopping.scaled_amount_at(mark))
  needed.compare(Integer.from_i128(i128(amount) * mark.claimed)) <= 0
}

// Whether a holds a smaller fraction of its claim than b.
fn is_behind(a: Mark, b: Mark) -> Bool { i128(a.units) * b.claimed < i128(b.units) * a.claimed }

// Claims are written in terms of these definitions, which are never compiled.

pub spec fn sum_claimed(marks: [Mark]) -> Int { marks.sum(mark => mark.claimed) }

pub spec fn sum_units(marks: [Mark]) -> Int { marks.sum(mark => mark.units) }

// Whether each stop is on the same claim as the start at its position, and is no lower.
pub spec fn come_after(starts: [Mark], stops: [Mark]) -> Bool {
  stops.size <= starts.size and every i in 0..stops.size {
    stops[i].claimed == starts[i].claimed and stops[i].units >= starts[i].units
  }
}

// What it takes to bring everyone up to the fraction top / bottom of their claim, times bottom.
pub spec fn lack(marks: [Mark], top: Int, bottom: Int) -> Int {
  marks.sum(mark => max(mark.claimed * top - mark.units * bottom, 0))
}

// The same, if nobody is brought past their stop.
pub spec fn room(starts: [Mark], stops: [Mark], top: Int, bottom: Int) -> Int {
  lack(starts, top, bottom) - lack(stops, top, bottom)
}
