// Why those who are below a level are the first few in the line, so that two running totals tell
// what they lack.

part of lineup

spec fn is_reached(starts: [Mark], stops: [Mark], amount: Int, mark: Mark) -> Bool {
  room(starts, stops, mark.units, mark.claimed) <= amount * mark.claimed
}

// Whether the amount reaches the mark before this position in the line, and not the one at it.
spec fn is_cut(starts: [Mark], stops: [Mark], amount: Int, line: [Mark], at: Int) -> Bool {
  0 <= at <= line.size
    and (at == 0 or is_reached(starts, stops, amount, line[at - 1]))
    and (at == line.size or not is_reached(starts, stops, amount, line[at]))
}

// Whether the mark holds no more than the fraction top / bottom of its claim.
spec fn is_at_most(mark: Mark, top: Int, bottom: Int) -> Bool {
  mark.units * bottom <= mark.claimed * top
}

spec fn is_at_least(mark: Mark, top: Int, bottom: Int) -> Bool {
  mark.units * bottom >= mark.claimed * top
}

proof fn sums_are_bounded(marks: [Mark]) {
  claim 0 <= sum_units(marks) <= sum_claimed(marks) <= marks.size * Int.max_value()
}

proof fn can_be_sorted(line: [Mark]) {
  require every mark in line { mark.claimed > 0 }
  claim is_strict_weak_order(line, is_behind)
}

// If the level is between two neighbors, then only those before that point lack anything.
proof fn lack_of_the_first(line: [Mark], count: Int, top: Int, bottom: Int) {
  require 0 <= count <= line.size, bottom > 0
  require line.sorted(is_behind), every mark in line { mark.claimed > 0 }
  require count == 0 or is_at_most(line[count - 1], top, bottom)
  require count == line.size or is_at_least(line[count], top, bottom)
  claim lack(line, top, bottom)
    == sum_claimed(line[..count]) * top - sum_units(line[..count]) * bottom

  lack_on_one_side(line[..count], top, bottom)
  lack_on_one_side(line[count..], top, bottom)
}

proof fn lack_on_one_side(line: [Mark], top: Int, bottom: Int) {
  claim if every mark in line { is_at_most(mark, top, bottom) } {
    lack(line, top, bottom) == sum_claimed(line) * top - sum_units(line) * bottom
  }

  claim if every mark in line { is_at_least(mark, top, bottom) } { lack(line, top, bottom) == 0 }

  if line.size > 0 { lack_on_one_side(line[..line.size - 1], top, bottom) }
}

spec fn is_line(marks: [Mark], line: [Mark]) -> Bool {
  line.sorted(is_behind)
    and every mark in line { mark.claimed > 0 }
    and is_permutation(line, marks.filter(mark => mark.claimed > 0))
}

proof fn line_lacks_the_same(marks: [Mark], line: [Mark], top: Int, bottom: Int) {
  require is_line(marks, line)
  claim lack(line, top, bottom) == lack(marks, top, bottom)

  empty_claims_count_for_nothing(marks, top, bottom)
}

// The levels on either side of a position in the line. Past its ends, they're 0 and 1.
spec fn level_before(line: [Mark], at: Int) -> Ratio {
  if 0 < at <= line.size { ratio(line[at - 1].units, line[at - 1].claimed) } else { ratio(0, 1) }
}

spec fn level_at(line: [Mark], at: Int) -> Ratio {
  if 0 <= at < line.size { ratio(line[at].units, line[at].claimed) } else { ratio(1, 1) }
}

spec fn is_affordable(starts: [Mark], stops: [Mark], amount: Int, level: Ratio) -> Bool {
  room(starts, stops, level.top, level.bottom) <= amount * level.bottom
}

// Between the last level that the amount reaches in either line and the first that it doesn't, the
// same claims are being topped up, so those share all that's left of it.
proof fn those_between_share_it(
  starts: [Mark],
  stops: [Mark],
  starting: [Mark],
  started: Int,
  stopping: [Mark],
  stopped: Int,
  amount: Int,
) {
  units = sum_units(starting[..started]) - sum_units(stopping[..stopped])
  claimed = sum_claimed(starting[..started]) - sum_claimed(stopping[..stopped])

  require come_after(starts, stops), 0 <= amount < room(starts, stops, 1, 1)
  require is_line(starts, starting), is_line(stops, stopping)
  require is_cut(starting, stopping, amount, starting, started)
  require is_cut(starting, stopping, amount, stopping, stopped)

  claim 0 <= units + amount <= claimed and claimed > 0
  claim room(starts, stops, units + amount, claimed) == amount * claimed

  cut_is_affordable(starts, stops, starting, stopping, amount, starting, started)
  cut_is_affordable(starts, stops, starting, stopping, amount, stopping, stopped)
  (a, b) = (level_before(starting, started), level_before(stopping, stopped))
  (c, d) = (level_at(starting, started), level_at(stopping, stopped))
  low = if a.is_at_most(b) { b } else { a }
  high = if c.is_at_most(d) { c } else { d }
  if high.is_at_most(low) { lower_is_affordable(starts, stops, amount, high, low) }

  found = ratio(units + amount, claimed)
  room_is_straight(starts, stops, starting, started, stopping, stopped, low, high, low)
  room_is_straight(starts, stops, starting, started, stopping, stopped, low, high, high)
  crossing_is_between(claimed, units + amount, low, high)
  room_is_straight(starts, stops, starting, started, stopping, stopped, low, high, found)
}

proof fn cut_is_affordable(
  starts: [Mark],
  stops: [Mark],
  starting: [Mark],
  stopping: [Mark],
  amount: Int,
  line: [Mark],
  at: Int,
) {
  (before, after) = (level_before(line, at), level_at(line, at))

  require is_line(starts, starting), is_line(stops, stopping)
  require 0 <= amount < room(starts, stops, 1, 1), is_cut(starting, stopping, amount, line, at)
  require every mark in line { mark.claimed > 0 }

  claim is_affordable(starts, stops, amount, before)
    and not is_affordable(starts, stops, amount, after)
  claim 0 <= before.top and before.bottom > 0 and after.top <= after.bottom and after.bottom > 0

  line_lacks_the_same(starts, starting, before.top, before.bottom)
}

proof fn lower_is_affordable(starts: [Mark], stops: [Mark], amount: Int, low: Ratio, high: Ratio) {
  require come_after(starts, stops), low.bottom > 0, high.bottom > 0, low.is_at_most(high)
  require is_affordable(starts, stops, amount, high)
  claim is_affordable(starts, stops, amount, low)

  room_rises(starts, stops, low, high)
  scaled.is_transitive(
    ratio(room(starts, stops, low.top, low.bottom), low.bottom),
    ratio(room(starts, stops, high.top, high.bottom), high.bottom),
    ratio(amount, 1),
  )
}

proof fn room_rises(starts: [Mark], stops: [Mark], low: Ratio, high: Ratio) {
  require come_after(starts, stops), low.bottom > 0, high.bottom > 0, low.is_at_most(high)
  claim room(starts, stops, low.top, low.bottom) * high.bottom
    <= room(starts, stops, high.top, high.bottom) * low.bottom

  if starts.size > 0 {
    last = starts.size - 1
    room_rises(starts[..last], stops[..min(stops.size, last)], low, high)
    one_room_rises(starts[last], stops.get(last) else starts[last], low, high)
  }
}

spec fn lack_at(mark: Mark, level: Ratio) -> Int {
  max(mark.claimed * level.top - mark.units * level.bottom, 0)
}

proof fn one_room_rises(mark: Mark, stop: Mark, low: Ratio, high: Ratio) {
  require stop.claimed == mark.claimed, stop.units >= mark.units
  require low.bottom > 0, high.bottom > 0, low.is_at_most(high)
  claim lack_at(mark, low) * high.bottom <= lack_at(mark, high) * low.bottom
  claim (lack_at(mark, low) - lack_at(stop, low)) * high.bottom
    <= (lack_at(mark, high) - lack_at(stop, high)) * low.bottom

  scaling_keeps_order(low.top * high.bottom, high.top * low.bottom, mark.claimed)
  scaling_keeps_order(mark.units, stop.units, low.bottom * high.bottom)
}

proof fn room_is_straight(
  starts: [Mark],
  stops: [Mark],
  starting: [Mark],
  started: Int,
  stopping: [Mark],
  stopped: Int,
  low: Ratio,
  high: Ratio,
  level: Ratio,
) {
  require is_line(starts, starting), is_line(stops, stopping)
  require 0 <= started <= starting.size, 0 <= stopped <= stopping.size
  require low.bottom > 0, high.bottom > 0, level.bottom > 0
  require level_before(starting, started).is_at_most(low),
    level_before(stopping, stopped).is_at_most(low)
  require high.is_at_most(level_at(starting, started)), high.is_at_most(level_at(stopping, stopped))
  require low.is_at_most(level), level.is_at_most(high)
  claim room(starts, stops, level.top, level.bottom)
    == (sum_claimed(starting[..started]) - sum_claimed(stopping[..stopped])) * level.top
      - (sum_units(starting[..started]) - sum_units(stopping[..stopped])) * level.bottom

  lack_of_the_first(starting, started, level.top, level.bottom)
  line_lacks_the_same(starts, starting, level.top, level.bottom)

  lack_of_the_first(stopping, stopped, level.top, level.bottom)
}

// A line that's at most the target at one level, and above it at a higher one, crosses it between.
proof fn crossing_is_between(slope: Int, target: Int, low: Ratio, high: Ratio) {
  require low.top >= 0,
    low.bottom > 0,
    high.top <= high.bottom,
    high.bottom > 0,
    low.is_at_most(high)
  require slope * low.top <= target * low.bottom, slope * high.top > target * high.bottom
  claim slope > 0 and 0 <= target <= slope
  claim low.is_at_most(ratio(target, slope)) and ratio(target, slope).is_at_most(high)
}

// A claim of 0 neither lacks nor is owed anything, so the line can leave it out.
proof fn empty_claims_count_for_nothing(marks: [Mark], top: Int, bottom: Int) {
  others = marks.filter(mark => mark.claimed > 0)

  claim lack(others, top, bottom) == lack(marks, top, bottom)

  if marks.size > 0 {
    empty_claims_count_for_nothing(marks[..marks.size - 1], top, bottom)
  }
}
