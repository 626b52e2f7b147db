// Why those who are below a level are the first few in the line, so that two running totals tell
// what they lack.

part of lineup

spec fn is_reached(accounts: [Account], stops: [Account], amount: Int, account: Account) -> Bool {
  room(accounts, stops, account.paid, account.claimed) <= amount * account.claimed
}

// Whether the amount reaches the account before this position in the line, and not the one at it.
spec fn is_cut(
  accounts: [Account],
  stops: [Account],
  amount: Int,
  line: [Account],
  at: Int,
) -> Bool {
  0 <= at <= line.size
    and (at == 0 or is_reached(accounts, stops, amount, line[at - 1]))
    and (at == line.size or not is_reached(accounts, stops, amount, line[at]))
}

// Whether the account has been paid no more than the fraction top / bottom of its claim.
spec fn is_at_most(account: Account, top: Int, bottom: Int) -> Bool {
  account.paid * bottom <= account.claimed * top
}

spec fn is_at_least(account: Account, top: Int, bottom: Int) -> Bool {
  account.paid * bottom >= account.claimed * top
}

proof fn can_be_sorted(line: [Account]) {
  require every account in line { account.claimed > 0 }
  claim is_strict_weak_order(line, is_behind)
}

// If the level is between two neighbors, then only those before that point lack anything.
proof fn lack_of_the_first(line: [Account], count: Int, top: Int, bottom: Int) {
  require 0 <= count <= line.size, bottom > 0
  require line.sorted(is_behind), every account in line { account.claimed > 0 }
  require count == 0 or is_at_most(line[count - 1], top, bottom)
  require count == line.size or is_at_least(line[count], top, bottom)
  claim lack(line, top, bottom)
    == sum_claimed(line[..count]) * top - sum_paid(line[..count]) * bottom

  lack_on_one_side(line[..count], top, bottom)
  lack_on_one_side(line[count..], top, bottom)
}

proof fn lack_on_one_side(line: [Account], top: Int, bottom: Int) {
  claim if every account in line { is_at_most(account, top, bottom) } {
    lack(line, top, bottom) == sum_claimed(line) * top - sum_paid(line) * bottom
  }

  claim if every account in line { is_at_least(account, top, bottom) } {
    lack(line, top, bottom) == 0
  }

  if line.size > 0 { lack_on_one_side(line[..line.size - 1], top, bottom) }
}

spec fn is_line(accounts: [Account], line: [Account]) -> Bool {
  line.sorted(is_behind)
    and every account in line { account.claimed > 0 }
    and is_permutation(line, accounts.filter(account => account.claimed > 0))
}

proof fn line_lacks_the_same(accounts: [Account], line: [Account], top: Int, bottom: Int) {
  require is_line(accounts, line)
  claim lack(line, top, bottom) == lack(accounts, top, bottom)

  empty_claims_count_for_nothing(accounts, top, bottom)
}

// The levels on either side of a position in the line. Past its ends, they're 0 and 1.
spec fn level_before(line: [Account], at: Int) -> Ratio {
  if 0 < at <= line.size { ratio(line[at - 1].paid, line[at - 1].claimed) } else { ratio(0, 1) }
}

spec fn level_at(line: [Account], at: Int) -> Ratio {
  if 0 <= at < line.size { ratio(line[at].paid, line[at].claimed) } else { ratio(1, 1) }
}

spec fn is_affordable(accounts: [Account], stops: [Account], amount: Int, level: Ratio) -> Bool {
  room(accounts, stops, level.top, level.bottom) <= amount * level.bottom
}

// Between the last level that the amount reaches in either line and the first that it doesn't, the
// same accounts are being topped up, so those share all that's left of it.
proof fn those_between_share_it(
  accounts: [Account],
  stops: [Account],
  starting: [Account],
  started: Int,
  stopping: [Account],
  stopped: Int,
  amount: Int,
) {
  paid = sum_paid(starting[..started]) - sum_paid(stopping[..stopped])
  claimed = sum_claimed(starting[..started]) - sum_claimed(stopping[..stopped])

  require are_stops(accounts, stops), 0 <= amount < room(accounts, stops, 1, 1)
  require is_line(accounts, starting), is_line(stops, stopping)
  require is_cut(starting, stopping, amount, starting, started)
  require is_cut(starting, stopping, amount, stopping, stopped)

  claim 0 <= paid + amount <= claimed and claimed > 0
  claim room(accounts, stops, paid + amount, claimed) == amount * claimed

  cut_is_affordable(accounts, stops, starting, stopping, amount, starting, started)
  cut_is_affordable(accounts, stops, starting, stopping, amount, stopping, stopped)
  (a, b) = (level_before(starting, started), level_before(stopping, stopped))
  (c, d) = (level_at(starting, started), level_at(stopping, stopped))
  low = if a.is_at_most(b) { b } else { a }
  high = if c.is_at_most(d) { c } else { d }
  if high.is_at_most(low) { lower_is_affordable(accounts, stops, amount, high, low) }

  found = ratio(paid + amount, claimed)
  room_is_straight(accounts, stops, starting, started, stopping, stopped, low, high, low)
  room_is_straight(accounts, stops, starting, started, stopping, stopped, low, high, high)
  crossing_is_between(claimed, paid + amount, low, high)
  room_is_straight(accounts, stops, starting, started, stopping, stopped, low, high, found)
}

proof fn cut_is_affordable(
  accounts: [Account],
  stops: [Account],
  starting: [Account],
  stopping: [Account],
  amount: Int,
  line: [Account],
  at: Int,
) {
  (before, after) = (level_before(line, at), level_at(line, at))

  require is_line(accounts, starting), is_line(stops, stopping)
  require 0 <= amount < room(accounts, stops, 1, 1), is_cut(starting, stopping, amount, line, at)
  require every account in line { account.claimed > 0 }

  claim is_affordable(accounts, stops, amount, before)
    and not is_affordable(accounts, stops, amount, after)
  claim 0 <= before.top and before.bottom > 0 and after.top <= after.bottom and after.bottom > 0

  line_lacks_the_same(accounts, starting, before.top, before.bottom)
}

proof fn lower_is_affordable(
  accounts: [Account],
  stops: [Account],
  amount: Int,
  low: Ratio,
  high: Ratio,
) {
  require are_stops(accounts, stops), low.bottom > 0, high.bottom > 0, low.is_at_most(high)
  require is_affordable(accounts, stops, amount, high)
  claim is_affordable(accounts, stops, amount, low)

  room_rises(accounts, stops, low, high)
  scaled.is_transitive(
    ratio(room(accounts, stops, low.top, low.bottom), low.bottom),
    ratio(room(accounts, stops, high.top, high.bottom), high.bottom),
    ratio(amount, 1),
  )
}

proof fn room_rises(accounts: [Account], stops: [Account], low: Ratio, high: Ratio) {
  require are_stops(accounts, stops), low.bottom > 0, high.bottom > 0, low.is_at_most(high)
  claim room(accounts, stops, low.top, low.bottom) * high.bottom
    <= room(accounts, stops, high.top, high.bottom) * low.bottom

  if accounts.size > 0 {
    last = accounts.size - 1
    room_rises(accounts[..last], stops[..min(stops.size, last)], low, high)
    one_room_rises(accounts[last], stops.get(last) else accounts[last], low, high)
  }
}

spec fn lack_at(account: Account, level: Ratio) -> Int {
  max(account.claimed * level.top - account.paid * level.bottom, 0)
}

proof fn one_room_rises(account: Account, stop: Account, low: Ratio, high: Ratio) {
  require stop.claimed == account.claimed, stop.paid >= account.paid
  require low.bottom > 0, high.bottom > 0, low.is_at_most(high)
  claim lack_at(account, low) * high.bottom <= lack_at(account, high) * low.bottom
  claim (lack_at(account, low) - lack_at(stop, low)) * high.bottom
    <= (lack_at(account, high) - lack_at(stop, high)) * low.bottom

  scaling_keeps_order(low.top * high.bottom, high.top * low.bottom, account.claimed)
  scaling_keeps_order(account.paid, stop.paid, low.bottom * high.bottom)
}

proof fn room_is_straight(
  accounts: [Account],
  stops: [Account],
  starting: [Account],
  started: Int,
  stopping: [Account],
  stopped: Int,
  low: Ratio,
  high: Ratio,
  level: Ratio,
) {
  require is_line(accounts, starting), is_line(stops, stopping)
  require 0 <= started <= starting.size, 0 <= stopped <= stopping.size
  require low.bottom > 0, high.bottom > 0, level.bottom > 0
  require level_before(starting, started).is_at_most(low),
    level_before(stopping, stopped).is_at_most(low)
  require high.is_at_most(level_at(starting, started)), high.is_at_most(level_at(stopping, stopped))
  require low.is_at_most(level), level.is_at_most(high)
  claim room(accounts, stops, level.top, level.bottom)
    == (sum_claimed(starting[..started]) - sum_claimed(stopping[..stopped])) * level.top
      - (sum_paid(starting[..started]) - sum_paid(stopping[..stopped])) * level.bottom

  lack_of_the_first(starting, started, level.top, level.bottom)
  line_lacks_the_same(accounts, starting, level.top, level.bottom)

  lack_of_the_first(stopping, stopped, level.top, level.bottom)
}

// A line that's at most the target at one level, and above it at a higher one, crosses it between.
proof fn crossing_is_between(slope: Int, target: Int, low: Ratio, high: Ratio) {
  require low.top >= 0,
    low.bottom > 0,
    high.top <= high.bottom,
    high.bottom > 0,
    low.is_at_most(high)
  require slope * low.top <= target * low.bottom, slope * high.top > target * high.bottom
  claim slope > 0 and 0 <= target <= slope
  claim low.is_at_most(ratio(target, slope)) and ratio(target, slope).is_at_most(high)
}

// A claim of 0 neither lacks nor is owed anything, so the line can leave it out.
proof fn empty_claims_count_for_nothing(accounts: [Account], top: Int, bottom: Int) {
  others = accounts.filter(account => account.claimed > 0)

  claim lack(others, top, bottom) == lack(accounts, top, bottom)

  if accounts.size > 0 {
    empty_claims_count_for_nothing(accounts[..accounts.size - 1], top, bottom)
  }
}
