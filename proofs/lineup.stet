// Why those who are below a level are the first few in the line, so that two running totals tell
// what they lack.

part of lineup

spec fn is_reached(line: [Account], amount: Int, account: Account) -> Bool {
  lack(line, account.paid, account.claimed) <= amount * account.claimed
}

// Whether the account has been paid no more than the fraction top / bottom of its claim.
spec fn is_at_most(account: Account, top: Int, bottom: Int) -> Bool {
  account.paid * bottom <= account.claimed * top
}

spec fn is_at_least(account: Account, top: Int, bottom: Int) -> Bool {
  account.paid * bottom >= account.claimed * top
}

proof fn can_be_sorted(line: [Account]) {
  require every account in line { account.claimed > 0 }
  claim is_strict_weak_order(line, is_behind)
}

// If the level is between two neighbors, then only those before that point lack anything.
proof fn lack_of_the_first(line: [Account], count: Int, top: Int, bottom: Int) {
  require 0 <= count <= line.size, bottom > 0
  require line.sorted(is_behind), every account in line { account.claimed > 0 }
  require count == 0 or is_at_most(line[count - 1], top, bottom)
  require count == line.size or is_at_least(line[count], top, bottom)
  claim lack(line, top, bottom)
    == sum_claimed(line[..count]) * top - sum_paid(line[..count]) * bottom

  lack_on_one_side(line[..count], top, bottom)
  lack_on_one_side(line[count..], top, bottom)
}

proof fn lack_on_one_side(line: [Account], top: Int, bottom: Int) {
  claim if every account in line { is_at_most(account, top, bottom) } {
    lack(line, top, bottom) == sum_claimed(line) * top - sum_paid(line) * bottom
  }

  claim if every account in line { is_at_least(account, top, bottom) } {
    lack(line, top, bottom) == 0
  }

  if line.size > 0 { lack_on_one_side(line[..line.size - 1], top, bottom) }
}

// If the amount reaches one account and not the next, then those up to there share all of it.
proof fn the_first_share_it(line: [Account], count: Int, amount: Int) {
  top = sum_paid(line[..count]) + amount
  bottom = sum_claimed(line[..count])

  require 0 <= count <= line.size, 0 <= amount < sum_claimed(line) - sum_paid(line)
  require line.sorted(is_behind), every account in line { account.claimed > 0 }
  require count == 0 or is_reached(line, amount, line[count - 1])
  require count == line.size or not is_reached(line, amount, line[count])

  claim 0 <= top <= bottom and bottom > 0
  claim lack(line, top, bottom) == amount * bottom

  if count < line.size {
    next = line[count]
    lack_of_the_first(line, count, next.paid, next.claimed)
  }

  last = line[count - 1]
  lack_of_the_first(line, count, last.paid, last.claimed)
  lack_of_the_first(line, count, top, bottom)
}

// A claim of 0 neither lacks nor is owed anything, so the line can leave it out.
pub proof fn empty_claims_count_for_nothing(accounts: [Account], top: Int, bottom: Int) {
  others = accounts.filter(account => account.claimed > 0)

  claim lack(others, top, bottom) == lack(accounts, top, bottom)
  claim sum_claimed(others) == sum_claimed(accounts) and sum_paid(others) == sum_paid(accounts)

  if accounts.size > 0 {
    empty_claims_count_for_nothing(accounts[..accounts.size - 1], top, bottom)
  }
}
