fn account(paid: Int, claimed: Int) -> Account { Account { claimed, paid } }

// Returns the level that the amount reaches, in lowest terms.
fn level_text(accounts: [Account], amount: Int, stops: [Account] = []) -> Text {
  found = level(accounts, stops, amount)
  "{fraction.reduced(found.top, found.bottom)}"
}

test "the level rises more slowly as it reaches those who were ahead" {
  accounts = [account(50, 100), account(0, 0), account(100, 200), account(30, 300)]
  expect level_text(accounts, 0) == "1/10"
  expect level_text(accounts, 60) == "3/10"
  expect level_text(accounts, 120) == "1/2"
  expect level_text(accounts, 220) == "2/3"
  expect level_text(accounts, 419) == "599/600"
}

test "the level rises faster once it has passed someone's stop" {
  accounts = [account(0, 100), account(50, 100), account(0, 0), account(0, 200)]
  stops = [account(10, 100), account(60, 100), account(0, 0), account(40, 200)]
  expect level_text(accounts, 15, stops) == "1/20"
  expect level_text(accounts, 40, stops) == "3/20"

  // Nobody is topped up between a fifth and a half.
  expect level_text(accounts, 55, stops) == "11/20"
}

test "fractions that are too close for a float are still put in order" {
  most = Int.max_value()
  ahead = account(most - 1, most)
  behind = account(most - 2, most - 1)
  lineup = Lineup.new([ahead, behind])
  expect lineup.scaled_amount_at(behind).to_int() == 0
  expect lineup.scaled_amount_at(ahead).to_int() == 1
}

test "the amount at a level is what those below it lack" (pairs: List<(u8, u8)>) {
  accounts = pairs.map(((a, b)) => account(min(a, b), max(a, b)))
  lineup = Lineup.new(accounts)
  for mine in accounts {
    expected = accounts.sum(other => max(other.claimed * mine.paid - other.paid * mine.claimed, 0))
    expect lineup.scaled_amount_at(mine).to_int() == expected
  }
}
