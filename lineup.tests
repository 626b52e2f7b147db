fn mark(units: Int, claimed: Int) -> Mark { Mark { claimed, units } }

// Returns the level that the amount reaches, in lowest terms.
fn level_text(marks: [Mark], amount: Int, stops: [Mark] = []) -> Text {
  found = level(marks, stops, amount)
  "{fraction.reduced(found.top, found.bottom)}"
}

test "the level rises more slowly as it reaches those who were ahead" {
  marks = [mark(50, 100), mark(0, 0), mark(100, 200), mark(30, 300)]
  expect level_text(marks, 0) == "1/10"
  expect level_text(marks, 60) == "3/10"
  expect level_text(marks, 120) == "1/2"
  expect level_text(marks, 220) == "2/3"
  expect level_text(marks, 419) == "599/600"
}

test "the level rises faster once it has passed someone's stop" {
  marks = [mark(0, 100), mark(50, 100), mark(0, 0), mark(0, 200)]
  stops = [mark(10, 100), mark(60, 100), mark(0, 0), mark(40, 200)]
  expect level_text(marks, 15, stops) == "1/20"
  expect level_text(marks, 40, stops) == "3/20"

  // Nobody is topped up between a fifth and a half.
  expect level_text(marks, 55, stops) == "11/20"
}

test "fractions that are too close for a float are still put in order" {
  most = Int.max_value()
  ahead = mark(most - 1, most)
  behind = mark(most - 2, most - 1)
  lineup = Lineup.new([ahead, behind])
  expect lineup.scaled_amount_at(behind).to_int() == 0
  expect lineup.scaled_amount_at(ahead).to_int() == 1
}

test "the amount at a level is what those below it lack" (pairs: List<(u8, u8)>) {
  marks = pairs.map(((a, b)) => mark(min(a, b), max(a, b)))
  lineup = Lineup.new(marks)
  for mine in marks {
    expected = marks.sum(other => max(other.claimed * mine.units - other.units * mine.claimed, 0))
    expect lineup.scaled_amount_at(mine).to_int() == expected
  }
}
