import ./fraction

// Returns the level that the amount top / bottom reaches, in lowest terms.
fn level_text(claims: [Int], top: Int, bottom: Int = 1) -> Text {
  level = Ladder.new(claims).level(Integer.from_int(top), Integer.from_int(bottom))
  "{fraction.reduced(level.top, level.bottom)}"
}

test "the level rises faster once the small claims are full" {
  claims = [300, 100, 200]
  expect level_text(claims, 0) == "0"
  expect level_text(claims, 200) == "200/3"
  expect level_text(claims, 300) == "100"
  expect level_text(claims, 401) == "301/2"
  expect level_text(claims, 600) == "300"
}

test "claims that tie fill together, and a claim of nothing takes nothing" {
  expect level_text([5, 0, 5, 9], 1, 2) == "1/6"
  expect level_text([5, 0, 5, 9], 16) == "6"
}

test "the amount at a height is what each vessel holds, added up" (sizes: List<u8>, height: u8) {
  claims = sizes.map(size => Int(size))
  expect Ladder.new(claims).amount_at(height) == claims.sum(claimed => min(claimed, Int(height)))
}

test "the total can outgrow an Int" {
  expect Ladder.new([Int.max_value(); 3]).total() == i128(Int.max_value()) * 3
}
