import ./fraction

// Returns the level that the amount reaches, in lowest terms.
fn level_text(band: Band, amount: i128) -> Text {
  level = band.level(amount)
  "{fraction.reduced(level.top, level.bottom)}"
}

test "a vessel only takes water between its floor and its ceiling" {
  band = Band.new([80, 20, 0], [100, 200, 300])
  expect band.total() == 500
  expect level_text(band, 0) == "0"
  expect level_text(band, 20) == "20"
  expect level_text(band, 75) == "95/2"
  expect level_text(band, 141) == "241/3"
  expect level_text(band, 201) == "201/2"
  expect level_text(band, 500) == "300"
}

test "where no vessel is filling, the level is the lowest that takes the amount" {
  band = Band.new([2, 7, 9], [3, 7, 12])
  expect level_text(band, 0) == "0"
  expect level_text(band, 1) == "3"
  expect level_text(band, 2) == "10"
}

test "without floors, the level is where it would be with floors of 0" (sizes: [u8; 4], cut: u8) {
  ceilings = sizes.map(size => Int(size))
  amount = ceilings.sum() * cut / 255
  expect level_text(Band.new([], ceilings), amount)
    == level_text(Band.new([0; 4], ceilings), amount)
}

test "the amount at a height is what the vessels hold" (ends: List<(u8, u8)>, height: u8) {
  floors = ends.map(((a, b)) => Int(min(a, b)))
  ceilings = ends.map(((a, b)) => Int(max(a, b)))
  expected = ends.sum(((a, b)) => Int(height.clamp(min(a, b), max(a, b)) - min(a, b)))
  expect Band.new(floors, ceilings).amount_at(height) == expected
}

test "the level can reach the largest Int" {
  most = Int.max_value()
  band = Band.new([0, 0, most - 1], [most; 3])
  expect level_text(band, band.total()) == "{most}"
  expect level_text(band, band.total() - 1) == "27670116110564327420/3"
}
