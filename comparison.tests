import ./helpers { over }
import ./shortfall

test "small claims do best by equal awards, and large ones by equal losses" {
  rows = shortfall.compare([100, 200, 300], 200)
  expect rows[0].best_rules() == [:equal_awards] and rows[0].worst_rules() == [:equal_losses]
  expect rows[1].best_rules() == [:contested_garment] and rows[1].worst_rules() == [:equal_losses]
  expect rows[2].best_rules() == [:equal_losses] and rows[2].worst_rules() == [:equal_awards]
}

test "a gain is negative if the new rule is worse" {
  rows = shortfall.compare([100, 200, 300], 200)
  expect "{rows.map(row => row.gain(:proportional, :contested_garment))}" == "[50/3, 25/3, -25]"
}

test "rules that tie are all listed" {
  expect shortfall.compare([100, 200, 300], 300)[0].best_rules() == [:equal_awards]
  middle = shortfall.compare([100, 200, 300], 300)[1]
  expect middle.best_rules() == Rule.all and middle.worst_rules() == Rule.all
}

test "a comparison refuses what a division does" {
  expect shortfall.compare([5, -1], 3) fails :negative_claim(1)
  expect shortfall.compare([], -1) fails :negative_supply
}

test "a comparison holds each rule's division" (sizes: List<u16>, supply: u16, a: Rule, b: Rule) {
  claims = sizes.map(size => Int(size))
  rows = shortfall.compare(claims, supply)
  expect rows.map(row => row.claimed) == claims
  expect rows.map(row => row.award(a)) == shortfall.divide(claims, supply, a)

  // A change of rule only moves the supply between claimants.
  var net = over(0, 1)
  for row in rows { net = net.add(row.gain(a, b)) }
  expect net == over(0, 1)
}
