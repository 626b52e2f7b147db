import ./helpers { over }
import ./model
import ./shortfall

test "small claims do best by equal awards, and large ones by equal losses" {
  rows = shortfall.compare([100, 200, 300], 200)
  expect rows[0].best_rules() == [:equal_awards] and rows[0].worst_rules() == [:equal_losses]
  expect rows[1].best_rules() == [:contested_garment] and rows[1].worst_rules() == [:equal_losses]
  expect rows[2].best_rules() == [:equal_losses] and rows[2].worst_rules() == [:equal_awards]
}

test "a gain is negative if the new rule is worse" {
  rows = shortfall.compare([100, 200, 300], 200)
  expect "{rows.map(row => row.gain(:proportional, :contested_garment))}" == "[50/3, 25/3, -25]"
}

test "rules that tie are all listed" {
  expect shortfall.compare([100, 200, 300], 300)[0].best_rules() == [:equal_awards]
  middle = shortfall.compare([100, 200, 300], 300)[1]
  expect middle.best_rules() == Rule.all and middle.worst_rules() == Rule.all
}

test "every rule is both best and worst for a claim of 0" {
  row = shortfall.compare([30, 0, 30, 60], 50)[1]
  expect row.best_rules() == Rule.all and row.worst_rules() == Rule.all
}

test "a comparison refuses what a division does" {
  expect shortfall.compare([5, -1], 3) fails :negative_claim(1)
  expect shortfall.compare([], -1) fails :negative_supply
}

test "a comparison holds each rule's division" (sizes: List<u16>, supply: u16, a: Rule, b: Rule) {
  claims = sizes.map(size => Int(size))
  rows = shortfall.compare(claims, supply)
  expect rows.map(row => row.claimed) == claims
  expect rows.map(row => row.award(a)) == shortfall.divide(claims, supply, a)

  // A change of rule only moves the supply between claimants.
  var net = over(0, 1)
  for row in rows { net = net.add(row.gain(a, b)) }
  expect net == over(0, 1)
}

test "every small comparison ranks the rules as the model's awards do" {
  for claims in model.small_worlds() {
    for supply in 0..=claims.sum() + 1 {
      drops = supply * model.drops_per_unit
      by_rule = Rule.all.map(rule => model.awards(claims, drops, rule))
      for claimant, row in shortfall.compare(claims, supply) {
        expect_ranking(row, by_rule.map(awards => awards[claimant]))
      }
    }
  }
}

// `awards` has the claimant's award under each rule, as a numerator and a denominator.
fn expect_ranking(row: Comparison, awards: [(Int, Int)]) {
  expect [row.equal_awards, row.equal_losses, row.proportional, row.contested_garment]
    == awards.map(((top, bottom)) => over(top, bottom))

  // Over a common denominator, the awards are whole numbers.
  var scale = 1
  for (_, bottom) in awards { scale *= bottom }
  scaled = awards.map(((top, bottom)) => top * (scale / bottom))

  expect row.best_rules() == Rule.all.filter(rule => scaled[Int(rule)] == scaled.max())
  expect row.worst_rules() == Rule.all.filter(rule => scaled[Int(rule)] == scaled.min())
  for from in Rule.all {
    for to in Rule.all {
      expect row.gain(from, to) == over(scaled[Int(to)] - scaled[Int(from)], scale)
    }
  }
}

// As floats, these four awards would all be the same.
test "the rules are ranked by their exact awards, however close those are" {
  most = Int.max_value()
  row = shortfall.compare([most - 1, most], most - 2)[0]
  expect row.best_rules() == [:equal_awards, :contested_garment]
  expect row.worst_rules() == [:equal_losses]
  expect row.gain(:equal_losses, :equal_awards) == over(1, 2)
}
