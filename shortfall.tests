import ./helpers { Amount, modeled, over }
import ./model

fn divided(claims: [Int], supply: Int, rule: Rule) -> Text { "{divide(claims, supply, rule)}" }

test "each rule divides 200 among claims of 100, 200 and 300 in its own way" {
  expect divided([100, 200, 300], 200, :equal_awards) == "[200/3, 200/3, 200/3]"
  expect divided([100, 200, 300], 200, :equal_losses) == "[0, 50, 150]"
  expect divided([100, 200, 300], 200, :proportional) == "[100/3, 200/3, 100]"
  expect divided([100, 200, 300], 200, :contested_garment) == "[50, 75, 75]"
}

test "the contested-garment rule gives the Talmud's own answers" {
  // Bava Metzia 2a: one claims all of a garment, and the other claims half.
  expect divided([4, 2], 4, :contested_garment) == "[3, 1]"

  // Ketubot 93a: three widows claim an estate.
  expect divided([100, 200, 300], 100, :contested_garment) == "[100/3, 100/3, 100/3]"
  expect divided([100, 200, 300], 200, :contested_garment) == "[50, 75, 75]"
  expect divided([100, 200, 300], 300, :contested_garment) == "[50, 100, 150]"
}

test "a supply that covers the claims pays them in full and no more" {
  rule = each(Rule.all)
  expect divided([7, 0, 3], each(10, 11, Int.max_value()), rule) == "[7, 0, 3]"
  expect divided([0, 0], each(0, 5), rule) == "[0, 0]"
  expect divided([], each(0, 5), rule) == "[]"
}

test "a negative claim or supply is refused" {
  expect divide([5, -1, -2], 3, each(Rule.all)) fails :negative_claim(1)
  expect divide([5], -1, each(Rule.all)) fails :negative_supply
  expect "{Refusal.negative_claim(1)}" == "the claim at position 1 is negative"
  expect "{Refusal.negative_supply}" == "the supply is negative"
}

test "if a claim and the supply are both negative, the refusal names the first such claim" {
  claims = [5, 0, each(-1, Int.min_value()), -2]
  supply = each(-1, Int.min_value())
  rule = each(Rule.all)
  expect divide(claims, supply, rule) fails :negative_claim(2)
  expect divide_whole(claims, supply, rule) fails :negative_claim(2)
  expect compare(claims, supply) fails :negative_claim(2)
}

test "the largest amounts don't overflow" {
  most = Int.max_value()
  third = "9223372036854775807/3"
  expect divided([most, most, most], most, each(Rule.all)) == "[{third}, {third}, {third}]"
  expect divided([most, 1], most, :proportional)
    == "[85070591730234615847396907784232501249/9223372036854775808, {most}/9223372036854775808]"
}

test "every small division matches the model" {
  rule = each(Rule.all)
  for claims in model.small_worlds() {
    for supply in 0..=claims.sum() + 1 {
      expect divide(claims, supply, rule) == modeled(claims, supply * model.drops_per_unit, rule)
    }
  }
}

// Aumann and Maschler showed that only the contested-garment rule has this property.
test "any two claimants split their awards as they would a garment" (sizes: List<u32>, cut: u8) {
  claims = sizes.map(size => Int(size))
  awards = divide(claims, claims.sum() * cut / 255, :contested_garment)
  for i in 1..claims.size {
    garment = awards[i - 1].add(awards[i])
    mine = conceded(garment, claims[i - 1])
    theirs = conceded(garment, claims[i])

    // Each keeps what the other concedes, and they get equal parts of the rest.
    expect awards[i].sub(mine) == awards[i - 1].sub(theirs)
  }
}

fn conceded(garment: Fraction, claimed: Int) -> Fraction {
  rest = garment.sub(Fraction.from_int(claimed))
  if rest.numerator.sign() > 0 { rest } else { Fraction.from_int(0) }
}

test "the promises hold at any size" (sizes: List<Amount>, a: Amount, b: Amount, rule: Rule) {
  claims = sizes.map(size => Int(size))
  before = divide(claims, min(a, b), rule)
  after = divide(claims, max(a, b), rule)

  var paid = over(0, 1), claimed = over(0, 1)
  for i, award in after {
    paid = paid.add(award)
    claimed = claimed.add(over(claims[i], 1))
    expect before[i].compare(over(0, 1)) >= 0 and award.compare(before[i]) >= 0
    expect award.compare(over(claims[i], 1)) <= 0
    if i > 0 {
      direction = (claims[i] - claims[i - 1]).sign()
      loss = over(claims[i], 1).sub(award)
      expect award.compare(after[i - 1]) * direction >= 0
      expect loss.compare(over(claims[i - 1], 1).sub(after[i - 1])) * direction >= 0
    }
  }

  supply = over(max(a, b), 1)
  expect paid == if supply.compare(claimed) < 0 { supply } else { claimed }
}
