import ./helpers { Amount }
import ./limit_model { Division, Outcome, Units }
import ./model
import ./rules { Rule }
import ./shortfall { divide, divide_whole, divide_whole_with_limit, divide_with_limit }

fn exact(claims: [Int], supply: Int, limit: Int, rule: Rule) -> Text {
  "{divide_with_limit(claims, supply, limit, rule)}"
}

test "small claims are paid in full, and results are in the order of the claims" {
  claims = [10, 200, 300, 5]
  expect exact(claims, 215, 10, :proportional) == "[10, 80, 120, 5]"
  expect divide_whole_with_limit(claims, 215, 10, :proportional) == [10, 80, 120, 5]
}

test "a small claim that equal losses would leave with nothing is paid" {
  claims = [20, 100, 200, 300]
  expect exact(claims, 421, 25, :equal_losses) == "[20, 101/3, 401/3, 701/3]"
  expect divide_whole_with_limit(claims, 421, 25, :equal_losses) == [20, 34, 134, 233]
}

test "the other claims share what's left as if they were the only ones" {
  claims = [100, 8, 200, 300]
  expect exact(claims, 208, 10, :contested_garment) == "[50, 8, 75, 75]"
  expect divide_whole_with_limit(claims, 208, 10, :contested_garment) == [50, 8, 75, 75]
}

test "the contested garment's half is half of the other claims' total" {
  claims = [10, 101, 201, 301]
  expect exact(claims, 311, 10, :contested_garment) == "[10, 101/2, 201/2, 150]"
  expect divide_whole_with_limit(claims, 311, 10, :contested_garment) == [10, 50, 101, 150]
}

test "a supply that covers every claim pays them in full and no more" {
  rule = each(Rule.all)
  expect exact([5, 100, 200], 1000, 5, rule) == "[5, 100, 200]"
  expect divide_whole_with_limit([5, 100, 200], 1000, 5, rule) == [5, 100, 200]
  expect exact([3, 4], 7, 5, rule) == "[3, 4]"
  expect divide_whole_with_limit([3, 4], 7, 5, rule) == [3, 4]
  expect exact([], each(0, 5), each(0, 5), rule) == "[]"
  expect divide_whole_with_limit([], each(0, 5), each(0, 5), rule) == []
}

test "a limit of 0 changes nothing" {
  claims = [0, 100, 200, 300]
  expect exact(claims, 200, 0, :proportional) == "[0, 100/3, 200/3, 100]"
  expect divide_whole_with_limit(claims, 200, 0, :proportional) == [0, 33, 67, 100]
}

fn expect_refused(claims: [Int], supply: Int, limit: Int, rule: Rule, expected: Refusal) {
  expect divide_with_limit(claims, supply, limit, rule) fails Refusal(refusal)
    and refusal == expected
  expect divide_whole_with_limit(claims, supply, limit, rule) fails Refusal(refusal)
    and refusal == expected
}

test "a division with a limit is refused for the first thing that's wrong" {
  rule = each(Rule.all)
  expect_refused([5, -1], -1, -1, rule, :negative_claim(1))
  expect_refused([5, 7], -1, -1, rule, :negative_supply)
  expect_refused([5, 7], 3, -1, rule, :negative_limit)
  expect_refused([5, 7], 11, 10, rule, :small_claims_not_covered)

  expect_refused([5, -1, -2], 3, 10, rule, :negative_claim(1))
  expect_refused([], 0, -1, rule, :negative_limit)
  expect_refused([20, 5, 7], 11, 10, rule, :small_claims_not_covered)
}

test "a claim that the rule would give less than a small one is brought up to it" {
  claims = [20, 100, 200, 300]
  expect exact(claims, 300, 25, :equal_losses) == "[20, 20, 80, 180]"
  expect divide_whole_with_limit(claims, 300, 25, :equal_losses) == [20, 20, 80, 180]
}

test "two claims are brought up at once, beside a claim of 0" {
  claims = [10, 12, 15, 200, 100, 0]
  expect exact(claims, 131, 10, :proportional) == "[10, 10, 10, 202/3, 101/3, 0]"
  expect divide_whole_with_limit(claims, 131, 10, :proportional) == [10, 10, 10, 67, 34, 0]
}

test "a claim over the limit can be paid in full by the rule" {
  claims = [5, 8, 30, 30, 100]
  expect exact(claims, 68, 5, :equal_awards) == "[5, 8, 55/3, 55/3, 55/3]"
  expect divide_whole_with_limit(claims, 68, 5, :equal_awards) == [5, 8, 18, 18, 19]
}

test "one more unit doesn't turn a division into a refusal" {
  claims = [1, 2, 5, 5]
  expect divide_whole_with_limit(claims, 4, 1, :proportional) == [1, 1, 1, 1]
  expect divide_whole_with_limit(claims, 5, 1, :proportional) == [1, 1, 2, 1]
  expect exact(claims, 4, 1, :proportional) == "[1, 1, 1, 1]"
  expect exact(claims, 5, 1, :proportional) == "[1, 1, 3/2, 3/2]"
}

test "a division goes through until the supply can't bring everyone up to a small claim" {
  claims = [10, 100, 11]
  expect exact(claims, 47, 10, :proportional) == "[10, 27, 10]"
  expect divide_whole_with_limit(claims, 47, 10, :proportional) == [10, 27, 10]
  expect exact(claims, 30, 10, :proportional) == "[10, 10, 10]"
  expect divide_whole_with_limit(claims, 30, 10, :proportional) == [10, 10, 10]
  expect_refused(claims, 29, 10, :proportional, :less_than_a_small_claim(2))
}

test "ties go as they do at the supply that the other claims are divided at" {
  claims = [10, 11, 101, 201]
  expect exact(claims, 121, 10, :contested_garment) == "[10, 10, 101/2, 101/2]"
  expect divide_whole_with_limit(claims, 121, 10, :contested_garment) == [10, 10, 50, 51]
  expect exact(claims, 172, 10, :contested_garment) == "[10, 10, 101/2, 203/2]"
  expect divide_whole_with_limit(claims, 172, 10, :contested_garment) == [10, 10, 51, 101]
}

test "a refusal names the first claim that the rule alone would give less than a small one" {
  expect_refused([10, 11, 100], 29, 10, :proportional, :less_than_a_small_claim(1))
  expect_refused([3, 100, 10, 11], 13, 10, each(Rule.all), :less_than_a_small_claim(1))
  expect_refused([20, 300, 200, 100], 79, 25, :equal_losses, :less_than_a_small_claim(2))
}

test "each call's refusal goes by its own awards" {
  // The rule alone would give each of the others 2/3, and the last of them no spare unit.
  (claims, rule) = ([1, 5, 5, 5], each(Rule.all))
  expect divide_with_limit(claims, 3, 1, rule) fails :less_than_a_small_claim(1)
  expect divide_whole_with_limit(claims, 3, 1, rule) fails :less_than_a_small_claim(3)
}

test "a larger claim may get just as much as a small one, even if that's under the limit" {
  claims = [20, 300, 200, 100]
  expect exact(claims, 380, 25, :equal_losses) == "[20, 220, 120, 20]"
  expect divide_whole_with_limit(claims, 380, 25, :equal_losses) == [20, 220, 120, 20]
}

test "a claim that would fall just short is brought up at the others' expense" {
  // By the rule alone, the claim of 100 would get 59/3.
  claims = [20, 300, 200, 100]
  expect exact(claims, 379, 25, :equal_losses) == "[20, 439/2, 239/2, 20]"
  expect divide_whole_with_limit(claims, 379, 25, :equal_losses) == [20, 219, 120, 20]
}

test "small claims that add up to more than an Int holds don't overflow" {
  (most, rule) = (Int.max_value(), each(Rule.all))
  expect_refused([most, most, most], most, most, rule, :small_claims_not_covered)
  expect_refused([most - 1, 1, 1], most, most, rule, :small_claims_not_covered)
  expect exact([most - 1, 1], most, most, rule) == "[{most - 1}, 1]"
  expect divide_whole_with_limit([most - 1, 1], most, most, rule) == [most - 1, 1]
  expect exact([most, 2, most], most, 2, rule) == "[{most - 2}/2, 2, {most - 2}/2]"
  expect divide_whole_with_limit([most, 2, most], most, 2, rule) == [most / 2, 2, most / 2 - 1]
}

test "bringing the others up can take more than an Int holds" {
  (most, rule) = (Int.max_value(), each(Rule.all))
  expect_refused([most - 1, most, most], most, most - 1, rule, :less_than_a_small_claim(1))

  third = most / 3
  claims = [third, most, third + 1]
  expect divide_whole_with_limit(claims, most - 1, third, rule) == [third; 3]
  expect divide_whole_with_limit(claims, most, third, rule) == [third, third + 1, third]
}

test "the refusals of a division with a limit say what's wrong" {
  expect "{Refusal.negative_limit}" == "the small-claims limit is negative"
  expect "{Refusal.small_claims_not_covered}" == "the supply doesn't cover the small claims"
  expect "{Refusal.less_than_a_small_claim(1)}"
    == "the claim at position 1 would get less than a small claim"
}

fn outcome(claims: [Int], supply: Int, limit: Int, rule: Rule, units: Units) -> Outcome {
  awards = match units {
    :exact => divide_with_limit(claims, supply, limit, rule) catch e { return :refused(e) }
    :whole => {
      whole_awards = divide_whole_with_limit(claims, supply, limit, rule) catch e {
        return :refused(e)
      }

      whole_awards.map(Fraction.from_int)
    }
  }

  :awarded(awards)
}

fn expect_as_modeled(claims: [Int], limit: Int, rule: Rule) {
  division = Division.new(claims, limit, rule)
  for supply in 0..=claims.sum() + 1 {
    for units in Units.all {
      actual = outcome(claims, supply, limit, rule, units)
      expect actual == division.outcome(supply, units)

      // These two follow from the rule, and would show a mistake that the model shared.
      :awarded(awards) = actual else continue
      expect_in_order(claims, awards)
      if division.first_short(division.by_the_rule_alone(supply, :exact)) is none {
        expect awards == division.by_the_rule_alone(supply, units)
      }
    }
  }
}

fn expect_in_order(claims: [Int], awards: [Fraction]) {
  for i, award in awards {
    for j, other in awards {
      if claims[i] > claims[j] { expect award.compare(other) >= 0 }
    }
  }
}

test "every small division with a limit matches the model" {
  (limit, rule) = (each(0, 1, 2, 4, 5), each(Rule.all))
  for claims in model.small_worlds() { expect_as_modeled(claims, limit, rule) }
}

type Few = Int where 0 <= it <= 12

test "four claims match the model at every supply" (a: Few, b: Few, c: Few, d: Few, limit: Few) {
  for rule in Rule.all { expect_as_modeled([a, b, c, d], limit, rule) }
}

test "a limit that no claim above 0 is within changes nothing" (
  sizes: List<Amount>,
  supply: Amount,
  rule: Rule,
) {
  claims = sizes.map(size => Int(size))
  limit = each(0, (claims.filter(claimed => claimed > 0).min() else 1) - 1)
  expect divide_with_limit(claims, supply, limit, rule) == divide(claims, supply, rule)
  expect divide_whole_with_limit(claims, supply, limit, rule) == divide_whole(claims, supply, rule)
}
