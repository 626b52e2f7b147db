import ./helpers { modeled, over }
import ./model

test "a schedule divides a supply that isn't whole" {
  schedule = Schedule.new([1, 5], :contested_garment)
  expect "{schedule.awards_at(over(2, 7))}" == "[1/7, 1/7]"
  expect schedule.award_at(1, over(10, 7)) == over(13, 14)
  expect schedule.awards_at(over(-1, 7)) fails :negative_supply
  expect schedule.award_at(0, over(-1, 7)) fails :negative_supply
}

test "one schedule gives whole awards at several supplies in turn" {
  schedule = Schedule.new([30, 0, 30, 60], :equal_losses)
  expect schedule.whole_awards_at(50) == [7, 0, 7, 36]
  expect schedule.whole_awards_at(29) == [0, 0, 0, 29]
  expect schedule.whole_awards_at(121) == [30, 0, 30, 60]
  expect schedule.whole_awards_at(-1) fails :negative_supply
}

test "every small schedule matches the model at each half unit" {
  rule = each(Rule.all)
  for claims in model.small_worlds() {
    schedule = Schedule.new(claims, rule)
    for halves in 0..=2 * claims.sum() + 1 {
      expected = modeled(claims, halves * model.drops_per_unit / 2, rule)
      expect schedule.awards_at(over(halves, 2)) == expected
      for claimant, award in expected {
        expect schedule.award_at(claimant, over(halves, 2)) == award
      }
    }
  }
}
