import ./helpers { Amount, modeled, over }
import ./model
import ./schedule { Schedule }

fn story(claims: [Int], rule: Rule, claimant: Int) -> Text {
  stages = Schedule.new(claims, rule).stages(claimant)
  stages.map(stage => "{stage.from} {stage.treatment.name}").join(", ")
}

test "a contested claim is held at half while the larger ones catch up" {
  expect story([100, 200, 300], :contested_garment, 0)
    == "0 equal_award, 150 half_claim, 450 equal_loss, 600 paid_in_full"
  expect story([100, 200, 300], :contested_garment, 2)
    == "0 equal_award, 300 equal_loss, 600 paid_in_full"
  expect "{Schedule.new([100, 200, 300], :contested_garment).breakpoints()}"
    == "[0, 150, 250, 300, 350, 450, 600]"
}

test "equal claims go through the same stages, and a claim of 0 adds no breakpoint" {
  claims = [30, 0, 30, 60]
  expect "{Schedule.new(claims, :contested_garment).breakpoints()}" == "[0, 45, 60, 75, 120]"
  expect story(claims, :contested_garment, each(0, 2))
    == "0 equal_award, 45 half_claim, 75 equal_loss, 120 paid_in_full"
}

test "the other rules' stages" {
  expect story([100, 200, 300], :equal_awards, 1) == "0 equal_award, 500 paid_in_full"
  expect story([100, 200, 300], :equal_losses, 1) == "0 nothing, 100 equal_loss, 600 paid_in_full"
  expect story([100, 200, 300], :proportional, 1) == "0 proportion, 600 paid_in_full"
}

test "a stage prints its treatment and its start" {
  expect "{Schedule.new([1, 4], :equal_awards).stages(0)}"
    == "[equal_award from 0, paid_in_full from 2]"
}

test "each treatment prints its name, and has words that describe it" {
  expect Treatment.all.map(treatment => "{treatment}: {treatment.description}") == [
    "nothing: gets nothing",
    "equal_award: gets the equal award",
    "half_claim: gets half of the claim",
    "equal_loss: bears the equal loss",
    "proportion: gets a proportion",
    "paid_in_full: is paid in full",
  ]
}

test "a claim of nothing is paid in full from the start" {
  rule = each(Rule.all)
  expect story([0, 4], rule, 0) == "0 paid_in_full"
  expect Schedule.new([], rule).breakpoints() == [over(0, 1)]
}

test "a supply level can be a half, or larger than an Int" {
  most = Int.max_value()
  expect "{Schedule.new([most, most, 1], :contested_garment).breakpoints()}"
    == "[0, 3/2, 18446744073709551615/2, 36893488147419103227/2, 18446744073709551615]"
}

fn opening_awards(claims: [Int], rule: Rule, claimant: Int) -> Text {
  schedule = Schedule.new(claims, rule)
  "{schedule.stages(claimant).map(stage => schedule.award_at(claimant, stage.from))}"
}

test "at the very supply where a stage starts, the award is nothing, half or all of the claim" {
  expect opening_awards([7, 20, 31], :equal_awards, 0) == "[0, 7]"
  expect opening_awards([7, 20, 31], :equal_losses, 0) == "[0, 0, 7]"
  expect opening_awards([7, 20, 31], :proportional, 0) == "[0, 7]"
  expect opening_awards([7, 20, 31], :contested_garment, 0) == "[0, 7/2, 7/2, 7]"
  expect opening_awards([7, 20, 31], :contested_garment, 2) == "[0, 31/2, 31]"
}

// Reads the treatment off an award.
fn seen(rule: Rule, claimed: Int, award: Fraction) -> Treatment {
  if award == over(claimed, 1) { return :paid_in_full }
  if award == over(0, 1) { return :nothing }
  match rule {
    :equal_awards => :equal_award
    :equal_losses => :equal_loss
    :proportional => :proportion
    :contested_garment => match award.compare(over(claimed, 2)) {
      -1 => :equal_award
      0 => :half_claim
      else => :equal_loss
    }
  }
}

// Treatments only change at half units, so this looks just past each of those.
test "every small schedule changes where the model does, and nowhere else" {
  rule = each(Rule.all)
  for claims in model.small_worlds() {
    var expected = List.filled(claims.size, List<Stage>()), changes: List<Fraction> = [over(0, 1)]
    for halves in 0..=2 * claims.sum() {
      from = over(halves, 2)
      for i, award in modeled(claims, (2 * halves + 1) * model.drops_per_unit / 4, rule) {
        treatment = seen(rule, claims[i], award)
        if expected[i].last()?.treatment != treatment {
          expected[i].push(Stage { from, treatment })
          changes.push_unique(from)
        }
      }
    }

    schedule = Schedule.new(claims, rule)
    expect List.filled_by(claims.size, i => schedule.stages(i)) == expected
    expect schedule.breakpoints() == changes
  }
}

test "the breakpoints are 0 and the stages' starts, at any size" (sizes: List<Amount>, rule: Rule) {
  schedule = Schedule.new(sizes.map(size => Int(size)), rule)
  var starts: List<Fraction> = [over(0, 1)]
  for claimant in 0..sizes.size {
    for stage in schedule.stages(claimant) { starts.push_unique(stage.from) }
  }

  starts.sort_with((a, b) => a.compare(b) < 0)
  expect schedule.breakpoints() == starts
}

test "awards move in straight lines between breakpoints" (sizes: List<u32>, rule: Rule) {
  schedule = Schedule.new(sizes.first_items(12).map(size => Int(size)), rule)
  levels = schedule.breakpoints()
  for at in 1..levels.size {
    // Three equal steps in the supply have to be three equal steps in each award.
    gap = levels[at].sub(levels[at - 1])
    step = fraction.reduced(gap.numerator, gap.denominator.mul_int(3))
    supplies = [levels[at - 1], levels[at - 1].add(step), levels[at].sub(step), levels[at]]
    rows = supplies.map(supply => schedule.awards_at(supply))
    for i in 0..schedule.claims.size {
      rise = rows[1][i].sub(rows[0][i])
      expect rows[2][i].sub(rows[1][i]) == rise and rows[3][i].sub(rows[2][i]) == rise
    }
  }
}
