// The supply levels at which a rule changes how it treats a claim.

part proofs/stages

import big { Integer }
import ./fraction { Fraction, Ratio, ratio }
import ./ladder { Ladder, held }
import ./promises
import ./rules { Rule }

// The part of a rule that sets a claimant's award.
pub table Treatment | description: Str {
  nothing           | "gets nothing"
  equal_award       | "gets the equal award"
  half_claim        | "gets half of the claim"
  equal_loss        | "bears the equal loss"
  proportion        | "gets a proportion"
  paid_in_full      | "is paid in full"
}

// A treatment, and the supply at which it starts. It lasts until the next stage does.
pub data Stage { from: Fraction, treatment: Treatment }

Stage is Shown {
  fn text(self) -> Text { "{@treatment.name} from {@from}" }
}

// A stage whose start is counted in half units, which always makes it whole.
data Turn { halves: i128, treatment: Treatment }

// Returns the stages that one of the claims goes through as the supply grows from 0.
pub fn stages_of(claims: Ladder, rule: Rule, claimed: Int) -> List<Stage> {
  proved require claims.rungs.has(claimed)
  claim promises.progress(result)
  claim every supply: Ratio {
    if supply.bottom > 0 {
      promises.foretell(result, supply, treatment_at(claims.rungs, rule, claimed, supply))
    }
  }

  claim every stage in result {
    opens(claims.rungs, rule, claimed, stage.from.value(), stage.treatment)
  }

  claim every supply: Ratio {
    if supply.bottom > 0 {
      promises.starts_a_stage(result, supply) == is_stage_start(claims.rungs, rule, claimed, supply)
    }
  }

  starts = turns(claims, rule, claimed)
  stages =
    starts.map(start => Stage { from: from_halves(start.halves), treatment: start.treatment })
  proof stages_progress(starts, stages)
  prove every supply: Ratio {
    if supply.bottom > 0 {
      promises.foretell(stages, supply, treatment_at(claims.rungs, rule, claimed, supply))
    }
  } by {
    stages_foretell(starts, stages, supply, treatment_at(claims.rungs, rule, claimed, supply))
  }

  prove every k, stage in stages {
    opens(claims.rungs, rule, claimed, stage.from.value(), stage.treatment)
  } by {
    treatment_in_halves(claims.rungs, rule, claimed, stage.from.value(), starts[k].halves)
  }

  prove every supply: Ratio {
    if supply.bottom > 0 {
      promises.starts_a_stage(stages, supply) == is_stage_start(claims.rungs, rule, claimed, supply)
    }
  } by {
    stages_start_at_turns(starts, stages, supply)
  }

  stages
}

// Returns 0 and every other supply at which a stage of any claim starts, in order.
pub fn breakpoints(claims: Ladder, rule: Rule) -> List<Fraction> {
  claim promises.rise_from_zero(result)
  claim every supply: Ratio {
    if supply.bottom > 0 {
      promises.is_listed(result, supply) == is_breakpoint(claims.rungs, rule, supply)
    }
  }

  starts = all_starts(claims, rule)
  spec unsorted = starts
  rising = sorted_without_repeats(starts)
  supplies = all_from_halves(rising)
  proof supplies_are_the_starts(unsorted, rising, supplies)
  supplies
}

// Returns 0 and the start of every claim's turns, in half units, with repeats.
fn all_starts(claims: Ladder, rule: Rule) -> List<i128> {
  claim result.has(0) and every halves in result { halves >= 0 }
  claim every supply: Ratio {
    if supply.bottom > 0 {
      has_halves(result, supply) == is_breakpoint(claims.rungs, rule, supply)
    }
  }

  var starts: List<i128> = [0]
  for at, claimed in claims.rungs {
    invariant starts.has(0) and every halves in starts { halves >= 0 }
    invariant every supply: Ratio {
      if supply.bottom > 0 {
        has_halves(starts, supply)
          == (supply.top == 0
            or any done in claims.rungs[..at] { is_stage_start(claims.rungs, rule, done, supply) })
      }
    }

    for start in turns(claims, rule, claimed) { starts.push(start.halves) }
  }

  starts
}

fn sorted_without_repeats(take starts: List<i128>) -> List<i128> {
  claim result.sorted((a, b) => a < b) and every k in 1..result.size { result[k - 1] < result[k] }
  claim have_the_same_items(old starts, result)

  starts.sort()
  starts.dedup()
  starts
}

fn turns(claims: Ladder, rule: Rule, claimed: Int) -> List<Turn> {
  proved require claims.rungs.has(claimed)
  claim turns_progress(result)
  claim every supply: Ratio {
    if supply.bottom > 0 {
      turns_foretell(result, supply, treatment_at(claims.rungs, rule, claimed, supply))
    }
  }

  claim every start in result {
    opens(claims.rungs, rule, claimed, ratio(start.halves, 2), start.treatment)
  }

  claim every start in result { start.halves >= 0 }
  claim every supply: Ratio {
    if supply.bottom > 0 {
      has_turn(result, supply) == is_stage_start(claims.rungs, rule, claimed, supply)
    }
  }

  if claimed == 0 { return [turn(0, :paid_in_full)] }

  // Shared equally, `filling` is just enough to meet this claim. For a largest claim it's the
  // total, which leaves no room for the stage in which the award stands still.
  total = claims.total()
  filling = claims.amount_at(claimed)
  paid = turn(2 * total, :paid_in_full)
  match rule {
    :equal_awards => [turn(0, :equal_award), turn(2 * filling, :paid_in_full)]
    :equal_losses if filling == total => [turn(0, :equal_loss), paid]
    :equal_losses => [turn(0, :nothing), turn(2 * (total - filling), :equal_loss), paid]
    :proportional => [turn(0, :proportion), paid]
    :contested_garment if filling == total => [
      turn(0, :equal_award),
      turn(total, :equal_loss),
      paid,
    ]
    :contested_garment => [
      turn(0, :equal_award),
      turn(filling, :half_claim),
      turn(2 * total - filling, :equal_loss),
      paid,
    ]
  }
}

fn turn(halves: i128, treatment: Treatment) -> Turn { Turn { halves, treatment } }

fn all_from_halves(starts: [i128]) -> List<Fraction> {
  claim are_halved(starts, result)

  starts.map(from_halves)
}

fn from_halves(halves: i128) -> Fraction {
  claim result.value().equals(ratio(halves, 2))

  fraction.reduced(Integer.from_i128(halves), Integer.from_int(2))
}

// The treatment that a claim gets at a supply. Proofs use it to link the stages to the awards.
pub spec fn treatment_at(claims: [Int], rule: Rule, claimed: Int, supply: Ratio) -> Treatment {
  missing = claims.sum() * supply.bottom - supply.top
  filling = held(claims, claimed, 1) * supply.bottom
  if claimed == 0 or missing <= 0 { return :paid_in_full }
  match rule {
    :equal_awards => if supply.top < filling { :equal_award } else { :paid_in_full }
    :equal_losses => if missing < filling { :equal_loss } else { :nothing }
    :proportional => :proportion
    :contested_garment if 2 * supply.top < filling => :equal_award
    :contested_garment => if 2 * missing < filling { :equal_loss } else { :half_claim }
  }
}

// Whether a stage with this treatment can start at this supply. One in which the award grows starts
// at 0, or else at the last supply at which the award stands still.
pub spec fn opens(
  claims: [Int],
  rule: Rule,
  claimed: Int,
  supply: Ratio,
  treatment: Treatment,
) -> Bool {
  now = treatment_at(claims, rule, claimed, supply)
  supply.top >= 0 and match treatment {
    :nothing | :equal_award | :proportion => supply.top == 0
    :half_claim | :paid_in_full => now == treatment
    :equal_loss => now == if rule == :contested_garment { :half_claim } else { :nothing }
  }
}

// Whether one of a claim's stages starts at this supply. Proofs use it to link the stages to the
// breakpoints.
pub spec fn is_stage_start(claims: [Int], rule: Rule, claimed: Int, supply: Ratio) -> Bool {
  missing = claims.sum() * supply.bottom - supply.top
  filling = held(claims, claimed, 1) * supply.bottom
  if supply.top == 0 or claimed == 0 { return supply.top == 0 }
  match rule {
    :equal_awards => supply.top == filling
    :equal_losses => missing == filling or missing == 0
    :proportional => missing == 0
    :contested_garment => 2 * supply.top == filling or 2 * missing == filling or missing == 0
  }
}

pub spec fn is_breakpoint(claims: [Int], rule: Rule, supply: Ratio) -> Bool {
  supply.top == 0 or any claimed in claims { is_stage_start(claims, rule, claimed, supply) }
}
