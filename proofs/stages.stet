// The promises about stages, restated for turns, and why they carry over.

part of stages

spec fn turns_progress(starts: [Turn]) -> Bool {
  starts.size > 0
    and starts[0].halves == 0
    and starts[starts.size - 1].treatment == :paid_in_full
    and every k in 1..starts.size {
      starts[k].halves > starts[k - 1].halves and starts[k].treatment != starts[k - 1].treatment
    }
}

spec fn turns_foretell(starts: [Turn], supply: Ratio, treatment: Treatment) -> Bool {
  every k in 0..starts.size {
    2 * supply.top <= starts[k].halves * supply.bottom
      or (k + 1 < starts.size and starts[k + 1].halves * supply.bottom <= 2 * supply.top)
      or starts[k].treatment == treatment
  }
}

spec fn correspond(starts: [Turn], stages: [Stage]) -> Bool {
  starts.size == stages.size and every k in 0..starts.size {
    stages[k].treatment == starts[k].treatment
      and stages[k].from.value().equals(ratio(starts[k].halves, 2))
  }
}

proof fn stages_progress(starts: [Turn], stages: [Stage]) {
  require correspond(starts, stages), turns_progress(starts)
  claim promises.progress(stages)

  prove every k in 1..stages.size {
    not stages[k].from.value().is_at_most(stages[k - 1].from.value())
  } by {
    compares_in_halves(stages[k].from.value(), starts[k].halves, stages[k - 1].from.value())
  }
}

proof fn stages_foretell(starts: [Turn], stages: [Stage], supply: Ratio, treatment: Treatment) {
  require correspond(starts, stages), supply.bottom > 0, turns_foretell(starts, supply, treatment)
  claim promises.foretell(stages, supply, treatment)
}

proof fn compares_in_halves(start: Ratio, halves: Int, other: Ratio) {
  require start.bottom > 0, other.bottom > 0, start.equals(ratio(halves, 2))
  claim other.is_at_most(start) == (2 * other.top <= halves * other.bottom)
  claim start.is_at_most(other) == (halves * other.bottom <= 2 * other.top)
}

proof fn treatment_in_halves(claims: [Int], rule: Rule, claimed: Int, supply: Ratio, halves: Int) {
  require supply.bottom > 0, supply.equals(ratio(halves, 2))
  claim treatment_at(claims, rule, claimed, supply)
    == treatment_at(claims, rule, claimed, ratio(halves, 2))
  claim (supply.top >= 0) == (halves >= 0) and (supply.top == 0) == (halves == 0)
}

spec fn is_at(halves: Int, supply: Ratio) -> Bool { supply.equals(ratio(halves, 2)) }

spec fn has_turn(starts: [Turn], supply: Ratio) -> Bool {
  any start in starts { is_at(start.halves, supply) }
}

spec fn has_halves(starts: [i128], supply: Ratio) -> Bool {
  any halves in starts { is_at(halves, supply) }
}

spec fn are_halved(starts: [i128], supplies: [Fraction]) -> Bool {
  starts.size == supplies.size
    and every k in 0..starts.size { is_at(starts[k], supplies[k].value()) }
}

spec fn have_the_same_items(a: [i128], b: [i128]) -> Bool {
  (every item in a { b.has(item) }) and every item in b { a.has(item) }
}

proof fn stages_start_at_turns(starts: [Turn], stages: [Stage], supply: Ratio) {
  require correspond(starts, stages), supply.bottom > 0
  claim promises.starts_a_stage(stages, supply) == has_turn(starts, supply)
}

proof fn supplies_are_the_starts(starts: [i128], rising: [i128], supplies: [Fraction]) {
  require starts.has(0), every halves in starts { halves >= 0 }, have_the_same_items(starts, rising)
  require rising.sorted((a, b) => a < b), every k in 1..rising.size { rising[k - 1] < rising[k] }
  require are_halved(rising, supplies)
  claim promises.rise_from_zero(supplies)
  claim every supply: Ratio {
    if supply.bottom > 0 {
      promises.is_listed(supplies, supply) == has_halves(starts, supply)
    }
  } by {
    halving_keeps_the_items(rising, supplies, supply)
  }

  supplies_rise(rising, supplies)
}

proof fn halving_keeps_the_items(starts: [i128], supplies: [Fraction], supply: Ratio) {
  require are_halved(starts, supplies), supply.bottom > 0
  claim promises.is_listed(supplies, supply) == has_halves(starts, supply)
}

proof fn supplies_rise(starts: [i128], supplies: [Fraction]) {
  require are_halved(starts, supplies), starts.size > 0, starts[0] == 0
  require every k in 1..starts.size { starts[k - 1] < starts[k] }
  claim promises.rise_from_zero(supplies)

  prove every k in 1..supplies.size {
    not supplies[k].value().is_at_most(supplies[k - 1].value())
  } by {
    compares_in_halves(supplies[k].value(), starts[k], supplies[k - 1].value())
  }
}
