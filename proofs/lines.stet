// Why an award moves in a straight line between two breakpoints. No vessel becomes full between
// them, so each one's contents follow a line, and the award is a linear function of those.

import ../fraction { Ratio, ratio }
import ../ladder { held }
import ../promises { Point, whole }
import ../rules { Formula, Rule, total_by_shape }
import ./scaled
import ./treatments
import ./vessels { Line, contents, contents_follow_the_line, fills_the_same, is_full }

// The line that a claim's award follows, from this supply to the next breakpoint.
pub spec fn line_from(claims: [Int], rule: Rule, claimed: Int, from: Ratio) -> Line {
  total = claims.sum()
  if whole(total).is_at_most(from) { return Line { offset: claimed, slope: 0, divisor: 1 } }
  match rule {
    :equal_awards => gaining(claims, claimed, from, 1)
    :equal_losses => losing(claims, claimed, from, 1)
    :proportional => Line { offset: 0, slope: claimed, divisor: total }
    :contested_garment if ratio(total, 2).is_at_most(from) => losing(claims, claimed, from, 2)
    :contested_garment => gaining(claims, claimed, from, 2)
  }
}

// The line of an award that's what its vessel holds. `scale` is 2 if half claims are shared.
spec fn gaining(claims: [Int], claimed: Int, from: Ratio, scale: Int) -> Line {
  vessel = contents(claims, claimed, from.times(scale))
  Line { offset: vessel.offset, slope: vessel.slope * scale, divisor: vessel.divisor * scale }
}

// The line of an award whose loss is what its vessel holds.
spec fn losing(claims: [Int], claimed: Int, from: Ratio, scale: Int) -> Line {
  vessel = contents(claims, claimed, just_below(missing(claims, from, scale)))
  Line {
    offset: (claimed * vessel.divisor - vessel.slope * claims.sum()) * scale - vessel.offset,
    slope: vessel.slope * scale,
    divisor: vessel.divisor * scale,
  }
}

spec fn missing(claims: [Int], supply: Ratio, scale: Int) -> Ratio {
  ratio((claims.sum() * supply.bottom - supply.top) * scale, supply.bottom)
}

// Less is missing as the supply grows, so a vessel that's exactly full is about to drain.
spec fn just_below(amount: Ratio) -> Ratio { ratio(amount.top - 1, amount.bottom) }

// Whether none of a claim's stages starts strictly between the two supplies.
pub spec fn is_steady(claims: [Int], rule: Rule, claimed: Int, from: Ratio, to: Ratio) -> Bool {
  total = claims.sum()
  filling = held(claims, claimed, 1)
  claimed == 0 or match rule {
    :equal_awards => is_outside(whole(filling), from, to)
    :equal_losses =>
      is_outside(whole(total - filling), from, to) and is_outside(whole(total), from, to)
    :proportional => is_outside(whole(total), from, to)
    :contested_garment => is_outside(ratio(filling, 2), from, to)
      and is_outside(ratio(2 * total - filling, 2), from, to)
      and is_outside(whole(total), from, to)
  }
}

pub spec fn is_outside(supply: Ratio, from: Ratio, to: Ratio) -> Bool {
  supply.is_at_most(from) or to.is_at_most(supply)
}

pub proof fn award_is_on_its_line(
  formula: Formula,
  claims: [Int],
  rule: Rule,
  claimed: Int,
  from: Ratio,
  to: Ratio,
) {
  line = line_from(claims, rule, claimed, from)

  require claims.has(claimed), claims.sorted((a, b) => a < b), every each in claims { each >= 0 }
  require from.top >= 0, from.bottom > 0, to.bottom > 0, from.is_at_most(to)
  require every each in claims { is_steady(claims, rule, each, from, to) }
  require formula.suits(rule), formula.suits_half(claims.sum(), to), formula.hands_out(claims, to)
  require (formula.shape == :in_full) == (to.top >= claims.sum() * to.bottom)

  claim line.divisor > 0 and formula.value(claimed).equals(line.at(to))

  total = claims.sum()
  level = ratio(formula.level.top.value(), formula.level.bottom.value())
  scaled.is_transitive(whole(total), from, to)
  scaled.is_transitive(ratio(total, 2), from, to)
  scaled.is_transitive(whole(0), from, to)
  if whole(total).is_at_most(from) { return }

  // A largest claim has a stage that starts at the total, and a contested one at half of that too.
  largest = claims[claims.size - 1]
  largest_fills_last(claims, largest, level.bottom)
  prove largest > 0 and is_steady(claims, rule, largest, from, to)
  prove to.is_at_most(whole(total))
  total_by_shape(formula, claims)

  scale = if rule == :contested_garment { 2 } else { 1 }
  if rule == :proportional {
    proportion_is_on_its_line(formula, total, claimed, to)
  } else if rule == :equal_awards
      or (rule == :contested_garment and not ratio(total, 2).is_at_most(from)) {
    // Full payment is the same as full vessels of awards.
    top = if formula.shape == :in_full { largest * level.bottom } else { level.top }
    scaling_keeps_order(claimed, largest, level.bottom)
    award = gained(claimed, ratio(top, level.bottom), scale)
    gain_is_on_its_line(claims, claimed, from, to, scale, ratio(top, level.bottom))
    prove formula.value(claimed) == award
  } else {
    // Full payment is the same as empty vessels of losses.
    top = if formula.shape == :in_full { 0 } else { level.top }

    // At exactly half of the total every vessel is full, whether it holds an award or a loss.
    if formula.shape == :half_capped_award {
      prove 2 * to.top == total * to.bottom
      treatments.level_shows_amount(claims, claimed, top, level.bottom, 2 * to.top, to.bottom)
    }

    vessels_hold_what_is_missing(formula, claims, to, scale)
    loss_is_on_its_line(claims, claimed, from, to, scale, ratio(top, level.bottom))
    prove line == losing(claims, claimed, from, scale)
  }
}

// The award at a level, if the vessels hold awards.
spec fn gained(claimed: Int, level: Ratio, scale: Int) -> Ratio {
  ratio(min(claimed * level.bottom, level.top), scale * level.bottom)
}

// The award at a level, if the vessels hold losses.
spec fn left(claimed: Int, level: Ratio, scale: Int) -> Ratio {
  whole_claim = claimed * level.bottom
  ratio(scale * whole_claim - min(whole_claim, level.top), scale * level.bottom)
}

proof fn largest_fills_last(claims: [Int], largest: Int, bottom: Int) {
  require bottom > 0, every each in claims { 0 <= each <= largest }
  claim held(claims, largest, 1) == claims.sum() and (largest > 0 or claims.sum() == 0)
  claim held(claims, largest * bottom, bottom) == claims.sum() * bottom
  claim held(claims, 0, bottom) == 0

  if claims.size > 0 {
    largest_fills_last(claims[..claims.size - 1], largest, bottom)
  }
}

proof fn vessels_hold_what_is_missing(formula: Formula, claims: [Int], to: Ratio, scale: Int) {
  top = formula.level.top.value()
  bottom = formula.level.bottom.value()

  require to.bottom > 0, to.is_at_most(whole(claims.sum())), formula.hands_out(claims, to)

  claim if formula.caps_losses() and formula.scale() == scale * bottom {
    held(claims, top, bottom) * to.bottom == missing(claims, to, scale).top * bottom
  }

  total_by_shape(formula, claims)
}

proof fn proportion_is_on_its_line(formula: Formula, total: Int, claimed: Int, to: Ratio) {
  require total > 0, to.bottom > 0, formula.suits(:proportional)
  require formula.value(total).equals(to)
  claim formula.value(claimed).equals(Line { offset: 0, slope: claimed, divisor: total }.at(to))
}

proof fn gain_is_on_its_line(
  claims: [Int],
  claimed: Int,
  from: Ratio,
  to: Ratio,
  scale: Int,
  level: Ratio,
) {
  line = gaining(claims, claimed, from, scale)

  require claims.has(claimed), every each in claims { each >= 0 }
  require from.top >= 0,
    from.bottom > 0,
    to.bottom > 0,
    from.is_at_most(to),
    scale == 1 or scale == 2
  require every each in claims {
    each == 0 or is_outside(ratio(held(claims, each, 1), scale), from, to)
  }

  require level.top >= 0, level.bottom > 0
  require held(claims, level.top, level.bottom) * to.bottom == to.top * scale * level.bottom

  claim line.divisor > 0
  claim gained(claimed, level, scale).equals(line.at(to))

  contents_follow_the_line(claims, claimed, from.times(scale), to.times(scale), level)
}

proof fn loss_is_on_its_line(
  claims: [Int],
  claimed: Int,
  from: Ratio,
  to: Ratio,
  scale: Int,
  level: Ratio,
) {
  line = losing(claims, claimed, from, scale)
  mark = just_below(missing(claims, from, scale))
  amount = missing(claims, to, scale)

  require claims.has(claimed), every each in claims { each >= 0 }
  require from.bottom > 0, to.bottom > 0, from.is_at_most(to), scale == 1 or scale == 2
  require mark.top >= 0, amount.top >= 0
  require every each in claims {
    each == 0 or is_outside(ratio(claims.sum() * scale - held(claims, each, 1), scale), from, to)
  }

  require level.top >= 0, level.bottom > 0
  require held(claims, level.top, level.bottom) * to.bottom == amount.top * level.bottom

  claim line.divisor > 0
  claim left(claimed, level, scale).equals(line.at(to))

  prove held(claims, 0, 1) == 0

  contents_follow_the_line(claims, claimed, mark, amount, level)
}

pub spec fn is_on(line: Line, point: Point) -> Bool {
  line.divisor > 0
    and point.supply.bottom > 0
    and point.award.bottom > 0
    and point.award.equals(line.at(point.supply))
}

pub proof fn points_are_in_line(line: Line, a: Point, b: Point, c: Point) {
  require is_on(line, a), is_on(line, b), is_on(line, c)
  claim promises.are_in_line(a, b, c)

  same_slope(
    line,
    b.award.minus(a.award),
    b.supply.minus(a.supply),
    c.award.minus(a.award),
    c.supply.minus(a.supply),
  )
}

spec fn has_slope(line: Line, rise: Ratio, run: Ratio) -> Bool {
  rise.times(line.divisor).equals(run.times(line.slope))
}

proof fn same_slope(line: Line, rise: Ratio, run: Ratio, other_rise: Ratio, other_run: Ratio) {
  require line.divisor > 0, has_slope(line, rise, run), has_slope(line, other_rise, other_run)
  claim rise.multiplied_by(other_run).equals(other_rise.multiplied_by(run))
}
