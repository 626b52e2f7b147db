// Why rounding keeps the total, the bounds and the order of the awards, and why the spare units
// go to those who have the best right to them.

part of rounding

// Whether the part stands for the amount top / scale, for this claim.
spec fn stands_for(formula: Formula, claimed: Int, top: Int, part: Part) -> Bool {
  part.units * formula.scale() + part.remainder == top
    and 0 <= part.remainder < formula.scale()
    and part.priority == if formula.caps_losses() { -claimed } else { claimed }
}

spec fn is_split(formula: Formula, account: Account, stop: Int, part: Part) -> Bool {
  stands_for(formula, account.claimed, top_up_to(formula, account, stop).top, part)
}

spec fn are_split(formula: Formula, accounts: [Account], stops: [Int], parts: [Part]) -> Bool {
  are_stops(accounts, stops) and parts.size == accounts.size and every i in 0..accounts.size {
    parts[i].claimant == i and is_split(formula, accounts[i], stop_at(accounts, stops, i), parts[i])
  }
}

spec fn rounded(part: Part, first_without: Part) -> Int {
  if goes_before(part, first_without) { part.units + 1 } else { part.units }
}

// Whether there are fewer spare units than parts that have a remainder, if there are any at all.
spec fn can_be_handed_out(parts: [Part], payable: Int) -> Bool {
  spare = payable - parts.sum(part => part.units)
  (spare == 0 or 0 < spare < parts.count(part => part.remainder > 0)) and every i in 0..parts.size {
    parts[i].claimant == i
      and parts[i].units >= 0
      and parts[i].remainder >= 0
      and (parts[i].remainder == 0 or parts[i].units < Int.max_value())
  }
}

spec fn are_handed_out(parts: [Part], first_without: Part, awards: [Int]) -> Bool {
  awards.size == parts.size and every i in 0..parts.size {
    awards[i] == rounded(parts[i], first_without)
      and (parts[i].remainder > 0 or not goes_before(parts[i], first_without))
  }
}

proof fn splits_can_be_handed_out(
  formula: Formula,
  accounts: [Account],
  stops: [Int],
  parts: [Part],
  payable: Int,
) {
  require are_split(formula, accounts, stops, parts)
  require can_be_rounded(formula, accounts, stops, payable)
  claim can_be_handed_out(parts, payable)

  parts_add_up(formula, accounts, stops, parts)
  remainders_make_the_spare_units(parts, payable - parts.sum(part => part.units), formula.scale())
  prove every i in 0..parts.size {
    parts[i].units >= 0 and (parts[i].remainder == 0 or parts[i].units < accounts[i].owed())
  }
}

proof fn remainders_make_the_spare_units(parts: [Part], spare: Int, scale: Int) {
  remainders = parts.sum(part => part.remainder)

  require scale > 0, every part in parts { 0 <= part.remainder < scale }

  claim if spare * scale == remainders { spare >= 0 }
  claim if 0 < spare and spare * scale <= remainders {
    spare < parts.count(part => part.remainder > 0)
  }

  remainders_are_less_than_units(parts, scale)
}

proof fn remainders_are_less_than_units(parts: [Part], scale: Int) {
  count = parts.count(part => part.remainder > 0)

  require every part in parts { 0 <= part.remainder < scale }

  claim 0 <= parts.sum(part => part.remainder) <= count * scale - count

  if parts.size > 0 {
    remainders_are_less_than_units(parts[..parts.size - 1], scale)
  }
}

proof fn parts_add_up(formula: Formula, accounts: [Account], stops: [Int], parts: [Part]) {
  require are_split(formula, accounts, stops, parts)
  claim scaled_cost_up_to(formula, accounts, stops)
    == parts.sum(part => part.units) * formula.scale() + parts.sum(part => part.remainder)
  claim if stops.size == 0 {
    whole_cost(formula, accounts) == parts.sum(part => part.units)
  }

  if parts.size > 0 {
    last = parts.size - 1
    parts_add_up(formula, accounts[..last], stops[..min(stops.size, last)], parts[..last])
    has_room_to_round_up(formula, accounts[last], stop_at(accounts, stops, last), parts[last])
  }
}

// As many parts are rounded up as there are spare units, and none of those was whole already.
proof fn queue_is_served(parts: [Part], queue: [Part], spare: Int) {
  require is_permutation(queue, parts), queue.sorted(goes_before), parts.size > 0
  require every i in 0..parts.size { parts[i].claimant == i and parts[i].remainder >= 0 }
  require spare == 0 or 0 < spare < parts.count(part => part.remainder > 0)
  claim 0 <= spare < queue.size
  claim parts.count(part => goes_before(part, queue[spare])) == spare
  claim every part in parts { part.remainder > 0 or not goes_before(part, queue[spare]) }

  // If a whole award were rounded up, too few of the others would have a remainder.
  if spare > 0 and queue[spare].remainder == 0 {
    prove queue[spare..].count(part => part.remainder > 0) == 0
    prove queue.count(part => part.remainder > 0) <= spare
  }
}

proof fn has_room_to_round_up(formula: Formula, account: Account, stop: Int, part: Part) {
  require stop >= 0, is_split(formula, account, stop, part)
  claim 0 <= part.units <= stop and (part.remainder == 0 or part.units < stop)
  claim if stop == account.owed() { part.units == whole_top_up(formula, account) }
}

proof fn rounding_keeps_the_total(parts: [Part], first_without: Part, awards: [Int]) {
  require awards.size == parts.size
  require every i in 0..parts.size { awards[i] == rounded(parts[i], first_without) }
  claim awards.sum()
    == parts.sum(part => part.units) + parts.count(part => goes_before(part, first_without))

  if parts.size > 0 {
    rounding_keeps_the_total(parts[..parts.size - 1], first_without, awards[..parts.size - 1])
  }
}

proof fn splits_are_rounded(
  formula: Formula,
  accounts: [Account],
  stops: [Int],
  parts: [Part],
  awards: [Int],
) {
  require are_split(formula, accounts, stops, parts)
  require any first_without: Part { are_handed_out(parts, first_without, awards) }
  claim are_rounded(formula, accounts, stops, awards)

  prove every first_without: Part {
    if are_handed_out(parts, first_without, awards) {
      are_rounded(formula, accounts, stops, awards)
    }
  } by {
    rounding_is_fair(formula, accounts, stops, parts, first_without, awards)
    rounding_follows_the_queue(formula, accounts, stops, parts, first_without, awards)
  }
}

proof fn rounding_is_fair(
  formula: Formula,
  accounts: [Account],
  stops: [Int],
  parts: [Part],
  first_without: Part,
  awards: [Int],
) {
  require are_split(formula, accounts, stops, parts), are_handed_out(parts, first_without, awards)
  claim every i in 0..accounts.size {
    stop = stop_at(accounts, stops, i)
    0 <= awards[i] <= stop
      and promises.is_rounding(awards[i], top_up_to(formula, accounts[i], stop))
  }

  claim keep_order(accounts, stops, awards)

  prove every i, a in accounts {
    every j, b in accounts {
      if is_in_order(a, 0, b, 0)
          and is_in_order(a, stop_at(accounts, stops, i), b, stop_at(accounts, stops, j)) {
        is_in_order(a, awards[i], b, awards[j])
      }
    }
  } by {
    (stop_a, stop_b) = (stop_at(accounts, stops, i), stop_at(accounts, stops, j))
    splits_are_in_order(formula, a, stop_a, parts[i], b, stop_b, parts[j], first_without)
  }
}

// Whole units could only put two claims out of order if their totals, or their losses, round down
// to the same number. Then the right one is ahead in the queue, unless neither has a remainder.
proof fn splits_are_in_order(
  formula: Formula,
  smaller: Account,
  stop_a: Int,
  a: Part,
  larger: Account,
  stop_b: Int,
  b: Part,
  first_without: Part,
) {
  require stop_a >= 0, is_split(formula, smaller, stop_a, a)
  require stop_b >= 0, is_split(formula, larger, stop_b, b)
  require is_in_order(smaller, 0, larger, 0), is_in_order(smaller, stop_a, larger, stop_b)
  require a.remainder > 0 or not goes_before(a, first_without)
  require b.remainder > 0 or not goes_before(b, first_without)
  claim is_in_order(smaller, rounded(a, first_without), larger, rounded(b, first_without))

  scale = formula.scale()
  awards_are_in_order(formula, smaller.claimed, larger.claimed)
  scaling_keeps_order(smaller.paid, larger.paid, scale)
  scaling_keeps_order(smaller.owed(), larger.owed(), scale)
  scaling_keeps_order(smaller.paid + stop_a, larger.paid + stop_b, scale)
  scaling_keeps_order(smaller.owed() - stop_a, larger.owed() - stop_b, scale)
  scaling_keeps_order(smaller.paid + a.units, larger.paid + b.units, scale)
  scaling_keeps_order(smaller.owed() - a.units, larger.owed() - b.units, scale)

  // These are the two ways in which one spare unit could upset the order.
  prove if smaller.paid + a.units == larger.paid + b.units { a.remainder == 0 or goes_before(b, a) }

  // This one is about the losses.
  prove if smaller.owed() - a.units == larger.owed() - b.units {
    b.remainder == 0 or goes_before(a, b)
  }
}

// Where two claims get the same or lose the same, and it isn't 0, that's what the rule equalizes.
pub proof fn awards_are_in_order(formula: Formula, smaller: Int, larger: Int) {
  mine = formula.scaled_award(smaller)
  theirs = formula.scaled_award(larger)
  my_loss = smaller * formula.scale() - mine
  their_loss = larger * formula.scale() - theirs

  require 0 <= smaller < larger

  claim mine <= theirs and my_loss <= their_loss
  claim if mine == theirs { mine == 0 or not formula.caps_losses() }
  claim if my_loss == their_loss { my_loss == 0 or formula.caps_losses() }
}

proof fn rounding_follows_the_queue(
  formula: Formula,
  accounts: [Account],
  stops: [Int],
  parts: [Part],
  first_without: Part,
  awards: [Int],
) {
  require are_split(formula, accounts, stops, parts), are_handed_out(parts, first_without, awards)
  claim are_served_in_order(formula, accounts, stops, awards)

  prove every i in 0..accounts.size {
    every j in 0..accounts.size {
      mine = payment(formula, i, accounts[i], stop_at(accounts, stops, i), awards[i])
      theirs = payment(formula, j, accounts[j], stop_at(accounts, stops, j), awards[j])
      mine.waits_its_turn(theirs, formula.caps_losses())
    }
  } by {
    mine = payment(formula, i, accounts[i], stop_at(accounts, stops, i), awards[i])
    theirs = payment(formula, j, accounts[j], stop_at(accounts, stops, j), awards[j])
    parts_wait_their_turn(formula, mine, parts[i], theirs, parts[j], first_without)
  }
}

spec fn pays_for(formula: Formula, paid: Payment, part: Part, first_without: Part) -> Bool {
  paid.claimant == part.claimant
    and paid.paid == rounded(part, first_without)
    and paid.exact.bottom == formula.scale()
    and stands_for(formula, paid.claimed, paid.exact.top, part)
}

proof fn parts_wait_their_turn(
  formula: Formula,
  mine: Payment,
  a: Part,
  theirs: Payment,
  b: Part,
  first_without: Part,
) {
  require pays_for(formula, mine, a, first_without), pays_for(formula, theirs, b, first_without)
  claim mine.waits_its_turn(theirs, formula.caps_losses())

  scaled.same_order(
    mine.exact.minus(whole(a.units)),
    a.remainder,
    theirs.exact.minus(whole(b.units)),
    b.remainder,
    formula.scale(),
  )
}

pub proof fn first_awards_are_fair(
  formula: Formula,
  claims: [Int],
  accounts: [Account],
  awards: [Int],
) {
  require are_rounded(formula, accounts, [], awards), accounts.size == claims.size
  require every i in 0..claims.size { accounts[i].claimed == claims[i] and accounts[i].paid == 0 }
  claim promises.whole_awards_are_fair(claims, awards)
}

// With nothing paid, rounding the top-ups is rounding the exact awards.
pub proof fn awards_are_rounded(
  formula: Formula,
  favors_smaller: Bool,
  claims: [Int],
  accounts: [Account],
  exact: [Fraction],
  awards: [Int],
) {
  require formula.shape == :in_full or favors_smaller == formula.caps_losses()
  require formula.gives(claims, exact), are_rounded(formula, accounts, [], awards)
  require accounts.size == claims.size
  require every i in 0..claims.size { accounts[i].claimed == claims[i] and accounts[i].paid == 0 }
  claim every i in 0..claims.size { promises.is_rounding(awards[i], exact[i].value()) }
  claim promises.take_turns(claims, exact, awards, favors_smaller)

  spare_units_go_in_order(formula, favors_smaller, claims, accounts, exact, awards)
}

proof fn spare_units_go_in_order(
  formula: Formula,
  favors_smaller: Bool,
  claims: [Int],
  accounts: [Account],
  exact: [Fraction],
  awards: [Int],
) {
  require formula.shape == :in_full or favors_smaller == formula.caps_losses()
  require are_top_ups(formula, accounts, exact), are_served_in_order(formula, accounts, [], awards)
  require claims.size == accounts.size,
    every i in 0..claims.size {
      claims[i] == accounts[i].claimed and awards[i] <= accounts[i].owed()
    }

  claim promises.take_turns(claims, exact, awards, favors_smaller)

  prove every i in 0..claims.size {
    every j in 0..claims.size {
      mine = Payment { claimant: i, claimed: claims[i], exact: exact[i].value(), paid: awards[i] }
      theirs = Payment { claimant: j, claimed: claims[j], exact: exact[j].value(), paid: awards[j] }
      mine.waits_its_turn(theirs, favors_smaller)
    }
  } by {
    turns_carry_over(
      formula,
      accounts[i],
      Payment { claimant: i, claimed: claims[i], exact: exact[i].value(), paid: awards[i] },
      accounts[j],
      Payment { claimant: j, claimed: claims[j], exact: exact[j].value(), paid: awards[j] },
      favors_smaller,
    )
  }
}

// Who has the better right doesn't depend on how the exact awards are written.
proof fn turns_carry_over(
  formula: Formula,
  my_account: Account,
  a: Payment,
  their_account: Account,
  b: Payment,
  favors_smaller: Bool,
) {
  mine = payment(formula, a.claimant, my_account, my_account.owed(), a.paid)
  theirs = payment(formula, b.claimant, their_account, their_account.owed(), b.paid)

  require a.exact.bottom > 0, a.exact.equals(mine.exact), a.claimed == mine.claimed
  require b.exact.bottom > 0, b.exact.equals(theirs.exact), b.claimed == theirs.claimed
  require a.paid <= my_account.owed()
  require formula.shape == :in_full or favors_smaller == formula.caps_losses()
  require mine.waits_its_turn(theirs, formula.caps_losses())

  claim a.waits_its_turn(b, favors_smaller)

  same_turns(mine, a, theirs, b, formula.scale(), favors_smaller)
}

pub proof fn same_turns(
  mine: Payment,
  a: Payment,
  theirs: Payment,
  b: Payment,
  scale: Int,
  favors_smaller: Bool,
) {
  require scale > 0, mine.exact.bottom == scale, theirs.exact.bottom == scale
  require a.exact.bottom > 0, a.exact.equals(mine.exact), a == Payment { ..mine, exact: a.exact }
  require b.exact.bottom > 0,
    b.exact.equals(theirs.exact),
    b == Payment { ..theirs, exact: b.exact }
  require mine.waits_its_turn(theirs, favors_smaller)
  claim a.waits_its_turn(b, favors_smaller)

  x = mine.exact.top - (a.paid - 1) * scale
  y = theirs.exact.top - b.paid * scale
  scaled.same_order(a.exact, mine.exact.top, whole(a.paid), a.paid * scale, scale)
  scaled.same_order(b.exact, theirs.exact.top, whole(b.paid), b.paid * scale, scale)
  scaled.same_order(a.exact.minus(whole(a.paid - 1)), x, b.exact.minus(whole(b.paid)), y, scale)
  scaled.same_order(
    mine.exact.minus(whole(a.paid - 1)),
    x,
    theirs.exact.minus(whole(b.paid)),
    y,
    scale,
  )
}

// With nothing paid, the top-ups are the formula's awards.
pub proof fn first_top_ups_are_awards(formula: Formula, claims: [Int], accounts: [Account]) {
  require accounts.size == claims.size
  require every i in 0..claims.size { accounts[i].claimed == claims[i] and accounts[i].paid == 0 }
  claim every i in 0..claims.size { accounts[i].top_up(formula) == formula.value(claims[i]) }
  claim scaled_cost(formula, accounts) == formula.scaled_total(claims)

  if claims.size > 0 {
    last = claims.size - 1
    first_top_ups_are_awards(formula, claims[..last], accounts[..last])
  }
}

// Whether `exact` is another way to write `same`, whose denominator is the scale.
pub spec fn is_same(exact: Ratio, same: Ratio, scale: Int) -> Bool {
  exact.bottom > 0 and same.bottom == scale and exact.equals(same)
}

pub proof fn rounding_carries_over(
  claims: [Int],
  exact: [Ratio],
  same: [Ratio],
  scale: Int,
  units: [Int],
  favors_smaller: Bool,
) {
  require scale > 0,
    exact.size == claims.size,
    round_promises.are_rounded(claims, same, units, favors_smaller)
  require every i in 0..claims.size { is_same(exact[i], same[i], scale) }
  claim round_promises.are_rounded(claims, exact, units, favors_smaller)

  prove every i in 0..claims.size {
    every j in 0..claims.size {
      mine = Payment { claimant: i, claimed: claims[i], exact: exact[i], paid: units[i] }
      theirs = Payment { claimant: j, claimed: claims[j], exact: exact[j], paid: units[j] }
      mine.waits_its_turn(theirs, favors_smaller)
    }
  } by {
    same_turns(
      Payment { claimant: i, claimed: claims[i], exact: same[i], paid: units[i] },
      Payment { claimant: i, claimed: claims[i], exact: exact[i], paid: units[i] },
      Payment { claimant: j, claimed: claims[j], exact: same[j], paid: units[j] },
      Payment { claimant: j, claimed: claims[j], exact: exact[j], paid: units[j] },
      scale,
      favors_smaller,
    )
  }
}

pub proof fn top_ups_are_rounded(
  formula: Formula,
  claims: [Int],
  accounts: [Account],
  units: [Int],
  favors_smaller: Bool,
) {
  require claims == claims_of(accounts), are_rounded(formula, accounts, [], units)
  require formula.shape == :in_full or favors_smaller == formula.caps_losses()
  claim round_promises.are_rounded(
    claims,
    accounts.map(account => account.top_up(formula)),
    units,
    favors_smaller,
  )

  // Payments in full have no remainders, and so no ties.
  prove every i in 0..claims.size {
    formula.shape != :in_full
      or not payment(formula, i, accounts[i], accounts[i].owed(), units[i]).is_rounded_up()
  }
}
