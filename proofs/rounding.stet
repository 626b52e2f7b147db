// Why rounding keeps the total, the bounds and the order of the awards, and why the spare units
// go to those who have the best right to them.

part of rounding

spec fn is_split(formula: Formula, account: Account, part: Part) -> Bool {
  part.units * formula.scale() + part.remainder == account.scaled_top_up(formula)
    and 0 <= part.remainder < formula.scale()
    and part.priority == if formula.caps_losses() { -account.claimed } else { account.claimed }
}

spec fn are_split(formula: Formula, accounts: [Account], parts: [Part]) -> Bool {
  parts.size == accounts.size and every i in 0..accounts.size {
    parts[i].claimant == i and is_split(formula, accounts[i], parts[i])
  }
}

spec fn rounded(part: Part, first_without: Part) -> Int {
  if goes_before(part, first_without) { part.units + 1 } else { part.units }
}

proof fn remainders_make_the_spare_units(
  formula: Formula,
  accounts: [Account],
  parts: [Part],
  spare: Int,
) {
  require are_split(formula, accounts, parts), parts.size > 0
  require scaled_cost(formula, accounts)
    == (spare + parts.sum(part => part.units)) * formula.scale()
  claim parts.sum(part => part.remainder) == spare * formula.scale()
  claim 0 <= spare < parts.size

  parts_add_up(formula, accounts, parts)
  sum_bounds(parts, part => part.remainder, 0, formula.scale() - 1)
}

proof fn parts_add_up(formula: Formula, accounts: [Account], parts: [Part]) {
  require are_split(formula, accounts, parts)
  claim scaled_cost(formula, accounts)
    == parts.sum(part => part.units) * formula.scale() + parts.sum(part => part.remainder)

  if parts.size > 0 {
    parts_add_up(formula, accounts[..parts.size - 1], parts[..parts.size - 1])
  }
}

// As many parts are rounded up as there are spare units, and none of those was whole already.
proof fn queue_is_served(parts: [Part], queue: [Part], spare: Int, scale: Int) {
  require is_permutation(queue, parts), queue.sorted(goes_before), 0 <= spare < queue.size
  require every i in 0..parts.size { parts[i].claimant == i and 0 <= parts[i].remainder < scale }
  require parts.sum(part => part.remainder) == spare * scale
  claim parts.count(part => goes_before(part, queue[spare])) == spare
  claim every part in parts { part.remainder > 0 or not goes_before(part, queue[spare]) }

  // If a whole award were rounded up, the remainders would be too small to make the spare units.
  if spare > 0 and queue[spare - 1].remainder == 0 {
    sum_bounds(queue[..spare], part => part.remainder, 0, scale - 1)
    sum_bounds(queue[spare..], part => part.remainder, 0, 0)
  }
}

proof fn has_room_to_round_up(formula: Formula, account: Account, part: Part) {
  require is_split(formula, account, part)
  claim part.remainder == 0 or part.units < account.owed()
}

proof fn rounding_keeps_the_total(parts: [Part], first_without: Part, awards: [Int]) {
  require awards.size == parts.size
  require every i in 0..parts.size { awards[i] == rounded(parts[i], first_without) }
  claim awards.sum()
    == parts.sum(part => part.units) + parts.count(part => goes_before(part, first_without))

  if parts.size > 0 {
    rounding_keeps_the_total(parts[..parts.size - 1], first_without, awards[..parts.size - 1])
  }
}

proof fn rounding_is_fair(
  formula: Formula,
  accounts: [Account],
  parts: [Part],
  first_without: Part,
  awards: [Int],
) {
  require are_split(formula, accounts, parts)
  require every part in parts { part.remainder > 0 or not goes_before(part, first_without) }
  require awards.size == parts.size
  require every i in 0..parts.size { awards[i] == rounded(parts[i], first_without) }
  claim every i in 0..accounts.size {
    0 <= awards[i] <= accounts[i].owed()
      and promises.is_rounding(awards[i], accounts[i].top_up(formula))
  }

  claim keep_order(accounts, awards)

  prove every i in 0..accounts.size {
    0 <= awards[i] <= accounts[i].owed()
      and promises.is_rounding(awards[i], accounts[i].top_up(formula))
  } by {
    has_room_to_round_up(formula, accounts[i], parts[i])
  }

  prove every i in 0..accounts.size {
    every j in 0..accounts.size {
      stay_in_order(accounts[i], awards[i], accounts[j], awards[j])
    }
  } by {
    splits_are_in_order(formula, accounts[i], parts[i], accounts[j], parts[j], first_without)
  }
}

// Whole units could only put two claims out of order if their totals, or their losses, round down
// to the same number. Then the right one is ahead in the queue, unless neither has a remainder.
proof fn splits_are_in_order(
  formula: Formula,
  smaller: Account,
  a: Part,
  larger: Account,
  b: Part,
  first_without: Part,
) {
  require is_split(formula, smaller, a), is_split(formula, larger, b)
  require a.remainder > 0 or not goes_before(a, first_without)
  require b.remainder > 0 or not goes_before(b, first_without)
  claim stay_in_order(smaller, rounded(a, first_without), larger, rounded(b, first_without))

  if smaller.claimed >= larger.claimed
      or smaller.paid > larger.paid
      or smaller.owed() > larger.owed() {
    return
  }

  scale = formula.scale()
  awards_are_in_order(formula, smaller.claimed, larger.claimed)
  scaling_keeps_order(smaller.paid, larger.paid, scale)
  scaling_keeps_order(smaller.paid + a.units, larger.paid + b.units, scale)
  scaling_keeps_order(smaller.owed() - a.units, larger.owed() - b.units, scale)

  // These are the two ways in which one spare unit could upset the order.
  prove if smaller.paid + a.units == larger.paid + b.units { a.remainder == 0 or goes_before(b, a) }
  prove if smaller.owed() - a.units == larger.owed() - b.units {
    b.remainder == 0 or goes_before(a, b)
  }
}

// Where two claims get the same or lose the same, and it isn't 0, that's what the rule equalizes.
pub proof fn awards_are_in_order(formula: Formula, smaller: Int, larger: Int) {
  mine = formula.scaled_award(smaller)
  theirs = formula.scaled_award(larger)
  my_loss = smaller * formula.scale() - mine
  their_loss = larger * formula.scale() - theirs

  require 0 <= smaller < larger

  claim mine <= theirs and my_loss <= their_loss
  claim if mine == theirs { mine == 0 or not formula.caps_losses() }
  claim if my_loss == their_loss { my_loss == 0 or formula.caps_losses() }
}

proof fn rounding_follows_the_queue(
  formula: Formula,
  accounts: [Account],
  parts: [Part],
  first_without: Part,
  awards: [Int],
) {
  require are_split(formula, accounts, parts), awards.size == parts.size
  require every i in 0..parts.size { awards[i] == rounded(parts[i], first_without) }
  claim are_served_in_order(formula, accounts, awards)

  prove every i in 0..accounts.size {
    every j in 0..accounts.size {
      payment(formula, i, accounts[i], awards[i])
        .waits_its_turn(payment(formula, j, accounts[j], awards[j]), formula.caps_losses())
    }
  } by {
    splits_wait_their_turn(formula, accounts[i], parts[i], accounts[j], parts[j], first_without)
  }
}

proof fn splits_wait_their_turn(
  formula: Formula,
  my_account: Account,
  a: Part,
  their_account: Account,
  b: Part,
  first_without: Part,
) {
  mine = payment(formula, a.claimant, my_account, rounded(a, first_without))
  theirs = payment(formula, b.claimant, their_account, rounded(b, first_without))

  require is_split(formula, my_account, a), is_split(formula, their_account, b)

  claim mine.waits_its_turn(theirs, formula.caps_losses())

  scaled.same_order(
    mine.exact.minus(whole(a.units)),
    a.remainder,
    theirs.exact.minus(whole(b.units)),
    b.remainder,
    formula.scale(),
  )
}

pub proof fn spare_units_go_in_order(
  formula: Formula,
  favors_smaller: Bool,
  claims: [Int],
  accounts: [Account],
  exact: [Fraction],
  awards: [Int],
) {
  require formula.shape == :in_full or favors_smaller == formula.caps_losses()
  require are_top_ups(formula, accounts, exact), are_served_in_order(formula, accounts, awards)
  require claims.size == accounts.size,
    every i in 0..claims.size {
      claims[i] == accounts[i].claimed and awards[i] <= accounts[i].owed()
    }

  claim promises.take_turns(claims, exact, awards, favors_smaller)

  prove every i in 0..claims.size {
    every j in 0..claims.size {
      mine = Payment { claimant: i, claimed: claims[i], exact: exact[i].value(), paid: awards[i] }
      theirs = Payment { claimant: j, claimed: claims[j], exact: exact[j].value(), paid: awards[j] }
      mine.waits_its_turn(theirs, favors_smaller)
    }
  } by {
    turns_carry_over(
      formula,
      accounts[i],
      Payment { claimant: i, claimed: claims[i], exact: exact[i].value(), paid: awards[i] },
      accounts[j],
      Payment { claimant: j, claimed: claims[j], exact: exact[j].value(), paid: awards[j] },
      favors_smaller,
    )
  }
}

// Who has the better right doesn't depend on how the exact awards are written.
proof fn turns_carry_over(
  formula: Formula,
  my_account: Account,
  a: Payment,
  their_account: Account,
  b: Payment,
  favors_smaller: Bool,
) {
  mine = payment(formula, a.claimant, my_account, a.paid)
  theirs = payment(formula, b.claimant, their_account, b.paid)

  require a.exact.bottom > 0, a.exact.equals(mine.exact), a.claimed == mine.claimed
  require b.exact.bottom > 0, b.exact.equals(theirs.exact), b.claimed == theirs.claimed
  require a.paid <= my_account.owed()
  require formula.shape == :in_full or favors_smaller == formula.caps_losses()
  require mine.waits_its_turn(theirs, formula.caps_losses())

  claim a.waits_its_turn(b, favors_smaller)

  same_turns(mine, a, theirs, b, formula.scale(), favors_smaller)
}

pub proof fn same_turns(
  mine: Payment,
  a: Payment,
  theirs: Payment,
  b: Payment,
  scale: Int,
  favors_smaller: Bool,
) {
  require scale > 0, mine.exact.bottom == scale, theirs.exact.bottom == scale
  require a.exact.bottom > 0, a.exact.equals(mine.exact), a == Payment { ..mine, exact: a.exact }
  require b.exact.bottom > 0,
    b.exact.equals(theirs.exact),
    b == Payment { ..theirs, exact: b.exact }
  require mine.waits_its_turn(theirs, favors_smaller)
  claim a.waits_its_turn(b, favors_smaller)

  x = mine.exact.top - (a.paid - 1) * scale
  y = theirs.exact.top - b.paid * scale
  scaled.same_order(a.exact, mine.exact.top, whole(a.paid), a.paid * scale, scale)
  scaled.same_order(b.exact, theirs.exact.top, whole(b.paid), b.paid * scale, scale)
  scaled.same_order(a.exact.minus(whole(a.paid - 1)), x, b.exact.minus(whole(b.paid)), y, scale)
  scaled.same_order(
    mine.exact.minus(whole(a.paid - 1)),
    x,
    theirs.exact.minus(whole(b.paid)),
    y,
    scale,
  )
}

// With nothing paid, the top-ups are the formula's awards.
pub proof fn first_top_ups_are_awards(formula: Formula, claims: [Int], accounts: [Account]) {
  require accounts.size == claims.size
  require every i in 0..claims.size { accounts[i].claimed == claims[i] and accounts[i].paid == 0 }
  claim every i in 0..claims.size { accounts[i].top_up(formula) == formula.value(claims[i]) }
  claim scaled_cost(formula, accounts) == formula.scaled_total(claims)

  if claims.size > 0 {
    last = claims.size - 1
    first_top_ups_are_awards(formula, claims[..last], accounts[..last])
  }
}
