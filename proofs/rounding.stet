// Why rounding keeps the total, the bounds and the order of the awards, and why the spare units
// go to those who have the best right to them.

part of rounding

spec fn is_split(formula: Formula, account: Account, part: Part) -> Bool {
  part.units * formula.scale() + part.remainder == account.scaled_total(formula)
    and 0 <= part.remainder < formula.scale()
    and part.priority == if formula.caps_losses() { -account.claimed } else { account.claimed }
}

spec fn are_split(formula: Formula, accounts: [Account], parts: [Part]) -> Bool {
  parts.size == accounts.size and every i in 0..accounts.size {
    parts[i].claimant == i and is_split(formula, accounts[i], parts[i])
  }
}

spec fn rounded(part: Part, first_without: Part) -> Int {
  if goes_before(part, first_without) { part.units + 1 } else { part.units }
}

proof fn remainders_make_the_spare_units(
  formula: Formula,
  accounts: [Account],
  parts: [Part],
  spare: Int,
) {
  require are_split(formula, accounts, parts), parts.size > 0
  require scaled_totals(formula, accounts)
    == (spare + parts.sum(part => part.units)) * formula.scale()
  claim parts.sum(part => part.remainder) == spare * formula.scale()
  claim 0 <= spare < parts.size

  parts_add_up(formula, accounts, parts)
  sum_bounds(parts, part => part.remainder, 0, formula.scale() - 1)
}

proof fn parts_add_up(formula: Formula, accounts: [Account], parts: [Part]) {
  require are_split(formula, accounts, parts)
  claim scaled_totals(formula, accounts)
    == parts.sum(part => part.units) * formula.scale() + parts.sum(part => part.remainder)

  if parts.size > 0 {
    parts_add_up(formula, accounts[..parts.size - 1], parts[..parts.size - 1])
  }
}

// As many parts are rounded up as there are spare units, and none of those was whole already.
proof fn queue_is_served(parts: [Part], queue: [Part], spare: Int, scale: Int) {
  require is_permutation(queue, parts), queue.sorted(goes_before), 0 <= spare < queue.size
  require every i in 0..parts.size { parts[i].claimant == i and 0 <= parts[i].remainder < scale }
  require parts.sum(part => part.remainder) == spare * scale
  claim parts.count(part => goes_before(part, queue[spare])) == spare
  claim every part in parts { part.remainder > 0 or not goes_before(part, queue[spare]) }

  // If a whole award were rounded up, the remainders would be too small to make the spare units.
  if spare > 0 and queue[spare - 1].remainder == 0 {
    sum_bounds(queue[..spare], part => part.remainder, 0, scale - 1)
    sum_bounds(queue[spare..], part => part.remainder, 0, 0)
  }
}

proof fn has_room_to_round_up(formula: Formula, account: Account, part: Part) {
  require is_split(formula, account, part)
  claim part.remainder == 0 or part.units < account.claimed
}

proof fn rounding_keeps_the_total(parts: [Part], first_without: Part, totals: [Int]) {
  require totals.size == parts.size
  require every i in 0..parts.size { totals[i] == rounded(parts[i], first_without) }
  claim totals.sum()
    == parts.sum(part => part.units) + parts.count(part => goes_before(part, first_without))

  if parts.size > 0 {
    rounding_keeps_the_total(parts[..parts.size - 1], first_without, totals[..parts.size - 1])
  }
}

proof fn rounding_is_fair(
  formula: Formula,
  accounts: [Account],
  parts: [Part],
  first_without: Part,
  totals: [Int],
) {
  require are_split(formula, accounts, parts)
  require every part in parts { part.remainder > 0 or not goes_before(part, first_without) }
  require totals.size == parts.size
  require every i in 0..parts.size { totals[i] == rounded(parts[i], first_without) }
  claim every i in 0..accounts.size {
    accounts[i].paid <= totals[i] <= accounts[i].claimed
      and promises.is_rounding(totals[i], accounts[i].total(formula))
  }

  claim if are_in_order(accounts, accounts.map(account => account.paid)) {
    are_in_order(accounts, totals)
  }

  prove every i in 0..accounts.size {
    accounts[i].paid <= totals[i] <= accounts[i].claimed
      and promises.is_rounding(totals[i], accounts[i].total(formula))
  } by {
    has_room_to_round_up(formula, accounts[i], parts[i])
  }

  if are_in_order(accounts, accounts.map(account => account.paid)) {
    prove every i in 0..accounts.size {
      every j in 0..accounts.size {
        if accounts[i].claimed < accounts[j].claimed {
          totals[i] <= totals[j]
            and accounts[i].claimed - totals[i] <= accounts[j].claimed - totals[j]
        }
      }
    } by {
      splits_are_in_order(formula, accounts[i], parts[i], accounts[j], parts[j])
    }
  }
}

// Whole units could only put two claims out of order if their totals, or their losses, round down
// to the same number. Then the right one is ahead in the queue, unless neither has a remainder.
proof fn splits_are_in_order(
  formula: Formula,
  smaller: Account,
  a: Part,
  larger: Account,
  b: Part,
) {
  require is_split(formula, smaller, a), is_split(formula, larger, b)
  require smaller.claimed < larger.claimed
  require smaller.paid <= larger.paid, smaller.owed() <= larger.owed()
  claim a.units <= b.units and smaller.claimed - a.units <= larger.claimed - b.units
  claim if a.units == b.units { a.remainder == 0 or goes_before(b, a) }
  claim if smaller.claimed - a.units == larger.claimed - b.units {
    b.remainder == 0 or goes_before(a, b)
  }

  scale = formula.scale()
  x = formula.scaled_award(smaller.claimed)
  y = formula.scaled_award(larger.claimed)
  scaling_keeps_order(smaller.claimed, larger.claimed, formula.level.bottom.value())
  scaling_keeps_order(smaller.claimed, larger.claimed, formula.level.top.value())
  prove if smaller.claimed * scale - x == larger.claimed * scale - y {
    y == larger.claimed * scale or a.priority > b.priority
  }
}

proof fn rounding_follows_the_queue(
  formula: Formula,
  accounts: [Account],
  parts: [Part],
  first_without: Part,
  totals: [Int],
) {
  require are_split(formula, accounts, parts), totals.size == parts.size
  require every i in 0..parts.size { totals[i] == rounded(parts[i], first_without) }
  claim are_served_in_order(formula, accounts, totals)

  prove every i in 0..accounts.size {
    every j in 0..accounts.size {
      payment(formula, i, accounts[i], totals[i])
        .waits_its_turn(payment(formula, j, accounts[j], totals[j]), formula.caps_losses())
    }
  } by {
    splits_wait_their_turn(formula, accounts[i], parts[i], accounts[j], parts[j], first_without)
  }
}

proof fn splits_wait_their_turn(
  formula: Formula,
  my_account: Account,
  a: Part,
  their_account: Account,
  b: Part,
  first_without: Part,
) {
  mine = payment(formula, a.claimant, my_account, rounded(a, first_without))
  theirs = payment(formula, b.claimant, their_account, rounded(b, first_without))

  require is_split(formula, my_account, a), is_split(formula, their_account, b)

  claim mine.waits_its_turn(theirs, formula.caps_losses())

  scaled.same_order(
    mine.exact.minus(whole(a.units)),
    a.remainder,
    theirs.exact.minus(whole(b.units)),
    b.remainder,
    formula.scale(),
  )
}

pub proof fn spare_units_go_in_order(
  formula: Formula,
  rule: Rule,
  claims: [Int],
  supply: Int,
  exact: [Fraction],
  awards: [Int],
) {
  equalizes_losses =
    rule == :equal_losses or (rule == :contested_garment and 2 * supply > claims.sum())

  require formula.suits(rule),
    formula.suits_half(claims.sum(), whole(supply)),
    formula.gives(claims, exact)
  require are_served_in_order(formula, claims.map(unpaid), awards),
    promises.whole_awards_are_fair(claims, awards)

  claim promises.spare_units_go_in_order(rule, claims, supply, exact, awards)

  prove every i in 0..claims.size {
    every j in 0..claims.size {
      mine = Payment { claimant: i, claimed: claims[i], exact: exact[i].value(), paid: awards[i] }
      theirs = Payment { claimant: j, claimed: claims[j], exact: exact[j].value(), paid: awards[j] }
      mine.waits_its_turn(theirs, equalizes_losses)
    }
  } by {
    turns_carry_over(
      formula,
      Payment { claimant: i, claimed: claims[i], exact: exact[i].value(), paid: awards[i] },
      Payment { claimant: j, claimed: claims[j], exact: exact[j].value(), paid: awards[j] },
      equalizes_losses,
    )
  }
}

// Who has the better right doesn't depend on how the exact awards are written.
proof fn turns_carry_over(formula: Formula, a: Payment, b: Payment, favors_smaller: Bool) {
  mine = payment(formula, a.claimant, unpaid(a.claimed), a.paid)
  theirs = payment(formula, b.claimant, unpaid(b.claimed), b.paid)

  require a.exact.bottom > 0, a.exact.equals(mine.exact), a.paid <= a.claimed
  require b.exact.bottom > 0, b.exact.equals(theirs.exact)
  require formula.shape == :in_full or favors_smaller == formula.caps_losses()
  require mine.waits_its_turn(theirs, formula.caps_losses())

  claim a.waits_its_turn(b, favors_smaller)

  scale = formula.scale()
  x = mine.exact.top - (a.paid - 1) * scale
  y = theirs.exact.top - b.paid * scale
  scaled.same_order(a.exact, mine.exact.top, whole(a.paid), a.paid * scale, scale)
  scaled.same_order(b.exact, theirs.exact.top, whole(b.paid), b.paid * scale, scale)
  scaled.same_order(a.exact.minus(whole(a.paid - 1)), x, b.exact.minus(whole(b.paid)), y, scale)
  scaled.same_order(
    mine.exact.minus(whole(a.paid - 1)),
    x,
    theirs.exact.minus(whole(b.paid)),
    y,
    scale,
  )
}
