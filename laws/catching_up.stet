// Laws about the new money that it takes to catch up.

part of proved

pub proof fn catching_up_takes_just_enough(schedule: Schedule, paid: [Int], supply: Fraction) {
  claims = schedule.claims
  rule = schedule.rule
  new_money = supply.value().minus(whole(paid.sum()))

  claim if schedule.awards_at(supply) returns awards
      and catch_up(claims, paid, rule) returns needed {
    (new_money.top >= 0 and cover(rule, claims, paid, awards))
      == needed.value().is_at_most(new_money)
  }

  if schedule.awards_at(supply) returns awards
      and catch_up(claims, paid, rule) returns needed
      and open_accounts(claims, paid) returns accounts {
    account.accounts_add_up(claims, paid, accounts)
    prove needed.value().is_at_most(new_money)
      == is_enough(accounts, rule, accounts.size, supply.value())
    a_formula_explains(schedule, supply)
    prove every formula: Formula {
      if explains(formula, schedule, supply.value(), awards) {
        (new_money.top >= 0 and cover(rule, claims, paid, awards))
          == is_enough(accounts, rule, accounts.size, supply.value())
      }
    } by {
      catching_up.supply_shows_who_has_caught_up(
        formula,
        rule,
        claims,
        paid,
        accounts,
        supply.value(),
        awards,
      )
    }
  }
}

// The proof goes by way of the exact division, so it supposes that this returns too.
pub proof fn a_whole_division_leaves_little_to_catch_up(claims: [Int], supply: Int) {
  claim if divide_whole(claims, supply, :contested_garment) returns paid
      and divide(claims, supply, :contested_garment) returns _
      and catch_up(claims, paid, :contested_garment) returns needed {
    needed.value().is_at_most(whole(claims.size))
  }

  rule = Rule.contested_garment
  if divide_whole(claims, supply, rule) returns paid
      and divide(claims, supply, rule) returns awards
      and catch_up(claims, paid, rule) returns needed
      and Schedule.new(claims, rule) returns schedule
      and open_accounts(claims, paid) returns accounts {
    enough = whole(paid.sum() + claims.size)
    account.accounts_add_up(claims, paid, accounts)
    a_formula_explains(schedule, Fraction.from_int(supply))
    prove every formula: Formula {
      if explains(formula, schedule, whole(supply), awards) {
        is_enough(accounts, rule, accounts.size, enough)
      }
    } by {
      catching_up.a_unit_each_is_enough(formula, claims, paid, accounts, awards)
    }

    prove is_enough(accounts, rule, accounts.size, enough)
    prove needed.value().is_at_most(enough.minus(whole(paid.sum())))
  }
}
