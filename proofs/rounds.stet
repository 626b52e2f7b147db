// Why an exact round's top-ups keep the promises.

part of rounds

pub proof fn payments_keep_the_promises(
  claims: [Int],
  paid: [Int],
  accounts: [Account],
  new_money: Int,
  rule: Rule,
  exact: [Fraction],
) {
  amount = round_promises.payable(claims, paid, new_money)

  require are_opened(claims, paid, accounts), new_money >= 0

  claim if topping_up.solve(accounts, [], new_money, rule) returns formula
      and are_top_ups(formula, accounts, exact) {
    promises.total(exact).equals(whole(amount)) and round_promises.stay_within(claims, paid, exact)
  }

  if topping_up.solve(accounts, [], new_money, rule) returns formula
      and are_top_ups(formula, accounts, exact) {
    accounts_add_up(claims, paid, accounts)
    top_ups.total_is_the_cost(formula, accounts, exact)
    cost = ratio(scaled_cost(formula, accounts), formula.scale())
    scaled.equals_is_transitive(promises.total(exact), cost, whole(amount))
    prove every i in 0..claims.size {
      whole(0).is_at_most(exact[i].value())
        and exact[i].value().is_at_most(whole(claims[i] - paid[i]))
    } by {
      top_up_is_within(formula, accounts[i], exact[i])
    }
  }
}

proof fn top_up_is_within(formula: Formula, account: Account, payment: Fraction) {
  require payment.value().equals(account.top_up(formula))
  claim whole(0).is_at_most(payment.value()) and payment.value().is_at_most(whole(account.owed()))

  scale = formula.scale()
  mine = account.scaled_top_up(formula)
  prove mine <= account.owed() * scale
}
