// Pays an exact round, which tops up everyone whom the rule awards more than they have. dues.stet
// pays a whole one.

part proofs/rounds

import ./account { Account, accounts_add_up, are_opened, are_top_ups, scaled_cost }
import ./fraction { Fraction, ratio }
import ./promises { whole }
import ./proofs/scaled
import ./proofs/top_ups
import ./refusal { Refusal }
import ./round_promises
import ./rules { Formula, Rule }
import ./topping_up

pub fn payments(accounts: [Account], new_money: Int, rule: Rule) -> List<Fraction> fails Refusal {
  claim fails == (new_money < 0)
  claim if fails Refusal(refusal) { refusal == :negative_new_money }
  claim if succeeds and topping_up.solve(accounts, [], new_money, rule) returns formula {
    are_top_ups(formula, accounts, result)
  }

  if new_money < 0 { fail :negative_new_money }

  formula = topping_up.solve(accounts, [], new_money, rule)
  accounts.map(account => payment(formula, account))
}

fn payment(formula: Formula, account: Account) -> Fraction {
  claim result.value().equals(account.top_up(formula))

  scale = formula.denominator()
  short = formula.numerator(account.claimed).sub(scale.mul_int(account.paid))
  if short.sign() > 0 { fraction.reduced(short, scale) } else { Fraction.from_int(0) }
}
