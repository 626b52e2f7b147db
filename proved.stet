// Laws that compare two or more calls of the package, with a file in laws/ for each subject. This
// module is only here for its proofs. What holds of a single call is claimed on that call, in
// shortfall.stet or schedule.stet.
//
// Here is where to find each of the rules in NOTES.md that must always hold:
//
//   1, 2  The claims on each division and round.
//   3     The claims on each division, and whole_rounds_keep_the_claims_in_order.
//   4     more_supply_never_lowers_an_award, more_supply_never_lowers_an_award_with_a_limit,
//         more_new_money_never_lowers_a_payment and more_supply_is_never_refused.
//   5     The claims on each division, the_others_get_a_small_claim_or_their_share_of_one_supply
//         and a_limit_without_small_claims_changes_nothing.
//   6     the_stages_describe_the_awards, and the laws that follow it in laws/schedules.stet.
//   7     a_payment_starts_when_the_wait_is_over.
//   8     a_whole_round_puts_what_is_due_first.
//   9     a_whole_division_leaves_little_to_catch_up.

part laws/schedules, laws/limits, laws/exact_rounds, laws/whole_rounds, laws/catching_up
part laws/fractions, proofs/laws

import ./account { open_accounts }
import ./catching_up { is_enough }
import ./dues { are_paid }
import ./gcd
import ./limit_promises { is_first_short, least_total, small_total }
import ./promises {
  Share, are_in_line, foretell, has_none_between, is_listed, never_fall, opening_award, point,
  starts_a_stage, whole,
}
import ./proofs/first_round
import ./proofs/formulas
import ./proofs/growth
import ./proofs/lines
import ./proofs/scaled
import ./proofs/top_ups
import ./proofs/zero_claims
import ./round_promises {
  are_rounded, cost, cover, go_by, is_nothing, stopped_cost, stopped_top_ups, total_due,
}
import ./rounding
import ./rules { Formula }
import ./schedule {
  a_formula_explains, award_is_on_its_line, explains, explains_whole, line_from, unpaid_accounts,
}
import ./shortfall {
  Fraction, Ratio, Rule, Schedule, Stage, catch_up, divide, divide_whole, divide_whole_with_limit,
  divide_with_limit, pay_round, pay_round_whole, waits,
}
import ./small_claims { raise_the_others, set_aside }
import ./topping_up
import ./waiting
