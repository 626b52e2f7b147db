// Why the lists of the best and the worst rules are never empty.

part of comparison

proof fn some_rule_is_best_and_some_worst(row: Comparison) {
  claim Rule.all.any(rule => row.is_best(rule)) and Rule.all.any(rule => row.is_worst(rule))

  prove every a: Rule {
    every b: Rule {
      every c: Rule {
        if row.is_no_better(a, b) and row.is_no_better(b, c) { row.is_no_better(a, c) }
      }
    }
  }

  prove every a: Rule {
    every b: Rule { row.is_no_better(a, b) or row.is_no_better(b, a) }
  }
}
