// Three villages claim 600 sacks of grain from a relief fund that has 200.

import shortfall { Rule, Schedule }
import unicode

const villages: List<Text> = ["Ashby", "Brook", "Cray"]
const claims: List<Int> = [100, 200, 300]
const supply = 200

fn main() {
  print_comparison()

  payments = shortfall.divide_whole(claims, supply, :proportional)
  Console.print("In whole sacks, the proportional rule pays {payments}.\n")

  schedule = Schedule.new(claims, :contested_garment)
  print_growth(schedule)
  print_stages(schedule, 0)
}

fn print_comparison() {
  var rows: List<List<Text>> = [["village", "claim"] + Rule.all.map(title) + ["best"]]
  for at, row in shortfall.compare(claims, supply) {
    awards = Rule.all.map(rule => "{row.award(rule)}")
    best = row.best_rules().map(title).join(", ")
    rows.push([villages[at], "{row.claimed}"] + awards + [best])
  }

  Console.print("The awards from {supply} sacks:")
  Console.print(unicode.format_table(rows, [:left, :right, :right, :right, :right, :right]))
}

fn print_growth(schedule: Schedule) {
  var rows: List<List<Text>> = [["supply"] + villages]
  for level in schedule.breakpoints() {
    rows.push(["{level}"] + schedule.awards_at(level).map(award => "{award}"))
  }

  Console.print("By the {title(schedule.rule)} rule, awards follow straight lines between these:")
  Console.print(unicode.format_table(rows, [:right, :right, :right, :right]))
}

fn print_stages(schedule: Schedule, claimant: Int) {
  for stage in schedule.stages(claimant) {
    Console.print("From {stage.from} sacks, {villages[claimant]} {stage.treatment.description}.")
  }
}

fn title(rule: Rule) -> Text { rule.name.replace("_", " ") }
