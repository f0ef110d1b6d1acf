// What a review has found so far, as text.
import unicode
import ./estimate { Tally }
import ./ledger { Ledger }
import ./report { Mutant }
import ./triage

pub fn progress(survivors: [Mutant], ledger: Ledger) -> Text {
  reviewed = survivors.count(mutant => ledger.verdicts.has(mutant))
  "Reviewed {reviewed} of {survivors.size.with_noun("survivor", "survivors")}."
}

// A row for each operator, in order of name, and then the progress.
pub fn estimates(survivors: [Mutant], ledger: Ledger) -> Text {
  if survivors.is_empty() { return "The report has no survivors.\n" }

  var skipped = Map<Text, Int>(), unreviewed = Map<Text, Int>()
  for mutant in survivors {
    match ledger.verdicts.get(mutant) {
      some(:equivalent | :killable) => {}
      some(:skip) => skipped.increment(mutant.operator)
      none => unreviewed.increment(mutant.operator)
    }
  }

  tallies = triage.tallies(survivors, ledger.verdicts)
  var rows: List<List<Text>> = [
    ["Operator", "Equivalent", "Killable", "Skipped", "Left", "Estimate"],
  ]
  for operator in tallies.keys().sorted() {
    tally = tallies[operator]
    rows.push([
      operator,
      "{tally.equivalent}",
      "{tally.killable}",
      "{skipped.get(operator) else 0}",
      "{unreviewed.get(operator) else 0}",
      tally.rate().percent(),
    ])
  }

  unicode.format_table(rows, [:left, :right, :right, :right, :right, :right])
    + "{progress(survivors, ledger)}\n"
}
