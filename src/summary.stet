// What a review has found so far, as text.
import unicode
import ./estimate { Tally }
import ./ledger { Ledger }
import ./page
import ./report { Mutant }
import ./triage

pub fn progress(survivors: [Mutant], ledger: Ledger) -> Text {
  reviewed = survivors.count(mutant => ledger.verdicts.has(mutant))
  "Reviewed {reviewed.with_commas()} of {survivors.size.with_noun("survivor", "survivors")}."
}

// Each survivor that has a verdict or a note, with its change on one line.
pub fn findings(survivors: [Mutant], ledger: Ledger) -> Text {
  var text = ""
  for mutant in survivors {
    (verdict, note) = (ledger.verdicts.get(mutant), ledger.note(mutant))
    if verdict is none and note.is_empty() { continue }

    change = "{one_line(mutant.original.inside)} -> {one_line(mutant.replacement)}"
    text.add(
      page.printable("{(verdict?.name else "unreviewed").pad_end(10)}  {mutant.title()}: {change}")
    )
    text.add("\n{page.note(note)}")
  }

  if text.is_empty() { text } else { text + "\n" }
}

fn one_line(code: Str) -> Text { code.lines().map(line => line.trim()).join(" ") }

// A row for each operator, in order of name, and then the progress.
pub fn estimates(survivors: [Mutant], ledger: Ledger) -> Text {
  if survivors.is_empty() { return "The report has no survivors.\n" }

  var skipped = Map<Text, Int>(), unreviewed = Map<Text, Int>()
  for mutant in survivors {
    match ledger.verdicts.get(mutant) {
      some(:equivalent | :killable) => {}
      some(:skip) => skipped.increment(mutant.operator)
      none => unreviewed.increment(mutant.operator)
    }
  }

  tallies = triage.tallies(survivors, ledger.verdicts)
  var rows: List<List<Text>> = [
    ["Operator", "Equivalent", "Killable", "Skipped", "Left", "Estimate"],
  ]
  for operator in tallies.keys().sorted() {
    tally = tallies[operator]
    rows.push([
      operator,
      "{tally.equivalent}",
      "{tally.killable}",
      "{skipped.get(operator) else 0}",
      "{unreviewed.get(operator) else 0}",
      tally.rate().percent(),
    ])
  }

  unicode.format_table(rows, [:left, :right, :right, :right, :right, :right])
    + "{progress(survivors, ledger)}\n"
}
