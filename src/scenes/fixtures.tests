// The reports and the verdicts files that scenes on several subjects start from.
import server/scenarios { run_command, write_file }
import ../ledger { Ledger }
import ../report { Mutant }
import ../samples { code, entry, entry_for, file_of, mutant, mutant_in, report_of, report_on }
import ../source { Source }

pub const is_cached = "function isCached() \{\n  return true;\n}\n"
pub const is_admin = "function isAdmin() \{\n  return true;\n}\n"

// A file in a report, where `true -> false` has survived on each of these lines.
pub fn returning_true(name: Str, text: Str, lines: [Int]) -> Text {
  survivors =
    lines.map(line => mutant_in(name, text, [line, 10, line, 14], "BooleanLiteral", "false"))
  file_of(name, text, survivors.map(survivor => entry_for(survivor)))
}

// Writes reports in which isCached is as it was first judged, and then in three other texts.
pub fn write_reports() {
  write_file("first", report_on([returning_true("a.js", is_cached, [2])]))
  write_file("admin", report_on([returning_true("a.js", is_admin + is_cached, [2, 5])]))
  write_file("longer", report_on([returning_true("a.js", is_cached + "// The end.\n", [2])]))
  write_file("crlf", report_on([
    returning_true("a.js", is_cached.replace("\n", "\r\n"), [2]),
    returning_true("b.js", is_cached, [2]),
  ]))
}

// The heading of the estimates for those reports.
pub const heading = "Operator        Equivalent  Killable  Skipped  Left  Estimate\n"

// What the first format saved for isCached's mutant.
pub const old_file = `{"verdicts": [[{"file": "a.js", `
  + `"location": {"start": {"line": 2, "column": 10}, "end": {"line": 2, "column": 14}}, `
  + `"operator": "BooleanLiteral", `
  + `"original": {"before": "  return ", "inside": "true", "after": ";"}, `
  + `"replacement": "false"}, "equivalent"]], "notes": []}`

// What a review saved for isCached's mutant before there were carries.
const judged_mutant = `{"file": "a.js", `
  + `"location": {"start": {"line": 2, "column": 10}, "end": {"line": 2, "column": 14}}, `
  + `"operator": "BooleanLiteral", "replacement": "false", `
  + `"source": "d12f5c91600920cd53d1a88cb6a867b4a18572ab66a209001541928445e69573"}`

pub const judged_file = `{"verdicts": [[`
  + judged_mutant
  + `, "equivalent"]], "notes": [[`
  + judged_mutant
  + `, "No caller can tell."]], "untied": {"verdicts": [], "notes": []}, "sources": {`
  + `"d12f5c91600920cd53d1a88cb6a867b4a18572ab66a209001541928445e69573": `
  + `"function isCached() {\n  return true;\n}\n"}}`

// Leaves three lapsed verdicts, which can all be carried one line down.
pub fn judge_and_move() {
  _ = run_command("report verdicts", input: "e\ne\ne\n")
  entries = [entry(2, "Math"), entry(3, "Math"), entry(4, "Logic")]
  write_file("report", report_on([file_of("a.js", "\n{code().text}", entries)]))
}

// Writes a report with a survivor for each of the notes, and a verdicts file that has them.
pub fn write_notes(file: Str, notes: [Str]) {
  code = Source("a + b\n".repeat(notes.size))
  var ledger = Ledger()
  for at, note in notes {
    ledger.revise_note(Mutant { ..mutant(at + 1, "Math"), source: code.digest }, code, "", note)
  }

  write_file(file, ledger.encode())
  write_file(
    "report",
    report_of(List.filled_by(notes.size, at => entry(at + 1, "Math")), notes.size),
  )
}

// The heading of estimates that have a row for ArithmeticOperator.
pub const wide_heading = "Operator            Equivalent  Killable  Skipped  Left  Estimate\n"

pub const sums = "x = a + b;\ny = c + d;\n"

// The mutants of those two sums, in a file that has the lines `above` before them.
pub fn sum_mutants(above: Str = "") -> (Mutant, Mutant) {
  (text, line) = (above + sums, above.count("\n") + 1)
  (
    mutant_in("a.js", text, [line, 5, line, 10], "ArithmeticOperator", "a - b"),
    mutant_in("a.js", text, [line + 1, 5, line + 1, 10], "ArithmeticOperator", "c - d"),
  )
}

// Writes a report on a.js, in which these have survived.
pub fn write_survivors(text: Str, survivors: [Mutant]) {
  write_file("report", report_on([file_of("a.js", text, survivors.map(each => entry_for(each)))]))
}
