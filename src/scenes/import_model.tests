// Compares imports with a slow model, over drawn pairs of verdicts files.
import json
import server/scenarios { CommandResult, read_file, run_command, write_file }
import ../ledger { Ledger, LedgerV1, Verdict }
import ../main { with_tool }
import ../report { Mutant }
import ../samples { carried_to, code, entry, mutant, old_mutant, report_of }
import ../source { Source }

with scenarios

type Format = first | tied | carried | lapsed

// What a verdicts file has for one mutant.
data Held { format: Format, verdict: Verdict?, note: Remark? }
type Remark = why | unsure

fn Held.listed(self) -> Held {
  if @format is :lapsed { Held { format: :tied, verdict: none, note: none } } else { self }
}

// Gives a file's text, with these for the Math mutants on the first three lines.
fn file_holding(entries: [Held]) -> Text {
  var untied = LedgerV1 { verdicts: Map(), notes: Map() }
  for at, held in entries {
    if held.format is not :first { continue }
    if held.verdict is some(verdict) { untied.verdicts[old_mutant(at + 1)] = verdict }
    if held.note is some(note) { untied.notes[old_mutant(at + 1)] = note.name }
  }

  var ledger = Ledger.decode(json.encode(untied))
  for at, Held { format, verdict, note } in entries {
    if format is :first { continue }
    text = if format is :lapsed { Source("a + b\n".repeat(4)) } else { code() }
    survivor = Mutant { ..mutant(at + 1, "Math"), source: text.digest }
    if note is some(remark) { ledger.revise_note(survivor, text, "", remark.name) }
    if format is :carried {
      ledger.receive(carried_to(survivor, verdict), text)
    } else if verdict is some(given) {
      ledger.judge(survivor, text, given)
    }
  }

  ledger.encode()
}

// What an import should print before its table, and what `--status` should list after it.
fn model_import(pairs: [(Held, Held)], verb: Str) -> (Text, Text) {
  var printed = "", listing = "", verdicts = 0, notes = 0
  for at, pair in pairs {
    (mine, theirs, title) = (pair.0.listed(), pair.1.listed(), "a.js:{at + 1}:3 Math")
    gets_verdict = mine.verdict is none and theirs.verdict is not none
    gets_note = theirs.note is not none and theirs.note != mine.note
    judged = if gets_verdict { theirs } else { mine }
    if gets_verdict { verdicts += 1 }
    if gets_note { notes += 1 }
    if gets_verdict and theirs.verdict is some(verdict) {
      printed.add("{verdict.name.pad_end(10)}  {title}\n")
    } else if gets_note {
      printed.add("note        {title}\n")
    }

    remarks = [mine.note, if gets_note { theirs.note } else { none }].filter_map(note => note)
    if judged.verdict is none and remarks.is_empty() { continue }
    mark = if judged.verdict is not none and judged.format is :carried { " (carried)" } else { "" }
    listing.add("{(judged.verdict?.name else "unreviewed").pad_end(10)}  {title}: + -> -{mark}\n")
    listing.add(remarks.map(remark => "  | {remark.name}\n").join("  | \n"))
  }

  totals = "{verdicts.with_noun("verdict", "verdicts")} and {notes.with_noun("note", "notes")}"
  ("{printed}{verb} {totals}.\n\n", listing)
}

test "an import does what a model does, whatever the two files hold" (pairs: [(Held, Held); 3]) {
  with_tool(() => {
    // The third mutant is killed, so its entries stay behind.
    entries = [entry(1, "Math"), entry(2, "Math"), entry(3, "Math", status: "Killed")]
    (mine, theirs) =
      (file_holding(pairs.map(pair => pair.0)), file_holding(pairs.map(pair => pair.1)))
    write_file("report", report_of(entries))
    write_file("third", report_of([entry(3, "Math")]))
    write_file("verdicts", mine)
    write_file("other", theirs)
    third = run_command("third verdicts --status").stdout

    preview = run_command("report verdicts --import other --status")
    expect preview.stdout.cut_text("Operator").0 == model_import(pairs[..2], "Would import").0
    expect read_file("verdicts") == mine

    outcome = run_command("report verdicts --import other")
    expect outcome
      == CommandResult { ..preview, stdout: preview.stdout.replace("Would import", "Imported") }
    (listing, estimates) = run_command("report verdicts --status").stdout.cut_text("Operator")
    expect listing.trim() == model_import(pairs[..2], "Imported").1.trim()
    expect estimates == outcome.stdout.cut_text("Operator").1
    expect run_command("third verdicts --status").stdout == third

    once = read_file("verdicts")
    expect run_command("report verdicts --import other").stdout
      .starts_with("Imported 0 verdicts and 0 notes.")
    expect read_file("verdicts") == once and read_file("other") == theirs
  })
}
