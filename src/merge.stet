// Imports the verdicts and notes that another ledger has for a report's survivors.
import ./ledger { Ledger, Transfer, Verdict }
import ./report { Mutant, Report }

// Returns what was copied, in the order of the survivors. Both ledgers are tied to the report.
pub fn apply(edit mine: Ledger, theirs: Ledger, report: Report) -> List<Transfer> {
  planned = report.survivors.filter_map(survivor => transfer(mine, theirs, survivor))
  for each in planned {
    mine.adopt(each, report.sources[each.survivor.file], theirs.carried.has(each.survivor))
  }

  planned
}

// Returns none if there's nothing to copy. A verdict is final, so mine stands even if theirs
// differs.
fn transfer(mine: Ledger, theirs: Ledger, survivor: Mutant) -> Transfer? {
  verdict: Verdict? = if mine.verdicts.has(survivor) { none } else { theirs.verdicts.get(survivor) }
  note = lacking(mine.note(survivor), theirs.note(survivor))
  if verdict is none and note is none { return none }

  Transfer { origin: survivor, survivor, verdict, note }
}

// Returns what their note adds to mine, if anything. It goes by paragraphs, so that notes don't
// keep growing when two files are imported into each other.
fn lacking(mine: Str, theirs: Str) -> Text? {
  if theirs.is_empty() or theirs == mine { return none }
  if mine.is_empty() { return theirs }

  added = paragraphs(theirs).filter(paragraph => not has_paragraph(mine, paragraph))
  if added.is_empty() { none } else { added.join("\n\n") }
}

fn paragraphs(note: Str) -> List<Text> {
  note.split_text("\n\n")
    .map(part => copy part.trim_chars("\n"))
    .filter(part => not part.is_empty())
}

fn has_paragraph(note: Str, paragraph: Str) -> Bool {
  "\n\n{note}\n\n".contains("\n\n{paragraph}\n\n")
}
