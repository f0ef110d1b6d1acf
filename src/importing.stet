// Imports the verdicts and notes that another ledger has for a report's survivors. The module isn't
// named `import`, since that's a keyword.
part proofs/importing

import ./ledger { Ledger, Transfer, Verdict, is_untouched, keeps_history }
import ./paragraphs { covers, quotes }
import ./report { Mutant, Report }

// Returns what was copied, in the order of the survivors. Both ledgers are tied to the report.
pub fn apply(edit mine: Ledger, theirs: Ledger, report: Report) -> List<Transfer> {
  claim is_import(result, old mine, theirs, mine, report)

  // Nothing that was saved is lost.
  claim keeps_history(old mine, mine) and identical(mine.untied, (old mine).untied)

  spec was = mine
  var made = List<Transfer>()
  for at, survivor in report.survivors {
    invariant is_import_to(report.survivors[..at], made, was, theirs, mine)
    invariant keeps_history(was, mine) and identical(mine.untied, was.untied)

    each = transfer(mine, theirs, survivor) else continue
    mine.receive(each, report.sources[survivor.file])
    made.push(each)
  }

  made
}

// Returns none if there's nothing to copy. A verdict is final, so mine stands even if theirs
// differs.
fn transfer(mine: Ledger, theirs: Ledger, survivor: Mutant) -> Transfer? {
  verdict: Verdict? = if mine.verdicts.has(survivor) { none } else { theirs.verdicts.get(survivor) }
  note = imported_note(mine.note(survivor), theirs.note(survivor))
  if verdict is none and note is none { return none }

  Transfer { origin: :imported(theirs.carried.has(survivor)), survivor, verdict, note }
}

// Returns what my note becomes, or none if it's left alone. Theirs is never cut up, since a
// paragraph can mean something else without those around it.
fn imported_note(mine: Str, theirs: Str) -> Text? {
  claim follows_note_rules(mine, theirs, result else mine) and result != mine
  claim garbles_neither(mine, theirs, result else mine)
    and only_gains(mine, theirs, result else mine)

  proof paragraphs.joining_keeps_both(mine, theirs)
  proof paragraphs.empty_has_none()
  if theirs.is_empty() { return none }
  if mine.is_empty() { return theirs }
  if paragraphs.does_cover(mine, theirs) { return none }

  if paragraphs.does_quote(theirs, mine) { theirs } else { "{mine}\n\n{theirs}" }
}

// It has just the survivor's title, since nearly every survivor may have one of these.
pub data Disagreement { title: Text, mine: Verdict, theirs: Verdict }

// The survivors whose verdicts in `theirs` weren't imported, since `mine` has others.
pub fn disagreements(survivors: [Mutant], mine: Ledger, theirs: Ledger) -> List<Disagreement> {
  survivors.filter_map(survivor => {
    (kept, other) = (try mine.verdicts.get(survivor), try theirs.verdicts.get(survivor))
    if kept == other { return none }

    Disagreement { title: survivor.title(), mine: kept, theirs: other }
  })
}
