// Imports the verdicts and notes that another ledger has for a report's survivors.
part proofs/merge

import ./ledger {
  Ledger, Transfer, Verdict, appended, has_adopted, is_untouched, keeps_order, keeps_sources,
  keeps_verdicts,
}
import ./report { Mutant, Report }

// What lies between two paragraphs of a note.
const gap = "\n\n"

// Returns what was copied, in the order of the survivors. Both ledgers are tied to the report.
pub fn apply(edit mine: Ledger, theirs: Ledger, report: Report) -> List<Transfer> {
  claim is_import(result, old mine, theirs, mine, report)

  // Nothing that was saved is lost.
  claim keeps_verdicts(old mine, mine)
    and keeps_sources((old mine).sources, mine.sources)
    and keeps_order((old mine).sources, mine.sources)
    and identical(mine.untied, (old mine).untied)

  spec was = mine
  var made = List<Transfer>()
  for at, survivor in report.survivors {
    invariant is_import_to(report.survivors[..at], made, was, theirs, mine)
    invariant keeps_sources(was.sources, mine.sources) and keeps_order(was.sources, mine.sources)
    invariant identical(mine.untied, was.untied)

    each = transfer(mine, theirs, survivor) else continue
    mine.adopt(each, report.sources[survivor.file], theirs.carried.has(survivor))
    made.push(each)
  }

  made
}

// Returns none if there's nothing to copy. A verdict is final, so mine stands even if theirs
// differs.
fn transfer(mine: Ledger, theirs: Ledger, survivor: Mutant) -> Transfer? {
  verdict: Verdict? = if mine.verdicts.has(survivor) { none } else { theirs.verdicts.get(survivor) }
  note = lacking(mine.note(survivor), theirs.note(survivor))
  if verdict is none and note is none { return none }

  Transfer { origin: survivor, survivor, verdict, note }
}

// Returns what their note adds to mine, if anything. It goes by paragraphs, so that notes don't
// keep growing when two files are imported into each other.
fn lacking(mine: Str, theirs: Str) -> Text? {
  claim (result is none) == has_all_of(mine, theirs)
  claim if result is some(added) {
    if mine.is_empty() {
      added == theirs
    } else {
      has_all_of(mine.bytes + gap + added.bytes, theirs)
    }
  }

  if theirs.is_empty() or theirs == mine { return none }
  if mine.is_empty() { return theirs }

  added = paragraphs(theirs).filter(paragraph => not has_paragraph(mine, paragraph))
  if added.is_empty() { return none }

  joined = added.join(gap)
  prove every paragraph in paragraphs(theirs) {
    holds(mine.bytes + gap + joined.bytes, paragraph)
  } by {
    joining_holds_each(added, paragraph)
    either_holds(mine, joined, paragraph)
  }

  joined
}

fn paragraphs(note: Str) -> List<Text> {
  note.split_text(gap).map(part => copy part.trim_chars("\n")).filter(part => not part.is_empty())
}

fn has_paragraph(note: Str, paragraph: Str) -> Bool {
  claim result == holds(note, paragraph)

  "{gap}{note}{gap}".contains("{gap}{paragraph}{gap}")
}
