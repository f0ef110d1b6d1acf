// The files of a session: the report and an import's file, which are only read, and the ledger.
import io
import ./carry
import ./importing
import ./ledger { Ledger, Transfer, Verdict, is_revision, keeps_history, keeps_notes }
import ./report { Mutant, Report }

// A file that can't be used. The message names it.
pub data FileProblem { message: Text }

pub fn load_report(path: Path) -> Report {
  contents = io.read(path) catch e { fail FileProblem { message: e.unquoted() } }
  Report.parse(contents) catch e {
    fail FileProblem { message: "{path.display()}: invalid report: {e.reason}" }
  }
}

pub type IfMissing = take_as_empty | refuse

// Untied entries count as they would in a review of this report, but the file isn't changed.
pub fn load_ledger(path: Path, report: Report, if_missing: IfMissing) -> Ledger {
  contents = io.read(path) catch e {
    if e.reason is :missing and if_missing is :take_as_empty { return Ledger() }
    fail FileProblem { message: e.unquoted() }
  }

  decode(path, contents).tied_to(report)
}

// Saves the file with nothing added, or makes an empty one. That ties its untied entries, makes it
// durable if an earlier session's sync failed, and finds a file that can't be written before any
// work is put into a verdict.
pub fn resume_ledger(path: Path, report: Report) -> Ledger {
  claim before rewrite(_, _, _, _, change) { change is :nothing }

  change_ledger(path, report, Ledger(), :nothing).ledger
}

// Returns what's on the disk afterward, which has another verdict for this mutant if another
// session gave one first.
pub fn save_verdict(
  path: Path,
  report: Report,
  known: Ledger,
  mutant: Mutant,
  verdict: Verdict,
) -> Ledger {
  claim if succeeds { result.verdicts.has(mutant) }
  claim before rewrite(_, _, _, from, change) {
    identical(from, known) and change == :verdict(mutant, verdict)
  }

  change_ledger(path, report, known, :verdict(mutant, verdict)).ledger
}

pub fn save_note(
  path: Path,
  report: Report,
  known: Ledger,
  mutant: Mutant,
  opened: Str,
  edited: Str,
) -> Ledger {
  claim if succeeds { change_ledger returned _ }
  claim before rewrite(_, _, _, from, change) {
    identical(from, known) and change == :note(mutant, opened, edited)
  }

  change_ledger(path, report, known, :note(mutant, opened, edited)).ledger
}

// The matching is done under the file's lock, so it sees every verdict that came before it.
pub fn save_carry(path: Path, report: Report) -> Changed {
  claim if succeeds {
    last change_ledger returned saved and identical(result, saved)
  }

  claim before rewrite(_, _, _, _, change) { change is :carry }

  change_ledger(path, report, Ledger(), :carry)
}

// Returns what `save_carry` would, but leaves the file alone.
pub fn preview_carry(path: Path, report: Report) -> Changed {
  var ledger = load_ledger(path, report, if_missing: :refuse)
  transfers = carry.apply(edit ledger, report)
  Changed { ledger, transfers }
}

pub fn save_import(path: Path, report: Report, theirs: Ledger) -> Changed {
  claim if succeeds {
    last change_ledger returned saved and identical(result, saved)
  }

  claim before rewrite(_, _, _, _, change) {
    change is :importing(from) and identical(from, theirs)
  }

  change_ledger(path, report, Ledger(), :importing(theirs))
}

// Returns what `save_import` would, but leaves the file alone.
pub fn preview_import(path: Path, report: Report, theirs: Ledger) -> Changed {
  var ledger = load_ledger(path, report, if_missing: :take_as_empty)
  transfers = importing.apply(edit ledger, theirs, report)
  Changed { ledger, transfers }
}

type Change =
  | nothing
  | verdict(Mutant, Verdict)
  | note(Mutant, opened: Text, edited: Text)
  | carry
  | importing(theirs: Ledger)

// The ledger after a change, and what was copied, if the change was a carry or an import.
pub data Changed { ledger: Ledger, transfers: List<Transfer> = [] }

// Reads the file again, under a lock, so that what other sessions have saved is kept. `known` is
// what the file last held, and stands in for it if it has been removed since.
fn change_ledger(path: Path, report: Report, known: Ledger, change: Change) -> Changed {
  // It returns only once the file is saved, and returns what was saved.
  claim if succeeds {
    io.update returned _ and last rewrite returned saved and identical(result, saved.changed)
  }

  claim if succeeds and change is :verdict(mutant, _) { result.ledger.verdicts.has(mutant) }

  var changed = Changed { ledger: Ledger() }
  io.update(path, contents => {
    claim if succeeds {
      last rewrite(_, contents, _, _, _) returned next and result == next.text.bytes
    }

    saved = rewrite(path, contents, report, known, change)
    changed = saved.changed
    saved.text.into_bytes()
  }) catch io.Error(e) {
    fail FileProblem { message: "couldn't save: {e.unquoted()}" }
  }

  changed
}

data Saved { changed: Changed, text: Text }

// Works out what the file should hold next. `contents` is none if it's missing.
fn rewrite(path: Path, contents: [u8]?, report: Report, known: Ledger, change: Change) -> Saved {
  // By `ledger.reads_back`, the next session then reads just what this one goes on with.
  claim if succeeds { result.text == result.changed.ledger.encode() }

  // A damaged file isn't replaced, and a sound one isn't refused. Only a carry needs the file.
  claim succeeds
    == if contents is some(had) { Ledger.decode(had) succeeds } else { change is not :carry }

  claim if succeeds {
    was = (if contents is some(had) { Ledger.decode(had) } else { known }).tied_to(report)
    now = result.changed.ledger
    keeps_history(was, now)
      and identical(now.untied, was.untied)
      and if change is :carry {
        carry.is_carry(result.changed.transfers, was, now, report) and keeps_notes(was, now)
      } else if change is :importing(theirs) {
        importing.is_import(result.changed.transfers, was, theirs, now, report)
      } else {
        gives_only(change, was, now)
          and touches_only_edited_note(change, was, now)
          and writes_note(change, was, now)
          and identical(now.carried, was.carried)
      }
  }

  if contents is none and change is :carry {
    fail FileProblem { message: io.error(path, :missing).unquoted() }
  }

  found = if contents is some(saved) { decode(path, saved) } else { copy known }
  var ledger = found.tied_to(report), transfers = List<Transfer>()
  match change {
    :nothing => {}
    :verdict(mutant, verdict) => ledger.judge(mutant, report.sources[mutant.file], verdict)
    :note(mutant, opened, edited) =>
      ledger.revise_note(mutant, report.sources[mutant.file], opened, edited)
    :carry => transfers = carry.apply(edit ledger, report)
    :importing(theirs) => transfers = importing.apply(edit ledger, theirs, report)
  }

  Saved { text: ledger.encode(), changed: Changed { ledger, transfers } }
}

// A mutant that had no verdict has the one that the change gives it, if any.
spec fn gives_only(change: Change, was: Ledger, now: Ledger) -> Bool {
  every mutant: Mutant {
    given: Verdict? = if change is :verdict(judged, verdict) and judged == mutant {
      verdict
    } else {
      none
    }

    was.verdicts.has(mutant) or now.verdicts.get(mutant) == given
  }
}

// No note is added, changed or removed, apart from one that was edited.
spec fn touches_only_edited_note(change: Change, was: Ledger, now: Ledger) -> Bool {
  every mutant: Mutant {
    (change is :note(noted, _, _) and noted == mutant)
      or now.notes.get(mutant) == was.notes.get(mutant)
  }
}

spec fn writes_note(change: Change, was: Ledger, now: Ledger) -> Bool {
  :note(mutant, opened, edited) = change else return true
  is_revision(was.note(mutant), opened, edited, now.note(mutant))
}

// A damaged file is never taken for an empty one, since the next save would erase it.
fn decode(path: Path, contents: [u8]) -> Ledger {
  Ledger.decode(contents) catch e {
    fail FileProblem { message: "{path.display()}: invalid verdicts file: {e}" }
  }
}
