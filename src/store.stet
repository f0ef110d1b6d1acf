// The files of a session: the report, which is only read, and the ledger.
import io
import ./ledger { Ledger, Verdict }
import ./report { Mutant, Report }

// A file that can't be used. The message names it.
pub data FileProblem { message: Text }

pub fn load_report(path: Path) -> Report {
  contents = io.read(path) catch e { fail FileProblem { message: e.unquoted() } }
  Report.parse(contents) catch e {
    fail FileProblem { message: "{path.display()}: invalid report: {e.reason}" }
  }
}

pub fn load_ledger(path: Path) -> Ledger {
  contents = io.read(path) catch e {
    if e.reason is :missing { return Ledger() }
    fail FileProblem { message: e.unquoted() }
  }

  decode(path, contents)
}

// Saves the file as it is, or makes an empty one. That makes it durable if an earlier session's
// sync failed, and finds a file that can't be written before any work is put into a verdict.
pub fn resume_ledger(path: Path) -> Ledger {
  change_ledger(path, _ => {})
}

// Returns what's on the disk afterward, which has another verdict for this mutant if another
// session gave one first.
pub fn save_verdict(path: Path, mutant: Mutant, verdict: Verdict) -> Ledger {
  change_ledger(path, (edit ledger) => ledger.judge(mutant, verdict))
}

pub fn save_note(path: Path, mutant: Mutant, opened: Str, edited: Str) -> Ledger {
  change_ledger(path, (edit ledger) => ledger.revise_note(mutant, opened, edited))
}

// Reads the file again, under a lock, so that what other sessions have saved is kept.
fn change_ledger(path: Path, change: readonly fn(edit Ledger)) -> Ledger {
  var ledger = Ledger()
  io.update(path, contents => {
    ledger = if contents is some(saved) { decode(path, saved) } else { Ledger() }
    change(edit ledger)
    ledger.encode().into_bytes()
  }) catch io.Error(e) {
    fail FileProblem { message: "couldn't save: {e.unquoted()}" }
  }

  ledger
}

// A damaged file is never taken for an empty one, since the next save would erase it.
fn decode(path: Path, contents: [u8]) -> Ledger {
  Ledger.decode(contents) catch e {
    fail FileProblem { message: "{path.display()}: invalid verdicts file: {e}" }
  }
}
