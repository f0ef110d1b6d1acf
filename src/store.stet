// The files of a session: the report, which is only read, and the ledger.
import io
import ./ledger { Ledger }
import ./report { Report }

// A file that can't be used. The message names it.
pub data FileProblem { message: Text }

pub fn load_report(path: Path) -> Report {
  contents = io.read(path) catch e { fail FileProblem { message: e.unquoted() } }
  Report.parse(contents) catch e {
    fail FileProblem { message: "{path.display()}: invalid report: {e.reason}" }
  }
}

pub fn load_ledger(path: Path) -> Ledger {
  contents = io.read(path) catch e {
    if e.reason is :missing { return Ledger() }
    fail FileProblem { message: e.unquoted() }
  }

  decode(path, contents)
}

// A damaged file is never taken for an empty one, since the next save would erase it.
fn decode(path: Path, contents: [u8]) -> Ledger {
  Ledger.decode(contents) catch e {
    fail FileProblem { message: "{path.display()}: invalid verdicts file: {e}" }
  }
}
