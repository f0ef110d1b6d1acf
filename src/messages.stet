// All that the program says on standard error, apart from what `cli` says of a wrong command line.
// A message goes by `print` or by `log`, which differ in what they do to the text that's in it.
import error
import io
import system
import ./ask { UnknownAnswer }
import ./importing { Disagreement }
import ./ledger { Ledger }
import ./page
import ./receipts { Loss }
import ./report { Report }
import ./store { FileProblem }
import ./summary

pub const program = "survivors"
const prefix = "{program}: "

// For warnings about the reviewer's work. A name or a note has to read as it does on standard
// output, so this doesn't quote or cut it, and keeps its line breaks. Put it through `page` first.
fn print(text: Str) { io.print_error(prefix + text) }

// For failures, whose paths and reasons can hold anything. A LogLine is always one line. It quotes
// and escapes what's interpolated, and cuts that at 1,000 bytes. `unquoted_line` only escapes.
fn log(line: LogLine) { Log.line(prefixed(line)) }

// Logs the failure that ends the program, and returns its exit code.
fn log_last(line: LogLine) -> u8 { io.report(1, prefixed(line)) }

fn prefixed(line: LogLine) -> LogLine {
  var whole = system.unquoted_line(prefix)
  whole.add(line)
  whole
}

// Warnings about the reviewer's work.

pub fn warn_of_changes(report: Report, ledger: Ledger) {
  for file in summary.changed_files(report, ledger) {
    print("{page.printable(file)} has changed, so its earlier verdicts don't apply")
  }
}

pub fn warn_of_disagreements(disagreements: [Disagreement]) {
  for Disagreement { title, mine, theirs } in disagreements {
    print("{page.printable(title)} stays {mine.name}, though the other file says {theirs.name}")
  }
}

pub fn warn_of_losses(losses: [Loss]) {
  for Loss { mutant, work } in losses {
    title = page.printable(mutant.title())
    match work {
      :verdict(verdict) =>
        print("{title} was saved as {verdict.name}, but the verdicts file no longer says so")
      :note(note) => print(
        "{title} was saved with this note, but the verdicts file no longer has all of it:\n"
          + page.note(note).trim_suffix("\n")
      )
    }
  }
}

pub fn warn_of_lost_characters() {
  print("characters were lost, since notes must be saved as UTF-8")
}

// Failures that a review goes on after.

pub fn pager_failed(reason: error.Error) { log("{reason}") }

pub fn no_editor() { log("set VISUAL or EDITOR to write a note") }

pub fn draft_failed(reason: io.Error) { log("couldn't edit the note: {reason}") }

pub fn editor_failed() { log("the editor failed, so the note is unchanged") }

pub fn editor_left(draft: Path) {
  log("the editor failed, and left your draft in {draft.display()}")
}

// Failures that end the program. Each returns the exit code.

pub fn file_problem(problem: FileProblem) -> u8 { log_last(system.unquoted_line(problem.message)) }

pub fn unknown_answer(answer: UnknownAnswer) -> u8 {
  log_last("unknown answer: {system.unquoted_line(answer.text)}")
}

pub fn stream_failed(reason: io.Error) -> u8 { log_last("{reason}") }

pub fn terminal_failed(reason: system.FsError) -> u8 { log_last("the terminal failed: {reason}") }
