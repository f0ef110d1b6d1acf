// survivors REPORT VERDICTS [--status] [--carry | --import FILE] [--context LINES]
import cli
import io
import system
import user
import ./ask
import ./carry
import ./importing { Disagreement }
import ./ledger { Ledger }
import ./messages
import ./report { Report }
import ./session
import ./store
import ./summary

// Every save goes through the one function that keeps earlier verdicts. The pager and the editor
// are the user's own programs, which a proof can't see into.
claim never uses files except [files.read, store.change_ledger, user.any_pager, user.any_editor]

// Reviews the mutants that survived a mutation-testing run.
data Options {
  report: cli.File,  // the run's JSON report, as Stryker writes it
  verdicts: cli.File,  // where verdicts are saved, and resumed from
  status: Bool,  // print the verdicts, notes and estimates so far, and ask nothing
  carry: Bool,  // copy lapsed verdicts and notes to code that has moved; --status previews it
  import_from: cli.File?,  // copy the verdicts and notes in another file; --status previews it
  context: Size = 8,  // how many lines to show on each side of a change
} where not carry or import_from is none, "--import can't be used with --carry"

Options is cli.Cli {
  report as "REPORT",
  verdicts as "VERDICTS",
  import_from as "--import FILE",
  context as "-C --context LINES"
}

fn run(options: Options) {
  claim if options.status { store.change_ledger never called }
  claim if not options.carry { carry.apply never called }
  claim if options.import_from is none { importing.apply never called }

  (report, path) = (store.load_report(options.report.path()), options.verdicts.path())
  if options.carry {
    run_carry(report, path, is_preview: options.status)
  } else if options.import_from is some(other) {
    run_import(report, path, other.path(), is_preview: options.status)
  } else if options.status {
    run_status(report, path)
  } else {
    run_review(report, path, options.context)
  }
}

fn run_review(report: Report, path: Path, context: Size) {
  ledger = session.review(report, path, context)
  io.write_stdout(summary.estimates(report.survivors, ledger))
}

fn run_status(report: Report, path: Path) {
  ledger = store.load_ledger(path, report, if_missing: :take_as_empty)
  print_results(summary.findings(report, ledger), report, ledger)
}

fn run_carry(report: Report, path: Path, is_preview: Bool) {
  // It says "Carried" only of what a save has just stored.
  claim before summary.carried(transfers, says_would) {
    says_would or (last store.save_carry returned saved and identical(transfers, saved.transfers))
  }

  changed = if is_preview {
    store.preview_carry(path, report)
  } else {
    store.save_carry(path, report)
  }

  print_results(summary.carried(changed.transfers, is_preview), report, changed.ledger)
}

fn run_import(report: Report, path: Path, other: Path, is_preview: Bool) {
  // Nothing is saved until the other file has been read, and what was read is what's imported.
  claim before store.save_import(_, _, from) {
    last store.load_ledger(_, _, if_missing) returned found
      and if_missing is :refuse
      and identical(from, found)
  }

  // It says that something was imported only if a save has just stored it.
  claim before summary.imported(transfers, says_would) {
    says_would
      or transfers.is_empty()
      or (last store.save_import returned saved and identical(transfers, saved.transfers))
  }

  theirs = store.load_ledger(other, report, if_missing: :refuse)
  changed = if is_preview {
    store.preview_import(path, report, theirs)
  } else if io.is_same_file(path, other) {
    // There's nothing to import, and a save would write the file that's only to be read.
    store.Changed { ledger: theirs }
  } else {
    store.save_import(path, report, theirs)
  }

  listing = summary.imported(changed.transfers, is_preview)
  disagreements = importing.disagreements(report.survivors, changed.ledger, theirs)
  print_results(listing, report, changed.ledger, disagreements)
}

// How each command that asks nothing ends: its warnings, its own listing and then the estimates.
fn print_results(listing: Str, report: Report, ledger: Ledger, disagreements: [Disagreement] = []) {
  messages.warn_of_changes(report, ledger)
  messages.warn_of_disagreements(disagreements)
  io.write_stdout(listing)
  io.write_stdout(summary.estimates(report.survivors, ledger))
}

// `cli.read` keeps the last of a repeated option. Its `reject_repeats` would refuse a second
// `--context` too, and `--help` would say that a list of files can be repeated.
fn is_import_repeated() -> Bool {
  words = Env.args()
  options_end = words.find_where(word => word == "--") else words.size
  words[..options_end].count(word => word == "--import" or word.starts_with("--import=")) > 1
}

fn main() -> u8 {
  options = cli.read<Options>(messages.program) catch e { return cli.report(e) }
  if is_import_repeated() {
    return cli.report(cli.invalid(messages.program, "--import was given twice"))
  }

  run(options) catch e {
    return match e {
      store.FileProblem(problem) => messages.file_problem(problem)
      ask.UnknownAnswer(answer) => messages.unknown_answer(answer)
      io.Error(reason) => messages.stream_failed(reason)
      system.FsError(reason) => messages.terminal_failed(reason)
    }
  }

  0
}
