// What a review has found so far, as text.
import unicode
import ./estimate { Tally, is_percentage }
import ./ledger { Ledger, Transfer, Verdict }
import ./page
import ./report { Mutant, Report }
import ./triage

pub fn progress(survivors: [Mutant], ledger: Ledger) -> Text {
  reviewed = survivors.count(mutant => ledger.verdicts.has(mutant))
  "Reviewed {reviewed.with_commas()} of {survivors.size.with_noun("survivor", "survivors")}."
}

// The files, in order of name, that have survivors and have verdicts on other texts alone.
pub fn changed_files(report: Report, ledger: Ledger) -> List<Text> {
  claim every file: Text {
    result.has(file)
      == (report.survivors.any(mutant => mutant.file == file)
        and (any mutant, _ in ledger.verdicts { mutant.file == file })
        and (every mutant, _ in ledger.verdicts {
          mutant.file != file or mutant.source != report.sources[file].digest
        }))
  }

  claim result.is_sorted()

  var judged = Set<Text>(), unchanged = Set<Text>()
  for mutant, _ in ledger.verdicts {
    invariant every file: Text {
      judged.has(file)
        == any done, _ in ledger.verdicts { not _rest.has(done) and done.file == file }
    }

    invariant every file: Text {
      unchanged.has(file) == any done, _ in ledger.verdicts {
        not _rest.has(done)
          and done.file == file
          and report.sources.get(file)?.digest == done.source
      }
    }

    judged.add(mutant.file)
    if report.sources.get(mutant.file)?.digest == mutant.source { unchanged.add(mutant.file) }
  }

  surviving = Set.of(report.survivors.map(mutant => copy mutant.file))
  judged.keys().filter(file => surviving.has(file) and not unchanged.has(file)).sorted()
}

// The line that follows a verdict. `ledger` is what the file held after the save.
pub fn outcome(mutant: Mutant, verdict: Verdict, survivors: [Mutant], ledger: Ledger) -> Text {
  proved require survivors.has(mutant) and ledger.verdicts.has(mutant)

  // A verdict that isn't in the file is never called saved.
  claim result.starts_with("Saved") == (ledger.verdicts[mutant] == verdict)

  kept = ledger.verdicts[mutant]
  saved = if kept == verdict {
    "Saved as {verdict.name}."
  } else {
    "Not saved: another session has already said {kept.name}."
  }

  estimate =
    "{page.printable(mutant.operator)} is now at {estimate_for(mutant, survivors, ledger)}."
  "{saved} {estimate} {progress(survivors, ledger)}"
}

// There's an estimate even if the operator has only had skips.
fn estimate_for(mutant: Mutant, survivors: [Mutant], ledger: Ledger) -> Text {
  proved require survivors.has(mutant)
  claim never panics
  claim is_percentage(result, triage.tallies(survivors, ledger.verdicts)[mutant.operator])

  triage.tallies(survivors, ledger.verdicts)[mutant.operator].percent()
}

// Each survivor that has a verdict or a note, with its change on one line.
pub fn findings(report: Report, ledger: Ledger) -> Text {
  var text = ""
  for mutant in report.survivors {
    (verdict, note) = (ledger.verdicts.get(mutant), ledger.note(mutant))
    if verdict is none and note.is_empty() { continue }

    original = report.sources[mutant.file].inside(mutant.location)
      else panic("a survivor is inside its source")
    change = "{one_line(original)} -> {one_line(mutant.replacement)}"
    text.add(
      page.printable("{(verdict?.name else "unreviewed").pad_end(10)}  {mutant.title()}: {change}")
    )
    if ledger.carried.has(mutant) { text.add(" (carried)") }
    text.add("\n{page.note(note)}")
  }

  if text.is_empty() { text } else { text + "\n" }
}

fn one_line(code: Str) -> Text { code.lines().map(line => line.trim()).join(" ") }

pub fn carried(transfers: [Transfer], is_preview: Bool) -> Text {
  copies(if is_preview { "Would carry" } else { "Carried" }, transfers)
}

pub fn imported(transfers: [Transfer], is_preview: Bool) -> Text {
  copies(if is_preview { "Would import" } else { "Imported" }, transfers)
}

// A line for each survivor that got something, and then the totals.
fn copies(verb: Str, transfers: [Transfer]) -> Text {
  lines = transfers.map(each => page.printable(copied(each)) + "\n")
  verdicts = transfers.count(each => each.verdict is not none).with_noun("verdict", "verdicts")
  notes = transfers.count(each => each.note is not none).with_noun("note", "notes")
  lines.join("") + "{verb} {verdicts} and {notes}.\n\n"
}

fn copied(transfer: Transfer) -> Text {
  line = "{(transfer.verdict?.name else "note").pad_end(10)}  {transfer.survivor.title()}"
  if transfer.origin is :carried_from(lapsed) { "{line}, from {lapsed.place()}" } else { line }
}

// A row for each operator, in order of name, and then the progress.
pub fn estimates(survivors: [Mutant], ledger: Ledger) -> Text {
  if survivors.is_empty() { return "The report has no survivors.\n" }

  heading: List<Text> = ["Operator", "Equivalent", "Killable", "Skipped", "Left", "Estimate"]
  cells = [heading] + rows(survivors, ledger).map(row => row.map(cell => page.printable(cell)))
  unicode.format_table(cells, [:left, :right, :right, :right, :right, :right])
    + "{progress(survivors, ledger)}\n"
}

fn rows(survivors: [Mutant], ledger: Ledger) -> List<List<Text>> {
  // Every survivor's operator has a row, and each row has its own operator's counts and estimate.
  claim every mutant in survivors {
    any row in result { row.first() == mutant.operator }
  }

  claim every row in result { is_row(row, triage.tallies(survivors, ledger.verdicts)) }

  var skipped = Map<Text, Int>(), unreviewed = Map<Text, Int>()
  for mutant in survivors {
    match ledger.verdicts.get(mutant) {
      some(:equivalent | :killable) => {}
      some(:skip) => skipped.increment(mutant.operator)
      none => unreviewed.increment(mutant.operator)
    }
  }

  tallies = triage.tallies(survivors, ledger.verdicts)
  operators = tallies.keys().sorted()
  listed = operators.map(
    name => row_for(name, tallies[name], skipped.get(name) else 0, unreviewed.get(name) else 0)
  )

  prove every mutant in survivors { tallies.has(mutant.operator) }
  prove every mutant in survivors { operators.has(mutant.operator) }
  prove every at, operator in operators { listed[at].first() == operator }
  listed
}

fn row_for(operator: Str, tally: Tally, skipped: Int, left: Int) -> List<Text> {
  claim result.size == 6
    and result[0] == operator
    and result[1] == "{tally.equivalent}"
    and result[2] == "{tally.killable}"
    and is_percentage(result[5], tally)

  [operator, "{tally.equivalent}", "{tally.killable}", "{skipped}", "{left}", tally.percent()]
}

spec fn is_row(row: [Text], tallies: Map<Text, Tally>) -> Bool {
  [operator, equivalent, killable, _, _, estimate] = row else return false
  tally = tallies.get(operator) else return false
  equivalent == "{tally.equivalent}"
    and killable == "{tally.killable}"
    and is_percentage(estimate, tally)
}
