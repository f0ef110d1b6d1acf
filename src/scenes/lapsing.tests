// Verdicts and notes apply only to the text that was judged.
import json
import server/scenarios { CommandResult, run_command, write_file }
import ../ledger { LedgerV1, MutantV1, Verdict }
import ../main { with_tool }
import ../samples { entry, file_of, old_mutant, report_of, report_on }
import ./fixtures { heading, is_admin, is_cached, returning_true, write_reports }
import ./steps { changed, question, saved, start_note }

with scenarios

test "a verdict follows its change into a new report, and no other" {
  with_tool(() => {
    _ = run_command("report verdicts", input: "e\n")

    // Every sample entry has the same id.
    write_file("report", report_of([entry(1, "Math", "*"), entry(1, "Math")]))
    expect run_command("report verdicts", input: "k\n").stdout.contains("+ a * b")

    write_file("report", report_of([entry(1, "Math")]).replace("a + b", each("a / b", "c + d")))
    expect run_command("report verdicts --status").stdout.contains("Reviewed 0 of 1 survivor.")
    _ = run_command("report verdicts", input: "s\n")
    expect saved().verdicts.values() == [:equivalent, :killable, :skip]
  })
}

test "a verdict doesn't pass to another function that takes its line" {
  with_tool(() => {
    write_reports()
    _ = run_command("first verdicts", input: "e\n")
    review = run_command("admin verdicts -C 1", input: "k\nq\n")
    expect review.exit_code == 0 and review.stderr == changed("a.js")
    expect review.stdout
      == "Reviewed 0 of 2 survivors.\n\na.js:2:10 BooleanLiteral\n\n"
        + "1   function isAdmin() \{\n2 -   return true;\n  +   return false;\n"
        + "             ^^^^^\n3   }\n\n{question}"
        + "Saved as killable. BooleanLiteral is now at 33.3%. Reviewed 1 of 2 survivors.\n\n"
        + "a.js:5:10 BooleanLiteral\n\n"
        + "4   function isCached() \{\n5 -   return true;\n  +   return false;\n"
        + "             ^^^^^\n6   }\n\n{question}\n"
        + "{heading}BooleanLiteral           0         1        0     1     33.3%\n"
        + "Reviewed 1 of 2 survivors.\n"

    // The first text comes back, with other line ends and a copy in another file.
    expect run_command("crlf verdicts --status") == CommandResult {
      stdout: "equivalent  a.js:2:10 BooleanLiteral: true -> false\n\n"
        + "{heading}BooleanLiteral           1         0        0     1     66.7%\n"
        + "Reviewed 1 of 2 survivors.\n",
    }

    expect run_command("longer verdicts --status") == CommandResult {
      stdout: "{heading}BooleanLiteral           0         0        0     1     50.0%\n"
        + "Reviewed 0 of 1 survivor.\n",
      stderr: changed("a.js"),
    }
  })
}

test "changed files are named in order, and can't send commands to the terminal" {
  with_tool(() => {
    names = ["b.js", "my é.js", "a\n\u{1b}[31m.js"]
    write_file("report", report_on(names.map(name => returning_true(name, is_cached, [2]))))
    _ = run_command("report verdicts", input: "e\nk\ns\n")
    write_file("report", report_on(names.map(name => returning_true(name, is_admin, [2]))))
    expect run_command("report verdicts {each("", "--status")}").stderr
      == changed("a\u{fffd}\u{fffd}[31m.js") + changed("b.js") + changed("my é.js")
  })
}

// The rest compares drawn histories of reports with a slow model.

// The mutants are on the first two lines, and only the last edit touches one of those.
table Edit  | text: Str {
  unedited  | "a + b\na + b\nc\n"
  renamed   | "a + b\na + b\nd\n"
  spaced    | "a + b\na + b\nc \n"
  unended   | "a + b\na + b\nc"
  rewritten | "a + b\na + c\nc\n"
}

table LineEnd | written: Str {
  lf          | "\n"
  cr_lf       | "\r\n"
  cr          | "\r"
}

data DrawnFile { change: Edit, line_end: LineEnd, survives: [Bool; 2] }

// One mutation-testing run, and what the reviewer says of the first mutant that's offered.
data Run { files: [DrawnFile; 2], writes_note: Bool, verdict: Verdict? }

data Judged { file: Text, change: Edit, line: Int }

// Writes the run's report, and returns its survivors in order.
fn Run.write_report(self) -> List<Judged> {
  var files = List<Text>(), survivors = List<Judged>()
  for at, DrawnFile { change, line_end, survives } in @files {
    (file, text) = ("{at}.js", change.text.replace("\n", line_end.written))
    var entries = List<Text>()
    for index, is_survivor in survives {
      entries.push(
        entry(index + 1, "Math", status: if is_survivor { "Survived" } else { "Killed" })
      )
      if is_survivor { survivors.push(Judged { file, change, line: index + 1 }) }
    }

    files.push(file_of(file, text, entries))
  }

  write_file("report", report_on(files.reversed()))
  survivors
}

fn Run.with_all_surviving(take self) -> Run {
  var run = self
  for edit file in run.files { file.survives = [true, true] }
  run
}

// What the verdicts file should hold. An untied entry is known by its file and line.
data Model {
  verdicts: Map<Judged, Verdict> = Map(),
  notes: Map<Judged, Text> = Map(),
  untied_verdicts: Map<(Text, Int), Verdict> = Map(),
  untied_notes: Map<(Text, Int), Text> = Map(),
}

// Writes a file in the first format, with a verdict or a note or both for each of the mutants.
fn write_old_file(entries: [[(Verdict?, Bool); 2]]) -> Model {
  var model = Model {}, ledger = LedgerV1 { verdicts: Map(), notes: Map() }
  for at, in_file in entries {
    for index, (given, has_note) in in_file {
      (file, line) = ("{at}.js", index + 1)
      judged = MutantV1 { ..old_mutant(line), file }
      if given is some(verdict) {
        ledger.verdicts[judged] = verdict
        model.untied_verdicts[(file, line)] = verdict
      }

      if has_note {
        ledger.notes[judged] = "old {at} {line}"
        model.untied_notes[(file, line)] = "old {at} {line}"
      }
    }
  }

  write_file("verdicts", json.encode(ledger))
  model
}

fn Model.start_review(edit self, survivors: [Judged]) {
  for each in survivors {
    if each.change is :rewritten and each.line == 2 { continue }
    place = (copy each.file, each.line)
    if @untied_verdicts.swap_remove(place) is some(verdict) { @verdicts[each] = verdict }
    if @untied_notes.swap_remove(place) is some(note) { @notes[each] = note }
  }
}

fn Model.warnings(self, survivors: [Judged]) -> Text {
  var text = ""
  for file in ["0.js", "1.js"] {
    current = survivors.first_where(each => each.file == file) else continue
    judged = @verdicts.keys().filter(each => each.file == file).map(each => each.change)
    if not judged.is_empty() and not judged.has(current.change) { text.add(changed(file)) }
  }

  text
}

// What `--status` should list before its table.
fn Model.listing(self, survivors: [Judged]) -> Text {
  var text = ""
  for each in survivors {
    if not @verdicts.has(each) and not @notes.has(each) { continue }
    name = @verdicts.get(each)?.name else "unreviewed"
    text.add("{name.pad_end(10)}  {each.file}:{each.line}:3 Math: + -> -\n")
    if @notes.get(each) is some(note) { text.add("  | {note}\n") }
  }

  text
}

test "verdicts and notes apply to the text that was judged, and to no other" (
  old_entries: [[(Verdict?, Bool); 2]; 2]?,
  runs: [Run; 4],
) {
  with_tool(() => {
    var model = if old_entries is some(entries) { write_old_file(entries) } else { Model {} }
    for at, run in runs {
      survivors = run.write_report()
      model.start_review(survivors)
      offered = copy survivors.first_where(each => not model.verdicts.has(each))
      if run.writes_note and offered is some(noted) {
        session = start_note("note {at}")
        session.type_text("q\n")
        expect session.wait_for_exit(2m) == 0
        model.notes[noted] = "note {at}"
      }

      review = run_command("report verdicts", input: "{run.verdict?.name else "quit"}\n")
      expect review.stderr == model.warnings(survivors)
      if (offered, run.verdict) is (some(judged), some(verdict)) {
        model.verdicts[judged] = verdict
      }
    }

    // Each text comes back, and then comes back with all of its mutants surviving.
    for run in runs + runs.map(run => run.with_all_surviving()) {
      survivors = run.write_report()
      if survivors.is_empty() { continue }
      var seen = copy model
      seen.start_review(survivors)
      status = run_command("report verdicts --status")
      expect status.stdout.cut_text("Operator").0.trim() == seen.listing(survivors).trim()
      expect status.stderr == seen.warnings(survivors)
    }

    expect saved().verdicts.size == model.verdicts.size and saved().notes.size == model.notes.size
    expect saved().untied.verdicts.size == model.untied_verdicts.size
    expect saved().untied.notes.size == model.untied_notes.size
  })
}
