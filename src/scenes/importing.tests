// Copying verdicts and notes from another file with --import.
import json
import server/scenarios {
  CommandResult, check_all_or_nothing, check_concurrent, power_loss, read_file, run_command,
  start_command, write_file,
}
import ../ledger { Ledger, LedgerV1, MutantV1, Verdict }
import ../main { with_tool }
import ../report { Mutant }
import ../samples { carried_to, code, entry_for, file_of, mutant, mutant_in, old_mutant, report_on }
import ../source { Excerpt, Source }
import ./fixtures {
  heading, is_admin, is_cached, judge_and_move, judged_file, old_file, returning_true, sum_mutants,
  sums, wide_heading, write_notes, write_reports, write_survivors,
}
import ./steps { changed, expect_refusal, notes_in, saved, start_note, wait_for_saved_note }

with scenarios

const total = """
  function total(a, b) \{
    const sum = a + b;
    const cached = true;
    const left = a - b;
    return sum > left;
  }

  """

const ready = "export const ready = true;\n"

// The four mutants in a.js, which is `total`, and then the one in b.js.
fn two_files_mutants(b_text: Str = ready) -> List<Mutant> {
  [
    mutant_in("a.js", total, [2, 15, 2, 20], "ArithmeticOperator", "a - b"),
    mutant_in("a.js", total, [3, 18, 3, 22], "BooleanLiteral", "false"),
    mutant_in("a.js", total, [4, 16, 4, 21], "ArithmeticOperator", "a + b"),
    mutant_in("a.js", total, [5, 10, 5, 20], "EqualityOperator", "sum >= left"),
    mutant_in("b.js", b_text, [1, 22, 1, 26], "BooleanLiteral", "false"),
  ]
}

// In the later report, the third mutant is killed and b.js is edited.
fn write_two_files_report(is_later: Bool) {
  b_text = if is_later { "{ready}ready.toString();\n" } else { copy ready }
  mutants = two_files_mutants(b_text)
  var entries = mutants.map(survivor => entry_for(survivor))
  if is_later { entries[2] = entry_for(mutants[2], "Killed") }
  write_file("report", report_on([
    file_of("a.js", total, entries[..4]),
    file_of("b.js", b_text, entries[4..]),
  ]))
}

test "an import brings what I lack, with its marks, and brings it once" {
  mutants = two_files_mutants()
  var mine = Ledger(), theirs = Ledger()
  for at in [0, 2] { mine.judge(mutants[at], Source(total), :killable) }
  theirs.receive(carried_to(mutants[4], :equivalent, "Nothing reads it."), Source(ready))
  theirs.receive(carried_to(mutants[0], :killable), Source(total))
  theirs.judge(mutants[1], Source(total), :skip)
  theirs.revise_note(mutants[3], Source(total), "", "Try b = 0.")
  estimates = "\n{wide_heading}"
    + "ArithmeticOperator           0         2        0     0     25.0%\n"
    + "BooleanLiteral               1         0        1     0     66.7%\n"
    + "EqualityOperator             0         0        0     1     50.0%\n"
    + "Reviewed 4 of 5 survivors.\n"

  with_tool(() => {
    write_two_files_report(is_later: false)
    write_file("verdicts", mine.encode())
    write_file("other", json.encode(theirs))
    expect run_command("report verdicts --import other", input: "k\n") == CommandResult {
      stdout: "skip        a.js:3:18 BooleanLiteral\n"
        + "note        a.js:5:10 EqualityOperator\n"
        + "equivalent  b.js:1:22 BooleanLiteral\n"
        + "Imported 2 verdicts and 2 notes.\n{estimates}",
    }

    expect run_command("report verdicts --import other")
      == CommandResult { stdout: "Imported 0 verdicts and 0 notes.\n{estimates}" }
    expect run_command("report verdicts --status") == CommandResult {
      stdout: "killable    a.js:2:15 ArithmeticOperator: a + b -> a - b\n"
        + "skip        a.js:3:18 BooleanLiteral: true -> false\n"
        + "killable    a.js:4:16 ArithmeticOperator: a - b -> a + b\n"
        + "unreviewed  a.js:5:10 EqualityOperator: sum > left -> sum >= left\n"
        + "  | Try b = 0.\n"
        + "equivalent  b.js:1:22 BooleanLiteral: true -> false (carried)\n"
        + "  | Nothing reads it.\n{estimates}",
    }

    expect read_file("other") == json.encode(theirs)
  })
}

test "an import is previewed, makes my file, and leaves lapsed and killed entries" {
  mutants = two_files_mutants()
  var theirs = Ledger()
  theirs.judge(mutants[0], Source(total), :equivalent)
  expected = copy theirs
  theirs.judge(mutants[2], Source(total), :killable)
  theirs.judge(mutants[4], Source(ready), :equivalent)
  theirs.revise_note(mutants[4], Source(ready), "", "Nothing reads it.")
  line = "equivalent  a.js:2:15 ArithmeticOperator\n"
  estimates = "\n{wide_heading}"
    + "ArithmeticOperator           1         0        0     0     66.7%\n"
    + "BooleanLiteral               0         0        0     2     50.0%\n"
    + "EqualityOperator             0         0        0     1     50.0%\n"
    + "Reviewed 1 of 4 survivors.\n"

  with_tool(() => {
    write_two_files_report(is_later: true)
    write_file("other", theirs.encode())
    expect run_command("report verdicts --import other --status")
      == CommandResult { stdout: "{line}Would import 1 verdict and 0 notes.\n{estimates}" }
    expect read_file("verdicts") is none
    expect run_command("report verdicts --import other")
      == CommandResult { stdout: "{line}Imported 1 verdict and 0 notes.\n{estimates}" }
    expect saved() == expected
  })
}

test "an import takes old entries that apply, and warns of my changed files" {
  mutants = two_files_mutants()
  var mine = Ledger()
  mine.judge(mutants[4], Source(ready), :killable)
  Mutant { file, location, operator, replacement, .. } = mutants[1]
  original = Excerpt { before: "  const cached = ", inside: "true", after: ";" }
  judged = MutantV1 { file, location, operator, original, replacement }
  theirs = LedgerV1 {
    verdicts: Map.of_pairs([(judged, Verdict.equivalent)]),
    notes: Map.of_pairs([(judged, "Never read.")]),
  }

  with_tool(() => {
    write_two_files_report(is_later: true)
    write_file("verdicts", mine.encode())
    write_file("other", json.encode(theirs))
    expect run_command("report verdicts --import other") == CommandResult {
      stdout: "equivalent  a.js:3:18 BooleanLiteral\nImported 1 verdict and 1 note.\n\n{wide_heading}"
        + "ArithmeticOperator           0         0        0     1     50.0%\n"
        + "BooleanLiteral               1         0        0     1     66.7%\n"
        + "EqualityOperator             0         0        0     1     50.0%\n"
        + "Reviewed 1 of 4 survivors.\n",
      stderr: changed("b.js"),
    }

    expect read_file("other") == json.encode(theirs)
  })
}

test "an import ties my old entries first, unless it's of my own file" {
  with_tool(() => {
    write_reports()
    write_file("verdicts", old_file)
    write_file("other", judged_file)
    estimates = "\n{heading}BooleanLiteral           1         0        0     0     66.7%\n"
      + "Reviewed 1 of 1 survivor.\n"

    expect run_command("first verdicts --import {each("verdicts", "./verdicts")}")
      == CommandResult { stdout: "Imported 0 verdicts and 0 notes.\n{estimates}" }
    expect read_file("verdicts") == old_file
    expect run_command("first verdicts --import other") == CommandResult {
      stdout: "note        a.js:2:10 BooleanLiteral\nImported 0 verdicts and 1 note.\n{estimates}",
    }

    expect saved() == Ledger.decode(judged_file)
  })
}

test "where the verdicts differ, mine stands, I'm told so, and the rest is imported" {
  with_tool(() => {
    _ = run_command("report verdicts", input: "s\n")
    _ = run_command("report other", input: "e\nk\n")
    warning = "survivors: a.js:1:3 Math stays skip, though the other file says equivalent\n"
    estimates = "\nOperator  Equivalent  Killable  Skipped  Left  Estimate\n"
      + "Logic              0         1        0     0     33.3%\n"
      + "Math               0         0        1     1     50.0%\n"
      + "Reviewed 2 of 3 survivors.\n"

    for (option, verb) in [("--status", "Would import"), ("", "Imported")] {
      expect run_command("report verdicts --import other {option}") == CommandResult {
        stdout: "killable    a.js:3:3 Logic\n{verb} 1 verdict and 0 notes.\n{estimates}",
        stderr: warning,
      }
    }

    expect run_command("report verdicts --import other")
      == CommandResult { stdout: "Imported 0 verdicts and 0 notes.\n{estimates}", stderr: warning }
  })
}

test "my skip stands and gets their note, and my own file then brings nothing" {
  (first, second) = sum_mutants()
  var mine = Ledger(), theirs = Ledger()
  mine.judge(first, Source(sums), :skip)
  theirs.judge(first, Source(sums), :equivalent)
  theirs.judge(second, Source(sums), :killable)
  theirs.revise_note(first, Source(sums), "", "b is always 0.")
  estimates = "\n{wide_heading}ArithmeticOperator           0         1        1     0     33.3%\n"
    + "Reviewed 2 of 2 survivors.\n"

  with_tool(() => {
    write_survivors(sums, [first, second])
    write_file("verdicts", mine.encode())
    write_file("other", theirs.encode())
    expect run_command("report verdicts --import other") == CommandResult {
      stdout: "note        a.js:1:5 ArithmeticOperator\n"
        + "killable    a.js:2:5 ArithmeticOperator\n"
        + "Imported 1 verdict and 1 note.\n{estimates}",
      stderr: "survivors: a.js:1:5 ArithmeticOperator stays skip, "
        + "though the other file says equivalent\n",
    }

    expect run_command("report verdicts --import ./verdicts")
      == CommandResult { stdout: "Imported 0 verdicts and 0 notes.\n{estimates}" }
  })
}

test "an import's file names can't send commands to the terminal" {
  with_tool(() => {
    write_file("report", report_on([returning_true("a\n\u{1b}.js", is_admin + is_cached, [2, 5])]))
    _ = run_command("report verdicts", input: "k\n")
    _ = run_command("report other", input: "e\ne\n")
    outcome = run_command("report verdicts --import other")
    expect outcome.stdout.starts_with("equivalent  a\u{fffd}\u{fffd}.js:5:10 BooleanLiteral\n")
    expect outcome.stderr.starts_with("survivors: a\u{fffd}\u{fffd}.js:2:10 BooleanLiteral stays ")
  })
}

test "a note that's imported while mine is in the editor is kept too" {
  var theirs = Ledger()
  theirs.revise_note(mutant(1, "Math"), code(), "", "theirs")
  with_tool(() => {
    write_file("other", theirs.encode())
    session = start_note("mine")
    expect run_command("report verdicts --import other").stdout.contains("0 verdicts and 1 note.")
    wait_for_saved_note(session)
    expect run_command("report verdicts --import other").stdout.contains("0 verdicts and 0 notes.")
    expect run_command("report other --import verdicts").stdout.contains("0 verdicts and 1 note.")
    expect run_command("report {each("verdicts", "other")} --status").stdout
      .starts_with("unreviewed  a.js:1:3 Math: + -> -\n  | theirs\n  | \n  | mine\n\n")
  })
}

test "an imported note arrives whole, unless I have it with other line ends" {
  mine = "With count = 1:\n\nSame result."
  theirs = "With count = 0:\n\nSame result.\n\nWith count = 2:\n\nDiffers."
  (three, longer) = ("one\r\n\r\ntwo\r\n\r\nthree", "Seen before.\n\nTry 0.\n\nTry -1 too.")
  with_tool(() => {
    write_notes("verdicts", [mine, three, "first\nsecond", "Try 0."])
    write_notes("other", [theirs, "one\r\n\r\ntwo", "first\r\nsecond", longer])
    expect run_command("report verdicts --import other").stdout.starts_with(
      "note        a.js:1:3 Math\nnote        a.js:4:3 Math\nImported 0 verdicts and 2 notes.\n"
    )
    expect notes_in("verdicts") == ["{mine}\n\n{theirs}", three, "first\nsecond", longer]

    expect run_command("report other --import verdicts").stdout.starts_with(
      "note        a.js:1:3 Math\nnote        a.js:2:3 Math\nImported 0 verdicts and 2 notes.\n"
    )
    expect notes_in("other") == ["{mine}\n\n{theirs}", three, "first\r\nsecond", longer]
    expect run_command("report verdicts --import other").stdout
      .starts_with("Imported 0 verdicts and 0 notes.\n")
  })
}

test "an import that's refused writes nothing" {
  with_tool(() => {
    write_reports()
    mine = each(none, some(old_file))
    if mine is some(text) { write_file("verdicts", text) }
    write_file("other", judged_file)
    write_file("damaged", each("", judged_file.replace("equivalent", "unsure")))
    options = each("", "--status")
    expect_refusal("first verdicts --import absent {options}", "absent: no such file or folder")
    expect_refusal("first verdicts --import damaged {options}", "damaged: invalid verdicts file: ")
    expect_refusal("first damaged --import other {options}", "damaged: invalid verdicts file: ")
    both = run_command("first verdicts --import other --carry {options}")
    expect both.exit_code == 2 and both.stdout == ""
    expect read_file("verdicts") == mine
  })
}

// Leaves "equivalent" for all three survivors in the other file, and a note on the first.
fn write_other_file() {
  var theirs = Ledger()
  for judged in [mutant(1, "Math"), mutant(2, "Math"), mutant(3, "Logic")] {
    theirs.judge(judged, code(), :equivalent)
  }

  theirs.revise_note(mutant(1, "Math"), code(), "", "theirs")
  write_file("other", theirs.encode())
}

test "a second --import is a wrong command line" {
  with_tool(() => {
    write_other_file()
    _ = run_command("report third", input: "k\n")
    outcome = run_command("report verdicts --import other --import third")
    expect outcome.exit_code == 2 and outcome.stdout == "" and outcome.stderr.contains("--import")
    expect read_file("verdicts") is none
  })
}

test "a file that's named --import isn't taken for a second one" {
  with_tool(() => {
    write_other_file()
    expect run_command("--import other -- report --import").stdout.contains("Imported 3 verdicts")
    expect run_command("report verdicts --import=--import").stdout.contains("Imported 3 verdicts")
  })
}

table Argument | words: Str       | names_file: Bool {
  import_other | "--import other" | true
  import_third | "--import=third" | true
  operand      | "third"          | true
  status       | "--status"       | false
  context      | "-C 1"           | false
}

test "no file on a command line is ignored, and other options may be repeated" (
  drawn: [Argument?; 4],
) {
  with_tool(() => {
    for file in ["other", "third"] { _ = run_command("report {file}", input: "k\n") }
    arguments = drawn.filter_map(argument => argument)
    outcome = run_command("report verdicts {arguments.map(each => copy each.words).join(" ")}")
    files = arguments.count(each => each.names_file)
    if files > 1 or arguments.has(:operand) {
      expect outcome.exit_code == 2 and outcome.stdout == "" and read_file("verdicts") is none
      expect arguments.has(:operand) or outcome.stderr.contains("--import")
    } else {
      expect outcome.exit_code == 0
        and outcome.stdout.ends_with("Reviewed {files} of 3 survivors.\n")
    }
  })
}

test "whatever fails, an import is saved whole or not at all" {
  with_tool(() => {
    write_other_file()
    if each(false, true) {
      notes: Map<MutantV1, Text> = Map.of_pairs([(old_mutant(1), "mine")])
      write_file("verdicts", json.encode(LedgerV1 { verdicts: Map(), notes }))
    }

    check_all_or_nothing("report verdicts --import other", reads: ["report verdicts --status"])
  })
}

test "two imports at once take turns" {
  with_tool(() => {
    write_other_file()
    _ = run_command("report third", input: "k\n")
    check_concurrent(
      "report verdicts --import other",
      "report verdicts --import {each("other", "third")}",
    )
  })
}

test "an import and a carry at once take turns" {
  with_tool(() => {
    judge_and_move()
    _ = run_command("report other", input: "k\n")
    check_concurrent("report verdicts --import other", "report verdicts --carry")
  })
}

test "whatever fails in a review and an import, what either one told of is kept" {
  with_tool(() => {
    write_other_file()
    (other, session) = (read_file("other"), start_command("report verdicts"))
    printed = simulate(() => {
      session.type_text("k\nk\nq\n")
      importing = start_command("report verdicts --import other")
      expect session.wait_for_exit(1h) is not none and importing.wait_for_exit(1h) is not none
      importing.stdout()
    })

    power_loss()
    ledger = saved()
    verdicts = ledger.verdicts.values()
    imported = verdicts.count(verdict => verdict == :equivalent)
    expect session.stdout().count("Saved as") <= verdicts.count(verdict => verdict == :killable)
    expect if ledger.notes.is_empty() { imported == 0 } else { verdicts.size == 3 }
    expect printed.is_empty()
      or (printed.contains("Imported {imported.with_noun("verdict", "verdicts")} and 1 note.")
        and ledger.notes.size == 1)
    expect read_file("other") == other
  })
}
