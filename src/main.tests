// These tests run the real main on a simulated machine.
import server/scenarios {
  CommandResult, becomes_true, check_all_or_nothing, power_loss, read_file, run_command,
  start_command, write_file,
}
import ./ledger { Ledger, Transfer, Verdict }
import ./samples { code, entry, mutant, report_of }
import ./scenes/fixtures { old_file }
import ./scenes/steps {
  answer, expect_refusal, press, question, remove_verdicts, saved, start_at_menu, start_note,
  start_with_pager, wait_for_questions, wait_for_saved_note,
}

// Runs a test's commands on a machine that has a report with three survivors.
pub fn with_tool(scene: fn()) {
  report = report_of([entry(1, "Math"), entry(2, "Math"), entry(3, "Logic")])
  scenarios.run(main, autostart: false, files: [("report", report)], scene)
}

test "the status has the saved verdicts and notes, and the estimates" with scenarios {
  var ledger = Ledger()
  ledger.judge(mutant(1, "Math"), code(), :equivalent)
  ledger.judge(mutant(3, "Logic"), code(), :skip)
  ledger.revise_note(mutant(2, "Math"), code(), "", "Is b ever 0?\nAsk Ann.")
  with_tool(() => {
    write_file("verdicts", ledger.encode())
    expect run_command("report verdicts --status") == CommandResult {
      stdout: """
        equivalent  a.js:1:3 Math: + -> -
        unreviewed  a.js:2:3 Math: + -> -
          | Is b ever 0?
          | Ask Ann.
        skip        a.js:3:3 Logic: + -> -

        Operator  Equivalent  Killable  Skipped  Left  Estimate
        Logic              0         0        1     0     50.0%
        Math               1         0        0     1     66.7%
        Reviewed 2 of 3 survivors.

        """,
    }
  })
}

test "the status marks a carried verdict, and still does after a review" with scenarios {
  (origin, survivor) = (mutant(2, "Math"), mutant(1, "Math"))
  var ledger = Ledger()
  ledger.receive(Transfer { origin, survivor, verdict: :killable, note: "Why?" }, code())
  with_tool(() => {
    write_file("verdicts", ledger.encode())
    _ = run_command("report verdicts", input: "e\n")
    expect run_command("report verdicts --status").stdout.starts_with(
      "killable    a.js:1:3 Math: + -> - (carried)\n  | Why?\nequivalent  a.js:3:3 Logic: + -> -\n\n"
    )
  })
}

test "a report with no survivors" with scenarios {
  with_tool(() => {
    write_file("report", report_of([entry(1, "Math", status: "Killed")]))
    expect run_command("report verdicts")
      == CommandResult { stdout: "The report has no survivors.\n" }
  })
}

test "a file that can't be used is named" with scenarios {
  with_tool(() => {
    write_file("empty", "")
    expect_refusal("missing verdicts", "missing: no such file or folder")
    expect_refusal("empty verdicts", "empty: invalid report: ")
    expect_refusal("report empty", "empty: invalid verdicts file: ")
    expect_refusal("report report", "report: invalid verdicts file: ")
    expect_refusal("report nowhere/verdicts", "couldn't save: nowhere/verdicts: ")
    expect run_command("report").exit_code == 2
  })
}

test "a whole review" with scenarios {
  with_tool(() => {
    expect run_command("report verdicts -C 0", input: "e\n Killable \nskip\n") == CommandResult {
      stdout: "Reviewed 0 of 3 survivors.\n\n"
        + "a.js:1:3 Math\n\n1 - a + b\n  + a - b\n      ^\n\n{question}"
        + "Saved as equivalent. Math is now at 66.7%. Reviewed 1 of 3 survivors.\n\n"
        + "a.js:3:3 Logic\n\n3 - a + b\n  + a - b\n      ^\n\n{question}"
        + "Saved as killable. Logic is now at 33.3%. Reviewed 2 of 3 survivors.\n\n"
        + "a.js:2:3 Math\n\n2 - a + b\n  + a - b\n      ^\n\n{question}"
        + "Saved as skip. Math is now at 66.7%. Reviewed 3 of 3 survivors.\n\n"
        + "Operator  Equivalent  Killable  Skipped  Left  Estimate\n"
        + "Logic              0         1        0     0     33.3%\n"
        + "Math               1         0        1     0     66.7%\n"
        + "Reviewed 3 of 3 survivors.\n",
    }

    expect not run_command("report verdicts", input: "k\n").stdout.contains(question)
  })
}

test "only a verdict is saved" with scenarios {
  with_tool(() => {
    outcome = run_command("report verdicts", input: "\n \nv\nq\ne\n")
    expect outcome.exit_code == 0 and outcome.stdout.count(question) == 4
    expect outcome.stdout.count("a.js:1:3 Math\n") == 2
    expect saved() == Ledger()
  })
}

test "a typo among piped answers stops the review" with scenarios {
  with_tool(() => {
    expect run_command("report verdicts -C 0", input: "k\n\nkilable\ne\n") == CommandResult {
      exit_code: 1,
      stdout: "Reviewed 0 of 3 survivors.\n\n"
        + "a.js:1:3 Math\n\n1 - a + b\n  + a - b\n      ^\n\n{question}"
        + "Saved as killable. Math is now at 33.3%. Reviewed 1 of 3 survivors.\n\n"
        + "a.js:3:3 Logic\n\n3 - a + b\n  + a - b\n      ^\n\n{question}{question}",
      stderr: "survivors: unknown answer: kilable\n",
    }

    expect run_command("report verdicts --status") == CommandResult {
      stdout: "killable    a.js:1:3 Math: + -> -\n\n"
        + "Operator  Equivalent  Killable  Skipped  Left  Estimate\n"
        + "Logic              0         0        0     1     50.0%\n"
        + "Math               0         1        0     1     33.3%\n"
        + "Reviewed 1 of 3 survivors.\n",
    }
  })
}

test "an unknown answer is shown as it was written, but for control characters" with scenarios {
  with_tool(() => {
    (line, shown) = each(("equal", "equal"), (" Not Sure ", "Not Sure"), ("\u{1b}[2J", `\x1b[2J`))
    expect run_command("report verdicts", input: line).stderr
      == "survivors: unknown answer: {shown}\n"
  })
}

type PipedLine = verdict(Verdict) | blank | view | cut_short(Verdict) | other(List<u8>)

fn PipedLine.bytes(self) -> List<u8> {
  match self {
    :verdict(verdict) => copy verdict.name.bytes
    :blank => copy " \t".bytes
    :view => copy "V".bytes
    :cut_short(verdict) => copy verdict.name[..3].bytes
    // No answer has a question mark.
    :other(bytes) => concat([bytes.filter(byte => byte != '\n'), "?"])
  }
}

test "just the piped verdicts before the first unknown line are saved" (lines: [PipedLine; 5])
    with scenarios {
  with_tool(() => {
    write_file("report", report_of(List.filled_by(6, i => entry(i + 1, "Math")), 6))
    line_end = each("\n", "\r\n")
    session = start_command(
      "PAGER= report verdicts",
      piped_input: lines.flat_map(line => concat([line.bytes(), line_end])),
      has_terminal: each(false, true),
    )

    unknown = lines.find_where(line => line is :cut_short(_) | :other(_))
    expect session.wait_for_exit(1m) == if unknown is none { 0 } else { 1 }
    printed = session.stdout() + session.terminal_output()
    expect printed.lines().any(line => line.starts_with("Operator ")) == (unknown is none)
    expect saved().verdicts.values()
      == lines[..unknown else lines.size].filter_map(line => if line is :verdict(verdict) {
        verdict
      } else {
        none
      })
  })
}

test "a wrong answer that's typed on a terminal is asked again" with scenarios {
  with_tool(() => {
    (kind, is_logged) = each(("dumb", false), ("xterm", true))
    session = start_command(
      "TERM={kind} PAGER= report verdicts",
      has_piped_output: is_logged,
      has_terminal: true,
    )
    for line in ["", "kilable\n", "k\n", "q\n"] { answer(session, line) }

    expect session.exit_code() == 0 and saved().verdicts.values() == [:killable]
  })
}

test "quitting and resuming changes nothing" (steps: [(Verdict, Bool); 7]) with scenarios {
  with_tool(() => {
    write_file("report", report_of(List.filled_by(8, i => entry(i + 1, "Op{i * i % 5}")), 8))
    answers = steps.map(step => "{step.0.name}\n")
    unbroken = run_command("report other", input: answers.join(""))

    var start = 0
    for at, (_, quits) in steps {
      if not quits { continue }
      before = run_command("report verdicts", input: answers[start..at].join("") + "q\n")
      expect before.stdout.ends_with(
        run_command("report verdicts").stdout.cut_text(question).1 else "?"
      )
      start = at
    }

    resumed = run_command("report verdicts", input: answers[start..].join(""))
    expect saved().verdicts.values() == steps.map(step => step.0)
    expect read_file("verdicts") == read_file("other")
    expect unbroken.stdout.ends_with(resumed.stdout.cut('\n').1 else "?")
  })
}

test "a verdict is on the disk before the next question" with scenarios {
  with_tool(() => {
    session = start_command("report verdicts")
    session.type_text("k\n")
    wait_for_questions(session, 2)
    session.signal(:kill)
    expect saved().verdicts.get(mutant(1, "Math")) == :killable
  })
}

test "whatever fails, a verdict is saved whole or not at all" with scenarios {
  with_tool(() => {
    // Just one is left, so that running the command again gives no further verdict.
    _ = run_command("report verdicts", input: "e\nk\n")
    check_all_or_nothing("report verdicts", input: "k\n", reads: ["report verdicts --status"])
  })
}

test "two sessions at once lose nothing, and give no mutant two verdicts" with scenarios {
  with_tool(() => {
    (first, second) = (start_command("report verdicts"), start_command("report verdicts"))
    for session in [first, second] { wait_for_questions(session, 1) }
    first.type_text("e\ne\ne\n")
    second.type_text("k\nk\nk\n")
    expect first.wait_for_exit(1m) == 0 and second.wait_for_exit(1m) == 0

    verdicts = saved().verdicts.values()
    expect verdicts.size == 3
    expect first.stdout().count("Saved as") == verdicts.count(verdict => verdict == :equivalent)
    expect second.stdout().count("Saved as") == verdicts.count(verdict => verdict == :killable)
    expect (first.stdout() + second.stdout()).contains("Not saved: another session")
  })
}

test "whatever fails in two sessions, a verdict that was called saved is kept" with scenarios {
  with_tool(() => {
    (first, second) = (start_command("report verdicts"), start_command("report verdicts"))
    simulate(() => {
      first.type_text("e\ne\nq\n")
      second.type_text("k\nk\nq\n")
      expect first.wait_for_exit(1h) is not none and second.wait_for_exit(1h) is not none
    })

    verdicts = saved().verdicts.values()
    expect first.stdout().count("Saved as") <= verdicts.count(verdict => verdict == :equivalent)
    expect second.stdout().count("Saved as") <= verdicts.count(verdict => verdict == :killable)
  })
}

test "a file that's damaged during a session isn't overwritten" with scenarios {
  with_tool(() => {
    session = start_command("report verdicts")
    wait_for_questions(session, 1)
    write_file("verdicts", "<<<<<<<")
    session.type_text("e\n")
    expect session.wait_for_exit(1s) == 1 and not session.stdout().contains("Saved")
    expect read_file("verdicts") == "<<<<<<<"
  })
}

test "a file that's removed during a session gets its verdicts back" with scenarios {
  with_tool(() => {
    session = start_command("report verdicts")
    session.type_text("k\n")
    wait_for_questions(session, 2)
    remove_verdicts()
    session.type_text("e\nq\n")
    expect session.wait_for_exit(1s) == 0
    expect saved().verdicts.values() == [:killable, :equivalent]
  })
}

test "the status doesn't make a verdicts file" with scenarios {
  with_tool(() => {
    expect run_command("report verdicts --status").exit_code == 0 and read_file("verdicts") is none
  })
}

test "a verdicts file that can't be trusted is left as it is" with scenarios {
  with_tool(() => {
    _ = run_command("report verdicts", input: "e\nk\n")
    sound = read_file("verdicts") else panic("it was just saved")
    damaged = each(
      "",
      "\{}",
      sound[..sound.size / 2],
      sound + sound,
      sound.replace("killable", "unsure"),
      sound.replace(`"line": 3`, `"line": 1`).replace("Logic", "Math"),
      sound.replace(`"notes"`, `"verdicts": [], "notes"`),
      sound.replace("\"{code().digest}\":", `"other":`),
      sound.replace(`"sources"`, `"other": 2, "sources"`),
      old_file.replace("equivalent", "unsure"),
    )

    write_file("verdicts", damaged)
    expect_refusal("report verdicts", "verdicts: invalid verdicts file: ")
    expect read_file("verdicts") == damaged
  })
}

test "a terminal that can't draw a menu is asked by lines" with scenarios {
  with_tool(() => {
    session = start_command("TERM=dumb report verdicts", has_terminal: true)
    press(session, "", question.trim())
    press(session, "qn\nk\n", "Saved as killable.")
    expect saved().verdicts.values() == [:killable]
  })
}

test "the menu doesn't ask about a change that went to a file" with scenarios {
  with_tool(() => {
    session = start_command("report verdicts", has_piped_output: true, has_terminal: true)
    expect becomes_true(1s, () => session.stdout().contains("+ a - b"))
    _ = session.wait_for_exit(1s)
    expect not session.terminal_output().contains("Verdict")
  })
}

test "however the streams are connected, a question comes after its change" with scenarios {
  with_tool(() => {
    session = start_command(
      "PAGER= TERM={each("xterm", "dumb")} report verdicts",
      piped_input: if each(false, true) { "".bytes } else { none },
      has_piped_output: each(false, true),
      has_terminal: each(false, true),
    )

    _ = session.wait_for_exit(1s)
    asked = [session.stdout(), session.terminal_output()].filter(shown => shown.contains("Verdict"))
    expect not asked.is_empty()
    for shown in asked { expect shown.cut_text("Verdict").0.contains("+ a - b") }
  })
}

test "a report's control characters are shown the same way everywhere" with scenarios {
  with_tool(() => {
    shown = "a    b\u{fffd}c\u{fffd}[2J"
    write_file("report", report_of([entry(1, "a\tb\nc\u{1b}[2J")]))
    session = start_with_pager("report verdicts")
    press(session, "", "Verdict on a.js:1:3 {shown}")
    expect Exec.stdin_of(0).starts_with("a.js:1:3 {shown}\n")
    press(session, "k\r", "{shown} is now at")

    // Once with its verdict, and once in the table.
    expect run_command("report verdicts --status").stdout.count(shown) == 2
  })
}

test "if the pager fails, the change is printed" with scenarios {
  with_tool(() => {
    expect start_at_menu(pager_exit_code: 127).terminal_output().contains("+ a - b")
  })
}

test "whenever the file is removed, a session goes on as if it hadn't been" (
  steps: [(Verdict, Bool); 3],
) with scenarios {
  with_tool(() => {
    session = start_note("mine")
    if each(false, true) { remove_verdicts() }
    wait_for_saved_note(session)
    for (verdict, is_removed) in steps {
      if is_removed { remove_verdicts() }
      answer(session, "{verdict.name}\n")
    }

    expect session.exit_code() == 0
    expect saved().verdicts.values() == steps.map(step => step.0)
    expect saved().note(mutant(1, "Math")) == "mine"
  })
}

test "a note and a verdict that were called saved survive a power cut" with scenarios {
  with_tool(() => {
    session = start_note("Is b ever 0?\n")
    wait_for_saved_note(session)
    is_judged = each(false, true)
    if is_judged {
      session.type_text("k\n")
      expect becomes_true(1s, () => session.stdout().contains("Saved as killable."))
    }

    power_loss()
    expect run_command("report verdicts --status").stdout.starts_with(
      "{if is_judged { "killable  " } else { "unreviewed" }}  a.js:1:3 Math: + -> -\n  | Is b ever 0?\n\n"
    )
  })
}
