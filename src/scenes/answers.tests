// Answers that are read by lines, from a pipe or from a terminal that has no menu.
import server/scenarios { CommandResult, becomes_true, run_command, start_command, write_file }
import ../ledger { Ledger, Verdict }
import ../main { with_tool }
import ../samples { entry, report_of }
import ./steps { answer, press, question, saved }

with scenarios

test "only a verdict is saved" {
  with_tool(() => {
    outcome = run_command("report verdicts", input: "\n \nv\nq\ne\n")
    expect outcome.exit_code == 0 and outcome.stdout.count(question) == 4
    expect outcome.stdout.count("a.js:1:3 Math\n") == 2
    expect saved() == Ledger()
  })
}

test "a typo among piped answers stops the review" {
  with_tool(() => {
    expect run_command("report verdicts -C 0", input: "k\n\nkilable\ne\n") == CommandResult {
      exit_code: 1,
      stdout: "Reviewed 0 of 3 survivors.\n\n"
        + "a.js:1:3 Math\n\n1 - a + b\n  + a - b\n      ^\n\n{question}"
        + "Saved as killable. Math is now at 33.3%. Reviewed 1 of 3 survivors.\n\n"
        + "a.js:3:3 Logic\n\n3 - a + b\n  + a - b\n      ^\n\n{question}{question}",
      stderr: "survivors: unknown answer: kilable\n",
    }

    expect run_command("report verdicts --status") == CommandResult {
      stdout: "killable    a.js:1:3 Math: + -> -\n\n"
        + "Operator  Equivalent  Killable  Skipped  Left  Estimate\n"
        + "Logic              0         0        0     1     50.0%\n"
        + "Math               0         1        0     1     33.3%\n"
        + "Reviewed 1 of 3 survivors.\n",
    }
  })
}

test "an unknown answer is shown as it was written, but for control characters" {
  with_tool(() => {
    (line, shown) = each(("equal", "equal"), (" Not Sure ", "Not Sure"), ("\u{1b}[2J", `\x1b[2J`))
    expect run_command("report verdicts", input: line).stderr
      == "survivors: unknown answer: {shown}\n"
  })
}

type PipedLine = verdict(Verdict) | blank | view | cut_short(Verdict) | other(List<u8>)

fn PipedLine.bytes(self) -> List<u8> {
  match self {
    :verdict(verdict) => copy verdict.name.bytes
    :blank => copy " \t".bytes
    :view => copy "V".bytes
    :cut_short(verdict) => copy verdict.name[..3].bytes
    // No answer has a question mark.
    :other(bytes) => concat([bytes.filter(byte => byte != '\n'), "?"])
  }
}

test "just the piped verdicts before the first unknown line are saved" (lines: [PipedLine; 5]) {
  with_tool(() => {
    write_file("report", report_of(List.filled_by(6, i => entry(i + 1, "Math")), 6))
    line_end = each("\n", "\r\n")
    session = start_command(
      "PAGER= report verdicts",
      piped_input: lines.flat_map(line => concat([line.bytes(), line_end])),
      has_terminal: each(false, true),
    )

    unknown = lines.find_where(line => line is :cut_short(_) | :other(_))
    expect session.wait_for_exit(1m) == if unknown is none { 0 } else { 1 }
    printed = session.stdout() + session.terminal_output()
    expect printed.lines().any(line => line.starts_with("Operator ")) == (unknown is none)
    expect saved().verdicts.values()
      == lines[..unknown else lines.size].filter_map(line => if line is :verdict(verdict) {
        verdict
      } else {
        none
      })
  })
}

test "a wrong answer that's typed on a terminal is asked again" {
  with_tool(() => {
    (kind, is_logged) = each(("dumb", false), ("xterm", true))
    session = start_command(
      "TERM={kind} PAGER= report verdicts",
      has_piped_output: is_logged,
      has_terminal: true,
    )
    for line in ["", "kilable\n", "k\n", "q\n"] { answer(session, line) }

    expect session.exit_code() == 0 and saved().verdicts.values() == [:killable]
  })
}

test "a terminal that can't draw a menu is asked by lines" {
  with_tool(() => {
    session = start_command("TERM=dumb report verdicts", has_terminal: true)
    press(session, "", question.trim())
    press(session, "qn\nk\n", "Saved as killable.")
    expect saved().verdicts.values() == [:killable]
  })
}

test "the menu doesn't ask about a change that went to a file" {
  with_tool(() => {
    session = start_command("report verdicts", has_piped_output: true, has_terminal: true)
    expect becomes_true(1s, () => session.stdout().contains("+ a - b"))
    _ = session.wait_for_exit(1s)
    expect not session.terminal_output().contains("Verdict")
  })
}

test "however the streams are connected, a question comes after its change" {
  with_tool(() => {
    session = start_command(
      "PAGER= TERM={each("xterm", "dumb")} report verdicts",
      piped_input: if each(false, true) { "".bytes } else { none },
      has_piped_output: each(false, true),
      has_terminal: each(false, true),
    )

    _ = session.wait_for_exit(1s)
    asked = [session.stdout(), session.terminal_output()].filter(shown => shown.contains("Verdict"))
    expect not asked.is_empty()
    for shown in asked { expect shown.cut_text("Verdict").0.contains("+ a - b") }
  })
}
