// What a review and --status print.
import server/scenarios { CommandResult, read_file, run_command, write_file }
import ../ledger { Ledger, Verdict }
import ../main { with_tool }
import ../samples {
  carried_to, code, entry, entry_for, file_of, mutant, mutant_in, report_of, report_on,
}
import ../source { Source }
import ./fixtures { wide_heading, write_survivors }
import ./steps { press, question, start_at_menu, start_with_pager }

with scenarios

test "a whole review" {
  with_tool(() => {
    expect run_command("report verdicts -C 0", input: "e\n Killable \nskip\n") == CommandResult {
      stdout: "Reviewed 0 of 3 survivors.\n\n"
        + "a.js:1:3 Math\n\n1 - a + b\n  + a - b\n      ^\n\n{question}"
        + "Saved as equivalent. Math is now at 66.7%. Reviewed 1 of 3 survivors.\n\n"
        + "a.js:3:3 Logic\n\n3 - a + b\n  + a - b\n      ^\n\n{question}"
        + "Saved as killable. Logic is now at 33.3%. Reviewed 2 of 3 survivors.\n\n"
        + "a.js:2:3 Math\n\n2 - a + b\n  + a - b\n      ^\n\n{question}"
        + "Saved as skip. Math is now at 66.7%. Reviewed 3 of 3 survivors.\n\n"
        + "Operator  Equivalent  Killable  Skipped  Left  Estimate\n"
        + "Logic              0         1        0     0     33.3%\n"
        + "Math               1         0        1     0     66.7%\n"
        + "Reviewed 3 of 3 survivors.\n",
    }

    expect not run_command("report verdicts", input: "k\n").stdout.contains(question)
  })
}

test "the largest expected change goes first, though its operator has more verdicts" {
  text = List.filled_by(5, at => "x{at + 1} = a + b;\n").join("")
    + List.filled_by(8, at => "y{at + 1} = a < b;\n").join("")
  survivors = List.filled_by(13, at => {
    (operator, replacement) = if at < 5 {
      ("ArithmeticOperator", "a - b")
    } else {
      ("EqualityOperator", "a <= b")
    }

    mutant_in("a.js", text, [at + 1, 6, at + 1, 11], operator, replacement)
  })

  var ledger = Ledger()
  for at in [0, 1, 2, 3, 6, 8, 10] { ledger.judge(survivors[at], Source(text), :killable) }
  for at in [5, 7, 9] { ledger.judge(survivors[at], Source(text), :equivalent) }
  with_tool(() => {
    write_survivors(text, survivors)
    write_file("verdicts", ledger.encode())
    viewed = "a.js:12:6 EqualityOperator\n\n"
      + "12 - y7 = a < b;\n   + y7 = a <= b;\n          ^^^^^^\n\n{question}"

    // Of two contexts, the last counts.
    outcome = run_command("report verdicts --context 5 -C 0", input: "View Again\n E \ns\n")
    expect outcome == CommandResult {
      stdout: "Reviewed 10 of 13 survivors.\n\n{viewed}{viewed}"
        + "Saved as equivalent. EqualityOperator is now at 55.6%. Reviewed 11 of 13 survivors.\n\n"
        + "a.js:13:6 EqualityOperator\n\n"
        + "13 - y8 = a < b;\n   + y8 = a <= b;\n          ^^^^^^\n\n{question}"
        + "Saved as skip. EqualityOperator is now at 55.6%. Reviewed 12 of 13 survivors.\n\n"
        + "a.js:5:6 ArithmeticOperator\n\n"
        + "5 - x5 = a + b;\n  + x5 = a - b;\n         ^^^^^\n\n{question}\n{wide_heading}"
        + "ArithmeticOperator           0         4        0     1     16.7%\n"
        + "EqualityOperator             4         3        1     0     55.6%\n"
        + "Reviewed 12 of 13 survivors.\n",
    }
  })
}

test "a survivor that's listed twice is shown once, past an emoji and a control character" {
  text = "say(\"😀\u{1b}\", a + b);\r\nreturn true;\r\n"
  survivor = entry_for(mutant_in("a.js", text, [1, 12, 1, 17], "ArithmeticOperator", "a - b"))
  uncovered =
    entry_for(mutant_in("a.js", text, [2, 8, 2, 12], "BooleanLiteral", "false"), "NoCoverage")
  with_tool(() => {
    write_file("report", report_on([file_of("a.js", text, [survivor, uncovered, survivor])]))
    expect run_command("report verdicts", input: "killable\n") == CommandResult {
      stdout: "Reviewed 0 of 1 survivor.\n\na.js:1:12 ArithmeticOperator\n\n"
        + "1 - say(\"😀\u{fffd}\", a + b);\n"
        + "  + say(\"😀\u{fffd}\", a - b);\n"
        + "              ^^^^^\n"
        + "2   return true;\n\n{question}"
        + "Saved as killable. ArithmeticOperator is now at 33.3%. Reviewed 1 of 1 survivor.\n\n"
        + "{wide_heading}ArithmeticOperator           0         1        0     0     33.3%\n"
        + "Reviewed 1 of 1 survivor.\n",
    }
  })
}

test "a report with no survivors" {
  with_tool(() => {
    write_file("report", report_of([entry(1, "Math", status: "Killed")]))
    expect run_command("report verdicts")
      == CommandResult { stdout: "The report has no survivors.\n" }
  })
}

test "a report's control characters are shown the same way everywhere" {
  with_tool(() => {
    shown = "a    b\u{fffd}c\u{fffd}[2J"
    write_file("report", report_of([entry(1, "a\tb\nc\u{1b}[2J")]))
    session = start_with_pager("report verdicts")
    press(session, "", "Verdict on a.js:1:3 {shown}")
    expect Exec.stdin_of(0).starts_with("a.js:1:3 {shown}\n")
    press(session, "k\r", "{shown} is now at")

    // Once with its verdict, and once in the table.
    expect run_command("report verdicts --status").stdout.count(shown) == 2
  })
}

test "if the pager fails, the change is printed" {
  with_tool(() => {
    expect start_at_menu(pager_exit_code: 127).terminal_output().contains("+ a - b")
  })
}

test "the status has the saved verdicts and notes, and the estimates" {
  var ledger = Ledger()
  ledger.judge(mutant(1, "Math"), code(), :equivalent)
  ledger.judge(mutant(3, "Logic"), code(), :skip)
  ledger.revise_note(mutant(2, "Math"), code(), "", "Is b ever 0?\nAsk Ann.")
  with_tool(() => {
    write_file("verdicts", ledger.encode())
    expect run_command("report verdicts --status") == CommandResult {
      stdout: """
        equivalent  a.js:1:3 Math: + -> -
        unreviewed  a.js:2:3 Math: + -> -
          | Is b ever 0?
          | Ask Ann.
        skip        a.js:3:3 Logic: + -> -

        Operator  Equivalent  Killable  Skipped  Left  Estimate
        Logic              0         0        1     0     50.0%
        Math               1         0        0     1     66.7%
        Reviewed 2 of 3 survivors.

        """,
    }
  })
}

test "the status marks a carried verdict, and still does after a review" {
  var ledger = Ledger()
  ledger.receive(carried_to(mutant(1, "Math"), :killable, "Why?"), code())
  with_tool(() => {
    write_file("verdicts", ledger.encode())
    _ = run_command("report verdicts", input: "e\n")
    expect run_command("report verdicts --status").stdout.starts_with(
      "killable    a.js:1:3 Math: + -> - (carried)\n  | Why?\nequivalent  a.js:3:3 Logic: + -> -\n\n"
    )
  })
}

test "the status doesn't make a verdicts file" {
  with_tool(() => {
    expect run_command("report verdicts --status").exit_code == 0 and read_file("verdicts") is none
  })
}
