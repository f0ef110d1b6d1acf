// These tests run the real main on a simulated machine.
import server/scenarios { CommandResult, run_command, write_file }
import ./ledger { Ledger }
import ./samples { entry, mutant, report_of }

// Runs a test's commands on a machine that has a report with three survivors.
fn with_tool(scene: fn()) {
  report = report_of([entry(1, "Math"), entry(2, "Math"), entry(3, "Logic")])
  scenarios.run(main, autostart: false, files: [("report", report)], scene)
}

test "the estimates come from the report and the saved verdicts" with scenarios {
  var ledger = Ledger()
  ledger.judge(mutant(1, "Math"), :equivalent)
  ledger.judge(mutant(3, "Logic"), :skip)
  with_tool(() => {
    write_file("verdicts", ledger.encode())
    expect run_command("report verdicts") == CommandResult {
      stdout: """
        Operator  Equivalent  Killable  Skipped  Left  Estimate
        Logic              0         0        1     0     50.0%
        Math               1         0        0     1     66.7%
        Reviewed 2 of 3 survivors.

        """,
    }
  })
}

test "a report with no survivors" with scenarios {
  with_tool(() => {
    write_file("report", report_of([entry(1, "Math", status: "Killed")]))
    expect run_command("report verdicts")
      == CommandResult { stdout: "The report has no survivors.\n" }
  })
}

fn expect_refusal(arguments: Str, message: Str) {
  outcome = run_command(arguments)
  expect outcome.exit_code == 1 and outcome.stdout == ""
  expect outcome.stderr.starts_with("survivors: {message}")
}

test "a file that can't be used is named" with scenarios {
  with_tool(() => {
    write_file("empty", "")
    expect_refusal("missing verdicts", "missing: no such file or folder")
    expect_refusal("empty verdicts", "empty: invalid report: ")
    expect_refusal("report empty", "empty: invalid verdicts file: ")
    expect_refusal("report report", "report: invalid verdicts file: ")
    expect run_command("report").exit_code == 2
  })
}
