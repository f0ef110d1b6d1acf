// Verdicts files in the first format, whose entries a review ties to a text.
import json
import server/scenarios {
  CommandResult, check_all_or_nothing, read_file, run_command, start_command, write_file,
}
import ../ledger { LedgerV1, Verdict }
import ../main { with_tool }
import ../samples { old_mutant }
import ./fixtures { heading, old_file, write_reports }
import ./steps { changed, saved, wait_for_questions }

with scenarios

test "an old verdict is tied to a text by the first review in which it applies" {
  with_tool(() => {
    write_reports()
    write_file("verdicts", old_file)
    expect run_command("admin verdicts --status").stdout.ends_with("Reviewed 1 of 2 survivors.\n")
    expect read_file("verdicts") == old_file

    // It doesn't apply to this report, so it waits for one where it does.
    _ = run_command("report verdicts", input: "s\n")
    expect run_command("first verdicts") == CommandResult {
      stdout: "Reviewed 1 of 1 survivor.\n\n"
        + "{heading}BooleanLiteral           1         0        0     0     66.7%\n"
        + "Reviewed 1 of 1 survivor.\n",
    }

    expect run_command("admin verdicts --status") == CommandResult {
      stdout: "{heading}BooleanLiteral           0         0        0     2     50.0%\n"
        + "Reviewed 0 of 2 survivors.\n",
      stderr: changed("a.js"),
    }
  })
}

test "whatever fails, an old verdict is either tied or left as it was" {
  with_tool(() => {
    write_reports()
    write_file("verdicts", old_file)
    check_all_or_nothing("first verdicts", reads: [
      "first verdicts --status",
      "admin verdicts --status",
    ])
  })
}

test "an old file that's put back during a session isn't judged again" {
  with_tool(() => {
    session = start_command("report verdicts")
    wait_for_questions(session, 1)
    verdicts = Map.of_pairs([(old_mutant(1), Verdict.killable)])
    write_file("verdicts", json.encode(LedgerV1 { verdicts, notes: Map() }))
    session.type_text("e\nq\n")
    expect session.wait_for_exit(1s) == 0 and session.stdout().contains("already said killable")
    expect saved().verdicts.values() == [:killable] and saved().untied.verdicts.is_empty()
  })
}
