// What a review saves is kept, whatever happens to the machine or to the verdicts file.
import server/scenarios {
  CommandResult, becomes_true, check_all_or_nothing, power_loss, read_file, run_command,
  start_command, write_file,
}
import ../ledger { Ledger, Verdict }
import ../main { with_tool }
import ../report { Mutant }
import ../samples { code, entry, mutant, mutant_in, report_of }
import ../source { Source }
import ./fixtures { old_file, sum_mutants, sums, write_survivors }
import ./steps {
  answer, expect_refusal, question, remove_verdicts, saved, start_note, wait_for_questions,
  wait_for_saved_note,
}

with scenarios

test "a verdict is on the disk before the next question" {
  with_tool(() => {
    session = start_command("report verdicts")
    session.type_text("k\n")
    wait_for_questions(session, 2)
    session.signal(:kill)
    expect saved().verdicts.get(mutant(1, "Math")) == :killable
  })
}

test "a note and a verdict that were called saved survive a power cut" {
  with_tool(() => {
    session = start_note("Is b ever 0?\n")
    wait_for_saved_note(session)
    is_judged = each(false, true)
    if is_judged {
      session.type_text("k\n")
      expect becomes_true(1s, () => session.stdout().contains("Saved as killable."))
    }

    power_loss()
    expect run_command("report verdicts --status").stdout.starts_with(
      "{if is_judged { "killable  " } else { "unreviewed" }}  a.js:1:3 Math: + -> -\n  | Is b ever 0?\n\n"
    )
  })
}

test "whatever fails, a verdict is saved whole or not at all" {
  with_tool(() => {
    // Just one is left, so that running the command again gives no further verdict.
    _ = run_command("report verdicts", input: "e\nk\n")
    check_all_or_nothing("report verdicts", input: "k\n", reads: ["report verdicts --status"])
  })
}

test "quitting and resuming changes nothing" (steps: [(Verdict, Bool); 7]) {
  with_tool(() => {
    write_file("report", report_of(List.filled_by(8, i => entry(i + 1, "Op{i * i % 5}")), 8))
    answers = steps.map(step => "{step.0.name}\n")
    unbroken = run_command("report other", input: answers.join(""))

    var start = 0
    for at, (_, quits) in steps {
      if not quits { continue }
      before = run_command("report verdicts", input: answers[start..at].join("") + "q\n")
      expect before.stdout.ends_with(
        run_command("report verdicts").stdout.cut_text(question).1 else "?"
      )
      start = at
    }

    resumed = run_command("report verdicts", input: answers[start..].join(""))
    expect saved().verdicts.values() == steps.map(step => step.0)
    expect read_file("verdicts") == read_file("other")
    expect unbroken.stdout.ends_with(resumed.stdout.cut('\n').1 else "?")
  })
}

test "two sessions at once lose nothing, and give no mutant two verdicts" {
  with_tool(() => {
    (first, second) = (start_command("report verdicts"), start_command("report verdicts"))
    for session in [first, second] { wait_for_questions(session, 1) }
    first.type_text("e\ne\ne\n")
    second.type_text("k\nk\nk\n")
    expect first.wait_for_exit(1m) == 0 and second.wait_for_exit(1m) == 0

    verdicts = saved().verdicts.values()
    expect verdicts.size == 3
    expect first.stdout().count("Saved as") == verdicts.count(verdict => verdict == :equivalent)
    expect second.stdout().count("Saved as") == verdicts.count(verdict => verdict == :killable)
    expect (first.stdout() + second.stdout()).contains("Not saved: another session")
  })
}

test "whatever fails in two sessions, a verdict that was called saved is kept" {
  with_tool(() => {
    (first, second) = (start_command("report verdicts"), start_command("report verdicts"))
    simulate(() => {
      first.type_text("e\ne\nq\n")
      second.type_text("k\nk\nq\n")
      expect first.wait_for_exit(1h) is not none and second.wait_for_exit(1h) is not none
    })

    verdicts = saved().verdicts.values()
    expect first.stdout().count("Saved as") <= verdicts.count(verdict => verdict == :equivalent)
    expect second.stdout().count("Saved as") <= verdicts.count(verdict => verdict == :killable)
  })
}

test "a file that can't be used is named" {
  with_tool(() => {
    write_file("empty", "")
    expect_refusal("missing verdicts", "missing: no such file or folder")
    expect_refusal("empty verdicts", "empty: invalid report: ")
    expect_refusal("report empty", "empty: invalid verdicts file: ")
    expect_refusal("report report", "report: invalid verdicts file: ")
    expect_refusal("report nowhere/verdicts", "couldn't save: nowhere/verdicts: ")
    expect run_command("report").exit_code == 2
  })
}

test "a report with a survivor outside its source is refused" {
  with_tool(() => {
    write_survivors(sums, [mutant_in("a.js", sums, [1, 5, 1, 12], "ArithmeticOperator", "a - b")])
    expect run_command("report verdicts", input: "k\n") == CommandResult {
      exit_code: 1,
      stderr: "survivors: report: invalid report: the survivor at a.js:1:5 isn't inside its source\n",
    }
  })
}

test "a file with two verdicts for one mutant is left as it is, and takes no answer" {
  (first, second) = sum_mutants()
  var ledger = Ledger()
  ledger.judge(first, Source(sums), :killable)
  ledger.judge(Mutant { ..first, operator: "Twin" }, Source(sums), :equivalent)
  damaged = ledger.encode().replace("Twin", first.operator)
  with_tool(() => {
    write_survivors(sums, [first, second])
    write_file("verdicts", damaged)
    expect_refusal("report verdicts", "verdicts: invalid verdicts file: ", input: "k\n")
    expect read_file("verdicts") == damaged
  })
}

test "a verdicts file that can't be trusted is left as it is" {
  with_tool(() => {
    _ = run_command("report verdicts", input: "e\nk\n")
    sound = read_file("verdicts") else panic("it was just saved")
    damaged = each(
      "",
      "\{}",
      sound[..sound.size / 2],
      sound + sound,
      sound.replace("killable", "unsure"),
      sound.replace(`"line": 3`, `"line": 1`).replace("Logic", "Math"),
      sound.replace(`"notes"`, `"verdicts": [], "notes"`),
      sound.replace("\"{code().digest}\":", `"other":`),
      sound.replace(`"sources"`, `"other": 2, "sources"`),
      old_file.replace("equivalent", "unsure"),
    )

    write_file("verdicts", damaged)
    expect_refusal("report verdicts", "verdicts: invalid verdicts file: ")
    expect read_file("verdicts") == damaged
  })
}

test "a file that's damaged during a session isn't overwritten" {
  with_tool(() => {
    session = start_command("report verdicts")
    wait_for_questions(session, 1)
    write_file("verdicts", "<<<<<<<")
    session.type_text("e\n")
    expect session.wait_for_exit(1s) == 1 and not session.stdout().contains("Saved")
    expect read_file("verdicts") == "<<<<<<<"
  })
}

test "a file that's removed during a session gets its verdicts back" {
  with_tool(() => {
    session = start_command("report verdicts")
    session.type_text("k\n")
    wait_for_questions(session, 2)
    remove_verdicts()
    session.type_text("e\nq\n")
    expect session.wait_for_exit(1s) == 0
    expect saved().verdicts.values() == [:killable, :equivalent]
  })
}

test "whenever the file is removed, a session goes on as if it hadn't been" (
  steps: [(Verdict, Bool); 3],
) {
  with_tool(() => {
    session = start_note("mine")
    if each(false, true) { remove_verdicts() }
    wait_for_saved_note(session)
    for (verdict, is_removed) in steps {
      if is_removed { remove_verdicts() }
      answer(session, "{verdict.name}\n")
    }

    expect session.exit_code() == 0
    expect saved().verdicts.values() == steps.map(step => step.0)
    expect saved().note(mutant(1, "Math")) == "mine"
  })
}
