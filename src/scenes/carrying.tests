// Copying lapsed verdicts and notes with --carry.
import server/scenarios {
  CommandResult, check_all_or_nothing, check_concurrent, power_loss, read_file, run_command,
  start_command, write_file,
}
import ../ledger { Ledger, Verdict }
import ../main { with_tool }
import ../report { Mutant }
import ../samples { entry, entry_for, file_of, mutant_in, report_of, report_on }
import ../source { Source }
import ./fixtures {
  heading, is_cached, judge_and_move, judged_file, old_file, returning_true, sum_mutants, sums,
  wide_heading, write_reports, write_survivors,
}
import ./steps { changed, expect_refusal, question, saved, wait_for_questions }

with scenarios

test "a carry is previewed, made and then shown in the status" {
  with_tool(() => {
    write_reports()
    write_file("verdicts", judged_file)
    line = "equivalent  a.js:5:10 BooleanLiteral, from a.js:2:10\n"
    estimates = "\n{heading}BooleanLiteral           1         0        0     1     66.7%\n"
      + "Reviewed 1 of 2 survivors.\n"

    expect run_command("admin verdicts --carry --status")
      == CommandResult { stdout: "{line}Would carry 1 verdict and 1 note.\n{estimates}" }
    expect read_file("verdicts") == judged_file
    expect run_command("admin verdicts --carry", input: "k\n")
      == CommandResult { stdout: "{line}Carried 1 verdict and 1 note.\n{estimates}" }
    expect run_command("admin verdicts --carry")
      == CommandResult { stdout: "Carried 0 verdicts and 0 notes.\n{estimates}" }
    expect run_command("admin verdicts --status") == CommandResult {
      stdout: "equivalent  a.js:5:10 BooleanLiteral: true -> false (carried)\n"
        + "  | No caller can tell.\n{estimates}",
    }

    // The originals are still there for their own text.
    expect run_command("first verdicts --status").stdout.starts_with(
      "equivalent  a.js:2:10 BooleanLiteral: true -> false\n  | No caller can tell.\n\n"
    )
  })
}

const cart = """
  // Prices are in cents.
  export function subtotal(items) \{
    let sum = 0;
    for (let i = 0; i < items.length; i++) \{
      sum += items[i].price * items[i].count;
    }
    return sum;
  }

  export function shipping(items) \{
    if (items.length === 0) \{
      return 0;
    }
    return subtotal(items) >= 5000 ? 0 : 499;
  }

  export function discounted(price, coupon) \{
    const rest = price - coupon;
    return rest < 0 ? 0 : rest;
  }

  """

// The cart's survivors, with `shift` more lines above them.
fn cart_mutants(text: Str, shift: Int) -> List<Mutant> {
  changes: List<(Text, Text, [Int; 4])> = [
    ("ArithmeticOperator", "items[i].price / items[i].count", [5, 12, 5, 43]),
    ("ConditionalExpression", "false", [11, 7, 11, 25]),
    ("BlockStatement", "\{}", [11, 27, 13, 4]),
    ("EqualityOperator", "subtotal(items) > 5000", [14, 10, 14, 33]),
    ("ConditionalExpression", "false", [19, 10, 19, 18]),
    ("EqualityOperator", "rest <= 0", [19, 10, 19, 18]),
  ]

  changes.map(((operator, replacement, at)) => {
    place = [at[0] + shift, at[1], at[2] + shift, at[3]]
    mutant_in("src/cart.js", text, place, operator, replacement)
  })
}

test "a carry passes over a skip, a judged survivor and code near an edit" {
  edited = "import \"./tax.js\";\n" + cart.replace("coupon)", "coupon = 0)")
  (lapsed, survivors) = (cart_mutants(cart, 0), cart_mutants(edited, 1))
  var ledger = Ledger()
  for at, verdict in [Verdict.skip, :equivalent, :equivalent, :killable, :killable, :equivalent] {
    ledger.judge(lapsed[at], Source(cart), verdict)
  }

  ledger.revise_note(lapsed[0], Source(cart), "", "Is count ever above 1?")
  ledger.revise_note(lapsed[1], Source(cart), "", "An empty cart is never shipped.")
  ledger.judge(survivors[1], Source(edited), :killable)
  with_tool(() => {
    write_file("report", report_on([
      file_of("src/cart.js", edited, survivors.map(survivor => entry_for(survivor))),
    ]))
    write_file("verdicts", ledger.encode())
    expect run_command("report verdicts --carry") == CommandResult {
      stdout: """
        note        src/cart.js:6:12 ArithmeticOperator, from src/cart.js:5:12
        equivalent  src/cart.js:12:27 BlockStatement, from src/cart.js:11:27
        Carried 1 verdict and 1 note.

        Operator               Equivalent  Killable  Skipped  Left  Estimate
        ArithmeticOperator              0         0        0     1     50.0%
        BlockStatement                  1         0        0     0     66.7%
        ConditionalExpression           0         1        0     1     33.3%
        EqualityOperator                0         0        0     2     50.0%
        Reviewed 2 of 6 survivors.

        """,
    }

    expect run_command("report verdicts -C 0", input: "k\nq\n").stdout.starts_with(
      "Reviewed 2 of 6 survivors.\n\nsrc/cart.js:6:12 ArithmeticOperator\n\n"
        + "6 -     sum += items[i].price * items[i].count;\n"
        + "  +     sum += items[i].price / items[i].count;\n"
        + "               ^^^^^^^^^^^^^^^^^^^^^^^^^^^^^^^\n\n"
        + "Note:\n  | Is count ever above 1?\n\n{question}"
        + "Saved as killable. ArithmeticOperator is now at 33.3%. Reviewed 3 of 6 survivors.\n\n"
        + "src/cart.js:15:10 EqualityOperator\n"
    )
  })
}

test "a survivor that has a note keeps it, and gets just the verdict" {
  above = "// Sums.\n"
  (lapsed, survivors) = (sum_mutants(), sum_mutants(above))
  var ledger = Ledger()
  ledger.judge(lapsed.0, Source(sums), :equivalent)
  ledger.revise_note(lapsed.0, Source(sums), "", "b is always 0.")
  ledger.revise_note(lapsed.1, Source(sums), "", "Try d = 1.")
  ledger.revise_note(survivors.0, Source(above + sums), "", "Check the callers.")
  estimates = "\n{wide_heading}ArithmeticOperator           1         0        0     1     66.7%\n"
    + "Reviewed 1 of 2 survivors.\n"

  with_tool(() => {
    write_survivors(above + sums, [survivors.0, survivors.1])
    write_file("verdicts", ledger.encode())
    expect run_command("report verdicts --carry") == CommandResult {
      stdout: "equivalent  a.js:2:5 ArithmeticOperator, from a.js:1:5\n"
        + "note        a.js:3:5 ArithmeticOperator, from a.js:2:5\n"
        + "Carried 1 verdict and 1 note.\n{estimates}",
    }

    expect run_command("report verdicts --status") == CommandResult {
      stdout: "equivalent  a.js:2:5 ArithmeticOperator: a + b -> a - b (carried)\n"
        + "  | Check the callers.\n"
        + "unreviewed  a.js:3:5 ArithmeticOperator: c + d -> c - d\n"
        + "  | Try d = 1.\n{estimates}",
    }
  })
}

test "nothing is carried to code that's there twice, and the warning stays" {
  with_tool(() => {
    (line, is_gone) = ("  return true;\n", is_cached.replace("Cached", "Gone"))
    write_file("report", report_on([
      returning_true("a.js", is_cached, [2]),
      returning_true("b.js", line.repeat(8), [4]),
      returning_true("gone.js", is_gone, [2]),
    ]))

    _ = run_command("report verdicts", input: "e\ne\ne\n")
    write_file("report", report_on([
      returning_true("a.js", "\{\n{is_cached}}\n{is_cached}", [3, 7]),
      returning_true("b.js", line.repeat(7), [1, 2, 3, 4, 5, 6, 7]),
      returning_true("c.js", is_gone, [2]),
      returning_true("d.js", is_gone, [2]),
    ]))

    expect run_command("report verdicts --carry") == CommandResult {
      stdout: "Carried 0 verdicts and 0 notes.\n\n"
        + "{heading}BooleanLiteral           0         0        0    11     50.0%\n"
        + "Reviewed 0 of 11 survivors.\n",
      stderr: changed("a.js") + changed("b.js"),
    }
  })
}

test "a carry takes only from the latest text, and follows a rename" {
  with_tool(() => {
    is_open = is_cached.replace("Cached", "Open")
    write_file("verdicts", judged_file)
    write_file("report", report_on([
      returning_true("a.js", "{is_cached}// end\n", [2]),
      returning_true("old.js", is_open, [2]),
    ]))

    _ = run_command("report verdicts", input: "k\ne\n")
    write_file("report", report_on([
      returning_true("a.js", "\n{is_cached}// end\n", [3]),
      returning_true("new.js", is_open, [2]),
    ]))

    expect run_command("report verdicts --carry") == CommandResult {
      stdout: "killable    a.js:3:10 BooleanLiteral, from a.js:2:10\n"
        + "equivalent  new.js:2:10 BooleanLiteral, from old.js:2:10\n"
        + "Carried 2 verdicts and 0 notes.\n\n"
        + "{heading}BooleanLiteral           1         1        0     0     50.0%\n"
        + "Reviewed 2 of 2 survivors.\n",
    }
  })
}

test "a carry ties an old verdict first, and never carries an untied one" {
  with_tool(() => {
    write_reports()
    write_file("moved", report_on([returning_true("a.js", "\n{is_cached}", [3])]))
    write_file("verdicts", old_file)
    expect run_command("moved verdicts --carry").stdout.starts_with("Carried 0 verdicts")

    tying = run_command("first verdicts --carry").stdout
    expect tying.starts_with("Carried 0 verdicts") and tying.ends_with("1 of 1 survivor.\n")
    expect saved().untied.verdicts.is_empty() and saved().carried.is_empty()
    expect run_command("moved verdicts --carry").stdout.contains("Carried 1 verdict and 0 notes.")
  })
}

test "a carry needs a sound verdicts file, and otherwise writes nothing" {
  with_tool(() => {
    options = each("--carry", "--carry --status")
    write_file("report", report_of([entry(1, "Math", status: each("Survived", "Killed"))]))
    expect_refusal("report verdicts {options}", "verdicts: no such file or folder")
    expect read_file("verdicts") is none

    damaged = each("", judged_file.replace("equivalent", "unsure"))
    write_file("verdicts", damaged)
    expect_refusal("report verdicts {options}", "verdicts: invalid verdicts file: ")
    expect read_file("verdicts") == damaged
  })
}

test "a carry's file names can't send commands to the terminal" {
  with_tool(() => {
    write_file("report", report_on([returning_true("a\n\u{1b}.js", is_cached, [2])]))
    _ = run_command("report verdicts", input: "k\n")
    write_file("report", report_on([returning_true("b\u{1b}.js", is_cached, [2])]))
    expect run_command("report verdicts --carry").stdout.starts_with(
      "killable    b\u{fffd}.js:2:10 BooleanLiteral, from a\u{fffd}\u{fffd}.js:2:10\nCarried 1 "
    )
  })
}

test "whatever fails, a carry is saved whole or not at all" {
  with_tool(() => {
    judge_and_move()
    check_all_or_nothing("report verdicts --carry", reads: ["report verdicts --status"])
  })
}

test "two carries at once copy each verdict once" {
  with_tool(() => {
    judge_and_move()
    check_concurrent("report verdicts --carry", "report verdicts --carry")
  })
}

test "a verdict that's carried during a review stands, and so does one given before it" {
  with_tool(() => {
    judge_and_move()
    session = start_command("report verdicts")
    session.type_text("k\n")
    wait_for_questions(session, 2)
    expect run_command("report verdicts --carry").stdout.contains("Carried 2 verdicts")
    session.type_text("k\n")
    expect session.wait_for_exit(1s) == 0 and session.stdout().contains("already said equivalent")
    expect run_command("report verdicts --status").stdout.starts_with(
      "killable    a.js:2:3 Math: + -> -\n"
        + "equivalent  a.js:3:3 Math: + -> - (carried)\n"
        + "equivalent  a.js:4:3 Logic: + -> - (carried)\n"
    )
  })
}

test "whatever fails in a review and a carry, what either one told of is kept" {
  with_tool(() => {
    judge_and_move()
    session = start_command("report verdicts")
    printed = simulate(() => {
      session.type_text("k\nk\nq\n")
      carrying = start_command("report verdicts --carry")
      expect session.wait_for_exit(1h) is not none and carrying.wait_for_exit(1h) is not none
      carrying.stdout()
    })

    power_loss()
    ledger = saved()
    verdicts = ledger.verdicts.values()
    expect session.stdout().count("Saved as") <= verdicts.count(verdict => verdict == :killable)
    expect verdicts.count(verdict => verdict == :equivalent) == 3 + ledger.carried.size
    expect ledger.carried.is_empty() or verdicts.size == 6
    expect printed.is_empty() or printed.count(", from ") == ledger.carried.size
  })
}
