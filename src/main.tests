// These tests run the real main on a simulated machine.
import exec { Script }
import server/scenarios {
  CommandResult, becomes_true, check_all_or_nothing, power_loss, read_file, run_command,
  start_command, write_file,
}
import ./ledger { Ledger, Transfer, Verdict }
import ./report { Mutant }
import ./samples { code, entry, mutant, report_of }
import ./scenes/fixtures { old_file, write_notes }
import ./scenes/steps {
  answer, expect_refusal, notes_in, press, question, remove_verdicts, saved, start_at_menu,
  start_note, start_with_editor, start_with_pager, wait_for_questions, wait_for_saved_note,
  write_in_editor,
}

// Runs a test's commands on a machine that has a report with three survivors.
pub fn with_tool(scene: fn()) {
  report = report_of([entry(1, "Math"), entry(2, "Math"), entry(3, "Logic")])
  scenarios.run(main, autostart: false, files: [("report", report)], scene)
}

test "the status has the saved verdicts and notes, and the estimates" with scenarios {
  var ledger = Ledger()
  ledger.judge(mutant(1, "Math"), code(), :equivalent)
  ledger.judge(mutant(3, "Logic"), code(), :skip)
  ledger.revise_note(mutant(2, "Math"), code(), "", "Is b ever 0?\nAsk Ann.")
  with_tool(() => {
    write_file("verdicts", ledger.encode())
    expect run_command("report verdicts --status") == CommandResult {
      stdout: """
        equivalent  a.js:1:3 Math: + -> -
        unreviewed  a.js:2:3 Math: + -> -
          | Is b ever 0?
          | Ask Ann.
        skip        a.js:3:3 Logic: + -> -

        Operator  Equivalent  Killable  Skipped  Left  Estimate
        Logic              0         0        1     0     50.0%
        Math               1         0        0     1     66.7%
        Reviewed 2 of 3 survivors.

        """,
    }
  })
}

test "the status marks a carried verdict, and still does after a review" with scenarios {
  (origin, survivor) = (mutant(2, "Math"), mutant(1, "Math"))
  var ledger = Ledger()
  ledger.receive(Transfer { origin, survivor, verdict: :killable, note: "Why?" }, code())
  with_tool(() => {
    write_file("verdicts", ledger.encode())
    _ = run_command("report verdicts", input: "e\n")
    expect run_command("report verdicts --status").stdout.starts_with(
      "killable    a.js:1:3 Math: + -> - (carried)\n  | Why?\nequivalent  a.js:3:3 Logic: + -> -\n\n"
    )
  })
}

test "a report with no survivors" with scenarios {
  with_tool(() => {
    write_file("report", report_of([entry(1, "Math", status: "Killed")]))
    expect run_command("report verdicts")
      == CommandResult { stdout: "The report has no survivors.\n" }
  })
}

test "a file that can't be used is named" with scenarios {
  with_tool(() => {
    write_file("empty", "")
    expect_refusal("missing verdicts", "missing: no such file or folder")
    expect_refusal("empty verdicts", "empty: invalid report: ")
    expect_refusal("report empty", "empty: invalid verdicts file: ")
    expect_refusal("report report", "report: invalid verdicts file: ")
    expect_refusal("report nowhere/verdicts", "couldn't save: nowhere/verdicts: ")
    expect run_command("report").exit_code == 2
  })
}

test "a whole review" with scenarios {
  with_tool(() => {
    expect run_command("report verdicts -C 0", input: "e\n Killable \nskip\n") == CommandResult {
      stdout: "Reviewed 0 of 3 survivors.\n\n"
        + "a.js:1:3 Math\n\n1 - a + b\n  + a - b\n      ^\n\n{question}"
        + "Saved as equivalent. Math is now at 66.7%. Reviewed 1 of 3 survivors.\n\n"
        + "a.js:3:3 Logic\n\n3 - a + b\n  + a - b\n      ^\n\n{question}"
        + "Saved as killable. Logic is now at 33.3%. Reviewed 2 of 3 survivors.\n\n"
        + "a.js:2:3 Math\n\n2 - a + b\n  + a - b\n      ^\n\n{question}"
        + "Saved as skip. Math is now at 66.7%. Reviewed 3 of 3 survivors.\n\n"
        + "Operator  Equivalent  Killable  Skipped  Left  Estimate\n"
        + "Logic              0         1        0     0     33.3%\n"
        + "Math               1         0        1     0     66.7%\n"
        + "Reviewed 3 of 3 survivors.\n",
    }

    expect not run_command("report verdicts", input: "k\n").stdout.contains(question)
  })
}

test "only a verdict is saved" with scenarios {
  with_tool(() => {
    outcome = run_command("report verdicts", input: "\n \nv\nq\ne\n")
    expect outcome.exit_code == 0 and outcome.stdout.count(question) == 4
    expect outcome.stdout.count("a.js:1:3 Math\n") == 2
    expect saved() == Ledger()
  })
}

test "a typo among piped answers stops the review" with scenarios {
  with_tool(() => {
    expect run_command("report verdicts -C 0", input: "k\n\nkilable\ne\n") == CommandResult {
      exit_code: 1,
      stdout: "Reviewed 0 of 3 survivors.\n\n"
        + "a.js:1:3 Math\n\n1 - a + b\n  + a - b\n      ^\n\n{question}"
        + "Saved as killable. Math is now at 33.3%. Reviewed 1 of 3 survivors.\n\n"
        + "a.js:3:3 Logic\n\n3 - a + b\n  + a - b\n      ^\n\n{question}{question}",
      stderr: "survivors: unknown answer: kilable\n",
    }

    expect run_command("report verdicts --status") == CommandResult {
      stdout: "killable    a.js:1:3 Math: + -> -\n\n"
        + "Operator  Equivalent  Killable  Skipped  Left  Estimate\n"
        + "Logic              0         0        0     1     50.0%\n"
        + "Math               0         1        0     1     33.3%\n"
        + "Reviewed 1 of 3 survivors.\n",
    }
  })
}

test "an unknown answer is shown as it was written, but for control characters" with scenarios {
  with_tool(() => {
    (line, shown) = each(("equal", "equal"), (" Not Sure ", "Not Sure"), ("\u{1b}[2J", `\x1b[2J`))
    expect run_command("report verdicts", input: line).stderr
      == "survivors: unknown answer: {shown}\n"
  })
}

type PipedLine = verdict(Verdict) | blank | view | cut_short(Verdict) | other(List<u8>)

fn PipedLine.bytes(self) -> List<u8> {
  match self {
    :verdict(verdict) => copy verdict.name.bytes
    :blank => copy " \t".bytes
    :view => copy "V".bytes
    :cut_short(verdict) => copy verdict.name[..3].bytes
    // No answer has a question mark.
    :other(bytes) => concat([bytes.filter(byte => byte != '\n'), "?"])
  }
}

test "just the piped verdicts before the first unknown line are saved" (lines: [PipedLine; 5])
    with scenarios {
  with_tool(() => {
    write_file("report", report_of(List.filled_by(6, i => entry(i + 1, "Math")), 6))
    line_end = each("\n", "\r\n")
    session = start_command(
      "PAGER= report verdicts",
      piped_input: lines.flat_map(line => concat([line.bytes(), line_end])),
      has_terminal: each(false, true),
    )

    unknown = lines.find_where(line => line is :cut_short(_) | :other(_))
    expect session.wait_for_exit(1m) == if unknown is none { 0 } else { 1 }
    printed = session.stdout() + session.terminal_output()
    expect printed.lines().any(line => line.starts_with("Operator ")) == (unknown is none)
    expect saved().verdicts.values()
      == lines[..unknown else lines.size].filter_map(line => if line is :verdict(verdict) {
        verdict
      } else {
        none
      })
  })
}

test "a wrong answer that's typed on a terminal is asked again" with scenarios {
  with_tool(() => {
    (kind, is_logged) = each(("dumb", false), ("xterm", true))
    session = start_command(
      "TERM={kind} PAGER= report verdicts",
      has_piped_output: is_logged,
      has_terminal: true,
    )
    for line in ["", "kilable\n", "k\n", "q\n"] { answer(session, line) }

    expect session.exit_code() == 0 and saved().verdicts.values() == [:killable]
  })
}

test "quitting and resuming changes nothing" (steps: [(Verdict, Bool); 7]) with scenarios {
  with_tool(() => {
    write_file("report", report_of(List.filled_by(8, i => entry(i + 1, "Op{i * i % 5}")), 8))
    answers = steps.map(step => "{step.0.name}\n")
    unbroken = run_command("report other", input: answers.join(""))

    var start = 0
    for at, (_, quits) in steps {
      if not quits { continue }
      before = run_command("report verdicts", input: answers[start..at].join("") + "q\n")
      expect before.stdout.ends_with(
        run_command("report verdicts").stdout.cut_text(question).1 else "?"
      )
      start = at
    }

    resumed = run_command("report verdicts", input: answers[start..].join(""))
    expect saved().verdicts.values() == steps.map(step => step.0)
    expect read_file("verdicts") == read_file("other")
    expect unbroken.stdout.ends_with(resumed.stdout.cut('\n').1 else "?")
  })
}

test "a verdict is on the disk before the next question" with scenarios {
  with_tool(() => {
    session = start_command("report verdicts")
    session.type_text("k\n")
    wait_for_questions(session, 2)
    session.signal(:kill)
    expect saved().verdicts.get(mutant(1, "Math")) == :killable
  })
}

test "whatever fails, a verdict is saved whole or not at all" with scenarios {
  with_tool(() => {
    // Just one is left, so that running the command again gives no further verdict.
    _ = run_command("report verdicts", input: "e\nk\n")
    check_all_or_nothing("report verdicts", input: "k\n", reads: ["report verdicts --status"])
  })
}

test "two sessions at once lose nothing, and give no mutant two verdicts" with scenarios {
  with_tool(() => {
    (first, second) = (start_command("report verdicts"), start_command("report verdicts"))
    for session in [first, second] { wait_for_questions(session, 1) }
    first.type_text("e\ne\ne\n")
    second.type_text("k\nk\nk\n")
    expect first.wait_for_exit(1m) == 0 and second.wait_for_exit(1m) == 0

    verdicts = saved().verdicts.values()
    expect verdicts.size == 3
    expect first.stdout().count("Saved as") == verdicts.count(verdict => verdict == :equivalent)
    expect second.stdout().count("Saved as") == verdicts.count(verdict => verdict == :killable)
    expect (first.stdout() + second.stdout()).contains("Not saved: another session")
  })
}

test "whatever fails in two sessions, a verdict that was called saved is kept" with scenarios {
  with_tool(() => {
    (first, second) = (start_command("report verdicts"), start_command("report verdicts"))
    simulate(() => {
      first.type_text("e\ne\nq\n")
      second.type_text("k\nk\nq\n")
      expect first.wait_for_exit(1h) is not none and second.wait_for_exit(1h) is not none
    })

    verdicts = saved().verdicts.values()
    expect first.stdout().count("Saved as") <= verdicts.count(verdict => verdict == :equivalent)
    expect second.stdout().count("Saved as") <= verdicts.count(verdict => verdict == :killable)
  })
}

test "a file that's damaged during a session isn't overwritten" with scenarios {
  with_tool(() => {
    session = start_command("report verdicts")
    wait_for_questions(session, 1)
    write_file("verdicts", "<<<<<<<")
    session.type_text("e\n")
    expect session.wait_for_exit(1s) == 1 and not session.stdout().contains("Saved")
    expect read_file("verdicts") == "<<<<<<<"
  })
}

test "a file that's removed during a session gets its verdicts back" with scenarios {
  with_tool(() => {
    session = start_command("report verdicts")
    session.type_text("k\n")
    wait_for_questions(session, 2)
    remove_verdicts()
    session.type_text("e\nq\n")
    expect session.wait_for_exit(1s) == 0
    expect saved().verdicts.values() == [:killable, :equivalent]
  })
}

test "the status doesn't make a verdicts file" with scenarios {
  with_tool(() => {
    expect run_command("report verdicts --status").exit_code == 0 and read_file("verdicts") is none
  })
}

test "a verdicts file that can't be trusted is left as it is" with scenarios {
  with_tool(() => {
    _ = run_command("report verdicts", input: "e\nk\n")
    sound = read_file("verdicts") else panic("it was just saved")
    damaged = each(
      "",
      "\{}",
      sound[..sound.size / 2],
      sound + sound,
      sound.replace("killable", "unsure"),
      sound.replace(`"line": 3`, `"line": 1`).replace("Logic", "Math"),
      sound.replace(`"notes"`, `"verdicts": [], "notes"`),
      sound.replace("\"{code().digest}\":", `"other":`),
      sound.replace(`"sources"`, `"other": 2, "sources"`),
      old_file.replace("equivalent", "unsure"),
    )

    write_file("verdicts", damaged)
    expect_refusal("report verdicts", "verdicts: invalid verdicts file: ")
    expect read_file("verdicts") == damaged
  })
}

test "a terminal that can't draw a menu is asked by lines" with scenarios {
  with_tool(() => {
    session = start_command("TERM=dumb report verdicts", has_terminal: true)
    press(session, "", question.trim())
    press(session, "qn\nk\n", "Saved as killable.")
    expect saved().verdicts.values() == [:killable]
  })
}

test "the menu doesn't ask about a change that went to a file" with scenarios {
  with_tool(() => {
    session = start_command("report verdicts", has_piped_output: true, has_terminal: true)
    expect becomes_true(1s, () => session.stdout().contains("+ a - b"))
    _ = session.wait_for_exit(1s)
    expect not session.terminal_output().contains("Verdict")
  })
}

test "however the streams are connected, a question comes after its change" with scenarios {
  with_tool(() => {
    session = start_command(
      "PAGER= TERM={each("xterm", "dumb")} report verdicts",
      piped_input: if each(false, true) { "".bytes } else { none },
      has_piped_output: each(false, true),
      has_terminal: each(false, true),
    )

    _ = session.wait_for_exit(1s)
    asked = [session.stdout(), session.terminal_output()].filter(shown => shown.contains("Verdict"))
    expect not asked.is_empty()
    for shown in asked { expect shown.cut_text("Verdict").0.contains("+ a - b") }
  })
}

test "a report's control characters are shown the same way everywhere" with scenarios {
  with_tool(() => {
    shown = "a    b\u{fffd}c\u{fffd}[2J"
    write_file("report", report_of([entry(1, "a\tb\nc\u{1b}[2J")]))
    session = start_with_pager("report verdicts")
    press(session, "", "Verdict on a.js:1:3 {shown}")
    expect Exec.stdin_of(0).starts_with("a.js:1:3 {shown}\n")
    press(session, "k\r", "{shown} is now at")

    // Once with its verdict, and once in the table.
    expect run_command("report verdicts --status").stdout.count(shown) == 2
  })
}

test "if the pager fails, the change is printed" with scenarios {
  with_tool(() => {
    expect start_at_menu(pager_exit_code: 127).terminal_output().contains("+ a - b")
  })
}

test "without a working editor, the review goes on" with scenarios {
  with_tool(() => {
    Exec.register("sh", Script { code: 1 })
    (setting, message) = each(("", "set VISUAL or EDITOR"), ("EDITOR=broken", "the editor failed"))
    outcome = run_command("{setting} report verdicts", input: "n\nk\n")
    expect outcome.exit_code == 0 and outcome.stderr.contains(message)
    expect saved().verdicts.values() == [:killable] and saved().notes.is_empty()
  })
}

test "a note that starts with indented code keeps its shape" with scenarios {
  with_tool(() => {
    session = start_note("    a = 1\n    b = 0\n")
    wait_for_saved_note(session)
    expect saved().note(mutant(1, "Math")) == "    a = 1\n    b = 0"
  })
}

const not_utf8 = "survivors: characters were lost, since notes must be saved as UTF-8\n"

test "a note that isn't UTF-8 is saved, and I'm told that characters were lost" with scenarios {
  with_tool(() => {
    session = start_note(concat(["caf", [0xe9], "\n"]))
    wait_for_saved_note(session)
    expect saved().note(mutant(1, "Math")) == "caf\u{fffd}"
    expect session.stderr() == not_utf8
  })
}

// A letter as an editor might save it, and how it reads as UTF-8.
table Letter  | bytes: [u8]  | reads_as: Str {
  plain       | "a"          | "a"
  accent      | "é"          | "é"
  replaced    | "\u{fffd}"   | "\u{fffd}"
  latin_1     | [0xe9]       | "\u{fffd}"
  cut_short   | [0xe8, 0xaa] | "\u{fffd}"
  utf_16_mark | [0xff, 0xfe] | "\u{fffd}\u{fffd}"
}

fn read_as_note(letters: [Letter]) -> Text { letters.map(each => copy each.reads_as).join("") }

test "I'm warned just when an edit leaves more U+FFFD, whatever else the note has" (
  letters: [[Letter?; 3]; 2],
  is_changed_meanwhile: Bool,
) with scenarios {
  [had, typed] =
    letters.map(drawn => drawn.filter_map(letter => letter)) else panic("there are two")
  (opened, edited) = (read_as_note(had), read_as_note(typed))
  with_tool(() => {
    write_notes("verdicts", [opened])
    session = start_note(typed.flat_map(letter => copy letter.bytes))
    if is_changed_meanwhile { write_notes("verdicts", ["theirs \u{fffd}"]) }
    session.type_text("q\n")
    expect session.wait_for_exit(2m) == 0
    is_damaged = edited.count("\u{fffd}") > opened.count("\u{fffd}")
    expect session.stderr() == if is_damaged { not_utf8 } else { "" }
    if not is_changed_meanwhile { expect notes_in("verdicts").join("") == edited }
  })
}

table Piece | written: Str {
  space     | " "
  tab       | "\t"
  line_feed | "\n"
  accent    | "é"
}

test "notes are saved as they were written, but for blanks at the end" (pieces: [Piece; 3])
    with scenarios {
  with_tool(() => {
    start = pieces.map(piece => copy piece.written).join("")
    first = start_note("{start}mine\n \n")
    _ = first.wait_for_exit(10s)
    second = start_note("{start}theirs\n")
    wait_for_saved_note(second)
    expect saved().note(mutant(1, "Math")) == "{start}mine\n\n{start}theirs"
  })
}

test "whenever the file is removed, a session goes on as if it hadn't been" (
  steps: [(Verdict, Bool); 3],
) with scenarios {
  with_tool(() => {
    session = start_note("mine")
    if each(false, true) { remove_verdicts() }
    wait_for_saved_note(session)
    for (verdict, is_removed) in steps {
      if is_removed { remove_verdicts() }
      answer(session, "{verdict.name}\n")
    }

    expect session.exit_code() == 0
    expect saved().verdicts.values() == steps.map(step => step.0)
    expect saved().note(mutant(1, "Math")) == "mine"
  })
}

test "a note and a verdict that were called saved survive a power cut" with scenarios {
  with_tool(() => {
    session = start_note("Is b ever 0?\n")
    wait_for_saved_note(session)
    is_judged = each(false, true)
    if is_judged {
      session.type_text("k\n")
      expect becomes_true(1s, () => session.stdout().contains("Saved as killable."))
    }

    power_loss()
    expect run_command("report verdicts --status").stdout.starts_with(
      "{if is_judged { "killable  " } else { "unreviewed" }}  a.js:1:3 Math: + -> -\n  | Is b ever 0?\n\n"
    )
  })
}

test "two notes on one mutant are both kept, and so is a verdict given meanwhile" with scenarios {
  with_tool(() => {
    (first, second) = (start_note("mine"), start_note("theirs"))
    _ = run_command("report verdicts", input: "s\n")
    for session in [first, second] { session.type_text("e\nq\n") }
    for session in [first, second] {
      expect session.wait_for_exit(2m) == 0
      expect session.stdout().contains("Not saved: another session has already said skip.")
    }

    expect saved().note(mutant(1, "Math")).words().list().sorted() == ["mine", "theirs"]
    expect saved().verdicts.values() == [:skip]
  })
}

test "whatever fails in two sessions, a note that was called saved is kept" with scenarios {
  with_tool(() => {
    sessions = [("mine", start_note("mine")), ("theirs", start_note("theirs"))]
    simulate(() => {
      for (_, session) in sessions { session.type_text("k\nq\n") }
      for (_, session) in sessions { expect session.wait_for_exit(1h) is not none }
    })

    for (text, session) in sessions {
      is_kept = saved().note(mutant(1, "Math")).contains(text)
      expect is_kept or not session.stdout().contains("Saved the note.")
    }
  })
}

fn lost_verdict(title: Str, verdict: Verdict) -> Text {
  "survivors: {title} was saved as {verdict.name}, but the verdicts file no longer says so\n"
}

fn lost_note(title: Str, lines: [Str]) -> Text {
  "survivors: {title} was saved with this note, but the verdicts file no longer has all of it:\n"
    + lines.map(line => "  | {line}\n").join("")
}

test "verdicts that went with a replaced file are named, and aren't restored" with scenarios {
  with_tool(() => {
    session = start_command("report verdicts")
    answer(session, "k\ne\n")
    write_file("verdicts", Ledger().encode())
    answer(session, "s\nq\n")
    expect session.exit_code() == 0 and saved().verdicts.values() == [:skip]
    expect session.stderr()
      == lost_verdict("a.js:1:3 Math", :killable) + lost_verdict("a.js:3:3 Logic", :equivalent)
  })
}

test "a verdict and a note that went with a removed file are named" with scenarios {
  with_tool(() => {
    session = start_note("Is b ever 0?\n\nAsk Ann.\n")
    wait_for_saved_note(session)
    answer(session, "k\n")
    remove_verdicts()
    answer(session, "q\n")
    expect session.exit_code() == 0 and read_file("verdicts") is none
    expect session.stderr()
      == lost_verdict("a.js:1:3 Math", :killable)
        + lost_note("a.js:1:3 Math", ["Is b ever 0?", "", "Ask Ann."])
  })
}

test "a lost verdict is named even if its mutant has been given another" with scenarios {
  with_tool(() => {
    session = start_command("report verdicts")
    answer(session, "k\n")
    write_file("verdicts", Ledger().encode())
    answer(session, "s\ne\ns\n")
    expect session.exit_code() == 0 and saved().verdicts.get(mutant(1, "Math")) == :equivalent
    expect session.stderr() == lost_verdict("a.js:1:3 Math", :killable)
  })
}

test "lost work can't send commands to the terminal" with scenarios {
  with_tool(() => {
    write_file("report", report_of([entry(1, "a\n\u{1b}[31m"), entry(2, "Math")]))
    session = start_note("\u{1b}[8mhidden")
    wait_for_saved_note(session)
    answer(session, "k\n")
    remove_verdicts()
    answer(session, "q\n")
    title = "a.js:1:3 a\u{fffd}\u{fffd}[31m"
    expect session.stderr()
      == lost_verdict(title, :killable) + lost_note(title, ["\u{fffd}[8mhidden"])
  })
}

// Each word is a paragraph.
table Draft | text: Str {
  empty     | ""
  one       | "one"
  longer    | "lone"
  two       | "two"
  both      | "one\n\ntwo"
  swapped   | "two\r\n\r\none"
}

// What the reviewer does, or what happens to the verdicts file behind the review's back.
type Event = judge(Verdict) | write(Draft) | remove | replace([(Verdict?, Draft); 3])

table Ending    | is_damaged: Bool | typed: Str     | exit_code: Int {
  quit          | false            | "q\n"          | 0
  no_more_input | false            | ""             | 0
  none_left     | false            | "s\ns\ns\ns\n" | 0
  typo          | false            | "kilable\n"    | 1
  damaged       | true             | "q\n"          | 1
  failed_save   | true             | "k\n"          | 1
}

fn survivors() -> List<Mutant> { [mutant(1, "Math"), mutant(2, "Math"), mutant(3, "Logic")] }

// The mutant of the last page in this output.
fn last_shown(output: Str) -> Mutant {
  title = output.lines().last_where(line => line.starts_with("a.js:"))
  survivors().first_where(each => title == each.title()) else panic("a page was shown")
}

// The verdicts that this output calls saved, without repeats.
fn called_saved(output: Str) -> Set<(Mutant, Verdict)> {
  var told = Set<(Mutant, Verdict)>()
  parts = output.split_text("Saved as ")
  for at in 1..parts.size {
    verdict = Verdict.from_name(parts[at].cut('.').0) else panic("a verdict is named")
    told.add((last_shown(parts[at - 1]), verdict))
  }

  told
}

test "however a review ends, it names just the saved work that the file lacks" (
  events: [Event; 6],
  ending: Ending,
) with scenarios {
  with_tool(() => {
    session = start_with_editor()
    var notes = Map<Mutant, Text>()
    answer(session, "")
    for event in events {
      if session.exit_code() is not none { break }
      match event {
        :judge(verdict) => answer(session, "{verdict.name}\n")
        :write(draft) => {
          write_in_editor(session, draft.text)
          _ = session.wait_for_exit(2m)
          noted = last_shown(session.stdout())
          if session.stdout().ends_with("Saved the note.\n{question}") {
            notes[noted] = saved().note(noted)
          }
        }
        :remove => remove_verdicts()
        :replace(entries) => {
          var ledger = Ledger()
          for at, (verdict, draft) in entries {
            if verdict is some(given) { ledger.judge(survivors()[at], code(), given) }
            ledger.revise_note(survivors()[at], code(), "", draft.text)
          }

          write_file("verdicts", ledger.encode())
        }
      }
    }

    last = if session.exit_code() is none { ending } else { :none_left }
    if last.is_damaged { write_file("verdicts", "") }
    if session.exit_code() is none {
      session.type_text(last.typed)
      session.close_input()
    }

    expect session.wait_for_exit(1m) == last.exit_code
    left = if last.is_damaged { Ledger() } else { saved() }
    var expected = ""
    for survivor in survivors() {
      for (judged, verdict) in called_saved(session.stdout()) {
        if judged == survivor and left.verdicts.get(judged) != verdict {
          expected.add(lost_verdict(judged.title(), verdict))
        }
      }

      note = notes.get(survivor) else continue
      if not note.words().all(word => left.note(survivor).words().has(word)) {
        expected.add(lost_note(survivor.title(), note.lines()))
      }
    }

    // Only an error's own line may follow.
    expect session.stderr().starts_with(expected)
    expect session.stderr()[expected.size..].lines().size == if last.exit_code == 0 { 0 } else { 1 }
  })
}
