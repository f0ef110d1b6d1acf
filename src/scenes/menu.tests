// The menu, which asks for a verdict on a terminal.
import server/scenarios { becomes_true, start_command, write_file }
import ../ledger { Ledger, Verdict }
import ../main { with_tool }
import ../samples { mutant }
import ./steps { answer, press, saved, start_at_menu, start_with_pager }

with scenarios

test "on a terminal, the change is in the pager and the verdict comes from a menu" {
  with_tool(() => {
    verdict = each(Verdict.all)
    session = start_at_menu()
    expect Exec.stdin_of(0) == "a.js:1:3 Math\n\n1 - a + b\n  + a - b\n      ^\n\n"
    press(session, "{verdict.name}\r", "Saved as {verdict.name}.")
    expect saved().verdicts.values() == [verdict]
  })
}

const up = "\u{1b}[A"
const down = "\u{1b}[B"
const page_up = "\u{1b}[5~"
const backspace = "\u{7f}"

test "a verdict is picked by its first letters, or by the arrows" {
  with_tool(() => {
    (keys, verdict) = each(
      ("e", Verdict.equivalent),
      ("k", :killable),
      ("s", :skip),
      ("eq", :equivalent),
      ("qn{backspace}{backspace}k", :killable),
      ("qn\u{15}s", :skip),
      ("\u{1b}[200~kill\u{1b}[201~", :killable),
      ("{down}{down}", :equivalent),
      ("{up}{up}{up}", :killable),
      ("\u{10}\u{10}", :skip),
      ("\u{1b}OA\u{1b}OA", :skip),
      ("il\u{1b}[1;5Dk", :killable),
    )

    press(start_at_menu(), keys + each("\r", "\n"), "Saved as {verdict.name}.")
    expect saved().verdicts.values() == [verdict]
  })
}

test "the menu takes a capital" {
  with_tool(() => {
    press(start_at_menu(), "K\r", "Saved as killable.")
    expect saved().verdicts.values() == [:killable]
  })
}

// The capitals in a key's escape sequence aren't letters, and have to stay as they are.
table Stroke   | small: Str                 | capital: Str {
  e            | "e"                        | "E"
  k            | "k"                        | "K"
  s            | "s"                        | "S"
  q            | "q"                        | "Q"
  n            | "n"                        | "N"
  word         | "kill"                     | "KiLL"
  paste        | "\u{1b}[200~sk\u{1b}[201~" | "\u{1b}[200~SK\u{1b}[201~"
  erase        | backspace                  | backspace
  arrow        | up                         | up
  keypad_arrow | "\u{1b}OB"                 | "\u{1b}OB"
  word_left    | "\u{1b}[1;5D"              | "\u{1b}[1;5D"
}

// Returns the verdicts that the keys give, and whether they end the session.
fn outcome_of(keys: Str) -> (List<Verdict>, Bool) {
  write_file("verdicts", Ledger().encode())
  session = start_at_menu()
  session.type_text("{keys}\r")
  has_ended = session.wait_for_exit(1s) is not none
  session.signal(:kill)
  (saved().verdicts.values(), has_ended)
}

test "the menu does with capitals what it does with small letters" (strokes: [Stroke?; 3]) {
  with_tool(() => {
    expect outcome_of(strokes.filter_map(stroke => stroke?.capital).join(""))
      == outcome_of(strokes.filter_map(stroke => stroke?.small).join(""))
  })
}

test "the first letters of the other choices give no verdict" {
  with_tool(() => {
    (keys, expected, pages) =
      each(("n", "set VISUAL or EDITOR", 1), ("v", "view again", 2), ("q", "Estimate", 1))

    session = start_at_menu()
    press(session, "{keys}\r", expected)
    _ = session.wait_for_exit(1s)
    expect Exec.calls.size == pages and saved() == Ledger()
  })
}

test "keys that only land on a verdict save nothing, and the menu asks again" {
  with_tool(() => {
    session = start_at_menu()
    keys = each("qn", "QN", "b", "B", "p", "é", " ", "k{backspace}", "q{down}", page_up)
    press(session, "{keys}\r", "Nothing was saved.")
    expect saved() == Ledger()
    press(session, "k\r", "Saved as killable.")
    expect saved().verdicts.get(mutant(1, "Math")) == :killable
  })
}

test "two letters give a verdict only if they start its name" {
  with_tool(() => {
    letters = "eqksniv "
    for first in letters.chars {
      for second in letters.chars {
        typed = "{first}{second}"
        write_file("verdicts", Ledger().encode())
        session = start_at_menu()
        answer(session, "{typed}\r")
        session.signal(:kill)
        expect saved().verdicts.values() == Verdict.all.filter(
          each => not typed.is_blank() and each.name.starts_with(typed.trim())
        )
      }
    }
  })
}

test "a stray Enter only shows the mutant again" {
  with_tool(() => {
    session = start_at_menu()
    session.type_text("\r")
    expect becomes_true(1s, () => Exec.calls.size == 2)
    expect saved() == Ledger()
  })
}

test "Esc, Ctrl-C and the menu's quit all end the session" {
  with_tool(() => {
    session = start_at_menu()
    press(session, each("\u{1b}", "\u{3}", "quit\r"), "Estimate")
    expect session.wait_for_exit(1s) == 0 and saved() == Ledger()
  })
}

test "an answer that's given twice doesn't judge the next mutant too" {
  with_tool(() => {
    session = start_at_menu()
    press(session, "k\rk\r", "Verdict on a.js:3:3 Logic")
    _ = session.wait_for_exit(1s)
    expect saved().verdicts.keys() == [mutant(1, "Math")]
  })
}

table Key | sent: Str {
  e       | "e"
  k       | "k"
  s       | "s"
  arrow   | down
  enter   | "\r"
}

test "what's typed before a question doesn't answer it" (early: [Key; 4], is_dumb: Bool) {
  with_tool(() => {
    kind = if is_dumb { "dumb" } else { "xterm" }
    session = start_with_pager("TERM={kind} report verdicts", pause: 500ms)
    keys = early.map(key => copy key.sent).join("") + "\r"

    // First while it's starting or paging, and then right after a real answer.
    answer(session, keys)
    expect saved() == Ledger()
    answer(session, "s\r{keys}")
    expect saved().verdicts.values() == [:skip]
    press(session, "k\r", "Saved as killable.")
  })
}

test "the end of a word that was begun early isn't taken for an answer" {
  with_tool(() => {
    session =
      start_command("TERM={each("xterm", "dumb")} PAGER= report verdicts", has_terminal: true)
    press(session, "", "Verdict")
    answer(session, "s\r{each("not", "killabl")}")
    answer(session, "e\r")
    expect not saved().verdicts.values().has(:equivalent)
    press(session, "k\r", "Saved as killable.")
  })
}

test "an input that ends before the question is a quit" {
  with_tool(() => {
    session = start_with_pager("report verdicts", pause: 500ms)
    session.type_text(each("", "k", "k\r"))
    session.close_input()
    expect session.wait_for_exit(1m) == 0 and saved() == Ledger()
  })
}
