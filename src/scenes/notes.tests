// Writing notes in the editor.
import exec { Script }
import server/scenarios { run_command }
import ../main { with_tool }
import ../samples { mutant }
import ./fixtures { write_notes }
import ./steps { notes_in, saved, start_note, wait_for_saved_note }

with scenarios

test "without a working editor, the review goes on" {
  with_tool(() => {
    Exec.register("sh", Script { code: 1 })
    (setting, message) = each(("", "set VISUAL or EDITOR"), ("EDITOR=broken", "the editor failed"))
    outcome = run_command("{setting} report verdicts", input: "n\nk\n")
    expect outcome.exit_code == 0 and outcome.stderr.contains(message)
    expect saved().verdicts.values() == [:killable] and saved().notes.is_empty()
  })
}

test "a note that starts with indented code keeps its shape" {
  with_tool(() => {
    session = start_note("    a = 1\n    b = 0\n")
    wait_for_saved_note(session)
    expect saved().note(mutant(1, "Math")) == "    a = 1\n    b = 0"
  })
}

table Piece | written: Str {
  space     | " "
  tab       | "\t"
  line_feed | "\n"
  accent    | "é"
}

test "notes are saved as they were written, but for blanks at the end" (pieces: [Piece; 3]) {
  with_tool(() => {
    start = pieces.map(piece => copy piece.written).join("")
    first = start_note("{start}mine\n \n")
    _ = first.wait_for_exit(10s)
    second = start_note("{start}theirs\n")
    wait_for_saved_note(second)
    expect saved().note(mutant(1, "Math")) == "{start}mine\n\n{start}theirs"
  })
}

const not_utf8 = "survivors: characters were lost, since notes must be saved as UTF-8\n"

test "a note that isn't UTF-8 is saved, and I'm told that characters were lost" {
  with_tool(() => {
    session = start_note(concat(["caf", [0xe9], "\n"]))
    wait_for_saved_note(session)
    expect saved().note(mutant(1, "Math")) == "caf\u{fffd}"
    expect session.stderr() == not_utf8
  })
}

// A letter as an editor might save it, and how it reads as UTF-8.
table Letter  | bytes: [u8]  | reads_as: Str {
  plain       | "a"          | "a"
  accent      | "é"          | "é"
  replaced    | "\u{fffd}"   | "\u{fffd}"
  latin_1     | [0xe9]       | "\u{fffd}"
  cut_short   | [0xe8, 0xaa] | "\u{fffd}"
  utf_16_mark | [0xff, 0xfe] | "\u{fffd}\u{fffd}"
}

fn read_as_note(letters: [Letter]) -> Text { letters.map(each => copy each.reads_as).join("") }

test "I'm warned just when an edit leaves more U+FFFD, whatever else the note has" (
  letters: [[Letter?; 3]; 2],
  is_changed_meanwhile: Bool,
) {
  [had, typed] =
    letters.map(drawn => drawn.filter_map(letter => letter)) else panic("there are two")
  (opened, edited) = (read_as_note(had), read_as_note(typed))
  with_tool(() => {
    write_notes("verdicts", [opened])
    session = start_note(typed.flat_map(letter => copy letter.bytes))
    if is_changed_meanwhile { write_notes("verdicts", ["theirs \u{fffd}"]) }
    session.type_text("q\n")
    expect session.wait_for_exit(2m) == 0
    is_damaged = edited.count("\u{fffd}") > opened.count("\u{fffd}")
    expect session.stderr() == if is_damaged { not_utf8 } else { "" }
    if not is_changed_meanwhile { expect notes_in("verdicts").join("") == edited }
  })
}

test "two notes on one mutant are both kept, and so is a verdict given meanwhile" {
  with_tool(() => {
    (first, second) = (start_note("mine"), start_note("theirs"))
    _ = run_command("report verdicts", input: "s\n")
    for session in [first, second] { session.type_text("e\nq\n") }
    for session in [first, second] {
      expect session.wait_for_exit(2m) == 0
      expect session.stdout().contains("Not saved: another session has already said skip.")
    }

    expect saved().note(mutant(1, "Math")).words().list().sorted() == ["mine", "theirs"]
    expect saved().verdicts.values() == [:skip]
  })
}

test "whatever fails in two sessions, a note that was called saved is kept" {
  with_tool(() => {
    sessions = [("mine", start_note("mine")), ("theirs", start_note("theirs"))]
    simulate(() => {
      for (_, session) in sessions { session.type_text("k\nq\n") }
      for (_, session) in sessions { expect session.wait_for_exit(1h) is not none }
    })

    for (text, session) in sessions {
      is_kept = saved().note(mutant(1, "Math")).contains(text)
      expect is_kept or not session.stdout().contains("Saved the note.")
    }
  })
}
