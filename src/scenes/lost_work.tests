// A review names the work that it saved, and that its file lacks when it ends.
import server/scenarios { read_file, start_command, write_file }
import ../ledger { Ledger, Verdict }
import ../main { with_tool }
import ../report { Mutant }
import ../samples { code, entry, mutant, report_of }
import ./steps {
  answer, question, remove_verdicts, saved, start_note, start_with_editor, wait_for_saved_note,
  write_in_editor,
}

with scenarios

fn lost_verdict(title: Str, verdict: Verdict) -> Text {
  "survivors: {title} was saved as {verdict.name}, but the verdicts file no longer says so\n"
}

fn lost_note(title: Str, lines: [Str]) -> Text {
  "survivors: {title} was saved with this note, but the verdicts file no longer has all of it:\n"
    + lines.map(line => "  | {line}\n").join("")
}

test "verdicts that went with a replaced file are named, and aren't restored" {
  with_tool(() => {
    session = start_command("report verdicts")
    answer(session, "k\ne\n")
    write_file("verdicts", Ledger().encode())
    answer(session, "s\nq\n")
    expect session.exit_code() == 0 and saved().verdicts.values() == [:skip]
    expect session.stderr()
      == lost_verdict("a.js:1:3 Math", :killable) + lost_verdict("a.js:3:3 Logic", :equivalent)
  })
}

test "a verdict and a note that went with a removed file are named" {
  with_tool(() => {
    session = start_note("Is b ever 0?\n\nAsk Ann.\n")
    wait_for_saved_note(session)
    answer(session, "k\n")
    remove_verdicts()
    answer(session, "q\n")
    expect session.exit_code() == 0 and read_file("verdicts") is none
    expect session.stderr()
      == lost_verdict("a.js:1:3 Math", :killable)
        + lost_note("a.js:1:3 Math", ["Is b ever 0?", "", "Ask Ann."])
  })
}

test "a lost verdict is named even if its mutant has been given another" {
  with_tool(() => {
    session = start_command("report verdicts")
    answer(session, "k\n")
    write_file("verdicts", Ledger().encode())
    answer(session, "s\ne\ns\n")
    expect session.exit_code() == 0 and saved().verdicts.get(mutant(1, "Math")) == :equivalent
    expect session.stderr() == lost_verdict("a.js:1:3 Math", :killable)
  })
}

test "lost work can't send commands to the terminal" {
  with_tool(() => {
    write_file("report", report_of([entry(1, "a\n\u{1b}[31m"), entry(2, "Math")]))
    session = start_note("\u{1b}[8mhidden")
    wait_for_saved_note(session)
    answer(session, "k\n")
    remove_verdicts()
    answer(session, "q\n")
    title = "a.js:1:3 a\u{fffd}\u{fffd}[31m"
    expect session.stderr()
      == lost_verdict(title, :killable) + lost_note(title, ["\u{fffd}[8mhidden"])
  })
}

// Each word is a paragraph.
table Draft | text: Str {
  empty     | ""
  one       | "one"
  longer    | "lone"
  two       | "two"
  both      | "one\n\ntwo"
  swapped   | "two\r\n\r\none"
}

// What the reviewer does, or what happens to the verdicts file behind the review's back.
type Event = judge(Verdict) | write(Draft) | remove | replace([(Verdict?, Draft); 3])

table Ending    | is_damaged: Bool | typed: Str     | exit_code: Int {
  quit          | false            | "q\n"          | 0
  no_more_input | false            | ""             | 0
  none_left     | false            | "s\ns\ns\ns\n" | 0
  typo          | false            | "kilable\n"    | 1
  damaged       | true             | "q\n"          | 1
  failed_save   | true             | "k\n"          | 1
}

fn survivors() -> List<Mutant> { [mutant(1, "Math"), mutant(2, "Math"), mutant(3, "Logic")] }

// The mutant of the last page in this output.
fn last_shown(output: Str) -> Mutant {
  title = output.lines().last_where(line => line.starts_with("a.js:"))
  survivors().first_where(each => title == each.title()) else panic("a page was shown")
}

// The verdicts that this output calls saved, without repeats.
fn called_saved(output: Str) -> Set<(Mutant, Verdict)> {
  var told = Set<(Mutant, Verdict)>()
  parts = output.split_text("Saved as ")
  for at in 1..parts.size {
    verdict = Verdict.from_name(parts[at].cut('.').0) else panic("a verdict is named")
    told.add((last_shown(parts[at - 1]), verdict))
  }

  told
}

test "however a review ends, it names just the saved work that the file lacks" (
  events: [Event; 6],
  ending: Ending,
) {
  with_tool(() => {
    session = start_with_editor()
    var notes = Map<Mutant, Text>()
    answer(session, "")
    for event in events {
      if session.exit_code() is not none { break }
      match event {
        :judge(verdict) => answer(session, "{verdict.name}\n")
        :write(draft) => {
          write_in_editor(session, draft.text)
          _ = session.wait_for_exit(2m)
          noted = last_shown(session.stdout())
          if session.stdout().ends_with("Saved the note.\n{question}") {
            notes[noted] = saved().note(noted)
          }
        }
        :remove => remove_verdicts()
        :replace(entries) => {
          var ledger = Ledger()
          for at, (verdict, draft) in entries {
            if verdict is some(given) { ledger.judge(survivors()[at], code(), given) }
            ledger.revise_note(survivors()[at], code(), "", draft.text)
          }

          write_file("verdicts", ledger.encode())
        }
      }
    }

    last = if session.exit_code() is none { ending } else { :none_left }
    if last.is_damaged { write_file("verdicts", "") }
    if session.exit_code() is none {
      session.type_text(last.typed)
      session.close_input()
    }

    expect session.wait_for_exit(1m) == last.exit_code
    left = if last.is_damaged { Ledger() } else { saved() }
    var expected = ""
    for survivor in survivors() {
      for (judged, verdict) in called_saved(session.stdout()) {
        if judged == survivor and left.verdicts.get(judged) != verdict {
          expected.add(lost_verdict(judged.title(), verdict))
        }
      }

      note = notes.get(survivor) else continue
      if not note.words().all(word => left.note(survivor).words().has(word)) {
        expected.add(lost_note(survivor.title(), note.lines()))
      }
    }

    // Only an error's own line may follow.
    expect session.stderr().starts_with(expected)
    expect session.stderr()[expected.size..].lines().size == if last.exit_code == 0 { 0 } else { 1 }
  })
}
