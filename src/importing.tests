import ./samples { carried_to, code, entry, mutant, report_of }
import ./source { Source }

// Its survivors are the Math mutants on the first two lines.
fn sample_report() -> Report {
  Report.parse(report_of([entry(2, "Math"), entry(1, "Math"), entry(3, "Math", status: "Killed")]))
}

// A ledger that has this for the first survivor.
fn holding(verdict: Verdict?, note: Str = "", is_carried: Bool = false) -> Ledger {
  survivor = mutant(1, "Math")
  var ledger = Ledger()
  if verdict is some(given) {
    if is_carried {
      ledger.receive(carried_to(survivor, verdict), code())
    } else {
      ledger.judge(survivor, code(), given)
    }
  }

  if not note.is_empty() { ledger.revise_note(survivor, code(), "", note) }
  ledger
}

test "a verdict, its mark and a note arrive as they are" (
  verdict: Verdict?,
  note: Text,
  is_carried: Bool,
) {
  theirs = holding(verdict, note, is_carried)
  var mine = Ledger()
  _ = apply(edit mine, theirs, sample_report())
  expect mine == theirs
  expect apply(edit mine, theirs, sample_report()).is_empty()
}

test "a verdict that I have stays as it is, and still gets their note" {
  (verdict, is_carried) = (each(Verdict.all), each(false, true))
  has_mark = each(false, true)
  theirs = holding(each(Verdict.all), "Why?", has_mark)
  var mine = holding(verdict, "", is_carried)
  survivor = mutant(1, "Math")
  expect apply(edit mine, theirs, sample_report())
    == [Transfer { origin: :imported(has_mark), survivor, verdict: none, note: "Why?" }]
  expect mine == holding(verdict, "Why?", is_carried)
}

test "what isn't on a survivor stays behind, and so does its text" {
  earlier = Source("a + b\n")
  (judged, its_code) = each(
    (mutant(3, "Math"), code()),
    (mutant(1, "Logic"), code()),
    (mutant(1, "Math", "*"), code()),
    (Mutant { ..mutant(1, "Math"), file: "b.js" }, code()),
    (Mutant { ..mutant(1, "Math"), source: earlier.digest }, earlier),
  )

  var mine = Ledger(), theirs = Ledger()
  theirs.judge(judged, its_code, :killable)
  theirs.revise_note(judged, its_code, "", "Why?")
  expect apply(edit mine, theirs, sample_report()).is_empty() and mine == Ledger()
}

test "a note that was emptied by hand is no note" {
  emptied = Ledger.decode(holding(none, "Why?").encode().replace("Why?", ""))
  var mine = Ledger()
  expect apply(edit mine, emptied, sample_report()).is_empty()
  mine = emptied
  expect apply(edit mine, holding(none, "Why?"), sample_report()).size == 1
  expect mine == holding(none, "Why?")
}

// My note, once theirs has been imported.
fn note_after(my_note: Str, their_note: Str) -> Text {
  var mine = holding(none, my_note)
  _ = apply(edit mine, holding(none, their_note), sample_report())
  mine.note(mutant(1, "Math"))
}

test note_after {
  "a\n\n\n", "\n\n\na"                    => "a\n\n\n"
  "mine", "mine"                          => "mine"
  "mine", ""                              => "mine"
  "mine", "theirs"                        => "mine\n\ntheirs"
  "mine", "mine\n\nmore"                  => "mine\n\nmore"
  "mine\n\nmore", "more"                  => "mine\n\nmore"
  "both\n\nmine", "first\n\nboth\n\nlast" => "both\n\nmine\n\nfirst\n\nboth\n\nlast"
  "a\n\nb", "b\n\na"                      => "a\n\nb"
  "a\n\nb", "a\n\nc\n\nb"                 => "a\n\nb\n\na\n\nc\n\nb"
  "a\n\nb", "c\r\n\r\na\r\n\r\n\r\nb"     => "c\r\n\r\na\r\n\r\n\r\nb"
  "a\r", "a"                              => "a\r"
  "b\n\n\u{feff}a", "\u{feff}a"           => "b\n\n\u{feff}a"
  "Try b = 10", "Try b = 1"               => "Try b = 10\n\nTry b = 1"
  "not\nequivalent", "equivalent"         => "not\nequivalent\n\nequivalent"
}

table Piece  | written: Str {
  a          | "a"
  b          | "b"
  line_feed  | "\n"
  gap        | "\n\n"
  whole_a    | "\n\na\n\n"
  whole_b    | "\r\n\r\nb\r\n\r\n"
  cr_lf      | "\r\n"
  cr         | "\r"
  space      | " "
  order_mark | "\u{feff}"
}

fn note_of(pieces: [Piece]) -> Text { pieces.map(piece => copy piece.written).join("") }

test "neither note's text is lost, and a second import adds none" (
  my_pieces: List<Piece>,
  their_pieces: List<Piece>,
) {
  (my_note, theirs) = (note_of(my_pieces), holding(none, note_of(their_pieces)))
  var mine = holding(none, my_note)
  _ = apply(edit mine, theirs, sample_report())
  note = mine.note(mutant(1, "Math"))
  expect note.starts_with(my_note) or note == note_of(their_pieces)
  expect reads_as_written(note, my_note)
  expect model_paragraphs(note_of(their_pieces)).all(part => model_paragraphs(note).has(part))
  expect apply(edit mine, theirs, sample_report()).is_empty()
}

test "notes stop growing once two files have been imported into each other" (
  my_pieces: List<Piece>,
  their_pieces: List<Piece>,
) {
  (mine, theirs) = (note_of(my_pieces), note_of(their_pieces))
  (here, there) = (note_after(mine, theirs), note_after(theirs, mine))
  expect note_after(here, there) == here
  expect note_after(here, note_after(theirs, here)) == here
}

// What lies between a note's empty lines, with LF for each line end. The last line needs none.
fn model_paragraphs(note: Str) -> List<Text> {
  parts =
    "{note}\n".replace("\r\n", "\n").split_text("\n\n").map(part => copy part.trim_chars("\n"))
  parts.filter(part => not part.is_empty())
}

// The other note's paragraphs are in this one, together and in order.
fn reads_as_written(note: Str, other: Str) -> Bool {
  framed = model_paragraphs(other).map(paragraph => "<{paragraph}>").join("")
  model_paragraphs(note).map(paragraph => "<{paragraph}>").join("").contains(framed)
}

fn model_note_after(mine: Str, theirs: Str) -> Text {
  if mine.is_empty() { return theirs }
  if model_paragraphs(theirs).all(paragraph => model_paragraphs(mine).has(paragraph)) {
    return mine
  }

  if reads_as_written(theirs, mine) { theirs } else { "{mine}\n\n{theirs}" }
}

test "every pair of short notes is imported as the model says" {
  // Each has up to three paragraphs, and one paragraph is made of the other two.
  choices: List<Text?> = [none, "a", "b", "a\nb"]
  var notes = Set<Text>()
  for first in choices {
    for second in choices {
      for third in choices {
        note = [first, second, third].filter_map(paragraph => paragraph).join("\n\n")
        notes.extend([note, note.replace("\n", "\r\n")])
      }
    }
  }

  for mine in notes {
    for theirs in notes {
      expect note_after(mine, theirs) == model_note_after(mine, theirs)
    }
  }
}

type File = Int where 0 <= it < 3

test "however three files are imported into each other, no note is garbled, and they stop growing" (
  drafts: [List<Piece>; 3],
  imports: List<(File, File)>,
) {
  var notes = drafts.map(note_of), changes = [0; 3]
  paragraphs_in_all = Set.of(notes.flat_map(model_paragraphs)).size
  for (to, from) in imports + imports + imports {
    (mine, theirs) = (copy notes[to], copy notes[from])
    notes[to] = note_after(mine, theirs)
    expect notes[to] == model_note_after(mine, theirs)
    if notes[to] == mine { continue }
    expect reads_as_written(notes[to], mine) and reads_as_written(notes[to], theirs)

    // Once there's a note, it changes only to gain a paragraph.
    if not mine.is_empty() { changes[to] += 1 }
    expect changes[to] <= paragraphs_in_all
  }
}
