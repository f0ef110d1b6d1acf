import json
import ./samples { entry, file_of, mutant, report_on }

// Each letter stands for a line such as "a + b", whose plus sign is a mutant.
fn text_of(letters: Str) -> Text { letters.char_list().map(letter => "{letter} + b\n").join("") }

// A file in a report, with a survivor on every line.
fn surviving(name: Str, text: Str) -> Text {
  file_of(name, text, List.filled_by(text.lines().size, at => entry(at + 1, "Math")))
}

fn Ledger.judge_line(edit self, file: Str, text: Str, line: Int, verdict: Verdict = :killable) {
  code = Source(text)
  @judge(Mutant { ..mutant(line, "Math"), file, source: code.digest }, code, verdict)
}

fn place(mutant: Mutant) -> Text { "{mutant.file}:{mutant.location.start.line}" }

fn moves(ledger: Ledger, files: [Text]) -> Text {
  transfers(Report.parse(report_on(files)), ledger)
    .map(each => "{place(each.origin)} to {place(each.survivor)}")
    .join(", ")
}

// Returns the line that a verdict is carried to.
fn moved_line(judged: Str, line: Int, now: Str) -> Int? {
  var ledger = Ledger()
  ledger.judge_line("a.js", text_of(judged), line)
  try moves(ledger, [surviving("a.js", text_of(now))]).cut_last(':').1?.to_int()
}

test moved_line {
  "abcdefghi", 5, "xxabcdefghi" => 7
  "abcdefghi", 5, "bcdefgh"     => 4
  "abcdefghi", 5, "xbcdefghx"   => 5
  "abcdefghi", 5, "axcdefghi"   => none
  "abcdefghi", 5, "abcdefgxi"   => none
  "abcdefghi", 1, "xabcdx"      => 2
  "abcdefghi", 9, "xfghix"      => 5
  "abcdefghi", 5, "abcdefghi"   => none
  "abc", 2, "abcabc"            => none
  "abcdabcd", 1, "abcd"         => none
  "aaaaaaaa", 4, "aaaaaaa"      => none
  "aaaaaaa", 4, "aaaaaaaa"      => none
  "aaaaaaa", 4, "xaaaaaaa"      => 5
}

test "neither a final line end nor the kind of line end matters" {
  var ledger = Ledger()
  ledger.judge_line("a.js", each("a + b", "a + b\n", "a + b\r\n"), 1)
  now = each("x + b\na + b", "x + b\r\na + b\r\n", "x + b\na + b\ny + b")
  expect moves(ledger, [surviving("a.js", now)]) == "a.js:1 to a.js:2"
}

test "a blank last line is part of a stretch" {
  var ledger = Ledger()
  ledger.judge_line("a.js", "a + b\n\n", 1)
  expect moves(ledger, [surviving("a.js", text_of("xa"))]) == ""
}

test "a mutant may end just past the final line end" {
  (judged, now) = (Source(text_of("ab")), each(text_of("xab"), text_of("xaby")))
  location = Location {
    start: Position { line: 2, column: 3 },
    end: Position { line: 3, column: 1 },
  }

  var ledger = Ledger()
  ledger.judge(Mutant { ..mutant(2, "Math"), location, source: judged.digest }, judged, :killable)
  spanning = entry(3, "Math").replace(`"line":3,"column":4`, `"line":4,"column":1`)
  expect moves(ledger, [file_of("a.js", now, [spanning])]) == "a.js:2 to a.js:3"
}

test "the change and the columns have to be the same" {
  var ledger = Ledger()
  ledger.judge_line("a.js", text_of("a"), 1)
  (name, text, line) = each(("a.js", text_of("xa"), 2), ("renamed.js", text_of("a"), 1))
  others = [
    entry(line, "Logic"),
    entry(line, "Math", "*"),
    entry(line, "Math", status: "Killed"),
    entry(line, "Math").replace(`"column":3`, `"column":2`),
    entry(line, "Math").replace(`"column":4`, `"column":5`),
  ]

  expect moves(ledger, [file_of(name, text, others)]) == ""
}

test "a file is renamed only if it's gone, and just one has its text" {
  text = text_of("aaaaaaaaa")
  var ledger = Ledger()
  ledger.judge_line("old.js", text, 5)
  expect moves(ledger, [surviving("new.js", text)]) == "old.js:5 to new.js:5"
  expect moves(ledger, [surviving("new.js", text), file_of("copy.js", text, [])]) == ""
  expect moves(ledger, [surviving("new.js", text), file_of("old.js", each(text, ""), [])]) == ""
  expect moves(ledger, [surviving("new.js", text + "x + b\n")]) == ""
}

test "the latest text counts, and then the first file name, even in a file that's read back" {
  var ledger = Ledger()
  ledger.judge_line("new.js", text_of("a"), 1)
  for file in ["c.js", "b.js", "d.js"] { ledger.judge_line(file, text_of("ab"), 1) }
  ledger.judge_line("a.js", text_of("a"), 1)
  report = [surviving("new.js", text_of("ab"))]
  expect moves(Ledger.decode(ledger.encode()), report) == "b.js:1 to new.js:1"

  // A skip has nothing to give, and keeps the others from giving.
  ledger.judge_line("a.js", text_of("ab"), 1, :skip)
  expect moves(ledger, report) == ""
}

test "of two mutants in one text, the first counts" {
  var ledger = Ledger()
  for line in each([1, 8], [8, 1]) { ledger.judge_line("a.js", text_of("mbcdefgm"), line) }
  expect moves(ledger, [surviving("a.js", text_of("efgmbcd"))]) == "a.js:1 to a.js:4"
}

test "nothing is carried from a source or a location that was spoiled by hand" {
  var ledger = Ledger()
  ledger.judge_line("a.js", text_of("a"), 1)
  (from, to) =
    each(("a + b", "x + b"), (`"line":1`, `"line":2`), (`"line":1`, `"line":-9223372036854775808`))

  spoiled = Ledger.decode(json.encode(ledger).replace(from, to))
  expect moves(spoiled, [surviving("a.js", text_of("yaxy"))]) == ""
}
