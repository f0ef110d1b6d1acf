import json
import random
import ./samples { entry, entry_for, file_of, mutant_in, report_on }

// Each letter stands for a line such as "a + b", whose plus sign is a mutant.
fn text_of(letters: Str) -> Text { letters.char_list().map(letter => "{letter} + b\n").join("") }

// A file in a report, with a survivor on every line.
fn surviving(name: Str, text: Str) -> Text {
  file_of(name, text, List.filled_by(text.lines().size, at => entry(at + 1, "Math")))
}

fn Ledger.judge_line(edit self, file: Str, text: Str, line: Int, verdict: Verdict = :killable) {
  @judge(mutant_in(file, text, [line, 3, line, 4], "Math", "-"), Source(text), verdict)
}

fn place(mutant: Mutant) -> Text { "{mutant.file}:{mutant.location.start.line}" }

fn moves(ledger: Ledger, files: [Text]) -> Text {
  lines = transfers(Report.parse(report_on(files)), ledger).map(each => {
    :carried_from(origin) = each.origin else panic("a carry imports nothing")
    "{place(origin)} to {place(each.survivor)}"
  })

  lines.join(", ")
}

// Returns the line that a verdict is carried to.
fn moved_line(judged: Str, line: Int, now: Str) -> Int? {
  var ledger = Ledger()
  ledger.judge_line("a.js", text_of(judged), line)
  try moves(ledger, [surviving("a.js", text_of(now))]).cut_last(':').1?.to_int()
}

test moved_line {
  "abcdefghi", 5, "xxabcdefghi" => 7
  "abcdefghi", 5, "bcdefgh"     => 4
  "abcdefghi", 5, "xbcdefghx"   => 5
  "abcdefghi", 5, "axcdefghi"   => none
  "abcdefghi", 5, "abcdefgxi"   => none
  "abcdefghi", 1, "xabcdx"      => 2
  "abcdefghi", 9, "xfghix"      => 5
  "abcdefghi", 5, "abcdefghi"   => none
  "abc", 2, "abcabc"            => none
  "abcdabcd", 1, "abcd"         => none
  "aaaaaaaa", 4, "aaaaaaa"      => none
  "aaaaaaa", 4, "aaaaaaaa"      => none
  "aaaaaaa", 4, "xaaaaaaa"      => 5
}

test "neither a final line end nor the kind of line end matters" {
  var ledger = Ledger()
  ledger.judge_line("a.js", each("a + b", "a + b\n", "a + b\r\n"), 1)
  now = each("x + b\na + b", "x + b\r\na + b\r\n", "x + b\na + b\ny + b")
  expect moves(ledger, [surviving("a.js", now)]) == "a.js:1 to a.js:2"
}

test "a blank last line is part of a stretch" {
  var ledger = Ledger()
  ledger.judge_line("a.js", "a + b\n\n", 1)
  expect moves(ledger, [surviving("a.js", text_of("xa"))]) == ""
}

test "an empty text has no stretch to find" {
  lapsed = mutant_in("a.js", "", [1, 1, 1, 1], "Math", "-")
  var ledger = Ledger()
  ledger.judge(lapsed, Source(""), :killable)
  expect moves(ledger, [file_of("a.js", "\n", [entry_for(lapsed)])]) == ""
  expect moves(ledger, [file_of("b.js", "", [entry_for(lapsed)])]) == "a.js:1 to b.js:1"
}

test "a mutant may end just past the final line end" {
  (judged, now) = (text_of("ab"), each(text_of("xab"), text_of("xaby")))
  var ledger = Ledger()
  ledger.judge(mutant_in("a.js", judged, [2, 3, 3, 1], "Math", "-"), Source(judged), :killable)
  spanning = entry_for(mutant_in("a.js", now, [3, 3, 4, 1], "Math", "-"))
  expect moves(ledger, [file_of("a.js", now, [spanning])]) == "a.js:2 to a.js:3"
}

test "the change and the columns have to be the same" {
  var ledger = Ledger()
  ledger.judge_line("a.js", text_of("a"), 1)
  (name, text, line) = each(("a.js", text_of("xa"), 2), ("renamed.js", text_of("a"), 1))
  others = [
    entry(line, "Logic"),
    entry(line, "Math", "*"),
    entry(line, "Math", status: "Killed"),
    entry_for(mutant_in(name, text, [line, 2, line, 4], "Math", "-")),
    entry_for(mutant_in(name, text, [line, 3, line, 5], "Math", "-")),
  ]

  expect moves(ledger, [file_of(name, text, others)]) == ""
}

test "a file is renamed only if it's gone, and just one has its text" {
  text = text_of("aaaaaaaaa")
  var ledger = Ledger()
  ledger.judge_line("old.js", text, 5)
  expect moves(ledger, [surviving("new.js", text)]) == "old.js:5 to new.js:5"
  expect moves(ledger, [surviving("new.js", text), file_of("copy.js", text, [])]) == ""
  expect moves(ledger, [surviving("new.js", text), file_of("old.js", each(text, ""), [])]) == ""
  expect moves(ledger, [surviving("new.js", text + "x + b\n")]) == ""
}

test "the latest text counts, and then the first file name, even in a file that's read back" {
  var ledger = Ledger()
  ledger.judge_line("new.js", text_of("a"), 1)
  for file in ["c.js", "b.js", "d.js"] { ledger.judge_line(file, text_of("ab"), 1) }
  ledger.judge_line("a.js", text_of("a"), 1)
  report = [surviving("new.js", text_of("ab"))]
  expect moves(Ledger.decode(ledger.encode()), report) == "b.js:1 to new.js:1"

  // A skip has nothing to give, and keeps the others from giving.
  ledger.judge_line("a.js", text_of("ab"), 1, :skip)
  expect moves(ledger, report) == ""
}

test "of two mutants in one text, the first counts" {
  var ledger = Ledger()
  for line in each([1, 8], [8, 1]) { ledger.judge_line("a.js", text_of("mbcdefgm"), line) }
  expect moves(ledger, [surviving("a.js", text_of("efgmbcd"))]) == "a.js:1 to a.js:4"
}

test "nothing is carried from a source or a location that was spoiled by hand" {
  var ledger = Ledger()
  ledger.judge_line("a.js", text_of("a"), 1)
  (from, to) =
    each(("a + b", "x + b"), (`"line":1`, `"line":2`), (`"line":1`, `"line":-9223372036854775808`))

  spoiled = Ledger.decode(json.encode(ledger).replace(from, to))
  expect moves(spoiled, [surviving("a.js", text_of("yaxy"))]) == ""
}

// The rest is a slow model of the rules under "Carrying" in README.md and NOTES.md. It shares no
// matching with the code.
data Version { file: Text, lines: List<Text> }

// A mutant, by the indexes of its first and last lines.
data Spot { version: Version, first: Int, last: Int }

data Model {
  verdicts: Map<Spot, Verdict> = Map(),
  notes: Map<Spot, Text> = Map(),
  carried: Set<Spot> = Set(),
  texts: List<List<Text>> = [],
}

fn Version.text(self) -> Text { @lines.map(line => "{line} + b\n").join("") }

fn Spot.mutant(self) -> Mutant {
  mutant_in(@version.file, @version.text(), [@first + 1, 3, @last + 1, 4], "Math", "-")
}

fn occurrences(stretch: [Text], lines: [Text]) -> List<Int> {
  List
    .filled_by(lines.size, at => at)
    .filter(at => lines[at..].first_items(stretch.size) == stretch)
}

fn Spot.matches(self, survivor: Spot, files: [Version]) -> Bool {
  if files.has(@version) { return false }
  if not files.any(each => each.file == @version.file) {
    return files.filter(each => each.lines == @version.lines) == [copy survivor.version]
      and (survivor.first, survivor.last) == (@first, @last)
  }

  above = min(@first, 3)
  stretch = @version.lines[@first - above..].first_items(above + @last - @first + 4)
  survivor.version.file == @version.file
    and survivor.last - survivor.first == @last - @first
    and occurrences(stretch, @version.lines).size == 1
    and occurrences(stretch, survivor.version.lines) == [survivor.first - above]
}

fn Model.carry(edit self, files: [Version], survivors: [Spot]) -> List<Transfer> {
  entries = @verdicts.keys() + @notes.keys()
  var made = List<Transfer>()
  for survivor in survivors {
    if @verdicts.has(survivor) { continue }
    origin = entries
        .filter(each => each.matches(survivor, files))
        .min_by(
          each => (
            -(@texts.find(each.version.lines) else panic("it was judged")),
            copy each.version.file,
            each.first,
          )
        )
      else continue

    var transfer = Transfer {
      origin: :carried_from(origin.mutant()),
      survivor: survivor.mutant(),
      verdict: none,
      note: none,
    }

    if @verdicts.get(origin) is some(verdict) and verdict != :skip {
      transfer.verdict = verdict
      @verdicts[survivor] = verdict
      @carried.add(survivor)
    }

    if @notes.get(origin) is some(note) and not @notes.has(survivor) {
      transfer.note = note
      @notes[survivor] = note
    }

    if transfer.verdict is none and transfer.note is none { continue }
    _ = @texts.push_unique(survivor.version.lines)
    made.push(transfer)
  }

  made
}

// Edits, renames or copies a file. There are few kinds of line, so that stretches repeat.
fn commit(edit files: List<Version>, edit rng: random.Rng, kinds: Int) {
  (at, name) = (rng.below(files.size), "{rng.below(4)}.js")
  (lines, is_free) = (copy files[at].lines, not files.any(each => each.file == name))
  cut = rng.below(lines.size)
  match rng.below(7) {
    0 if is_free => files[at].file = name
    1 if is_free => files.push(Version { file: name, lines })
    2 if files.size > 1 => _ = files.remove(at)
    3 if lines.size > 1 => _ = files[at].lines.remove(cut)
    4 => files[at].lines = lines[cut..] + lines[..cut]
    5 => files[at].lines = lines + lines[cut..].first_items(8)
    else => files[at].lines.insert(cut, "{rng.below(kinds)}")
  }

  files.sort_by(each => copy each.file)
}

fn draw_survivors(version: Version, edit rng: random.Rng) -> List<Spot> {
  var spots = List<Spot>()
  for first in 0..version.lines.size {
    for last in [first, first + 2] {
      if last < version.lines.size and rng.below(8) > 0 {
        spots.push(Spot { version, first, last })
      }
    }
  }

  spots
}

fn report_for(files: [Version], survivors: [Spot]) -> Report {
  Report.parse(report_on(files.map(version => {
    own = survivors.filter(each => each.version == version)
    file_of(version.file, version.text(), own.map(each => entry_for(each.mutant())))
  })))
}

test "over a history of commits, each carry does what the model does" (seed: u32) {
  var rng = random.new(seed), ledger = Ledger(), model = Model {}
  kinds = 2 + rng.below(4)
  var files: List<Version> = [
    Version { file: "1.js", lines: List.filled_by(1 + rng.below(12), _ => "{rng.below(kinds)}") },
  ]
  for round in 0..6 {
    for _ in 0..=rng.below(2) { commit(edit files, edit rng, kinds) }
    survivors = files.flat_map(version => draw_survivors(version, edit rng))
    for spot in survivors {
      if rng.below(4) > 0 { continue }
      (judged, code) = (spot.mutant(), Source(spot.version.text()))
      _ = model.texts.push_unique(spot.version.lines)
      if Verdict.all.get(rng.below(5)) is some(verdict) {
        ledger.judge(judged, code, verdict)
        _ = model.verdicts.get_or_insert(spot, verdict)
      } else {
        model.notes[spot] = "{round} {judged.title()}"
        ledger.revise_note(judged, code, copy ledger.note(judged), model.notes[spot])
      }
    }

    if rng.below(3) == 0 { continue }
    report = report_for(files, survivors)
    expect apply(edit ledger, report) == model.carry(files, survivors)
    expect ledger.verdicts
      == Map.of_pairs(model.verdicts.map((spot, verdict) => (spot.mutant(), verdict)))
    expect ledger.notes == Map.of_pairs(model.notes.map((spot, note) => (spot.mutant(), copy note)))
    expect ledger.carried == Set.of(model.carried.map(spot => spot.mutant()))

    ledger = Ledger.decode(ledger.encode()).tied_to(report)
    expect apply(edit ledger, report).is_empty()
  }
}
