// Reports and mutants that several tests share.
import json
import ./ledger { MutantV1, Transfer, Verdict }
import ./report { Mutant }
import ./source { Excerpt, Location, Position, Source }

// Every sample mutant is built here. `place` is its start's line and column, and then its end's.
pub fn mutant_in(file: Str, text: Str, place: [Int; 4], operator: Str, replacement: Str) -> Mutant {
  start = Position { line: place[0], column: place[1] }
  end = Position { line: place[2], column: place[3] }
  Mutant {
    file,
    location: Location { start, end },
    operator,
    replacement,
    source: Source(text).digest,
  }
}

// What a report says of this mutant. The names are spelled out, and not taken from the reader's
// types, so that a slip in those is found.
pub fn entry_for(reported: Mutant, status: Str = "Survived") -> Text {
  Location { start, end } = reported.location
  json.object()
    .text("id", "1")
    .text("mutatorName", reported.operator)
    .text("replacement", reported.replacement)
    .text("status", status)
    .object("location", json.object().object("start", written(start)).object("end", written(end)))
    .finish()
}

fn written(position: Position) -> json.Writer {
  json.object().put("line", position.line).put("column", position.column)
}

// A report on a.js, whose lines are all "a + b".
pub fn report_of(entries: [Text], lines: Int = 3) -> Text {
  report_on([file_of("a.js", "a + b\n".repeat(lines), entries)])
}

pub fn report_on(files: [Text]) -> Text {
  `{"schemaVersion":"1","files":{` + files.join(",") + "}}"
}

pub fn file_of(name: Str, text: Str, entries: [Text]) -> Text {
  json.quote(name)
    + `:{"language":"javascript","source":`
    + json.quote(text)
    + `,"mutants":[`
    + entries.join(",")
    + "]}"
}

// The source that `report_of` gives by default.
pub fn code() -> Source { Source("a + b\n".repeat(3)) }

// The mutant that replaces the operator of "a + b" on this line of that source.
pub fn mutant(line: Int, operator: Str, replacement: Str = "-") -> Mutant {
  mutant_in("a.js", code().text, [line, 3, line, 4], operator, replacement)
}

pub fn entry(line: Int, operator: Str, replacement: Str = "-", status: Str = "Survived") -> Text {
  entry_for(mutant(line, operator, replacement), status)
}

// What the first format saved for `entry(line, "Math")`.
pub fn old_mutant(line: Int) -> MutantV1 {
  Mutant { file, location, operator, replacement, .. } = mutant(line, "Math")
  original = Excerpt { before: "a ", inside: "+", after: " b" }
  MutantV1 { file, location, operator, original, replacement }
}

// What a carry gives this survivor, from the same place in an earlier text.
pub fn carried_to(survivor: Mutant, verdict: Verdict?, note: Text? = none) -> Transfer {
  Transfer {
    origin: :carried_from(Mutant { ..survivor, source: "lapsed" }),
    survivor,
    verdict,
    note,
  }
}
