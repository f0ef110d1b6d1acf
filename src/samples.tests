// Reports and mutants that several tests share.
import json
import ./ledger { MutantV1 }
import ./report { Mutant }
import ./source { Excerpt, Location, Position, Source }

// A mutant in a report that replaces the operator of "a + b" on this line.
pub fn entry(line: Int, operator: Str, replacement: Str = "-", status: Str = "Survived") -> Text {
  `{"id":"1","mutatorName":`
    + json.quote(operator)
    + `,"replacement":`
    + json.quote(replacement)
    + `,"status":"`
    + status
    + `","location":{"start":{"line":`
    + "{line}"
    + `,"column":3},"end":{"line":`
    + "{line}"
    + `,"column":4}}}`
}

// The entry that reads as this survivor, wherever it is.
pub fn entry_for(survivor: Mutant) -> Text {
  Location { start, end } = survivor.location
  entry(0, survivor.operator, survivor.replacement)
    .replace(`"line":0,"column":3`, "\"line\":{start.line},\"column\":{start.column}")
    .replace(`"line":0,"column":4`, "\"line\":{end.line},\"column\":{end.column}")
}

// A report on a.js, whose lines are all "a + b".
pub fn report_of(entries: [Text], lines: Int = 3) -> Text {
  report_on([file_of("a.js", "a + b\n".repeat(lines), entries)])
}

pub fn report_on(files: [Text]) -> Text {
  `{"schemaVersion":"1","files":{` + files.join(",") + "}}"
}

pub fn file_of(name: Str, text: Str, entries: [Text]) -> Text {
  json.quote(name)
    + `:{"language":"javascript","source":`
    + json.quote(text)
    + `,"mutants":[`
    + entries.join(",")
    + "]}"
}

// The source that `report_of` gives by default.
pub fn code() -> Source { Source("a + b\n".repeat(3)) }

// What `entry` reads as, in that source.
pub fn mutant(line: Int, operator: Str, replacement: Str = "-") -> Mutant {
  location = Location { start: Position { line, column: 3 }, end: Position { line, column: 4 } }
  Mutant { file: "a.js", location, operator, replacement, source: code().digest }
}

// What the first format saved for `entry(line, "Math")`.
pub fn old_mutant(line: Int) -> MutantV1 {
  Mutant { file, location, operator, replacement, .. } = mutant(line, "Math")
  original = Excerpt { before: "a ", inside: "+", after: " b" }
  MutantV1 { file, location, operator, original, replacement }
}
