// Reports and mutants that several tests share.
import json
import ./report { Mutant }
import ./source { Excerpt, Location, Position }

// A mutant in a report that replaces the operator of "a + b" on this line.
pub fn entry(line: Int, operator: Str, replacement: Str = "-", status: Str = "Survived") -> Text {
  `{"id":"1","mutatorName":`
    + json.quote(operator)
    + `,"replacement":`
    + json.quote(replacement)
    + `,"status":"`
    + status
    + `","location":{"start":{"line":`
    + "{line}"
    + `,"column":3},"end":{"line":`
    + "{line}"
    + `,"column":4}}}`
}

// A report on a.js, whose lines are all "a + b".
pub fn report_of(entries: [Text], lines: Int = 3) -> Text {
  report_on([file_of("a.js", "a + b\n".repeat(lines), entries)])
}

pub fn report_on(files: [Text]) -> Text {
  `{"schemaVersion":"1","files":{` + files.join(",") + "}}"
}

pub fn file_of(name: Str, text: Str, entries: [Text]) -> Text {
  json.quote(name)
    + `:{"language":"javascript","source":`
    + json.quote(text)
    + `,"mutants":[`
    + entries.join(",")
    + "]}"
}

// What `entry` reads as.
pub fn mutant(line: Int, operator: Str, replacement: Str = "-") -> Mutant {
  location = Location { start: Position { line, column: 3 }, end: Position { line, column: 4 } }
  original = Excerpt { before: "a ", inside: "+", after: " b" }
  Mutant { file: "a.js", location, operator, original, replacement }
}
