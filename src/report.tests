import tasks
import ./samples { entry, mutant, report_of }
import ./source { Position }

fn survivors_of(entries: [Text]) -> List<Mutant> { Report.parse(report_of(entries)).survivors }

fn problem_with(contents: Str) -> Text {
  _ = Report.parse(contents) catch e { return e.reason }
  "none"
}

test "only survivors are read" {
  other = entry(1, "Math", status: each("Killed", "NoCoverage", "Timeout", "Ignored"))
  expect survivors_of([other, entry(2, "Math")]) == [mutant(2, "Math")]
}

test "the report's order and its repeats make no difference" {
  expect survivors_of([entry(2, "Math"), entry(1, "Math"), entry(2, "Math", "*"), entry(2, "Math")])
    == [mutant(1, "Math"), mutant(2, "Math", "*"), mutant(2, "Math")]
}

test "at one place, the operator decides the order before the replacement does" {
  expect survivors_of([entry(1, "Math", "*"), entry(1, "Logic", "-"), entry(1, "Logic", "*")])
    == [mutant(1, "Logic", "*"), mutant(1, "Logic", "-"), mutant(1, "Math", "*")]
}

// Each part has two values, so that generated mutants often differ in just one.
type Bit = Int where 0 <= it <= 1
data Drawn { file: Bit, place: [Bit; 4], operator: Bit, replacement: Bit, is_killed: Bool }

test "a valid report is accepted, and gives each survivor once and in order" (drawn: List<Drawn>) {
  var files = Map<Text, RawFile>(), expected = Set<(Text, List<Int>, Text, Text)>()
  for Drawn { file, place, operator, replacement, is_killed } in drawn {
    // As text, 10 would come before 9.
    start = Position { line: 9 + place[0], column: 9 + place[1] }
    end = Position { line: 11 + place[2], column: 9 + place[3] }
    edit listed =
      files.get_or_insert("{file}.js", RawFile { source: "0123456789\n".repeat(12), mutants: [] })
    listed.mutants.push(RawMutant {
      mutator_name: "{operator}",
      status: if is_killed { "Killed" } else { "Survived" },
      location: Location { start, end },
      replacement: "{replacement}",
    })

    if is_killed { continue }
    expected.add(
      ("{file}.js", [start.line, start.column, end.line, end.column], "{operator}", "{replacement}")
    )
  }

  survivors = Report.parse(json.encode(RawReport { files })).survivors
  expect expected.keys().sorted() == survivors.map(found => {
    Location { start, end } = found.location
    place: List<Int> = [start.line, start.column, end.line, end.column]
    (found.file, place, found.operator, found.replacement)
  })
}

test "a report that lists a file twice is refused, so that neither list is lost" {
  file = `"a.js":{"source":"a + b","mutants":[` + entry(1, "Math") + "]}"
  expect problem_with(`{"files":{` + file + "}}") == "none"
  expect problem_with(`{"files":{` + file + "," + file + "}}").ends_with("appears twice")
}

test "a survivor that can't be shown is refused" {
  expect problem_with(report_of([entry(9, "Math")]))
    == "the survivor at a.js:9:3 isn't inside its source"
  expect problem_with(report_of([entry(1, "Math").replace("replacement", "description")]))
    == "the survivor at a.js:1:3 has no replacement"
}

test "a damaged report doesn't hang or crash the reader" (position: u16, new_byte: u8?) {
  var input = report_of([entry(1, "Math"), entry(2, "Logic")]).into_bytes()
  index = Int(position) % input.size
  if new_byte is some(byte) { input[index] = byte } else { input.truncate(index) }
  expect tasks.isolated(
    limits: tasks.Limits { cpu: :total(1s), memory: 1 << 28 },
    () => Report.parse(input).survivors.size catch _ { 0 },
  ) <= 2
}
