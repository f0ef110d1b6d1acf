import tasks
import ./samples { entry, mutant, report_of }

fn survivors_of(entries: [Text]) -> List<Mutant> { Report.parse(report_of(entries)).survivors }

fn problem_with(contents: Str) -> Text {
  _ = Report.parse(contents) catch e { return e.reason }
  "none"
}

test "only survivors are read" {
  other = entry(1, "Math", status: each("Killed", "NoCoverage", "Timeout", "Ignored"))
  expect survivors_of([other, entry(2, "Math")]) == [mutant(2, "Math")]
}

test "the report's order and its repeats make no difference" {
  expect survivors_of([entry(2, "Math"), entry(1, "Math"), entry(2, "Math", "*"), entry(2, "Math")])
    == [mutant(1, "Math"), mutant(2, "Math", "*"), mutant(2, "Math")]
}

test "a survivor that can't be shown is refused" {
  expect problem_with(report_of([entry(9, "Math")]))
    == "the survivor at a.js:9:3 isn't inside its source"
  expect problem_with(report_of([entry(1, "Math").replace("replacement", "description")]))
    == "the survivor at a.js:1:3 has no replacement"
}

test "a damaged report doesn't hang or crash the reader" (position: u16, new_byte: u8?) {
  var input = report_of([entry(1, "Math"), entry(2, "Logic")]).into_bytes()
  index = Int(position) % input.size
  if new_byte is some(byte) { input[index] = byte } else { input.truncate(index) }
  expect tasks.isolated(
    limits: tasks.Limits { cpu: :total(1s), memory: 1 << 28 },
    () => Report.parse(input).survivors.size catch _ { 0 },
  ) <= 2
}
