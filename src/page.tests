import ./samples { mutant, mutant_in }

test "a change is shown among its neighbors" {
  code = Source("\n".repeat(6) + "hidden\n\na + b\n\tafter\nhidden\n")
  expect render(mutant(9, "Math"), code, 1) == """
    a.js:9:3 Math

     8
     9 - a + b
       + a - b
           ^
    10       after

    """
}

test "the context stops at the ends of the file" {
  code = Source(each("a + b", "a + b\n"))
  expect render(mutant(1, "Math"), code, each(0, 1, 1 << 56))
    == "a.js:1:3 Math\n\n1 - a + b\n  + a - b\n      ^\n"
}

test "a change can remove and add several lines" {
  code = Source("x = [\n  1\n];")
  expect render(mutant_in("a.js", code.text, [1, 5, 3, 2], "Block", "[\n]"), code, 3) == """
      a.js:1:5 Block

      1 - x = [
      2 -   1
      3 - ];
        + x = [
              ^
        + ];
          ^

      """
}

test "no text from a report reaches the terminal as a control character" (text: Text) {
  hostile = "\u{1b}[2J\u{202e}{text}"
  page = render(mutant(1, hostile, hostile), Source("a + {hostile}"), 5)
  expect page.chars.all(char => char == '\n' or not char.is_unsafe_to_print())
}

// A mutant that runs from one line and column to another.
fn replacing(start: (Int, Int), end: (Int, Int), replacement: Str) -> Mutant {
  mutant_in("a.js", "", [start.0, start.1, end.0, end.1], "Logic", replacement)
}

test "marks show where the replacement ends" {
  code = Source("const ok = a && b && c;\n")
  expect render(replacing((1, 12), (1, 18), "a || b"), code, 8) == """
    a.js:1:12 Logic

    1 - const ok = a && b && c;
      + const ok = a || b && c;
                   ^^^^^^

    """

  expect render(replacing((1, 12), (1, 23), "a && b || c"), code, 8) == """
    a.js:1:12 Logic

    1 - const ok = a && b && c;
      + const ok = a && b || c;
                   ^^^^^^^^^^^

    """
}

test "marks allow for tabs and accents, and skip a row that has none of the replacement" {
  code = Source("//\n".repeat(8) + "\tgo(\"é\", x && y);\nif (p &&\n\tq) stop();\nreturn !done;\n")
  expect render(replacing((9, 10), (9, 16), "x || y"), code, 1) == """
    a.js:9:10 Logic

     8   //
     9 -     go("é", x && y);
       +     go("é", x || y);
                     ^^^^^^
    10   if (p &&

    """

  expect render(replacing((10, 5), (11, 3), "p ||\n\n\tq"), code, 1) == """
    a.js:10:5 Logic

     9       go("é", x && y);
    10 - if (p &&
    11 -     q) stop();
       + if (p ||
             ^^^^
       +
       +     q) stop();
         ^^^^^
    12   return !done;

    """

  expect render(replacing((12, 8), (12, 9), ""), code, 1) == """
    a.js:12:8 Logic

    11       q) stop();
    12 - return !done;
       + return done;

    """
}

table Piece | written: Str | shown: Str | units: Int {
  letter    | "a"          | "a"        | 1
  space     | " "          | " "        | 1
  caret     | "^"          | "^"        | 1
  tab       | "\t"         | "    "     | 1
  accent    | "é"          | "é"        | 1
  combining | "\u{301}"    | "\u{301}"  | 1
  emoji     | "😀"         | "😀"       | 2
  escape    | "\u{1b}"     | "\u{fffd}" | 1
  direction | "\u{202e}"   | "\u{fffd}" | 1
}

fn written(pieces: [Piece]) -> Text { pieces.map(piece => copy piece.written).join("") }
fn shown(pieces: [Piece]) -> Text { pieces.map(piece => copy piece.shown).join("") }

// Returns the code on each `+` row, with brackets around what's marked below it.
fn read_back(page: Str, width: Int) -> List<Text> {
  (margin, rows) = (" ".repeat(width), page.lines())
  var read = List<Text>()
  for at, line in rows {
    rest = line.strip_prefix("{margin} +") else continue
    chars = rest.trim_prefix(" ").char_list().map(char => "{char}")
    if rows.get(at + 1)?.strip_prefix("{margin}   ") is some(marks) {
      from = marks.skip(0, " ")
      expect from < marks.size and marks[from..] == "^".repeat(marks.size - from)
      expect marks.size <= chars.size
      marked = chars[from..marks.size].join("")
      read.push("{chars[..from].join("")}[{marked}]{chars[marks.size..].join("")}")
    } else {
      read.push(chars.join(""))
    }
  }

  read
}

test "any replacement can be told from the code around it" (
  before: List<Piece>,
  first_line: List<Piece>,
  more_lines: List<List<Piece>>,
  after: List<Piece>,
) {
  (line, column) = (each(1, 9, 100), before.sum(piece => piece.units) + 1)
  code = Source("\n".repeat(line - 1) + "{written(before)}old{written(after)}\nnext\n")
  lines = [first_line] + more_lines
  change = replacing((line, column), (line, column + 3), lines.map(written).join("\n"))
  marked = lines.map(pieces => if pieces.is_empty() { "" } else { "[{shown(pieces)}]" })
  expect read_back(render(change, code, 1), "{line + 1}".size).join("\n")
    == shown(before) + marked.join("\n") + shown(after)
}
