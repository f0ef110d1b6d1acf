fn cut(text: Str, start: (Int, Int), end: (Int, Int)) -> Text? {
  excerpt = try Source(text).excerpt(Location {
    start: Position { line: start.0, column: start.1 },
    end: Position { line: end.0, column: end.1 },
  })

  "{excerpt.before}[{excerpt.inside}]{excerpt.after}"
}

expect cut("a\nx = a + b;\nc", (2, 5), (2, 10)) == "x = [a + b];"
expect cut("f() \{\r\n  g()\r\n};", (1, 5), (3, 2)) == "f() [\{\n  g()\n}];"
expect cut("a\rb\u{2028}c\u{2029}d", (4, 1), (4, 2)) == "[d]"
expect cut("é😀 + b", (1, 5), (1, 6)) == "é😀 [+] b"
expect cut("", (1, 1), (1, 1)) == "[]"

test "a location that isn't in the source is refused" {
  expect cut("ab", (0, 1), (1, 2)) is none
  expect cut("ab", (1, 0), (1, 2)) is none
  expect cut("ab", (1, 1), (1, 4)) is none
  expect cut("ab", (1, 1), (2, 1)) is none
  expect cut("ab", (1, 2), (1, 1)) is none
  expect cut("😀", (1, 2), (1, 3)) is none
}

// A location that's drawn at random is hardly ever in its source, so this builds one that is.
type Piece = letter | accent | emoji | line_feed | cr_lf

fn spelled(pieces: [Piece]) -> Text {
  pieces.map(piece => copy ["a", "é", "😀", "\n", "\r\n"][Int(piece)]).join("")
}

fn position_after(pieces: [Piece]) -> (Int, Int) {
  lines = pieces.split_where(piece => piece is :line_feed | :cr_lf)
  (lines.size, 1 + lines[lines.size - 1].sum(piece => if piece is :emoji { 2 } else { 1 }))
}

test "a location in the source is cut just there" (
  head: List<Piece>,
  inside: List<Piece>,
  tail: List<Piece>,
) {
  before = spelled(head.split_where(piece => piece is :line_feed | :cr_lf).last() else [])
  after = spelled(tail.split_where(piece => piece is :line_feed | :cr_lf)[0])
  expect cut(spelled(head + inside + tail), position_after(head), position_after(head + inside))
    == "{before}[{spelled(inside).replace("\r", "")}]{after}"
}

test "an excerpt is a piece of the source, whatever the location" (text: Text, location: Location) {
  excerpt = Source(text).excerpt(location) else return
  expect with_line_feeds(text).contains(excerpt.before + excerpt.inside + excerpt.after)
}

test "each column of a long line is found, unless it's inside a character" (pattern: [Piece; 3]) {
  pieces = pattern.filter(piece => piece is not :line_feed | :cr_lf) + [Piece.letter]
  line = spelled(pieces).repeat(150)
  code = Source("{line}\nshort\n{line}")
  var offsets = Map<Int, Int>(), column = 1, offset = 0
  for char in line.chars {
    offsets[column] = offset
    column += if char == '😀' { 2 } else { 1 }
    offset += char.utf8_size()
  }

  offsets[column] = line.size
  for tried in 0..=column + 1 {
    expect code.byte_offset(Position { line: 1, column: tried }) == offsets.get(tried)
    expect code.byte_offset(Position { line: 3, column: tried }) == offsets.get(tried)
    expect code.byte_offset(Position { line: 2, column: tried })
      == if 1 <= tried <= 6 { tried - 1 } else { none }
  }
}
