// Finds the text that a report's lines and columns point to.
import codec
import sha256

// Both count from 1. A column counts UTF-16 code units, as the tools that write reports do.
pub data Position { line: Int, column: Int }
pub Position is Ordered

// The start is inside the location, and the end is just past it.
pub data Location { start: Position, end: Position }
pub Location is Ordered

// A file's whole text, with LF for every line end. `digest` stands for it wherever a copy for each
// mutant would cost too much.
pub type Source {
  pub readonly text: Text,
  pub readonly digest: Text,
  pub readonly lines: List<Text>,
}
  claim @digest == digest_of(@text)

pub fn digest_of(text: Str) -> Text { codec.hex(sha256.sha256(text)) }

// The whole lines that a location touches, cut at its start and its end.
pub data Excerpt { before: Text, inside: Text, after: Text }
pub Excerpt is Ordered

pub fn Source.new(written: Str) -> Source {
  claim result.text == with_line_feeds(written)

  text = with_line_feeds(written)
  Source { digest: digest_of(text), lines: text.split('\n').map(line => copy line), text }
}

// Turns all that JavaScript counts as a line's end into LF.
pub fn with_line_feeds(text: Str) -> Text {
  text.replace("\r\n", "\n").replace("\r", "\n").replace("\u{2028}", "\n").replace("\u{2029}", "\n")
}

// Returns none if the location is backward, or isn't in the source.
pub fn Source.excerpt(self, location: Location) -> Excerpt? {
  // The three parts are the location's whole lines, with nothing lost or added.
  claim if result is some(Excerpt { before, inside, after }) {
    before + inside + after == @lines[location.start.line - 1..location.end.line].join("\n")
  }

  Location { start, end } = location
  if end < start or start.line < 1 or end.line > @lines.size { return none }

  (first, last) = (@lines[start.line - 1], @lines[end.line - 1])
  before = first[..try byte_offset(first, start.column)]
  after = last[try byte_offset(last, end.column)..]
  whole = @lines[start.line - 1..end.line].join("\n")
  Excerpt { before, inside: whole[before.size..whole.size - after.size], after }
}

// Returns none if the column is outside the line, or in the middle of a character.
fn byte_offset(line: Str, column: Int) -> Int? {
  var offset = 0, reached = 1
  for char in line.chars {
    if reached >= column { break }
    offset += char.utf8_size()
    reached += if Int(char) > 0xFFFF { 2 } else { 1 }
  }

  if reached == column { offset } else { none }
}
