// Finds the text that a report's lines and columns point to.
import codec
import sha256

// Both count from 1. A column counts UTF-16 code units, as the tools that write reports do.
pub data Position { line: Int, column: Int }
pub Position is Ordered

// The start is inside the location, and the end is just past it.
pub data Location { start: Position, end: Position }
pub Location is Ordered

// A file's whole text, with LF for every line end. `digest` stands for it wherever a copy for each
// mutant would cost too much.
pub type Source {
  pub readonly text: Text,
  pub readonly digest: Text,
  pub readonly lines: List<Text>,
  landmarks: List<Landmark>,
}
  claim @digest == digest_of(@text)

pub fn digest_of(text: Str) -> Text { codec.hex(sha256.sha256(text)) }

// A position, and its offset in its line. A long line has one every `landmark_gap` bytes or so, so
// that finding a column doesn't take a walk from the line's start.
data Landmark { position: Position, offset: Int }
const landmark_gap = 256

// The whole lines that a location touches, cut at its start and its end.
pub data Excerpt { before: Text, inside: Text, after: Text }
pub Excerpt is Ordered

pub fn Source.new(written: Str) -> Source {
  claim result.text == with_line_feeds(written)

  text = with_line_feeds(written)
  lines = text.split('\n').map(line => copy line)
  Source { digest: digest_of(text), landmarks: landmarks_in(lines), lines, text }
}

fn landmarks_in(lines: [Text]) -> List<Landmark> {
  var landmarks = List<Landmark>()
  for index, line in lines {
    if line.size <= landmark_gap { continue }

    var offset = 0, column = 1, due = landmark_gap
    for char in line.chars {
      if offset >= due {
        landmarks.push(Landmark { position: Position { line: index + 1, column }, offset })
        due += landmark_gap
      }

      offset += char.utf8_size()
      column += columns_in(char)
    }
  }

  landmarks
}

fn columns_in(char: Char) -> Int {
  if Int(char) > 0xFFFF { 2 } else { 1 }
}

// Turns all that JavaScript counts as a line's end into LF.
pub fn with_line_feeds(text: Str) -> Text {
  text.replace("\r\n", "\n").replace("\r", "\n").replace("\u{2028}", "\n").replace("\u{2029}", "\n")
}

// Leaves out the empty line after a final line feed, which only a location's edge can be on.
pub fn Source.written_lines(self) -> [Text] {
  @lines[..if @lines.last() == "" { @lines.size - 1 } else { @lines.size }]
}

// Returns false if the location is backward, or isn't in the source.
pub fn Source.has(self, location: Location) -> Bool {
  location.start <= location.end
    and @byte_offset(location.start) is not none
    and @byte_offset(location.end) is not none
}

// This copies whole lines, so don't call it for every survivor.
pub fn Source.excerpt(self, location: Location) -> Excerpt? {
  claim (result is not none) == @has(location)

  // The three parts are the location's whole lines, with nothing lost or added.
  claim if result is some(Excerpt { before, inside, after }) {
    before + inside + after == @lines[location.start.line - 1..location.end.line].join("\n")
  }

  Location { start, end } = location
  inside = try @inside(location)
  before = @lines[start.line - 1][..try @byte_offset(start)]
  after = @lines[end.line - 1][try @byte_offset(end)..]
  Excerpt { before, inside, after }
}

// Returns just the text between the location's start and its end.
pub fn Source.inside(self, location: Location) -> Text? {
  claim (result is not none) == @has(location)
  claim if result is some(text) {
    Location { start, end } = location
    @byte_offset(start) is some(from)
      and @byte_offset(end) is some(to)
      and @lines[start.line - 1][..from] + text + @lines[end.line - 1][to..]
        == @lines[start.line - 1..end.line].join("\n")
  }

  Location { start, end } = location
  if end < start { return none }

  (from, to) = (try @byte_offset(start), try @byte_offset(end))
  (first, last) = (@lines[start.line - 1], @lines[end.line - 1])
  if start.line == end.line { return first[from..to] }

  var text = copy first[from..]
  for at in start.line..end.line - 1 {
    invariant first[..from] + text == @lines[start.line - 1..at].join("\n")

    text.add("\n" + @lines[at])
  }

  text + "\n" + last[..to]
}

// Returns none if the position is outside the source, or in the middle of a character.
fn Source.byte_offset(self, position: Position) -> Int? {
  if position.line < 1 or position.line > @lines.size { return none }

  var offset = 0, reached = 1
  passed = @landmarks.partition_point(landmark => landmark.position <= position)
  if @landmarks[..passed].last() is some(nearest) and nearest.position.line == position.line {
    offset = nearest.offset
    reached = nearest.position.column
  }

  for char in @lines[position.line - 1][offset..].chars {
    if reached >= position.column { break }
    offset += char.utf8_size()
    reached += columns_in(char)
  }

  if reached == position.column { offset } else { none }
}
