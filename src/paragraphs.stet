// Compares notes by their paragraphs, which are what lies between empty lines. CR LF counts as LF.
// Claims use the spec functions `of`, `covers` and `quotes`. The program works out the same answers
// by `split`, `does_cover` and `does_quote`, which share no code with them.

// A line doesn't include its end.
pub type Line = List<u8>
pub type Paragraph = List<Line>

pub spec fn of(note: [u8]) -> List<Paragraph> {
  opaque
  between_empty(lines_of(note)).filter(paragraph => paragraph.size > 0)
}

spec fn lines_of(note: [u8]) -> List<Line> {
  note.parts('\n').map(line => line.strip_suffix("\r") else line)
}

spec fn between_empty(lines: [Line]) -> List<Paragraph> {
  lines.split_where(line => line.size == 0)
}

// Each of the other's paragraphs is somewhere in the note.
pub spec fn covers(note: [u8], other: [u8]) -> Bool {
  every paragraph in of(other) { of(note).has(paragraph) }
}

// All of the other's paragraphs are in the note, together and in order.
pub spec fn quotes(note: [u8], other: [u8]) -> Bool {
  any at in 0..=of(note).size { of(other).is_prefix_of(of(note)[at..]) }
}

pub fn does_cover(note: Str, other: Str) -> Bool {
  claim result == covers(note, other)

  present = Set.of(split(note))
  split(other).all(paragraph => present.has(paragraph))
}

pub fn does_quote(note: Str, other: Str) -> Bool {
  claim result == quotes(note, other)

  (whole, run) = (split(note), split(other))
  for at in 0..=whole.size {
    if whole[at..].starts_with(run) { return true }
  }

  false
}

// A paragraph has to read the same wherever it stands in a note. So the last line loses its CR like
// any other, and this doesn't use `Str.lines`, which drops a byte-order mark from the first alone.
fn split(note: [u8]) -> List<Paragraph> {
  claim result == of(note)

  // `split` and `split_where` only lend their pieces, and `lines` is gone once this returns. So
  // each piece is copied, first into a Line and then into a Paragraph.
  lines = note.split('\n').map(line => copy (line.strip_suffix("\r") else line))
  prove lines == lines_of(note)
  parts = lines.split_where(line => line.size == 0)
  prove parts == between_empty(lines)
  copies = parts.map(part => copy part)
  prove copies == parts
  copies.filter(part => not part.is_empty())
}

// An empty line between two notes leaves the paragraphs of each as they were.
pub proof fn joining_keeps_both(above: [u8], below: [u8]) {
  spec joined = above + "\n\n".bytes + below
  claim of(joined) == of(above) + of(below)
  claim quotes(joined, above) and quotes(joined, below)

  parts_join(above, '\n', ['\n'] + below)
  prove lines_of(joined) == lines_of(above) + [[]] + lines_of(below)
  splits_at_empty(lines_of(above), lines_of(below))

  prove of(above).is_prefix_of(of(joined)[0..])
  prove of(below).is_prefix_of(of(joined)[of(above).size..])
}

proof fn splits_at_empty(above: [Line], below: [Line]) {
  claim between_empty(above + [[]] + below) == between_empty(above) + between_empty(below)

  if above.find_where(line => line.size == 0) is some(end) {
    splits_at_empty(above[end + 1..], below)
  }
}

pub proof fn empty_has_none() { claim of([]).size == 0 }
