// Compares notes by their paragraphs, which are what lies between empty lines. CR LF counts as LF.

// Each paragraph is given as its lines, without their ends.
pub spec fn of(note: [u8]) -> List<List<List<u8>>> {
  opaque
  lines = note.parts('\n').map(line => line.strip_suffix("\r") else line)
  lines.split_where(line => line.is_empty()).filter(paragraph => not paragraph.is_empty())
}

// Each of the other's paragraphs is somewhere in the note.
pub spec fn covers(note: [u8], other: [u8]) -> Bool {
  every paragraph in of(other) { of(note).has(paragraph) }
}

// All of the other's paragraphs are in the note, together and in order.
pub spec fn quotes(note: [u8], other: [u8]) -> Bool {
  any at in 0..=of(note).size { of(note)[at..].starts_with(of(other)) }
}

pub fn has_all(note: Str, other: Str) -> Bool {
  claim result == covers(note, other)

  present = Set.of(split(note))
  split(other).all(paragraph => present.has(paragraph))
}

pub fn has_in_order(note: Str, other: Str) -> Bool {
  claim result == quotes(note, other)

  (whole, run) = (split(note), split(other))
  for at in 0..=whole.size {
    if whole[at..].starts_with(run) { return true }
  }

  false
}

// A CR at the note's very end goes too, or its last paragraph would change when another is added
// below it. `Str.lines` would do likewise to a first paragraph that has a byte-order mark.
fn split(note: Str) -> List<List<Text>> {
  claim result == of(note)

  lines = note.split('\n').map(line => copy line.trim_suffix("\r"))
  lines
    .split_where(line => line.is_empty())
    .map(paragraph => copy paragraph)
    .filter(paragraph => not paragraph.is_empty())
}
