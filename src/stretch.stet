// Finds where a run of whole lines occurs in a text, without reading all of the text for each run.

// A one-line mutant's stretch has this many lines, so one lookup finds it.
const window = 7

// `starts` lists where each run of `window` lines begins. Single lines would be poor keys, since a
// text can repeat each of them thousands of times.
pub type Finder { pub readonly lines: [Text], starts: Map<[Text], List<Int>> }

pub fn Finder.new(lines: [Text]) -> Finder {
  var starts = Map<[Text], List<Int>>()
  for at in 0..lines.size - window + 1 { starts.get_or_insert(lines[at..at + window], []).push(at) }

  Finder { lines, starts }
}

// Returns the index of the stretch's first line, if it occurs exactly once. Overlaps count.
pub fn Finder.find_only(self, stretch: [Text]) -> Int? {
  // Only a stretch at a text's start or end is this short, so there are few of them.
  if stretch.size < window {
    return only_among(@lines, stretch, List.filled_by(@lines.size + 1, at => at), 0)
  }

  offset = @rarest_window(stretch)
  only_among(@lines, stretch, try @starts.get(stretch[offset..offset + window]), offset)
}

// Any of the stretch's windows would find it, but a rare one leaves few places to compare.
fn Finder.rarest_window(self, stretch: [Text]) -> Int {
  var rarest = 0, fewest = @lines.size
  for step in 0..stretch.size by window {
    offset = min(step, stretch.size - window)
    count = @starts.get(stretch[offset..offset + window])?.size else 0
    if count <= 1 { return offset }
    if count < fewest { (rarest, fewest) = (offset, count) }
  }

  rarest
}

// `places` are where the stretch's line number `offset` may be.
fn only_among(lines: [Text], stretch: [Text], places: [Int], offset: Int) -> Int? {
  var found: Int? = none
  for place in places {
    at = place - offset
    if at < 0 or at > lines.size - stretch.size or lines[at..at + stretch.size] != stretch {
      continue
    }

    if found is not none { return none }
    found = at
  }

  found
}
