// Each letter stands for a line.
fn lines_of(letters: Str) -> List<Text> { letters.char_list().map(letter => "{letter}") }

fn find(text: Str, stretch: Str) -> Int? {
  Finder(lines_of(stretch), lines_of(text), stretch.size).find(0, stretch.size)
}

test find {
  "abc", "abc"                   => 0
  "abc", "bc"                    => 1
  "abc", "abcd"                  => none
  "abcabc", "bc"                 => none
  "aaa", "aa"                    => none
  "aaaaaaa", "aaaaaaa"           => 0
  "aaaaaaaa", "aaaaaaa"          => none
  "aaaaaaaaaaaab", "aaaaaaaab"   => 4
  "aaaaaabaaaaaaaa", "aaaaaaaab" => none
  "abcdefgh", "bcdefghi"         => none
  "abcdefgxabcdefgy", "abcdefgy" => 8
  "abcdefgxabcdefgx", "abcdefgx" => none
  "abc", ""                      => none
}

test "lines are compared whole" {
  expect Finder(["a", "b"], ["xa", "b", "a ", "b", "a", "bx", "ab"], 2).find(0, 2) is none
}

type RunSize = Int where 0 <= it <= 9

fn places(stretch: Str, text: Str) -> List<Int> {
  List.filled_by(text.size, at => at).filter(at => text[at..].starts_with(stretch))
}

// Long runs of one line make parts of a stretch repeat.
test "the search agrees with trying every place" (runs: [RunSize; 4], other: [RunSize; 3]) {
  text = runs.map(count => "a".repeat(count)).join("b")
  sample = other.map(count => "a".repeat(count)).join("b")
  finder = Finder(lines_of(sample), lines_of(text), sample.size)
  for from in 0..sample.size {
    for to in from + 1..=sample.size {
      (was, now) = (places(sample[from..to], sample), places(sample[from..to], text))
      expect finder.find(from, to - from)
        == if was.size == 1 and now is [only] { only } else { none }
    }
  }
}
