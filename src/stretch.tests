// Each letter stands for a line.
fn lines_of(letters: Str) -> List<Text> { letters.char_list().map(letter => "{letter}") }

fn find(text: Str, stretch: Str) -> Int? { Finder(lines_of(text)).find_only(lines_of(stretch)) }

test find {
  "abc", "abc"                   => 0
  "abc", "bc"                    => 1
  "abc", "abcd"                  => none
  "abcabc", "bc"                 => none
  "aaa", "aa"                    => none
  "aaaaaaa", "aaaaaaa"           => 0
  "aaaaaaaa", "aaaaaaa"          => none
  "aaaaaaaaaaaab", "aaaaaaaab"   => 4
  "aaaaaabaaaaaaaa", "aaaaaaaab" => none
  "abcdefgh", "bcdefghi"         => none
  "abcdefgxabcdefgy", "abcdefgy" => 8
  "abcdefgxabcdefgx", "abcdefgx" => none
  "abc", ""                      => none
}

test "lines are compared whole" {
  finder = Finder(["xa", "b", "a ", "b", "a", "bx", "ab"])
  expect finder.find_only(["a", "b"]) is none
}

type RunSize = Int where 0 <= it <= 9

// Long runs of one line make windows repeat.
test "the search agrees with trying every place" (runs: [RunSize; 4], other: [RunSize; 3]) {
  text = runs.map(count => "a".repeat(count)).join("b")
  finder = Finder(lines_of(text))
  sample = other.map(count => "a".repeat(count)).join("b")
  for from in 0..sample.size {
    for to in from + 1..=sample.size {
      places =
        List.filled_by(text.size, at => at).filter(at => text[at..].starts_with(sample[from..to]))
      expect finder.find_only(lines_of(sample[from..to]))
        == if places is [only] { only } else { none }
    }
  }
}
