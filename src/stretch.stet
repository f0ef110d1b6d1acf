// Finds where a stretch of whole lines has moved to between two texts. Each run of 1, 2, 4, ...
// lines gets a number, and two such runs cover any stretch, so comparing two takes constant time.

pub spec fn occurs_at(lines: [Text], stretch: [Text], at: Int) -> Bool {
  0 <= at <= lines.size - stretch.size and lines[at..at + stretch.size] == stretch
}

// Overlapping occurrences count.
pub spec fn is_only_at(lines: [Text], stretch: [Text], at: Int) -> Bool {
  occurs_at(lines, stretch, at)
    and every other: Int { other == at or not occurs_at(lines, stretch, other) }
}

// The runs are those of both texts, one after the other.
pub type Finder {
  pub readonly was: [Text],
  pub readonly now: [Text],
  pub readonly longest: Int,
  levels: List<Runs>,
}
  claim every runs in @levels { are_runs_of(runs, @was + @now) }
  claim every size in 1..=min(@longest, @was.size) {
    any runs in @levels { runs.size <= size < 2 * runs.size }
  }

// The runs of `size` lines. `names` has a number for the run that starts at each line, which is the
// same just if the runs are. `starts` lists where the runs with each name start.
data Runs { size: Int, names: List<Int>, starts: List<List<Int>> }

spec fn are_runs_of(runs: Runs, lines: [Text]) -> Bool {
  runs.size >= 1
    and runs.names.size == lines.size - runs.size + 1
    and lists_starts(runs.names, runs.starts)
    and every a in 0..runs.names.size {
      every b in 0..runs.names.size {
        (runs.names[a] == runs.names[b]) == is_repeat(lines, a, b, runs.size)
      }
    }
}

spec fn lists_starts(names: [Int], starts: [List<Int>]) -> Bool {
  every at, name in names { 0 <= name < starts.size and starts[name].has(at) }
}

// The same `size` lines are at both places.
spec fn is_repeat(lines: [Text], a: Int, b: Int, size: Int) -> Bool {
  opaque
  size >= 0
    and 0 <= a <= lines.size - size
    and 0 <= b <= lines.size - size
    and lines[a..a + size] == lines[b..b + size]
}

// It can find stretches of up to `longest` lines.
pub fn Finder.new(was: [Text], now: [Text], longest: Int) -> Finder {
  claim result.was == was and result.now == now and result.longest == longest

  lines = was + now
  var levels = List<Runs>(), runs = single_lines(lines)
  while 2 * runs.size <= min(longest, was.size) {
    doubled = runs.doubled(proof_only(lines))
    levels.push(replace(edit runs, doubled))
  }

  levels.push(runs)
  Finder { was, now, longest, levels }
}

fn single_lines(lines: [Text]) -> Runs {
  claim are_runs_of(result, lines) and result.size == 1

  name_runs(1, lines)
}

fn Runs.doubled(self, lines: ProofOnly<List<Text>>) -> Runs {
  proved require are_runs_of(self, lines) and 2 * @size <= lines.size
  claim are_runs_of(result, lines) and result.size == 2 * @size

  halves = List.filled_by(@names.size - @size, at => (@names[at], @names[at + @size]))
  name_runs(2 * @size, halves)
}

// A run's name is where the first one with its key starts.
fn name_runs<K: Key + Copy>(size: Int, keys: [K]) -> Runs {
  claim result.size == size and result.names.size == keys.size
  claim lists_starts(result.names, result.starts)
  claim every a in 0..keys.size {
    every b in 0..keys.size { (result.names[a] == result.names[b]) == (keys[a] == keys[b]) }
  }

  var firsts = Map<K, Int>(), names = List<Int>(), starts = List.filled(keys.size, List<Int>())
  for at, key in keys {
    invariant names.size == at and starts.size == keys.size and lists_starts(names, starts)
    invariant every seen, first in firsts { 0 <= first < at and keys[first] == seen }
    invariant every done, name in names { firsts.get(keys[done]) == name }

    name = firsts.get_or_insert(key, at)
    names.push(name)
    starts[name].push(at)
  }

  Runs { size, names, starts }
}

// Takes the first text's `size` lines at `from`, and returns where they are in the second, if each
// text has them exactly once. An empty stretch is never found.
pub fn Finder.find(self, from: Int, size: Int) -> Int? {
  proved require 0 <= size <= @longest and 0 <= from <= @was.size - size
  claim every to: Int {
    stretch = @was[from..from + size]
    (result == to)
      == (size > 0 and is_only_at(@was, stretch, from) and is_only_at(@now, stretch, to))
  }

  if size == 0 { return none }

  spec lines = @was + @now
  spec stretch = @was[from..from + size]
  runs = @levels.first_where(each => each.size <= size < 2 * each.size)
    else panic("there are runs for every size up to the longest")
  found = runs.only_repeat(proof_only(lines), from, size, @was.size)
  prove every to: Int {
    (found == to) == (is_only_at(@was, stretch, from) and is_only_at(@now, stretch, to))
  } by {
    only_repeat_is_only(@was, @now, from, size, to)
  }

  found
}

// Returns how far past `split` the lines at `from` are repeated, if that's their only repeat.
fn Runs.only_repeat(self, lines: ProofOnly<List<Text>>, from: Int, size: Int, split: Int) -> Int? {
  proved require are_runs_of(self, lines) and @size <= size <= 2 * @size
  proved require 0 <= from <= split - size and split <= lines.size
  claim every to: Int {
    (result == to) == is_only_repeat(lines, from, size, split, to)
  }

  gap = size - @size
  (head, tail) = (@names[from], @names[from + gap])

  // The two runs cover the stretch, so it's repeated just where both of them are.
  prove every at: Int {
    is_repeat(lines, from, at, size) == (@names.get(at) == head and @names.get(at + gap) == tail)
  }

  // Either run would find them all, but the rarer leaves fewer places to try.
  offset = if @starts[head].size <= @starts[tail].size { 0 } else { gap }
  starts = @starts[@names[from + offset]]
  prove every at: Int {
    not is_repeat(lines, from, at, size) or starts.has(at + offset)
  }

  var found: Int? = none
  for tried, start in starts {
    invariant if found is some(to) { to >= 0 and is_repeat(lines, from, split + to, size) }
    invariant every done in starts[..tried] {
      found == done - offset - split or not is_rival(lines, from, size, split, done - offset)
    }

    at = start - offset
    if at == from or @names.get(at) != head or @names.get(at + gap) != tail { continue }

    // One that runs from the first text into the second is in neither.
    if at < split < at + size { continue }
    prove is_rival(lines, from, size, split, at)
    if at < split or (found is some(earlier) and earlier != at - split) { return none }
    found = at - split
  }

  found
}

spec fn is_rival(lines: [Text], from: Int, size: Int, split: Int, at: Int) -> Bool {
  is_repeat(lines, from, at, size) and at != from and not (at < split < at + size)
}

spec fn is_only_repeat(lines: [Text], from: Int, size: Int, split: Int, to: Int) -> Bool {
  to >= 0 and is_repeat(lines, from, split + to, size) and every at: Int {
    at == split + to or not is_rival(lines, from, size, split, at)
  }
}

proof fn only_repeat_is_only(was: [Text], now: [Text], from: Int, size: Int, to: Int) {
  require size >= 1 and 0 <= from <= was.size - size and was.size + now.size <= 1 << 60
  claim is_only_repeat(was + now, from, size, was.size, to)
    == (is_only_at(was, was[from..from + size], from)
      and is_only_at(now, was[from..from + size], to))

  stretch = was[from..from + size]
  prove every at: Int {
    is_rival(was + now, from, size, was.size, at)
      == ((at != from and occurs_at(was, stretch, at)) or occurs_at(now, stretch, at - was.size))
  }
}
