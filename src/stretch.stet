// Finds where a stretch of whole lines has moved to between two texts. Each run of 1, 2, 4, ...
// lines gets a number, and two such runs cover any stretch, so comparing stretches takes constant
// time.

// The runs are those of both texts, one after the other. The first text has `split` lines.
pub type Finder { split: Size, levels: List<Runs> }

// The runs of `size` lines. `names` has a number for the run that starts at each line, which is the
// same just if the runs are. `starts` lists where the runs with each name start.
data Runs { size: Int, names: List<Int>, starts: List<List<Int>> }

// It can find stretches of up to `longest` lines.
pub fn Finder.new(was: [Text], now: [Text], longest: Int) -> Finder {
  var levels = List<Runs>(), runs = name_runs(1, was + now)
  while 2 * runs.size <= min(longest, was.size) {
    doubled = runs.doubled()
    levels.push(replace(edit runs, doubled))
  }

  levels.push(runs)
  Finder { split: was.size, levels }
}

fn Runs.doubled(self) -> Runs {
  name_runs(2 * @size, List.filled_by(@names.size - @size, at => (@names[at], @names[at + @size])))
}

// A run's name is where the first one with its key starts.
fn name_runs<K: Key + Copy>(size: Int, keys: [K]) -> Runs {
  var firsts = Map<K, Int>(), names = List<Int>(), starts = List.filled(keys.size, List<Int>())
  for at, key in keys {
    name = firsts.get_or_insert(key, at)
    names.push(name)
    starts[name].push(at)
  }

  Runs { size, names, starts }
}

// Takes the first text's `size` lines at `from`, and returns where they are in the second, if each
// text has them exactly once. Overlapping occurrences count.
pub fn Finder.find(self, from: Int, size: Int) -> Int? {
  runs = try @levels.last_where(each => each.size <= size)
  gap = size - runs.size
  (head, tail) = (runs.names[from], runs.names[from + gap])

  // Either run would find them all, but the rarer leaves fewer places to try.
  offset = if runs.starts[head].size <= runs.starts[tail].size { 0 } else { gap }
  var found: Int? = none
  for start in runs.starts[runs.names[from + offset]] {
    at = start - offset
    if at == from or runs.names.get(at) != head or runs.names.get(at + gap) != tail { continue }

    // One that runs from the first text into the second is in neither.
    if at < @split < at + size { continue }
    if at < @split or found is not none { return none }
    found = at - @split
  }

  found
}
