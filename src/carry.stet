// Matches lapsed mutants to survivors, and copies their verdicts and notes.
import ./ledger { Ledger, Transfer, Verdict }
import ./report { Mutant, Report }
import ./source { Location, Position, Source }
import ./stretch { Finder }

// How many lines a stretch has on each side of its mutant's own.
const margin = 3

// Returns what was copied, in the order of the survivors.
pub fn apply(edit ledger: Ledger, report: Report) -> List<Transfer> {
  planned = transfers(report, ledger)
  for each in planned { ledger.receive(each, report.sources[each.survivor.file]) }
  planned
}

fn transfers(report: Report, ledger: Ledger) -> List<Transfer> {
  chosen = origins(report, ledger)
  report.survivors.filter_map(survivor => transfer(ledger, try chosen.get(survivor), survivor))
}

// Returns none if there's nothing to copy.
fn transfer(ledger: Ledger, origin: Mutant, survivor: Mutant) -> Transfer? {
  if ledger.verdicts.has(survivor) { return none }

  given = ledger.verdicts.get(origin)
  verdict: Verdict? = if given == :skip { none } else { given }
  note: Text? = if ledger.notes.has(survivor) { none } else { ledger.notes.get(origin) }
  if verdict is none and note is none { none } else { Transfer { origin, survivor, verdict, note } }
}

// Gives the lapsed mutant that counts for each one that's matched, whether or not that survives.
fn origins(report: Report, ledger: Ledger) -> Map<Mutant, Mutant> {
  var lapsed = Set.of(ledger.verdicts.keys() + ledger.notes.keys())
  lapsed.retain(mutant => report.sources.get(mutant.file)?.digest != mutant.source)

  var chosen = Map<Mutant, Mutant>()
  for origin, destination in destinations(lapsed.keys(), report, ledger.sources) {
    if chosen.get(destination) is some(rival) and not outranks(origin, rival, ledger) { continue }
    chosen[destination] = origin
  }

  chosen
}

// The later text wins, and then the first file name. One text's mutants go by location.
fn outranks(a: Mutant, b: Mutant, ledger: Ledger) -> Bool {
  if a.source == b.source { return a < b }

  entered = ledger.sources.position(a.source) else panic("every entry has its source")
  entered > (ledger.sources.position(b.source) else panic("every entry has its source"))
}

// Says what each of these mutants has become in the report's texts, if it can be found there.
fn destinations(lapsed: [Mutant], report: Report, texts: Map<Text, Text>) -> Map<Mutant, Mutant> {
  files_with = report.sources.keys().group_by(file => copy report.sources[file].digest)
  var found = Map<Mutant, Mutant>()
  for (file, digest), mutants in lapsed.group_by(mutant => (copy mutant.file, copy mutant.source)) {
    if report.sources.get(file) is some(code) {
      add_moved(edit found, mutants, Source(texts[digest]), code)
    } else if files_with.get(digest) is some([renamed]) {
      for mutant in mutants { found[mutant] = Mutant { ..mutant, file: renamed } }
    }
  }

  found
}

// Adds the mutants of `judged` whose stretches can be found in `code`.
fn add_moved(edit found: Map<Mutant, Mutant>, mutants: [Mutant], judged: Source, code: Source) {
  (was, now) = (Finder(judged.written_lines()), Finder(code.written_lines()))

  // Thousands of mutants may share one long line, which mustn't be compared for each of them.
  var shifts = Map<(Int, Int), Int?>()
  for mutant in mutants {
    // The verdicts file may have been edited by hand.
    if mutant.source != judged.digest or not judged.has(mutant.location) { continue }

    Location { start, end } = mutant.location
    if not shifts.has((start.line, end.line)) {
      shifts[(start.line, end.line)] = shift_of(start.line, end.line, was, now)
    }

    shift = shifts[(start.line, end.line)] else continue
    location = Location {
      start: Position { ..start, line: start.line + shift },
      end: Position { ..end, line: end.line + shift },
    }

    found[mutant] = Mutant { ..mutant, location, source: code.digest }
  }
}

// Returns how far down these lines have moved, if their stretch is in each text exactly once.
fn shift_of(first: Int, last: Int, was: Finder, now: Finder) -> Int? {
  stretch = was.lines[max(first - 1 - margin, 0)..min(last + margin, was.lines.size)]
  from = try was.find_only(stretch)
  to = try now.find_only(stretch)
  to - from
}
