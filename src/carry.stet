// Matches lapsed mutants to survivors, and copies their verdicts and notes.
import ./ledger { Ledger, Transfer, Verdict }
import ./report { Mutant, Report }
import ./source { Location, Position, Source }
import ./stretch { Finder }

// How many lines a stretch has on each side of its mutant's own.
const margin = 3

// Returns what was copied, in the order of the survivors.
pub fn apply(edit ledger: Ledger, report: Report) -> List<Transfer> {
  planned = transfers(report, ledger)
  for each in planned { ledger.receive(each, report.sources[each.survivor.file]) }
  planned
}

fn transfers(report: Report, ledger: Ledger) -> List<Transfer> {
  chosen = origins(report, ledger)
  report.survivors.filter_map(survivor => transfer(ledger, try chosen.get(survivor), survivor))
}

// Returns none if there's nothing to copy.
fn transfer(ledger: Ledger, origin: Mutant, survivor: Mutant) -> Transfer? {
  if ledger.verdicts.has(survivor) { return none }

  given = ledger.verdicts.get(origin)
  verdict: Verdict? = if given == :skip { none } else { given }
  note: Text? = if ledger.notes.has(survivor) { none } else { ledger.notes.get(origin) }
  if verdict is none and note is none { none } else { Transfer { origin, survivor, verdict, note } }
}

// Gives the lapsed mutant that counts for each one that's matched, whether or not that survives.
fn origins(report: Report, ledger: Ledger) -> Map<Mutant, Mutant> {
  var lapsed = Set.of(ledger.verdicts.keys() + ledger.notes.keys())
  lapsed.retain(mutant => report.sources.get(mutant.file)?.digest != mutant.source)

  var chosen = Map<Mutant, Mutant>()
  for origin, destination in destinations(lapsed.keys(), report, ledger.sources) {
    if chosen.get(destination) is some(rival) and not outranks(origin, rival, ledger) { continue }
    chosen[destination] = origin
  }

  chosen
}

// The later text wins, and then the first file name. One text's mutants go by location.
fn outranks(a: Mutant, b: Mutant, ledger: Ledger) -> Bool {
  if a.source == b.source { return a < b }

  entered = ledger.sources.position(a.source) else panic("every entry has its source")
  entered > (ledger.sources.position(b.source) else panic("every entry has its source"))
}

// Says what each of these mutants has become in the report's texts, if it can be found there.
fn destinations(lapsed: [Mutant], report: Report, texts: Map<Text, Text>) -> Map<Mutant, Mutant> {
  files_with = report.sources.keys().group_by(file => copy report.sources[file].digest)
  var found = Map<Mutant, Mutant>()
  for (file, digest), mutants in lapsed.group_by(mutant => (copy mutant.file, copy mutant.source)) {
    if report.sources.get(file) is some(code) {
      add_moved(edit found, mutants, Source(texts[digest]), code)
    } else if files_with.get(digest) is some([renamed]) {
      for mutant in mutants { found[mutant] = Mutant { ..mutant, file: renamed } }
    }
  }

  found
}

// Adds the mutants of `judged` whose stretches can be found in `code`.
fn add_moved(edit found: Map<Mutant, Mutant>, mutants: [Mutant], judged: Source, code: Source) {
  // The verdicts file may have been edited by hand.
  sound = mutants.filter(mutant => mutant.source == judged.digest and judged.has(mutant.location))
  longest = sound.map(mutant => stretch_of(mutant.location, judged).size).max() else return

  finder = Finder(judged.written_lines(), code.written_lines(), longest)
  for mutant in sound {
    Stretch { from, size } = stretch_of(mutant.location, judged)
    to = finder.find(from, size) else continue
    found[mutant] = Mutant {
      ..mutant,
      location: shifted(mutant.location, to - from),
      source: code.digest,
    }
  }
}

// `from` is the index of its first line.
data Stretch { from: Int, size: Int }

fn stretch_of(location: Location, code: Source) -> Stretch {
  from = max(location.start.line - 1 - margin, 0)
  Stretch { from, size: min(location.end.line + margin, code.written_lines().size) - from }
}

fn shifted(location: Location, lines: Int) -> Location {
  Location { start, end } = location
  Location {
    start: Position { ..start, line: start.line + lines },
    end: Position { ..end, line: end.line + lines },
  }
}
