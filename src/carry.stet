// Matches lapsed mutants to survivors, and copies their verdicts and notes.
part proofs/carry

import ./ledger { Ledger, Transfer, Verdict, keeps_history, keeps_notes }
import ./report { Mutant, Report }
import ./source { Location, Position, Source }
import ./stretch { Finder, is_only_at }

// How many lines a stretch has on each side of its mutant's own.
const margin = 3

// Returns what was copied, in the order of the survivors.
pub fn apply(edit ledger: Ledger, report: Report) -> List<Transfer> {
  claim is_carry(result, old ledger, ledger, report)

  // Nothing that was saved is changed or removed.
  claim keeps_history(old ledger, ledger)
    and keeps_notes(old ledger, ledger)
    and identical(ledger.untied, (old ledger).untied)

  planned = transfers(report, ledger)
  spec was = ledger
  prove every each in planned { fills_gaps(each, was) }
  prove every a in planned {
    every b in planned { a.survivor != b.survivor or a == b }
  } by {
    only_one_is_due(a, b, was, report)
  }

  for at, each in planned {
    invariant has_only_copies(planned[..at], was, ledger)

    ledger.receive(each, report.sources[each.survivor.file])
  }

  planned
}

fn transfers(report: Report, ledger: Ledger) -> List<Transfer> {
  claim every each: Transfer { result.has(each) == is_due(each, ledger, report) }

  chosen = origins(report, ledger)
  report.survivors.filter_map(survivor => transfer(ledger, try chosen.get(survivor), survivor))
}

// Returns none if there's nothing to copy.
fn transfer(ledger: Ledger, origin: Mutant, survivor: Mutant) -> Transfer? {
  claim every each: Transfer {
    (result == each)
      == (each.origin == :carried_from(origin)
        and each.survivor == survivor
        and copies(each, origin, ledger))
  }

  if ledger.verdicts.has(survivor) { return none }

  given = ledger.verdicts.get(origin)
  verdict: Verdict? = if given == :skip { none } else { given }
  note: Text? = if ledger.notes.has(survivor) { none } else { ledger.notes.get(origin) }
  if verdict is none and note is none { return none }

  Transfer { origin: :carried_from(origin), survivor, verdict, note }
}

// Gives the lapsed mutant that counts for each one that's matched, whether or not that survives.
fn origins(report: Report, ledger: Ledger) -> Map<Mutant, Mutant> {
  claim every origin: Mutant {
    every destination: Mutant {
      (result.get(destination) == origin) == counts_for(origin, destination, ledger, report)
    }
  }

  found = find_matches(lapsed_mutants(report, ledger), report, ledger.sources)
  prove every origin: Mutant {
    every destination: Mutant {
      found.has(Match { origin, destination }) == is_candidate(origin, destination, ledger, report)
    }
  }

  best_matches(found, ledger.sources)
}

fn lapsed_mutants(report: Report, ledger: Ledger) -> List<Mutant> {
  claim every mutant: Mutant { result.has(mutant) == has_lapsed(mutant, ledger, report) }

  entries =
    ledger.verdicts.keys() + ledger.notes.keys().filter(mutant => not ledger.verdicts.has(mutant))
  entries.filter(mutant => report.sources.get(mutant.file)?.digest != mutant.source)
}

// `destination` is what `origin` has become in the report's text.
data Match { origin: Mutant, destination: Mutant }

fn best_matches(found: [Match], texts: Map<Text, Text>) -> Map<Mutant, Mutant> {
  proved require every each in found { texts.has(each.origin.source) }
  claim has_best(result, found, texts)

  var chosen = Map<Mutant, Mutant>()
  for at, Match { origin, destination } in found {
    invariant has_best(chosen, found[..at], texts)

    if chosen.get(destination) is some(rival) and not outranks(origin, rival, texts) { continue }
    chosen[destination] = origin
  }

  chosen
}

// The later text wins, and then the first file name. One text's mutants go by location.
fn outranks(a: Mutant, b: Mutant, texts: Map<Text, Text>) -> Bool {
  claim result == goes_first(a, b, texts)

  if a.source == b.source { return a < b }

  entered = texts.position(a.source) else panic("every entry has its source")
  entered > (texts.position(b.source) else panic("every entry has its source"))
}

fn find_matches(lapsed: [Mutant], report: Report, texts: Map<Text, Text>) -> List<Match> {
  claim every each: Match {
    result.has(each)
      == (lapsed.has(each.origin) and matches(each.origin, each.destination, report, texts))
  }

  only_files = only_files_by_digest(report)
  groups = lapsed.group_by(mutant => (copy mutant.file, copy mutant.source))
  var found = List<Match>()
  for (file, digest), mutants in groups {
    invariant every each: Match {
      found.has(each)
        == (lapsed.has(each.origin)
          and not _rest.has((each.origin.file, each.origin.source))
          and matches(each.origin, each.destination, report, texts))
    }

    prove every mutant: Mutant {
      mutants.has(mutant)
        == (lapsed.has(mutant) and mutant.file == file and mutant.source == digest)
    }

    if report.sources.get(file) is some(code) {
      judged = source_for(digest, texts) else panic("every entry has its source")
      found.append(find_moved(mutants, judged, code))
    } else if only_files.get(digest) is some(name) {
      found.append(renamed(mutants, name))
    }
  }

  found
}

fn source_for(digest: Str, texts: Map<Text, Text>) -> Source? { Source(try texts.get(digest)) }

// Leaves out a text that several files have.
fn only_files_by_digest(report: Report) -> Map<Text, Text> {
  claim every digest: Text {
    every file: Text {
      (result.get(digest) == file) == is_only_file(file, digest, report)
    }
  }

  var files = Map<Text, Text>(), shared = Set<Text>()
  for file, code in report.sources {
    invariant every digest, first in files {
      not _rest.has(first) and report.sources.get(first)?.digest == digest
    }

    invariant every done, its in report.sources {
      _rest.has(done) or files.get(its.digest) == done or shared.has(its.digest)
    }

    invariant every digest in shared {
      files.has(digest)
        and any other, its in report.sources { its.digest == digest and files.get(digest) != other }
    }

    if files.has(code.digest) { shared.add(code.digest) } else { files[code.digest] = file }
  }

  files.filter((digest, _) => not shared.has(digest))
}

fn renamed(mutants: [Mutant], file: Text) -> List<Match> {
  claim every each: Match {
    result.has(each)
      == (mutants.has(each.origin) and each.destination == Mutant { ..each.origin, file })
  }

  mutants.map(origin => Match { origin, destination: Mutant { ..origin, file } })
}

// Matches the mutants of `judged` whose stretches can be found in `code`.
fn find_moved(mutants: [Mutant], judged: Source, code: Source) -> List<Match> {
  claim every each: Match {
    result.has(each)
      == (mutants.has(each.origin) and has_moved(each.origin, judged, each.destination, code))
  }

  stretches = mutants.filter_map(mutant => stretch_of(mutant, judged))
  longest = stretches.map(stretch => stretch.size).max() else return []
  finder = Finder(judged.written_lines(), code.written_lines(), longest)
  mutants.filter_map(origin => moved(origin, judged, code, finder))
}

fn moved(origin: Mutant, judged: Source, code: Source, finder: Finder) -> Match? {
  proved require finder.was == judged.written_lines() and finder.now == code.written_lines()
  proved require stretch_of(origin, judged) is not some(stretch) or stretch.size <= finder.longest
  claim every each: Match {
    (result == each)
      == (each.origin == origin and has_moved(origin, judged, each.destination, code))
  }

  Stretch { from, size } = try stretch_of(origin, judged)
  shift = (try finder.find(from, size)) - from
  Location { start, end } = origin.location
  location = Location {
    start: Position { ..start, line: start.line + shift },
    end: Position { ..end, line: end.line + shift },
  }

  Match { origin, destination: Mutant { ..origin, location, source: code.digest } }
}

// `from` is the index of its first line.
data Stretch { from: Int, size: Int }

// Returns none if an edit to the verdicts file has spoiled the text or the location.
fn stretch_of(mutant: Mutant, judged: Source) -> Stretch? {
  if mutant.source != judged.digest or not judged.has(mutant.location) { return none }

  from = max(mutant.location.start.line - 1 - margin, 0)
  to = min(mutant.location.end.line + margin, judged.written_lines().size)
  Stretch { from, size: to - from }
}
