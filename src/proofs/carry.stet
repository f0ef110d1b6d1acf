// The rules of a carry, as the claims state them. They share no matching with the code.
part of carry

// Just what's due is copied, and nothing else changes.
pub spec fn is_carry(made: [Transfer], was: Ledger, now: Ledger, report: Report) -> Bool {
  (every each: Transfer { made.has(each) == is_due(each, was, report) })
    and has_only_copies(made, was, now)
}

spec fn is_due(transfer: Transfer, ledger: Ledger, report: Report) -> Bool {
  transfer.origin is :carried_from(origin)
    and report.survivors.has(transfer.survivor)
    and counts_for(origin, transfer.survivor, ledger, report)
    and copies(transfer, origin, ledger)
}

// It has the origin's verdict unless that's a skip, and its note unless the survivor has one.
spec fn copies(transfer: Transfer, origin: Mutant, ledger: Ledger) -> Bool {
  Transfer { survivor, verdict, note, .. } = transfer
  not ledger.verdicts.has(survivor)
    and (if ledger.verdicts.get(origin) == :skip {
      verdict is none
    } else {
      verdict == ledger.verdicts.get(origin)
    })
    and (if ledger.notes.has(survivor) { note is none } else { note == ledger.notes.get(origin) })
    and (verdict is not none or note is not none)
}

spec fn counts_for(origin: Mutant, survivor: Mutant, ledger: Ledger, report: Report) -> Bool {
  is_candidate(origin, survivor, ledger, report) and every other: Mutant {
    not is_candidate(other, survivor, ledger, report)
      or not goes_first(other, origin, ledger.sources)
  }
}

spec fn is_candidate(origin: Mutant, survivor: Mutant, ledger: Ledger, report: Report) -> Bool {
  has_lapsed(origin, ledger, report) and matches(origin, survivor, report, ledger.sources)
}

spec fn has_lapsed(mutant: Mutant, ledger: Ledger, report: Report) -> Bool {
  (ledger.verdicts.has(mutant) or ledger.notes.has(mutant))
    and not (report.sources.get(mutant.file) is some(code) and code.digest == mutant.source)
}

spec fn goes_first(a: Mutant, b: Mutant, texts: Map<Text, Text>) -> Bool {
  (x, y) = (texts.position(a.source) else -1, texts.position(b.source) else -1)
  if x != y { x > y } else if a.file != b.file { a.file < b.file } else { a < b }
}

spec fn matches(lapsed: Mutant, survivor: Mutant, report: Report, texts: Map<Text, Text>) -> Bool {
  if report.sources.get(lapsed.file) is some(code) {
    source_for(lapsed.source, texts) is some(judged) and has_moved(lapsed, judged, survivor, code)
  } else {
    is_only_file(survivor.file, lapsed.source, report)
      and survivor == Mutant { ..lapsed, file: survivor.file }
  }
}

spec fn is_only_file(file: Str, digest: Str, report: Report) -> Bool {
  report.sources.has(file)
    and every other, code in report.sources { (code.digest == digest) == (other == file) }
}

// The stretch is in each text once, and the survivor has the same change at the same place in it.
spec fn has_moved(lapsed: Mutant, judged: Source, survivor: Mutant, code: Source) -> Bool {
  opaque
  (was, now) = (lapsed.location, survivor.location)
  lines = judged.written_lines()
  (first, last) = (max(was.start.line - 3, 1), min(was.end.line + 3, lines.size))
  shift = now.start.line - was.start.line
  (lapsed.file, lapsed.operator, lapsed.replacement)
      == (survivor.file, survivor.operator, survivor.replacement)
    and lapsed.source == judged.digest
    and survivor.source == code.digest
    and judged.has(was)
    and first <= last
    and is_only_at(lines, lines[first - 1..last], first - 1)
    and is_only_at(code.written_lines(), lines[first - 1..last], first - 1 + shift)
    and now.end.line == was.end.line + shift
    and (now.start.column, now.end.column) == (was.start.column, was.end.column)
}

// These survivors have their copies, a copied verdict is marked, and every other mutant is as it
// was.
spec fn has_only_copies(made: [Transfer], was: Ledger, now: Ledger) -> Bool {
  (every each in made {
    now.verdicts.get(each.survivor) == each.verdict
      and now.notes.get(each.survivor) == (each.note else was.notes.get(each.survivor))
      and now.carried.has(each.survivor)
        == (each.verdict is not none or was.carried.has(each.survivor))
  })
    and (every mutant: Mutant {
      (any each in made { each.survivor == mutant })
        or (now.verdicts.get(mutant) == was.verdicts.get(mutant)
          and now.notes.get(mutant) == was.notes.get(mutant)
          and now.carried.has(mutant) == was.carried.has(mutant))
    })
}

spec fn fills_gaps(transfer: Transfer, ledger: Ledger) -> Bool {
  not ledger.verdicts.has(transfer.survivor)
    and (transfer.note is none or not ledger.notes.has(transfer.survivor))
}

spec fn has_best(chosen: Map<Mutant, Mutant>, found: [Match], texts: Map<Text, Text>) -> Bool {
  (every destination, origin in chosen { found.has(Match { origin, destination }) })
    and (every each in found {
      chosen.get(each.destination) is some(best) and not goes_first(each.origin, best, texts)
    })
}

proof fn only_one_is_due(a: Transfer, b: Transfer, ledger: Ledger, report: Report) {
  claim if is_due(a, ledger, report) and is_due(b, ledger, report) and a.survivor == b.survivor {
    a == b
  }
}

// A copy never lands on code that reads differently from what was judged.
pub proof fn lands_on_the_same_lines(
  lapsed: Mutant,
  judged: Source,
  survivor: Mutant,
  code: Source,
) {
  require has_moved(lapsed, judged, survivor, code)
  claim every at, line in judged.written_lines() {
    shift = survivor.location.start.line - lapsed.location.start.line
    not (lapsed.location.start.line <= at + 1 <= lapsed.location.end.line)
      or code.lines.get(at + shift) == line
  }
}

pub fn second_carry_is_empty(take ledger: Ledger, report: Report) -> Bool {
  claim result

  spec was = ledger
  var now = ledger
  made = apply(edit now, report)
  spec carried = now
  again = apply(edit now, report)
  if again.first() is some(next) {
    proof nothing_is_left(next, made, was, carried, report)
  }

  again.is_empty()
}

// The copies haven't lapsed, so the same mutant still counts, and it has nothing more to give.
proof fn nothing_is_left(
  next: Transfer,
  made: [Transfer],
  was: Ledger,
  now: Ledger,
  report: Report,
) {
  require is_carry(made, was, now, report)
  require keeps_history(was, now)
  claim not is_due(next, now, report)

  prove every mutant: Mutant {
    has_lapsed(mutant, now, report) == has_lapsed(mutant, was, report)
  }

  prove every mutant: Mutant {
    is_candidate(mutant, next.survivor, now, report)
      == is_candidate(mutant, next.survivor, was, report)
  }

  if is_due(next, now, report) and next.origin is :carried_from(origin) {
    prove counts_for(origin, next.survivor, was, report)
    prove now.verdicts.get(origin) == was.verdicts.get(origin)
      and now.notes.get(origin) == was.notes.get(origin)
    prove every each in made { each.survivor != next.survivor or each.origin == next.origin }
    prove every each in made { each.survivor != next.survivor }
    prove is_due(next, was, report)
    prove made.has(next)
  }
}
