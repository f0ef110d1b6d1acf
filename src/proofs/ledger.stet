// The rules of a ledger, as the claims state them.
part of ledger

// What no change may undo: each verdict, each text that was judged, and the order of those texts.
pub spec fn keeps_history(was: Ledger, now: Ledger) -> Bool {
  keeps_verdicts(was, now)
    and keeps_sources(was.sources, now.sources)
    and keeps_order(was.sources, now.sources)
}

spec fn keeps_verdicts(was: Ledger, now: Ledger) -> Bool {
  every mutant, verdict in was.verdicts { now.verdicts.get(mutant) == verdict }
}

// No text is dropped or changed, and a new one is under its own digest.
spec fn keeps_sources(was: Map<Text, Text>, now: Map<Text, Text>) -> Bool {
  (every digest, text in was { now.get(digest) == text })
    and (every digest, text in now { was.has(digest) or digest == digest_of(text) })
}

spec fn keeps_order(was: Map<Text, Text>, now: Map<Text, Text>) -> Bool {
  every digest, _ in was { now.position(digest) == was.position(digest) }
}

// Notes may be added, but none is changed or removed.
pub spec fn keeps_notes(was: Ledger, now: Ledger) -> Bool {
  every mutant, note in was.notes { now.notes.get(mutant) == note }
}

// The edit is in the note, and so is whatever the editor didn't see.
pub spec fn is_revision(was: Str, opened: Str, edited: Str, now: Str) -> Bool {
  if was == opened { now == edited } else { now.starts_with(was) and now.ends_with(edited) }
}

spec fn has_received(transfer: Transfer, was: Ledger, now: Ledger) -> Bool {
  Transfer { origin, survivor, verdict, note } = transfer
  is_copied = verdict is not none and not was.verdicts.has(survivor)
  now.verdicts.get(survivor) == (was.verdicts.get(survivor) else verdict) and match origin {
    :carried_from(_) => now.carried.has(survivor) == (was.carried.has(survivor) or is_copied)
      and now.notes.get(survivor) == (was.notes.get(survivor) else note)
    :imported(has_mark) => now.carried.has(survivor)
        == (was.carried.has(survivor) or (is_copied and has_mark))
      and now.notes.get(survivor) == (note else was.notes.get(survivor))
  }
}

pub spec fn is_untouched(mutant: Mutant, was: Ledger, now: Ledger) -> Bool {
  now.verdicts.get(mutant) == was.verdicts.get(mutant)
    and now.notes.get(mutant) == was.notes.get(mutant)
    and now.carried.has(mutant) == was.carried.has(mutant)
}

// No entry is lost, changed or made up, and an untied one moves just if it applies to a survivor
// that has none.
spec fn ties<T: Equal + Copy + Owned>(
  untied: Map<MutantV1, T>,
  tied: Map<Mutant, T>,
  now_untied: Map<MutantV1, T>,
  now_tied: Map<Mutant, T>,
  report: Report,
) -> Bool {
  (every mutant, value in tied { now_tied.get(mutant) == value })
    and (every first, value in untied {
      if first.survivor_in(report) is some(mutant) and not tied.has(mutant) {
        now_tied.get(mutant) == value and not now_untied.has(first)
      } else {
        now_untied.get(first) == value
      }
    })
    and (every first, _ in now_untied { untied.has(first) })
    and (every mutant, _ in now_tied {
      tied.has(mutant) or any first, _ in untied { first.survivor_in(report) == mutant }
    })
}
