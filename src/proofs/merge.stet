// The rules of an import, as the claims state them.
part of merge

pub spec fn is_import(
  made: [Transfer],
  was: Ledger,
  theirs: Ledger,
  now: Ledger,
  report: Report,
) -> Bool {
  is_import_to(report.survivors, made, was, theirs, now)
}

// Each survivor gets what it has in `theirs`, no other mutant gets anything, and `made` tells of
// just the survivors that changed.
spec fn is_import_to(
  survivors: [Mutant],
  made: [Transfer],
  was: Ledger,
  theirs: Ledger,
  now: Ledger,
) -> Bool {
  (every mutant: Mutant {
    if survivors.has(mutant) {
      has_verdict_from(theirs, mutant, was, now) and has_note_from(theirs, mutant, was, now)
    } else {
      is_untouched(mutant, was, now)
    }
  })
    and (every each in made {
      survivors.has(each.survivor) and tells_of_change(each, was, now)
    })
    and (every mutant: Mutant {
      is_untouched(mutant, was, now) or any each in made { each.survivor == mutant }
    })
}

spec fn has_verdict_from(theirs: Ledger, survivor: Mutant, was: Ledger, now: Ledger) -> Bool {
  is_copied = theirs.verdicts.has(survivor) and not was.verdicts.has(survivor)
  now.verdicts.get(survivor) == (was.verdicts.get(survivor) else theirs.verdicts.get(survivor))
    and now.carried.has(survivor)
      == (was.carried.has(survivor) or (is_copied and theirs.carried.has(survivor)))
}

// If there's only one note, or both are the same, that's the note. Mine is always kept, at the
// start.
spec fn has_note_from(theirs: Ledger, survivor: Mutant, was: Ledger, now: Ledger) -> Bool {
  (mine, other, note) = (was.note(survivor), theirs.note(survivor), now.note(survivor))
  note.starts_with(mine)
    and (not mine.is_empty() or note == other)
    and (not has_all_of(mine, other) or note == mine)
    and has_all_of(note, other)
}

spec fn tells_of_change(transfer: Transfer, was: Ledger, now: Ledger) -> Bool {
  Transfer { survivor, verdict, note, .. } = transfer
  (if was.verdicts.has(survivor) { verdict is none } else { verdict == now.verdicts.get(survivor) })
    and (note is not none) == (now.note(survivor) != was.note(survivor))
    and (verdict is not none or note is not none)
}

spec fn has_all_of(note: [u8], other: Str) -> Bool {
  other.is_empty()
    or note == other.bytes
    or (not note.is_empty() and every paragraph in paragraphs(other) { holds(note, paragraph) })
}

// The paragraph is in the note, and isn't just a part of a longer one.
spec fn holds(note: [u8], paragraph: [u8]) -> Bool {
  opaque
  (gap.bytes + note + gap.bytes).contains(gap.bytes + paragraph + gap.bytes)
}

proof fn either_holds(a: [u8], b: [u8], paragraph: [u8]) {
  claim if holds(a, paragraph) or holds(b, paragraph) { holds(a + gap.bytes + b, paragraph) }

  // The gap between them ends the one's last paragraph, and begins the other's first.
  still_contains([], gap.bytes + a + gap.bytes, b + gap.bytes, gap.bytes + paragraph + gap.bytes)
  still_contains(gap.bytes + a, gap.bytes + b + gap.bytes, [], gap.bytes + paragraph + gap.bytes)
}

proof fn still_contains(before: [u8], text: [u8], after: [u8], part: [u8]) {
  claim if text.contains(part) { (before + text + after).contains(part) }
}

proof fn joining_holds_each(parts: [Text], paragraph: Text) {
  claim if parts.has(paragraph) { holds(parts.join(gap), paragraph) }

  last = parts.last() else return
  if parts.size > 1 {
    joining_holds_each(parts[..parts.size - 1], paragraph)
    either_holds(parts[..parts.size - 1].join(gap), last, paragraph)
  }
}

pub fn second_import_is_empty(take mine: Ledger, theirs: Ledger, report: Report) -> Bool {
  claim result

  var now = mine
  _ = apply(edit now, theirs, report)
  apply(edit now, theirs, report).is_empty()
}
