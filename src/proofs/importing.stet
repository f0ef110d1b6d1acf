// The rules of an import, as the claims state them.
part of importing

pub spec fn is_import(
  made: [Transfer],
  was: Ledger,
  theirs: Ledger,
  now: Ledger,
  report: Report,
) -> Bool {
  is_import_to(report.survivors, made, was, theirs, now)
}

// Each survivor gets what it has in `theirs`, no other mutant gets anything, and `made` tells of
// just the survivors that changed.
spec fn is_import_to(
  survivors: [Mutant],
  made: [Transfer],
  was: Ledger,
  theirs: Ledger,
  now: Ledger,
) -> Bool {
  (every mutant: Mutant {
    if survivors.has(mutant) {
      has_verdict_from(theirs, mutant, was, now) and has_note_from(theirs, mutant, was, now)
    } else {
      is_untouched(mutant, was, now)
    }
  })
    and (every each in made {
      survivors.has(each.survivor) and tells_of_change(each, was, now)
    })
    and (every mutant: Mutant {
      is_untouched(mutant, was, now) or any each in made { each.survivor == mutant }
    })
}

spec fn has_verdict_from(theirs: Ledger, survivor: Mutant, was: Ledger, now: Ledger) -> Bool {
  is_copied = theirs.verdicts.has(survivor) and not was.verdicts.has(survivor)
  now.verdicts.get(survivor) == (was.verdicts.get(survivor) else theirs.verdicts.get(survivor))
    and now.carried.has(survivor)
      == (was.carried.has(survivor) or (is_copied and theirs.carried.has(survivor)))
}

spec fn has_note_from(theirs: Ledger, survivor: Mutant, was: Ledger, now: Ledger) -> Bool {
  (mine, other, note) = (was.note(survivor), theirs.note(survivor), now.note(survivor))
  follows_note_rules(mine, other, note)
    and garbles_neither(mine, other, note)
    and only_gains(mine, other, note)
}

// Mine stays if it has all that theirs says, and gives way if theirs quotes it whole. Otherwise
// theirs is added below it.
spec fn follows_note_rules(mine: [u8], theirs: [u8], note: [u8]) -> Bool {
  if mine.is_empty() {
    note == theirs
  } else if covers(mine, theirs) {
    note == mine
  } else if quotes(theirs, mine) {
    note == theirs
  } else {
    note == mine + "\n\n".bytes + theirs
  }
}

spec fn garbles_neither(mine: [u8], theirs: [u8], note: [u8]) -> Bool {
  covers(note, theirs) and (note == mine or (quotes(note, mine) and quotes(note, theirs)))
}

// A note changes only to gain a paragraph, and none is lost or made up. So however often files are
// imported into each other, their notes stop growing.
spec fn only_gains(mine: [u8], theirs: [u8], note: [u8]) -> Bool {
  (note == mine or mine.is_empty() or not covers(mine, note))
    and covers(note, mine)
    and every each in paragraphs.of(note) {
      paragraphs.of(mine).has(each) or paragraphs.of(theirs).has(each)
    }
}

spec fn tells_of_change(transfer: Transfer, was: Ledger, now: Ledger) -> Bool {
  Transfer { survivor, verdict, note, .. } = transfer
  (if was.verdicts.has(survivor) { verdict is none } else { verdict == now.verdicts.get(survivor) })
    and (note is not none) == (now.note(survivor) != was.note(survivor))
    and (verdict is not none or note is not none)
}

pub fn second_import_is_empty(take mine: Ledger, theirs: Ledger, report: Report) -> Bool {
  claim result

  var now = mine
  _ = apply(edit now, theirs, report)
  apply(edit now, theirs, report).is_empty()
}
