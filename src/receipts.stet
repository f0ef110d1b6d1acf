// What a review has called saved. The verdicts file can be replaced or removed at any time, so the
// review compares the two as it ends.
import ./ledger { Ledger, Verdict }
import ./paragraphs { covers }
import ./report { Mutant }

// A mutant whose verdict has gone is offered again, so it may have several verdicts here. It has
// only its latest note.
pub data Receipts { verdicts: Set<(Mutant, Verdict)> = Set(), notes: Map<Mutant, Text> = Map() }

pub data Loss { mutant: Mutant, work: Work }
pub type Work = verdict(Verdict) | note(Text)

// Returns what the ledger lacks, in the order of the survivors.
pub fn Receipts.missing_from(self, ledger: Ledger) -> List<Loss> {
  claim every loss: Loss { result.has(loss) == is_lost(loss, self, ledger) }

  var losses = List<Loss>()
  for (mutant, verdict) in @verdicts {
    invariant every loss: Loss {
      losses.has(loss)
        == (is_lost(loss, self, ledger)
          and loss.work is :verdict(given)
          and not _rest.has((loss.mutant, given)))
    }

    if ledger.verdicts.get(mutant) != verdict {
      losses.push(Loss { mutant, work: :verdict(verdict) })
    }
  }

  for mutant, note in @notes {
    invariant every loss: Loss {
      losses.has(loss)
        == (is_lost(loss, self, ledger)
          and (loss.work is :verdict(_) or not _rest.has(loss.mutant)))
    }

    if not paragraphs.does_cover(ledger.note(mutant), note) {
      losses.push(Loss { mutant, work: :note(note) })
    }
  }

  losses.sorted_by(loss => loss.mutant)
}

spec fn is_lost(loss: Loss, receipts: Receipts, ledger: Ledger) -> Bool {
  Loss { mutant, work } = loss
  match work {
    :verdict(verdict) =>
      receipts.verdicts.has((mutant, verdict)) and ledger.verdicts.get(mutant) != verdict
    :note(note) => receipts.notes.get(mutant) == note and not covers(ledger.note(mutant), note)
  }
}
