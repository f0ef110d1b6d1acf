// The verdicts and notes given so far. Only this module can change a ledger, so the other jobs that
// do are parts of it.
part ledger/transfers, ledger/encoding, ledger/first_format, proofs/ledger

import json { Json }
import ./report { Mutant, Report }
import ./source { Excerpt, Location, Source, digest_of }

pub type Verdict = equivalent | killable | skip

// A Map has room for only one verdict for each mutant. `sources` has the texts that were judged, by
// their digests. `untied` has what the first format saved, until it's tied to a text.
// `sources` is in the order that the texts came in, which decides between lapsed mutants in a
// carry.
pub type Ledger {
  pub readonly verdicts: Map<Mutant, Verdict>,
  pub readonly notes: Map<Mutant, Text>,
  pub readonly carried: Set<Mutant> = Set(),  // the mutants whose verdicts a carry copied
  pub readonly untied: LedgerV1,
  pub readonly sources: Map<Text, Text>,
}
  claim every mutant, _ in @verdicts { @sources.has(mutant.source) }
  claim every mutant, _ in @notes { @sources.has(mutant.source) }
  claim every method { keeps_history(old self, self) }

pub fn Ledger.new() -> Ledger {
  claim result.verdicts.is_empty()

  untied = LedgerV1 { verdicts: Map(), notes: Map() }
  Ledger { verdicts: Map(), notes: Map(), untied, sources: Map() }
}

// Does nothing if the mutant has a verdict already. `code` is the source that it was read from.
pub fn Ledger.judge(edit self, mutant: Mutant, code: Source, verdict: Verdict) {
  require mutant.source == code.digest
  claim @verdicts.get(mutant) == ((old @verdicts).get(mutant) else verdict)
  claim every other: Mutant {
    other == mutant or @verdicts.get(other) == (old @verdicts).get(other)
  }

  claim identical(@notes, old @notes) and identical(@untied, old @untied)
  claim identical(@carried, old @carried)

  keep_source(edit @sources, code)
  if not @verdicts.has(mutant) { @verdicts[mutant] = verdict }
}

pub fn Ledger.note(self, mutant: Mutant) -> Str { @notes.get(mutant) else "" }

// Replaces the note `opened` with `edited`. If another session has changed the note since it was
// opened, both versions are kept. An empty note is removed.
pub fn Ledger.revise_note(edit self, mutant: Mutant, code: Source, opened: Str, edited: Str) {
  require mutant.source == code.digest
  claim identical(@verdicts, old @verdicts) and identical(@untied, old @untied)
  claim identical(@carried, old @carried)
  claim is_revision((old self).note(mutant), opened, edited, @note(mutant))
  claim every other: Mutant {
    other == mutant or @notes.get(other) == (old @notes).get(other)
  }

  current = copy @note(mutant)
  revised = if current == opened or current == edited or current.is_empty() {
    copy edited
  } else if edited.is_empty() {
    current
  } else {
    "{current}\n\n{edited}"
  }

  keep_source(edit @sources, code)
  if revised.is_empty() { _ = @notes.swap_remove(mutant) } else { @notes[mutant] = revised }
}

fn keep_source(edit sources: Map<Text, Text>, code: Source) {
  if not sources.has(code.digest) { sources[code.digest] = code.text }
}
