// The verdicts and notes given so far, and the format that they're saved in.
import json { Json }
import ./report { Mutant }

pub type Verdict = equivalent | killable | skip

// A Map has room for only one verdict for each mutant.
pub type Ledger {
  pub readonly verdicts: Map<Mutant, Verdict>,
  pub readonly notes: Map<Mutant, Text>,
}
  claim every method { keeps_verdicts(old self, self) }

pub Ledger is Json { is_saved = true }

pub spec fn keeps_verdicts(was: Ledger, now: Ledger) -> Bool {
  every mutant, verdict in was.verdicts { now.verdicts.get(mutant) == verdict }
}

pub fn Ledger.new() -> Ledger {
  claim result.verdicts.is_empty()

  Ledger { verdicts: Map(), notes: Map() }
}

// Does nothing if the mutant has a verdict already.
pub fn Ledger.judge(edit self, mutant: Mutant, verdict: Verdict) {
  claim @verdicts.get(mutant) == ((old @verdicts).get(mutant) else verdict)
  claim every other: Mutant {
    other == mutant or @verdicts.get(other) == (old @verdicts).get(other)
  }

  claim identical(@notes, old @notes)

  if not @verdicts.has(mutant) { @verdicts[mutant] = verdict }
}

pub fn Ledger.note(self, mutant: Mutant) -> Str { @notes.get(mutant) else "" }

// Replaces the note `opened` with `edited`. If another session has changed the note since it was
// opened, both versions are kept. An empty note is removed.
pub fn Ledger.revise_note(edit self, mutant: Mutant, opened: Str, edited: Str) {
  claim identical(@verdicts, old @verdicts)
  claim is_revision((old self).note(mutant), opened, edited, @note(mutant))
  claim every other: Mutant {
    other == mutant or @notes.get(other) == (old @notes).get(other)
  }

  current = copy @note(mutant)
  revised = if current == opened or current == edited or current.is_empty() {
    copy edited
  } else if edited.is_empty() {
    current
  } else {
    "{current}\n\n{edited}"
  }

  if revised.is_empty() { _ = @notes.swap_remove(mutant) } else { @notes[mutant] = revised }
}

// The edit is in the note, and so is whatever the editor didn't see.
pub spec fn is_revision(was: Str, opened: Str, edited: Str, now: Str) -> Bool {
  if was == opened { now == edited } else { now.starts_with(was) and now.ends_with(edited) }
}

pub fn Ledger.encode(self) -> Text { json.pretty(json.encode(self)) + "\n" }

pub fn Ledger.decode(contents: [u8]) -> Ledger { json.decode_saved<Ledger>(contents) }

// What's saved is always accepted again, and gives the same ledger.
pub fn reads_back(ledger: Ledger) -> Bool {
  claim succeeds and result

  Ledger.decode(ledger.encode()) == ledger
}
