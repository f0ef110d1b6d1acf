// The verdicts and notes given so far, and the format that they're saved in.
import json { Json }
import ./report { Mutant }

pub type Verdict = equivalent | killable | skip

// A Map has room for only one verdict for each mutant.
pub type Ledger { pub readonly verdicts: Map<Mutant, Verdict> }
  claim every method { keeps_verdicts(old self, self) }

pub Ledger is Json { is_saved = true }

pub spec fn keeps_verdicts(was: Ledger, now: Ledger) -> Bool {
  every mutant, verdict in was.verdicts { now.verdicts.get(mutant) == verdict }
}

pub fn Ledger.new() -> Ledger {
  claim result.verdicts.is_empty()

  Ledger { verdicts: Map() }
}

// Does nothing if the mutant has a verdict already.
pub fn Ledger.judge(edit self, mutant: Mutant, verdict: Verdict) {
  claim @verdicts.get(mutant) == ((old @verdicts).get(mutant) else verdict)
  claim every other: Mutant {
    other == mutant or @verdicts.get(other) == (old @verdicts).get(other)
  }

  if not @verdicts.has(mutant) { @verdicts[mutant] = verdict }
}

pub fn Ledger.encode(self) -> Text { json.pretty(json.encode(self)) + "\n" }

pub fn Ledger.decode(contents: [u8]) -> Ledger { json.decode_saved<Ledger>(contents) }

// What's saved is always accepted again, and gives the same ledger.
pub fn reads_back(ledger: Ledger) -> Bool {
  claim succeeds and result

  Ledger.decode(ledger.encode()) == ledger
}
