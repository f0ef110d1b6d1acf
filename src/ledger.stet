// The verdicts and notes given so far, and the format that they're saved in.
import json { Json }
import ./report { Mutant, Report }
import ./source { Excerpt, Location, Source, digest_of }

pub type Verdict = equivalent | killable | skip

// A Map has room for only one verdict for each mutant. `sources` has the texts that were judged, by
// their digests. `untied` has what the first format saved, until it's tied to a text.
pub type Ledger {
  pub readonly verdicts: Map<Mutant, Verdict>,
  pub readonly notes: Map<Mutant, Text>,
  pub readonly untied: LedgerV1,
  pub readonly sources: Map<Text, Text>,
}
  claim every mutant, _ in @verdicts { @sources.has(mutant.source) }
  claim every mutant, _ in @notes { @sources.has(mutant.source) }
  claim every method {
    keeps_verdicts(old self, self) and keeps_sources(old self, self)
  }

pub Ledger is Json { is_saved = true }

// The first format knew a mutant by its own lines, and not by its file's whole text.
pub data LedgerV1 { verdicts: Map<MutantV1, Verdict>, notes: Map<MutantV1, Text> }
pub LedgerV1 is Json { is_saved = true }

pub data MutantV1 {
  file: Text,
  location: Location,
  operator: Text,
  original: Excerpt,
  replacement: Text,
}

pub spec fn keeps_verdicts(was: Ledger, now: Ledger) -> Bool {
  every mutant, verdict in was.verdicts { now.verdicts.get(mutant) == verdict }
}

// No text is dropped or changed, and a new one is under its own digest.
pub spec fn keeps_sources(was: Ledger, now: Ledger) -> Bool {
  (every digest, text in was.sources { now.sources.get(digest) == text })
    and (every digest, text in now.sources { was.sources.has(digest) or digest == digest_of(text) })
}

pub fn Ledger.new() -> Ledger {
  claim result.verdicts.is_empty()

  untied = LedgerV1 { verdicts: Map(), notes: Map() }
  Ledger { verdicts: Map(), notes: Map(), untied, sources: Map() }
}

// Does nothing if the mutant has a verdict already. `code` is the source that it was read from.
pub fn Ledger.judge(edit self, mutant: Mutant, code: Source, verdict: Verdict) {
  require mutant.source == code.digest
  claim @verdicts.get(mutant) == ((old @verdicts).get(mutant) else verdict)
  claim every other: Mutant {
    other == mutant or @verdicts.get(other) == (old @verdicts).get(other)
  }

  claim identical(@notes, old @notes) and identical(@untied, old @untied)

  @keep_source(code)
  if not @verdicts.has(mutant) { @verdicts[mutant] = verdict }
}

fn Ledger.keep_source(edit self, code: Source) {
  if not @sources.has(code.digest) { @sources[code.digest] = code.text }
}

pub fn Ledger.note(self, mutant: Mutant) -> Str { @notes.get(mutant) else "" }

// Replaces the note `opened` with `edited`. If another session has changed the note since it was
// opened, both versions are kept. An empty note is removed.
pub fn Ledger.revise_note(edit self, mutant: Mutant, code: Source, opened: Str, edited: Str) {
  require mutant.source == code.digest
  claim identical(@verdicts, old @verdicts) and identical(@untied, old @untied)
  claim is_revision((old self).note(mutant), opened, edited, @note(mutant))
  claim every other: Mutant {
    other == mutant or @notes.get(other) == (old @notes).get(other)
  }

  current = copy @note(mutant)
  revised = if current == opened or current == edited or current.is_empty() {
    copy edited
  } else if edited.is_empty() {
    current
  } else {
    "{current}\n\n{edited}"
  }

  @keep_source(code)
  if revised.is_empty() { _ = @notes.swap_remove(mutant) } else { @notes[mutant] = revised }
}

// The edit is in the note, and so is whatever the editor didn't see.
pub spec fn is_revision(was: Str, opened: Str, edited: Str, now: Str) -> Bool {
  if was == opened { now == edited } else { now.starts_with(was) and now.ends_with(edited) }
}

// Ties each untied verdict and note that applies to a survivor to the text that the report gives.
// One stays untied if that survivor has another already, which takes a merge by hand.
pub fn Ledger.tied_to(take self, report: Report) -> Ledger {
  var ledger = self
  untied = replace(edit ledger.untied, LedgerV1 { verdicts: Map(), notes: Map() })
  for judged, verdict in untied.verdicts {
    if judged.survivor_in(report) is some(mutant) and not ledger.verdicts.has(mutant) {
      ledger.judge(mutant, report.sources[mutant.file], verdict)
    } else {
      ledger.untied.verdicts[judged] = verdict
    }
  }

  for noted, note in untied.notes {
    if noted.survivor_in(report) is some(mutant) and not ledger.notes.has(mutant) {
      ledger.keep_source(report.sources[mutant.file])
      ledger.notes[mutant] = note
    } else {
      ledger.untied.notes[noted] = note
    }
  }

  ledger
}

// Returns the survivor that has the same place, change and lines, if there is one.
fn MutantV1.survivor_in(self, report: Report) -> Mutant? {
  code = try report.sources.get(@file)
  mutant = Mutant {
    file: @file,
    location: @location,
    operator: @operator,
    replacement: @replacement,
    source: code.digest,
  }

  if report.has(mutant) and code.excerpt(@location) == @original { mutant } else { none }
}

pub fn Ledger.encode(self) -> Text { json.pretty(json.encode(self)) + "\n" }

// Reads either format. With a `version` and an `upgrade`, json wouldn't promise `reads_back`.
pub fn Ledger.decode(contents: [u8]) -> Ledger {
  // All of a file in the first format is kept.
  claim if json.decode_saved<Ledger>(contents) fails
      and json.decode_saved<LedgerV1>(contents) returns first {
    succeeds and identical(result.untied, first)
  }

  json.decode_saved<Ledger>(contents) catch e {
    untied = json.decode_saved<LedgerV1>(contents) catch as_first {
      fail if json.parse(contents).root().get("sources") is none { as_first } else { e }
    }

    Ledger { ..Ledger(), untied }
  }
}

// What's saved is always accepted again, and gives the same ledger.
pub fn reads_back(ledger: Ledger) -> Bool {
  claim succeeds and result

  Ledger.decode(ledger.encode()) == ledger
}
