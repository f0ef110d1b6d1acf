// The verdicts and notes given so far, and the format that they're saved in.
import json { Json }
import ./report { Mutant, Report }
import ./source { Excerpt, Location, Source, digest_of }

pub type Verdict = equivalent | killable | skip

// A Map has room for only one verdict for each mutant. `sources` has the texts that were judged, by
// their digests. `untied` has what the first format saved, until it's tied to a text.
// `sources` is in the order that the texts came in, which decides between lapsed mutants in a
// carry.
pub type Ledger {
  pub readonly verdicts: Map<Mutant, Verdict>,
  pub readonly notes: Map<Mutant, Text>,
  pub readonly carried: Set<Mutant> = Set(),  // the mutants whose verdicts a carry copied
  pub readonly untied: LedgerV1,
  pub readonly sources: Map<Text, Text>,
}
  claim every mutant, _ in @verdicts { @sources.has(mutant.source) }
  claim every mutant, _ in @notes { @sources.has(mutant.source) }
  claim every method {
    keeps_verdicts(old self, self)
      and keeps_sources(old @sources, @sources)
      and keeps_order(old @sources, @sources)
  }

pub Ledger is Json {
  is_saved = true
  omits_defaults = true
}

// The first format knew a mutant by its own lines, and not by its file's whole text.
pub data LedgerV1 { verdicts: Map<MutantV1, Verdict>, notes: Map<MutantV1, Text> }
pub LedgerV1 is Json { is_saved = true }

pub data MutantV1 {
  file: Text,
  location: Location,
  operator: Text,
  original: Excerpt,
  replacement: Text,
}

pub spec fn keeps_verdicts(was: Ledger, now: Ledger) -> Bool {
  every mutant, verdict in was.verdicts { now.verdicts.get(mutant) == verdict }
}

// No text is dropped or changed, and a new one is under its own digest.
pub spec fn keeps_sources(was: Map<Text, Text>, now: Map<Text, Text>) -> Bool {
  (every digest, text in was { now.get(digest) == text })
    and (every digest, text in now { was.has(digest) or digest == digest_of(text) })
}

pub spec fn keeps_all_notes(was: Ledger, now: Ledger) -> Bool {
  every mutant, note in was.notes { now.notes.get(mutant) == note }
}

pub spec fn keeps_order(was: Map<Text, Text>, now: Map<Text, Text>) -> Bool {
  every digest, _ in was { now.position(digest) == was.position(digest) }
}

pub fn Ledger.new() -> Ledger {
  claim result.verdicts.is_empty()

  untied = LedgerV1 { verdicts: Map(), notes: Map() }
  Ledger { verdicts: Map(), notes: Map(), untied, sources: Map() }
}

// Does nothing if the mutant has a verdict already. `code` is the source that it was read from.
pub fn Ledger.judge(edit self, mutant: Mutant, code: Source, verdict: Verdict) {
  require mutant.source == code.digest
  claim @verdicts.get(mutant) == ((old @verdicts).get(mutant) else verdict)
  claim every other: Mutant {
    other == mutant or @verdicts.get(other) == (old @verdicts).get(other)
  }

  claim identical(@notes, old @notes) and identical(@untied, old @untied)
  claim identical(@carried, old @carried)

  keep_source(edit @sources, code)
  if not @verdicts.has(mutant) { @verdicts[mutant] = verdict }
}

fn keep_source(edit sources: Map<Text, Text>, code: Source) {
  if not sources.has(code.digest) { sources[code.digest] = code.text }
}

// What a survivor gets from a carry or an import. `note` is the whole note that it ends up with.
pub data Transfer { origin: Origin, survivor: Mutant, verdict: Verdict?, note: Text? }

// A carry copies from a lapsed mutant. An import copies from the survivor's own entries in the
// other file, where its verdict may be marked as carried.
pub type Origin = carried_from(Mutant) | imported(has_mark: Bool)

// It never replaces a verdict. `code` is the source that the survivor was read from.
pub fn Ledger.receive(edit self, transfer: Transfer, code: Source) {
  require transfer.survivor.source == code.digest
  claim every mutant: Mutant {
    if mutant == transfer.survivor {
      has_received(transfer, old self, self)
    } else {
      is_untouched(mutant, old self, self)
    }
  }

  claim identical(@untied, old @untied)

  Transfer { origin, survivor, .. } = transfer
  keep_source(edit @sources, code)
  if transfer.verdict is some(verdict) and not @verdicts.has(survivor) {
    @verdicts[survivor] = verdict
    if origin is :carried_from(_) | :imported(true) { @carried.add(survivor) }
  }

  // Only an import may replace a note, since the one that it brings has the old one in it.
  if transfer.note is some(note) and (origin is :imported(_) or not @notes.has(survivor)) {
    @notes[survivor] = note
  }
}

spec fn has_received(transfer: Transfer, was: Ledger, now: Ledger) -> Bool {
  Transfer { origin, survivor, verdict, note } = transfer
  is_copied = verdict is not none and not was.verdicts.has(survivor)
  now.verdicts.get(survivor) == (was.verdicts.get(survivor) else verdict) and match origin {
    :carried_from(_) => now.carried.has(survivor) == (was.carried.has(survivor) or is_copied)
      and now.notes.get(survivor) == (was.notes.get(survivor) else note)
    :imported(has_mark) => now.carried.has(survivor)
        == (was.carried.has(survivor) or (is_copied and has_mark))
      and now.notes.get(survivor) == (note else was.notes.get(survivor))
  }
}

pub spec fn is_untouched(mutant: Mutant, was: Ledger, now: Ledger) -> Bool {
  now.verdicts.get(mutant) == was.verdicts.get(mutant)
    and now.notes.get(mutant) == was.notes.get(mutant)
    and now.carried.has(mutant) == was.carried.has(mutant)
}

pub fn Ledger.note(self, mutant: Mutant) -> Str { @notes.get(mutant) else "" }

// Replaces the note `opened` with `edited`. If another session has changed the note since it was
// opened, both versions are kept. An empty note is removed.
pub fn Ledger.revise_note(edit self, mutant: Mutant, code: Source, opened: Str, edited: Str) {
  require mutant.source == code.digest
  claim identical(@verdicts, old @verdicts) and identical(@untied, old @untied)
  claim identical(@carried, old @carried)
  claim is_revision((old self).note(mutant), opened, edited, @note(mutant))
  claim every other: Mutant {
    other == mutant or @notes.get(other) == (old @notes).get(other)
  }

  current = copy @note(mutant)
  revised = if current == opened or current == edited or current.is_empty() {
    copy edited
  } else if edited.is_empty() {
    current
  } else {
    "{current}\n\n{edited}"
  }

  keep_source(edit @sources, code)
  if revised.is_empty() { _ = @notes.swap_remove(mutant) } else { @notes[mutant] = revised }
}

// The edit is in the note, and so is whatever the editor didn't see.
pub spec fn is_revision(was: Str, opened: Str, edited: Str, now: Str) -> Bool {
  if was == opened { now == edited } else { now.starts_with(was) and now.ends_with(edited) }
}

// Ties each untied verdict and note that applies to a survivor to the text that the report gives.
// One stays untied if that survivor has another already, which takes a merge by hand.
pub fn Ledger.tied_to(take self, report: Report) -> Ledger {
  claim ties(old @untied.verdicts, old @verdicts, result.untied.verdicts, result.verdicts, report)
  claim ties(old @untied.notes, old @notes, result.untied.notes, result.notes, report)
  claim keeps_sources(old @sources, result.sources)
  claim every mutant: Mutant {
    result.carried.has(mutant) == ((old @carried).has(mutant) and (old @verdicts).has(mutant))
  }

  // A verdict that was deleted by hand mustn't leave its mark for the mutant's next one.
  carried = @carried.filter(mutant => @verdicts.has(mutant))

  var verdicts = take @verdicts, notes = take @notes, sources = take @sources
  untied = LedgerV1 {
    verdicts: tie(@untied.verdicts, edit verdicts, edit sources, report),
    notes: tie(@untied.notes, edit notes, edit sources, report),
  }

  Ledger { verdicts, notes, carried, untied, sources }
}

// Adds the entries that apply to `tied`, and returns the rest.
fn tie<T: Equal + Copy + Owned>(
  untied: Map<MutantV1, T>,
  edit tied: Map<Mutant, T>,
  edit sources: Map<Text, Text>,
  report: Report,
) -> Map<MutantV1, T> {
  claim ties(untied, old tied, result, tied, report)
  claim keeps_sources(old sources, sources)
  claim every mutant, _ in tied { (old tied).has(mutant) or sources.has(mutant.source) }

  var left = Map<MutantV1, T>()
  for first, value in untied {
    invariant every mutant, kept in old tied { tied.get(mutant) == kept }
    invariant every done, _ in left { untied.has(done) and not _rest.has(done) }
    invariant every mutant, _ in tied {
      (old tied).has(mutant)
        or (sources.has(mutant.source)
          and any done, _ in untied { not _rest.has(done) and done.survivor_in(report) == mutant })
    }

    invariant every done, given in untied {
      _rest.has(done)
        or if done.survivor_in(report) is some(mutant) and not (old tied).has(mutant) {
          tied.get(mutant) == given and not left.has(done)
        } else {
          left.get(done) == given
        }
    }

    invariant keeps_sources(old sources, sources)

    if first.survivor_in(report) is some(mutant) and not tied.has(mutant) {
      keep_source(edit sources, report.sources[mutant.file])
      tied[mutant] = value
    } else {
      left[first] = value
    }
  }

  left
}

// No entry is lost, changed or made up, and an untied one moves just if it applies to a survivor
// that has none.
spec fn ties<T: Equal + Copy + Owned>(
  untied: Map<MutantV1, T>,
  tied: Map<Mutant, T>,
  now_untied: Map<MutantV1, T>,
  now_tied: Map<Mutant, T>,
  report: Report,
) -> Bool {
  (every mutant, value in tied { now_tied.get(mutant) == value })
    and (every first, value in untied {
      if first.survivor_in(report) is some(mutant) and not tied.has(mutant) {
        now_tied.get(mutant) == value and not now_untied.has(first)
      } else {
        now_untied.get(first) == value
      }
    })
    and (every first, _ in now_untied { untied.has(first) })
    and (every mutant, _ in now_tied {
      tied.has(mutant) or any first, _ in untied { first.survivor_in(report) == mutant }
    })
}

// Returns the survivor that has the same place, change and lines, if there is one.
fn MutantV1.survivor_in(self, report: Report) -> Mutant? {
  claim every mutant: Mutant {
    (result == mutant)
      == (report.survivors.has(mutant)
        and (mutant.file, mutant.location, mutant.operator, mutant.replacement)
          == (@file, @location, @operator, @replacement)
        and report.sources[mutant.file].excerpt(mutant.location) == @original)
  }

  code = try report.sources.get(@file)
  mutant = Mutant {
    file: @file,
    location: @location,
    operator: @operator,
    replacement: @replacement,
    source: code.digest,
  }

  if report.has(mutant) and code.excerpt(@location) == @original { mutant } else { none }
}

pub fn Ledger.encode(self) -> Text { json.pretty(json.encode(self)) + "\n" }

// Reads either format. With a `version` and an `upgrade`, json wouldn't promise `reads_back`.
pub fn Ledger.decode(contents: [u8]) -> Ledger {
  // All of a file in the first format is kept.
  claim if json.decode_saved<Ledger>(contents) fails
      and json.decode_saved<LedgerV1>(contents) returns first {
    succeeds and identical(result.untied, first)
  }

  json.decode_saved<Ledger>(contents) catch e {
    untied = json.decode_saved<LedgerV1>(contents) catch as_first {
      fail if json.parse(contents).root().get("sources") is none { as_first } else { e }
    }

    Ledger { ..Ledger(), untied }
  }
}

// What's saved is always accepted again, and gives the same ledger.
pub fn reads_back(ledger: Ledger) -> Bool {
  claim succeeds and result

  Ledger.decode(ledger.encode()) == ledger
}
