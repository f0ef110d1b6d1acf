// What the first format saved, and how that is tied to a report's texts.
part of ledger

// The first format knew a mutant by its own lines, and not by its file's whole text.
pub data LedgerV1 { verdicts: Map<MutantV1, Verdict>, notes: Map<MutantV1, Text> }
pub LedgerV1 is Json { is_saved = true }

pub data MutantV1 {
  file: Text,
  location: Location,
  operator: Text,
  original: Excerpt,
  replacement: Text,
}

// Ties each untied verdict and note that applies to a survivor to the text that the report gives.
// One stays untied if that survivor has another already, which takes a merge by hand.
pub fn Ledger.tied_to(take self, report: Report) -> Ledger {
  claim ties(old @untied.verdicts, old @verdicts, result.untied.verdicts, result.verdicts, report)
  claim ties(old @untied.notes, old @notes, result.untied.notes, result.notes, report)
  claim keeps_sources(old @sources, result.sources)
  claim every mutant: Mutant {
    result.carried.has(mutant) == ((old @carried).has(mutant) and (old @verdicts).has(mutant))
  }

  // A verdict that was deleted by hand mustn't leave its mark for the mutant's next one.
  carried = @carried.filter(mutant => @verdicts.has(mutant))

  var verdicts = take @verdicts, notes = take @notes, sources = take @sources
  untied = LedgerV1 {
    verdicts: tie(@untied.verdicts, edit verdicts, edit sources, report),
    notes: tie(@untied.notes, edit notes, edit sources, report),
  }

  Ledger { verdicts, notes, carried, untied, sources }
}

// Adds the entries that apply to `tied`, and returns the rest.
fn tie<T: Equal + Copy + Owned>(
  untied: Map<MutantV1, T>,
  edit tied: Map<Mutant, T>,
  edit sources: Map<Text, Text>,
  report: Report,
) -> Map<MutantV1, T> {
  claim ties(untied, old tied, result, tied, report)
  claim keeps_sources(old sources, sources)
  claim every mutant, _ in tied { (old tied).has(mutant) or sources.has(mutant.source) }

  var left = Map<MutantV1, T>()
  for first, value in untied {
    invariant every mutant, kept in old tied { tied.get(mutant) == kept }
    invariant every done, _ in left { untied.has(done) and not _rest.has(done) }
    invariant every mutant, _ in tied {
      (old tied).has(mutant)
        or (sources.has(mutant.source)
          and any done, _ in untied { not _rest.has(done) and done.survivor_in(report) == mutant })
    }

    invariant every done, given in untied {
      _rest.has(done)
        or if done.survivor_in(report) is some(mutant) and not (old tied).has(mutant) {
          tied.get(mutant) == given and not left.has(done)
        } else {
          left.get(done) == given
        }
    }

    invariant keeps_sources(old sources, sources)

    if first.survivor_in(report) is some(mutant) and not tied.has(mutant) {
      keep_source(edit sources, report.sources[mutant.file])
      tied[mutant] = value
    } else {
      left[first] = value
    }
  }

  left
}

// Returns the survivor that has the same place, change and lines, if there is one.
fn MutantV1.survivor_in(self, report: Report) -> Mutant? {
  claim every mutant: Mutant {
    (result == mutant)
      == (report.survivors.has(mutant)
        and (mutant.file, mutant.location, mutant.operator, mutant.replacement)
          == (@file, @location, @operator, @replacement)
        and report.sources[mutant.file].excerpt(mutant.location) == @original)
  }

  code = try report.sources.get(@file)
  mutant = Mutant {
    file: @file,
    location: @location,
    operator: @operator,
    replacement: @replacement,
    source: code.digest,
  }

  if report.has(mutant) and code.excerpt(@location) == @original { mutant } else { none }
}
