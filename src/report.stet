// Reads the survivors from a mutation-testing report (mutation-testing-report-schema).
import json { Json }
import ./source { Location, Source }

// A mutant is identified by its change and its file's whole text, whose digest is `source`. A
// report's ids are left out, since the next run may give the same id to another mutant. The order
// of the fields is the order that breaks ties.
pub data Mutant { file: Text, location: Location, operator: Text, replacement: Text, source: Text }

pub Mutant is Ordered

pub type Report { pub readonly survivors: List<Mutant>, pub readonly sources: Map<Text, Source> }
  // The survivors are in the order that breaks ties, and so none is there twice.
  claim every later, b in @survivors {
    every a in @survivors[..later] { comes_before(a, b) }
  }

  // The text that identifies a survivor is its own file's, and its location is in that text.
  claim every mutant in @survivors { is_from(mutant, @sources) }

// The order that NOTES.md gives. It's spelled out, so that it doesn't follow the order of any
// fields.
pub spec fn comes_before(a: Mutant, b: Mutant) -> Bool {
  (x, y) = (a.location, b.location)
  if a.file != b.file { return a.file < b.file }
  if x.start.line != y.start.line { return x.start.line < y.start.line }
  if x.start.column != y.start.column { return x.start.column < y.start.column }
  if x.end.line != y.end.line { return x.end.line < y.end.line }
  if x.end.column != y.end.column { return x.end.column < y.end.column }
  if a.operator != b.operator { return a.operator < b.operator }
  a.replacement < b.replacement
}

// Sorting also compares the digests, but two mutants in one file have the same one.
proof fn sorts_as_stated(a: Mutant, b: Mutant, sources: Map<Text, Source>) {
  claim if a < b and is_from(a, sources) and is_from(b, sources) { comes_before(a, b) }
}

spec fn is_from(mutant: Mutant, sources: Map<Text, Source>) -> Bool {
  sources.get(mutant.file) is some(code) and is_in(mutant, code)
}

spec fn is_in(mutant: Mutant, code: Source) -> Bool {
  mutant.source == code.digest and code.has(mutant.location)
}

pub data InvalidReport { reason: Text }

data RawReport is Json { files: Map<Text, RawFile> }
data RawFile { source: Text, mutants: List<RawMutant> }
data RawMutant { mutator_name: Text, status: Text, location: Location, replacement: Text? }
RawMutant is Json { casing = :camel }

pub fn Report.parse(contents: [u8]) -> Report {
  // It has every survivor of the report, and nothing else.
  claim if succeeds {
    json.decode<RawReport>(contents) returns raw
      and (every file, listed in raw.files { has_all(result.survivors, file, listed.mutants) })
      and (every mutant in result.survivors { is_reported(mutant, raw) })
  }

  // Each file's source is the one that the report gives for it.
  claim if succeeds {
    json.decode<RawReport>(contents) returns raw
      and every file, code in result.sources { is_source(file, code, raw) }
  }

  raw = json.decode<RawReport>(contents) catch e { fail InvalidReport { reason: "{e}" } }
  var survivors = List<Mutant>(), sources = Map<Text, Source>()
  for file, listed in raw.files {
    invariant every name, done in raw.files {
      _rest.has(name) or has_all(survivors, name, done.mutants)
    }

    invariant every mutant in survivors {
      is_reported(mutant, raw) and is_from(mutant, sources) and not _rest.has(mutant.file)
    }

    code = Source(listed.source)
    survivors.append(survivors_in(file, code, listed.mutants))
    sources[file] = code
  }

  survivors.sort()
  survivors.dedup()

  // Sorting kept each survivor with its source, which is what makes `<` the stated order.
  prove every mutant in survivors { is_from(mutant, sources) }
  prove every later, b in survivors {
    every a in survivors[..later] { comes_before(a, b) }
  } by {
    sorts_as_stated(a, b, sources)
  }

  Report { survivors, sources }
}

fn survivors_in(file: Str, code: Source, entries: [RawMutant]) -> List<Mutant> {
  claim if succeeds { has_all(result, file, entries) }
  claim if succeeds {
    every mutant in result {
      mutant.file == file and is_listed(mutant, entries) and is_in(mutant, code)
    }
  }

  var survivors = List<Mutant>()
  for entry in entries {
    if entry.status == "Survived" { survivors.push(entry.resolve(file, code)) }
  }

  survivors
}

spec fn has_all(survivors: [Mutant], file: Str, entries: [RawMutant]) -> Bool {
  every entry in entries {
    entry.status != "Survived"
      or any mutant in survivors { mutant.file == file and reads_as(entry, mutant) }
  }
}

spec fn is_reported(mutant: Mutant, raw: RawReport) -> Bool {
  raw.files.get(mutant.file) is some(listed) and is_listed(mutant, listed.mutants)
}

spec fn is_source(file: Str, code: Source, raw: RawReport) -> Bool {
  raw.files.get(file) is some(listed) and code == Source(listed.source)
}

spec fn is_listed(mutant: Mutant, entries: [RawMutant]) -> Bool {
  any entry in entries { entry.status == "Survived" and reads_as(entry, mutant) }
}

spec fn reads_as(entry: RawMutant, mutant: Mutant) -> Bool {
  mutant.location == entry.location
    and mutant.operator == entry.mutator_name
    and entry.replacement is some(replacement)
    and mutant.replacement == source.with_line_feeds(replacement)
}

fn RawMutant.resolve(self, file: Str, code: Source) -> Mutant {
  claim fails == (not code.has(@location) or @replacement is none)
  claim if succeeds {
    result.file == file and reads_as(self, result) and is_in(result, code)
  }

  survivor = "the survivor at {file}:{@location.start.line}:{@location.start.column}"
  if not code.has(@location) {
    fail InvalidReport { reason: "{survivor} isn't inside its source" }
  }

  replacement = @replacement else fail InvalidReport { reason: "{survivor} has no replacement" }
  Mutant {
    file,
    location: @location,
    operator: @mutator_name,
    replacement: source.with_line_feeds(replacement),
    source: code.digest,
  }
}

pub fn Mutant.place(self) -> Text { "{@file}:{@location.start.line}:{@location.start.column}" }

pub fn Mutant.title(self) -> Text { "{@place()} {@operator}" }

pub fn Report.has(self, mutant: Mutant) -> Bool {
  claim result == @survivors.has(mutant)

  @survivors.get(@survivors.partition_point(each => each < mutant)) == mutant
}
