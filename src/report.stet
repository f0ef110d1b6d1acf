// Reads the survivors from a mutation-testing report (mutation-testing-report-schema).
import json { Json }
import ./source { Excerpt, Location, Source }

// A mutant is identified by its change and the lines that it's in. A report's ids are left out,
// since the next run may give the same id to another mutant. The order of the fields is the order
// that breaks ties.
pub data Mutant {
  file: Text,
  location: Location,
  operator: Text,
  original: Excerpt,
  replacement: Text,
}

pub Mutant is Ordered

// The survivors are in ascending order, and none is there twice.
pub type Report { pub readonly survivors: List<Mutant>, pub readonly sources: Map<Text, Source> }

pub data InvalidReport { reason: Text }

data RawReport is Json { files: Map<Text, RawFile> }
data RawFile { source: Text, mutants: List<RawMutant> }
data RawMutant { mutator_name: Text, status: Text, location: Location, replacement: Text? }
RawMutant is Json { casing = :camel }

pub fn Report.parse(contents: [u8]) -> Report {
  raw = json.decode<RawReport>(contents) catch e { fail InvalidReport { reason: "{e}" } }
  var survivors = List<Mutant>(), sources = Map<Text, Source>()
  for file, RawFile { source: text, mutants } in raw.files {
    code = Source(text)
    for mutant in mutants {
      if mutant.status == "Survived" { survivors.push(mutant.resolve(file, code)) }
    }

    sources[file] = code
  }

  survivors.sort()
  survivors.dedup()
  Report { survivors, sources }
}

fn RawMutant.resolve(self, file: Str, code: Source) -> Mutant {
  survivor = "the survivor at {file}:{@location.start.line}:{@location.start.column}"
  excerpt = code.excerpt(@location)
    else fail InvalidReport { reason: "{survivor} isn't inside its source" }
  replacement = @replacement else fail InvalidReport { reason: "{survivor} has no replacement" }
  Mutant {
    file,
    location: @location,
    operator: @mutator_name,
    original: excerpt,
    replacement: source.with_line_feeds(replacement),
  }
}

pub fn Mutant.title(self) -> Text {
  "{@file}:{@location.start.line}:{@location.start.column} {@operator}"
}
