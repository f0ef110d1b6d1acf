import ./samples { carried_to, code, entry, mutant, old_mutant, report_of }

test "the first verdict stands" (first: Verdict, second: Verdict) {
  var ledger = Ledger()
  ledger.judge(mutant(1, "Math"), code(), first)
  ledger.judge(mutant(1, "Math"), code(), second)
  expect ledger.verdicts.values() == [first]
}

test "a saved ledger reads back" (
  untied: LedgerV1,
  given: List<(Mutant, Text, Verdict)>,
  notes: List<(Mutant, Text, Text)>,
) {
  var ledger = Ledger.decode(json.encode(untied))
  for (judged, text, verdict) in given {
    ledger.judge(Mutant { ..judged, source: Source(text).digest }, Source(text), verdict)
  }

  for (noted, text, note) in notes {
    ledger.revise_note(Mutant { ..noted, source: Source(text).digest }, Source(text), "", note)
  }

  expect ledger.untied == untied
  expect Ledger.decode(ledger.encode()) == ledger
}

test "a file with two verdicts for one mutant is refused" {
  var ledger = Ledger()
  ledger.judge(mutant(1, "Math"), code(), :killable)
  ledger.judge(mutant(1, "Logic"), code(), :equivalent)
  expect Ledger.decode(ledger.encode().replace("Logic", "Math")) fails json.Error { .. }
}

test "a note is replaced or removed, but never by someone who hasn't seen it" {
  noted = mutant(1, "Math")
  var ledger = Ledger()
  ledger.revise_note(noted, code(), "", "mine")
  ledger.revise_note(noted, code(), "", "theirs")
  expect ledger.note(noted) == "mine\n\ntheirs"
  ledger.revise_note(noted, code(), "mine", "")
  expect ledger.note(noted) == "mine\n\ntheirs"
  ledger.revise_note(noted, code(), "mine\n\ntheirs", "ours")
  expect ledger.note(noted) == "ours"
  ledger.revise_note(noted, code(), "ours", "")
  expect ledger == Ledger { ..Ledger(), sources: Map.of_pairs([(code().digest, code().text)]) }
}

test "when two edit a note at once, neither's text is lost" (
  opened: Text,
  first: Text,
  second: Text,
) {
  noted = mutant(1, "Math")
  var ledger = Ledger()
  ledger.revise_note(noted, code(), "", opened)
  ledger.revise_note(noted, code(), opened, first)
  ledger.revise_note(noted, code(), opened, second)
  expect ledger.note(noted).contains(second)
  expect first == opened or ledger.note(noted).contains(first)
}

test "an old entry that's merged in by hand doesn't replace a tied one, and isn't lost" {
  untied = LedgerV1 {
    verdicts: Map.of_pairs([(old_mutant(1), Verdict.killable)]),
    notes: Map.of_pairs([(old_mutant(1), "theirs")]),
  }

  var ledger = Ledger { ..Ledger(), untied }
  ledger.judge(mutant(1, "Math"), code(), :skip)
  ledger.revise_note(mutant(1, "Math"), code(), "", "mine")
  expect ledger.tied_to(Report.parse(report_of([entry(1, "Math")]))) == ledger
}

test "damage is reported in terms of the file's own format" {
  var ledger = Ledger()
  ledger.judge(mutant(1, "Math"), code(), :killable)
  first = LedgerV1 { verdicts: Map.of_pairs([(old_mutant(1), Verdict.killable)]), notes: Map() }
  damaged = each(ledger.encode(), json.encode(first)).replace("killable", "unsure")
  expect Ledger.decode(damaged) fails json.Error { path: "verdicts[0][1]", .. }
}

test "a copy replaces nothing, and only a copied verdict is marked" {
  (judged, fresh, noted) = (mutant(1, "Math"), mutant(2, "Math"), mutant(3, "Math"))
  var ledger = Ledger()
  ledger.judge(judged, code(), :skip)
  ledger.revise_note(judged, code(), "", "mine")
  ledger.receive(carried_to(judged, :killable, "copy"), code())
  ledger.receive(carried_to(fresh, :killable, none), code())
  ledger.receive(carried_to(noted, none, "copy"), code())
  ledger.judge(fresh, code(), :equivalent)
  expect ledger.verdicts == Map.of_pairs([(judged, Verdict.skip), (fresh, :killable)])
  expect ledger.notes.values() == ["mine", "copy"] and ledger.carried.keys() == [fresh]
  expect Ledger.decode(ledger.encode()) == ledger
}

test "a file with nothing carried is written as it was before there were carries" {
  expect json.encode(Ledger())
    == `{"verdicts":[],"notes":[],"untied":{"verdicts":[],"notes":[]},"sources":{}}`
}
