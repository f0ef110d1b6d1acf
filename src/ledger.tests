import ./samples { mutant }

test "the first verdict stands" (first: Verdict, second: Verdict) {
  var ledger = Ledger()
  ledger.judge(mutant(1, "Math"), first)
  ledger.judge(mutant(1, "Math"), second)
  expect ledger.verdicts.values() == [first]
}

test "a saved ledger reads back" (given: List<(Mutant, Verdict)>, notes: List<(Mutant, Text)>) {
  var ledger = Ledger()
  for (judged, verdict) in given { ledger.judge(judged, verdict) }
  for (noted, text) in notes { ledger.revise_note(noted, "", text) }
  expect Ledger.decode(ledger.encode()) == ledger
}

test "a file with two verdicts for one mutant is refused" {
  var ledger = Ledger()
  ledger.judge(mutant(1, "Math"), :killable)
  ledger.judge(mutant(1, "Logic"), :equivalent)
  expect Ledger.decode(ledger.encode().replace("Logic", "Math")) fails json.Error { .. }
}

test "a note is replaced or removed, but never by someone who hasn't seen it" {
  noted = mutant(1, "Math")
  var ledger = Ledger()
  ledger.revise_note(noted, "", "mine")
  ledger.revise_note(noted, "", "theirs")
  expect ledger.note(noted) == "mine\n\ntheirs"
  ledger.revise_note(noted, "mine", "")
  expect ledger.note(noted) == "mine\n\ntheirs"
  ledger.revise_note(noted, "mine\n\ntheirs", "ours")
  expect ledger.note(noted) == "ours"
  ledger.revise_note(noted, "ours", "")
  expect ledger == Ledger()
}

test "when two edit a note at once, neither's text is lost" (
  opened: Text,
  first: Text,
  second: Text,
) {
  noted = mutant(1, "Math")
  var ledger = Ledger()
  ledger.revise_note(noted, "", opened)
  ledger.revise_note(noted, opened, first)
  ledger.revise_note(noted, opened, second)
  expect ledger.note(noted).contains(second)
  expect first == opened or ledger.note(noted).contains(first)
}
