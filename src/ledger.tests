import ./samples { mutant }

test "the first verdict stands" (first: Verdict, second: Verdict) {
  var ledger = Ledger()
  ledger.judge(mutant(1, "Math"), first)
  ledger.judge(mutant(1, "Math"), second)
  expect ledger.verdicts.values() == [first]
}

test "a saved ledger reads back" (given: List<(Mutant, Verdict)>) {
  var ledger = Ledger()
  for (judged, verdict) in given { ledger.judge(judged, verdict) }
  expect Ledger.decode(ledger.encode()) == ledger
}

test "a file with two verdicts for one mutant is refused" {
  var ledger = Ledger()
  ledger.judge(mutant(1, "Math"), :killable)
  ledger.judge(mutant(1, "Logic"), :equivalent)
  expect Ledger.decode(ledger.encode().replace("Logic", "Math")) fails json.Error { .. }
}
